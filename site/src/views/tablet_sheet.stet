// One tablet's battery, its school days, and the story of one of its days.
import icons { Icon }
import widgets/dialog
import ../dashboard
import ../rules/failures { Cause, Failure }
import ../rules/findings { Battery }
import ../rules/fleet { Day, Tablet }
import ../rules/gaps { has_gap }
import ../rules/health { sound_from, worn_up_to }
import ../rules/spells
import ./causes { CauseIcon, CauseTag }
import ./day_chart { DayChart, DayThumbnail }
import ./gauge { Gauge }
import ./story
import ./words

pub view TabletSheet(name: Text, day: Int) {
  live battery = dashboard.battery_of(name)
  live failures = dashboard.found.failures.filter(failure => failure.tablet == name)
  live failure = @failures.first_where(found => found.day == day)
  live run = @battery.run(day)

  tablet = @battery.tablet

  <dialog.Sheet
    side={:right}
    class="tablet"
    aria-label="Tablet {name}"
    on.close={dashboard.close()}
  >
    <div class="column">
      <header>
        <hgroup>
          <h2>{name}</h2><p>"{tablet.model.name}, {tablet.cart.name()}"</p>
        </hgroup>
        <button class="icon ghost" aria-label="Close" on.click={dashboard.close()}>
          <Icon name={icons.x}/>
        </button>
      </header>
      <Health battery={@battery}/>
      <Calendar tablet={tablet} failures={@failures} chosen={day}/>
      <header>
        <h3>{words.date(tablet.days[day].date)}</h3>
        if @run is none { <span class="badge">{words.gap}</span> }
        if @failure is some(failure) { <CauseTag cause={failure.cause}/> }
      </header>
      <p class="story" role="status">{story.of_day(tablet.days[day], @run, @failure)}</p>
      <DayChart day={tablet.days[day]} run={@run}/>
      <SpellList day={tablet.days[day]}/>
    </div>
  </dialog.Sheet>
}

view Health(battery: Battery) {
  condition = battery.condition()

  <div class="health {condition.name}">
    if battery.health is some(percent) {
      <Gauge percent={percent}/>
      <p>
        if condition == :close_call {
          <b>"{condition.label}: it reads {percent}% of what a new battery holds."</b>
        } else {
          <b>"{condition.label} battery: it holds {percent}% of what a new one does."</b>
        }
        <small class="muted">
          "That's judged by how fast it drains for the apps in use. "
          "{worn_up_to}% or under is worn, and {sound_from}% or over is sound."
        </small>
      </p>
    } else {
      <p>
        <b>"Too few readings to judge this battery."</b>
        <small class="muted">"It may be worn, but its causes and replays take it to be new."</small>
      </p>
    }
  </div>
}

view Calendar(tablet: Tablet, failures: List<Failure>, chosen: Int) {
  <div class="calendar" role="group" aria-label="School days">
    for day, record in tablet.days key day {
      cause = failures.first_where(failure => failure.day == day)?.cause
      <button
        class="plain"
        style.grid-column="{record.date.weekday()}"
        aria-label="{words.date(record.date)}: {outcome(record, cause)}"
        aria-pressed={day == chosen}
        on.click={dashboard.open(tablet.name, day)}
      >
        <small>
          <span>
            <span class="wide-only">"{words.month(record.date)} "</span>"{record.date.day}"
          </span>
          if has_gap(record) { <span class="muted wide-only">"Gap"</span> }
          if cause is some(found) {
            <CauseIcon cause={found}/>
          }
        </small>
        <DayThumbnail day={record}/>
      </button>
    }
  </div>
}

fn outcome(day: Day, cause: Cause?) -> Text {
  if not has_gap(day) { return cause?.label else "Lasted" }
  if cause is some(found) { "{found.label}, {words.gap}" } else { words.gap }
}

view SpellList(day: Day) {
  <ol class="spells" aria-label="Spells">
    for spell in spells.cut(day.readings) key spell.first {
      (first, last) = (day.readings[spell.first], day.readings[spell.last])
      <li class="{spell.trend.name}">
        <b>
          if spell.trend == :dead {
            "Dead"
          } else {
            "{spell.trend.label} {first.level}→{last.level}%"
          }
        </b>
        <small class="muted">"{words.clock(first.minute)} to {words.clock(last.minute)}"</small>
      </li>
    }
  </ol>
}
