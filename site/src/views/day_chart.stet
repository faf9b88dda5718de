// One night and day of a tablet's readings, drawn as spells.
import ../rules/fleet { Day, Percent }
import ../rules/gaps
import ../rules/replay { Need, Run }
import ../rules/running_flat { Levels }
import ../rules/spells
import ../rules/timetable { first_bell, last_bell, minute_of, period_minutes }
import ./words

const evening_x = 40
const first_bell_x = evening_x + 136
const last_bell_x = first_bell_x + last_bell - first_bell
const full_y = 24
const empty_y = full_y + 200

// Little happens at night, so its 17 hours are squeezed into a quarter of the width.
fn x_of(minute: Int) -> Int {
  since_bell = minute - first_bell
  first_bell_x + if since_bell < 0 { since_bell * 8 / 60 } else { since_bell }
}

fn y_of(level: Percent) -> Int { empty_y - 2 * level }

fn points_of(levels: Levels) -> Text {
  List.filled_by(levels.size, tick => "{x_of(minute_of(tick))},{y_of(levels[tick])}").join(" ")
}

// A day that failed is replayed from full, and with whatever more it needed.
fn replays(run: Run) -> List<Need> {
  need = run.need()
  Need.all.filter(
    tried => need != :nothing
      and (tried == :full_charge or tried == need)
      and run.levels(tried.fixes) != run.recorded
  )
}

// There's no run if the day has a gap.
pub view DayChart(day: Day, run: Run?) {
  <svg
    class="day-chart"
    viewBox="0 0 {last_bell_x + 20} {empty_y + 24}"
    role="img"
    aria-label="Battery level through the night and the day"
  >
    <rect class="band" x={evening_x} y="0" width={first_bell_x - evening_x} height={empty_y}/>
    <text class="axis" x={(evening_x + first_bell_x) / 2} y="15">"Overnight"</text>
    for period, lesson in day.lessons key period {
      x = x_of(first_bell + period * period_minutes)
      if lesson.is_heavy() {
        <rect class="heavy" x={x} y="0" width={period_minutes} height={empty_y}/>
      }
      <text class="axis lesson" x={x + period_minutes / 2} y="15">{lesson.label}</text>
    }
    for minute in first_bell..=last_bell by period_minutes {
      <line class="grid" x1={x_of(minute)} x2={x_of(minute)} y1="0" y2={empty_y}/>
      <text class="axis" x={x_of(minute)} y={empty_y + 18}>{words.hour(minute)}</text>
    }
    for level in 0..=100 by 50 {
      <line class="grid" x1={evening_x} x2={last_bell_x} y1={y_of(level)} y2={y_of(level)}/>
      <text class="axis" x="18" y={y_of(level) + 4}>"{level}%"</text>
    }
    if run is some(whole) {
      for tried in replays(whole) {
        <polyline class="replayed {tried.name}" points={points_of(whole.levels(tried.fixes))}/>
      }
    }
    <SpellLines day={day}/>
  </svg>
  <ul class="legend">
    for trend in spells.Trend.all { <li><i class="line {trend.name}"></i>{trend.label}</li> }
    if run is some(whole) {
      for tried in replays(whole) {
        <li><i class="line replayed {tried.name}"></i>"With {tried.label.lower_ascii()}"</li>
      }
    } else {
      <li><i class="gap"></i>{words.gap}</li>
    }
    if day.lessons.any(lesson => lesson.is_heavy()) { <li><i class="heavy"></i>"Heavy lesson"</li> }
  </ul>
}

pub view DayThumbnail(day: Day) {
  <svg
    class="thumbnail"
    viewBox="{evening_x} {full_y} {last_bell_x - evening_x} {empty_y - full_y}"
    preserveAspectRatio="none"
    aria-hidden="true"
  >
    <SpellLines day={day}/>
  </svg>
}

view SpellLines(day: Day) {
  for spell in spells.cut(day.readings) key spell.first {
    readings = day.readings[spell.first..=spell.last]
    <polyline
      class="{spell.trend.name}"
      points={readings.map(reading => "{x_of(reading.minute)},{y_of(reading.level)}").join(" ")}
    />
  }

  // Nothing is known of the level in a gap, so this covers the line across it.
  for gap in gaps.in_day(day) key gap.from {
    <rect
      class="gap"
      x={x_of(gap.from)}
      y={full_y - 5}
      width={x_of(gap.to) - x_of(gap.from)}
      height={empty_y - full_y + 10}
    />
  }
}
