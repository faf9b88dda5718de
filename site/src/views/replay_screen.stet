// Plays a school day again, and lists what each tablet that died would have needed.
import icons { Icon }
import ../dashboard
import ../player { Replayed }
import ../rules/replay { Fixes, Need }
import ../rules/timetable { last_tick }
import ./wall { Wall }
import ./words

pub view ReplayScreen() {
  died = player.tablets.count(tablet => tablet.recorded.has(some(0)))
  saved = player.tablets.count(tablet => tablet.need == :full_charge)

  <hgroup class="headline">
    <h1>
      "{died} died on {words.date(dashboard.roster.dates[player.day])}. "
      <em>"A full charge would have saved {saved}."</em>
    </h1>
    <p>
      "Put something right, play the day again, and see which tablets make it to the last bell."
    </p>
  </hgroup>
  <div class="with-aside">
    <section class="panel"><Choices/><Transport/><Wall/></section>
    <section class="panel needs">
      <hgroup>
        <h2>"What each one needed"</h2><p>"Each fix is tried on top of a full charge."</p>
      </hgroup>
      for need in Need.all if need != :nothing {
        <NeedGroup need={need} tablets={player.tablets.filter(tablet => tablet.need == need)}/>
      }
      if player.tablets.any(tablet => tablet.need is none) {
        <NeedGroup need={none} tablets={player.tablets.filter(tablet => tablet.need is none)}/>
      }
    </section>
  </div>
}

view Choices() {
  <div class="choices">
    <select aria-label="Day" value={player.day} on.change={player.choose_day(value)}>
      for day, date in dashboard.roster.dates key day {
        <option value="{day}">{words.date(date)}</option>
      }
    </select>
    <Switch
      is_on={player.fixes.full_charge}
      label="Full charge"
      on.flip={player.set_fixes(Fixes { ..player.fixes, full_charge: value })}
    />
    <Switch
      is_on={player.fixes.new_battery}
      label="Replace worn batteries"
      on.flip={player.set_fixes(Fixes { ..player.fixes, new_battery: value })}
    />
    <Switch
      is_on={player.fixes.lighter_lessons}
      label="Lighter timetable"
      on.flip={player.set_fixes(Fixes { ..player.fixes, lighter_lessons: value })}
    />
  </div>
}

view Switch(label: Str, is_on: Bool, on.flip: Bool) {
  <label>
    <input type="checkbox" role="switch" checked={is_on} on.change={on.flip(checked)}/>{label}
  </label>
}

view Transport() {
  live dead =
    List.filled_by(last_tick + 1, tick => player.tablets.count(tablet => tablet.levels[tick] == 0))
  live really_dead = List.filled_by(
    last_tick + 1,
    tick => player.tablets.count(tablet => tablet.recorded[tick] == 0),
  )
  live most = max(@really_dead.max() else 0, 1)

  <div class="transport">
    <button
      class="primary"
      on.click={if player.is_playing { player.pause() } else { player.play() }}
    >
      if player.is_playing {
        <Icon name={icons.pause}/>"Pause"
      } else {
        <Icon name={icons.play}/>"Play the day"
      }
    </button>
    <div class="timeline">
      <div class="toll" aria-hidden="true">
        for tick in 0..=last_tick {
          <span class.later={tick > player.tick}>
            <i class="really" style.height="{@really_dead[tick] * 100 / @most}%"></i>
            <i class="replayed" style.height="{@dead[tick] * 100 / @most}%"></i>
          </span>
        }
      </div>
      <input
        type="range"
        aria-label="Time"
        aria-valuetext={words.time(player.tick)}
        min="0"
        max={last_tick}
        value={player.tick}
        on.input={player.wind_to(value)}
      />
    </div>
    <p class="score">
      <time>{words.time(player.tick)}</time>
      <b>"{@dead[player.tick]} dead"</b>
      <small class="muted">
        if player.fixes == (Fixes {}) {
          "as it happened"
        } else {
          "against {@really_dead[player.tick]} on the day"
        }
      </small>
    </p>
  </div>
}

// Nobody knows what a day with a gap needed.
view NeedGroup(need: Need?, tablets: List<Replayed>) {
  label = need?.label else words.gap

  <div class="need {need?.name else "gap"}" role="group" aria-label={label}>
    <h3>{label}<b>"{tablets.size}"</b></h3>
    for tablet in tablets {
      <button class="plain" on.click={dashboard.open(tablet.name, player.day)}>
        {tablet.name}
      </button>
    }
  </div>
}
