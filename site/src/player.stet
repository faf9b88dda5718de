// The replay's state: which day it is, what's been put right, and where the clock has got to.
import ./dashboard
import ./rules/failures { Failure }
import ./rules/fleet { Cart, Percent }
import ./rules/replay { Fixes, Need }
import ./rules/timetable { Tick, Timetable, last_tick }

const time_per_tick = 300ms

// A day with a gap has no `need`, and a level only where it's known to have been flat.
pub data Replayed {
  key name: Text,
  cart: Cart,
  lessons: Timetable,
  need: Need?,
  recorded: List<Percent?>,
  levels: List<Percent?>,
}

var chosen_day: Int? = none
pub var fixes = Fixes {}
pub var tick: Tick = last_tick
pub var is_playing = false

pub live day = @chosen_day else worst_day(dashboard.found.failures, dashboard.roster.dates.size)

pub live tablets = dashboard.found.batteries.map(battery => Replayed {
  name: battery.tablet.name,
  cart: battery.tablet.cart,
  lessons: battery.tablet.days[@day].lessons,
  need: battery.run(@day)?.need(),
  recorded: battery.levels(@day, Fixes {}),
  levels: battery.levels(@day, @fixes),
})

pub fn choose_day(chosen: Int) { @chosen_day = chosen }
pub fn forget_day() { @chosen_day = none }
pub fn set_fixes(chosen: Fixes) { @fixes = chosen }

pub fn play() {
  if @tick == last_tick { @tick = 0 }
  @is_playing = true
}

pub fn pause() { @is_playing = false }

pub fn wind_to(chosen: Tick) {
  pause()
  @tick = chosen
}

task advance {
  run while @is_playing

  while @tick < last_tick {
    await sleep(time_per_tick)
    @tick += 1
  }

  pause()
}

fn worst_day(failures: [Failure], day_count: Size) -> Int {
  days = List.filled_by(day_count, number => number)
  days.max_by(number => failures.count(failure => failure.day == number))
    else panic("there are days")
}
