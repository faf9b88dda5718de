// The replay's state: which day it is, what's been put right, and where the clock has got to.
import ./dashboard
import ./rules/failures { Failure }
import ./rules/fleet { Cart }
import ./rules/replay { Fixes, Levels, Need, Run }
import ./rules/timetable { Tick, last_tick }

const time_per_tick = 300ms

pub data Replayed { key name: Text, cart: Cart, run: Run, need: Need, levels: Levels }

var chosen_day: Int? = none
pub var fixes = Fixes {}
pub var tick: Tick = last_tick
pub var is_playing = false

pub live day = @chosen_day else worst_day(dashboard.found.failures, dashboard.roster.dates.size)

pub live tablets = dashboard.found.batteries.map(battery => {
  run = battery.run(@day)
  Replayed {
    name: battery.tablet.name,
    cart: battery.tablet.cart,
    need: run.need(),
    levels: run.levels(@fixes),
    run,
  }
})

pub fn choose_day(chosen: Int) { @chosen_day = chosen }
pub fn set_fixes(chosen: Fixes) { @fixes = chosen }

pub fn play() {
  if @tick == last_tick { @tick = 0 }
  @is_playing = true
}

pub fn pause() { @is_playing = false }

pub fn wind_to(chosen: Tick) {
  pause()
  @tick = chosen
}

task advance {
  run while @is_playing

  while @tick < last_tick {
    await sleep(time_per_tick)
    @tick += 1
  }

  pause()
}

fn worst_day(failures: [Failure], day_count: Size) -> Int {
  days = List.filled_by(day_count, number => number)
  days.max_by(number => failures.count(failure => failure.day == number))
    else panic("there are days")
}
