// Works out what a school day asked of a tablet's battery. Its readings say which apps it ran for
// as long as it was on, and its timetable says what would have come next.
import ./fleet { Day }
import ./timetable { App, first_bell, last_bell, last_tick, period_minutes, tick_minutes }

// `used` is the energy that the apps had taken by each tick.
pub type Usage { pub readonly used: List<Int> }
  claim @used.size == 29 and @used[0] == 0
  claim every later in 0..=28 {
    every earlier in 0..=later { @used[earlier] <= @used[later] }
  }

pub fn Usage.new(day: Day, is_lighter: Bool) -> Usage {
  require day.readings.size > 0
  claim result.is_of(day, is_lighter)

  used = used_by_minute(day, is_lighter)
  Usage { used: List.filled_by(last_tick + 1, tick => used[tick * tick_minutes]) }
}

// Returns the energy that the apps had taken by each minute, counting from the first bell.
fn used_by_minute(day: Day, is_lighter: Bool) -> List<Int> {
  require day.readings.size > 0
  claim result.size == 421
  claim every minutes, used in result { used == used_by(day, is_lighter, 8 * 60 + minutes) }
  claim result.is_sorted()

  named = named_apps(day)
  var used: List<Int> = [0]
  for minutes in 0..last_bell - first_bell {
    lesson = day.lessons[minutes / period_minutes]
    app = named.get(minutes) else lesson.app
    running = if is_lighter { lesson.lighten(app) } else { app }
    used.push(used[minutes] + running.milliwatts)
  }

  used
}

// Returns the app of each minute from the first bell to the last reading before it ran flat.
fn named_apps(day: Day) -> List<App> {
  require day.readings.size > 0
  claim every minutes in 0..420 { result.get(minutes) == named_app(day, 8 * 60 + minutes + 1) }

  flat = flat_from(day)
  var apps = List<App>()
  for reading in day.readings {
    if first_bell < reading.minute < flat {
      apps.grow_by(reading.minute - first_bell - apps.size, reading.app)
    }
  }

  apps
}

// Returns the first minute of school at which it's known to be at 0%, or else one past the last.
fn flat_from(day: Day) -> Int {
  require day.readings.size > 0
  claim every minute in 481..=900 { day.is_on_by(minute) == (minute < result) }

  if day.level_at(first_bell) == 0 { return first_bell }
  day.readings.first_where(reading => reading.is_flat_in_school())?.minute else (last_bell + 1)
}

// The specs spell out their numbers, so that a change to one of the code's constants doesn't move
// them too.
pub spec fn Usage.is_of(self, day: Day, is_lighter: Bool) -> Bool {
  every tick in 0..=28 { @used[tick] == used_by(day, is_lighter, 8 * 60 + 15 * tick) }
}

// The energy that the apps take from 8 am to this minute.
pub spec fn used_by(day: Day, is_lighter: Bool, minute: Int) -> Int {
  require 8 * 60 <= minute <= 15 * 60

  if minute == 8 * 60 { return 0 }
  app: App = if is_lighter and is_heavy_at(day, minute) { :browser } else { app_at(day, minute) }
  used_by(day, is_lighter, minute - 1) + app.milliwatts
}

// The minute that ends at this time had a heavy app in a heavy lesson.
pub spec fn is_heavy_at(day: Day, minute: Int) -> Bool {
  require 8 * 60 < minute <= 15 * 60

  day.lessons[(minute - 481) / 60] is :coding | :film | :science
    and app_at(day, minute) is :game_maker | :video_editor | :virtual_lab
}

spec fn app_at(day: Day, minute: Int) -> App {
  require 8 * 60 < minute <= 15 * 60

  named_app(day, minute) else day.lessons[(minute - 481) / 60].app
}

// The next reading tells of this minute, unless the tablet had run flat by then.
spec fn named_app(day: Day, minute: Int) -> App? {
  next = try day.readings.first_where(reading => reading.minute >= minute)
  if day.is_on_by(next.minute) { next.app } else { none }
}

pub proof fn only_heavy_minutes_are_lightened(day: Day) {
  claim if (every minute in 481..=900 { not is_heavy_at(day, minute) }) {
    every minute in 480..=900 { used_by(day, true, minute) == used_by(day, false, minute) }
  }
}

pub proof fn same_apps_same_use(a: Day, b: Day, period: Int, is_lighter: Bool) {
  require a.differs_in_lesson_only(b, period) and a.got_through_lightly(period)

  claim every minute in 480..=900 {
    used_by(a, is_lighter, minute) == used_by(b, is_lighter, minute)
  }

  prove every minute in 481..=900 {
    app_at(a, minute) == app_at(b, minute) and is_heavy_at(a, minute) == is_heavy_at(b, minute)
  }
}
