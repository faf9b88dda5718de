// Plays one tablet's school day again, with some things put right, to see if it would have lasted.
import ./fleet { Day, Model, Percent }
import ./health
import ./timetable { Tick, Timetable, last_tick, minute_of, period_of, tick_minutes }

pub data Fixes {
  full_charge: Bool = false,
  new_battery: Bool = false,
  lighter_lessons: Bool = false,
}

// The least that would have got a tablet through its day, and the fixes that it comes to.
pub table Need    | label: Str                              | fixes: Fixes {
  nothing         | "Lasted the day"                        | Fixes {}
  full_charge     | "A full charge"                         | Fixes { full_charge: true }
  new_battery     | "A new battery"                         | Fixes { full_charge: true, new_battery: true }
  lighter_lessons | "A lighter timetable"                   | Fixes { full_charge: true, lighter_lessons: true }
  both            | "A new battery and a lighter timetable" | every_fix
  unknown         | "No known fix"                          | Fixes {}
}

const every_fix = Fixes { full_charge: true, new_battery: true, lighter_lessons: true }

// A death is a mystery if the tablet should still have had more than this many points.
pub const mystery_margin = 15

// The battery's level at each tick.
pub type Levels = List<Percent> where it.size == last_tick + 1

pub data Run { model: Model, health: Percent?, lessons: Timetable, recorded: Levels }

pub fn Run.new(model: Model, health: Percent?, day: Day) -> Run {
  recorded = List.filled_by(last_tick + 1, tick => day.level_at(minute_of(tick)))
  Run { model, health, lessons: day.lessons, recorded }
}

pub fn Run.is_worn(self) -> Bool { health.condition(@health) == :worn }
pub fn Run.died_at(self) -> Tick? { @recorded.find(0) }
pub fn Run.lasts(self, fixes: Fixes) -> Bool { not @levels(fixes).has(0) }

// The replay keeps to the record if the fixes change nothing, or if it can't account for that
// record.
pub fn Run.levels(self, fixes: Fixes) -> Levels {
  claim if fixes == (Fixes {}) { result == @recorded }

  // No fix ever leaves a tablet with less than it really had.
  claim every tick in 0..=last_tick { result[tick] >= @recorded[tick] }

  applied = @applicable(fixes)
  if applied == (Fixes {}) or @is_mystery() { return @recorded }
  predicted = @predict(applied)
  List.filled_by(last_tick + 1, tick => max(predicted[tick], @recorded[tick]))
}

pub fn Run.need(self) -> Need {
  claim (result == :nothing) == not @recorded.has(0)
  claim result == :unknown or @lasts(result.fixes)
  claim (result == :unknown) == (Need.all.all(need => not @lasts(need.fixes)))

  // Nobody is told to buy a battery in place of a sound one, or where a charge would have done.
  claim if result.fixes.new_battery { @is_worn() and not @lasts(Fixes { full_charge: true }) }

  if not @recorded.has(0) { return :nothing }
  if @lasts(Need.full_charge.fixes) { return :full_charge }
  if @is_worn() and @lasts(Need.new_battery.fixes) { return :new_battery }
  if @lasts(Need.lighter_lessons.fixes) { return :lighter_lessons }
  if @is_worn() and @lasts(Need.both.fixes) { :both } else { :unknown }
}

// Only a worn battery is replaced, and only a heavy lesson is lightened.
pub fn Run.applicable(self, fixes: Fixes) -> Fixes {
  Fixes {
    full_charge: fixes.full_charge and @recorded[0] < 100,
    new_battery: fixes.new_battery and @is_worn(),
    lighter_lessons: fixes.lighter_lessons and @lessons.any(lesson => lesson.is_heavy()),
  }
}

fn Run.is_mystery(self) -> Bool {
  tick = @died_at() else return false
  @predict(Fixes {})[tick] > mystery_margin
}

// A battery that hasn't been measured is taken to be as good as new. Like a tablet's own gauge,
// this rounds up, so it only says 0 when nothing is left.
fn Run.predict(self, fixes: Fixes) -> Levels {
  percent = if fixes.new_battery { 100 } else { max(@health else 100, 1) }
  per_point = @model.energy_per_point() * percent / 100
  start: Percent = if fixes.full_charge { 100 } else { @recorded[0] }

  var levels: List<Percent> = [start]
  var energy = start * per_point
  for tick in 1..=last_tick {
    lesson = @lessons[period_of(tick)]
    app = if fixes.lighter_lessons { lesson.lighter_app() } else { lesson.app }
    energy = max(energy - app.milliwatts * tick_minutes, 0)
    levels.push(energy.ceil_div(per_point))
  }

  levels
}
