// Plays one tablet's school day again, with some things put right, to see if it would have lasted.
import ./fleet { Day, Model, Percent }
import ./gaps { has_gap }
import ./health
import ./running_flat { Levels, recorded_level }
import ./timetable { Tick, last_tick }
import ./usage { Usage, differ_in_lesson_only, got_through_lightly }

pub data Fixes {
  full_charge: Bool = false,
  new_battery: Bool = false,
  lighter_lessons: Bool = false,
}

// The least that would have got a tablet through its day, and the fixes that it comes to.
pub table Need    | label: Str                              | fixes: Fixes {
  nothing         | "Lasted the day"                        | Fixes {}
  full_charge     | "A full charge"                         | Fixes { full_charge: true }
  new_battery     | "A new battery"                         | Fixes { full_charge: true, new_battery: true }
  lighter_lessons | "A lighter timetable"                   | Fixes { full_charge: true, lighter_lessons: true }
  both            | "A new battery and a lighter timetable" | every_fix
  unknown         | "No known fix"                          | Fixes {}
}

const every_fix = Fixes { full_charge: true, new_battery: true, lighter_lessons: true }

// A death is a mystery if the tablet should still have had more than this many points.
const mystery_margin = 15

// `usual` is what the day asked of the battery, and `lighter` is that on a lighter timetable.
pub type Run {
  model: Model,
  pub readonly health: Percent?,
  usual: Usage,
  lighter: Usage,
  pub readonly recorded: Levels,
  died_at: Tick?,
}
  // It died at its record's first 0.
  claim @died_at == @recorded.find(0)

// A day with a gap can't be played again, so it has no run.
pub fn Run.of(model: Model, health: Percent?, day: Day) -> Run? {
  claim (result is none) == has_gap(day)
  claim if result is some(run) { run.is_of(model, health, day) }

  if has_gap(day) { return none }
  proof running_flat.dies_at_first_zero(day)
  Run {
    model,
    health,
    usual: Usage(day, :usual),
    lighter: Usage(day, :lighter),
    recorded: running_flat.levels_of(day),
    died_at: running_flat.died_at(day),
  }
}

pub fn Run.is_worn(self) -> Bool {
  claim result == (@health is some(percent) and percent <= 65)

  health.condition(@health) == :worn
}

pub fn Run.lasts(self, fixes: Fixes) -> Bool {
  claim result == @would_last(fixes)

  not @levels(fixes).has(0)
}

// The replay keeps to the record until the fixes change something, and all day if it can't account
// for that record.
pub fn Run.levels(self, fixes: Fixes) -> Levels {
  claim every tick in 0..=last_tick { result[tick] == @would_have(fixes, tick) }

  // No fix ever leaves a tablet with less than it really had.
  claim every tick in 0..=last_tick { result[tick] >= @recorded[tick] }

  // No fix gets the credit for what came before it, and no charge comes from nowhere.
  claim every tick in 0..=last_tick {
    if not @is_changed_by_then(fixes, tick) { result[tick] == @recorded[tick] }
  }

  claim every tick in 1..=last_tick {
    result[tick] <= max(result[tick - 1], @recorded[tick])
      or result[tick] <= @should_ask(fixes).charged_to(tick - 1, tick)
  }

  setup = @set_up(fixes)
  from = setup.acts_from else return @recorded
  if @is_mystery() { return @recorded }

  // The prediction may be a few points out. So it only takes over when a fix does, and from no
  // higher than the tablet then was or was later charged to, which leaves a dead one dead.
  most = if from == 0 { setup.start } else { @recorded[from] }
  predicted = setup.predict()

  List.filled_by(last_tick + 1, tick => if tick < from {
    @recorded[tick]
  } else {
    max(min(predicted[tick], max(most, setup.asked.charged_to(from, tick))), @recorded[tick])
  })
}

pub fn Run.need(self) -> Need {
  claim (result == :nothing) == not @recorded.has(0)
  claim result == :unknown or @lasts(result.fixes)
  claim (result == :unknown) == (Need.all.all(need => not @lasts(need.fixes)))

  // Nobody is told to replace a battery that isn't worn, or where a charge would have done.
  claim if result.fixes.new_battery { @is_worn() and not @lasts(Fixes { full_charge: true }) }

  if @died_at is none { return :nothing }
  if @lasts(Need.full_charge.fixes) { return :full_charge }
  if @is_worn() and @lasts(Need.new_battery.fixes) { return :new_battery }
  if @lasts(Need.lighter_lessons.fixes) { return :lighter_lessons }
  if @is_worn() and @lasts(Need.both.fixes) { :both } else { :unknown }
}

pub fn Run.is_mystery(self) -> Bool {
  claim result == @went_dark_early()

  tick = @died_at else return false
  @set_up(Fixes {}).level_at(tick) > mystery_margin
}

// What some fixes come to on one day: the level that it starts at, the energy in each point of its
// battery, and what's asked of that. `acts_from` is none if they change nothing.
data Setup { start: Percent, per_point: Int, asked: read Usage, acts_from: Tick? }
  where per_point > 0

// Only a worn battery is replaced, and only a heavy app in a heavy lesson is swapped.
fn Run.set_up(self, fixes: Fixes) -> Setup {
  claim every tick in 0..=last_tick { result.level_at(tick) == @should_have(fixes, tick) }

  is_charged = fixes.full_charge and @recorded[0] < 100
  is_replaced = fixes.new_battery and @is_worn()
  lightened = if fixes.lighter_lessons { @first_lightened() } else { none }

  // A battery that hasn't been measured is taken to be as good as new.
  percent = if is_replaced { 100 } else { max(@health else 100, 1) }
  per_point = @model.energy_per_point() * percent / 100

  Setup {
    start: if is_charged { 100 } else { @recorded[0] },
    per_point,
    asked: if lightened is none { @usual } else { @lighter },
    acts_from: if is_charged or is_replaced { 0 } else { lightened.map(tick => tick - 1) },
  }
}

// Returns the first tick by which a lighter timetable has swapped an app.
fn Run.first_lightened(self) -> Tick? {
  claim every tick in 0..=28 {
    @is_lightened_by(tick) == (result is some(first) and first <= tick)
  }

  for tick in 1..=last_tick {
    if @lighter.used[tick] != @usual.used[tick] { return tick }
  }

  none
}

fn Setup.level_at(self, tick: Tick) -> Percent { @asked.level_at(tick, @start, @per_point) }

fn Setup.predict(self) -> Levels {
  claim every tick in 0..=last_tick { result[tick] == @level_at(tick) }
  claim every tick in 1..=last_tick {
    result[tick] <= max(result[tick - 1], @asked.charged_to(tick - 1, tick))
  }

  // The energy that's been used only grows, so nothing but a charge can raise the level.
  prove every tick in 1..=last_tick {
    @level_at(tick) <= max(@level_at(tick - 1), @asked.charged_to(tick - 1, tick))
  } by {
    usage.rises_only_by_a_charge(@asked, tick, @start, @per_point)
  }

  List.filled_by(last_tick + 1, tick => @level_at(tick))
}

pub proof fn same_apps_same_run(model: Model, health: Percent?, a: Day, b: Day, period: Int) {
  require differ_in_lesson_only(a, b, period) and got_through_lightly(a, period)

  claim if Run.of(model, health, a) returns x and Run.of(model, health, b) returns y { x == y }

  prove has_gap(a) == has_gap(b)

  usage.same_apps_same_use(a, b, period, :usual)
  usage.same_apps_same_use(a, b, period, :lighter)
}

// The rest says what the replay should come to. It spells out its numbers, so that a change to one
// of the code's constants doesn't move it too.

// The run has the day's apps and charges, and its level at each quarter hour from 8 am to 3 pm.
pub spec fn Run.is_of(self, model: Model, health: Percent?, day: Day) -> Bool {
  day.readings.size > 0
    and @model == model
    and @health == health
    and @usual.is_of(day, :usual)
    and @lighter.is_of(day, :lighter)
    and every tick in 0..=28 { @recorded[tick] == recorded_level(day, 8 * 60 + 15 * tick) }
}

// The level that the apps and charges should leave, going by the battery's health alone.
pub spec fn Run.should_have(self, fixes: Fixes, tick: Tick) -> Int {
  start = if fixes.full_charge { 100 } else { @recorded[0] }
  percent = if fixes.new_battery and @is_worn() { 100 } else { max(@health else 100, 1) }
  @should_ask(fixes).level_at(tick, start, @model.watt_hours * 6 * percent)
}

spec fn Run.should_ask(self, fixes: Fixes) -> read Usage {
  if fixes.lighter_lessons and @is_lightened_by(28) { @lighter } else { @usual }
}

pub spec fn Run.first_died_at(self, tick: Tick) -> Bool {
  @recorded[tick] == 0 and every earlier in 0..tick { @recorded[earlier] > 0 }
}

// The tablet should still have had over 15% when it died.
pub spec fn Run.went_dark_early(self) -> Bool {
  any tick in 0..=28 { @first_died_at(tick) and @should_have(Fixes {}, tick) > 15 }
}

spec fn Run.is_lightened_by(self, tick: Tick) -> Bool {
  any earlier in 0..=tick { @lighter.used[earlier] != @usual.used[earlier] }
}

spec fn Run.is_changed_by_then(self, fixes: Fixes, tick: Tick) -> Bool {
  (fixes.full_charge and @recorded[0] < 100)
    or (fixes.new_battery and @is_worn())
    or (fixes.lighter_lessons and @is_lightened_by(tick))
}

spec fn Run.would_have(self, fixes: Fixes, tick: Tick) -> Int {
  if @went_dark_early() or not @is_changed_by_then(fixes, tick) { return @recorded[tick] }
  if @is_changed_by_then(fixes, 0) { return max(@should_have(fixes, tick), @recorded[tick]) }
  last_unchanged = (@first_lightened() else 1) - 1
  most = max(@recorded[last_unchanged], @lighter.charged_to(last_unchanged, tick))
  max(min(@should_have(fixes, tick), most), @recorded[tick])
}

pub spec fn Run.would_last(self, fixes: Fixes) -> Bool {
  every tick in 0..=28 { @would_have(fixes, tick) > 0 }
}
