// Estimates a battery's health from how far its level fell for the work that it did in school. How
// high the level was plays no part.
import ./fleet { Day, Model, Percent, Reading, Tablet }
import ./gaps { has_gap }
import ./spells { Spell }
import ./timetable { first_bell }

// A battery that holds 70% reads as low as 66% if its apps draw 5% over their listed power. The
// readings can't tell that from wear, so anything between these two is too close to call.
pub const worn_up_to = 65
pub const sound_from = 70

// A battery isn't judged until it has been seen to lose this many points, all told.
const least_points = 150

pub table Condition | label: Str {
  worn              | "Worn"
  close_call        | "Too close to call"
  sound             | "Sound"
  unmeasured        | "Too few readings"
}

// The points that a draining spell lost, and the energy that its apps took.
data Drain { points: Int, energy: Int }

// Health is the share of a new battery's energy that this one holds.
pub fn estimate(tablet: Tablet) -> Percent? {
  // However low or seldom its days began, a battery that holds 70% isn't called worn, even if its
  // apps draw 5% extra. If they draw no extra, it doesn't even read under 70%.
  claim if never_drains_fast(tablet, 105) { condition(result) != :worn }
  claim if never_drains_fast(tablet, 100) { condition(result) is :sound | :unmeasured }

  from_drains(tablet.days.flat_map(day => drains(day)), tablet.model)
}

pub fn condition(health: Percent?) -> Condition {
  claim (result == :unmeasured) == (health is none)
  claim (result == :worn) == (health is some(percent) and percent <= 65)
  claim (result == :close_call) == (health is some(percent) and 66 <= percent <= 69)

  percent = health else return :unmeasured
  if percent <= worn_up_to { return :worn }
  if percent < sound_from { :close_call } else { :sound }
}

fn drains(day: Day) -> List<Drain> {
  claim if has_gap(day) { result.is_empty() }
  claim every model: Model {
    every power in [100, 105] {
      if falls_gently(from_8_am(day), model, power) {
        every drain in result { not is_fast(drain.points - 1, drain.energy, model, power) }
      }
    }
  }

  if has_gap(day) { return [] }

  // A night's readings can't tell a battery that holds its charge from a charger that holds it.
  in_school = day.readings.filter(reading => reading.minute >= first_bell)
  draining = spells.cut(in_school).filter(spell => spell.trend == :draining)
  draining.map(spell => measure(in_school, spell))
}

// A step that ends at zero is left out, since nobody knows how much of it the tablet was on for.
fn measure(readings: [Reading], spell: Spell) -> Drain {
  last = if readings[spell.last].level == 0 { spell.last - 1 } else { spell.last }
  Drain {
    points: readings[spell.first].level - readings[last].level,
    energy: energy_used(readings, spell.first, last),
  }
}

fn energy_used(readings: [Reading], first: Int, last: Int) -> Int {
  claim result == work_done(readings, first, last)

  var energy = 0
  for at in first..last {
    energy += readings[at + 1].app.milliwatts * (readings[at + 1].minute - readings[at].minute)
  }

  energy
}

// Levels are whole numbers, so each spell is let off the one point that may be rounding.
fn from_drains(drains: [Drain], model: Model) -> Percent? {
  spec points_seen = drains.sum(drain => points_in(drain))
  spec energy_seen = drains.sum(drain => if points_in(drain) > 0 { drain.energy } else { 0 })

  claim (result is none) == (points_seen < 150)
  claim if result is not none {
    (condition(result) == :sound) == not is_fast(points_seen, energy_seen, model, 100)
  }

  // It's worn just when it held under 66% of a new battery's energy, which 5% more can't explain.
  claim if result is not none {
    (condition(result) == :worn) == (energy_seen * 100 < 66 * points_seen * model.watt_hours * 600)
  }

  claim if condition(result) == :worn { is_fast(points_seen, energy_seen, model, 105) }
  claim every power in [100, 105] {
    if (every drain in drains { not is_fast(drain.points - 1, drain.energy, model, power) }) {
      not is_fast(points_seen, energy_seen, model, power)
    }
  }

  var points = 0, energy = 0
  for at, drain in drains {
    // Both totals are over the same spells: those that lost more than a point.
    invariant points == drains[..at].sum(drain => points_in(drain))
    invariant energy
      == drains[..at].sum(drain => if points_in(drain) > 0 { drain.energy } else { 0 })

    if drain.points <= 1 { continue }
    points += drain.points - 1
    energy += drain.energy
  }

  if points < least_points { return none }
  energy_if_new = points * model.energy_per_point()
  (energy * 100 / energy_if_new).clamp(0, 100)
}

spec fn points_in(drain: Drain) -> Int { max(drain.points - 1, 0) }

// Whether a battery at 70% would have lost fewer points than this, with the apps drawing `power`
// percent of their listed power. The specs spell out their numbers, so that a change to one of the
// code's constants doesn't move them too.
spec fn is_fast(points: Int, energy: Int, model: Model, power: Int) -> Bool {
  points * model.watt_hours * 60_000 * 70 > energy * power * 100
}

spec fn work_done(readings: [Reading], first: Int, last: Int) -> Int {
  range_list(first, last)
    .sum(at => readings[at + 1].app.milliwatts * (readings[at + 1].minute - readings[at].minute))
}

pub spec fn never_drains_fast(tablet: Tablet, power: Int) -> Bool {
  every day in tablet.days {
    has_gap(day) or falls_gently(from_8_am(day), tablet.model, power)
  }
}

// This is only about the stretches for which a tablet stayed on, so it may go dark at any level.
spec fn falls_gently(readings: [Reading], model: Model, power: Int) -> Bool {
  every last in 0..readings.size {
    every first in 0..=last {
      if (every at in first..=last { readings[at].level > 0 }) {
        not is_fast(
          readings[first].level - readings[last].level - 1,
          work_done(readings, first, last),
          model,
          power,
        )
      }
    }
  }
}

// A day with a gap never counts toward a battery's health, whatever its readings say.
pub proof fn gaps_are_ignored(a: Tablet, b: Tablet) {
  require a.model == b.model and a.days.size == b.days.size
  require every at, day in a.days {
    identical(day, b.days[at]) or (has_gap(day) and has_gap(b.days[at]))
  }

  // This only rules out a day with so many readings that its energy overflows.
  require every day in a.days { drains(day) returns _ }
  require every day in b.days { drains(day) returns _ }

  claim estimate(a) == estimate(b)

  flat_map_same(a.days, day => drains(day), b.days, day => drains(day))
}

// Readings before 8 am never change a battery's health, unless they decide whether a day has a gap.
pub proof fn nights_are_ignored(a: Tablet, b: Tablet) {
  require a.model == b.model and a.days.size == b.days.size
  require every at, day in a.days {
    has_gap(day) == has_gap(b.days[at]) and from_8_am(day) == from_8_am(b.days[at])
  }

  // This only rules out a day with so many readings that its energy overflows.
  require every day in a.days { drains(day) returns _ }
  require every day in b.days { drains(day) returns _ }

  claim estimate(a) == estimate(b)

  flat_map_same(a.days, day => drains(day), b.days, day => drains(day))
}

spec fn from_8_am(day: Day) -> [Reading] {
  day.readings.filter(reading => reading.minute >= 8 * 60)
}

// Two tablets whose readings rise and fall alike get the same health, however much lower one of
// them is. That holds of a worn battery too.
pub proof fn height_is_ignored(high: Tablet, low: Tablet) {
  require high.model == low.model and high.days.size == low.days.size
  require every at, day in high.days { move_alike(day, low.days[at]) }

  // This only rules out a day with so many readings that its energy overflows.
  require every day in high.days { drains(day) returns _ }
  require every day in low.days { drains(day) returns _ }

  claim estimate(high) == estimate(low)

  prove every at in 0..high.days.size {
    identical(drains(high.days[at]), drains(low.days[at]))
  } by {
    same_drains(high.days[at], low.days[at])
  }

  flat_map_same(high.days, day => drains(day), low.days, day => drains(day))
}

proof fn same_drains(a: Day, b: Day) {
  require move_alike(a, b)
  require drains(a) returns _ and drains(b) returns _

  claim identical(drains(a), drains(b))

  spec xs = from_8_am(a)
  spec ys = from_8_am(b)

  spells.same_trends_same_spells(xs, ys)
  prove every spell in spells.cut(xs) {
    if measure(xs, spell) returns x and measure(ys, spell) returns y { x == y }
  }
}

// In school, the two take the same steps, with the same apps, and are flat or full at the same
// times. Both have a gap or neither does.
spec fn move_alike(one: Day, other: Day) -> Bool {
  if has_gap(one) != has_gap(other) { return false }
  (a, b) = (from_8_am(one), from_8_am(other))
  a.size == b.size and every at in 0..a.size {
    a[at].minute == b[at].minute
      and a[at].app == b[at].app
      and a[at].level - a[0].level == b[at].level - b[0].level
      and (a[at].level == 0) == (b[at].level == 0)
      and (a[at].level == 100) == (b[at].level == 100)
  }
}
