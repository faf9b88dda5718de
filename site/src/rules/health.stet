// Estimates a battery's health from how far its level fell for the work that it did. How high the
// level was plays no part.
import ./fleet { Day, Model, Percent, Reading, Tablet }
import ./spells { Spell }

pub const worn_below = 70

// A battery isn't judged until it has been seen to lose this many points, all told.
pub const least_points = 150

pub table Condition | label: Str {
  worn              | "Worn"
  sound             | "Sound"
  unmeasured        | "Too few readings"
}

// The points that a draining spell lost, and the energy that its apps took.
pub data Drain { points: Int, energy: Int }

// Health is the share of a new battery's energy that this one holds.
pub fn estimate(tablet: Tablet) -> Percent? {
  // However low its days began, a battery that never drained too fast isn't called worn.
  claim if never_drains_fast(tablet) { condition(result) != :worn }

  from_drains(tablet.days.flat_map(day => drains(day)), tablet.model)
}

pub fn condition(health: Percent?) -> Condition {
  claim (result == :unmeasured) == (health is none)
  claim (result == :worn) == (health is some(percent) and percent < 70)

  percent = health else return :unmeasured
  if percent < worn_below { :worn } else { :sound }
}

fn drains(day: Day) -> List<Drain> {
  claim every model: Model {
    if falls_gently(day.readings, model) {
      every drain in result { not is_fast(drain.points, drain.energy, model) }
    }
  }

  draining = spells.cut(day.readings).filter(spell => spell.trend == :draining)
  draining.map(spell => measure(day.readings, spell))
}

// A step that ends at zero is left out, since nobody knows how much of it the tablet was on for.
pub fn measure(readings: [Reading], spell: Spell) -> Drain {
  last = if readings[spell.last].level == 0 { spell.last - 1 } else { spell.last }
  Drain {
    points: readings[spell.first].level - readings[last].level,
    energy: energy_used(readings, spell.first, last),
  }
}

fn energy_used(readings: [Reading], first: Int, last: Int) -> Int {
  claim result == work_done(readings, first, last)

  var energy = 0
  for at in first..last {
    energy += readings[at + 1].app.milliwatts * (readings[at + 1].minute - readings[at].minute)
  }

  energy
}

// Levels are whole numbers, so each spell is let off the one point that may be rounding.
fn from_drains(drains: [Drain], model: Model) -> Percent? {
  claim if (every drain in drains { not is_fast(drain.points, drain.energy, model) }) {
    condition(result) != :worn
  }

  var points = 0, energy = 0
  for drain in drains {
    invariant if (every other in drains { not is_fast(other.points, other.energy, model) }) {
      points * model.energy_per_point() * worn_below <= energy * 100
    }

    if drain.points <= 1 { continue }
    points += drain.points - 1
    energy += drain.energy
  }

  if points < least_points { return none }
  (energy * 100 / (points * model.energy_per_point())).clamp(0, 100)
}

// Whether a fall is more than rounding and a battery at 70% could account for. The specs spell out
// their numbers, so that a change to one of the code's constants doesn't move them too.
spec fn is_fast(points: Int, energy: Int, model: Model) -> Bool {
  (points - 1) * model.watt_hours * 60_000 * 70 > energy * 100 * 100
}

spec fn work_done(readings: [Reading], first: Int, last: Int) -> Int {
  range_list(first, last)
    .sum(at => readings[at + 1].app.milliwatts * (readings[at + 1].minute - readings[at].minute))
}

pub spec fn never_drains_fast(tablet: Tablet) -> Bool {
  every day in tablet.days { falls_gently(day.readings, tablet.model) }
}

// This is only about the stretches for which a tablet stayed on, so it may go dark at any level.
spec fn falls_gently(readings: [Reading], model: Model) -> Bool {
  every last in 0..readings.size {
    every first in 0..=last {
      if (every at in first..=last { readings[at].level > 0 }) {
        not is_fast(
          readings[first].level - readings[last].level,
          work_done(readings, first, last),
          model,
        )
      }
    }
  }
}

// Two tablets whose readings rise and fall alike get the same health, however much lower one of
// them is. That holds of a worn battery too.
pub proof fn height_is_ignored(high: Tablet, low: Tablet) {
  require high.model == low.model and high.days.size == low.days.size
  require every at, day in high.days { move_alike(day.readings, low.days[at].readings) }

  // This only rules out a day with so many readings that its energy overflows.
  require every day in high.days { drains(day) returns _ }
  require every day in low.days { drains(day) returns _ }

  claim estimate(high) == estimate(low)

  prove every at in 0..high.days.size {
    identical(drains(high.days[at]), drains(low.days[at]))
  } by {
    same_drains(high.days[at], low.days[at])
  }

  flat_map_same(high.days, day => drains(day), low.days, day => drains(day))
}

proof fn same_drains(a: Day, b: Day) {
  require move_alike(a.readings, b.readings)
  require drains(a) returns _ and drains(b) returns _

  claim identical(drains(a), drains(b))

  spells.same_trends_same_spells(a.readings, b.readings)
  prove every spell in spells.cut(a.readings) {
    if measure(a.readings, spell) returns x and measure(b.readings, spell) returns y { x == y }
  }
}

// The two take the same steps, with the same apps, and are flat or full at the same times.
spec fn move_alike(a: [Reading], b: [Reading]) -> Bool {
  a.size == b.size and every at in 0..a.size {
    a[at].minute == b[at].minute
      and a[at].app == b[at].app
      and a[at].level - a[0].level == b[at].level - b[0].level
      and (a[at].level == 0) == (b[at].level == 0)
      and (a[at].level == 100) == (b[at].level == 100)
  }
}
