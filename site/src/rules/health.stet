// Estimates a battery's health from how far its level fell for the work that it did. How high the
// level was plays no part.
import ./fleet { Day, Model, Percent, Reading, Tablet }
import ./spells { Spell }

pub const worn_below = 70

// A battery isn't judged until it has been seen to lose this many points, all told.
pub const least_points = 150

pub table Condition | label: Str {
  worn              | "Worn"
  sound             | "Sound"
  unmeasured        | "Too few readings"
}

// The points that a draining spell lost, and the energy that its apps took.
pub data Drain { points: Int, energy: Int }

// Health is the share of a new battery's energy that this one holds.
pub fn estimate(tablet: Tablet) -> Percent? {
  // However low its days began, a battery that never drained too fast isn't called worn.
  claim if (every day in tablet.days { never_drains_fast(day.readings, tablet.model) }) {
    condition(result) != :worn
  }

  from_drains(tablet.days.flat_map(day => drains(day)), tablet.model)
}

pub fn condition(health: Percent?) -> Condition {
  percent = health else return :unmeasured
  if percent < worn_below { :worn } else { :sound }
}

fn drains(day: Day) -> List<Drain> {
  draining = spells.cut(day.readings).filter(spell => spell.trend == :draining)
  draining.map(spell => measure(day.readings, spell))
}

// A step that ends at zero is left out, since nobody knows how much of it the tablet was on for.
pub fn measure(readings: [Reading], spell: Spell) -> Drain {
  last = if readings[spell.last].level == 0 { spell.last - 1 } else { spell.last }
  Drain {
    points: readings[spell.first].level - readings[last].level,
    energy: energy_used(readings, spell.first, last),
  }
}

fn energy_used(readings: [Reading], first: Int, last: Int) -> Int {
  var energy = 0
  for at in first..last {
    energy += readings[at + 1].app.milliwatts * (readings[at + 1].minute - readings[at].minute)
  }

  energy
}

// Levels are whole numbers, so each spell is let off the one point that may be rounding.
fn from_drains(drains: [Drain], model: Model) -> Percent? {
  claim if (every drain in drains { not is_fast(drain.points, drain.energy, model) }) {
    condition(result) != :worn
  }

  var points = 0, energy = 0
  for drain in drains {
    invariant if (every other in drains { not is_fast(other.points, other.energy, model) }) {
      points * model.energy_per_point() * worn_below <= energy * 100
    }

    if drain.points <= 1 { continue }
    points += drain.points - 1
    energy += drain.energy
  }

  if points < least_points { return none }
  (energy * 100 / (points * model.energy_per_point())).clamp(0, 100)
}

// Whether a fall is more than rounding and a battery that's barely sound could account for.
spec fn is_fast(points: Int, energy: Int, model: Model) -> Bool {
  (points - 1) * model.energy_per_point() * worn_below > energy * 100
}

spec fn never_drains_fast(readings: [Reading], model: Model) -> Bool {
  every last in 0..readings.size {
    every first in 0..=last {
      not is_fast(
        readings[first].level - readings[last].level,
        energy_used(readings, first, last),
        model,
      )
    }
  }
}
