// Cuts a run of readings into spells of charging, draining and lying dead.
import ./fleet { Reading }
import ./timetable { first_bell }

pub table Trend | label: Str {
  charging      | "Charging"
  draining      | "Draining"
  dead          | "Dead"
}

// `first` and `last` are positions among the readings. A spell's last reading is the next one's
// first.
pub data Spell { trend: Trend, first: Size, last: Size } where first < last

// A battery that stays full is being held there by its charger. So is one that stays level after a
// rise, until school, since some chargers stop short of full.
fn trend_between(before: Reading, after: Reading, was_charging: Bool) -> Trend {
  claim if after.level > before.level { result == :charging }
  claim if after.level < before.level { result == :draining }
  claim (result == :dead) == (before.level == 0 and after.level == 0)

  if after.level > before.level or after.level == 100 { return :charging }
  if before.level == 0 { return :dead }
  is_held = was_charging and after.level == before.level and after.minute <= first_bell
  if is_held { :charging } else { :draining }
}

// The trend from this reading to the next.
spec fn trend_at(readings: [Reading], at: Int) -> Trend {
  require 0 <= at < readings.size - 1

  trend_between(readings[at], readings[at + 1], at > 0 and trend_at(readings, at - 1) == :charging)
}

pub fn cut(readings: [Reading]) -> List<Spell> {
  // The spells cover the readings, with no gap and no overlap.
  claim result.is_empty() == (readings.size < 2)
  claim if not result.is_empty() {
    result[0].first == 0 and result[result.size - 1].last == readings.size - 1
  }

  claim every i in 1..result.size { result[i].first == result[i - 1].last }
  claim every spell in result { spell.last < readings.size }

  // A spell goes one way throughout, and ends only where the trend changes.
  claim every spell in result {
    every at in spell.first..spell.last { trend_at(readings, at) == spell.trend }
  }

  claim every i in 1..result.size { result[i].trend != result[i - 1].trend }

  // A tablet is on throughout a draining spell, until its last reading at least.
  claim every spell in result {
    if spell.trend == :draining {
      every at in spell.first..spell.last { readings[at].level > 0 }
    }
  }

  // A level that a charger holds overnight is never called draining, whatever that level is.
  claim every spell in result {
    if spell.trend == :draining and spell.first > 0 {
      readings[spell.first + 1].level < readings[spell.first].level
        or readings[spell.first + 1].minute > 8 * 60
    }
  }

  var spells = List<Spell>(), first = 0, is_charging = false
  for last in 1..readings.size {
    invariant is_charging == (last > 1 and trend_at(readings, last - 2) == :charging)
    invariant if spells.is_empty() { first == 0 } else { spells[0].first == 0 }

    trend = trend_between(readings[last - 1], readings[last], is_charging)
    is_charging = trend == :charging
    if last + 1 == readings.size
        or trend_between(readings[last], readings[last + 1], is_charging) != trend {
      spells.push(Spell { trend, first, last })
      first = last
    }
  }

  spells
}

// The spells depend on nothing but which way each step goes.
pub proof fn same_trends_same_spells(a: [Reading], b: [Reading]) {
  require a.size == b.size
  require every at in 0..a.size - 1 { trend_at(a, at) == trend_at(b, at) }

  claim cut(a) == cut(b)

  spec xs = cut(a)
  spec ys = cut(b)

  // Two spells that begin together have the same trend, and neither can end first, since the next
  // one's trend would then be in the other.
  prove every i in 0..min(xs.size, ys.size) { xs[i] == ys[i] } by {
    prove ys[i].trend == trend_at(b, xs[i].first)
    prove if i + 1 < xs.size { xs[i + 1].trend == trend_at(a, xs[i].last) }
    prove if i + 1 < ys.size { ys[i + 1].trend == trend_at(b, ys[i].last) }
  }
}
