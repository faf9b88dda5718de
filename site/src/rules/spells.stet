// Cuts a run of readings into spells of charging, draining and lying dead.
import ./fleet { Reading }

pub table Trend | label: Str {
  charging      | "Charging"
  draining      | "Draining"
  dead          | "Dead"
}

// `first` and `last` are positions among the readings. A spell's last reading is the next one's
// first.
pub data Spell { trend: Trend, first: Size, last: Size } where first < last

// A battery that stays full is being held there by its charger.
fn trend_between(before: Reading, after: Reading) -> Trend {
  claim if after.level > before.level { result == :charging }
  claim if after.level < before.level { result == :draining }
  claim (result == :dead) == (before.level == 0 and after.level == 0)

  if after.level > before.level or after.level == 100 { return :charging }
  if before.level == 0 { :dead } else { :draining }
}

pub fn cut(readings: [Reading]) -> List<Spell> {
  // The spells cover the readings, with no gap and no overlap.
  claim result.is_empty() == (readings.size < 2)
  claim if not result.is_empty() {
    result[0].first == 0 and result[result.size - 1].last == readings.size - 1
  }

  claim every i in 1..result.size { result[i].first == result[i - 1].last }
  claim every spell in result { spell.last < readings.size }

  // A spell goes one way throughout, and ends only where the trend changes.
  claim every spell in result {
    every at in spell.first..spell.last {
      trend_between(readings[at], readings[at + 1]) == spell.trend
    }
  }

  claim every i in 1..result.size { result[i].trend != result[i - 1].trend }

  // A tablet is on throughout a draining spell, until its last reading at least.
  claim every spell in result {
    if spell.trend == :draining {
      every at in spell.first..spell.last { readings[at].level > 0 }
    }
  }

  // A level that a charger holds overnight is never called draining, whatever that level is.
  claim every spell in result {
    if spell.trend == :draining and spell.first > 0 {
      readings[spell.first + 1].level < readings[spell.first].level
        or readings[spell.first + 1].minute > 8 * 60
    }
  }

  var spells = List<Spell>(), first = 0
  for last in 1..readings.size {
    trend = trend_between(readings[last - 1], readings[last])
    if last + 1 == readings.size or trend_between(readings[last], readings[last + 1]) != trend {
      spells.push(Spell { trend, first, last })
      first = last
    }
  }

  spells
}

// The spells depend on nothing but which way each step goes.
pub proof fn same_trends_same_spells(a: [Reading], b: [Reading]) {
  require a.size == b.size
  require every at in 0..a.size - 1 {
    trend_between(a[at], a[at + 1]) == trend_between(b[at], b[at + 1])
  }

  claim cut(a) == cut(b)

  spec xs = cut(a)
  spec ys = cut(b)

  // Two spells that begin together have the same trend, and neither can end first, since the next
  // one's trend would then be in the other.
  prove every i in 0..min(xs.size, ys.size) { xs[i] == ys[i] } by {
    prove ys[i].trend == trend_between(b[xs[i].first], b[xs[i].first + 1])
    prove if i + 1 < xs.size {
      xs[i + 1].trend == trend_between(a[xs[i].last], a[xs[i].last + 1])
    }

    prove if i + 1 < ys.size {
      ys[i + 1].trend == trend_between(b[ys[i].last], b[ys[i].last + 1])
    }
  }
}
