import ./fleet { Minute, Reading }
import ./samples { all_writing, monday, school_day, without }

fn gaps_without(from: Int, to: Int, start: Percent) -> List<(Int, Int)> {
  in_day(without(school_day(start), from, to)).map(gap => (gap.from, gap.to))
}

// The sample reports every hour at night, and every quarter hour in school. From 30% it's flat by
// 11 am, which is minute 660, and down to 10% at minute 600.
test gaps_without {
  60, 120, 100    => []
  60, 180, 100    => [(0, 240)]
  -540, -420, 100 => []
  -540, -360, 100 => [(-540, -300)]
  555, 585, 100   => []
  555, 600, 100   => [(540, 615)]
  360, 525, 100   => []
  300, 480, 100   => [(240, 495)]
  480, 540, 100   => [(420, 555)]
  855, 900, 100   => []
  840, 900, 100   => [(825, 900)]
  675, 900, 30    => []
  660, 900, 30    => []
  615, 900, 30    => []
  600, 900, 30    => [(585, 900)]
  660, 885, 30    => [(645, 900)]
  495, 900, 0     => []
  -540, 900, 0    => [(-540, 900)]
}

fn day_of(readings: [(Minute, Percent)]) -> Day {
  Day {
    date: monday,
    slot: none,
    lessons: all_writing,
    readings: readings.map(((minute, level)) => Reading { minute, level, app: :asleep }),
  }
}

test "a flat tablet may be silent in school, but not at night or once it has over 10%" {
  night: List<(Minute, Percent)> = [(-360, 0), (-180, 0), (0, 0), (180, 0)]
  expect not has_gap(day_of(night + [(300, 0)]))
  expect has_gap(day_of(night + [(299, 0)]))
  expect not has_gap(day_of(night + [(300, 0), (840, 5)]))
  expect not has_gap(day_of(night + [(300, 0), (839, 5)]))
  expect has_gap(day_of(night + [(300, 0), (839, 11)]))
}

test "the level at the first bell is never taken from across a gap, unless it's 0% on both sides" {
  expect level_at_first_bell(day_of([])) is none
  expect level_at_first_bell(day_of([(481, 0)])) is none
  expect level_at_first_bell(day_of([(300, 70), (481, 0)])) == 70
  expect level_at_first_bell(day_of([(299, 70), (481, 70)])) is none
  expect level_at_first_bell(day_of([(299, 0), (510, 80), (720, 0)])) is none
  expect level_at_first_bell(day_of([(299, 0), (720, 0)])) == 0
}
