// Small, hand-made records for the tests of the rules.
import ./fleet { Cart, Day, Percent, Reading, Tablet }
import ./timetable { App, Timetable }

pub const cart = Cart { school: :alder, number: 1 }

// An hour of writing takes exactly ten points from a new Finch.
pub const all_writing: Timetable = [
  :writing, :writing, :writing, :writing, :lunch, :writing, :writing,
]

pub fn hourly(levels: [Percent], app: App = :notes) -> List<Reading> {
  List.filled_by(levels.size, hour => Reading { minute: hour * 60, level: levels[hour], app })
}

pub fn finch(days: [Day], name: Str = "AG-101") -> Tablet {
  Tablet { name, cart, model: :finch, days }
}
