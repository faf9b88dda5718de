// Small, hand-made records for the tests of the rules.
import ./fleet { Percent, Reading }
import ./timetable { App }

pub fn hourly(levels: [Percent], app: App = :notes) -> List<Reading> {
  List.filled_by(levels.size, hour => Reading { minute: hour * 60, level: levels[hour], app })
}
