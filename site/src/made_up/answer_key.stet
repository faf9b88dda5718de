// Marks the findings against what was really planted in the district.
import ../rules/findings { Findings }
import ../rules/health { sound_from }
import ./cast { Cast }

pub data Score { planted: Int, found: Int, false_alarms: Int }

pub fn for_batteries(truth: Cast, findings: Findings) -> Score {
  worn =
    truth.classrooms.flat_map(room => room.devices).filter(device => device.health < sound_from)
  score(worn.map(device => device.name), findings.worn_tablets())
}

pub fn for_slots(truth: Cast, findings: Findings) -> Score {
  score(truth.dead_slots.keys(), findings.faulty_slots)
}

fn score<T: Equal>(planted: [T], blamed: [T]) -> Score {
  found = blamed.count(suspect => planted.has(suspect))
  Score { planted: planted.size, found, false_alarms: blamed.size - found }
}

expect score([1, 2, 3], [3, 4, 5]) == Score { planted: 3, found: 1, false_alarms: 2 }
