import ../expected { findings_of }
import ../made_up/district { District }

// In district 203, DR-202 is worn, but reads 66%.
test "the answer key counts a close call as a worn battery that wasn't found" {
  found = findings_of(203)
  worn = found.batteries.count(battery => (battery.health else 100) < 66)
  expect marks_of(District(203).cast, found).contains("found {worn} of {worn + 1} worn batteries")
}
