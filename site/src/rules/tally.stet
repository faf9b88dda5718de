// Narrows the failures down, and counts them by cause.
import ./failures { Cause, Failure }
import ./fleet { Model, Slot }
import ./timetable { Lesson }

// Something that a person can click to narrow the failures down.
pub type Pick = school(Text) | slot(Slot) | model(Model) | lesson(Lesson) | cause(Cause)

pub fn Pick.matches(self, failure: Failure) -> Bool {
  match self {
    :school(school) => failure.cart.school == school
    :slot(slot) => failure.slot == slot
    :model(model) => failure.model == model
    :lesson(lesson) => failure.lesson() == lesson
    :cause(cause) => failure.cause == cause
  }
}

// Two picks clash if they're of the same kind, or name places in different schools.
pub fn clash(a: Pick, b: Pick) -> Bool {
  match (a, b) {
    (:school(school), :slot(slot)) | (:slot(slot), :school(school)) => slot.cart.school != school
    (:school(_), :school(_)) | (:slot(_), :slot(_)) | (:model(_), :model(_)) => true
    (:lesson(_), :lesson(_)) | (:cause(_), :cause(_)) => true
    else => false
  }
}

pub fn adding(picks: [Pick], pick: Pick) -> List<Pick> {
  picks.filter(other => not clash(other, pick)) + [pick]
}

pub fn toggled(picks: [Pick], pick: Pick) -> List<Pick> {
  if picks.has(pick) { picks.filter(other => other != pick) } else { adding(picks, pick) }
}

pub fn matching(failures: [Failure], picks: [Pick]) -> List<Failure> {
  // A filter only ever hides failures, and never repeats one.
  claim every failure: Failure {
    result.count(other => other == failure)
      == if (every pick in picks { pick.matches(failure) }) {
        failures.count(other => other == failure)
      } else {
        0
      }
  }

  failures.filter(failure => picks.all(pick => pick.matches(failure)))
}

// Counts the failures that would show if each slot were picked. There may be thousands of slots, so
// this does them all at once.
pub fn by_slot(failures: [Failure], picks: [Pick]) -> Map<Slot, Int> {
  kept = picks.filter(pick => pick is not :school(_) | :slot(_))
  var counts = Map<Slot, Int>()
  for failure in matching(failures, kept) {
    if failure.slot is some(slot) { counts.increment(slot) }
  }

  counts
}

// A cause's card counts what would show if it were picked. Whatever else is picked, a failure that
// passes the other filters is on its own cause's card, and no failure is on any other.
pub proof fn is_on_one_card(failure: Failure, picks: [Pick], card: Cause) {
  spec passes_the_rest = every pick in picks { pick is :cause(_) or pick.matches(failure) }
  claim (every pick in adding(picks, :cause(card)) { pick.matches(failure) })
    == (passes_the_rest and failure.cause == card)
}

// How many failures have each cause.
pub type Tally { counts: [Int; 5] }

pub fn Tally.new(failures: [Failure]) -> Tally {
  claim every cause: Cause {
    result.of(cause) == failures.count(failure => failure.cause == cause)
  }

  // The causes add up to the number of failures, so none is lost or counted twice.
  claim result.total() == failures.size

  var counts = [0; 5]
  for failure in failures { counts[Int(failure.cause)] += 1 }
  Tally { counts }
}

pub fn Tally.of(self, cause: Cause) -> Int { @counts[Int(cause)] }
pub fn Tally.total(self) -> Int { @counts.sum() }
