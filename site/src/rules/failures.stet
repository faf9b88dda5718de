// Finds each day on which a tablet died in school hours, and gives it one cause.
import ./fleet { Cart, Percent, Slot, Tablet }
import ./replay { Fixes, Run }
import ./slots
import ./timetable { Lesson, Tick, last_tick, minute_of, period_of }

pub table Cause | label: Str {
  missed_charge | "Missed charge"
  bad_slot      | "Bad cart slot"
  worn_battery  | "Worn battery"
  heavy_lessons | "Heavy lessons"
  unexplained   | "Unexplained"
}

pub data Failure {
  tablet: Text,
  day: Int,
  cart: Cart,
  slot: Slot?,
  run: Run,
  died_at: Tick,
  cause: Cause,
}

pub fn Failure.lesson(self) -> Lesson { @run.lessons[period_of(@died_at)] }

pub fn of_tablet(tablet: Tablet, health: Percent?, faulty_slots: [Slot]) -> List<Failure> {
  // Each day that the tablet died on is counted exactly once, and no other day is counted.
  claim every day: Int {
    result.count(failure => failure.day == day) == if died_on(tablet, day) { 1 } else { 0 }
  }

  claim every failure in result {
    failure.tablet == tablet.name and is_fair(failure, faulty_slots)
  }

  var failures = List<Failure>()
  for day in 0..tablet.days.size {
    invariant every other: Int {
      failures.count(failure => failure.day == other)
        == if other < day and died_on(tablet, other) { 1 } else { 0 }
    }

    if on_day(tablet, day, health, faulty_slots) is some(failure) { failures.push(failure) }
  }

  failures
}

fn on_day(tablet: Tablet, day: Int, health: Percent?, faulty_slots: [Slot]) -> Failure? {
  claim (result is not none) == died_on(tablet, day)
  claim if result is some(failure) {
    failure.day == day and failure.tablet == tablet.name and is_fair(failure, faulty_slots)
  }

  run = Run(tablet.model, health, tablet.days[day])
  died_at = try run.died_at()
  is_slot_at_fault = slots.night_before(tablet, day) is some(night)
    and night.has_failed()
    and faulty_slots.has(night.slot)
  cause = cause_of(run, is_slot_at_fault)
  Failure {
    tablet: tablet.name,
    day,
    cart: tablet.cart,
    slot: tablet.days[day].slot,
    run,
    died_at,
    cause,
  }
}

// If a day needs both, a new battery alone would be money wasted, so the lessons get the blame.
fn cause_of(run: Run, is_slot_at_fault: Bool) -> Cause {
  match run.need() {
    :full_charge => if is_slot_at_fault { :bad_slot } else { :missed_charge }
    :new_battery => :worn_battery
    :lighter_lessons | :both => :heavy_lessons
    :unknown => :unexplained
    :nothing => panic("only a tablet that died has a cause")
  }
}

pub spec fn died_on(tablet: Tablet, day: Int) -> Bool {
  0 <= day < tablet.days.size
    and any tick in 0..=last_tick { tablet.days[day].level_at(minute_of(tick)) == 0 }
}

// Wear is blamed only if the battery is worn and a full charge wouldn't have saved the day. A slot
// is blamed only if it's a faulty one, and the tablet spent the night in it.
pub spec fn is_fair(failure: Failure, faulty_slots: [Slot]) -> Bool {
  match failure.cause {
    :worn_battery => failure.run.is_worn() and not failure.run.lasts(Fixes { full_charge: true })
    :bad_slot => failure.slot is some(slot) and faulty_slots.has(slot)
    else => true
  }
}
