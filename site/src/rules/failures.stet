// Finds each day on which a tablet died in school hours, and gives it one cause.
import time { Date }
import ./fleet { Cart, Percent, Slot, Tablet }
import ./replay { Fixes, Run }
import ./slots { got_no_charge }
import ./timetable { Lesson, Tick, period_of }

pub table Cause | label: Str {
  missed_charge | "Missed charge"
  bad_slot      | "Bad cart slot"
  worn_battery  | "Worn battery"
  heavy_lessons | "Heavy lessons"
  unexplained   | "Unexplained"
}

pub data Failure {
  tablet: Text,
  day: Int,
  date: Date,
  cart: Cart,
  slot: Slot?,
  run: Run,
  died_at: Tick,
  cause: Cause,
}

// Returns none if the tablet was already flat at the first bell.
pub fn Failure.lesson(self) -> Lesson? {
  // A lesson is named just when the tablet went into it with some charge, and ran out during it.
  claim if @run.first_died_at(@died_at) {
    every lesson: Lesson { (result == lesson) == ran_out_in(@run, lesson) }
  }

  if @died_at == 0 { none } else { @run.lessons[period_of(@died_at)] }
}

pub fn of_tablet(tablet: Tablet, health: Percent?, faulty_slots: [Slot]) -> List<Failure> {
  // Each day that the tablet died on is counted exactly once, and no other day is counted.
  claim every day: Int {
    result.count(failure => failure.day == day) == if died_on(tablet, day) { 1 } else { 0 }
  }

  claim every failure in result {
    is_true_of(failure, tablet, health, faulty_slots) and is_fair(failure, faulty_slots)
  }

  var failures = List<Failure>()
  for day in 0..tablet.days.size {
    invariant every other: Int {
      failures.count(failure => failure.day == other)
        == if other < day and died_on(tablet, other) { 1 } else { 0 }
    }

    if on_day(tablet, day, health, faulty_slots) is some(failure) { failures.push(failure) }
  }

  failures
}

fn on_day(tablet: Tablet, day: Int, health: Percent?, faulty_slots: [Slot]) -> Failure? {
  claim (result is not none) == died_on(tablet, day)
  claim if result is some(failure) {
    failure.day == day
      and is_true_of(failure, tablet, health, faulty_slots)
      and is_fair(failure, faulty_slots)
  }

  run = Run(tablet.model, health, tablet.days[day])
  died_at = try run.died_at()
  is_slot_at_fault = slots.night_before(tablet, day) is some(night)
    and night.has_failed()
    and faulty_slots.has(night.slot)
  cause = cause_of(run, is_slot_at_fault)
  Failure {
    tablet: tablet.name,
    day,
    date: tablet.days[day].date,
    cart: tablet.cart,
    slot: tablet.days[day].slot,
    run,
    died_at,
    cause,
  }
}

// A tablet that was flat at the first bell is put down to its night, whatever else it needed.
fn cause_of(run: Run, is_slot_at_fault: Bool) -> Cause {
  claim result == right_cause(run, is_slot_at_fault)

  night: Cause = if is_slot_at_fault { :bad_slot } else { :missed_charge }
  if run.recorded[0] == 0 { return night }
  match run.need() {
    :full_charge => night
    :new_battery => :worn_battery
    // If a day needs both, a new battery alone would be money wasted, so the lessons get the blame.
    :lighter_lessons | :both => :heavy_lessons
    :unknown => :unexplained
    :nothing => panic("only a tablet that died has a cause")
  }
}

pub spec fn died_on(tablet: Tablet, day: Int) -> Bool {
  0 <= day < tablet.days.size and any tick in 0..=28 { tablet.days[day].level_by(tick) == 0 }
}

spec fn ran_out_in(run: Run, lesson: Lesson) -> Bool {
  any period, taught in run.lessons {
    taught == lesson
      and (every tick in 0..=4 * period { run.recorded[tick] > 0 })
      and any tick in 4 * period..=4 * period + 4 { run.recorded[tick] == 0 }
  }
}

// Every part of the failure comes from that day of this tablet's, its cause included.
pub spec fn is_true_of(
  failure: Failure,
  tablet: Tablet,
  health: Percent?,
  faulty_slots: [Slot],
) -> Bool {
  if not (0 <= failure.day < tablet.days.size) { return false }
  day = tablet.days[failure.day]
  is_slot_at_fault = day.slot is some(slot)
    and faulty_slots.has(slot)
    and got_no_charge(day.readings[0].level, day.level_at(8 * 60))
  failure.tablet == tablet.name
    and failure.date == day.date
    and failure.cart == tablet.cart
    and failure.slot == day.slot
    and failure.run.is_of(tablet.model, health, day)
    and failure.run.first_died_at(failure.died_at)
    and failure.cause == right_cause(failure.run, is_slot_at_fault)
}

spec fn right_cause(run: Run, is_slot_at_fault: Bool) -> Cause {
  if run.first_died_at(0) or run.would_last(Fixes { full_charge: true }) {
    return if is_slot_at_fault { :bad_slot } else { :missed_charge }
  }

  if run.would_last(Fixes { full_charge: true, new_battery: true }) { return :worn_battery }
  if run.would_last(Fixes { full_charge: true, lighter_lessons: true }) { return :heavy_lessons }
  if run.would_last(Fixes { full_charge: true, new_battery: true, lighter_lessons: true }) {
    return :heavy_lessons
  }

  :unexplained
}

// Whatever order the fixes are tried in, nothing is blamed that wasn't wrong. Above all, wear isn't
// blamed for a low start: the battery did run out from full, or it would have.
pub spec fn is_fair(failure: Failure, faulty_slots: [Slot]) -> Bool {
  run = failure.run
  full = Fixes { full_charge: true }

  // Neither its battery nor its lessons can have emptied a tablet that came to school with nothing.
  if run.recorded[0] == 0 {
    was_in_faulty_slot = failure.slot is some(slot) and faulty_slots.has(slot)
    return failure.cause == if was_in_faulty_slot { :bad_slot } else { :missed_charge }
  }

  if run.went_dark_early() { return failure.cause == :unexplained }
  match failure.cause {
    :worn_battery => run.is_worn()
      and not run.would_last(full)
      and (run.recorded[0] == 100 or any tick in 0..=28 { run.should_have(full, tick) == 0 })
    :bad_slot => run.recorded[0] < 90 and failure.slot is some(slot) and faulty_slots.has(slot)
    :missed_charge => run.recorded[0] < 100
    :heavy_lessons => any lesson in run.lessons { lesson is :coding | :film | :science }
    :unexplained => true
  }
}
