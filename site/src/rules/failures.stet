// Finds each day on which a tablet died in school hours, and gives it one cause.
import time { Date }
import ./fleet { Cart, Day, Model, Percent, Slot, Tablet }
import ./gaps { has_gap, level_at_first_bell }
import ./overnight { is_level_on_leaving }
import ./replay { Fixes, Run }
import ./running_flat { first_died_by }
import ./slots { got_no_charge }
import ./switching_off { has_switched_off_by }
import ./timetable { Lesson, Tick, Timetable, period_of }
import ./usage { differ_in_lesson_only, got_through_lightly, is_heavy_at }

pub table Cause | label: Str {
  missed_charge | "Missed charge"
  bad_slot      | "Bad cart slot"
  worn_battery  | "Worn battery"
  heavy_lessons | "Heavy lessons"
  unexplained   | "Unexplained"
}

// If the day has a gap, there's no `run`, and its level at the first bell may be unknown too.
pub data Failure {
  tablet: Text,
  day: Int,
  date: Date,
  cart: Cart,
  slot: Slot?,
  model: Model,
  lessons: Timetable,
  start: Percent?,
  run: Run?,
  died_at: Tick,
  cause: Cause,
}

// Returns none if the tablet was already flat at the first bell.
pub fn Failure.lesson(self) -> Lesson? {
  // A lesson is named just when the tablet went into it with some charge, and ran out during it.
  claim if @run is some(run) and run.first_died_at(@died_at) {
    every lesson: Lesson { (result == lesson) == ran_out_in(run, @lessons, lesson) }
  }

  if @died_at == 0 { none } else { @lessons[period_of(@died_at)] }
}

pub fn of_tablet(tablet: Tablet, health: Percent?, faulty_slots: [Slot]) -> List<Failure> {
  // Each day that the tablet died on is counted exactly once, and no other day is counted.
  claim every day: Int {
    result.count(failure => failure.day == day) == if died_on(tablet, day) { 1 } else { 0 }
  }

  claim every failure in result {
    is_true_of(failure, tablet, health, faulty_slots)
      and is_fair(failure, tablet.days[failure.day], faulty_slots)
  }

  claim every failure in result { is_not_written_off(failure, tablet.days[failure.day]) }

  var failures = List<Failure>()
  for day in 0..tablet.days.size {
    invariant every other: Int {
      failures.count(failure => failure.day == other)
        == if other < day and died_on(tablet, other) { 1 } else { 0 }
    }

    if on_day(tablet, day, health, faulty_slots) is some(failure) { failures.push(failure) }
  }

  failures
}

fn on_day(tablet: Tablet, day: Int, health: Percent?, faulty_slots: [Slot]) -> Failure? {
  claim (result is not none) == died_on(tablet, day)
  claim if result is some(failure) {
    failure.day == day
      and is_true_of(failure, tablet, health, faulty_slots)
      and is_fair(failure, tablet.days[day], faulty_slots)
      and is_not_written_off(failure, tablet.days[day])
  }

  record = tablet.days[day]
  died_at = try running_flat.died_at(record)
  run = Run.of(tablet.model, health, record)

  prove (died_at == 0) == (level_at_first_bell(record) == 0)
  prove if run is some(whole) { whole.recorded[0] == record.level_at(8 * 60) }

  // These two say that the run and the night agree with the day, which keeps the proof quick.
  prove if run is some(whole) { whole.first_died_at(died_at) }
  prove if not has_gap(record) {
    is_level_on_leaving(overnight.level_on_leaving(record), record)
  }

  proof light_days_are_spared(run, tablet.model, health, record)

  // A night that ends at 0% has failed, whatever gaps it has.
  has_night_failed =
    died_at == 0 or (slots.night_before(tablet, day) is some(night) and night.has_failed())
  is_slot_at_fault = has_night_failed and record.slot is some(slot) and faulty_slots.has(slot)
  Failure {
    tablet: tablet.name,
    day,
    date: record.date,
    cart: tablet.cart,
    slot: record.slot,
    model: tablet.model,
    lessons: record.lessons,
    start: level_at_first_bell(record),
    cause: cause_of(run, died_at, is_slot_at_fault),
    run,
    died_at,
  }
}

// A tablet that was flat at the first bell is put down to its night, whatever else it needed.
fn cause_of(run: Run?, died_at: Tick, is_slot_at_fault: Bool) -> Cause {
  claim result == right_cause(run, died_at, is_slot_at_fault)

  night: Cause = if is_slot_at_fault { :bad_slot } else { :missed_charge }
  if died_at == 0 { return night }
  whole = run else return :unexplained
  match whole.need() {
    :full_charge => night
    :new_battery => :worn_battery
    // If a day needs both, a new battery alone would be money wasted, so the lessons get the blame.
    :lighter_lessons | :both => :heavy_lessons
    :unknown => :unexplained
    :nothing => panic("only a tablet that died has a cause")
  }
}

// A lighter timetable can only save a day that it changes, and it only changes a heavy minute.
proof fn light_days_are_spared(run: Run?, model: Model, health: Percent?, day: Day) {
  require if run is some(whole) { whole.is_of(model, health, day) }

  claim every died_at: Tick {
    every is_slot_at_fault: Bool {
      if right_cause(run, died_at, is_slot_at_fault) == :heavy_lessons {
        any minute in 481..=900 { is_heavy_at(day, minute) }
      }
    }
  }

  usage.only_heavy_minutes_are_lightened(day)
}

// If a tablet got through a lesson with no heavy app, which lesson it was changes no cause.
pub proof fn lesson_is_ignored(
  a: Tablet,
  b: Tablet,
  day: Int,
  period: Int,
  health: Percent?,
  faulty_slots: [Slot],
) {
  require a.model == b.model and 0 <= day < min(a.days.size, b.days.size)
  require differ_in_lesson_only(a.days[day], b.days[day], period)
  require got_through_lightly(a.days[day], period)

  claim if on_day(a, day, health, faulty_slots) returns x
      and on_day(b, day, health, faulty_slots) returns y {
    x?.cause == y?.cause
  }

  replay.same_apps_same_run(a.model, health, a.days[day], b.days[day], period)
}

// With no gap, a tablet also died if it last read 0% before the first bell.
pub spec fn died_on(tablet: Tablet, day: Int) -> Bool {
  if not (0 <= day < tablet.days.size) { return false }
  record = tablet.days[day]
  ran_flat_in_school(record) or (not has_gap(record) and record.level_at(8 * 60) == 0)
}

spec fn ran_flat_in_school(day: Day) -> Bool {
  has_switched_off_by(day, 15 * 60)
    or any reading in day.readings { reading.level == 0 and 8 * 60 <= reading.minute <= 15 * 60 }
}

// A tablet that never read 0% isn't called dead while it's still reporting, or if it last had over
// 10%.
spec fn is_not_written_off(failure: Failure, day: Day) -> Bool {
  if (any reading in day.readings { reading.level == 0 }) { return true }
  day.readings.last() is some(last)
    and last.level <= 10
    and every reading in day.readings { reading.minute < 8 * 60 + 15 * failure.died_at }
}

spec fn ran_out_in(run: Run, lessons: Timetable, lesson: Lesson) -> Bool {
  any period, taught in lessons {
    taught == lesson
      and (every tick in 0..=4 * period { run.recorded[tick] > 0 })
      and any tick in 4 * period..=4 * period + 4 { run.recorded[tick] == 0 }
  }
}

// Every part of the failure comes from that day of this tablet's, its cause included.
pub spec fn is_true_of(
  failure: Failure,
  tablet: Tablet,
  health: Percent?,
  faulty_slots: [Slot],
) -> Bool {
  if not (0 <= failure.day < tablet.days.size) { return false }
  day = tablet.days[failure.day]
  is_slot_at_fault = day.slot is some(slot)
    and faulty_slots.has(slot)
    and (failure.died_at == 0
      or (not has_gap(day) and any level in 0..=100 {
        is_level_on_leaving(level, day) and got_no_charge(day.readings[0].level, level)
      }))

  failure.tablet == tablet.name
    and failure.date == day.date
    and failure.cart == tablet.cart
    and failure.slot == day.slot
    and failure.model == tablet.model
    and failure.lessons == day.lessons
    and failure.start == level_at_first_bell(day)
    and (failure.run is none) == has_gap(day)
    and (if failure.run is some(run) {
      run.is_of(tablet.model, health, day) and run.first_died_at(failure.died_at)
    })
    and first_died_by(day, failure.died_at)
    and failure.cause == right_cause(failure.run, failure.died_at, is_slot_at_fault)
}

spec fn right_cause(replayed: Run?, died_at: Tick, is_slot_at_fault: Bool) -> Cause {
  night: Cause = if is_slot_at_fault { :bad_slot } else { :missed_charge }
  if died_at == 0 { return night }
  run = replayed else return :unexplained
  if run.would_last(Fixes { full_charge: true }) { return night }
  if run.would_last(Fixes { full_charge: true, new_battery: true }) { return :worn_battery }
  if run.would_last(Fixes { full_charge: true, lighter_lessons: true }) { return :heavy_lessons }
  if run.would_last(Fixes { full_charge: true, new_battery: true, lighter_lessons: true }) {
    return :heavy_lessons
  }

  :unexplained
}

// Whatever order the fixes are tried in, nothing is blamed that wasn't wrong. Above all, wear isn't
// blamed for a low start: the battery did run out from full, or it would have.
pub spec fn is_fair(failure: Failure, day: Day, faulty_slots: [Slot]) -> Bool {
  full = Fixes { full_charge: true }

  // Neither its battery nor its lessons can have emptied a tablet that came to school with nothing.
  if failure.start == 0 {
    was_in_faulty_slot = failure.slot is some(slot) and faulty_slots.has(slot)
    return failure.cause == if was_in_faulty_slot { :bad_slot } else { :missed_charge }
  }

  // Nothing is blamed on a guess about what happened in a gap.
  run = failure.run else return failure.cause == :unexplained
  if run.went_dark_early() { return failure.cause == :unexplained }
  match failure.cause {
    :worn_battery => run.is_worn()
      and not run.would_last(full)
      and (run.recorded[0] == 100 or any tick in 0..=28 { run.should_have(full, tick) == 0 })
    :bad_slot => run.recorded[0] < 100 and failure.slot is some(slot) and faulty_slots.has(slot)
    :missed_charge => run.recorded[0] < 100
    // A heavy lesson had a heavy app, or was still to come when it ran flat.
    :heavy_lessons => any minute in 481..=900 { is_heavy_at(day, minute) }
    :unexplained => true
  }
}
