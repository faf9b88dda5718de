// Tells what happened to a tablet, in sentences.
import ../rules/failures { Failure }
import ../rules/fleet { Day }
import ../rules/gaps
import ../rules/health
import ../rules/replay { Run }
import ../rules/switching_off { switched_off_after }
import ../rules/timetable { last_tick }
import ./words

// There's no run if the day has a gap.
pub fn of_day(day: Day, run: Run?, failure: Failure?) -> Text {
  night = if day.slot is some(slot) {
    "spent the night in slot {slot.number}"
  } else {
    "was left out of its cart"
  }

  whole = run else return with_gap(day, night, failure)
  morning = "It {night}, and began the day at {whole.recorded[0]}%."
  death = failure else return "{morning} It lasted, with {whole.recorded[last_tick]}% to spare."

  guess = if whole.health is none { ", if its battery is as good as new" } else { "" }
  "{morning} {of_death(day, death)} {remedy(whole)}{guess}."
}

fn with_gap(day: Day, night: Str, failure: Failure?) -> Text {
  spans = gaps.in_day(day).map(gap => "from {moment(gap.from)} to {moment(gap.to)}")
  silence = "It sent no reading {spans.join(", or ")}."
  death = failure else return "{silence} So there's no telling how its day went."
  "{silence} It {night}. {of_death(day, death)} With a gap, there's no telling what it needed."
}

fn moment(minute: Int) -> Text {
  if minute < 0 { "{words.clock(minute)} the day before" } else { words.clock(minute) }
}

fn of_death(day: Day, death: Failure) -> Text {
  blame = if death.cause == :bad_slot { "That slot doesn't charge. " } else { "" }
  when = if death.lesson() is some(lesson) {
    "by {words.time(death.died_at)}, in {lesson.label}"
  } else {
    "before school"
  }

  last = switched_off_after(day) else return "{blame}It was flat {when}."
  silent = "went silent at {last.level}% at {words.clock(last.minute)}"
  if death.died_at == 0 or day.readings.any(reading => reading.is_flat_in_school()) {
    "{blame}It was flat {when}. It came back on, and {silent}."
  } else {
    "{blame}It {silent}, and was flat {when}."
  }
}

fn remedy(run: Run) -> Text {
  need = run.need()
  ending = "it would have ended the day at {run.levels(need.fixes)[last_tick]}%"
  expected: Text = "It drained about as expected, and no known fix would have saved it"
  match need {
    :unknown if run.recorded[0] == 0 =>
      "A full charge isn't enough, and no known fix would have got it through the day"
    :unknown if run.is_mystery() => "Its charge, its battery and its lessons don't account for that"
    :unknown if health.condition(run.health) == :close_call =>
      "{expected}. Its battery is too close to call"
    :nothing | :unknown => expected
    :full_charge => "From full, {ending}"
    else => "A full charge isn't enough, but with {need.label.lower_ascii()} too, {ending}"
  }
}
