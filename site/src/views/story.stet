// Tells what happened to a tablet, in sentences.
import ../rules/failures { Failure }
import ../rules/fleet { Day }
import ../rules/replay { Run }
import ../rules/timetable { last_tick }
import ./words

pub fn of_day(day: Day, run: Run, failure: Failure?) -> Text {
  night = if day.slot is some(slot) {
    "spent the night in slot {slot.number}"
  } else {
    "was left out of its cart"
  }

  morning = "It {night}, and began the day at {run.recorded[0]}%."
  death = failure else return "{morning} It lasted, with {run.recorded[last_tick]}% to spare."

  blame = if death.cause == :bad_slot { " That slot doesn't charge." } else { "" }
  when = if death.lesson() is some(lesson) {
    "by {words.time(death.died_at)}, in {lesson.label}"
  } else {
    "before school"
  }

  guess = if run.health is none { ", if its battery is as good as new" } else { "" }
  "{morning}{blame} It was flat {when}. {remedy(run)}{guess}."
}

fn remedy(run: Run) -> Text {
  need = run.need()
  ending = "it would have ended the day at {run.levels(need.fixes)[last_tick]}%"
  match need {
    :unknown if run.recorded[0] == 0 =>
      "A full charge isn't enough, and no known fix would have got it through the day"
    :nothing | :unknown => "Its charge, its battery and its lessons don't account for that"
    :full_charge => "From full, {ending}"
    else => "A full charge isn't enough, but with {need.label.lower_ascii()} too, {ending}"
  }
}
