import ../rules/failures
import ../rules/fleet { Percent }
import ../rules/samples {
  Health, bad_slot, cut_short, ending_with, finch, finch_8, good_slot, school_day, three_labs,
  without,
}
import ../rules/timetable { Lesson }

fn told(day: Day, health: Percent? = 100) -> Text {
  failure = failures.of_tablet(finch([day]), health, [bad_slot]).first()
  of_day(day, Run.of(finch_8, health, day), failure)
}

test "a story blames a slot only if it's a faulty one" {
  ending = "It was flat by 11:00 am, in Writing. From full, it would have ended the day at 40%."
  expect told(school_day(28, slot: bad_slot))
    == "It spent the night in slot 1, and began the day at 28%. That slot doesn't charge. {ending}"
  expect told(school_day(28, slot: good_slot))
    == "It spent the night in slot 2, and began the day at 28%. {ending}"
  expect told(school_day(28)) == "It was left out of its cart, and began the day at 28%. {ending}"
}

test "a story names no lesson for a tablet that was flat before the first bell" {
  expect told(school_day(0))
    == "It was left out of its cart, and began the day at 0%. "
      + "It was flat before school. From full, it would have ended the day at 40%."
}

// Seven hours in the browser take 89 points of a new battery, and none of them can be made lighter.
test "a story doesn't call a flat morning unaccounted for, even if nothing would save the day" {
  health = each(68, 70)
  expect told(school_day(0, health, List.filled(7, Lesson.history)), health).ends_with(
    "It was flat before school. "
      + "A full charge isn't enough, and no known fix would have got it through the day."
  )
}

test "a story asks for a new battery only where a worn one wouldn't last from full" {
  expect told(school_day(28, 65), 65).ends_with("From full, it would have ended the day at 8%.")
  expect told(school_day(28, 50), 50)
    .ends_with("but with a new battery too, it would have ended the day at 40%.")
  expect told(school_day(28, 50, three_labs), 50).ends_with(
    "but with a new battery and a lighter timetable too, it would have ended the day at 32%."
  )
}

test "a story blames nothing for an unexplained failure" {
  expect told(cut_short(school_day(100))).ends_with(
    "It was flat by 10:00 am, in Writing. Its charge, its battery and its lessons don't account for that."
  )
}

// This battery holds 42%, and would have been flat by lunch from full.
test "a story doesn't promise that a battery which was never judged would last" {
  expect told(school_day(0, 42), none)
    .ends_with("From full, it would have ended the day at 40%, if its battery is as good as new.")
}

test "the story of any failure says whether it rests on a guess about the battery" (
  start: Percent,
  percent: Health,
  lessons: [Lesson; 7],
  goes_dark: Bool,
  is_judged: Bool,
) {
  whole = school_day(start, percent, lessons[..])
  day = if goes_dark { cut_short(whole) } else { whole }
  has_died = day.level_at(900) == 0
  story = told(day, if is_judged { some(percent) } else { none })
  expect story.ends_with(", if its battery is as good as new.") == (has_died and not is_judged)
}

type Ailing = Int where 55 <= it <= 80

// The sample's own level at ten o'clock is what it should have had then.
test "a death is unaccounted for just when the tablet should still have had over 15%" (
  drained: Percent,
  percent: Ailing,
  lessons: [Lesson; 7],
  is_all_history: Bool,
  goes_dark: Bool,
) {
  start = 100 - drained
  whole = school_day(
    start,
    percent,
    if is_all_history { List.filled(7, Lesson.history) } else { lessons[..] },
  )
  day = if goes_dark { cut_short(whole) } else { whole }
  story = told(day, percent)
  is_mystery = goes_dark and whole.level_at(600) > 15
  expect story.contains("don't account for that") == is_mystery

  has_no_fix = day.level_at(900) == 0 and not story.contains("would have ended the day")
  is_expected = has_no_fix and start > 0 and not is_mystery
  expect story.contains("drained about as expected, and no known fix") == is_expected
  expect story.contains("too close to call") == (is_expected and 66 <= percent <= 69)
}

test "the story of a day with a gap says when that was, and promises nothing" {
  expect told(without(without(school_day(100), -480, 0), 555, 600))
    == "It sent no reading from 3:00 pm the day before to 1:00 am, or from 9:00 am to 10:15 am. "
      + "So there's no telling how its day went."
  expect told(without(school_day(28, slot: bad_slot), 60, 180))
    == "It sent no reading from 12:00 am to 4:00 am. It spent the night in slot 1. "
      + "It was flat by 11:00 am, in Writing. With a gap, there's no telling what it needed."
}

test "a story says that a tablet went silent, whether or not its day has a gap" {
  day = ending_with(school_day(28, slot: bad_slot), 635, 3)
  silent = "It went silent at 3% at 10:35 am, and was flat by 10:45 am, in Writing."
  expect told(day)
    == "It spent the night in slot 1, and began the day at 28%. That slot doesn't charge. {silent} "
      + "From full, it would have ended the day at 40%."
  expect told(without(day, 60, 180))
    == "It sent no reading from 12:00 am to 4:00 am. It spent the night in slot 1. {silent} "
      + "With a gap, there's no telling what it needed."
}

test "the story of a tablet that read 0% and later switched off tells of both, in order" {
  (start, when) = each<(Percent, Text)>((0, "before school"), (10, "by 9:00 am, in Writing"))
  expect told(ending_with(school_day(start), 600, 8))
    .contains("It was flat {when}. It came back on, and went silent at 8% at 10:00 am.")
}
