// How times, days and places are written on the page.
import time { Date }
import ../rules/fleet { Slot }
import ../rules/tally { Pick }
import ../rules/timetable { Tick, minute_of }

pub const gap = "Gap in readings"

const weekdays: List<Text> = ["Monday", "Tuesday", "Wednesday", "Thursday", "Friday"]

const months: List<Text> = [
  "Jan", "Feb", "Mar", "Apr", "May", "Jun", "Jul", "Aug", "Sep", "Oct", "Nov", "Dec",
]

pub fn weekday(number: Int) -> Text { weekdays[number - 1] }
pub fn month(day: Date) -> Text { months[day.month - 1] }
pub fn short_date(day: Date) -> Text { "{month(day)} {day.day}" }
pub fn date(day: Date) -> Text { "{weekday(day.weekday()).first_bytes(3)}, {short_date(day)}" }

pub fn clock(minute: Int) -> Text {
  "{hour_on_clock(minute)}:{minute.floor_mod(60).zero_pad(2)} {half_of_day(minute)}"
}

pub fn hour(minute: Int) -> Text { "{hour_on_clock(minute)} {half_of_day(minute)}" }
pub fn time(tick: Tick) -> Text { clock(minute_of(tick)) }

fn hour_on_clock(minute: Int) -> Int { (minute.floor_div(60) - 1).floor_mod(12) + 1 }

fn half_of_day(minute: Int) -> Text {
  if minute.floor_mod(24 * 60) < 12 * 60 { "am" } else { "pm" }
}

pub fn slot_name(slot: Slot) -> Text { "{slot.cart.name()}, slot {slot.number}" }

pub fn pick_name(pick: Pick) -> Text {
  match pick {
    :school(school) => school
    :slot(slot) => slot_name(slot)
    :model(model) => model.name
    :lesson(lesson) => lesson.label
    :cause(cause) => cause.label
  }
}

expect ["2026-10-05", "2026-10-30", "2026-12-31", "2027-01-06"]
    .filter_map(text => Date.parse(text))
    .map(date)
  == ["Mon, Oct 5", "Fri, Oct 30", "Thu, Dec 31", "Wed, Jan 6"]

expect [-540, 0, 495, 720, 795].map(clock)
  == ["3:00 pm", "12:00 am", "8:15 am", "12:00 pm", "1:15 pm"]
