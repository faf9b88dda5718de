// Writes a district as its three files.
import csv
import time { Date }
import ../rules/fleet { Cart, Tablet }
import ../rules/logbook { minutes_a_day }
import ./forms { Form }

// A name that a spreadsheet would run as a formula gets a ', which opening the file takes off.
pub fn text_of(form: Form, tablets: [Tablet]) -> Text {
  var writer = csv.Writer.for_people(',')
  writer.write_row(form.columns())
  match form {
    :tablets => write_tablets(edit writer, tablets)
    :timetable => write_timetable(edit writer, tablets)
    :readings => write_readings(edit writer, tablets)
  }

  writer.take_text()
}

fn write_tablets(edit writer: csv.Writer, tablets: [Tablet]) {
  for tablet in tablets {
    (cart, model) = (tablet.cart, tablet.model)
    writer.write_row([tablet.name, cart.school, "{cart.number}", model.name, "{model.watt_hours}"])
  }
}

// A cart's tablets all have the same lessons.
fn write_timetable(edit writer: csv.Writer, tablets: [Tablet]) {
  var written = Set<Cart>()
  for tablet in tablets {
    if not written.add(tablet.cart) { continue }
    for day in tablet.days {
      place: List<Text> = [tablet.cart.school, "{tablet.cart.number}", "{day.date}"]
      writer.write_row(place + day.lessons.map(lesson => Text(lesson.label)))
    }
  }
}

fn write_readings(edit writer: csv.Writer, tablets: [Tablet]) {
  for tablet in tablets {
    for entry in logbook.entries_of(tablet.days) {
      slot = entry.slot.map(number => "{number}") else ""
      writer.write_row([tablet.name, timestamp(entry.time), "{entry.level}", entry.app.label, slot])
    }
  }
}

pub fn timestamp(minutes: Int) -> Text {
  date = Date.from_day_number(minutes.floor_div(minutes_a_day))
  minute = minutes.floor_mod(minutes_a_day)
  "{date} {(minute / 60).zero_pad(2)}:{(minute % 60).zero_pad(2)}"
}

expect [-1, 0, 1935].map(timestamp) == ["1969-12-31 23:59", "1970-01-01 00:00", "1970-01-02 08:15"]
