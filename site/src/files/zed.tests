// Writes a district's three files from what its tablets read, and opens them. Whatever a test
// doesn't set is Zed's, whose worn battery is flat by 1 pm on both its days.
import test_tabs { BrowserTab, css, open_tab }
import time { Date }
import ../rules/fleet { Percent, SlotNumber }
import ../rules/timetable { App, Lesson }
import ./opening { Chosen }

// A time after "15:00" is on the evening before the school day.
pub data ReadingRow { time: Text, level: Percent, app: App, slot: SlotNumber? }

pub fn read_at(
  time: Str,
  level: Percent,
  app: App = :reader,
  slot: SlotNumber? = none,
) -> ReadingRow {
  ReadingRow { time, level, app, slot }
}

// These levels are read on the hour from 9 am, on the E-reader.
pub fn from_9_am(levels: [Percent]) -> List<ReadingRow> {
  List.filled_by(levels.size, hour => read_at(on_the_hour(9 + hour), levels[hour]))
}

// These levels are read on each hour from `from` to `to`, and the last of them holds.
pub fn asleep(
  levels: [Percent],
  slot: SlotNumber? = 4,
  from: Int = 16,
  to: Int = 8,
) -> List<ReadingRow> {
  List.filled_by(
    (to - from).floor_mod(24) + 1,
    hour => read_at(on_the_hour(from + hour), levels[min(hour, levels.size - 1)], :asleep, slot),
  )
}

fn on_the_hour(hour: Int) -> Text { "{(hour % 24).zero_pad(2)}:00" }

// One tablet's night, and the school day after it.
pub data Diary {
  lessons: List<Lesson> = List.filled(7, Lesson.reading),
  night: List<ReadingRow> = asleep([100]),
  in_class: List<ReadingRow> = from_9_am([80, 60, 40, 20, 0]),
}

pub fn Diary.without(take self, times: [Str]) -> Diary {
  @night.retain(row => not times.has(row.time))
  @in_class.retain(row => not times.has(row.time))
  self
}

// One cart of tablets. Each has a diary for every date, and the first one's lessons are the cart's.
pub data OwnCart {
  school: Text = "Elm Street",
  model: Text = "Wren 7",
  watt_hours: Int = 20,
  dates: List<Date> = [january(6), january(7)],
  tablets: List<(Text, List<Diary>)> = [("Zed", [Diary {}, Diary {}])],
}

pub fn january(day: Int) -> Date { Date { year: 2027, month: 1, day } }

pub fn zed(wednesday: Diary = Diary {}, thursday: Diary = Diary {}) -> Lines {
  OwnCart { tablets: [("Zed", [wednesday, thursday])] }.lines()
}

// Each file is a list of its lines, so line 1 is at 0. Only a test of the text itself edits these.
pub data Lines { tablets: List<Text>, timetable: List<Text>, readings: List<Text> }

pub const all_reading = "Reading,Reading,Reading,Reading,Reading,Reading,Reading"

pub fn OwnCart.lines(self) -> Lines {
  var lines = Lines {
    tablets: ["tablet,school,cart,model,watt_hours"],
    timetable: ["school,cart,date,lesson1,lesson2,lesson3,lesson4,lesson5,lesson6,lesson7"],
    readings: ["tablet,time,level,app,slot"],
  }

  for day, diary in @tablets[0].1 {
    lessons = diary.lessons.map(lesson => Text(lesson.label)).join(",")
    lines.timetable.push("{@school},3,{@dates[day]},{lessons}")
  }

  for (name, diaries) in @tablets {
    lines.tablets.push("{name},{@school},3,{@model},{@watt_hours}")
    for day, diary in diaries {
      for row in diary.night + diary.in_class { lines.readings.push(row.line(name, @dates[day])) }
    }
  }

  lines
}

fn ReadingRow.line(self, tablet: Str, school_day: Date) -> Text {
  date = school_day.plus_days(if @time > "15:00" { -1 } else { 0 }) else panic("it has an eve")
  "{tablet},{date} {@time},{@level},{@app.label},{@slot.map(slot => "{slot}") else ""}"
}

// The names say nothing, since it's the headers that tell the files apart.
pub fn Lines.files(self) -> List<Chosen> {
  [
    Chosen { name: "r.csv", text: @readings.join("\n") },
    Chosen { name: "a.csv", text: @tablets.join("\n") },
    Chosen { name: "t.csv", text: @timetable.join("\n") },
  ]
}

pub fn choose(tab: BrowserTab, files: [Chosen]) {
  if tab.count(css(".drop-zone")) == 0 { tab.click("Open readings") }
  for file in files {
    tab.add_file(file.name, "text/csv", (file.text else "").bytes)
  }

  tab.drop_files(css(".drop-zone small"), files.map(file => file.name[..]))
}

pub fn open_with(lines: Lines) -> BrowserTab {
  tab = open_tab("/")
  choose(tab, lines.files())
  tab
}
