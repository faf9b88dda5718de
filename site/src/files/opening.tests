import ./zed { Lines, all_reading, zed }

fn mistakes_in(files: [Chosen]) -> List<Text> {
  _ = tablets_in(files) catch refusal {
    return refusal.mistakes.map(it => "{it.file}:{it.line else 0} {it.problem}")
  }

  []
}

fn with_row(form: Form, row: Str) -> Text {
  var lines = zed()
  match form {
    :tablets => lines.tablets.push(row)
    :timetable => lines.timetable.push(row)
    :readings => lines.readings.push(row)
  }

  mistakes_in(lines.files()).join(" / ")
}

test "Zed's files give one tablet with two days" {
  [tablet] = tablets_in(zed().files()) else panic("there's one")
  expect (tablet.name, tablet.cart.name()) == ("Zed", "Elm Street cart 3")
  expect tablet.model == Model { name: "Wren 7", watt_hours: 20 }
  expect tablet.days.map(day => "{day.date} {day.slot?.number else 0} {day.readings.size}")
    == ["2027-01-06 4 22", "2027-01-07 4 22"]
}

test "columns and rows come in any order, and extra columns are ignored" {
  plain = zed()
  jumbled = Lines {
    tablets: ["x,watt_hours,model,cart,school,tablet,x", "1,20,Wren 7,3,Elm Street,Zed,2"],
    timetable: [plain.timetable[0], plain.timetable[2], plain.timetable[1]],
    // With these extra columns, the readings have the tablets' header too.
    readings: [Text("school,cart,model,watt_hours,{plain.readings[0]}")]
      + plain.readings[1..].reversed().map(row => "a,b,c,d,{row}"),
  }

  expect tablets_in(jumbled.files()) == tablets_in(plain.files())
}

test with_row {
  :tablets, "Amy,Elm Street,3,Wren 7,20"               => ""
  :tablets, "Zed,Elm Street,3,Wren 7,20"               => `a.csv:3 The tablet "Zed" is already on line 2.`
  :tablets, " ,Elm Street,3,Wren 7,20"                 => "a.csv:3 The tablet has no name."
  :tablets, "Amy,Elm Street,3,Wren 7,21"               => `a.csv:3 The model "Wren 7" has 21 watt-hours here, and 20 above.`
  :tablets, "Amy,Elm Street,3,Owl,9"                   => `a.csv:3 The watt_hours is "9", which isn't a whole number from 10 to 99.`
  :tablets, "Amy,Elm Street,100,Owl,99"                => `a.csv:3 The cart is "100", which isn't a whole number from 1 to 99.`
  :timetable, "Elm Street,4,2027-01-06,{all_reading}"  => "t.csv:4 No tablet is in Elm Street cart 4."
  :timetable, "Elm Street,3,2027-01-06,{all_reading}"  => "t.csv:4 Elm Street cart 3 already has 2027-01-06, on line 2."
  :timetable, "Elm Street,3,2027-01-09,{all_reading}"  => "t.csv:4 2027-01-09 is a Saturday, and not a weekday."
  :timetable, "Elm Street,3,8/1/2027,{all_reading}"    => `t.csv:4 The date is "8/1/2027", which isn't a date such as 2026-10-05.`
  :timetable, "Elm Street,3,2027-01-08,{all_reading}s" => `t.csv:4 The lesson7 is "Readings", which isn't one of the page's lessons.`
  :readings, "Zed,2027-01-06 09:00,80,E-reader,"       => ""
  :readings, "Zed,2027-01-06 09:00,79,E-reader,"       => `r.csv:46 "Zed" has a different reading for this time, on line 19.`
  :readings, "Zoe,2020-01-06 09:00,80,Notes,40"        => `r.csv:46 The tablet "Zoe" isn't in the Tablets file.`
  :readings, "Zed,2027-01-06 09:01,80,Chess,"          => `r.csv:46 The app is "Chess", which isn't one of the page's apps.`
  :readings, "Zed,2027-01-06 09:01,80,Notes,41"        => `r.csv:46 The slot is "41", which isn't a whole number from 1 to 40.`
  :readings, "Zed,2027-01-06,80,Notes,"                => `r.csv:46 The time is "2027-01-06", which isn't a time such as 2026-10-05 08:15.`
}

fn with_two_readings(time: Str, level: Int) -> Lines {
  var lines = zed()
  lines.readings.append(["Zed,{time},50,E-reader,", "Zed,{time},{level},E-reader,"])
  lines
}

test "two different readings for a time that's in no day are ignored" {
  time = each("2027-01-03 01:00", "2027-01-05 14:59", "2027-01-07 15:01")
  expect tablets_in(with_two_readings(time, 49).files()) == tablets_in(zed().files())
}

test "they're refused if one has a mistake of its own, or if their time is in a day" {
  expect mistakes_in(with_two_readings("2027-01-03 01:00", 101).files())
    == [`r.csv:47 The level is "101", which isn't a whole number from 0 to 100.`]
  expect mistakes_in(with_two_readings(each("2027-01-05 15:00", "2027-01-07 15:00"), 49).files())
    == [`r.csv:47 "Zed" has a different reading for this time, on line 46.`]
}

test "a slip in a day's lessons doesn't hide a clash in that day" {
  var lines = with_two_readings("2027-01-05 15:00", 49)
  lines.timetable[1] += "s"
  expect mistakes_in(lines.files()).map(mistake => Text(mistake.cut(' ').0))
    == ["t.csv:2", "r.csv:47"]
}

test "every cart needs a row for each date" {
  var lines = zed()
  lines.tablets.push("Amy,Oak,3,Wren 7,20")
  lines.timetable.push("Oak,3,2027-01-07,{all_reading}")
  expect mistakes_in(lines.files()) == ["t.csv:0 Oak cart 3 has no row for 2027-01-06."]
}

test "there are 1 to 500 tablets" {
  (count, expected) = each<(Int, List<Text>)>(
    (0, ["a.csv:0 It has no tablets."]),
    (500, []),
    (501, ["a.csv:502 There are more than 500 tablets."]),
  )
  var lines = zed()
  lines.tablets.append(List.filled_by(500, at => "T{at},Elm Street,3,Wren 7,20"))
  lines.tablets.truncate(1 + count)
  expect mistakes_in(lines.files()) == expected
}

test "there are 1 to 30 dates" {
  (count, expected) = each<(Int, List<Text>)>(
    (0, ["t.csv:0 It has no dates."]),
    (30, []),
    (31, ["t.csv:0 It has 31 dates, and the most is 30."]),
  )
  var lines = zed()
  lines.timetable.truncate(1)
  for week in 0..count {
    lines.timetable.push("Elm Street,3,{Date.from_day_number(week * 7)},{all_reading}")
  }

  expect mistakes_in(lines.files()) == expected
}

test "a slip in the tablets doesn't make a mistake of every row that refers to it" {
  var lines = zed()
  lines.tablets[1] =
    each(",Elm Street,3,Wren 7,20", "Zed,Elm Street,x,Wren 7,20", "Zed,Elm Street,3")
  expect mistakes_in(lines.files()).size == 1
}

test "a file that's missing, extra or unreadable is a mistake" {
  files = zed().files()
  expect mistakes_in(files[1..])
    == ["Readings:0 No file has its header, tablet,time,level,app,slot."]
  (text, expected) = each<(Text?, Text)>(
    (none, "x.csv:0 It can't be read as UTF-8 text."),
    ("", "x.csv:1 Its header is none of the three."),
    ("\"tablet", "x.csv:1 It can't be read past here, since a quote isn't closed."),
    (
      "tablet,time,app",
      "x.csv:1 Its header is none of the three. For Readings, it lacks level, slot.",
    ),
    ("tablet,time,level,app,slot", "x.csv:1 Another file has the Readings header too."),
  )
  expect mistakes_in(files + [Chosen { name: "x.csv", text }]) == [expected]
}

test "a column that's read can't be there twice" {
  lines = Lines { ..zed(), readings: ["tablet,time,level,app,slot,level"] }
  expect mistakes_in(lines.files()) == [`r.csv:1 Its header has "level" more than once.`]
}
