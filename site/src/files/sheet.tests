import ./writing { timestamp }

test parse_time {
  "1970-01-02 08:15"    => 1935
  "1969-12-31 23:59"    => -1
  "1970-01-02 8:15"     => none
  "1970-01-02 24:00"    => none
  "1970-01-02 08:15:30" => none
  "1970-01-02T08:15"    => none
  "1970-02-30 08:15"    => none
  ""                    => none
}

test "a time reads back as it was written" (date: Date, minute: u16) {
  minutes = midnight(date) + minute % 1440
  expect parse_time(timestamp(minutes)) == minutes
}

// Returns the ages that were read, and then the mistakes.
fn ages_in(text: Str) -> List<Text> {
  var sheet = Sheet("ages.csv", text), found = List<Text>()
  while sheet.next() {
    if sheet.number("age", 1, 9) is some(age) { found.push("{age}") }
  }

  found + sheet.mistakes().map(mistake => "{mistake.line else 0}: {mistake.problem}")
}

test "a spreadsheet's marks, spaces and blank rows are no mistake" {
  expect ages_in("\u{feff}name, age\r\n\"A, b\", 1\r\n\r\n,\r\nc,09") == ["1", "9"]
}

test "a number has to be whole and in range" {
  cell = each("0", "10", "-1", "+1", "1.0", "1e0", "x", "99999999999999999999")
  expect ages_in("age\n{cell}")
    == ["2: The age is \"{cell}\", which isn't a whole number from 1 to 9."]
}

test "a mistake has its line, counting blank ones and those inside a cell" {
  expect ages_in("name,age\n\n\"a\nb\",1\nc\nd,\ne,2,3\nf,4\n\"g,5\nh,6\n") == [
    "1",
    "4",
    "5: It has 1 cell, but the header has 2.",
    "6: The age is blank, which isn't a whole number from 1 to 9.",
    "7: It has 3 cells, but the header has 2.",
    "9: It can't be read past here, since a quote isn't closed.",
  ]
}
