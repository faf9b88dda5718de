// Reads one CSV file a row at a time, and notes each mistake in it.
import csv
import time { Date, TimeOfDay }
import ../rules/logbook { midnight }

pub data Mistake { file: Text, line: Int?, problem: Text }

// `is_whole` is false once a row has had to be passed over.
pub type Sheet {
  pub readonly file: Text,
  pub readonly header: List<Text>,
  pub readonly is_whole: Bool = true,
  reader: csv.Reader,
  noted: List<Mistake> = [],
}

pub fn Sheet.new(file: Str, text: Str) -> Sheet {
  var sheet = Sheet { file, header: [], reader: csv.reader(text, ',') }
  if sheet.advance() {
    sheet.header = sheet.reader.row.map(cell => Text(cell.trim()))
  }

  sheet
}

// Moves to the next row that fits the header. Spreadsheets leave rows of blank cells, which are no
// mistake.
pub fn Sheet.next(edit self) -> Bool {
  while @advance() {
    if @reader.row.all(cell => cell.is_blank()) { continue }
    if @reader.row.size == @header.size { return true }
    @is_whole = false
    @note(
      "It has {@reader.row.size.with_noun("cell", "cells")}, but the header has {@header.size}."
    )
  }

  false
}

fn Sheet.advance(edit self) -> Bool {
  @reader.next() catch error {
    @is_whole = false
    @note_at(error.line, "It can't be read past here, since {error.kind.message()}.")
    false
  }
}

pub fn Sheet.line(self) -> Int { @reader.line }
pub fn Sheet.note(edit self, problem: Str) { @note_at(@reader.line, problem) }

pub fn Sheet.note_at(edit self, line: Int?, problem: Str) {
  @noted.push(Mistake { file: @file, line, problem })
}

// They're in the order of their lines, and those with no line come last.
pub fn Sheet.mistakes(self) -> List<Mistake> {
  @noted.sorted_by(mistake => mistake.line else Int.max_value())
}

pub fn Sheet.cell(self, column: Str) -> Str {
  @reader.row[@header.find(column) else panic("the header told the file's form")].trim()
}

// Each of the rest reads a cell of the current row, or notes a mistake and returns none.

pub fn Sheet.name(edit self, column: Str) -> Text? {
  name = Text(csv.unescape_formula(@cell(column)).trim())
  if not name.is_empty() { return name }
  @note("The {column} has no name.")
  none
}

pub fn Sheet.number(edit self, column: Str, least: Int, most: Int) -> Int? {
  claim if result is some(number) { least <= number <= most }

  if @cell(column).bytes.parse_digits(10) is some(number) and least <= number <= most {
    return number
  }

  @refuse(column, "a whole number from {least} to {most}")
  none
}

pub fn Sheet.weekday(edit self, column: Str) -> Date? {
  date = Date.parse(@cell(column)) else {
    @refuse(column, "a date such as 2026-10-05")
    return none
  }

  if date.weekday() <= 5 { return date }
  @note("{date} is a {if date.weekday() == 6 { "Saturday" } else { "Sunday" }}, and not a weekday.")
  none
}

pub fn Sheet.time(edit self, column: Str) -> Int? {
  if parse_time(@cell(column)) is some(minutes) { return minutes }
  @refuse(column, "a time such as 2026-10-05 08:15")
  none
}

pub fn Sheet.refuse(edit self, column: Str, wanted: Str) {
  found = if @cell(column).is_empty() { "blank" } else { "\"{@cell(column)}\"" }
  @note("The {column} is {found}, which isn't {wanted}.")
}

fn parse_time(text: Str) -> Int? {
  (date, some(clock)) = text.cut(' ') else return none
  if clock.size != "08:15".size { return none }
  time_of_day = try TimeOfDay.parse(clock)
  midnight(try Date.parse(date)) + Int(time_of_day.hour) * 60 + Int(time_of_day.minute)
}
