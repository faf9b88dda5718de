// Makes a district's tablets from its three files, or else says what's wrong with them.
import time { Date }
import ../rules/fleet { Cart, Model, Tablet }
import ../rules/logbook { Entry, SchoolDay }
import ../rules/timetable { App, Lesson, Timetable, period_count }
import ./forms { Form }
import ./sheet { Mistake, Sheet }

pub const most_tablets = 500
pub const most_dates = 30

// `text` is none if the file couldn't be read as text.
pub data Chosen { name: Text, text: Text? }

pub data Refusal { mistakes: List<Mistake> }

// The tablets come in a fixed order, so that the order of the rows can't decide a tie.
pub fn tablets_in(files: [Chosen]) -> List<Tablet> {
  var mistakes = List<Mistake>()
  var sheets = sort_out(files, edit mistakes)

  var listing = Listing {}, calendar = Calendar {}, logs = Map<Text, Log>()
  for form in Form.all {
    if edit sheets.get(form) is some(found) {
      match form {
        :tablets => listing = read_tablets(edit found)
        :timetable => calendar = read_timetable(edit found, listing.carts)
        :readings => logs = read_readings(edit found, listing.names, calendar.dates)
      }

      mistakes.append(found.mistakes())
    }
  }

  if not mistakes.is_empty() { fail Refusal { mistakes } }
  listing.tablets.sort_by(tablet => (tablet.cart.school[..], tablet.cart.number, tablet.name[..]))
  listing.tablets.map(tablet => Tablet {
    ..tablet,
    days: logbook.days_of(
      logs.get_or_insert(tablet.name, Log {}).entries,
      tablet.cart,
      calendar.days[tablet.cart],
    ),
  })
}

fn sort_out(files: [Chosen], edit mistakes: List<Mistake>) -> Map<Form, Sheet> {
  var candidates = List<Sheet>()
  for file in files {
    if file.text is some(text) {
      candidates.push(Sheet(file.name, text))
    } else {
      mistakes.push(Mistake {
        file: file.name,
        line: none,
        problem: "It can't be read as UTF-8 text.",
      })
    }
  }

  // Extra columns may give a file two headers, so one that has a single header gets its form first.
  candidates.sort_by(candidate => forms_of(candidate).size)
  var sheets = Map<Form, Sheet>()
  for found in take candidates {
    var candidate = found
    if forms_of(candidate).last_where(form => not sheets.has(form)) is some(form) {
      for column in form.columns() {
        if candidate.header.count(name => name == column) > 1 {
          candidate.note("Its header has \"{column}\" more than once.")
        }
      }

      sheets[form] = candidate
    } else {
      if candidate.is_whole { candidate.note(why_unwanted(candidate)) }
      mistakes.append(candidate.mistakes())
    }
  }

  for form in Form.all {
    if sheets.has(form) { continue }
    mistakes.push(Mistake {
      file: form.label,
      line: none,
      problem: "No file has its header, {form.header}.",
    })
  }

  sheets
}

fn forms_of(file: Sheet) -> List<Form> { Form.all.filter(form => lacking(file, form).is_empty()) }

fn lacking(file: Sheet, form: Form) -> List<Text> {
  form.columns().filter(column => not file.header.has(column))
}

fn why_unwanted(file: Sheet) -> Text {
  nearest = Form.all.min_by(form => lacking(file, form).size * 100 / form.columns().size)
    else panic("there are forms")
  missing = lacking(file, nearest)
  if missing.is_empty() { return "Another file has the {nearest.label} header too." }
  if missing.size == nearest.columns().size { return "Its header is none of the three." }
  "Its header is none of the three. For {nearest.label}, it lacks {missing.join(", ")}."
}

// The tablets have no days yet. If a name or a cart couldn't be read, there's no set of those, so
// that one slip doesn't make a mistake of every row that refers to it.
data Listing { tablets: List<Tablet> = [], names: Set<Text>? = none, carts: Set<Cart>? = none }

fn read_tablets(edit file: Sheet) -> Listing {
  var tablets = List<Tablet>(), lines = Map<Text, Int>(), carts = Set<Cart>()
  var sizes = Map<Text, Int>(), has_every_name = true, has_every_cart = true, rows = 0
  while file.next() {
    rows += 1
    if rows == most_tablets + 1 { file.note("There are more than {most_tablets} tablets.") }
    (name, cart, model) =
      (file.name("tablet"), read_cart(edit file), read_model(edit file, edit sizes))
    if cart is some(known) { carts.add(known) } else { has_every_cart = false }
    if name is some(known) {
      first = lines.get_or_insert(known, file.line())
      if first != file.line() {
        file.note("The tablet \"{known}\" is already on line {first}.")
      }
    } else {
      has_every_name = false
    }

    tablets.push(Tablet {
      name: name else continue,
      cart: cart else continue,
      model: model else continue,
      days: [],
    })
  }

  if not file.is_whole { return Listing {} }
  if rows == 0 {
    file.note_at(none, "It has no tablets.")
    return Listing {}
  }

  Listing {
    tablets,
    names: if has_every_name { some(Set.of(lines.keys())) } else { none },
    carts: if has_every_cart { some(carts) } else { none },
  }
}

fn read_cart(edit file: Sheet) -> Cart? {
  (school, number) = (file.name("school"), file.number("cart", 1, 99))
  Cart { school: try school, number: try number }
}

fn read_model(edit file: Sheet, edit sizes: Map<Text, Int>) -> Model? {
  (name, size) = (file.name("model"), file.number("watt_hours", 10, 99))
  model = Model { name: try name, watt_hours: try size }
  first = sizes.get_or_insert(model.name, model.watt_hours)
  if first != model.watt_hours {
    file.note(
      "The model \"{model.name}\" has {model.watt_hours} watt-hours here, and {first} above."
    )
  }

  model
}

// Each cart's days are in order. A date is listed even if its row's lessons couldn't be read.
data Calendar { dates: List<Date> = [], days: Map<Cart, List<SchoolDay>> = Map() }

fn read_timetable(edit file: Sheet, carts: Set<Cart>?) -> Calendar {
  var days = Map<Cart, List<SchoolDay>>(), lines = Map<(Cart, Date), Int>(), dates = Set<Date>()
  var is_empty = true
  while file.next() {
    is_empty = false
    (named, written, taught) = (read_cart(edit file), file.weekday("date"), read_lessons(edit file))
    cart = named else continue
    if carts is some(known) and not known.has(cart) {
      file.note("No tablet is in {cart.name()}.")
      continue
    }

    date = written else continue
    dates.add(date)
    first = lines.get_or_insert((cart, date), file.line())
    if first != file.line() {
      file.note("{cart.name()} already has {date}, on line {first}.")
    }

    if taught is some(lessons) {
      days.get_or_insert(cart, []).push(SchoolDay { date, lessons })
    }
  }

  if dates.size > most_dates {
    file.note_at(none, "It has {dates.size} dates, and the most is {most_dates}.")
  } else if file.is_whole and is_empty {
    file.note_at(none, "It has no dates.")
  } else if file.is_whole and carts is some(known) {
    for cart in known {
      for date in dates.keys().sorted() {
        if not lines.has((cart, date)) {
          file.note_at(none, "{cart.name()} has no row for {date}.")
        }
      }
    }
  }

  for _, edit own in days { own.sort_by(day => day.date) }
  Calendar { dates: dates.keys(), days }
}

fn read_lessons(edit file: Sheet) -> Timetable? {
  var lessons = List<Lesson>()
  for period in 1..=period_count {
    column = "lesson{period}"
    if Lesson.all.first_where(lesson => lesson.label == file.cell(column)) is some(lesson) {
      lessons.push(lesson)
    } else {
      file.refuse(column, "one of the page's lessons")
    }
  }

  Timetable.of(lessons)
}

// One tablet's readings, and the line of each.
data Log { entries: List<Entry> = [], lines: List<Int> = [] }

fn read_readings(edit file: Sheet, names: Set<Text>?, dates: [Date]) -> Map<Text, Log> {
  var logs = Map<Text, Log>()
  while file.next() {
    named = file.name("tablet")
    if named is some(name) and names is some(known) and not known.has(name) {
      file.note("The tablet \"{name}\" isn't in the Tablets file.")
    }

    if read_entry(edit file) is some(entry) and named is some(name) {
      edit log = logs.get_or_insert(name, Log {})
      log.entries.push(entry)
      log.lines.push(file.line())
    }
  }

  for name, log in logs {
    for (first, other) in logbook.clashes(log.entries, dates) {
      file.note_at(
        log.lines[other],
        "\"{name}\" has a different reading for this time, on line {log.lines[first]}.",
      )
    }
  }

  logs
}

fn read_entry(edit file: Sheet) -> Entry? {
  (minutes, level) = (file.time("time"), file.number("level", 0, 100))
  app = App.all.first_where(app => app.label == file.cell("app"))
  if app is none { file.refuse("app", "one of the page's apps") }
  slot = if file.cell("slot").is_empty() { none } else { some(try file.number("slot", 1, 40)) }
  Entry { time: try minutes, level: try level, app: try app, slot }
}
