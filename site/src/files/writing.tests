import ../made_up/district { District }
import ../rules/findings { Findings }
import ../rules/fleet { Slot, SlotNumber }
import ../rules/gaps { has_gap }
import ../rules/logbook { midnight }
import ../rules/repairs
import ../rules/roster { Roster }
import ../rules/timetable { App }
import ./opening { Chosen, tablets_in }
import ./zed { Lines, zed }

fn reopened(tablets: [Tablet]) -> List<Tablet> {
  tablets_in(Form.all.map(form => Chosen { name: form.name, text: text_of(form, tablets) }))
}

test "a made-up district that's downloaded and opened has the same findings" {
  set_time_limit(120s)
  before = District(each(9, 186, 203)).tablets
  after = reopened(before)
  expect Roster(after) == Roster(before)
  (was, now) = (Findings(before, Roster(before).slots), Findings(after, Roster(after).slots))
  expect now.batteries.map(battery => battery.health)
    == was.batteries.map(battery => battery.health)
  expect now.inspections == was.inspections and now.failures == was.failures
}

fn expect_kept(name: Str) {
  var tablets = tablets_in(zed().files())
  tablets[0].name = name
  cart = Cart { school: name, number: 3 }
  tablets[0].cart = cart
  tablets[0].model.name = name
  for edit day in tablets[0].days { day.slot = Slot { cart, number: 4 } }
  expect reopened(tablets) == tablets
}

test "odd names are downloaded and opened as they were" {
  expect_kept(
    each(`St. Ann's, "North"`, "École\n2", "=1+1", "'=1+1", "-A", "a,=b", "007", "tablet")
  )
}

test "so is any other name" (text: Text) {
  expect_kept(if text.is_blank() { "Zed" } else { text.trim() })
}

test "a spreadsheet can't run a downloaded name" {
  var tablets = tablets_in(zed().files())
  tablets[0].name = "=1+1"
  expect text_of(:tablets, tablets).contains("'=1+1")
}

// `timed` turns each code into a wait. Most are an hour or less, so that some days have no gap. A
// third of the levels are 0.
type WaitCode = Int where 0 <= it <= 99
type Level = Int where -50 <= it <= 100
data Report { wait: WaitCode, level: Level, app: App, slot: SlotNumber? }

// Zed's two days run from minute -540 to minute 2340, counting from Wednesday's midnight.
fn timed(reports: [Report]) -> List<(Int, Report)> {
  var minute = -600
  reports.map(report => {
    minute += if report.wait < 97 {
      60 - report.wait % 50
    } else {
      [61, 180, 181][report.wait - 97]
    }

    (minute, Report { ..report, level: max(report.level, 0) })
  })
}

fn files_of(log: [(Int, Report)]) -> List<Chosen> {
  wednesday = midnight(Date { year: 2027, month: 1, day: 6 })
  rows = log.map(((minute, it)) => {
    "Zed,{timestamp(wednesday + minute)},{it.level},{it.app.label},{it.slot.map(slot => "{slot}") else ""}"
  })

  Lines { ..zed(), readings: zed().readings[..1] + rows }.files()
}

test "no order of the readings, repeat or download changes an opened district" (
  reports: [Report; 70],
) {
  log = timed(reports)
  tablets = tablets_in(files_of(log))
  expect tablets_in(files_of(log.sorted_by(((_, it)) => it.level) + log.reversed())) == tablets
  expect reopened(tablets) == tablets
}

// A plain version of the rules for a day, which watches the clock a minute at a time. It returns
// whether the day has a gap, and whether it's a failure.
fn plain_day(log: [(Int, Report)], start: Int) -> (Bool, Bool) {
  var night_silence = 0, school_silence = 0, is_flat = false
  var is_gap = false, was_flat_at_bell = false, ran_flat_in_school = false
  last = log.last_where(((at, _)) => start - 540 <= at <= start + 900)
  for minute in -540..=900 {
    if -540 < minute <= 480 { night_silence += 1 }
    if minute > 480 and not is_flat { school_silence += 1 }
    if night_silence > 180 or school_silence > 60 { is_gap = true }
    if log.first_where(((at, _)) => at == start + minute) is some((_, report)) {
      (night_silence, school_silence, is_flat) = (0, 0, report.level == 0)
      if is_flat and minute >= 480 { ran_flat_in_school = true }
    }

    if minute == 480 { was_flat_at_bell = is_flat }
    if last is some((at, report)) and at == start + minute and 480 <= minute <= 839 {
      if 1 <= report.level <= 10 { (is_flat, ran_flat_in_school) = (true, true) }
    }
  }

  (is_gap, ran_flat_in_school or (was_flat_at_bell and not is_gap))
}

fn expect_plain_days(log: [(Int, Report)]) {
  tablets = tablets_in(files_of(log))
  found = Findings(tablets, Roster(tablets).slots)
  for day, record in tablets[0].days {
    own = found.failures.filter(failure => failure.day == day)
    expect (has_gap(record), own.size == 1) == plain_day(log, day * 1440)
    if has_gap(record) {
      expect repairs.called_for(own).is_empty() and found.nights.all(night => night.day != day)
    }
  }
}

test "an opened day's gap and failure match a plain version" (reports: [Report; 70]) {
  expect_plain_days(timed(reports))
}

type SchoolTime = Int where 470 <= it <= 900
type LastLevel = Int where 0 <= it <= 12

// Readings at random almost never stop in school time with a few points left.
test "so do those of a day whose last reading is a low one" (
  reports: [Report; 70],
  end: SchoolTime,
  level: LastLevel,
) {
  least = each(0, 1)
  var log = timed(reports).filter(((at, _)) => not (end <= at <= 900))
  for edit entry in log { entry.1.level = max(entry.1.level, least) }
  log.push((end, Report { ..reports[0], level }))
  expect_plain_days(log.sorted_by(((at, _)) => at))
}
