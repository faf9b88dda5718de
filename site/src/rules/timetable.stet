// The school day, its lessons, and the power that their apps draw. A time is in minutes from the
// midnight before school, so the evening before is negative.

pub const first_bell = 8 * 60
pub const last_bell = 15 * 60
pub const day_start = last_bell - 24 * 60
pub const period_minutes = 60
pub const period_count = 7

// This is the usual one. A district's own timetable may have lunch at any time, or none.
pub const lunch_period = 4

// The replay and a failure's time go by ticks. A tablet's readings may come at any minute.
pub const tick_minutes = 15
pub const ticks_per_period = period_minutes / tick_minutes
pub const last_tick = period_count * ticks_per_period

// Tick 0 is the first bell, and the last tick is the last bell.
pub type Tick = Int where 0 <= it <= last_tick

pub table App  | label: Str     | milliwatts: Int {
  asleep       | "Asleep"       | 80
  reader       | "E-reader"     | 2200
  notes        | "Notes"        | 2600
  quiz         | "Quizzes"      | 3000
  browser      | "Browser"      | 3300
  game_maker   | "Game maker"   | 7000
  video_editor | "Video editor" | 7600
  virtual_lab  | "3D lab"       | 8400
}

pub table Lesson | label: Str | app: App {
  reading        | "Reading"  | :reader
  writing        | "Writing"  | :notes
  math           | "Math"     | :quiz
  history        | "History"  | :browser
  coding         | "Coding"   | :game_maker
  film           | "Film"     | :video_editor
  science        | "Science"  | :virtual_lab
  lunch          | "Lunch"    | :asleep
}

pub type Timetable = List<Lesson> where it.size == period_count

fn App.is_heavy(self) -> Bool { @milliwatts > App.browser.milliwatts }
pub fn Lesson.is_heavy(self) -> Bool { @app.is_heavy() }

// On a lighter timetable, the browser takes the place of a heavy app in a heavy lesson.
pub fn Lesson.lighten(self, app: App) -> App {
  claim result.milliwatts <= app.milliwatts

  if @is_heavy() and app.is_heavy() { :browser } else { app }
}

pub fn minute_of(tick: Tick) -> Int { first_bell + tick * tick_minutes }

// Returns the tick at this minute, or else the next one.
pub fn tick_by(minute: Int) -> Tick {
  require first_bell <= minute <= last_bell
  claim minute <= minute_of(result) < minute + 15

  (minute - first_bell).ceil_div(tick_minutes)
}

// A tick tells of the quarter hour before it, so one that's on the hour belongs to the period
// that has just ended.
pub fn period_of(tick: Tick) -> Int {
  claim 0 <= result < period_count

  max(tick - 1, 0) / ticks_per_period
}

expect [0, 1, 4, 5, 28].map(tick => period_of(tick)) == [0, 0, 0, 1, 6]
expect minute_of(last_tick) == last_bell
expect Lesson.all.filter(lesson => lesson.is_heavy()) == [:coding, :film, :science]
