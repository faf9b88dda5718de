// What the district knows about its tablets. Everything else is worked out from these records.
import time { Date }
import ./timetable { App, Tick, Timetable, day_start, first_bell, last_bell, tick_by }

pub type Percent = Int where 0 <= it <= 100

// A day runs from the last bell of the day before to its own.
pub type Minute = Int where day_start <= it <= last_bell

pub type WattHours = Int where 10 <= it <= 99
pub type SlotNumber = Int where 1 <= it <= 40

pub data Model { name: Text, watt_hours: WattHours }

// The energy in one percentage point of a new battery. All energy is in milliwatt-minutes.
pub fn Model.energy_per_point(self) -> Int { @watt_hours * 600 }

pub data Cart { school: Text, number: Int }
pub data Slot { cart: Cart, number: Int }

pub fn Cart.name(self) -> Text { "{@school} cart {@number}" }

// `app` is what has been on the screen since the reading before, and `slot` is in the tablet's
// cart.
pub data Reading { minute: Minute, level: Percent, app: App, slot: SlotNumber? = none }

pub fn Reading.is_flat_in_school(self) -> Bool { @level == 0 and @minute >= first_bell }

// A tablet that's put in a slot any later than this didn't spend the night there.
pub const in_slot_by = 5 * 60

// A night and the school day after it. `slot` is none if the tablet was left out of its cart.
pub data Day { date: Date, slot: Slot?, lessons: Timetable, readings: List<Reading> }
  where is_in_time_order(readings)

// Read backwards, a night's charge would pass for a fall that took less than no work.
fn is_in_time_order(readings: [Reading]) -> Bool {
  claim result == every later in 0..readings.size {
    every earlier in 0..later { readings[earlier].minute < readings[later].minute }
  }

  for at in 1..readings.size {
    if readings[at].minute <= readings[at - 1].minute { return false }
  }

  true
}

pub data Tablet { name: Text, cart: Cart, model: Model, days: List<Day> }

// Returns the latest level that had been reported by then, or else the first of all.
pub fn Day.level_at(self, minute: Int) -> Percent {
  require @readings.size > 0
  claim every at, reading in @readings {
    if reading.minute <= minute and (every later in @readings[at + 1..] { later.minute > minute }) {
      result == reading.level
    }
  }

  claim if (every reading in @readings { reading.minute > minute }) { result == @readings[0].level }

  @readings[@readings.find_last_where(reading => reading.minute <= minute) else 0].level
}

// Real tablets switch off with a few points left, and never send a 0% reading. From 2 pm on, the
// silence is too short to tell that from a tablet that lasted.
pub const off_up_to = 10
pub const off_before = 14 * 60

// Returns the day's last reading, if the tablet switched off after it.
pub fn Day.switched_off_after(self) -> Reading? {
  claim (result is not none) == @is_off_at(15 * 60)

  // It's never taken to have switched off above 10%, or if it reports again later that day.
  claim if result is some(last) {
    @readings.has(last)
      and last.level <= 10
      and every reading in @readings { reading.minute <= last.minute }
  }

  last = try @readings.last()
  if 0 < last.level <= off_up_to and first_bell <= last.minute < off_before { last } else { none }
}

// It was still on at its last reading, so it's flat from the first quarter hour after that.
pub fn Day.off_from(self) -> Tick? {
  claim every tick in 0..=28 {
    @is_off_at(8 * 60 + 15 * tick) == (result is some(first) and first <= tick)
  }

  @switched_off_after().map(last => tick_by(last.minute + 1))
}

// The day's last reading came before this minute, from 8:00 am to 1:59 pm, and was 1% to 10%.
pub spec fn Day.is_off_at(self, minute: Int) -> Bool {
  any last in @readings {
    1 <= last.level <= 10
      and 8 * 60 <= last.minute <= 13 * 60 + 59
      and last.minute < minute
      and every reading in @readings { reading.minute <= last.minute }
  }
}

// A tablet that read 0% in school time was flat by that quarter hour or the next, even if it's
// charging by then.
pub spec fn Reading.is_flat_by(self, tick: Int) -> Bool {
  @level == 0 and @minute >= 8 * 60 and 8 * 60 + 15 * tick - 15 < @minute <= 8 * 60 + 15 * tick
}

pub spec fn Day.is_seen_flat_by(self, tick: Int) -> Bool {
  @is_off_at(8 * 60 + 15 * tick) or any reading in @readings { reading.is_flat_by(tick) }
}

pub spec fn Day.level_by(self, tick: Int) -> Int {
  require @readings.size > 0

  if @is_seen_flat_by(tick) { 0 } else { @level_at(8 * 60 + 15 * tick) }
}

// It was neither flat at the first bell, nor has it read 0% since.
pub spec fn Day.is_on_by(self, minute: Int) -> Bool {
  @readings.size > 0
    and @level_at(8 * 60) > 0
    and every reading in @readings { reading.level > 0 or not (8 * 60 < reading.minute <= minute) }
}

// A reading shows that it was still on at the end of this period, and none that tells of the period
// names a heavy app.
pub spec fn Day.got_through_lightly(self, period: Int) -> Bool {
  (from, to) = (8 * 60 + 60 * period, 9 * 60 + 60 * period)
  any last in @readings {
    last.minute >= to and @is_on_by(last.minute) and every reading in @readings {
      if from < reading.minute <= last.minute {
        reading.app is not :game_maker | :video_editor | :virtual_lab
      }
    }
  }
}

pub spec fn Day.differs_in_lesson_only(self, other: Day, period: Int) -> Bool {
  @slot == other.slot
    and @readings == other.readings
    and every at in 0..7 { at == period or @lessons[at] == other.lessons[at] }
}
