// What the district knows about its tablets. Everything else is worked out from these records.
import time { Date }
import ./timetable { App, Timetable, day_start, first_bell, last_bell }

pub type Percent = Int where 0 <= it <= 100

// A day runs from the last bell of the day before to its own.
pub type Minute = Int where day_start <= it <= last_bell

pub type WattHours = Int where 10 <= it <= 99
pub type SlotNumber = Int where 1 <= it <= 40

pub data Model { name: Text, watt_hours: WattHours }

// The energy in one percentage point of a new battery. All energy is in milliwatt-minutes.
pub fn Model.energy_per_point(self) -> Int { @watt_hours * 600 }

pub data Cart { school: Text, number: Int }
pub data Slot { cart: Cart, number: Int }

pub fn Cart.name(self) -> Text { "{@school} cart {@number}" }

// `app` is what has been on the screen since the reading before, and `slot` is in the tablet's
// cart.
pub data Reading { minute: Minute, level: Percent, app: App, slot: SlotNumber? = none }

pub fn Reading.is_flat_in_school(self) -> Bool { @level == 0 and @minute >= first_bell }

// A night and the school day after it. `slot` is none if the tablet was left out of its cart.
pub data Day { date: Date, slot: Slot?, lessons: Timetable, readings: List<Reading> }
  where is_in_time_order(readings)

// Read backwards, a night's charge would pass for a fall that took less than no work.
fn is_in_time_order(readings: [Reading]) -> Bool {
  claim result == every later in 0..readings.size {
    every earlier in 0..later { readings[earlier].minute < readings[later].minute }
  }

  for at in 1..readings.size {
    if readings[at].minute <= readings[at - 1].minute { return false }
  }

  true
}

pub data Tablet { name: Text, cart: Cart, model: Model, days: List<Day> }

// Returns the latest level that had been reported by then, or else the first of all.
pub fn Day.level_at(self, minute: Int) -> Percent {
  require @readings.size > 0
  claim every at, reading in @readings {
    if reading.minute <= minute and (every later in @readings[at + 1..] { later.minute > minute }) {
      result == reading.level
    }
  }

  claim if (every reading in @readings { reading.minute > minute }) { result == @readings[0].level }

  @readings[@readings.find_last_where(reading => reading.minute <= minute) else 0].level
}
