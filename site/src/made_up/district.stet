// Makes up four weeks of battery readings, by living out each tablet's nights and days.
import random { Rng }
import time { Date }
import ../rules/fleet { Day, Reading, Slot, Tablet }
import ../rules/timetable {
  App, Lesson, Timetable, day_start, first_bell, last_tick, minute_of, period_of, tick_minutes,
}
import ./cast { Cast, Classroom, Device, slots_per_cart }

const day_count = 20
const first_monday = Date { year: 2026, month: 10, day: 5 }

// The page opens on this district, in which no one cause swamps the rest.
pub const first_seed = 9

const chance_of_forgotten_cable = 0.008
const chance_of_sudden_death = 0.005
const chance_of_wandering_off = 0.08

pub data District { cast: Cast, tablets: List<Tablet> }

pub fn District.new(seed: Int) -> District {
  var rng = random.new(seed)
  chosen = Cast(edit rng)
  tablets =
    chosen.classrooms.flat_map(classroom => live_out(edit rng, classroom, chosen.dead_slots))
  District { cast: chosen, tablets }
}

// A real battery, whose energy is in milliwatt-minutes.
type Cell { capacity: Int, energy: Int }

fn Cell.new(device: Device) -> Cell {
  capacity = device.model.energy_per_point() * device.health
  Cell { capacity, energy: capacity * 2 / 5 }
}

fn Cell.add(edit self, energy: Int) { @energy = (@energy + energy).clamp(0, @capacity) }

fn Cell.reading(self, minute: Int, app: App) -> Reading {
  Reading { minute, level: (@energy * 100).ceil_div(@capacity), app }
}

fn live_out(edit rng: Rng, classroom: Classroom, dead_slots: Map<Slot, Int>) -> List<Tablet> {
  seatings = List.filled_by(day_count, _ => seating(edit rng, classroom))
  var tablets = List<Tablet>()
  for at, device in classroom.devices {
    var cell = Cell(device), days = List<Day>()
    for day in 0..day_count {
      slot = seatings[day][at]
      has_power = slot is some(used) and day < (dead_slots.get(used) else day_count)
      is_loose = rng.chance(if device.has_loose_port { 0.55 } else { chance_of_forgotten_cable })
      lessons = classroom.week[day % 5]
      readings = night(edit cell, slot, has_power and not is_loose)
        + school_hours(edit rng, edit cell, lessons)
      days.push(Day { date: date_of(day), slot, lessons, readings })
    }

    tablets.push(Tablet { name: device.name, cart: classroom.cart, model: device.model, days })
  }

  tablets
}

fn date_of(day: Int) -> Date {
  first_monday.plus_days(day / 5 * 7 + day % 5) else panic("it's in the same month")
}

// Pupils use whichever slot is free. The tablet with the loose port always gets the same one, which
// makes a good slot look bad.
fn seating(edit rng: Rng, classroom: Classroom) -> List<Slot?> {
  var numbers = List.filled_by(slots_per_cart, at => at + 1)
  rng.shuffle(edit numbers)
  if classroom.devices.find_where(device => device.has_loose_port) is some(at) {
    numbers.swap(at, numbers.find(at + 1) else panic("every slot is in the list"))
  }

  numbers.map(number => if rng.chance(classroom.chance_left_out) {
    none
  } else {
    some(Slot { cart: classroom.cart, number })
  })
}

// A sleeping tablet reports once an hour. Charging slows as the battery fills.
fn night(edit cell: Cell, slot: Slot?, is_charging: Bool) -> List<Reading> {
  var readings: List<Reading> = [cell.reading(day_start, :asleep)]
  for minute in (day_start + 60)..=first_bell by 60 {
    hour_of_charge = cell.capacity / 10 + (cell.capacity - cell.energy) / 4
    cell.add(if is_charging { hour_of_charge } else { -App.asleep.milliwatts * 60 })
    readings.push(Reading { ..cell.reading(minute, :asleep), slot: slot?.number })
  }

  readings
}

fn school_hours(edit rng: Rng, edit cell: Cell, lessons: Timetable) -> List<Reading> {
  brightness = rng.between(95, 105)
  sudden_death = if rng.chance(chance_of_sudden_death) { some(rng.between(3, 20)) } else { none }
  var readings = List<Reading>()
  for tick in 1..=last_tick {
    app = app_in_use(edit rng, lessons[period_of(tick)])
    cell.add(-app.milliwatts * tick_minutes * brightness / 100)
    if sudden_death == tick { cell.energy = 0 }
    readings.push(cell.reading(minute_of(tick), app))
  }

  readings
}

fn app_in_use(edit rng: Rng, lesson: Lesson) -> App {
  if lesson != :lunch and rng.chance(chance_of_wandering_off) { :browser } else { lesson.app }
}
