// Decides what's really wrong in a made-up district. The rules never see any of this, only the
// readings that come of it.
import random { Rng }
import ../rules/fleet { Cart, Model, Percent, Slot }
import ../rules/timetable { Lesson, Timetable, lunch_period, period_count }

pub const slots_per_cart = 18

const dead_slot_count = 5

table School | label: Str    | code: Str {
  alder      | "Alder Grove" | "AG"
  brook      | "Brookside"   | "BR"
  cedar      | "Cedar Hill"  | "CH"
  dune       | "Dune Road"   | "DR"
}

table Make | model: Model                                | chance_worn: F64 {
  finch    | Model { name: "Finch 8", watt_hours: 26 }   | 0.2
  heron    | Model { name: "Heron 10", watt_hours: 29 }  | 0.07
  osprey   | Model { name: "Osprey 11", watt_hours: 32 } | 0.02
}

pub data Device { name: Text, model: Model, health: Percent, has_loose_port: Bool = false }

pub data Classroom {
  cart: Cart,
  devices: List<Device>,
  week: List<Timetable>,
  chance_left_out: F64 = 0.01,
}

// `dead_slots` has the day on which each stopped charging.
pub data Cast { classrooms: List<Classroom>, dead_slots: Map<Slot, Int> }

const carts: List<Cart> =
  School.all.flat_map(school => [1, 2].map(number => Cart { school: school.label, number }))

pub const slots: List<Slot> =
  carts.flat_map(cart => List.filled_by(slots_per_cart, at => Slot { cart, number: at + 1 }))

pub fn Cast.new(edit rng: Rng) -> Cast {
  var classrooms = carts.map(cart => classroom(edit rng, cart))

  // Five different classrooms each get a trouble of their own.
  troubled = rng.sample(List.filled_by(carts.size, at => at), 5)
  classrooms[troubled[0]].chance_left_out = 0.17
  classrooms[troubled[1]].chance_left_out = 0.08
  classrooms[troubled[2]].week[rng.below(5)] = project_day(edit rng)
  classrooms[troubled[3]].week[rng.below(5)] = project_day(edit rng)
  classrooms[troubled[4]].devices[rng.below(slots_per_cart)].has_loose_port = true

  dead_slots =
    Map.of(rng.sample(slots, dead_slot_count), slot => (slot, max(rng.between(-8, 9), 0)))
  Cast { classrooms, dead_slots }
}

// Most of a cart's tablets were bought together.
fn classroom(edit rng: Rng, cart: Cart) -> Classroom {
  school = School.all.first_where(it => it.label == cart.school) else panic("it's a made-up cart")
  usual_make = one_of(edit rng, Make.all)
  devices = List.filled_by(slots_per_cart, at => {
    make = if rng.chance(0.6) { usual_make } else { one_of(edit rng, Make.all) }
    health = if rng.chance(make.chance_worn) { rng.between(36, 64) } else { rng.between(84, 99) }
    Device { name: "{school.code}-{cart.number}{(at + 1).zero_pad(2)}", model: make.model, health }
  })

  Classroom { cart, devices, week: List.filled_by(5, _ => ordinary_day(edit rng)) }
}

fn ordinary_day(edit rng: Rng) -> Timetable {
  var lessons = List.filled_by(period_count, _ => one_of(edit rng, light_lessons))
  if rng.chance(0.3) {
    lessons[rng.below(period_count)] = one_of(edit rng, heavy_lessons)
  }

  lessons[lunch_period] = :lunch
  lessons
}

// The morning is given over to heavy lessons.
fn project_day(edit rng: Rng) -> Timetable {
  var lessons = ordinary_day(edit rng)
  for period in 0..lunch_period { lessons[period] = one_of(edit rng, heavy_lessons) }
  lessons
}

const light_lessons: List<Lesson> = [:reading, :writing, :math, :history]
const heavy_lessons: List<Lesson> = [:coding, :film, :science]

fn one_of<T: Copy>(edit rng: Rng, choices: [T]) -> T { choices[rng.below(choices.size)] }
