// Says which slot a tablet spent the night in, and until when.
import ./fleet { Cart, Day, Percent, Slot }
import ./gaps { falls_silent, has_gap }
import ./timetable { first_bell }

// A tablet that's put in a slot any later than this didn't spend the night there.
const in_slot_by = 5 * 60

// This gives a day its `slot`. One with a gap is no evidence against a slot, so it takes any that's
// named before school.
pub fn slot_of(day: Day, cart: Cart) -> Slot? {
  claim is_last_slot(result, day, cart)

  until = if has_gap(day) { first_bell } else { in_slot_by }
  named = day.readings.last_where(reading => reading.minute <= until and reading.slot is not none)
  (named?.slot).map(number => Slot { cart, number })
}

// Returns the level at the end of its night in the day's slot. That's at the first bell, or just
// before a reading names another slot.
pub fn level_on_leaving(day: Day) -> Percent {
  require day.readings.size > 0

  moved = day.readings.first_where(
    reading => in_slot_by < reading.minute <= first_bell
      and reading.slot is some(named)
      and day.slot?.number != named
  )
  day.level_at(if moved is some(reading) { reading.minute - 1 } else { first_bell })
}

// The specs spell out their numbers, so that a change to one of the code's constants doesn't move
// them too.

// It's the last slot that the readings name up to 5 am. If the day has a gap, that's up to 8 am.
pub spec fn is_last_slot(found: Slot?, day: Day, cart: Cart) -> Bool {
  until = if falls_silent(day) { 8 * 60 } else { 5 * 60 }
  slot = found
    else return every reading in day.readings { reading.minute > until or reading.slot is none }
  slot.cart == cart and any at, named in day.readings {
    named.minute <= until
      and named.slot == slot.number
      and every later in day.readings[at + 1..] { later.minute > until or later.slot is none }
  }
}

// The level is that of the last reading up to 8 am by which the tablet hadn't been moved.
pub spec fn is_level_on_leaving(level: Percent, day: Day) -> Bool {
  any at, last in day.readings {
    last.level == level
      and last.minute <= 8 * 60
      and not was_moved_by(day, last.minute)
      and every later in day.readings[at + 1..] {
        later.minute > 8 * 60 or was_moved_by(day, later.minute)
      }
  }
}

// Some reading after 5 am, and no later than this minute, names a slot that isn't the day's.
pub spec fn was_moved_by(day: Day, minute: Int) -> Bool {
  any reading in day.readings {
    5 * 60 < reading.minute <= minute and reading.slot is some(named) and day.slot?.number != named
  }
}
