// Finds the cart slots that fail to charge.
import ./fleet { Day, Percent, Slot, Tablet }
import ./timetable { first_bell }

// A night has failed if it added less than `least_gain`, and left the tablet below `ready_level`.
pub const least_gain = 10
pub const ready_level = 90

pub const least_witnesses = 3

// One tablet's night in one slot. `day` is the number of the school day that followed.
pub data Night { slot: Slot, tablet: Text, day: Int, evening: Percent, morning: Percent }

pub table Verdict | label: Str {
  faulty          | "Doesn't charge"
  unproven        | "Not enough evidence"
  fine            | "Charges"
}

// The witnesses are the tablets that failed to charge here, though they charged in another slot.
pub type Inspection {
  pub readonly slot: Slot,
  pub readonly nights: List<Night>,
  pub readonly witnesses: List<Text>,
  pub readonly verdict: Verdict,
}

pub fn Night.has_charged(self) -> Bool { @morning - @evening >= least_gain }
pub fn Night.has_failed(self) -> Bool { not @has_charged() and @morning < ready_level }

pub fn night_before(tablet: Tablet, day: Int) -> Night? {
  record = tablet.days[day]
  Night {
    slot: try record.slot,
    tablet: tablet.name,
    day,
    evening: record.readings[0].level,
    morning: record.level_at(first_bell),
  }
}

// `nights` are those of every slot, since a tablet's nights elsewhere say if it's to be believed.
pub fn inspect(slot: Slot, nights: [Night]) -> Inspection {
  // A slot is blamed only after three different tablets have failed to charge in it.
  claim if result.verdict == :faulty { has_three_witnesses(slot, nights) }

  // Nobody is sent to mend a slot whose tablets were all ready in the morning.
  claim if (every night in nights { night.slot != slot or night.morning >= ready_level }) {
    result.verdict == :fine
  }

  claim result.slot == slot

  here = nights.filter(night => night.slot == slot)
  failed = here.count(night => night.has_failed())
  witnesses = witnesses_against(slot, nights)

  // Given enough nights, three pupils will forget the cable of any slot, so it must also fail
  // often.
  is_faulty = witnesses.size >= least_witnesses and failed * 4 >= here.size
  verdict: Verdict = if is_faulty {
    :faulty
  } else if failed >= least_witnesses {
    :unproven
  } else {
    :fine
  }

  Inspection { slot, nights: here, witnesses, verdict }
}

fn witnesses_against(slot: Slot, nights: [Night]) -> List<Text> {
  claim every later in 0..result.size {
    every earlier in 0..later { result[earlier] != result[later] }
  }

  claim every name in result {
    any night in nights { night.tablet == name and is_evidence(night, slot, nights) }
  }

  var names = List<Text>()
  for night in nights {
    if not night.has_failed() or night.slot != slot or names.has(night.tablet) { continue }
    if nights.any(
      other => other.tablet == night.tablet and other.slot != slot and other.has_charged()
    ) {
      names.push(night.tablet)
    }
  }

  names
}

pub spec fn has_three_witnesses(slot: Slot, nights: [Night]) -> Bool {
  any a in nights {
    any b in nights {
      any c in nights {
        is_evidence(a, slot, nights)
          and is_evidence(b, slot, nights)
          and is_evidence(c, slot, nights)
          and a.tablet != b.tablet
          and b.tablet != c.tablet
          and a.tablet != c.tablet
      }
    }
  }
}

spec fn is_evidence(night: Night, slot: Slot, nights: [Night]) -> Bool {
  night.slot == slot
    and night.morning < min(ready_level, night.evening + least_gain)
    and any other in nights {
      other.tablet == night.tablet
        and other.slot != slot
        and other.morning >= other.evening + least_gain
    }
}
