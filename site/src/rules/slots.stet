// Finds the cart slots that fail to charge.
import ./fleet { Day, Percent, Slot, Tablet }
import ./gaps { has_gap }
import ./logbook { Entry, SchoolDay, days_of, midnight }
import ./overnight { is_level_on_leaving, was_moved_by }

// A night has failed if it added less than `least_gain`, and left the tablet below `ready_level`.
const least_gain = 10
const ready_level = 90

// It takes this many different tablets to blame a slot.
pub const least_witnesses = 3

// Given enough nights, three pupils will forget the cable of any slot. So to be blamed, it must
// also fail on this percentage of its nights.
const blamed_share = 25

// A slot that isn't blamed is still in doubt if it failed on this many nights, or on this
// percentage of them.
const doubtful_nights = 3
const doubtful_share = 50

// One tablet's night in one slot. `day` is the number of the school day that followed. The levels
// are the day's first, and the last before it left the slot, which may be before the first bell.
pub data Night { slot: Slot, tablet: Text, day: Int, first_level: Percent, last_level: Percent }

pub table Verdict | label: Str {
  faulty          | "Doesn't charge"
  unproven        | "Not enough evidence"
  fine            | "Charges"
}

// Why a slot has its verdict.
pub type Reason =
  | failed_many_tablets
  | has_no_nights
  | failed_one_tablet(name: Text)
  | has_few_witnesses
  | failed_small_share
  | has_few_nights
  | seldom_failed
  | never_failed

fn Reason.verdict(self) -> Verdict {
  match self {
    :failed_many_tablets => :faulty
    :seldom_failed | :never_failed => :fine
    :has_no_nights | :has_few_nights | :has_few_witnesses => :unproven
    :failed_one_tablet(_) | :failed_small_share => :unproven
  }
}

// The witnesses are the tablets that failed to charge here, though they charged in another slot.
pub type Inspection {
  pub readonly slot: Slot,
  pub readonly nights: List<Night>,
  pub readonly witnesses: List<Text>,
  pub readonly reason: Reason,
  pub readonly verdict: Verdict,
}

fn Night.has_charged(self) -> Bool { @last_level - @first_level >= least_gain }
pub fn Night.has_failed(self) -> Bool { not @has_charged() and @last_level < ready_level }

// A day with a gap is no evidence, for a slot or against it.
pub fn night_before(tablet: Tablet, day: Int) -> Night? {
  claim every night: Night {
    (result == night) == (night.day == day and is_night_of(night, tablet))
  }

  // A slot gets neither the credit nor the blame for what came after its tablet was moved.
  claim if result is some(night) {
    any last in tablet.days[day].readings {
      last.level == night.last_level and not was_moved_by(tablet.days[day], last.minute)
    }
  }

  record = tablet.days[day]
  if has_gap(record) { return none }
  slot = try record.slot
  Night {
    slot,
    tablet: tablet.name,
    day,
    first_level: record.readings[0].level,
    last_level: overnight.level_on_leaving(record),
  }
}

// `nights` are those of every slot, since a tablet's nights elsewhere say if it's to be believed.
pub fn inspect(slot: Slot, nights: [Night]) -> Inspection {
  // A slot is blamed only after three different tablets have failed to charge in it.
  claim if result.verdict == :faulty { has_three_witnesses(slot, nights) }
  claim (result.verdict == :faulty) == deserves_blame(slot, nights)

  // A slot is said to charge just when it failed on under half of its nights, and on two at most.
  spec own = nights.filter(night => night.slot == slot)
  spec failures = own.count(night => got_no_charge(night.first_level, night.last_level))
  claim (result.verdict == :fine) == (2 * failures < own.size and failures <= 2)

  claim result.slot == slot and result.nights == nights.filter(night => night.slot == slot)

  here = nights.filter(night => night.slot == slot)
  witnesses = witnesses_against(slot, nights)

  // The first three witnesses have different names, and each has a night to show.
  proof three_will_do(slot, nights, witnesses)

  reason = reason_for(here, witnesses.size)
  Inspection { slot, nights: here, witnesses, reason, verdict: reason.verdict() }
}

// `nights` are one slot's own.
fn reason_for(nights: [Night], witnesses: Size) -> Reason {
  if nights.is_empty() { return :has_no_nights }
  first = nights.first_where(night => night.has_failed()) else return :never_failed
  failed = nights.count(night => night.has_failed())
  if witnesses >= least_witnesses {
    is_often = 100 * failed >= blamed_share * nights.size
    return if is_often { :failed_many_tablets } else { :failed_small_share }
  }

  if failed >= doubtful_nights {
    is_one_tablet = nights.all(night => not night.has_failed() or night.tablet == first.tablet)
    return if is_one_tablet { :failed_one_tablet(first.tablet) } else { :has_few_witnesses }
  }

  if 100 * failed >= doubtful_share * nights.size { :has_few_nights } else { :seldom_failed }
}

fn witnesses_against(slot: Slot, nights: [Night]) -> List<Text> {
  claim every later in 0..result.size {
    every earlier in 0..later { result[earlier] != result[later] }
  }

  claim every name in result {
    any night in nights { night.tablet == name and is_evidence(night, slot, nights) }
  }

  claim every night in nights {
    if is_evidence(night, slot, nights) { result.has(night.tablet) }
  }

  claim result.size <= nights.count(night => night.slot == slot and night.has_failed())

  var names = List<Text>()
  for night in nights {
    if not night.has_failed() or night.slot != slot or names.has(night.tablet) { continue }
    if nights.any(
      other => other.tablet == night.tablet and other.slot != slot and other.has_charged()
    ) {
      names.push(night.tablet)
    }
  }

  names
}

proof fn three_will_do(slot: Slot, nights: [Night], names: [Text]) {
  require every later in 0..names.size {
    every earlier in 0..later { names[earlier] != names[later] }
  }

  require every name in names {
    any night in nights { night.tablet == name and is_evidence(night, slot, nights) }
  }

  claim if names.size >= 3 { has_three_witnesses(slot, nights) }
}

// A tablet that's put in a slot only after 5 am is never evidence against it.
pub proof fn latecomers_are_no_evidence(
  tablet: Tablet,
  entries: [Entry],
  school_days: [SchoolDay],
  day: Int,
) {
  require days_of(entries, tablet.cart, school_days) returns _
  require tablet.days == days_of(entries, tablet.cart, school_days)
  require 0 <= day < school_days.size

  claim if night_before(tablet, day) is some(night) {
    any entry in entries {
      entry.slot == night.slot.number
        and -9 * 60 <= entry.time - midnight(school_days[day].date) <= 5 * 60
    }
  }
}

// The specs spell out their numbers, so that a change to one of the code's constants doesn't move
// them too.
pub spec fn is_night_of(night: Night, tablet: Tablet) -> Bool {
  if not (0 <= night.day < tablet.days.size) { return false }
  day = tablet.days[night.day]
  not has_gap(day)
    and night.tablet == tablet.name
    and day.slot == night.slot
    and night.first_level == day.readings[0].level
    and is_level_on_leaving(night.last_level, day)
}

pub spec fn got_no_charge(first_level: Percent, last_level: Percent) -> Bool {
  last_level < min(90, first_level + 10)
}

pub spec fn deserves_blame(slot: Slot, nights: [Night]) -> Bool {
  here = nights.filter(night => night.slot == slot)
  has_three_witnesses(slot, nights)
    and 4 * here.count(night => got_no_charge(night.first_level, night.last_level)) >= here.size
}

pub spec fn has_three_witnesses(slot: Slot, nights: [Night]) -> Bool {
  any a in nights {
    any b in nights {
      any c in nights {
        is_evidence(a, slot, nights)
          and is_evidence(b, slot, nights)
          and is_evidence(c, slot, nights)
          and a.tablet != b.tablet
          and b.tablet != c.tablet
          and a.tablet != c.tablet
      }
    }
  }
}

spec fn is_evidence(night: Night, slot: Slot, nights: [Night]) -> Bool {
  night.slot == slot
    and got_no_charge(night.first_level, night.last_level)
    and any other in nights {
      other.tablet == night.tablet
        and other.slot != slot
        and other.last_level >= other.first_level + 10
    }
}
