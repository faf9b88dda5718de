// Runs every rule over a whole district.
import ./failures { Failure, died_on, is_fair, is_true_of }
import ./fleet { Percent, Slot, Tablet }
import ./gaps { has_gap }
import ./health { Condition, never_drains_fast }
import ./replay { Fixes, Run }
import ./running_flat
import ./slots { Inspection, Night, deserves_blame, has_three_witnesses, is_night_of }

pub type Battery { pub readonly tablet: Tablet, pub readonly health: Percent? }
  claim @health == health.estimate(@tablet)

  // However low or seldom its days began, a battery that holds 70% isn't called worn, even if its
  // apps draw 5% extra.
  claim if never_drains_fast(@tablet, 105) { @condition() != :worn }
  claim if never_drains_fast(@tablet, 100) { @condition() is :sound | :unmeasured }

pub fn Battery.condition(self) -> Condition {
  claim (result == :worn) == (@health is some(percent) and percent <= 65)
  claim (result == :sound) == (@health is some(percent) and percent >= 70)

  health.condition(@health)
}

pub fn Battery.run(self, day: Int) -> Run? {
  require 0 <= day < @tablet.days.size
  claim (result is none) == has_gap(@tablet.days[day])
  claim if result is some(run) { run.is_of(@tablet.model, @health, @tablet.days[day]) }

  Run.of(@tablet.model, @health, @tablet.days[day])
}

pub fn Battery.days_with_gaps(self) -> Int { @tablet.days.count(day => has_gap(day)) }

// Returns the level that the replay shows at each tick.
pub fn Battery.levels(self, day: Int, fixes: Fixes) -> List<Percent?> {
  require 0 <= day < @tablet.days.size

  // A day with a gap is never shown as still going, and as dead only if it's a failure.
  claim if has_gap(@tablet.days[day]) {
    every level in result { level is none or (level == 0 and died_on(@tablet, day)) }
  }

  run = @run(day) else return running_flat.levels_despite_gap(@tablet.days[day])
  run.levels(fixes).map(level => some(level))
}

pub type Findings {
  pub readonly batteries: List<Battery>,
  pub readonly nights: List<Night>,
  pub readonly inspections: List<Inspection>,
  pub readonly faulty_slots: List<Slot>,
  pub readonly failures: List<Failure>,
}
  // The nights are just those that the tablets' readings show, each once.
  claim lists_each_night(@nights, @batteries)

  // A slot is blamed only after three different tablets have failed to charge in it.
  claim every slot in @faulty_slots { has_three_witnesses(slot, @nights) }
  claim every found in @inspections {
    (found.verdict == :faulty) == deserves_blame(found.slot, @nights)
  }
  claim @faulty_slots
    == @inspections.filter(found => found.verdict == :faulty).map(found => found.slot)

  // Every failure is counted once, is true to its tablet's readings and health, and is fairly
  // blamed.
  claim counts_each_once(@failures, @batteries)
  claim every failure in @failures { is_real_and_fair(failure, @batteries, @faulty_slots) }

pub fn Findings.new(tablets: [Tablet], all_slots: [Slot]) -> Findings {
  claim result.inspections.map(found => found.slot) == all_slots
  claim result.batteries.map(battery => battery.tablet) == tablets

  batteries = tablets.map(tablet => Battery { tablet, health: health.estimate(tablet) })
  nights = all_nights(batteries)
  inspections = all_slots.map(slot => slots.inspect(slot, nights))
  faulty_slots = inspections.filter(found => found.verdict == :faulty).map(found => found.slot)
  Findings {
    failures: all_failures(batteries, faulty_slots),
    batteries,
    nights,
    inspections,
    faulty_slots,
  }
}

// A close call isn't among these, and nor is a battery that's too little used to judge.
pub fn Findings.worn_tablets(self) -> List<Text> {
  claim result
    == @batteries
      .filter(battery => battery.health is some(percent) and percent <= 65)
      .map(battery => battery.tablet.name)

  @batteries.filter(battery => battery.condition() == :worn).map(battery => battery.tablet.name)
}

fn all_nights(batteries: [Battery]) -> List<Night> {
  claim lists_each_night(result, batteries)

  var all = List<Night>()
  for battery in batteries { all.append(nights_of(battery.tablet)) }

  all
}

fn nights_of(tablet: Tablet) -> List<Night> {
  claim every night: Night {
    result.count(other => other == night) == if is_night_of(night, tablet) { 1 } else { 0 }
  }

  var nights = List<Night>()
  for day in 0..tablet.days.size {
    invariant every night: Night {
      nights.count(other => other == night)
        == if night.day < day and is_night_of(night, tablet) { 1 } else { 0 }
    }

    if slots.night_before(tablet, day) is some(night) { nights.push(night) }
  }

  nights
}

fn all_failures(batteries: [Battery], faulty_slots: [Slot]) -> List<Failure> {
  claim counts_each_once(result, batteries)
  claim every failure in result { is_real_and_fair(failure, batteries, faulty_slots) }

  var all = List<Failure>()
  for at, battery in batteries {
    invariant counts_each_once(all, batteries[..at])

    all.append(failures.of_tablet(battery.tablet, battery.health, faulty_slots))
  }

  all
}

// There's one failure for each day that a tablet died on, and no others.
spec fn counts_each_once(all: [Failure], batteries: [Battery]) -> Bool {
  every name: Text {
    every day: Int {
      all.count(failure => failure.tablet == name and failure.day == day)
        == batteries.count(battery => battery.tablet.name == name and died_on(battery.tablet, day))
    }
  }
}

spec fn lists_each_night(nights: [Night], batteries: [Battery]) -> Bool {
  every night: Night {
    nights.count(other => other == night)
      == batteries.count(battery => is_night_of(night, battery.tablet))
  }
}

spec fn is_real_and_fair(failure: Failure, batteries: [Battery], faulty_slots: [Slot]) -> Bool {
  any battery in batteries {
    is_true_of(failure, battery.tablet, battery.health, faulty_slots)
      and is_fair(failure, battery.tablet.days[failure.day], faulty_slots)
  }
}
