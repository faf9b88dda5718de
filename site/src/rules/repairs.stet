// Turns the failures into jobs, and chooses the ones that do the most good for the money.
import ./failures { Failure }
import ./fleet { Cart, Slot }
import ./replay { Fixes }

// Prices are in whole dollars.
pub const battery_price = 60
pub const slot_price = 25
pub const tablet_price = 240

// A free job that would save fewer failures than this isn't worth anyone's time.
const worth_the_trouble = 5

// Monday is weekday 1.
pub type Job =
  | replace_battery(tablet: Text)
  | mend_slot(Slot)
  | check_port(tablet: Text)
  | put_away(Cart)
  | lighten(cart: Cart, weekday: Int)

// `saves` is how many failures are put down to what this job mends, and needed nothing else.
pub data Repair { job: Job, saves: Int }

pub fn Repair.price(self) -> Int {
  match @job {
    :replace_battery(_) => battery_price
    :mend_slot(_) => slot_price
    else => 0
  }
}

pub fn cost(repairs: [Repair]) -> Int { repairs.sum(repair => repair.price()) }
pub fn saved(repairs: [Repair]) -> Int { repairs.sum(repair => repair.saves) }

// Those that save the most come first.
pub fn called_for(failures: [Failure]) -> List<Repair> {
  claim every repair in result {
    repair.saves > 0 and repair.saves == failures.count(failure => prevents(repair.job, failure))
  }

  claim every job: Job {
    if failures.any(failure => prevents(job, failure)) { result.any(repair => repair.job == job) }
  }

  // No job is called for twice, and no failure is credited twice.
  claim every job: Job { result.count(repair => repair.job == job) <= 1 }
  claim result.sum(repair => repair.saves) <= failures.size

  var saves = Map<Job, Int>()
  for at, failure in failures {
    invariant every job: Job {
      (saves.get(job) else 0) == failures[..at].count(failure => prevents(job, failure))
    }

    invariant every _, count in saves { count > 0 }
    invariant saves.values().sum() <= at

    if job_for(failure) is some(job) { saves.get_or_insert(job, 0) += 1 }
  }

  saves.map((job, count) => Repair { job, saves: count }).sorted_by(repair => -repair.saves)
}

// A failure that would have taken two jobs to prevent is credited to neither.
fn job_for(failure: Failure) -> Job? {
  claim every job: Job { (result == job) == prevents(job, failure) }

  // Whatever its cause, no job is credited with a failure that would still have happened after it.
  // So a day with a gap, which has no run, never counts toward one.
  claim if result is some(job) {
    failure.run is some(run) and run.would_last(put_right_by(job))
  }

  run = try failure.run
  match failure.cause {
    :worn_battery if run.lasts(Fixes { new_battery: true }) => Job.replace_battery(failure.tablet)
    :heavy_lessons if run.lasts(Fixes { lighter_lessons: true }) =>
      Job.lighten(failure.cart, failure.date.weekday())
    :bad_slot | :missed_charge if not run.lasts(Fixes { full_charge: true }) => none
    :bad_slot => Job.mend_slot(failure.slot else panic("a slot was blamed"))
    :missed_charge if failure.slot is none => Job.put_away(failure.cart)
    :missed_charge => Job.check_port(failure.tablet)
    else => none
  }
}

spec fn put_right_by(job: Job) -> Fixes {
  match job {
    :replace_battery(_) => Fixes { new_battery: true }
    :mend_slot(_) | :check_port(_) | :put_away(_) => Fixes { full_charge: true }
    :lighten(_, _) => Fixes { lighter_lessons: true }
  }
}

spec fn prevents(job: Job, failure: Failure) -> Bool {
  run = failure.run else return false
  needs_only_charge = run.would_last(Fixes { full_charge: true })
  match job {
    :replace_battery(tablet) => failure.cause == :worn_battery
      and failure.tablet == tablet
      and run.would_last(Fixes { new_battery: true })
    :mend_slot(slot) => failure.cause == :bad_slot and failure.slot == slot and needs_only_charge
    :check_port(tablet) => failure.cause == :missed_charge
      and failure.tablet == tablet
      and failure.slot is not none
      and needs_only_charge
    :put_away(cart) => failure.cause == :missed_charge
      and failure.cart == cart
      and failure.slot is none
      and needs_only_charge
    :lighten(cart, weekday) => failure.cause == :heavy_lessons
      and failure.cart == cart
      and failure.date.weekday() == weekday
      and run.would_last(Fixes { lighter_lessons: true })
  }
}

pub type Plan {
  pub readonly free: List<Repair>,
  pub readonly bought: List<Repair>,
  pub readonly waiting: List<Repair>,
}

pub fn Plan.new(repairs: [Repair], budget: Size) -> Plan {
  claim (result.free + result.bought).sum(repair => repair.price()) <= budget

  // A free job is listed if it prevents five failures or more. Every other job is bought or waits.
  claim every repair: Repair {
    if not repairs.has(repair) {
      not (result.free + result.bought + result.waiting).has(repair)
    } else if repair.job is :replace_battery(_) | :mend_slot(_) {
      result.bought.has(repair) != result.waiting.has(repair) and not result.free.has(repair)
    } else {
      result.free.has(repair) == (repair.saves >= 5)
        and not (result.bought + result.waiting).has(repair)
    }
  }

  // No job is paid for or credited twice.
  claim repeats_nothing(result.free + result.bought + result.waiting, repairs)

  bought = best_buys(repairs, budget)
  Plan {
    free: repairs.filter(repair => repair.price() == 0 and repair.saves >= worth_the_trouble),
    waiting: repairs.filter(repair => repair.price() > 0 and not bought.has(repair)),
    bought,
  }
}

// There are only two prices, so the best plan is some of the best slots and some of the best
// batteries. Of two plans that save as much, the cheaper wins.
fn best_buys(repairs: [Repair], budget: Size) -> List<Repair> {
  claim result.sum(repair => repair.price()) <= budget
  claim every repair in result { repairs.has(repair) and repair.price() > 0 }
  claim repeats_nothing(result, repairs)

  ranked = repairs.sorted_by(repair => -repair.saves)
  slots = ranked.filter(repair => repair.job is :mend_slot(_))
  batteries = ranked.filter(repair => repair.job is :replace_battery(_))
  prove repeats_nothing(slots + batteries, repairs)
  var best = List<Repair>()
  for slot_count in 0..=slots.size {
    invariant best.sum(repair => repair.price()) <= budget
    invariant every repair in best { repairs.has(repair) and repair.price() > 0 }
    invariant repeats_nothing(best, repairs)

    for battery_count in 0..=batteries.size {
      invariant best.sum(repair => repair.price()) <= budget
      invariant every repair in best { repairs.has(repair) and repair.price() > 0 }
      invariant repeats_nothing(best, repairs)

      plan = slots[..slot_count] + batteries[..battery_count]
      prove repeats_nothing(slots[..slot_count], slots)
      prove repeats_nothing(batteries[..battery_count], batteries)
      prove repeats_nothing(plan, repairs)
      if cost(plan) > budget { break }
      if (saved(plan), -cost(plan)) > (saved(best), -cost(best)) { best = plan }
    }
  }

  best
}

spec fn repeats_nothing(chosen: [Repair], offered: [Repair]) -> Bool {
  every repair: Repair {
    chosen.count(other => other == repair) <= offered.count(other => other == repair)
  }
}
