// Turns the failures into jobs, and chooses the ones that do the most good for the money.
import ./failures { Failure }
import ./fleet { Cart, Slot }
import ./replay { Fixes }

// Prices are in whole dollars.
pub const battery_price = 60
pub const slot_price = 25
pub const tablet_price = 240

pub type Job =
  | replace_battery(tablet: Text)
  | mend_slot(Slot)
  | check_port(tablet: Text)
  | put_away(Cart)
  | lighten(cart: Cart, weekday: Int)

// `saves` is how many of the failures wouldn't have happened if this job alone had been done.
pub data Repair { job: Job, saves: Int }

pub fn Repair.price(self) -> Int {
  match @job {
    :replace_battery(_) => battery_price
    :mend_slot(_) => slot_price
    else => 0
  }
}

pub fn cost(repairs: [Repair]) -> Int { repairs.sum(repair => repair.price()) }
pub fn saved(repairs: [Repair]) -> Int { repairs.sum(repair => repair.saves) }

// Those that save the most come first.
pub fn called_for(failures: [Failure]) -> List<Repair> {
  var saves = Map<Job, Int>()
  for failure in failures {
    if job_for(failure) is some(job) { saves.get_or_insert(job, 0) += 1 }
  }

  saves.map((job, count) => Repair { job, saves: count }).sorted_by(repair => -repair.saves)
}

// A failure that would have taken two jobs to prevent is credited to neither.
fn job_for(failure: Failure) -> Job? {
  match failure.cause {
    :worn_battery if failure.run.lasts(Fixes { new_battery: true }) =>
      Job.replace_battery(failure.tablet)
    :heavy_lessons if failure.run.lasts(Fixes { lighter_lessons: true }) =>
      Job.lighten(failure.cart, failure.day % 5)
    :bad_slot => Job.mend_slot(try failure.slot)
    :missed_charge if failure.slot is none => Job.put_away(failure.cart)
    :missed_charge => Job.check_port(failure.tablet)
    else => none
  }
}

// There are only two prices, so the best plan is some of the best slots and some of the best
// batteries. Of two plans that save as much, the cheaper wins.
pub fn best_buys(repairs: [Repair], budget: Size) -> List<Repair> {
  claim result.sum(repair => repair.price()) <= budget

  ranked = repairs.sorted_by(repair => -repair.saves)
  slots = ranked.filter(repair => repair.job is :mend_slot(_))
  batteries = ranked.filter(repair => repair.job is :replace_battery(_))
  var best = List<Repair>()
  for slot_count in 0..=slots.size {
    for battery_count in 0..=batteries.size {
      plan = slots[..slot_count] + batteries[..battery_count]
      if cost(plan) <= budget and (saved(plan), -cost(plan)) > (saved(best), -cost(best)) {
        best = plan
      }
    }
  }

  best
}
