import time { Date }
import ./failures
import ./fleet { Day }
import ./samples {
  all_writing, bad_slot, cart, cut_short, finch, good_slot, school_day, three_labs, without,
}

const thursday = Date { year: 2027, month: 1, day: 7 }

test "each failure is credited to the one job that would have prevented it" {
  sound = finch([
    school_day(28, slot: bad_slot),
    school_day(28),
    school_day(28),
    school_day(28, slot: good_slot),
    cut_short(school_day(100)),
    school_day(28, lessons: three_labs),
    Day { ..school_day(100, lessons: three_labs), date: thursday },
  ])
  expect called_for(failures.of_tablet(sound, 100, [bad_slot])) == [
    Repair { job: :put_away(cart), saves: 2 },
    Repair { job: :mend_slot(bad_slot), saves: 1 },
    Repair { job: :check_port("AG-101"), saves: 1 },
    Repair { job: :lighten(cart, 4), saves: 1 },
  ]
}

test "a new battery gets no credit for a day on which it wouldn't have been charged" {
  worn = finch([school_day(100, health: 50), school_day(28, health: 50)])
  expect called_for(failures.of_tablet(worn, 50, []))
    == [Repair { job: :replace_battery("AG-101"), saves: 1 }]
}

test "no job gets credit for a flat morning, if a full charge wouldn't have been enough" {
  slot = each(none, some(bad_slot), some(good_slot))
  (health, lessons) = each((50, all_writing), (100, three_labs), (50, three_labs), (66, three_labs))
  tablet = finch([school_day(0, health, lessons, slot)])
  found = failures.of_tablet(tablet, health, [bad_slot])
  expect found.size == 1 and called_for(found).is_empty()
}

test "a flat morning that needed only a charge is credited to its night's job" {
  days = [none, some(bad_slot), some(good_slot)].map(slot => school_day(0, slot: slot))
  expect called_for(failures.of_tablet(finch(days), 100, [bad_slot])) == [
    Repair { job: :put_away(cart), saves: 1 },
    Repair { job: :mend_slot(bad_slot), saves: 1 },
    Repair { job: :check_port("AG-101"), saves: 1 },
  ]
}

test "no job gets credit for a day with a gap" {
  day = school_day(each(0, 28, 100), 50, slot: each(none, some(bad_slot)))
  found = failures.of_tablet(finch([without(day, 60, 180)]), each(50, 100), [bad_slot])
  expect found.size == 1 and called_for(found).is_empty()
}

test "a free job is left out if it prevents fewer than five failures, but a paid one never is" {
  (four, five) =
    (Repair { job: :put_away(cart), saves: 4 }, Repair { job: :lighten(cart, 1), saves: 5 })
  slot = Repair { job: :mend_slot(bad_slot), saves: 1 }
  battery = Repair { job: :replace_battery("AG-101"), saves: 1 }
  expect Plan([five, four, slot, battery], 84)
    == Plan { free: [five], bought: [slot], waiting: [battery] }
}

test "no other choice within the budget saves more, or as much for less" (
  offers: [(Bool, u8); 6],
  budget: u8,
) {
  repairs = List.filled_by(6, at => {
    (is_slot, saves) = offers[at]
    job: Job = if is_slot {
      :mend_slot(Slot { cart, number: at })
    } else {
      :replace_battery("{at}")
    }

    Repair { job, saves }
  })

  best = Plan(repairs, budget).bought
  expect Set.of(best).size == best.size and best.all(repair => repairs.has(repair))
  for subset in 0..64 {
    var other = List<Repair>()
    for at, repair in repairs {
      if (subset >> at) % 2 == 1 { other.push(repair) }
    }

    if cost(other) > budget { continue }
    expect saved(other) < saved(best) or (saved(other) == saved(best) and cost(other) >= cost(best))
  }
}
