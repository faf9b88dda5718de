import ../rules/failures { Cause }
import ../rules/findings { Findings }
import ../rules/health { never_drains_fast }

test "the rules find what was planted, from the readings alone" {
  district = District(each(1..=12))
  findings = Findings(district.tablets, cast.slots)

  devices = district.cast.classrooms.flat_map(classroom => classroom.devices)
  for at, battery in findings.batteries {
    expect ((battery.health else 0) - devices[at].health).abs() <= 4
    expect (battery.condition() == :worn) == (devices[at].health < 70)
  }

  for inspection in findings.inspections {
    // The loose port may be planted in a dead slot, which then never gets a second witness.
    has_one_user = Set.of(inspection.nights.map(night => night.tablet)).size == 1
    expect (inspection.verdict == :faulty)
      == (district.cast.dead_slots.has(inspection.slot) and not has_one_user)
  }

  dead_days = district.tablets.sum(
    tablet => tablet.days.count(
      day => day.readings.any(reading => reading.minute >= 480 and reading.level == 0)
    )
  )
  expect findings.failures.size == dead_days
  expect Cause.all.all(cause => findings.failures.any(failure => failure.cause == cause))
}

// A claim with a condition is worth little if real batteries don't meet it.
test "the claim about a low start covers every sound battery, even those that went dark" {
  set_max_claim_steps(400_000_000)
  set_time_limit(120s)
  district = District(first_seed)
  devices = district.cast.classrooms.flat_map(classroom => classroom.devices)
  expect devices.count(device => device.health >= 70) == 132
  claim every at, tablet in district.tablets {
    never_drains_fast(tablet) == (devices[at].health >= 70)
  }
}

test "a seed always gives the same district" {
  expect District(1) == District(1)
  expect District(1) != District(2)
}
