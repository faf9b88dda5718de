import ../rules/failures { Cause }
import ../rules/findings { Findings }
import ../rules/fleet { Percent }
import ../rules/health { never_drains_fast }

test "the rules find what was planted, from the readings alone" {
  district = District(each(1..=12))
  findings = Findings(district.tablets, cast.slots)

  devices = district.cast.classrooms.flat_map(classroom => classroom.devices)
  for at, battery in findings.batteries {
    expect ((battery.health else 0) - devices[at].health).abs() <= 4
    expect (battery.condition() == :worn) == (devices[at].health < 70)
  }

  for inspection in findings.inspections {
    // The loose port may be planted in a dead slot, which then never gets a second witness.
    has_one_user = Set.of(inspection.nights.map(night => night.tablet)).size == 1
    expect (inspection.verdict == :faulty)
      == (district.cast.dead_slots.has(inspection.slot) and not has_one_user)
  }

  dead_days = district.tablets.sum(
    tablet => tablet.days.count(
      day => day.readings.any(reading => reading.minute >= 480 and reading.level == 0)
    )
  )
  expect findings.failures.size == dead_days
  expect Cause.all.all(cause => findings.failures.any(failure => failure.cause == cause))
}

// A claim with a condition is worth little if real batteries don't meet it.
test "the claim about a low start covers every sound battery, even those that went dark" {
  set_max_claim_steps(400_000_000)
  set_time_limit(120s)
  district = District(first_seed)
  devices = district.cast.classrooms.flat_map(classroom => classroom.devices)
  expect devices.count(device => device.health >= 70) == 132
  claim every at, tablet in district.tablets {
    never_drains_fast(tablet, 100) == (devices[at].health >= 70)
  }
}

test "the claim about extra power covers batteries at exactly 70%" {
  set_max_claim_steps(400_000_000)
  set_time_limit(480s)
  batteries = all_at(70, 1, 0.2).batteries[..36]
  claim every battery in batteries { never_drains_fast(battery.tablet, 105) }
}

// In this district, CH-104 has the loose port and always gets a dead slot.
test "a tablet that never charges, and so dies every day, isn't judged or counted as worn" {
  findings = Findings(District(186).tablets, cast.slots)
  own = findings.failures.filter(failure => failure.tablet == "CH-104")
  expect own.size == 20 and own.all(failure => failure.cause != :worn_battery)
  expect findings.batteries
      .filter(battery => battery.condition() == :unmeasured)
      .map(battery => battery.tablet.name)
    == ["CH-104"]
  expect not findings.worn_tablets().has("CH-104")
}

test "a seed always gives the same district" {
  expect District(1) == District(1)
  expect District(1) != District(2)
}

// A made-up district in which every battery has the same health.
fn all_at(percent: Percent, seed: Int, chance_left_out: F64) -> Findings {
  var rng = random.new(seed)
  var chosen = Cast(edit rng)
  for edit classroom in chosen.classrooms {
    classroom.chance_left_out = chance_left_out
    for edit device in classroom.devices { device.health = percent }
  }

  tablets = chosen.classrooms.flat_map(room => live_out(edit rng, room, chosen.dead_slots))
  Findings(tablets, cast.slots)
}

// The estimate leans high, since each spell is let off a point.
test "near the 70% line, a battery that's mostly charged reads from 1 point under to 3 over" {
  percent = each(65..=75)
  for battery in all_at(percent, percent, 0.01).batteries {
    expect percent - 1 <= (battery.health else 0) <= percent + 3
    expect battery.condition() != :worn or percent <= 66
    expect battery.condition() != :sound or percent >= 68
  }
}

// A made-up day's apps draw up to 5% over their listed power.
test "no battery at exactly 70% is called worn, however often it's left out" {
  expect all_at(70, each(1..=3), each(0.0, 0.2, 0.5)).worn_tablets().is_empty()
}

test "a battery that's barely sound isn't called worn for being left out on most nights" {
  batteries = all_at(each(70, 71), each(1..=10), 0.9).batteries
  expect batteries.all(battery => battery.condition() != :worn)
  expect batteries.count(battery => battery.condition() == :sound) > 50
}
