import ./samples { hourly }

test "a night on the charger, a morning's use and a dead afternoon are three spells" {
  expect cut(hourly([20, 70, 100, 100, 60, 60, 10, 0, 0, 0], from: 0)) == [
    Spell { trend: :charging, first: 0, last: 3 },
    Spell { trend: :draining, first: 3, last: 7 },
    Spell { trend: :dead, first: 7, last: 9 },
  ]
}

test "a night off the charger is part of the day's draining spell" {
  expect cut(hourly([40, 40, 39, 39, 20, 5], from: 0))
    == [Spell { trend: :draining, first: 0, last: 5 }]
}

test "a level that holds after a rise is charging up to 8 am, but not after a fall" {
  expect cut(hourly([40, 80, 80, 80, 80, 70], from: each(300, 241))) == [
    Spell { trend: :charging, first: 0, last: 3 },
    Spell { trend: :draining, first: 3, last: 5 },
  ]
  expect cut(hourly([40, 80, 80, 79, 79], from: 0)) == [
    Spell { trend: :charging, first: 0, last: 2 },
    Spell { trend: :draining, first: 2, last: 4 },
  ]
}

test "it takes two readings to make a spell" {
  expect cut(hourly([])).is_empty()
  expect cut(hourly([50])).is_empty()
}
