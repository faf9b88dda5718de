import ./samples { cart, finch, finch_8, monday, school_day }

test "each school, model and cart is listed once and in order, with the slots up to the highest" {
  var day = school_day(100)
  day.readings[0].slot = 2
  day.readings[9].slot = 3
  day.readings[10].slot = 1
  (tenth, second) = (Cart { school: "Ash", number: 10 }, Cart { school: "Ash", number: 2 })
  wren = Model { name: "Wren 7", watt_hours: 20 }
  tablets = [
    Tablet { name: "a", cart: tenth, model: wren, days: [school_day(50)] },
    Tablet { name: "b", cart: second, model: wren, days: [school_day(100)] },
    finch([day]),
    finch([school_day(100)]),
  ]
  expect Roster(tablets) == Roster {
    dates: [monday],
    schools: ["Alder Grove", "Ash"],
    models: [finch_8, wren],
    carts: [cart, second, tenth],
    slots: [1, 2, 3].map(number => Slot { cart, number }),
    lunch_period: 4,
  }
}

test "a district has a lunch hour only if every day has it" {
  var early = school_day(100)
  early.lessons.swap(3, 4)
  expect Roster([finch([early, early])]).lunch_period == 3
  expect Roster([finch([early]), finch([school_day(100)])]).lunch_period is none
}
