// Lists what a district has, going by its tablets' records.
import time { Date }
import ./fleet { Cart, Model, Slot, Tablet }
import ./timetable { period_count }

pub data Roster {
  dates: List<Date>,
  schools: List<Text>,
  models: List<Model>,
  carts: List<Cart>,
  slots: List<Slot>,

  // This is none unless every cart has lunch in the same period, every day.
  lunch_period: Int?,
}

// Every tablet has the same days. A cart has its slots up to the highest that any reading names.
pub fn Roster.new(tablets: [Tablet]) -> Roster {
  var highest = Map<Cart, Int>()
  for tablet in tablets {
    edit most = highest.get_or_insert(tablet.cart, 0)
    for day in tablet.days {
      for reading in day.readings { most = max(most, reading.slot else 0) }
    }
  }

  carts = highest.keys().sorted_by(cart => (cart.school[..], cart.number))
  Roster {
    dates: tablets.first_items(1).flat_map(tablet => tablet.days.map(day => day.date)),
    schools: Set.of(carts.map(cart => cart.school)).keys(),
    models: Set.of(tablets.map(tablet => tablet.model)).keys().sorted_by(model => model.name[..]),
    slots: carts.flat_map(cart => List.filled_by(highest[cart], at => Slot {
      cart,
      number: at + 1,
    })),
    carts,
    lunch_period: List
      .filled_by(period_count, period => period)
      .find_last_where(
        period => tablets.all(tablet => tablet.days.all(day => day.lessons[period] == :lunch))
      ),
  }
}
