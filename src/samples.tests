// Values that several modules' tests start from.
import time { Date }
import ./history { History }
import ./ordering { Number }

// One day's sales, on a shelf that stayed stocked or went empty.
pub type Sales = stocked(Number) | empty(Number)

// Day 0 is a Monday.
pub fn date_of(day: Int) -> Date {
  Date { year: 2026, month: 1, day: 5 }.plus_days(day) else panic("the tests stay in the calendar")
}

pub fn history_of(sales: [Sales]) -> History {
  var past = History.new()
  for day, entry in sales {
    match entry {
      :stocked(sold) => past.add(date_of(day), sold, false)
      :empty(sold) => past.add(date_of(day), sold, true)
    }
  }

  past
}

pub fn steady(days: Size, sold: Number) -> List<Sales> { List.filled(days, Sales.stocked(sold)) }
