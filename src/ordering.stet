// A product's replenishment settings, and the order that they call for on one morning.
import json { Json }
import time

// Nine digits keep every total exact, even over all the days that the calendar has.
pub const max_number = 999_999_999

// A count of units or days, as it's typed or read from a file.
pub type Number = Int where 0 <= it <= max_number
pub type Positive = Int where 1 <= it <= max_number

pub table Weekday | title: Str {
  mon             | "Mon"
  tue             | "Tue"
  wed             | "Wed"
  thu             | "Thu"
  fri             | "Fri"
  sat             | "Sat"
  sun             | "Sun"
}

pub fn weekday_of(date: time.Date) -> Weekday {
  // 1 January 1970, which is day 0, was a Thursday.
  claim Int(result) == (date.day_number() + Int(Weekday.thu)).floor_mod(7)

  Weekday.all[date.weekday() - 1]
}

pub data Settings {
  reorder_level: Number,
  target_stock: Number,
  case_size: Positive,
  delivery_delay: Number,  // in days
  ordering_days: Set<Weekday>,
} where reorder_level <= target_stock, "the reorder level is above the target stock"

pub Settings is Json

// Returns the units to order. It's given no sales, so it can't act on any that are still to come.
pub fn Settings.order_size(
  self,
  weekday: Weekday,
  on_shelf: Size,
  on_order: Size,
  minimum: Number,
) -> Size {
  spec expected = on_shelf + on_order

  // An order is placed just when it's an ordering day, and the stock on the shelf and on order is
  // down to the reorder level and short of the target. The minimum has no say in that.
  claim (result > 0)
    == (@ordering_days.has(weekday) and expected <= @reorder_level and expected < @target_stock)

  claim result % @case_size == 0

  // It reaches both the target and the minimum, and with a case less it would miss one of them.
  claim if result > 0 { expected + result >= @target_stock and result >= minimum }
  claim if result > 0 {
    expected + result < @target_stock + @case_size or result < minimum + @case_size
  }

  position = on_shelf + on_order
  if not @ordering_days.has(weekday) or position > @reorder_level { return 0 }

  needed = @target_stock - position
  if needed == 0 { return 0 }
  max(needed, minimum).ceil_div(@case_size) * @case_size
}
