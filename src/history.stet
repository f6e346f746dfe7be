// A product's past demand: what the tills recorded, and an estimate of what else customers wanted
// on the days when the shelf was empty.
import time { Date }
import ./ordering { Number }

// An estimate looks back over this many stocked days, which is eight of each weekday if there were
// no gaps.
pub const days_compared = 56

// Where a day's demand comes from.
pub type Demand =
  | recorded           // The shelf was stocked, so the sales were the demand.
  | estimated(Number)  // The shelf was empty, and this many more might have been sold.
  | unknown            // The shelf was empty, and there's no earlier day to estimate from.

pub data Day { date: Date, sold: Number, demand: Demand }

pub fn Day.was_empty(self) -> Bool { @demand is not :recorded }

// The demand that's estimated on top of the recorded sales.
pub fn Day.estimated(self) -> Number {
  if @demand is :estimated(units) { units } else { 0 }
}

pub type History { pub readonly days: List<Day> = [], stocked_days: List<Day> = [] }
  // An estimate is never based on another estimate, or on sales that an empty shelf cut short.
  claim every day in @stocked_days { day.demand is :recorded }

pub fn History.new() -> History { History {} }

// Adds the next day. Its estimate is made now, before any later sales have been seen.
pub fn History.add(edit self, date: Date, sold: Number, was_empty: Bool) {
  claim @days.size == old @days.size + 1 and @days[..@days.size - 1] == old @days
  claim @days.last() is some(day) and day.date == date and day.sold == sold
  claim @days.last() is some(day) and (day.demand is :recorded) == not was_empty

  demand = if was_empty { @estimate(date, sold) } else { Demand.recorded }
  day = Day { date, sold, demand }
  @days.push(day)
  if not was_empty { @stocked_days.push(day) }
}

// Demand was at least what was sold, so slower days say nothing about this one and are left out of
// the average.
fn History.estimate(self, date: Date, sold: Number) -> Demand {
  recent = @stocked_days.last_items(days_compared)
  if recent.is_empty() { return :unknown }

  same_weekday = recent.filter(day => day.date.weekday() == date.weekday())
  comparable = if same_weekday.is_empty() { recent } else { same_weekday[..] }
  as_busy = comparable.filter(day => day.sold >= sold)
  if as_busy.is_empty() { return :estimated(0) }

  average = (as_busy.sum(day => day.sold) + as_busy.size / 2) / as_busy.size
  :estimated(average - sold)
}
