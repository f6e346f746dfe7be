// A product's past demand: what the tills recorded, and an estimate of what else customers wanted
// on the days when the shelf was empty.
import time { Date }
import ./ordering { Number }

// An estimate looks back over this many stocked days, which is eight of each weekday if there were
// no gaps.
pub const days_compared = 56

// Where a day's demand comes from.
pub type Demand =
  | recorded           // The shelf was stocked, so the sales were the demand.
  | estimated(Number)  // The shelf was empty, and this many more might have been sold.
  | unknown            // The shelf was empty, and there's no earlier day to estimate from.

pub data Day { date: Date, sold: Number, demand: Demand }

pub fn Day.was_empty(self) -> Bool { @demand is not :recorded }

// The demand that's estimated on top of the recorded sales.
pub fn Day.estimated(self) -> Number {
  claim match @demand {
    :estimated(units) => result == units
    :recorded | :unknown => result == 0
  }

  if @demand is :estimated(units) { units } else { 0 }
}

// Whether two days are the same in the sales file, whatever was estimated for them.
pub spec fn Day.has_same_record(self, other: Day) -> Bool {
  @date == other.date
    and @sold == other.sold
    and (@demand is :recorded) == (other.demand is :recorded)
}

spec fn stocked_among(days: [Day]) -> [Day] { days.filter(day => day.demand is :recorded) }

pub type History { pub readonly days: List<Day> = [], stocked_days: List<Day> = [] }
  // No date is skipped or repeated, so counting days is the same as counting on the calendar.
  claim every i, day in @days { time.days_between(@days[0].date, day.date) == i }

  // An estimate is never based on another estimate, or on sales that an empty shelf cut short.
  claim @stocked_days == stocked_among(@days)

  // Nor is it based on a later day.
  claim every i, day in @days {
    day.demand is :recorded or day.demand == estimate(stocked_among(@days[..i]), day.date, day.sold)
  }

pub fn History.new() -> History { History {} }

// Adds the next day. Its estimate is made now, before any later sales have been seen.
pub fn History.add(edit self, date: Date, sold: Number, was_empty: Bool) {
  proved require if @days.last() is some(previous) { time.days_between(previous.date, date) == 1 }

  claim @days.size == old @days.size + 1 and @days[..@days.size - 1] == old @days
  claim @days.last() is some(day) and day.date == date and day.sold == sold
  claim @days.last() is some(day) and (day.demand is :recorded) == not was_empty

  demand = if was_empty { estimate(@stocked_days, date, sold) } else { Demand.recorded }
  day = Day { date, sold, demand }
  @days.push(day)
  if not was_empty { @stocked_days.push(day) }
}

// The history as it stood after this many days.
pub fn History.first_days(self, count: Size) -> History {
  require count <= @days.size

  claim result.days == @days[..count]

  days = @days[..count]
  History { days, stocked_days: days.filter(day => not day.was_empty()) }
}

// Demand was at least what was sold, so slower days say nothing about this one and are left out of
// the average.
fn estimate(stocked_days: [Day], date: Date, sold: Number) -> Demand {
  claim result is not :recorded
  claim (result is :unknown) == stocked_days.is_empty()

  // It never makes up a day that's busier than any that the shop has had.
  claim if result is :estimated(units) and units > 0 {
    any day in stocked_days { sold + units <= day.sold }
  }

  recent = stocked_days.last_items(days_compared)
  if recent.is_empty() { return :unknown }

  same_weekday = recent.filter(day => day.date.weekday() == date.weekday())
  comparable = if same_weekday.is_empty() { recent } else { same_weekday[..] }
  as_busy = comparable.filter(day => day.sold >= sold)
  if as_busy.is_empty() { return :estimated(0) }

  spec busiest = as_busy.max_by(day => day.sold)?.sold else 0
  average = (as_busy.sum(day => day.sold) + as_busy.size / 2) / as_busy.size
  prove average <= busiest
  :estimated(average - sold)
}

// No hindsight: if two histories have the same records before some day, then they have the same
// estimates before it, whatever sells on that day or afterwards.
pub proof fn estimates_ignore_the_future(a: History, b: History, today: Size) {
  require today <= a.days.size and today <= b.days.size
  require every i in 0..today { a.days[i].has_same_record(b.days[i]) }

  claim a.days[..today] == b.days[..today]

  if today > 0 { estimates_ignore_the_future(a, b, today - 1) }
}
