// Splits a replay into periods, so that a good month can't hide a bad one.
import time { Date }
import ./goal { Goal }
import ./replay { Entry }
import ./totals { share_tenths }

pub const period_days = 28

// Its demand and its sales include estimates.
pub data Period { first: Date, last: Date, demand: Int, sold: Int }

// Whether a period is the one that these days make.
pub spec fn Period.is_of(self, days: [Entry]) -> Bool {
  not days.is_empty()
    and @first == days[0].day.date
    and @last == days[days.size - 1].day.date
    and @demand == days.sum(entry => entry.sold + entry.missed)
    and @sold == days.sum(entry => entry.sold)
}

// Periods are counted back from the last day, and the days that are left over join the first.
pub fn periods_of(entries: [Entry]) -> List<Period> {
  require not entries.is_empty()

  claim result.size == if entries.size < 56 { 1 } else { entries.size / 28 }
  claim every i, period in result {
    end = entries.size - 28 * (result.size - 1 - i)
    period.is_of(if i == 0 { entries[..end] } else { entries[end - 28..end] })
  }

  count = max(entries.size / period_days, 1)
  first_end = entries.size - (count - 1) * period_days
  List.filled_by(count, i => {
    end = first_end + i * period_days
    period_of(entries[(if i == 0 { 0 } else { end - period_days })..end])
  })
}

fn period_of(entries: [Entry]) -> Period {
  claim result.is_of(entries)

  Period {
    first: entries[0].day.date,
    last: entries[entries.size - 1].day.date,
    demand: entries.sum(entry => entry.sold + entry.missed),
    sold: entries.sum(entry => entry.sold),
  }
}

pub fn Period.served_tenths(self) -> Int {
  claim if 0 <= @sold <= @demand {
    result == if @demand == 0 { 1000 } else { @sold * 1000 / @demand }
  }

  share_tenths(@sold, @demand)
}

pub fn Period.meets(self, goal: Goal) -> Bool {
  claim result == (@sold * 100 >= @demand * goal)

  @shortfall(goal) == 0
}

// The fewest further units that it had to sell to meet the goal.
pub fn Period.shortfall(self, goal: Goal) -> Int {
  claim result >= 0 and (@sold + result) * 100 >= @demand * goal
  claim result == 0 or (@sold + result - 1) * 100 < @demand * goal

  max((@demand * goal).ceil_div(100) - @sold, 0)
}
