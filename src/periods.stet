// Splits a replay into periods, so that a good month can't hide a bad one.
import time { Date }
import ./replay { Entry }
import ./search { Goal }
import ./totals { share_tenths }

pub const period_days = 28

// Its demand and its sales include estimates.
pub data Period { first: Date, last: Date, demand: Int, sold: Int }

// Periods are counted back from the last day, and the days that are left over join the first.
pub fn periods_of(entries: [Entry]) -> List<Period> {
  require not entries.is_empty()

  count = max(entries.size / period_days, 1)
  first_end = entries.size - (count - 1) * period_days
  List.filled_by(count, i => {
    end = first_end + i * period_days
    period_of(entries[(if i == 0 { 0 } else { end - period_days })..end])
  })
}

fn period_of(entries: [Entry]) -> Period {
  Period {
    first: entries[0].day.date,
    last: entries[entries.size - 1].day.date,
    demand: entries.sum(entry => entry.sold + entry.missed),
    sold: entries.sum(entry => entry.sold),
  }
}

pub fn Period.served_tenths(self) -> Int { share_tenths(@sold, @demand) }

pub fn Period.meets(self, goal: Goal) -> Bool { @shortfall(goal) == 0 }

// The fewest further units that it had to sell to meet the goal.
pub fn Period.shortfall(self, goal: Goal) -> Int { max((@demand * goal).ceil_div(100) - @sold, 0) }
