import ./ordering { Number, Settings }
import ./replay { Replay, Shelf }
import ./samples { Sales, daily_settings, date_of, history_of, steady }

// The periods of a shelf that's never refilled.
fn run_down(opening_stock: Number, sales: [Sales]) -> List<Period> {
  settings = Settings { ..daily_settings(), ordering_days: Set() }
  periods_of(Replay(Shelf { opening_stock, life: none }, settings, history_of(sales)).entries)
}

fn lengths(days: Size) -> List<Int> {
  run_down(0, steady(days, 1)).map(period => time.days_between(period.first, period.last) + 1)
}

test "days that are left over join the first period" {
  expect lengths(1) == [1] and lengths(28) == [28] and lengths(55) == [55]
  expect lengths(56) == [28, 28] and lengths(83) == [55, 28] and lengths(85) == [29, 28, 28]
}

test "a period has its own days' demand, estimates included, and the stock that was left to it" {
  expect run_down(150, steady(59, 4) + [Sales.empty(1)]) == [
    Period { first: date_of(0), last: date_of(31), demand: 128, sold: 128 },
    Period { first: date_of(32), last: date_of(59), demand: 112, sold: 22 },
  ]
}

fn selling(sold: Int, demand: Int) -> Period {
  Period { first: date_of(0), last: date_of(27), demand, sold }
}

test "a goal that's met exactly counts, and a share is rounded down" {
  expect selling(19, 20).meets(95) and not selling(19, 20).meets(96)
  expect selling(9_499, 10_000).served_tenths() == 949 and not selling(9_499, 10_000).meets(95)
}

test "a period with no demand serves all of it" {
  expect selling(0, 0).served_tenths() == 1000 and selling(0, 0).meets(100)
}

test "the shortfall is the fewest further sales that meet the goal" (
  sold: u8,
  missed: u8,
  goal: Goal,
) {
  demand = Int(sold) + missed
  var more = 0
  while selling(sold + more, demand).served_tenths() < goal * 10 { more += 1 }
  expect selling(sold, demand).shortfall(goal) == more
}
