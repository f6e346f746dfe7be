import ./samples { Sales, history_of, steady }

fn last_demand(sales: [Sales]) -> Demand { history_of(sales).days[sales.size - 1].demand }

// Whole weeks that start with these Mondays, and sell 100 on every other day.
fn weeks(mondays: [Sales]) -> List<Sales> { mondays.flat_map(monday => [monday] + steady(6, 100)) }

test "a stocked day isn't estimated, even if it sold nothing" {
  expect last_demand([:stocked(9), :stocked(0)]) == :recorded
}

test "an empty day gets the average of its weekday, rounded half up" {
  expect last_demand(weeks([:stocked(10), :stocked(13)]) + [:empty(0)]) == :estimated(12)
  expect last_demand(weeks([:stocked(10), :stocked(13)]) + [:empty(4)]) == :estimated(8)
}

test "days that sold less than the empty day are left out" {
  expect last_demand(weeks([:stocked(2), :stocked(14)]) + [:empty(10)]) == :estimated(4)
  expect last_demand(weeks([:stocked(10), :stocked(14)]) + [:empty(10)]) == :estimated(2)
}

test "a record day adds nothing, and is still marked as an estimate" {
  expect last_demand([:stocked(5), :empty(50)]) == :estimated(0)
}

test "other empty days don't drag an estimate down" {
  expect last_demand(weeks([:stocked(10), :empty(1)]) + [:empty(0)]) == :estimated(10)
}

test "a closed day counts as stocked, so it can lower an estimate" {
  expect last_demand(weeks([:stocked(10), :stocked(0)]) + [:empty(0)]) == :estimated(5)
}

test "with no stocked day on that weekday, the others are used" {
  expect last_demand([:stocked(4), :stocked(8), :empty(1)]) == :estimated(5)
}

test "old sales are forgotten, but not because of a long outage" {
  expect last_demand(steady(7, 900) + steady(56, 10) + [:empty(0)]) == :estimated(10)
  expect last_demand(steady(7, 10) + List.filled(100, Sales.empty(0))) == :estimated(10)
}

test "later sales aren't used, even when there's nothing else" {
  expect history_of([:empty(3), :stocked(50)]).days[0].demand == :unknown
}

// The model counts days, and doesn't use dates. The history is long enough for days to be
// forgotten.
test "matches the estimate that README.md describes" (pattern: List<(u8, Bool)>) {
  records = List.filled(8, copy pattern.first_items(15)).flat_map(part => part)
  days = history_of(records.map(((sold, was_empty)) => if was_empty {
    Sales.empty(sold)
  } else {
    Sales.stocked(sold)
  })).days

  var stocked = List<(Int, Int)>()  // each day's position and sales
  for today, (sold, was_empty) in records {
    if not was_empty {
      stocked.push((today, sold))
      if stocked.size > 56 { stocked.remove(0) }
    } else if stocked.is_empty() {
      expect days[today].demand == :unknown
    } else {
      has_weekday = stocked.any(((day, _)) => day % 7 == today % 7)
      used = stocked.filter(((day, units)) => {
        (day % 7 == today % 7 or not has_weekday) and units >= sold
      })

      extra = used.sum(((_, units)) => units - sold).mul_div(1, used.size, :half_up) else 0
      expect days[today].demand == :estimated(Number(extra))
    }
  }
}

test "the first days of a history are the history of those days" (shop: samples.Shop, days: u8) {
  count = days % (shop.sales().size + 1)
  expect shop.past().first_days(count) == history_of(shop.sales()[..count])
}
