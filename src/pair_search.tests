import ./ordering { max_number }
import ./samples { Few, Sales, Shop, daily_settings, history_of, steady }

fn finished(question: PairQuestion) -> PairSearch {
  var search = PairSearch(question)
  while not search.is_done() { search.advance(0) }
  search
}

// Single units that are delivered at once, and never spoil.
fn question_on(sales: [Sales], goal: Goal, limit: Number) -> PairQuestion {
  PairQuestion {
    shelf: Shelf { opening_stock: 0, life: none },
    settings: Settings { ..daily_settings(), case_size: 1, delivery_delay: 0 },
    past: Frozen.of(history_of(sales)),
    goal,
    limit,
  }
}

test "a good period can't make up for a bad one" {
  // A target of 8 would serve 90% of all the demand.
  sales = steady(56, 5) + steady(28, 10)
  expect finished(question_on(sales, 85, 20)).best == Pair { level: 0, target: 9 }
}

test "the limit itself is tried, and nothing above it" {
  search = finished(question_on([:stocked(1), :stocked(9)], 100, 3))
  expect search.best == Pair { level: 2, target: 3 } and search.pairs_tried() == 10
}

test "when nothing tells pairs apart, the lowest is chosen" {
  question = question_on(steady(60, 5), 95, each(Number(0), Number(9)))
  never_orders = Settings { ..question.settings, ordering_days: Set() }
  expect finished(PairQuestion { ..question, settings: never_orders }).best
    == Pair { level: 0, target: 0 }
}

test "the pairs up to the largest limit can be counted" {
  search = PairSearch(question_on(steady(1, 5), 95, max_number))
  expect search.pairs_tried() == 1 and search.pair_count() == 500_000_000_500_000_000
}

// Walks back from the last day, and adds one sale at a time until each period meets the goal.
fn plain_shortfall(run: Replay, goal: Goal) -> Int {
  var shortfall = 0, days = 0, sold = 0, demand = 0
  for earlier_days, entry in reverse run.entries {
    days += 1
    sold += entry.sold
    demand += entry.day.sold + entry.day.estimated()
    if earlier_days == 0 or (days == 28 and earlier_days >= 28) {
      while sold * 100 < demand * goal {
        sold += 1
        shortfall += 1
      }

      (days, sold, demand) = (0, 0, 0)
    }
  }

  shortfall
}

test "matches a ranking of every pair, however it's sliced" (
  shop: Shop,
  days: u8,
  goal: Goal,
  limit: Few,
  slice: u8,
) {
  past = history_of(shop.sales_over(days % 120 + 1))
  var ranks = List<(Int, Int, F64, Int, Int)>()
  for target in 0..=limit {
    for level in 0..=target {
      settings = Settings { ..shop.settings(), reorder_level: level, target_stock: target }
      run = Replay(shop.shelf(), settings, past)
      average_stock = F64(run.entries.sum(entry => entry.closing)) / F64(past.days.size)
      spoiled = run.entries.sum(entry => entry.spoiled)
      ranks.push((plain_shortfall(run, goal), spoiled, average_stock, target, level))
    }
  }

  var search = PairSearch(PairQuestion {
    shelf: shop.shelf(),
    settings: shop.settings(),
    past: Frozen.of(past),
    goal,
    limit,
  })

  while not search.is_done() { search.advance(Int(slice) * 10) }
  (_, _, _, target, level) = ranks.sorted_by(rank => rank)[0]
  expect search.best == Pair { level, target }
  expect search.pairs_tried() == ranks.size and search.pair_count() == ranks.size
}
