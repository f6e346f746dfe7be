import ./ordering { Settings, Weekday }
import ./replay { Shelf }
import ./samples { Few, Sales, Shop, date_of, history_of, recommend, steady }
import ./search { Goal }

// Single units that are delivered at once, and never spoil.
fn for_tea(sales: [Sales], goal: Goal) -> Recommendation {
  settings = Settings {
    reorder_level: 10,
    target_stock: 20,
    case_size: 1,
    delivery_delay: 0,
    ordering_days: Set.of(Weekday.all),
  }

  shelf = Shelf { opening_stock: 10, life: none }
  recommend(Question { shelf, settings, past: Frozen.of(history_of(sales)), goal, limit: 20 })
}

test "the trial shows that advice from a quiet past would have failed" {
  advice = for_tea(steady(32, 5) + steady(28, 10), 90)
  expect advice.pair == Pair { level: 0, target: 9 } and advice.meets_goal()
  expect advice.after.periods.map(period => period.last) == [date_of(31), date_of(59)]
  expect advice.after.worst_period().served_tenths() == 900
  expect advice.before.worst_period().served_tenths() == 1000

  trial = advice.trial else panic("there are two periods")
  expect trial.pair == Pair { level: 0, target: 5 }
  expect trial.results.last_period().served_tenths() == 500
}

test "a trial needs 56 days" {
  advice = for_tea(steady(28, 5) + steady(27, 10), 95)
  expect advice.pair == Pair { level: 0, target: 10 } and advice.trial is none
  expect for_tea(steady(56, 5), 95).trial is not none
}

test "one bad period is enough to miss the goal" {
  advice = for_tea(steady(280, 20) + steady(28, 22), 95)
  expect advice.after.totals.served_tenths() > 950 and not advice.meets_goal()
}

fn for_shop(shop: Shop, sales: [Sales], goal: Goal, limit: Few) -> Recommendation {
  past = Frozen.of(history_of(sales))
  recommend(Question { shelf: shop.shelf(), settings: shop.settings(), past, goal, limit })
}

test "whatever sells in the last period, the trial has the advice from before it" (
  shop: Shop,
  other: Shop,
  days: u8,
  goal: Goal,
  limit: Few,
) {
  earlier = shop.sales_over(28 + days % 70)
  sales = earlier + other.sales_over(28)
  trial = for_shop(shop, sales, goal, limit).trial else panic("there are two periods")
  expect trial.pair == for_shop(shop, earlier, goal, limit).pair

  (level, target) = (trial.pair.level, trial.pair.target)
  settings = Settings { ..shop.settings(), reorder_level: level, target_stock: target }
  unseen = Replay(shop.shelf(), settings, history_of(sales)).entries.last_items(28)
  expect trial.results.last_period().sold == unseen.sum(entry => entry.sold)
  expect trial.results.last_period().demand
    == unseen.sum(entry => entry.day.sold + entry.day.estimated())
}
