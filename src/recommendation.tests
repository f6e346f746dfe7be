import ./goal { Goal }
import ./ordering { Settings }
import ./samples { Few, Sales, Shop, date_of, history_of, recommend, recommend_for_tea, steady }

test "the trial shows that a pair from a quiet past would have failed" {
  recommended = recommend_for_tea(steady(32, 5) + steady(28, 10), 90)
  expect recommended.pair == Pair { level: 0, target: 9 } and recommended.meets_goal()
  expect recommended.after.periods.map(period => period.last) == [date_of(31), date_of(59)]
  expect recommended.after.worst_period().served_tenths() == 900
  expect recommended.before.worst_period().served_tenths() == 1000

  trial = recommended.trial else panic("there are two periods")
  expect trial.pair == Pair { level: 0, target: 5 }
  expect trial.results.last_period().served_tenths() == 500
}

test "a trial needs 56 days" {
  recommended = recommend_for_tea(steady(28, 5) + steady(27, 10), 95)
  expect recommended.pair == Pair { level: 0, target: 10 } and recommended.trial is none
  expect recommend_for_tea(steady(56, 5), 95).trial is not none
}

test "one bad period is enough to miss the goal" {
  recommended = recommend_for_tea(steady(280, 20) + steady(28, 22), 95)
  expect recommended.after.totals.served_tenths() > 950 and not recommended.meets_goal()
}

fn for_shop(shop: Shop, sales: [Sales], goal: Goal, limit: Few) -> Recommendation {
  past = Frozen.of(history_of(sales))
  recommend(PairQuestion { shelf: shop.shelf(), settings: shop.settings(), past, goal, limit })
}

test "whatever sells in the last period, the trial has the pair from before it" (
  shop: Shop,
  other: Shop,
  days: u8,
  goal: Goal,
  limit: Few,
) {
  earlier = shop.sales_over(28 + days % 70)
  sales = earlier + other.sales_over(28)
  trial = for_shop(shop, sales, goal, limit).trial else panic("there are two periods")
  expect trial.pair == for_shop(shop, earlier, goal, limit).pair

  (level, target) = (trial.pair.level, trial.pair.target)
  settings = Settings { ..shop.settings(), reorder_level: level, target_stock: target }
  unseen = Replay(shop.shelf(), settings, history_of(sales)).entries.last_items(28)
  expect trial.results.last_period().sold == unseen.sum(entry => entry.sold)
  expect trial.results.last_period().demand
    == unseen.sum(entry => entry.day.sold + entry.day.estimated())
}
