import ./samples { Shop, daily_settings, history_of, steady }

fn finished(question: LevelQuestion) -> LevelSearch {
  var search = LevelSearch(question)
  while not search.is_done() { search.advance(0) }
  search
}

// Twenty days that sell 5 each, with single units delivered the next day.
fn steady_question(opening_stock: Number, goal: Goal) -> LevelQuestion {
  LevelQuestion {
    shelf: Shelf { opening_stock, life: none },
    settings: Settings { ..daily_settings(), case_size: 1, delivery_delay: 1 },
    past: Frozen.of(history_of(steady(20, 5))),
    goal,
  }
}

test "to miss nothing, the level has to cover the delay" {
  search = finished(steady_question(20, 100))
  expect search.meets_goal() and search.best_level == 5
}

test "a goal that's met exactly counts" {
  // At level 0, every fifth day is missed.
  expect finished(steady_question(20, 80)).best_level == 0
  expect finished(steady_question(20, 81)).best_level == 5
}

test "if no level meets the goal, the closest is offered" {
  search = finished(steady_question(0, 100))
  expect not search.meets_goal() and search.best_level == 5
  expect search.best_totals().missed.total() == 5
}

test "matches a look at every level" (shop: Shop, goal: Goal) {
  var served = List<Int>()
  for level in 0..=shop.settings().target_stock {
    settings = Settings { ..shop.settings(), reorder_level: level }
    served.push(Totals(Replay(shop.shelf(), settings, shop.past())).served_tenths())
  }

  lowest = served.find_where(tenths => tenths >= goal * 10)
  search = finished(LevelQuestion {
    shelf: shop.shelf(),
    settings: shop.settings(),
    past: Frozen.of(shop.past()),
    goal,
  })

  expect search.meets_goal() == (lowest is not none)
  expect if search.meets_goal() {
    lowest == search.best_level
  } else {
    served.max() == served[search.best_level]
  }
}
