fn mondays() -> Settings {
  Settings {
    reorder_level: 10,
    target_stock: 30,
    case_size: 6,
    delivery_delay: 2,
    ordering_days: Set.of([Weekday.mon]),
  }
}

test "an order is placed at the reorder level, and not above it" {
  expect mondays().order_size(:mon, 10, 0) == 24
  expect mondays().order_size(:mon, 11, 0) == 0
}

test "an order is rounded up to whole cases" {
  expect mondays().order_size(:mon, 6, 0) == 24
  expect mondays().order_size(:mon, 5, 0) == 30
}

test "stock on order counts as stock" {
  expect mondays().order_size(:mon, 0, 12) == 0
  expect mondays().order_size(:mon, 0, 6) == 24
}

test "nothing is ordered on another day" { expect mondays().order_size(:tue, 0, 0) == 0 }

test "a level equal to the target tops up any shortfall" {
  top_up = Settings { ..mondays(), reorder_level: 30 }
  expect top_up.order_size(:mon, 29, 0) == 6
  expect top_up.order_size(:mon, 30, 0) == 0
}

test "a date's weekday" {
  expect weekday_of(time.Date { year: 2027, month: 1, day: 4 }) == :mon
  expect weekday_of(time.Date { year: 2027, month: 1, day: 10 }) == :sun
}
