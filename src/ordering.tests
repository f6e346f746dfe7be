fn mondays() -> Settings {
  Settings {
    reorder_level: 10,
    target_stock: 30,
    case_size: 6,
    delivery_delay: 2,
    ordering_days: Set.of([Weekday.mon]),
  }
}

test "an order is placed at the reorder level, and not above it" {
  expect mondays().order_size(:mon, 10, 0, minimum: 0) == 24
  expect mondays().order_size(:mon, 11, 0, minimum: 0) == 0
}

test "an order is rounded up to whole cases" {
  expect mondays().order_size(:mon, 6, 0, minimum: 0) == 24
  expect mondays().order_size(:mon, 5, 0, minimum: 0) == 30
}

test "stock on order counts as stock" {
  expect mondays().order_size(:mon, 0, 12, minimum: 0) == 0
  expect mondays().order_size(:mon, 0, 6, minimum: 0) == 24
}

test "nothing is ordered on another day" {
  expect mondays().order_size(:tue, 0, 0, minimum: 0) == 0
}

test "a level equal to the target tops up any shortfall" {
  top_up = Settings { ..mondays(), reorder_level: 30 }
  expect top_up.order_size(:mon, 29, 0, minimum: 0) == 6
  expect top_up.order_size(:mon, 30, 0, minimum: 0) == 0
}

test "a smaller order is raised to the minimum, even past the target" {
  expect mondays().order_size(:mon, 10, 0, minimum: 48) == 48
}

test "an order that's as large as the minimum is left as it is" {
  expect mondays().order_size(:mon, 10, 0, minimum: each(Number(1), Number(21), Number(24))) == 24
}

test "a minimum that would split a case is rounded up" {
  expect mondays().order_size(:mon, 10, 0, minimum: each(Number(25), Number(29))) == 30
  expect mondays().order_size(:mon, 10, 0, minimum: max_number) == 1_000_000_002
}

test "the minimum never causes an order" {
  expect mondays().order_size(:tue, 0, 0, minimum: 48) == 0
  expect mondays().order_size(:mon, 5, 6, minimum: 48) == 0
  expect Settings { ..mondays(), reorder_level: 30 }.order_size(:mon, 30, 0, minimum: 48) == 0
}

test "a date's weekday" {
  expect weekday_of(time.Date { year: 2027, month: 1, day: 4 }) == :mon
  expect weekday_of(time.Date { year: 2027, month: 1, day: 10 }) == :sun
}
