import ./samples { daily_settings }

fn after(changes: [Edit]) -> Form {
  var form = Form(daily_settings())
  for change in changes { form.apply(change) }
  form
}

test "a form starts with the settings that it's given" {
  expect after([]).settings() == daily_settings()
}

test "the first digit replaces a number, and the next adds to it" {
  expect after([:digit(1), :digit(5)]).reorder_level == 15
  expect after([:digit(1), :next_field, :previous_field, :digit(5)]).reorder_level == 5
  expect after([:erase, :digit(7)]).reorder_level == 17
}

test "each field changes its own setting" {
  form = after([:increase, :next_field, :decrease, :next_field, :digit(4), :next_field, :digit(0)])
  expect form.settings() == Settings {
    ..daily_settings(),
    reorder_level: 11,
    target_stock: 19,
    case_size: 4,
    delivery_delay: 0,
  }
}

test "1 to 7 switch the ordering days" {
  to_days = List.filled(4, Edit.next_field)
  expect after(to_days + [:digit(1), :digit(7)]).value(:ordering_days) == "·TWTFS·"
  expect after(to_days + [:digit(3), :digit(3), :digit(0), :digit(8)]).settings()
    == daily_settings()
}

test "a number stays in its range" {
  expect after([:digit(0), :decrease]).reorder_level == 0
  expect after(List.filled(12, Edit.digit(9)) + [:increase]).reorder_level == 999_999_999
}

test "the other numbers stay in their ranges too" {
  (moves, field) = each((1, Field.target_stock), (2, Field.case_size), (3, Field.delivery_delay))
  to_field = List.filled(moves, Edit.next_field)
  expect after(to_field + [:digit(0), :decrease]).value(field) == "0"
  expect after(to_field + List.filled(12, Edit.digit(9)) + [:increase]).value(field) == "999999999"
}

test "a form that makes no sense has a problem and no settings" {
  too_high = after([:digit(2), :digit(1)])
  expect too_high.problem() == :level_above_target and too_high.settings() is none
  expect after([:digit(2), :digit(0)]).problem() is none
  expect after([:next_field, :next_field, :erase]).problem() == :empty_case
}
