import ./samples { Sales, recommend_for_tea, steady }

fn figures(results: Results) -> Text { Row.all.map(row => row.figure(results)).join(" ") }

test "a recommendation from recorded sales alone has no mark" {
  recommended = recommend_for_tea(steady(32, 5) + steady(28, 10), 90)
  expect pair_line(recommended) == "Recommended: level 0 and target 9"
  expect verdict(recommended) == "This pair meets the goal in every period."
  expect figures(recommended.after) == "90.2% 90.0% 43 1.1 0 43"
  expect trial_note(recommended).lines()[1..] == [
    "chose level 0 and target 5.",
    "In that period it served 50.0%, and fell short of the goal.",
  ]
}

test "a trial that reaches the goal exactly has met it" {
  recommended = recommend_for_tea(steady(28, 1) + steady(28, 2), 50)
  expect trial_note(recommended).ends_with("served 50.0%, and met the goal.")
}

test "with one period, it says what a trial needs" {
  expect trial_note(recommend_for_tea(steady(55, 5), 95)) == "A trial needs 56 days of sales."
}

test "a pair that misses the goal is only called the closest" {
  expect verdict(recommend_for_tea(steady(28, 30), 95)).lines()
    == ["No pair up to the limit meets the goal in every period.", "This is the closest."]
}

test "an empty day marks every period's share, even in another period" {
  recommended = recommend_for_tea(steady(1, 5) + [Sales.empty(5)] + steady(54, 5), 100)
  expect recommended.after.periods.map(period => share_in(period, recommended.after))
    == ["~100.0%", "~100.0%"]
  expect trial_note(recommended).contains("served ~100.0%")
}

test "orders are marked only once estimated demand has been sold" {
  (last_day, expected) = each((Sales.empty(5), "1"), (Sales.empty(2), "~1"))
  expect Row.orders.figure(recommend_for_tea([:stocked(5), last_day], 100).before) == expected
}
