import ./ordering { Number, Settings }
import ./replay { Replay, Shelf }
import ./samples { Sales, Shop, daily_settings, history_of }

// The totals for a shelf that's never refilled, and whose stock lasts three days.
fn run_down(opening_stock: Number, sales: [Sales]) -> Totals {
  settings = Settings { ..daily_settings(), ordering_days: Set() }
  Totals(Replay(Shelf { opening_stock, life: 3 }, settings, history_of(sales)))
}

fn figures(totals: Totals) -> Text { Measure.all.map(measure => measure.figure(totals)).join(" ") }

// The second day's demand is 4 recorded and 6 estimated.
const three_days: List<Sales> = [:stocked(10), :empty(4), :stocked(3)]

test "missed sales are split into recorded and estimated" {
  expect figures(run_down(12, three_days)) == "~11 5 ~6 ~52.1% 2 0.7 0 0"
  expect figures(run_down(16, three_days)) == "~7 3 ~4 ~69.5% ~2 ~2.0 ~0 ~0"
}

test "selling the last unit empties the shelf, but throwing it out doesn't" {
  expect figures(run_down(23, three_days)) == "~0 0 ~0 ~100.0% ~1 ~5.3 ~0 ~0"
  expect figures(run_down(30, three_days)) == "~0 0 ~0 ~100.0% ~0 ~10.0 ~7 ~0"
}

test "figures that estimated demand has moved are marked" {
  // Six estimated sales take the stock that would have served the third day, and spoiled after it.
  expect figures(run_down(20, three_days)) == "~3 3 ~0 ~86.9% ~2 ~3.3 ~0 ~0"
  expect figures(run_down(20, [:stocked(10), :stocked(4), :stocked(3)]))
    == "0 0 ~0 100.0% 0 5.3 3 0"
}

test "a result with no mark is what the recorded sales alone give" (shop: Shop) {
  sales = shop.sales() + [Sales.stocked(3)]
  recorded = history_of(sales).days.map(day => Sales.stocked(day.sold))
  totals = Totals(Replay(shop.shelf(), shop.settings(), history_of(sales)))
  bare = Totals(Replay(shop.shelf(), shop.settings(), history_of(recorded)))
  for measure in Measure.all.filter(measure => measure is not :missed_recorded) {
    expect measure.figure(totals).starts_with("~") or measure.figure(totals) == measure.figure(bare)
  }
}

test "figures from recorded sales alone have no mark" {
  expect figures(run_down(9999, [:stocked(10_000)])) == "1 1 ~0 99.9% 1 0.0 0 0"
}

test "days of unknown demand aren't passed off as fully served" {
  expect figures(run_down(9, [:empty(2), :empty(0)])) == "~0 0 ~0 ~100.0% 0 7.0 0 7"
}

test "missed sales and a share that rest on an estimate of 0 are marked too" {
  expect figures(run_down(9, [:stocked(1), :empty(2)])) == "~0 0 ~0 ~100.0% 0 7.0 0 6"
}

test "with no demand, all of it is served" {
  expect figures(run_down(5, [:stocked(0)])) == "0 0 ~0 100.0% 0 5.0 0 5"
}

test "a change has a sign, a mark and a verdict" {
  (before, after) = (run_down(12, three_days), run_down(30, three_days))
  expect Measure.all.map(measure => measure.change(before, after)).join(" ")
    == "-~11 -5 -~6 +~47.9% -~2 +~9.3 +~7 same"
  expect Measure.all.map(measure => measure.verdict(before, after))
    == [:better, :better, :better, :better, :better, :worse, :worse, :unchanged]
}

test "a count is marked if any of it is estimated" {
  expect Units { recorded: 4, estimated: 1 }.marked() == "~5"
  expect Units { recorded: 4, estimated: 0 }.marked() == "4"
}
