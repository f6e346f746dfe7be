// The day-by-day panel, as the screen shows it.
import ./form { Digit }
import ./inputs { Product }
import ./ordering { Number, Settings }
import ./samples { Sales, daily_settings, history_of, milk_bench }
import ./screen { Screen, screen_after }
import ./spacing { squeezed }

// The day-by-day panel at 80 by 24, for a shop with daily deliveries of up to this many units.
fn day_panel(target: Number, sales: [Sales]) -> (Workbench, Text) {
  settings = Settings { ..daily_settings(), reorder_level: target, target_stock: target }
  product = Product { ..milk_bench().product, opening_stock: target, settings }
  screen = Screen(Workbench(product, history_of(sales)), "v")
  (_, panel) = screen.text.cut_text("Day by day")
  (screen.state.bench, squeezed(panel else ""))
}

fn largest_with(digits: Digit) -> Number { Number(10.pow(digits) - 1) }

test "v shows each day, with estimates apart from recorded sales" {
  screen = screen_after("14v")
  expect screen.contains("│ Tue 01-06 5 0 0 0 0 2 0 12 0 0 14 │")
  expect screen.contains("│ Wed 01-07 2 ~3 18 0 ~3 0 0 6 0 0 0 9 │")
  expect screen_after("v]").contains("Tue 01-13") and not screen.contains("Tue 01-13")
  expect screen_after("vv") == screen_after("")
}

test "a shop that sells a thousand a day can read what it had left" {
  (_, panel) = day_panel(3000, [:stocked(1500), :stocked(1500), :empty(0), :stocked(100)])
  expect panel.contains("│ Wed 01-07 0 ~1500 ") and not panel.contains("…")
  expect panel.contains(" 0 1500 │ │ Tue 01-06 ")
}

test "at 80 columns, a day's figures are whole and under their headings, whatever their size" (
  target_digits: Digit,
  days: List<(Digit, Bool)>,
) {
  sales = days.first_items(7).map(((digits, was_empty)) => if was_empty {
    Sales.empty(largest_with(digits))
  } else {
    Sales.stocked(largest_with(digits))
  })

  (bench, panel) = day_panel(largest_with(target_digits), sales + [Sales.empty(0)])
  shown = ledger.Column.all.filter(kind => kind is not :sold and panel.words().has(kind.title))
  expect shown.has(:missed) and shown.has(:closing) and not panel.contains("…")

  headings = shown.map(kind => kind.title).join(" ")
  expect panel.contains("│ Sold Est. {headings} {headings} │")
  for entry in bench.before.replay.entries {
    demand = "{entry.day.date}"[5..] + " {entry.day.sold} {ledger.estimate_cell(entry.day)}"
    stock = shown.map(kind => kind.cell(entry)).join(" ")
    expect panel.contains("{demand.trim()} {stock} {stock} │")
  }
}

test "the columns that matter least give way first" {
  (sold, headings) = each(
    (Number(150), "Order In Miss Spoil Left"),
    (Number(1500), "Order Miss Spoil Left"),
    (Number(150_000), "Miss Spoil Left"),
    (Number(499_999_998), "Miss Left"),
  )
  (_, panel) = day_panel(sold * 2, [:stocked(sold), :stocked(sold), :empty(0), :stocked(1)])
  expect panel.contains("│ Sold Est. {headings} {headings} │")
}
