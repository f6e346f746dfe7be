import ./inputs { Product }
import ./samples { Sales, Shop, daily_settings, date_of, history_of, milk_change }
import ./spacing { squeezed, squeezed_lines }
import ./workbench { Workbench }

test "the document has the change, its reason and its evidence" {
  lines = squeezed_lines(milk_change(14, "Empty on Mondays").document())
  expect lines.has(
    each(
      "Proposed reorder settings for Milk 1 L",
      "Reason: Empty on Mondays",
      "Reorder level 4 14 changed",
      "Ordering days Mon Wed Fri Mon Wed Fri",
      "Missed sales ~8 ~0 -~8",
      "Average stock 6.8 ~10.3 +~3.5",
      "Spoilage 6 ~5 -~1",
      "Old 12 42 29 6 19",
      "New 12 42 ~37 5 12",
      "Recorded sales 29",
      "Estimated demand on top ~8",
      "Stock can be sold for 4 days, counting the day it arrives.",
      "Wed 2026-01-07 2 ~3 2 0 18 0 2 ~3 0 0",
      "Wed 2026-01-07 2 ~3 14 0 6 0 ~5 0 0 9",
    )
  )
}

test "an empty day with nothing to estimate from isn't passed off as recorded" {
  past = history_of([:empty(2)])
  run = Replay(Shelf { opening_stock: 50, life: none }, daily_settings(), past)
  expect squeezed_lines(ledger_table(run))[1] == "Mon 2026-01-05 2 ~? 50 0 0 0 2 0 0 48"
  expect squeezed_lines(demand_note(run.entries, Totals(run))).has("with nothing to go on (~?) 1")
  expect squeezed_lines(results_table(Totals(run), Totals(run))).last_items(4) == [
    "Left at the end 48 48 same",
    "",
    "1 empty day had nothing added, so more sales may have been missed.",
    "The proposed settings place no order, so this history doesn't test them.",
  ]
}

fn outcome_under(settings: Settings, shop: Shop) -> Frozen<Outcome> {
  product = Product { ..shop.product(), settings }
  Workbench(product, history_of(shop.sales() + [Sales.stocked(3)])).before
}

// The lines of a section, without its title.
fn lines_under(title: Str, document: Str) -> List<Text> {
  lines = squeezed_lines(document)
  first = lines.find(title) else panic("the document has every section")
  lines[first + 2..].split_where(line => line.is_empty())[0]
}

test "every setting and figure is under its own heading" (shop: Shop, other: Shop) {
  (before, after) = (outcome_under(shop.settings(), shop), outcome_under(other.settings(), shop))
  document = Change { product_name: "Tea", reason: "", date: date_of(0), before, after }.document()

  (was, now) = (shop.settings(), other.settings())
  settings = lines_under("Settings", document)
  expect settings[0] == "Old New"
  expect settings[1].starts_with("Reorder level {was.reorder_level} {now.reorder_level}")
  expect settings[2].starts_with("Target stock {was.target_stock} {now.target_stock}")
  expect settings[3].starts_with("Case size {was.case_size} {now.case_size}")
  expect settings[4].words().filter_map(word => word.to_int())
    == [was.delivery_delay, now.delivery_delay]
  expect settings[5].ends_with("changed") == (was.ordering_days != now.ordering_days)

  expect lines_under("Results of the replay", document)
    == ["Old New Change"] + Measure.all.map(measure => {
      figures = "{measure.figure(before.totals)} {measure.figure(after.totals)}"
      "{measure.title.trim()} {figures} {measure.change(before.totals, after.totals)}"
    })

  for (title, run) in [("old", before.replay), ("new", after.replay)] {
    rows = lines_under("Day by day, {title} settings", document)
    expect rows[0] == "Date Recorded Estimated Open Due Order In Sold Miss Spoil Left"
    expect rows.size == run.entries.size + 1
    for i, entry in run.entries {
      words = rows[i + 1].words().list()
      expect words[1..3] == ["{date_of(i)}", "{entry.day.sold}"]
      expect words[3].starts_with("~") == entry.day.was_empty()
      expect words.last_items(8).filter_map(word => word.trim_prefix("~").to_int()) == [
        entry.opening,
        entry.on_order,
        entry.ordered,
        entry.delivered,
        entry.sold,
        entry.missed,
        entry.spoiled,
        entry.closing,
      ]
    }
  }
}

test "the note on demand counts the history's days, whatever the replays did" (
  shop: Shop,
  other: Shop,
) {
  (before, after) = (outcome_under(shop.settings(), shop), outcome_under(other.settings(), shop))
  document = Change { product_name: "Tea", reason: "", date: date_of(0), before, after }.document()

  days = before.replay.entries.map(entry => entry.day)
  expect lines_under("Demand", document) == [
    "First day {date_of(0)}",
    "Last day {date_of(days.size - 1)}",
    "Recorded sales {days.sum(day => day.sold)}",
    "Estimated demand on top ~{days.sum(day => day.estimated())}",
    "Days recorded as empty {days.count(day => day.was_empty())}",
    "with nothing to go on (~?) {days.count(day => day.demand is :unknown)}",
  ]
}

test "no ordering days and no shelf life are spelled out" {
  never_orders = Settings { ..daily_settings(), ordering_days: Set() }
  expect squeezed_lines(settings_table(never_orders, never_orders)).last()
    == "Ordering days none none"
  expect method_note(Shelf { opening_stock: 0, life: none }).contains("nothing spoils")
}

test "the method ends with the minimum order, if there is one" (shop: Shop) {
  outcome = outcome_under(shop.settings(), shop)
  change = Change {
    product_name: "Tea",
    reason: "",
    date: date_of(0),
    before: outcome,
    after: outcome,
  }

  method = lines_under("How each day is replayed", change.document())
  minimum = shop.shelf().minimum_order
  if minimum == 0 {
    expect method.size == 4 and not change.document().lower_ascii().contains("minimum")
  } else {
    expect method[4..] == [
      "Minimum order: {minimum} units, under both the old and the new settings.",
      "Smaller orders were raised to the fewest whole cases that reach it, even if",
      "that took the stock past the target.",
    ]
  }
}

test "the note on demand accounts for a day that outsold only its own weekday" {
  past = history_of([Sales.stocked(2)] + samples.steady(6, 100) + [Sales.empty(10)])
  expect estimate_cell(past.days[7]) == "~0"

  run = Replay(Shelf { opening_stock: 50, life: none }, daily_settings(), past)
  note = squeezed(demand_note(run.entries, Totals(run)))
  expect note.contains("Only those on its own weekday count, if there are any.")
  expect note.contains("If none did, nothing is added (~0).")
}
