import ./samples { daily_settings, history_of, milk_change }

fn squeezed(text: Str) -> List<Text> { text.lines().map(line => line.words().list().join(" ")) }

test "the document has the change, its reason and its evidence" {
  lines = squeezed(milk_change(14, "Empty on Mondays").document())
  expect lines.has(
    each(
      "Proposed reorder settings for Milk 1 L",
      "Reason: Empty on Mondays",
      "Reorder level 4 14 changed",
      "Ordering days Mon Wed Fri Mon Wed Fri",
      "Missed sales ~8 0 -~8",
      "Average stock 6.8 10.3 +3.5",
      "Spoilage 6 5 -1",
      "Old 12 42 29 6 19",
      "New 12 42 ~37 5 12",
      "Recorded sales 29",
      "Estimated demand on top ~8",
      "Stock can be sold for 4 days, counting the day it arrives.",
      "Wed 2026-01-07 2 ~3 2 0 18 0 2 ~3 0 0",
      "Wed 2026-01-07 2 ~3 14 0 6 0 ~5 0 0 9",
    )
  )
}

test "an empty day with nothing to estimate from isn't passed off as recorded" {
  past = history_of([:empty(2)])
  run = Replay(Shelf { opening_stock: 50, life: none }, daily_settings(), past)
  expect squeezed(ledger_table(run))[1] == "Mon 2026-01-05 2 ~? 50 0 0 0 2 0 0 48"
  expect squeezed(demand_note(past.days)).has("with nothing to go on (~?) 1")
  expect squeezed(results_table(Totals(run), Totals(run))).last_items(3) == [
    "Left at the end 48 48 same",
    "",
    "Demand is unknown on 1 day (~?), so more sales may have been missed.",
  ]
}
