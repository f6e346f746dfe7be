// Follows each unit through a replay, to prove that it's sold or thrown out on the right day.
//
// Units are numbered from 0 in the order that they arrive, and the oldest leave first. So the
// ledger's deliveries, sales and spoilage say when each unit came and went. Nothing here is built.
part of replay

// How many units had arrived before this day. The opening stock arrives on the first.
spec fn Replay.arrived_before(self, day: Int) -> Int {
  if day <= 0 {
    0
  } else {
    @shelf.opening_stock + @entries.first_items(day).sum(entry => entry.delivered)
  }
}

spec fn Replay.gone_before(self, day: Int) -> Int {
  if day <= 0 {
    0
  } else {
    @entries.first_items(day).sum(entry => entry.sold + entry.spoiled)
  }
}

// A unit is never sold before it arrives or after its shelf life, and it's thrown out on the last
// day of that life if it's still there, and never on another.
pub proof fn units_keep_to_their_shelf_life(run: Replay, unit: Size, arrival: Size, today: Size) {
  require arrival < run.entries.size and today < run.entries.size
  require run.arrived_before(arrival) <= unit < run.arrived_before(arrival + 1)

  spec entry = run.entries[today]
  spec age = time.days_between(run.entries[arrival].day.date, entry.day.date)
  spec place = unit - run.gone_before(today)
  spec is_sold = 0 <= place < entry.sold
  spec is_thrown_out = entry.sold <= place < entry.sold + entry.spoiled
  spec is_kept = age >= 0 and place >= entry.sold + entry.spoiled

  claim if is_sold { age >= 0 }
  claim if run.shelf.life is some(life) {
    (if is_sold { age < life })
      and (if is_thrown_out { age == life - 1 })
      and (if is_kept { age < life - 1 })
  } else {
    not is_thrown_out
  }

  // Last night cleared all that had expired by then, and tonight clears no more than has since.
  stock_is_what_remains(run, today)
  only_expired_stock_goes(run, today)
  if today > 0 { only_expired_stock_goes(run, today - 1) }
  arrivals_add_up(run, today + 1, arrival)
  if run.shelf.life is some(life) {
    arrivals_add_up(run, arrival + 1, today + 1 - life)
    arrivals_add_up(run, today + 2 - life, arrival)
  }
}

proof fn arrivals_add_up(run: Replay, earlier: Int, later: Int) {
  claim if earlier <= later { run.arrived_before(earlier) <= run.arrived_before(later) }
}

proof fn stock_is_what_remains(run: Replay, today: Size) {
  require today < run.entries.size

  claim run.entries[today].closing == run.arrived_before(today + 1) - run.gone_before(today + 1)
  claim run.gone_before(today + 1)
    == run.gone_before(today) + run.entries[today].sold + run.entries[today].spoiled

  if today > 0 { stock_is_what_remains(run, today - 1) }
}

// Each night, all that had arrived a shelf life ago is gone, and nothing newer is thrown out.
proof fn only_expired_stock_goes(run: Replay, today: Size) {
  require today < run.entries.size

  claim if run.shelf.life is some(life) {
    run.gone_before(today + 1)
      == max(run.gone_before(today) + run.entries[today].sold, run.arrived_before(today + 2 - life))
  } else {
    run.entries[today].spoiled == 0
  }

  stock_is_what_remains(run, today)
}
