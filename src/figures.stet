// Says from the ledger alone what each figure of the comparison has to be, and proves that it is.
// Nothing here is built, and it shares no helper with the code that it checks.
part of comparison

spec fn recorded_missed(entry: Entry) -> Int { max(entry.day.sold - entry.sold, 0) }

// The share served is rounded down, and the average stock to the nearest tenth.
spec fn Measure.amount(self, run: Replay) -> Int {
  entries = run.entries
  sold = entries.sum(entry => entry.sold)
  missed = entries.sum(entry => entry.missed)
  match self {
    :missed => missed
    :missed_recorded => entries.sum(recorded_missed)
    :missed_estimated => missed - entries.sum(recorded_missed)
    :served => if sold + missed == 0 { 1000 } else { sold * 1000 / (sold + missed) }
    :empty_shelf_days => entries.count(entry => entry.closing + entry.spoiled == 0)
    :average_stock => if entries.is_empty() {
      0
    } else {
      (entries.sum(entry => entry.closing) * 20 + entries.size) / (2 * entries.size)
    }
    :spoilage => entries.sum(entry => entry.spoiled)
    :leftover => entries.last()?.closing else run.shelf.opening_stock
  }
}

spec fn Measure.needs_mark(self, run: Replay) -> Bool {
  match self {
    :missed_recorded => false
    :missed_estimated => true
    :missed | :served => any entry in run.entries { entry.day.demand is not :recorded }
    :empty_shelf_days | :average_stock | :spoilage | :leftover => any entry in run.entries {
      entry.sold > entry.day.sold
    }
  }
}

spec fn Measure.spelled(self, amount: Int, has_mark: Bool) -> [u8] {
  tenths = signed_decimal(amount / 10) + "." + signed_decimal(amount % 10)
  number = if self is :served {
    tenths + "%"
  } else if self is :average_stock {
    tenths
  } else {
    signed_decimal(amount)
  }

  if has_mark { "~" + number } else { number }
}

pub proof fn figures_are_true(measure: Measure, run: Replay) {
  claim if Totals(run) returns totals and measure.figure(totals) returns text {
    text == measure.spelled(measure.amount(run), measure.needs_mark(run))
  }

  totals_are_true(measure, run)
}

// A change is the new figure less the old, and is marked if either of them is.
pub proof fn changes_are_true(measure: Measure, before: Replay, after: Replay) {
  spec rise = measure.amount(after) - measure.amount(before)
  spec size = measure.spelled(rise.abs(), measure.needs_mark(before) or measure.needs_mark(after))
  claim if Totals(before) returns old_totals
      and Totals(after) returns new_totals
      and measure.change(old_totals, new_totals) returns text {
    text == if rise == 0 { "same" } else if rise > 0 { "+" + size } else { "-" + size }
  }

  totals_are_true(measure, before)
  totals_are_true(measure, after)
}

proof fn totals_are_true(measure: Measure, run: Replay) {
  claim if Totals(run) returns totals { measure.holds_estimate(totals) == measure.needs_mark(run) }
  claim if Totals(run) returns totals and measure.value(totals) returns value {
    value == measure.amount(run)
  }
}

// Whether this is the same shop's replay on its recorded sales alone.
spec fn is_without_estimates(bare: Replay, run: Replay) -> Bool {
  bare.shelf == run.shelf
    and identical(bare.settings, run.settings)
    and bare.entries.size == run.entries.size
    and every i, entry in bare.entries {
      entry.day.date == run.entries[i].day.date
        and entry.day.sold == run.entries[i].day.sold
        and entry.day.estimated() == 0
    }
}

// A result with no mark would be the same if nothing had been estimated. The recorded part of the
// missed sales is left out: it counts only sales that the tills saw, so it never has a mark.
pub proof fn unmarked_figures_owe_nothing_to_estimates(
  measure: Measure,
  run: Replay,
  bare: Replay,
) {
  require is_without_estimates(bare, run) and measure is not :missed_recorded

  claim if Totals(run) returns totals and measure.figure(totals) returns text {
    text.starts_with("~") or measure.amount(run) == measure.amount(bare)
  }

  figures_are_true(measure, run)
  if not measure.needs_mark(run) {
    stock_is_unmoved(run, bare, run.entries.size)
    prove run.entries.map(entry => entry.sold) == bare.entries.map(entry => entry.sold)
    prove run.entries.map(entry => entry.closing + entry.spoiled == 0)
      == bare.entries.map(entry => entry.closing + entry.spoiled == 0)
    prove run.entries.count(entry => entry.closing + entry.spoiled == 0)
      == bare.entries.count(entry => entry.closing + entry.spoiled == 0)
    if measure is :missed | :served {
      prove run.entries.map(entry => entry.missed) == bare.entries.map(entry => entry.missed)
      prove run.entries.sum(entry => entry.sold) == bare.entries.sum(entry => entry.sold)
      prove run.entries.sum(entry => entry.missed) == bare.entries.sum(entry => entry.missed)
    }
  }
}

spec fn has_same_stock(a: Entry, b: Entry) -> Bool {
  a.on_order == b.on_order
    and a.ordered == b.ordered
    and a.delivered == b.delivered
    and a.delivered_so_far == b.delivered_so_far
    and a.sold == b.sold
    and a.spoiled == b.spoiled
    and a.closing == b.closing
}

// Estimated demand that's never served leaves the stock as it would have been.
proof fn stock_is_unmoved(run: Replay, bare: Replay, days: Size) {
  require is_without_estimates(bare, run) and days <= run.entries.size
  require every entry in run.entries { entry.sold <= entry.day.sold }

  claim every i in 0..days { has_same_stock(run.entries[i], bare.entries[i]) }

  if days > 0 {
    stock_is_unmoved(run, bare, days - 1)
    orders_carry_over(run, days - 1)
    orders_carry_over(bare, days - 1)
    spec a = run.entries[days - 1]
    spec b = bare.entries[days - 1]
    prove a.opening == b.opening and a.on_order == b.on_order
    prove a.ordered == b.ordered
    prove a.delivered == b.delivered
    prove a.sold == b.sold
  }
}

proof fn orders_carry_over(run: Replay, today: Size) {
  require today < run.entries.size

  spec entry = run.entries[today]
  claim if run.entries.get(today - 1) is some(last) {
    entry.on_order == last.on_order + last.ordered - last.delivered
      and entry.delivered_so_far == last.delivered_so_far + entry.delivered
  } else {
    entry.on_order == 0 and entry.delivered_so_far == entry.delivered
  }
}
