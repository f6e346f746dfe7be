// Adds up a replay, keeping recorded sales apart from estimated demand.
import ./replay { Entry, Replay }

// Units of demand, by where they came from.
pub data Units { recorded: Int, estimated: Int }

pub fn Units.total(self) -> Int { @recorded + @estimated }

// A tilde marks every number that holds some estimated demand.
pub fn Units.marked(self) -> Text {
  claim if @estimated != 0 { result.starts_with("~") }

  if @estimated == 0 { "{@recorded}" } else { "~{@total()}" }
}

// Recorded sales are served first, so a recorded sale only counts as missed if the day's stock
// couldn't have covered it.
pub fn sold_on(entry: Entry) -> Units {
  claim result.recorded + result.estimated == entry.sold
  claim result.recorded <= entry.day.sold

  recorded = min(entry.sold, entry.day.sold)
  Units { recorded, estimated: entry.sold - recorded }
}

pub fn missed_on(entry: Entry) -> Units {
  claim if entry.sold + entry.missed == entry.day.sold + entry.day.estimated() {
    result.recorded + result.estimated == entry.missed
      and 0 <= result.recorded <= entry.day.sold
      and 0 <= result.estimated <= entry.day.estimated()
  }

  sold = sold_on(entry)
  Units {
    recorded: entry.day.sold - sold.recorded,
    estimated: entry.day.estimated() - sold.estimated,
  }
}

// Stock that's thrown out after closing doesn't make an empty shelf.
pub fn ran_out(entry: Entry) -> Bool { entry.sold == entry.opening + entry.delivered }

pub data Totals {
  days: Size,
  estimated_days: Size,
  unknown_days: Size,             // They're replayed on their recorded sales alone.
  days_with_nothing_added: Size,  // the unknown days, and those with an estimate of 0
  opening: Int,
  orders: Size,  // These include any that are still on their way at the end.
  delivered: Int,
  sold: Units,
  missed: Units,
  spoiled: Int,
  closing: Int,
  empty_shelf_days: Size,  // when this replay ran out, whatever the history recorded
  stock_days: Int,         // the sum of each day's closing stock
}

pub fn Totals.new(run: Replay) -> Totals {
  claim result.opening + result.delivered
    == result.sold.recorded + result.sold.estimated + result.spoiled + result.closing

  // Estimates are never counted among the recorded sales, nor the other way around.
  claim result.sold.recorded + result.missed.recorded == run.entries.sum(entry => entry.day.sold)
  claim result.sold.estimated + result.missed.estimated
    == run.entries.sum(entry => entry.day.estimated())

  claim result.sold.recorded + result.sold.estimated == run.entries.sum(entry => entry.sold)
  claim result.missed.recorded + result.missed.estimated == run.entries.sum(entry => entry.missed)
  claim result.missed.recorded == run.entries.sum(entry => max(entry.day.sold - entry.sold, 0))
  claim (result.missed.estimated > 0)
    == any entry in run.entries { entry.missed > max(entry.day.sold - entry.sold, 0) }
  claim (result.sold.estimated > 0) == any entry in run.entries { entry.sold > entry.day.sold }
  claim result.empty_shelf_days == run.entries.count(entry => entry.closing + entry.spoiled == 0)
  claim result.orders == run.entries.count(entry => entry.ordered > 0)
  claim result.days_with_nothing_added
    == run.entries.count(entry => entry.day.demand is :unknown | :estimated(0))

  entries = run.entries
  Totals {
    days: entries.size,
    estimated_days: entries.count(entry => entry.day.demand is :estimated(_)),
    unknown_days: entries.count(entry => entry.day.demand is :unknown),
    days_with_nothing_added: entries.count(
      entry => entry.day.was_empty() and entry.day.estimated() == 0
    ),
    opening: run.shelf.opening_stock,
    orders: entries.count(entry => entry.ordered > 0),
    delivered: entries.sum(entry => entry.delivered),
    sold: Units {
      recorded: entries.sum(entry => sold_on(entry).recorded),
      estimated: entries.sum(entry => sold_on(entry).estimated),
    },
    missed: Units {
      recorded: entries.sum(entry => missed_on(entry).recorded),
      estimated: entries.sum(entry => missed_on(entry).estimated),
    },
    spoiled: entries.sum(entry => entry.spoiled),
    closing: entries.last()?.closing else run.shelf.opening_stock,
    empty_shelf_days: entries.count(ran_out),
    stock_days: entries.sum(entry => entry.closing),
  }
}

pub fn Totals.demand(self) -> Units {
  Units {
    recorded: @sold.recorded + @missed.recorded,
    estimated: @sold.estimated + @missed.estimated,
  }
}

// The history's empty days, which are the same under any settings.
pub fn Totals.days_recorded_empty(self) -> Int { @estimated_days + @unknown_days }

// One of the two rules that give a figure its ~. An empty day's recorded sales are only a guess at
// its demand, even if nothing was added, so this marks demand, missed sales and shares served.
pub fn Totals.some_day_was_empty(self) -> Bool { @days_recorded_empty() > 0 }

// The other rule. An estimated sale takes real stock off the shelf, and so bears on all that
// happens afterward. This marks the results of that: empty shelves, stock, spoilage and orders.
pub fn Totals.sold_estimated_demand(self) -> Bool { @sold.estimated > 0 }

// In tenths of a percent. It's rounded down, so that 100% means that nothing was missed.
pub fn share_tenths(sold: Int, demand: Int) -> Int {
  if demand == 0 { return 1000 }
  sold.mul_div(1000, demand, :down) else panic("a share is at most the whole")
}

pub fn Totals.served_tenths(self) -> Int { share_tenths(@sold.total(), @demand().total()) }

pub fn Totals.average_stock_tenths(self) -> Int {
  require @days > 0

  claim if @stock_days >= 0 { result == (@stock_days * 20 + @days) / (2 * @days) }

  @stock_days.mul_div(10, @days, :half_up) else panic("an average is at most one day's stock")
}
