// The old and the new settings' results, worded once for both the screen and the saved change.
part figures

import ./replay { Entry, Replay }
import ./totals { Totals, Units }

pub table Measure  | title: Str         | is_more_better: Bool {
  missed           | "Missed sales"     | false
  missed_recorded  | "  recorded"       | false
  missed_estimated | "  estimated"      | false
  served           | "Demand served"    | true
  empty_shelf_days | "Empty-shelf days" | false
  average_stock    | "Average stock"    | false
  spoilage         | "Spoilage"         | false
  leftover         | "Left at the end"  | false
}

pub type Verdict = better | unchanged | worse

// The share served and the average stock are in tenths.
fn Measure.value(self, totals: Totals) -> Int {
  match self {
    :missed => totals.missed.total()
    :missed_recorded => totals.missed.recorded
    :missed_estimated => totals.missed.estimated
    :served => totals.served_tenths()
    :empty_shelf_days => totals.empty_shelf_days
    :average_stock => totals.average_stock_tenths()
    :spoilage => totals.spoiled
    :leftover => totals.closing
  }
}

fn Measure.holds_estimate(self, totals: Totals) -> Bool {
  match self {
    :missed | :served => totals.some_day_was_empty()
    :missed_recorded => false
    :missed_estimated => true
    :empty_shelf_days | :average_stock | :spoilage | :leftover => totals.sold_estimated_demand()
  }
}

pub fn count_figure(count: Size, holds_estimate: Bool) -> Text {
  if holds_estimate { "~{count}" } else { "{count}" }
}

fn tenths_figure(tenths: Size, holds_estimate: Bool) -> Text {
  "{count_figure(tenths / 10, holds_estimate)}.{tenths % 10}"
}

pub fn share_figure(tenths: Size, holds_estimate: Bool) -> Text {
  "{tenths_figure(tenths, holds_estimate)}%"
}

fn Measure.format(self, value: Size, holds_estimate: Bool) -> Text {
  claim result == @spelled(value, holds_estimate)

  match self {
    :served => share_figure(value, holds_estimate)
    :average_stock => tenths_figure(value, holds_estimate)
    else => count_figure(value, holds_estimate)
  }
}

pub fn Measure.figure(self, totals: Totals) -> Text {
  @format(@value(totals), @holds_estimate(totals))
}

pub fn Measure.change(self, before: Totals, after: Totals) -> Text {
  difference = @value(after) - @value(before)
  if difference == 0 { return "same" }

  sign = if difference > 0 { "+" } else { "-" }
  "{sign}{@format(difference.abs(), @holds_estimate(before) or @holds_estimate(after))}"
}

pub fn Measure.verdict(self, before: Totals, after: Totals) -> Verdict {
  difference = @value(after) - @value(before)
  if difference == 0 { return :unchanged }
  if (difference > 0) == @is_more_better { :better } else { :worse }
}
