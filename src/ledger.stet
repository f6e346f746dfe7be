// A replay's day-by-day figures, worded once for both the screen and the saved change.
import ./history { Day }
import ./replay { Entry }
import ./totals { missed_on, sold_on }

pub table Column | title: Str {
  opening        | "Open"
  on_order       | "Due"
  ordered        | "Order"
  delivered      | "In"
  sold           | "Sold"
  missed         | "Miss"
  spoiled        | "Spoil"
  closing        | "Left"
}

spec fn marked_above(recorded: Int, units: Int) -> [u8] {
  if units > recorded { "~" + signed_decimal(units) } else { signed_decimal(units) }
}

pub fn Column.cell(self, entry: Entry) -> Text {
  // Sales and missed sales are marked just when they go beyond what was recorded.
  claim if entry.sold + entry.missed == entry.day.sold + entry.day.estimated() {
    result == match self {
      :opening => signed_decimal(entry.opening)
      :on_order => signed_decimal(entry.on_order)
      :ordered => signed_decimal(entry.ordered)
      :delivered => signed_decimal(entry.delivered)
      :sold => marked_above(entry.day.sold, entry.sold)
      :missed => marked_above(max(entry.day.sold - entry.sold, 0), entry.missed)
      :spoiled => signed_decimal(entry.spoiled)
      :closing => signed_decimal(entry.closing)
    }
  }

  match self {
    :opening => "{entry.opening}"
    :on_order => "{entry.on_order}"
    :ordered => "{entry.ordered}"
    :delivered => "{entry.delivered}"
    :sold => sold_on(entry).marked()
    :missed => missed_on(entry).marked()
    :spoiled => "{entry.spoiled}"
    :closing => "{entry.closing}"
  }
}

// The estimate has a column of its own, beside the recorded sales.
pub fn estimate_cell(day: Day) -> Text {
  claim if day.demand is :recorded { result == "" } else { result.starts_with("~") }
  claim if day.demand is :estimated(units) { result == "~" + signed_decimal(units) }
  claim if day.demand is :unknown { result == "~?" }

  match day.demand {
    :recorded => ""
    :estimated(units) => "~{units}"
    :unknown => "~?"
  }
}
