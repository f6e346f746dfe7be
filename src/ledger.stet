// A replay's day-by-day figures, worded once for both the screen and the saved change.
import ./history { Day }
import ./replay { Entry }
import ./totals { missed_on, sold_on }

pub table Column | title: Str {
  opening        | "Open"
  on_order       | "Due"
  ordered        | "Order"
  delivered      | "In"
  sold           | "Sold"
  missed         | "Miss"
  spoiled        | "Spoil"
  closing        | "Left"
}

pub fn Column.cell(self, entry: Entry) -> Text {
  match self {
    :opening => "{entry.opening}"
    :on_order => "{entry.on_order}"
    :ordered => "{entry.ordered}"
    :delivered => "{entry.delivered}"
    :sold => sold_on(entry).marked()
    :missed => missed_on(entry).marked()
    :spoiled => "{entry.spoiled}"
    :closing => "{entry.closing}"
  }
}

// The estimate has a column of its own, beside the recorded sales.
pub fn estimate_cell(day: Day) -> Text {
  claim if day.demand is :recorded { result == "" } else { result.starts_with("~") }

  match day.demand {
    :recorded => ""
    :estimated(units) => "~{units}"
    :unknown => "~?"
  }
}
