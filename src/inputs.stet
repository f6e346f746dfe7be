// Reads the two files that the planner supplies.
import csv
import json { Json }
import system
import time { Date }
import ./history { Day, History }
import ./ordering { Number, Positive, Settings }
import ./replay { Shelf }

pub type Name = Text where is_name(it), "must be one line of text"

fn is_name(text: Str) -> Bool {
  not text.is_blank() and not text.chars.any(char => char < ' ' or char.is_unsafe_to_print())
}

pub data Product {
  name: Name,
  opening_stock: Number,
  shelf_life_days: Positive?,
  settings: Settings,
}

Product is Json

pub fn Product.shelf(self) -> Shelf {
  Shelf { opening_stock: @opening_stock, life: @shelf_life_days }
}

// An unknown field is refused, since a misspelled shelf life would hide all spoilage.
pub fn read_product(text: Str) -> Product { json.decode_strict<Product>(text) }

type Answer = yes | no
data SalesRow { date: Date, sold: Number, shelf_empty: Answer }
SalesRow is csv.Csv

pub type BadDates = no_days | repeated(Date) | gap_after(Date)

pub BadDates is Shown {
  fn text(self) -> LogLine {
    match self {
      :no_days => "it has no days of sales"
      :repeated(date) => system.unquoted_line("{date} has more than one row")
      :gap_after(date) => system.unquoted_line("the day after {date} has no row")
    }
  }
}

fn read_rows(text: Str) -> List<SalesRow> {
  csv.decode<SalesRow>(text, ',', csv.RecordOptions { trim_cells: true })
}

pub fn read_sales(text: Str) -> History {
  claim if succeeds { read_rows(text) returns rows and is_history_of(result, rows) }

  history_from(read_rows(text))
}

spec fn is_day_of(day: Day, row: SalesRow) -> Bool {
  day.date == row.date
    and day.sold == row.sold
    and (day.demand is :recorded) == (row.shelf_empty is :no)
}

// No row is dropped, changed or made up.
spec fn is_history_of(past: History, rows: [SalesRow]) -> Bool {
  past.days.size == rows.size
    and (every row in rows {
      any day in past.days { is_day_of(day, row) }
    })
    and every day in past.days {
      any row in rows { is_day_of(day, row) }
    }
}

// A missing day is refused, since it could be a closed shop, an empty shelf or lost data.
fn history_from(rows: [SalesRow]) -> History {
  claim if succeeds { not result.days.is_empty() and is_history_of(result, rows) }

  // Rows are only refused for a fault that they have.
  claim if fails BadDates(problem) {
    match problem {
      :no_days => rows.is_empty()
      :repeated(date) => rows.count(row => row.date == date) > 1
      :gap_after(date) => (any row in rows { row.date == date })
        and (any row in rows { time.days_between(date, row.date) > 1 })
        and every row in rows { time.days_between(date, row.date) != 1 }
    }
  }

  if rows.is_empty() { fail BadDates.no_days }

  in_order = rows.sorted_by(row => row.date.day_number())
  var past = History.new()
  for at, row in in_order {
    invariant past.days.size == at
    invariant every i in 0..at { is_day_of(past.days[i], in_order[i]) }

    if past.days.last() is some(previous) {
      proof time.epoch_day_round_trip(previous.date)
      proof time.epoch_day_round_trip(row.date)
      if previous.date == row.date { fail BadDates.repeated(row.date) }
      if time.days_between(previous.date, row.date) > 1 { fail BadDates.gap_after(previous.date) }
    }

    past.add(row.date, row.sold, row.shelf_empty is :yes)
  }

  past
}
