// Reads the two files that the planner supplies.
import csv
import json { Json }
import system
import time { Date }
import ./history { History }
import ./ordering { Number, Positive, Settings }
import ./replay { Shelf }

pub type Name = Text where is_name(it), "must be one line of text"

fn is_name(text: Str) -> Bool {
  not text.is_blank() and not text.chars.any(char => char < ' ' or char.is_unsafe_to_print())
}

pub data Product {
  name: Name,
  opening_stock: Number,
  shelf_life_days: Positive?,
  settings: Settings,
}

Product is Json

pub fn Product.shelf(self) -> Shelf {
  Shelf { opening_stock: @opening_stock, life: @shelf_life_days }
}

// An unknown field is refused, since a misspelled shelf life would hide all spoilage.
pub fn read_product(text: Str) -> Product { json.decode_strict<Product>(text) }

type Answer = yes | no
data SalesRow { date: Date, sold: Number, shelf_empty: Answer }
SalesRow is csv.Csv

pub type BadDates = no_days | repeated(Date) | gap_after(Date)

pub BadDates is Shown {
  fn text(self) -> LogLine {
    match self {
      :no_days => "it has no days of sales"
      :repeated(date) => system.unquoted_line("{date} has more than one row")
      :gap_after(date) => system.unquoted_line("the day after {date} has no row")
    }
  }
}

// A missing day is refused, since it could be a closed shop, an empty shelf or lost data.
pub fn read_sales(text: Str) -> History {
  var rows = csv.decode<SalesRow>(text, ',', csv.RecordOptions { trim_cells: true })
  if rows.is_empty() { fail BadDates.no_days }
  rows.sort_by(row => row.date)

  var past = History.new()
  for row in rows {
    if past.days.last() is some(previous) {
      if previous.date == row.date { fail BadDates.repeated(row.date) }
      if time.days_between(previous.date, row.date) > 1 { fail BadDates.gap_after(previous.date) }
    }

    past.add(row.date, row.sold, row.shelf_empty is :yes)
  }

  past
}
