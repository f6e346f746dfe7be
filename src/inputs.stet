// Reads the two files that the planner supplies.
import csv
import json { Json }
import system
import time { Date }
import ./history { Day, History }
import ./ordering { Number, Positive, Settings }
import ./replay { Replay, Shelf }

pub type Name = Text where is_name(it), "must be one line of text"

fn is_name(text: Str) -> Bool {
  not text.is_blank() and not text.chars.any(char => char < ' ' or char.is_unsafe_to_print())
}

pub data Product {
  name: Name,
  opening_stock: Number,
  shelf_life_days: Positive?,
  minimum_order: Number = 0,
  settings: Settings,
}

Product is Json

pub fn Product.shelf(self) -> Shelf {
  claim result.opening_stock == @opening_stock and result.life == @shelf_life_days
  claim result.minimum_order == @minimum_order

  Shelf { opening_stock: @opening_stock, life: @shelf_life_days, minimum_order: @minimum_order }
}

// An unknown field is refused, since a misspelled shelf life would hide all spoilage.
pub fn read_product(text: Str) -> Product { json.decode_strict<Product>(text) }

type Answer = yes | no
data SalesRow { date: Date, sold: Number, shelf_empty: Answer }
SalesRow is csv.Csv

pub type BadDates = no_days | repeated(Date) | gap_after(Date)

pub BadDates is Shown {
  fn text(self) -> LogLine {
    match self {
      :no_days => "it has no days of sales"
      :repeated(date) => system.unquoted_line("{date} has more than one row")
      :gap_after(date) => system.unquoted_line("the day after {date} has no row")
    }
  }
}

fn read_rows(text: Str) -> List<SalesRow> {
  csv.decode<SalesRow>(text, ',', csv.RecordOptions { trim_cells: true })
}

pub fn read_sales(text: Str) -> History {
  claim if succeeds { read_rows(text) returns rows and is_history_of(result, rows) }

  history_from(read_rows(text))
}

spec fn is_day_of(day: Day, row: SalesRow) -> Bool {
  day.date == row.date
    and day.sold == row.sold
    and (day.demand is :recorded) == (row.shelf_empty is :no)
}

// No row is dropped, changed or made up.
spec fn is_history_of(past: History, rows: [SalesRow]) -> Bool {
  past.days.size == rows.size
    and (every row in rows {
      any day in past.days { is_day_of(day, row) }
    })
    and every day in past.days {
      any row in rows { is_day_of(day, row) }
    }
}

// A missing day is refused, since it could be a closed shop, an empty shelf or lost data.
fn history_from(rows: [SalesRow]) -> History {
  claim if succeeds { not result.days.is_empty() and is_history_of(result, rows) }

  // Rows are only refused for a fault that they have.
  claim if fails BadDates(problem) {
    match problem {
      :no_days => rows.is_empty()
      :repeated(date) => rows.count(row => row.date == date) > 1
      :gap_after(date) => (any row in rows { row.date == date })
        and (any row in rows { time.days_between(date, row.date) > 1 })
        and every row in rows { time.days_between(date, row.date) != 1 }
    }
  }

  if rows.is_empty() { fail BadDates.no_days }

  in_order = rows.sorted_by(row => row.date.day_number())
  var past = History.new()
  for at, row in in_order {
    invariant past.days.size == at
    invariant every i in 0..at { is_day_of(past.days[i], in_order[i]) }

    if past.days.last() is some(previous) {
      proof time.epoch_day_round_trip(previous.date)
      proof time.epoch_day_round_trip(row.date)
      if previous.date == row.date { fail BadDates.repeated(row.date) }
      if time.days_between(previous.date, row.date) > 1 { fail BadDates.gap_after(previous.date) }
    }

    past.add(row.date, row.sold, row.shelf_empty is :yes)
  }

  past
}

spec fn agree_before(a: [SalesRow], b: [SalesRow], today: Date) -> Bool {
  (every row in a {
    if time.days_between(row.date, today) > 0 { b.has(row) }
  })
    and every row in b {
      if time.days_between(row.date, today) > 0 { a.has(row) }
    }
}

// No hindsight, from the sales rows to the orders: if two files have the same rows before some
// date, in any order, then the same is ordered on that date, whatever their other rows say.
pub proof fn orders_ignore_later_rows(
  a_rows: [SalesRow],
  a_past: History,
  a: Replay,
  b_rows: [SalesRow],
  b_past: History,
  b: Replay,
  i: Size,
  j: Size,
) {
  // This is what `read_sales` and `Replay.new` claim.
  require is_history_of(a_past, a_rows) and a.is_of(a_past)
  require is_history_of(b_past, b_rows) and b.is_of(b_past)

  require a.shelf == b.shelf and identical(a.settings, b.settings)
  require i < a.entries.size and j < b.entries.size
  require a.entries[i].day.date == b.entries[j].day.date
  require agree_before(a_rows, b_rows, a.entries[i].day.date)

  claim a.entries[i].ordered == b.entries[j].ordered

  // Each earlier day is in both files, so they start on the same date and match day for day.
  if i > 0 { day_is_shared(a_rows, a_past, b_rows, b_past, 0, i) }
  if j > 0 { day_is_shared(b_rows, b_past, a_rows, a_past, 0, j) }
  prove i == j
  prove every k in 0..i { a_past.days[k].has_same_record(b_past.days[k]) } by {
    day_is_shared(a_rows, a_past, b_rows, b_past, k, i)
  }

  history.estimates_ignore_the_future(a_past, b_past, i)
  replay.orders_ignore_the_future(a, b, i)
}

proof fn day_is_shared(
  a_rows: [SalesRow],
  a: History,
  b_rows: [SalesRow],
  b: History,
  earlier: Size,
  today: Size,
) {
  require is_history_of(a, a_rows) and is_history_of(b, b_rows)
  require earlier < today < a.days.size and agree_before(a_rows, b_rows, a.days[today].date)

  claim any day in b.days { day.has_same_record(a.days[earlier]) }

  prove any row in a_rows { is_day_of(a.days[earlier], row) }
  prove any row in b_rows { is_day_of(a.days[earlier], row) }
}
