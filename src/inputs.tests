import random
import ./ordering { Weekday }
import ./samples { Sales, Shop, history_of, milk_csv, milk_json, with_minimum }

fn sales_problem(rows: Str) -> Text {
  _ = read_sales("date,sold,shelf_empty\n{rows}") catch e { return "{e}" }
  ""
}

fn product_problem(original: Str, replacement: Str) -> Text {
  _ = read_product(milk_json.replace(original, replacement)) catch e { return "{e}" }
  ""
}

test "a product is read" {
  milk = read_product(milk_json)
  expect milk.name == "Milk 1 L" and milk.shelf() == Shelf { opening_stock: 12, life: 4 }
  expect milk.settings.ordering_days == Set.of([Weekday.mon, :wed, :fri])
  expect read_product(milk_json.replace(`"shelf_life_days": 4,`, "")).shelf().life is none
}

test "a minimum order is read, and is 0 if it's left out" {
  minimum = each(0, 48, 999_999_999)
  expect read_product(with_minimum(milk_json, "{minimum}")).shelf().minimum_order == minimum
  expect read_product(milk_json).shelf().minimum_order == 0
}

test "a product that can't be replayed is refused" {
  expect product_problem(`"case_size": 6`, `"case_size": 0`).contains("case_size")
  expect product_problem(`"reorder_level": 4`, `"reorder_level": 21`).contains("above the target")
  expect product_problem("shelf_life_days", "shelf_life").contains("shelf_life")
  expect product_problem("wed", "someday").contains("ordering_days")
  expect product_problem("Milk 1 L", each(" ", `a\nb`, `\u001b[2J`)).contains("one line of text")
}

test "empty days are estimated as the sales are read" {
  expect read_sales(milk_csv).days.map(day => day.estimated()) == [0, 0, 3, 0, 0, 0, 0, 5, 0]
}

test "rows and columns can be in any order, as a spreadsheet saves them" {
  text = "\u{feff}sold,note,shelf_empty,date\r\n1,late van, yes,2026-01-06\r\n5,,no,2026-01-05\r\n"
  expect read_sales(text).days == history_of([:stocked(5), :empty(1)]).days
}

test "each day needs exactly one row" {
  expect sales_problem("") == "it has no days of sales"
  expect sales_problem("2026-01-05,1,no\n2026-01-05,2,no") == "2026-01-05 has more than one row"
  expect sales_problem("2026-01-05,1,no\n2026-01-07,2,no") == "the day after 2026-01-05 has no row"
}

test "a bad cell is reported with its line" {
  row = each("2026-02-30,1,no", "2026-01-05,-1,no", "2026-01-05,1000000000,no", "2026-01-05,1,")
  expect sales_problem(row).contains("line 2")
}

test "days are counted across the end of a month or a year, and a leap day" {
  expect sales_problem("2027-01-01,1,no\n2026-12-31,2,no") == ""
  expect sales_problem("2027-02-28,1,no\n2027-03-01,2,no") == ""
  expect sales_problem("2028-02-28,1,no\n2028-03-01,2,no") == "the day after 2028-02-28 has no row"
}

test "a history that's written out in any order reads back the same" (shop: Shop, seed: u32) {
  past = history_of([Sales.empty(1)] + shop.sales())
  var rows = past.days.map(day => {
    "{day.date},{day.sold},{if day.was_empty() { "yes" } else { "no" }}"
  })

  var rng = random.new(seed)
  rng.shuffle(edit rows)
  expect read_sales("date,sold,shelf_empty\n{rows.join("\n")}").days == past.days
}
