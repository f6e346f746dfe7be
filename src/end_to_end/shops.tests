// The products and the sales files that the end-to-end tests open.
import time { Date }
import ../ordering { Number }
import ../samples { Sales }

pub const yogurt_json: Str = embed "../../sample/yogurt.json"
pub const yogurt_csv: Str = embed "../../sample/yogurt.csv"

// It comes at once, in single units, and never spoils.
pub const tea_json = `{"name": "Tea", "opening_stock": 10, "settings": {`
  + `"reorder_level": 10, "target_stock": 20, "case_size": 1, "delivery_delay": 0, `
  + `"ordering_days": ["mon", "tue", "wed", "thu", "fri", "sat", "sun"]}}`

// Its old target is low, so a target that's typed in the form sets the limit.
pub const rice_json = `{"name": "Rice", "opening_stock": 60, "minimum_order": 48, "settings": {`
  + `"reorder_level": 24, "target_stock": 36, "case_size": 12, "delivery_delay": 2, `
  + `"ordering_days": ["mon", "thu"]}}`

// The sample's product with one number changed. To change two, pass the result as `product`.
pub fn yogurt_with(setting: Str, was: Int, now: Int, product: Str = yogurt_json) -> Text {
  expect product.contains("\"{setting}\": {was}")
  product.replace("\"{setting}\": {was}", "\"{setting}\": {now}")
}

// The sample's sales, with a last period that sells this many each day and is never empty.
pub fn yogurt_ending_in(sold: Number) -> Text {
  lines = yogurt_csv.lines()
  ending = lines.last_items(28).map(line => "{line.cut(',').0},{sold},no\n").join("")
  lines[..lines.size - 28].join("\n") + "\n" + ending
}

// The sample's sales start on this Monday.
const sample_start = Date { year: 2026, month: 9, day: 7 }

pub fn csv_of(sales: [Sales], first_day: Date = sample_start) -> Text {
  var file = "date,sold,shelf_empty\n"
  for day, entry in sales {
    date = first_day.plus_days(day) else panic("the tests stay in the calendar")
    file.add(match entry {
      :stocked(sold) => "{date},{sold},no\n"
      :empty(sold) => "{date},{sold},yes\n"
    })
  }

  file
}
