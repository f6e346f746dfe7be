// Values that several modules' tests start from.
import time { Date }
import ./change { Change }
import ./goal { Goal }
import ./history { History }
import ./inputs { Product }
import ./ordering { Number, Positive, Settings, Weekday }
import ./pair_search { PairQuestion }
import ./recommendation { PendingRecommendation, Recommendation }
import ./replay { Replay, Shelf }
import ./workbench { Workbench }

// One day's sales, on a shelf that stayed stocked or went empty.
pub type Sales = stocked(Number) | empty(Number)

// Day 0 is a Monday.
pub fn date_of(day: Int) -> Date {
  Date { year: 2026, month: 1, day: 5 }.plus_days(day) else panic("the tests stay in the calendar")
}

pub fn history_of(sales: [Sales]) -> History {
  var past = History.new()
  for day, entry in sales {
    match entry {
      :stocked(sold) => past.add(date_of(day), sold, false)
      :empty(sold) => past.add(date_of(day), sold, true)
    }
  }

  past
}

pub fn steady(days: Size, sold: Number) -> List<Sales> { List.filled(days, Sales.stocked(sold)) }

// Orders on any day, in cases of 6 that take two days to come.
pub fn daily_settings() -> Settings {
  Settings {
    reorder_level: 10,
    target_stock: 20,
    case_size: 6,
    delivery_delay: 2,
    ordering_days: Set.of(Weekday.all),
  }
}

// Generated numbers are kept close together, so that orders, shortages and expiry all meet.
pub type Few = Int where 0 <= it <= 12

pub data Shop {
  opening_stock: Few,
  spare_life: Few?,
  minimum_order: Few?,
  reorder_level: Few,
  above_level: Few,
  spare_case_size: Few,
  delivery_delay: Few,
  days_off: List<Weekday>,
  // The sales, and whether the shelf was empty. These repeat, to outlast delays and shelf lives.
  pattern: List<(Few, Bool)>,
}

pub fn Shop.shelf(self) -> Shelf {
  Shelf {
    opening_stock: @opening_stock,
    life: @spare_life.map(days => Positive(days + 1)),
    minimum_order: (@minimum_order else 0) * 3,
  }
}

pub fn Shop.settings(self) -> Settings {
  Settings {
    reorder_level: @reorder_level * 2,
    target_stock: (@reorder_level + @above_level) * 2,
    case_size: @spare_case_size + 1,
    delivery_delay: @delivery_delay,
    ordering_days: Set.of(Weekday.all.filter(day => not @days_off.has(day))),
  }
}

pub fn Shop.product(self) -> Product {
  Product {
    name: "Tea",
    opening_stock: @opening_stock,
    shelf_life_days: @shelf().life,
    minimum_order: @shelf().minimum_order,
    settings: @settings(),
  }
}

pub fn Shop.sales(self) -> List<Sales> {
  sales = @pattern.map(((sold, was_empty)) => if was_empty {
    Sales.empty(sold)
  } else {
    Sales.stocked(sold)
  })

  sales + sales + sales
}

// The same pattern, for as many days as it takes to fill several periods.
pub fn Shop.sales_over(self, days: Size) -> List<Sales> {
  sales = @sales() + [Sales.stocked(3)]
  List.filled_by(days, day => sales[day % sales.size])
}

pub fn Shop.past(self) -> History { history_of(@sales()) }

// The question's own settings stand for the old ones.
pub fn recommend(question: PairQuestion) -> Recommendation {
  var pending = PendingRecommendation(question)
  while not pending.is_done() { pending.advance(100) }
  Recommendation(pending, Replay(question.shelf, question.settings, question.past))
}

// Tea comes at once, in single units, and never spoils.
pub fn recommend_for_tea(sales: [Sales], goal: Goal) -> Recommendation {
  settings = Settings {
    reorder_level: 10,
    target_stock: 20,
    case_size: 1,
    delivery_delay: 0,
    ordering_days: Set.of(Weekday.all),
  }

  shelf = Shelf { opening_stock: 10, life: none }
  recommend(PairQuestion { shelf, settings, past: Frozen.of(history_of(sales)), goal, limit: 20 })
}

pub const milk_json =
  `{"name": "Milk 1 L", "opening_stock": 12, "shelf_life_days": 4, "settings": {`
    + `"reorder_level": 4, "target_stock": 20, "case_size": 6, "delivery_delay": 1, `
    + `"ordering_days": ["mon", "wed", "fri"]}}`

// The same product's JSON, with this as its minimum order.
pub fn with_minimum(product: Str, minimum: Str) -> Text {
  product.replace(`"settings"`, `"minimum_order": ` + minimum + `, "settings"`)
}

pub const milk_csv = """
  date,sold,shelf_empty
  2026-01-05,5,no
  2026-01-06,5,no
  2026-01-07,2,yes
  2026-01-08,4,no
  2026-01-09,3,no
  2026-01-10,3,no
  2026-01-11,2,no
  2026-01-12,0,yes
  2026-01-13,5,no
  """

pub fn milk_bench() -> Workbench {
  product = inputs.read_product(milk_json) catch _ { panic("the sample is valid") }
  past = inputs.read_sales(milk_csv) catch _ { panic("the sample is valid") }
  Workbench(product, past)
}

pub fn milk_selling(sales: [Sales]) -> Workbench {
  Workbench(milk_bench().product, history_of(sales))
}

pub fn milk_change(reorder_level: Number, reason: Str) -> Change {
  var bench = milk_bench()
  bench.apply(:set_level(reorder_level))
  after = bench.after else panic("the level is within the target")
  Change { product_name: bench.product.name, reason, date: date_of(9), before: bench.before, after }
}
