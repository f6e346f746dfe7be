import ./samples { Sales, Shop, daily_settings, history_of, steady }

fn ledger(shelf: Shelf, settings: Settings, sales: [Sales]) -> List<Entry> {
  Replay.new(shelf, settings, history_of(sales)).entries
}

test "a week worked out by hand" {
  week = ledger(Shelf { opening_stock: 12, life: none }, daily_settings(), steady(7, 5))
  expect week.map(entry => entry.ordered) == [0, 18, 0, 0, 0, 12, 0]
  expect week.map(entry => entry.delivered) == [0, 0, 0, 18, 0, 0, 0]
  expect week.map(entry => entry.missed) == [0, 0, 3, 0, 0, 0, 2]
  expect week.map(entry => entry.closing) == [7, 2, 0, 13, 8, 3, 0]
}

test "with no delay, an order is on the shelf the same day" {
  at_once = Settings { ..daily_settings(), delivery_delay: 0 }
  first = ledger(Shelf { opening_stock: 0, life: none }, at_once, steady(1, 5))[0]
  expect first.delivered == 24 and first.missed == 0
}

test "stock spoils at the end of its last day, and newer stock is kept" {
  days = ledger(Shelf { opening_stock: 10, life: 3 }, daily_settings(), steady(5, 1))
  expect days.map(entry => entry.spoiled) == [0, 0, 7, 0, 10]
  expect days.map(entry => entry.closing) == [9, 8, 12, 11, 0]
}

test "estimated demand draws on the stock too" {
  days = ledger(Shelf { opening_stock: 50, life: none }, daily_settings(), [:stocked(8), :empty(3)])
  expect days[1].sold == 8 and days[1].closing == 34
}

test "a raised order counts in full while it's on its way, and a larger one isn't raised" {
  shelf = Shelf { opening_stock: 10, life: none, minimum_order: 20 }
  top_up = Settings { ..daily_settings(), target_stock: 10, case_size: 5 }
  days = ledger(shelf, top_up, steady(8, 4))
  expect days.map(entry => entry.ordered) == [0, 20, 0, 0, 0, 0, 20, 0]
  expect days.map(entry => entry.closing) == [6, 2, 0, 16, 12, 8, 4, 0]

  roomy = ledger(shelf, Settings { ..top_up, target_stock: 40 }, steady(8, 4))
  expect roomy.map(entry => entry.ordered) == [30, 0, 0, 0, 0, 0, 0, 0]
}

test "matches a model that follows each unit and each order" (shop: Shop) {
  (shelf, settings) = (shop.shelf(), shop.settings())
  var arrivals = List.filled(shelf.opening_stock, 0)  // the day that each unit on the shelf came
  var due = List<Int>()                               // the day that each unit on order will come
  for today, entry in Replay.new(shelf, settings, shop.past()).entries {
    var ordered = 0
    is_day_off = shop.days_off.any(weekday => Int(weekday) == today % 7)
    if not is_day_off and arrivals.size + due.size <= settings.reorder_level {
      while arrivals.size + due.size < settings.target_stock {
        due.grow_by(settings.case_size, today + settings.delivery_delay)
        ordered += settings.case_size
      }
    }

    while 0 < ordered < shelf.minimum_order {
      due.grow_by(settings.case_size, today + settings.delivery_delay)
      ordered += settings.case_size
    }

    delivery = due.filter(day => day == today)
    arrivals.extend(delivery)
    due.retain(day => day != today)

    var missed = 0
    for _ in 0..entry.day.sold + entry.day.estimated() {
      if arrivals.is_empty() { missed += 1 } else { arrivals.remove(0) }
    }

    unsold = arrivals.size
    if shelf.life is some(life) { arrivals.retain(day => today + 1 < day + life) }
    expect (entry.ordered, entry.delivered, entry.missed) == (ordered, delivery.size, missed)
    expect (entry.spoiled, entry.closing) == (unsold - arrivals.size, arrivals.size)
  }
}

// This starts from the sales and not from the demand, so it covers the estimates too.
test "later sales never change an earlier order" (shop: Shop, other: Shop) {
  known = shop.sales()
  quiet = ledger(shop.shelf(), shop.settings(), known + [:empty(0)])
  busy = ledger(shop.shelf(), shop.settings(), known + [:stocked(500)] + other.sales())
  expect busy[..quiet.size].map(entry => entry.ordered) == quiet.map(entry => entry.ordered)
}
