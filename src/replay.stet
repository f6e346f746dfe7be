// Plays past demand against a set of settings, and keeps a ledger of the stock.
//
// Each day runs in this order: the order is placed, the delivery arrives, customers buy the oldest
// stock first, and whatever has reached the end of its shelf life is thrown out.
part shelf_life

import time
import ./history { Day, History }
import ./ordering { Number, Positive, Settings, weekday_of }

// The facts about a product that no setting changes.
pub data Shelf {
  opening_stock: Number,      // It counts as delivered on the first day.
  life: Positive?,            // The days on which a unit can be sold, including the day it arrives.
  minimum_order: Number = 0,  // The supplier sends no fewer units than this.
}

// One day of the ledger.
pub data Entry {
  day: Day,
  opening: Size,
  on_order: Size,  // before this day's order and delivery
  ordered: Size,
  delivered: Size,
  delivered_so_far: Size,
  sold: Size,
  missed: Size,
  spoiled: Size,
  closing: Size,
}

pub type Replay {
  pub readonly shelf: Shelf,
  pub readonly settings: Settings,
  pub readonly entries: List<Entry> = [],
}
  // There's one entry for each date, so delays and shelf lives can be counted in entries.
  claim every i, entry in @entries { time.days_between(@entries[0].day.date, entry.day.date) == i }

  // Each entry follows from the ones before it and its own day.
  claim every i, entry in @entries {
    entry == next_entry(@shelf, @settings, @entries[..i], entry.day)
  }

  // Stock balances on each day, from one day to the next, and over the whole replay.
  claim every entry in @entries {
    entry.opening + entry.delivered == entry.sold + entry.spoiled + entry.closing
  }
  claim every i, entry in @entries {
    entry.opening == if i == 0 { @shelf.opening_stock } else { @entries[i - 1].closing }
  }
  claim @shelf.opening_stock + @entries.sum(entry => entry.delivered)
    == @entries.sum(entry => entry.sold)
      + @entries.sum(entry => entry.spoiled)
      + (@entries.last()?.closing else @shelf.opening_stock)

  // All demand is either served or missed, and none is missed while there's stock.
  claim every entry in @entries {
    entry.sold + entry.missed == entry.day.sold + entry.day.estimated()
      and (entry.missed == 0 or entry.sold == entry.opening + entry.delivered)
  }

  // Each order follows from that morning's stock, and arrives whole after the delay.
  claim every entry in @entries {
    entry.ordered == @settings.order_size(
      weekday_of(entry.day.date),
      entry.opening,
      entry.on_order,
      @shelf.minimum_order,
    )
  }
  claim every i, entry in @entries {
    entry.delivered
      == if i < @settings.delivery_delay {
        0
      } else {
        @entries[i - @settings.delivery_delay].ordered
      }
  }

  // The stock on order is all that has been ordered and hasn't arrived.
  claim every i, entry in @entries {
    entry.on_order
      == @entries[..i].sum(earlier => earlier.ordered)
        - @entries[..i].sum(earlier => earlier.delivered)
  }

  // Unsold stock is kept overnight as far as the deliveries that are still good account for it.
  // shelf_life.stet proves what that means for each unit.
  claim every i, entry in @entries {
    entry.delivered_so_far == @entries[..i + 1].sum(earlier => earlier.delivered)
  }
  claim every i, entry in @entries {
    if @shelf.life is some(life) and life <= i + 1 {
      entry.closing == min(
        entry.closing + entry.spoiled,
        entry.delivered_so_far - @entries[i + 1 - life].delivered_so_far,
      )
    } else {
      entry.spoiled == 0
    }
  }

  // The supplier never has to split a case, or to turn down an order that's too small.
  claim every entry in @entries { entry.ordered % @settings.case_size == 0 }
  claim every entry in @entries { entry.ordered == 0 or entry.ordered >= @shelf.minimum_order }

  // Orders never pile up a case beyond the target, unless the supplier would send no less.
  claim every entry in @entries {
    entry.ordered == 0
      or entry.opening + entry.on_order + entry.ordered
        < @settings.target_stock + @settings.case_size
      or entry.ordered < @shelf.minimum_order + @settings.case_size
  }

  // Even then, nothing more is ordered until the stock is back below the target.
  claim every entry in @entries {
    entry.ordered == 0 or entry.opening + entry.on_order < @settings.target_stock
  }

pub spec fn Replay.is_of(self, past: History) -> Bool {
  @entries.size == past.days.size and every i, day in past.days { @entries[i].day == day }
}

pub fn Replay.new(shelf: Shelf, settings: Settings, past: History) -> Replay {
  claim result.shelf == shelf and identical(result.settings, settings)
  claim result.is_of(past)

  var replay = Replay { shelf, settings }
  for day in past.days { replay.add(day) }
  replay
}

fn Replay.add(edit self, day: Day) {
  proved require if @entries.last() is some(last) {
    time.days_between(last.day.date, day.date) == 1
  }

  claim @entries == old @entries + [next_entry(@shelf, @settings, old @entries, day)]

  @entries.push(next_entry(@shelf, @settings, @entries, day))
}

fn next_entry(shelf: Shelf, settings: Settings, earlier: [Entry], day: Day) -> Entry {
  yesterday = earlier.last()
  opening = yesterday?.closing else shelf.opening_stock
  on_order = if yesterday is some(last) { last.on_order + last.ordered - last.delivered } else { 0 }
  ordered = settings.order_size(weekday_of(day.date), opening, on_order, shelf.minimum_order)

  delay = settings.delivery_delay
  delivered = if delay == 0 { ordered } else { earlier.get(earlier.size - delay)?.ordered else 0 }
  delivered_so_far = (yesterday?.delivered_so_far else 0) + delivered

  demand = day.sold + day.estimated()
  sold = min(demand, opening + delivered)
  unsold = opening + delivered - sold
  spoiled = expired(shelf, earlier, delivered_so_far, unsold)
  Entry {
    day,
    opening,
    on_order,
    ordered,
    delivered,
    delivered_so_far,
    sold,
    missed: demand - sold,
    spoiled,
    closing: unsold - spoiled,
  }
}

// The oldest stock sells first, so the unsold units are the latest to have arrived. They expire
// tonight unless they're among those that came after the delivery whose last day this is.
fn expired(shelf: Shelf, earlier: [Entry], delivered_so_far: Size, unsold: Size) -> Size {
  life = shelf.life else return 0
  if life == 1 { return unsold }

  expiring = earlier.get(earlier.size + 1 - life) else return 0
  still_good = delivered_so_far - expiring.delivered_so_far
  max(unsold - still_good, 0)
}

// An order arrives whole on the date that its delay gives.
pub proof fn orders_arrive_on_time(run: Replay, placed: Entry, later: Entry) {
  require run.entries.has(placed) and run.entries.has(later)
  require time.days_between(placed.day.date, later.day.date) == run.settings.delivery_delay

  claim later.delivered == placed.ordered
}

// No hindsight: if two histories agree before some day, then so do their ledgers, and so does the
// order on that day, whatever sells on it or afterwards.
pub proof fn orders_ignore_the_future(a: Replay, b: Replay, today: Size) {
  require a.shelf == b.shelf and identical(a.settings, b.settings)
  require today < a.entries.size and today < b.entries.size
  require every i in 0..today { a.entries[i].day == b.entries[i].day }
  require a.entries[today].day.date == b.entries[today].day.date

  claim a.entries[..today] == b.entries[..today]
  claim a.entries[today].ordered == b.entries[today].ordered

  if today > 0 { orders_ignore_the_future(a, b, today - 1) }
}
