// Finds a period that no level or target could save, since too many of its sales are missed before
// anything can be delivered.
import ./goal { Goal }
import ./ordering { weekday_of }
import ./periods { periods_of }
import ./replay { Entry, Replay }

// Both figures include estimates.
pub data LostPeriod { missed_before_delivery: Int, demand: Int }

spec fn can_order(run: Replay, day: Int) -> Bool {
  run.settings.ordering_days.has(weekday_of(run.entries[day].day.date))
}

// With no ordering day in the history, this is all of its days.
fn days_before_delivery(run: Replay) -> Size {
  claim result <= run.entries.size
  claim every day in 0..run.entries.size {
    (day < result)
      == every earlier in 0..=day - run.settings.delivery_delay { not can_order(run, earlier) }
  }

  first_order =
    run.entries.find_where(entry => run.settings.ordering_days.has(weekday_of(entry.day.date)))
  min((first_order else run.entries.size) + run.settings.delivery_delay, run.entries.size)
}

// The days as they'd be if no sale were missed from the first possible delivery on.
fn days_at_best(run: Replay) -> List<Entry> {
  early = days_before_delivery(run)
  List.filled_by(run.entries.size, day => {
    entry = run.entries[day]
    if day < early {
      entry
    } else {
      Entry { ..entry, sold: entry.sold + entry.missed, missed: 0 }
    }
  })
}

// Returns the first period that fails even at best, when it misses only those early sales.
pub fn lost_period(run: Replay, goal: Goal) -> LostPeriod? {
  at_best = try periods_of(days_at_best(run)).first_where(period => not period.meets(goal))
  LostPeriod { missed_before_delivery: at_best.demand - at_best.sold, demand: at_best.demand }
}

// Whether two replays differ in nothing that bears on the days before the first delivery.
spec fn start_alike(a: Replay, b: Replay) -> Bool {
  a.shelf == b.shelf
    and a.settings.delivery_delay == b.settings.delivery_delay
    and a.settings.ordering_days == b.settings.ordering_days
    and a.entries.size == b.entries.size
    and every i, entry in a.entries { entry.day == b.entries[i].day }
}

// If a period is lost, then the goal is missed under any other level and target, however high.
pub proof fn nothing_saves_a_lost_period(run: Replay, other: Replay, goal: Goal) {
  require start_alike(run, other) and not run.entries.is_empty()

  claim if lost_period(run, goal) returns lost
      and lost is not none
      and periods_of(other.entries) returns periods {
    any period in periods { period.sold * 100 < period.demand * goal }
  }

  if days_at_best(run) returns best
      and periods_of(best) returns at_best
      and periods_of(other.entries) returns periods {
    early_days_are_alike(run, other, days_before_delivery(run))
    prove sells_no_more(other.entries, best)
    prove every i in 0..periods.size {
      periods[i].demand == at_best[i].demand and periods[i].sold <= at_best[i].sold
    } by {
      spec end = best.size - 28 * (periods.size - 1 - i)
      spec first = if i == 0 { 0 } else { end - 28 }
      sums_to_no_more(other.entries[first..end], best[first..end])
    }
  }
}

// Until something can be delivered, the level and the target make no difference to the shelf.
proof fn early_days_are_alike(a: Replay, b: Replay, days: Size) {
  require start_alike(a, b) and days <= days_before_delivery(a)

  claim every i in 0..days {
    a.entries[i].sold == b.entries[i].sold
      and a.entries[i].closing == b.entries[i].closing
      and a.entries[i].delivered_so_far == 0
      and b.entries[i].delivered_so_far == 0
  }

  if days > 0 {
    early_days_are_alike(a, b, days - 1)
    spec ordered_on = days - 1 - a.settings.delivery_delay
    prove if ordered_on >= 0 {
      not can_order(a, ordered_on) and not can_order(b, ordered_on)
    }

    prove a.entries[days - 1].delivered == 0 and b.entries[days - 1].delivered == 0
    prove a.entries[days - 1].opening == b.entries[days - 1].opening
  }
}

spec fn sells_no_more(days: [Entry], best: [Entry]) -> Bool {
  days.size == best.size and every i, day in days {
    day.sold <= best[i].sold and day.sold + day.missed == best[i].sold + best[i].missed
  }
}

proof fn sums_to_no_more(days: [Entry], best: [Entry]) {
  require sells_no_more(days, best)

  claim days.sum(day => day.sold) <= best.sum(day => day.sold)
  claim days.sum(day => day.sold + day.missed) == best.sum(day => day.sold + day.missed)

  if days.size > 0 {
    sums_to_no_more(days[..days.size - 1], best[..days.size - 1])
  }
}
