// Compares the warnings, wherever they are given, with a plain model of when each is due.
import ./app { ask_for_recommendation }
import ./goal { Goal }
import ./ledger
import ./ordering { Weekday }
import ./replay { Replay }
import ./samples { Shop, date_of, history_of }
import ./screen { Screen }
import ./spacing { dialog_words, squeezed }
import ./workbench { Workbench }

// The places where settings are offered with their evidence.
type Offer = found | recommended | saved | saved_recommendation

// Returns the words of that offer, and the replay of its settings. The form's delay and ordering
// days come from `other`, so that the old settings can't stand in for the new. The delay can be
// longer than a period.
fn words_of(offer: Offer, shop: Shop, other: Shop, days: Size, goal: Goal) -> (Text, Replay) {
  bench = Workbench(shop.product(), history_of(shop.sales_over(days)))
  switched = Weekday.all.filter(day => shop.days_off.has(day) != other.days_off.has(day))
  switches = switched.map(day => "{Int(day) + 1}").join("")
  var screen = Screen(bench, "\t\t\t{other.delivery_delay.pow(2) / 3}\t{switches}")

  screen.state.change_goal(goal - screen.state.goal)
  if offer is :recommended | :saved_recommendation { ask_for_recommendation(edit screen.state) }
  if offer is :saved { screen.state.close_dialog() }
  screen.draw()
  var text = dialog_words(screen.text)

  screen.state.use_found_level()
  screen.state.accept_recommendation()
  if offer is :saved | :saved_recommendation {
    screen.state.save(date_of(0), proposal => {
      (results, rest) = proposal.document().cut_text("\nRecommendation\n")
      text = if offer is :saved { results } else { rest else "" }
      "file"
    })
  }

  after = screen.state.bench.after else panic("what's offered is valid")
  (squeezed(text), after.replay)
}

// Goes through the days, and returns the missed sales and the demand of the first period that's
// failed by what's missed before the first possible delivery.
fn missed_too_early(run: Replay, goal: Goal) -> (Int, Int)? {
  count = max(run.entries.size / 28, 1)
  var missed = List.filled(count, 0), demand = List.filled(count, 0), first_delivery: Int? = none
  for day, entry in run.entries {
    if first_delivery is none and run.settings.ordering_days.has(Weekday.all[day % 7]) {
      first_delivery = day + run.settings.delivery_delay
    }

    period = max(count - 1 - (run.entries.size - 1 - day) / 28, 0)
    demand[period] += entry.day.sold + entry.day.estimated()
    if day < (first_delivery else run.entries.size) { missed[period] += entry.missed }
  }

  failed =
    try List.filled_by(count, i => i).first_where(i => missed[i] * 100 > demand[i] * (100 - goal))
  (missed[failed], demand[failed])
}

test "each warning is given exactly when its condition holds" (
  offer: Offer,
  shop: Shop,
  other: Shop,
  days: u8,
  goal: Goal,
) {
  set_time_limit(120s)
  (words, run) = words_of(offer, shop, other, 1 + days % 90, goal)

  unestimated = run.entries.count(entry => ["~?", "~0"].has(ledger.estimate_cell(entry.day)))
  expect words.contains("nothing added") == (unestimated > 0)
  if unestimated > 0 {
    expect words.contains(
      " {unestimated.with_noun("empty day", "empty days")} had nothing added,"
        + " so more sales may have been missed."
    )
  }

  expect words.contains("place no order, so this history doesn't test them.")
    == run.entries.all(entry => entry.ordered == 0)

  is_recommended = offer is :recommended | :saved_recommendation
  early = if is_recommended { missed_too_early(run, goal) } else { none }
  expect words.contains("a higher limit won't help") == (early is not none)
  if early is some((missed, demand)) {
    mark = if run.entries.any(entry => entry.day.was_empty()) { "~" } else { "" }
    expect words.contains("already fail the goal ({mark}{missed} of a period's {mark}{demand})")
    expect words.contains("This is the closest.")
  }

  if offer is :found | :recommended {
    expect words.contains("Goal: serve") and words.contains("escape cancel")
  }
}
