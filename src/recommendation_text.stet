// A recommendation, worded once for both the screen and the saved change.
import ./comparison { Measure, count_figure, share_figure }
import ./ordering { Number }
import ./pair_search { Pair }
import ./periods { Period }
import ./recommendation { Recommendation, Results, trial_days }

pub table Side | heading: Str {
  before       | "Old"
  after        | "Recommended"
}

pub fn Side.results(self, recommended: Recommendation) -> read Results {
  match self {
    :before => recommended.before
    :after => recommended.after
  }
}

pub table Row   | title: Str {
  served        | Measure.served.title
  worst_period  | "Worst period"
  missed        | Measure.missed.title
  average_stock | Measure.average_stock.title
  spoilage      | Measure.spoilage.title
  orders        | "Orders placed"
}

pub fn Row.figure(self, results: Results) -> Text {
  totals = results.totals
  match self {
    :served => Measure.served.figure(totals)
    :worst_period => share_in(results.worst_period(), results)
    :missed => Measure.missed.figure(totals)
    :average_stock => Measure.average_stock.figure(totals)
    :spoilage => Measure.spoilage.figure(totals)
    :orders => count_figure(totals.orders, totals.sold_estimated_demand())
  }
}

// A period's share is marked even if the empty day was in another period.
pub fn share_in(period: Period, results: Results) -> Text {
  share_figure(period.served_tenths(), results.totals.some_day_was_empty())
}

fn named(pair: Pair) -> Text { "level {pair.level} and target {pair.target}" }

// The caller writes the percentage, since the dialog puts arrows around it.
pub fn goal_line(percentage: Str) -> Text {
  "Goal: serve at least {percentage} of demand in every period"
}

pub fn limit_line(limit: Number) -> Text { "Limit: a target of {limit}" }

pub fn pair_line(recommended: Recommendation) -> Text { "Recommended: {named(recommended.pair)}" }

pub fn verdict(recommended: Recommendation) -> Str {
  if recommended.meets_goal() {
    "This pair meets the goal in every period."
  } else {
    "No pair up to the limit meets the goal in every period.\nThis is the closest."
  }
}

pub fn trial_note(recommended: Recommendation) -> Text {
  trial = recommended.trial else return "A trial needs {trial_days} days of sales."
  unseen = trial.results.last_period()
  outcome = if unseen.meets(recommended.question.goal) { "met" } else { "fell short of" }
  """
    Trial: the same rules, on the history without its last period,
    chose {named(trial.pair)}.
    In that period it served {share_in(unseen, trial.results)}, and {outcome} the goal.
    """
}
