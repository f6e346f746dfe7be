// Where the evidence could mislead, worded once for both the dialogs and the saved change.
import ./comparison { count_figure }
import ./recommendation { Recommendation }
import ./totals { Totals }

// `totals` are those of the settings that are offered or saved.
pub fn of_replay(totals: Totals) -> List<Text> {
  var sentences = List<Text>()
  if totals.days_with_nothing_added > 0 {
    days = totals.days_with_nothing_added.with_noun("empty day", "empty days")
    sentences.push("{days} had nothing added, so more sales may have been missed.")
  }

  if totals.orders == 0 {
    sentences.push("The proposed settings place no order, so this history doesn't test them.")
  }

  sentences
}

pub fn of_recommendation(recommended: Recommendation) -> List<Text> {
  totals = recommended.after.totals
  var sentences = of_replay(totals)
  if recommended.lost_period is some(lost) {
    missed = count_figure(lost.missed_before_delivery, totals.some_day_was_empty())
    demand = count_figure(lost.demand, totals.some_day_was_empty())
    sentences.push("""
      Sales missed before the first possible delivery already fail the goal
      ({missed} of a period's {demand}), so a higher limit won't help.
      """)
  }

  sentences
}
