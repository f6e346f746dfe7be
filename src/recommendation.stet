// Recommends a level and a target, and tries the same rules on days that they haven't seen.
import ./first_delivery { LostPeriod }
import ./history
import ./ordering { Settings }
import ./pair_search { Pair, PairSearch, PairQuestion }
import ./periods { Period, period_days, periods_of }
import ./replay { Replay }
import ./totals { Totals }

// A trial needs a period to choose on, and another to be tried on.
pub const trial_days = 2 * period_days

// The two searches that make a recommendation once they're done. The trial's is never given the
// last period.
pub type PendingRecommendation { pub readonly choice: PairSearch, pub readonly trial: PairSearch? }
  claim identical(@trial?.question, trial_question(@choice.question))

// The same question, of the history without its last period.
fn trial_question(question: PairQuestion) -> PairQuestion? {
  spec known = question.past.days
  claim (result is none) == (known.size < 56)
  claim if result is some(earlier) {
    earlier.past.days == known[..known.size - 28]
      and identical(PairQuestion { ..earlier, past: question.past }, question)
  }

  days = question.past.days.size
  if days < trial_days { return none }
  PairQuestion { ..question, past: Frozen.of(question.past.first_days(days - period_days)) }
}

pub fn PendingRecommendation.new(question: PairQuestion) -> PendingRecommendation {
  claim identical(result.choice.question, question)

  PendingRecommendation {
    choice: PairSearch(question),
    trial: trial_question(question).map(earlier => PairSearch(earlier)),
  }
}

pub fn PendingRecommendation.is_done(self) -> Bool {
  @choice.is_done() and (@trial?.is_done() else true)
}

// Each search replays about this many days. The trial's history is shorter, so it's never behind.
pub fn PendingRecommendation.advance(edit self, days: Size) {
  claim identical(@choice.question, old @choice.question)

  @choice.advance(days)
  if edit @trial is some(trial) { trial.advance(days) }
}

// What one replay of the whole history came to.
pub type Results { pub readonly totals: Totals, pub readonly periods: List<Period> }

pub spec fn Results.are_of(self, run: Replay) -> Bool {
  @totals == Totals(run) and @periods == periods_of(run.entries)
}

fn Results.new(run: Replay) -> Results {
  claim result.are_of(run)

  Results { totals: Totals(run), periods: periods_of(run.entries) }
}

pub fn Results.worst_period(self) -> Period {
  claim @periods.has(result)
  claim every period in @periods { result.served_tenths() <= period.served_tenths() }

  @periods.min_by(period => period.served_tenths()) else panic("a history has a period")
}

pub fn Results.last_period(self) -> Period { @periods[@periods.size - 1] }

pub data Trial { pair: Pair, results: Results }

pub type Recommendation {
  pub readonly question: PairQuestion,
  pub readonly pair: Pair,
  pub readonly before: Results,
  pub readonly after: Results,
  pub readonly trial: Trial?,
  pub readonly lost_period: LostPeriod?,  // It fails before anything can be delivered.
}
  claim @question.is_best(@pair) and @after.are_of(@question.replay_with(@pair))
  claim @lost_period == first_delivery.lost_period(@question.replay_with(@pair), @question.goal)

  // The trial's pair is chosen without the last period, and then replayed on the whole history.
  claim (@trial is none) == (@question.past.days.size < 56)
  claim if @trial is some(trial) {
    trial_question(@question) is some(earlier)
      and earlier.is_best(trial.pair)
      and trial.results.are_of(@question.replay_with(trial.pair))
  }

// `before` is the replay of the old settings.
pub fn Recommendation.new(pending: PendingRecommendation, before: Replay) -> Recommendation {
  require pending.is_done()

  claim identical(result.question, pending.choice.question) and result.before.are_of(before)

  question = pending.choice.question
  run = question.replay_with(pending.choice.best)
  Recommendation {
    question,
    pair: pending.choice.best,
    before: Results(before),
    after: Results(run),
    trial: pending.trial.map(search => {
      Trial { pair: search.best, results: Results(question.replay_with(search.best)) }
    }),
    lost_period: first_delivery.lost_period(run, question.goal),
  }
}

// All five settings that accepting it leaves in the form.
pub fn Recommendation.settings(self) -> Settings { @question.settings_with(@pair) }

pub fn Recommendation.meets_goal(self) -> Bool {
  claim result == @question.is_met_by(@pair)

  // It only settles for the closest when no pair at all meets the goal.
  claim every other: Pair {
    if other.target <= @question.limit and @question.is_met_by(other) { result }
  } by {
    pair_search.best_meets_goal_if_any_does(@question, @pair, other)
  }

  @after.periods.all(period => period.meets(@question.goal))
}

// When a period is lost, no pair at all meets the goal, so a higher limit can't help.
pub proof fn no_limit_saves_a_lost_period(recommended: Recommendation, other: Pair) {
  require recommended.lost_period is not none

  claim not recommended.question.is_met_by(other)

  question = recommended.question
  if question.replay_with(other) returns run {
    first_delivery.nothing_saves_a_lost_period(
      question.replay_with(recommended.pair),
      run,
      question.goal,
    )
  }
}

// If two histories have the same records before their last period, then the trial chooses the same
// pair for both, whatever was sold in that period and whenever its shelf was empty. The forms may
// have different levels and targets, as they do once each has had its own recommendation accepted.
pub proof fn trial_ignores_the_last_period(a: Recommendation, b: Recommendation) {
  require identical(
    PairQuestion { ..a.question, past: b.question.past, settings: b.question.settings },
    b.question,
  )
  require identical(a.question.settings_with(a.pair), b.question.settings_with(a.pair))
  require a.question.past.days.size == b.question.past.days.size
  require every i in 0..a.question.past.days.size - 28 {
    a.question.past.days[i].has_same_record(b.question.past.days[i])
  }

  claim a.trial?.pair == b.trial?.pair

  if a.trial is some(a_trial)
      and b.trial is some(b_trial)
      and trial_question(a.question) is some(earlier) {
    history.estimates_ignore_the_future(a.question.past, b.question.past, earlier.past.days.size)
    pair_search.only_one_is_best(earlier, a_trial.pair, b_trial.pair)
  }
}
