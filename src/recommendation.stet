// Recommends a level and a target, and tries the same rules on days that they haven't seen.
import ./ordering { Settings }
import ./pair_search { Pair, PairSearch, Question }
import ./periods { Period, period_days, periods_of }
import ./replay { Replay }
import ./totals { Totals }

// A trial needs a period to choose on, and another to be tried on.
pub const trial_days = 2 * period_days

// The two searches behind a recommendation. The trial's is never given the last period.
pub type Inquiry { pub readonly choice: PairSearch, pub readonly trial: PairSearch? }

pub fn Inquiry.new(question: Question) -> Inquiry {
  days = question.past.days.size
  choice = PairSearch(question)
  if days < trial_days { return Inquiry { choice, trial: none } }

  earlier = Frozen.of(question.past.first_days(days - period_days))
  Inquiry { choice, trial: PairSearch(Question { ..question, past: earlier }) }
}

pub fn Inquiry.is_done(self) -> Bool { @choice.is_done() and (@trial?.is_done() else true) }

// Each search replays about this many days. The trial's history is shorter, so it's never behind.
pub fn Inquiry.advance(edit self, days: Size) {
  @choice.advance(days)
  if edit @trial is some(trial) { trial.advance(days) }
}

// What one replay of the whole history came to.
pub type Results {
  pub readonly totals: Totals,
  pub readonly periods: List<Period>,
  pub readonly orders: Size,
}

fn Results.new(run: Replay) -> Results {
  Results {
    totals: Totals(run),
    periods: periods_of(run.entries),
    orders: run.entries.count(entry => entry.ordered > 0),
  }
}

pub fn Results.worst_period(self) -> Period {
  @periods.min_by(period => period.served_tenths()) else panic("a history has a period")
}

pub fn Results.last_period(self) -> Period { @periods[@periods.size - 1] }

pub data Trial { pair: Pair, results: Results }

pub type Recommendation {
  pub readonly question: Question,
  pub readonly pair: Pair,
  pub readonly before: Results,
  pub readonly after: Results,
  pub readonly trial: Trial?,
}

// `before` is the replay of the old settings.
pub fn Recommendation.new(inquiry: Inquiry, before: Replay) -> Recommendation {
  require inquiry.is_done()

  question = inquiry.choice.question
  Recommendation {
    question,
    pair: inquiry.choice.best,
    before: Results(before),
    after: Results(question.replay_with(inquiry.choice.best)),
    trial: inquiry.trial.map(search => {
      Trial { pair: search.best, results: Results(question.replay_with(search.best)) }
    }),
  }
}

// All five settings that accepting it leaves in the form.
pub fn Recommendation.settings(self) -> Settings { @question.settings_with(@pair) }

pub fn Recommendation.meets_goal(self) -> Bool {
  @after.periods.all(period => period.meets(@question.goal))
}
