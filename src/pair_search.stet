// `r`'s search, for the reorder level and target that come closest to the goal in every period.
//
// Every pair is tried, since a higher level or target can do worse as well as better. The search
// runs in slices, so that the screen stays alive.
import ./goal { Goal }
import ./history { History }
import ./ordering { Number, Settings }
import ./periods { periods_of }
import ./replay { Replay, Shelf }

pub data Pair { level: Number, target: Number } where level <= target

// The search ignores the level and the target in these settings, and keeps the rest.
pub data PairQuestion {
  shelf: Shelf,
  settings: Settings,
  past: Frozen<History>,
  goal: Goal,
  limit: Number,  // the highest target to try
}

pub fn PairQuestion.settings_with(self, pair: Pair) -> Settings {
  Settings { ..@settings, reorder_level: pair.level, target_stock: pair.target }
}

pub fn PairQuestion.replay_with(self, pair: Pair) -> Replay {
  claim result.shelf == @shelf and result.is_of(@past)
  claim result.settings.reorder_level == pair.level and result.settings.target_stock == pair.target
  claim result.settings.case_size == @settings.case_size
    and result.settings.delivery_delay == @settings.delivery_delay
    and result.settings.ordering_days == @settings.ordering_days

  Replay(@shelf, @settings_with(pair), @past)
}

// The lower score is the better, and an earlier field outweighs all the later ones.
data Score {
  shortfall: Int,
  spoiled: Int,
  stock_days: Int,  // This ranks as the average stock does, with nothing lost to rounding.
  target: Number,
  level: Number,
}

Score is Ordered

fn PairQuestion.score(self, pair: Pair) -> Score {
  spec entries = @replay_with(pair).entries
  claim result.shortfall == periods_of(entries).sum(period => period.shortfall(@goal))
  claim (result.shortfall == 0) == @is_met_by(pair)
  claim result.spoiled == entries.sum(entry => entry.spoiled)
  claim result.stock_days == entries.sum(entry => entry.closing)
  claim result.target == pair.target and result.level == pair.level

  run = @replay_with(pair)
  Score {
    shortfall: periods_of(run.entries).sum(period => period.shortfall(@goal)),
    spoiled: run.entries.sum(entry => entry.spoiled),
    stock_days: run.entries.sum(entry => entry.closing),
    target: pair.target,
    level: pair.level,
  }
}

spec fn is_better(a: Score, b: Score) -> Bool {
  if a.shortfall != b.shortfall { return a.shortfall < b.shortfall }
  if a.spoiled != b.spoiled { return a.spoiled < b.spoiled }
  if a.stock_days != b.stock_days { return a.stock_days < b.stock_days }
  if a.target != b.target { return a.target < b.target }
  a.level < b.level
}

// No pair up to the limit is better than this one.
pub spec fn PairQuestion.is_best(self, best: Pair) -> Bool {
  best.target <= @limit and @score(best) returns _ and every pair: Pair {
    if pair.target <= @limit {
      @score(pair) returns _ and not is_better(@score(pair), @score(best))
    }
  }
}

// This pair meets the goal in every period.
pub spec fn PairQuestion.is_met_by(self, pair: Pair) -> Bool {
  @replay_with(pair) returns _
    and periods_of(@replay_with(pair).entries) returns _
    and every period in periods_of(@replay_with(pair).entries) {
      period.sold * 100 >= period.demand * @goal
    }
}

// The order never lets less waste outweigh the goal: if any pair meets it, then the best one does.
pub proof fn best_meets_goal_if_any_does(question: PairQuestion, best: Pair, other: Pair) {
  require question.is_best(best) and other.target <= question.limit and question.is_met_by(other)

  claim question.is_met_by(best)
}

pub proof fn only_one_is_best(question: PairQuestion, a: Pair, b: Pair) {
  require question.is_best(a) and question.is_best(b)

  claim a == b
}

spec fn is_no_later(pair: Pair, last: Pair) -> Bool {
  pair.target < last.target or (pair.target == last.target and pair.level <= last.level)
}

// Pairs are tried by target, and then by level.
pub type PairSearch {
  pub readonly question: PairQuestion,
  pub readonly best: Pair,
  best_score: Score,
  last_tried: Pair,
}
  claim @best.target <= @last_tried.target <= @question.limit
  claim @question.score(@best) returns _ and @best_score == @question.score(@best)
  claim every pair: Pair {
    if is_no_later(pair, @last_tried) {
      @question.score(pair) returns _ and not is_better(@question.score(pair), @best_score)
    }
  }

pub fn PairSearch.new(question: PairQuestion) -> PairSearch {
  claim identical(result.question, question)

  first = Pair { level: 0, target: 0 }
  PairSearch { question, best: first, best_score: question.score(first), last_tried: first }
}

pub fn PairSearch.is_done(self) -> Bool {
  claim if result { @question.is_best(@best) }

  @last_tried.level == @question.limit
}

fn pairs_up_to(last: Pair) -> Int { last.target * (last.target + 1) / 2 + last.level + 1 }

pub fn PairSearch.pairs_tried(self) -> Int { pairs_up_to(@last_tried) }

pub fn PairSearch.pair_count(self) -> Int {
  pairs_up_to(Pair { level: @question.limit, target: @question.limit })
}

// Tries more pairs, until it has replayed about this many days.
pub fn PairSearch.advance(edit self, days: Size) {
  claim identical(@question, old @question)

  // Even the shortest slice gets somewhere.
  claim @is_done() or not is_no_later(@last_tried, old @last_tried)

  for _ in 0..=days / (@question.past.days.size + 1) {
    if @is_done() { return }
    @try_next_pair()
  }
}

fn PairSearch.try_next_pair(edit self) {
  require not @is_done()

  Pair { level, target } = @last_tried
  pair = if level < target {
    Pair { level: level + 1, target }
  } else {
    Pair { level: 0, target: target + 1 }
  }

  score = @question.score(pair)
  if score < @best_score {
    @best = pair
    @best_score = score
  }

  @last_tried = pair
}
