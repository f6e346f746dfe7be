// Looks for the reorder level and target that come closest to the goal in every period.
//
// Every pair is tried, since a higher level or target can do worse as well as better. The search
// runs in slices, so that the screen stays alive.
import ./history { History }
import ./ordering { Number, Settings }
import ./periods { periods_of }
import ./replay { Replay, Shelf }
import ./search { Goal }

pub data Pair { level: Number, target: Number } where level <= target

// The search ignores the level and the target in these settings, and keeps the rest.
pub data Question {
  shelf: Shelf,
  settings: Settings,
  past: Frozen<History>,
  goal: Goal,
  limit: Number,  // the highest target to try
}

pub fn Question.settings_with(self, pair: Pair) -> Settings {
  Settings { ..@settings, reorder_level: pair.level, target_stock: pair.target }
}

pub fn Question.replay_with(self, pair: Pair) -> Replay {
  Replay(@shelf, @settings_with(pair), @past)
}

// The lower score is the better, and an earlier field outweighs all the later ones.
data Score {
  shortfall: Int,
  spoiled: Int,
  stock_days: Int,  // This ranks as the average stock does, with nothing lost to rounding.
  target: Number,
  level: Number,
}

Score is Ordered

fn Question.score(self, pair: Pair) -> Score {
  run = @replay_with(pair)
  Score {
    shortfall: periods_of(run.entries).sum(period => period.shortfall(@goal)),
    spoiled: run.entries.sum(entry => entry.spoiled),
    stock_days: run.entries.sum(entry => entry.closing),
    target: pair.target,
    level: pair.level,
  }
}

// Pairs are tried by target, and then by level.
pub type PairSearch {
  pub readonly question: Question,
  pub readonly best: Pair,
  best_score: Score,
  last_tried: Pair,
}

pub fn PairSearch.new(question: Question) -> PairSearch {
  first = Pair { level: 0, target: 0 }
  PairSearch { question, best: first, best_score: question.score(first), last_tried: first }
}

pub fn PairSearch.is_done(self) -> Bool { @last_tried.level == @question.limit }

fn pairs_up_to(last: Pair) -> Int { last.target * (last.target + 1) / 2 + last.level + 1 }

pub fn PairSearch.pairs_tried(self) -> Int { pairs_up_to(@last_tried) }

pub fn PairSearch.pair_count(self) -> Int {
  pairs_up_to(Pair { level: @question.limit, target: @question.limit })
}

// Tries more pairs, until it has replayed about this many days.
pub fn PairSearch.advance(edit self, days: Size) {
  for _ in 0..=days / (@question.past.days.size + 1) {
    if @is_done() { return }
    @try_next_pair()
  }
}

fn PairSearch.try_next_pair(edit self) {
  require not @is_done()

  Pair { level, target } = @last_tried
  pair = if level < target {
    Pair { level: level + 1, target }
  } else {
    Pair { level: 0, target: target + 1 }
  }

  score = @question.score(pair)
  if score < @best_score {
    @best = pair
    @best_score = score
  }

  @last_tried = pair
}
