// `f`'s search, for the lowest reorder level that serves enough of the demand.
//
// Every level is tried, from 0 up. Bisecting would be wrong, since a higher level can miss more: it
// moves every later order, and leaves older stock to spoil. The search runs in slices, so that the
// screen stays alive.
import ./goal { Goal }
import ./history { History }
import ./ordering { Number, Settings }
import ./replay { Replay, Shelf }
import ./totals { Totals }

// The search ignores the reorder level in these settings, and keeps the rest.
pub data LevelQuestion { shelf: Shelf, settings: Settings, past: Frozen<History>, goal: Goal }

fn LevelQuestion.replay_at(self, level: Int) -> Replay {
  claim result.shelf == @shelf and result.is_of(@past) and result.settings.reorder_level == level
  claim identical(Settings { ..result.settings, reorder_level: @settings.reorder_level }, @settings)

  Replay(@shelf, Settings { ..@settings, reorder_level: Number(level) }, @past)
}

fn LevelQuestion.missed_at(self, level: Int) -> Int {
  @replay_at(level).entries.sum(entry => entry.missed)
}

fn LevelQuestion.most_missed(self) -> Int {
  // Missing this many still meets the goal, and missing one more doesn't.
  spec demand = @past.days.sum(day => day.sold + day.estimated())
  claim (demand - result - 1) * 100 < demand * @goal <= (demand - result) * 100

  @past.days.sum(day => day.sold + day.estimated()) * (100 - @goal) / 100
}

pub type LevelSearch {
  pub readonly question: LevelQuestion,
  pub readonly levels_tried: Size,
  pub readonly best_level: Number,
  best_missed: Int,
  most_missed: Int,
}
  claim @most_missed == @question.most_missed()
  claim @best_level < @levels_tried <= @question.settings.target_stock + 1
  claim @best_missed == @question.missed_at(@best_level)

  // No level so far misses less, and every lower level misses more and fails the goal.
  claim every level in 0..@levels_tried { @question.missed_at(level) >= @best_missed }
  claim every level in 0..@best_level {
    @question.missed_at(level) > max(@best_missed, @most_missed)
  }

pub fn LevelSearch.new(question: LevelQuestion) -> LevelSearch {
  claim identical(result.question, question)

  LevelSearch {
    question,
    levels_tried: 1,
    best_level: 0,
    best_missed: question.missed_at(0),
    most_missed: question.most_missed(),
  }
}

pub fn LevelSearch.meets_goal(self) -> Bool { @best_missed <= @most_missed }

pub fn LevelSearch.is_done(self) -> Bool {
  claim if @meets_goal() or @levels_tried > @question.settings.target_stock { result }

  // It only gives up when no level at all meets the goal.
  claim if result and not @meets_goal() {
    every level in 0..=@question.settings.target_stock { @question.missed_at(level) > @most_missed }
  }

  // It then has the closest of them all, and not just of those that it tried.
  claim if result and not @meets_goal() {
    every level in 0..=@question.settings.target_stock {
      @question.missed_at(level) >= @question.missed_at(@best_level)
    }
  }

  @meets_goal() or @levels_tried > @question.settings.target_stock
}

pub fn LevelSearch.best_totals(self) -> Totals {
  // The figures that are shown with a level bear out what the search says of it.
  spec sold = result.sold.recorded + result.sold.estimated
  spec missed = result.missed.recorded + result.missed.estimated
  claim if @question.missed_at(@best_level) returns least and @question.most_missed() returns _ {
    missed == least and @meets_goal() == (sold * 100 >= (sold + missed) * @question.goal)
  }

  run = @question.replay_at(@best_level)
  prove run.entries.map(entry => entry.day) == @question.past.days
  prove run.entries.sum(entry => entry.sold + entry.missed)
    == @question.past.days.sum(day => day.sold + day.estimated())
  Totals(run)
}

// Tries more levels, until it has replayed about this many days.
pub fn LevelSearch.advance(edit self, days: Size) {
  claim identical(@question, old @question)

  // Even the shortest slice gets somewhere.
  claim @is_done() or @levels_tried > old @levels_tried

  for _ in 0..=days / (@question.past.days.size + 1) {
    if @is_done() { return }
    @try_next_level()
  }
}

fn LevelSearch.try_next_level(edit self) {
  require not @is_done()

  missed = @question.missed_at(@levels_tried)
  if missed < @best_missed {
    @best_level = Number(@levels_tried)
    @best_missed = missed
  }

  @levels_tried += 1
}
