// The state of the interface, and what the planner can do to it.
import io
import time
import ./change { Change }
import ./form { Edit, Form }
import ./goal { Goal }
import ./level_search { LevelQuestion, LevelSearch }
import ./ordering { Settings }
import ./pair_search { PairQuestion }
import ./recommendation { PendingRecommendation, Recommendation }
import ./workbench { Workbench, is_outcome_of }

// A search for a level replays about this many days between one frame and the next.
const days_per_level_search_slice = 200_000

// This is enough to recommend at once for a few months and a limit of about 100.
const days_per_recommendation_slice = 500_000

pub type Dialog =
  | closed
  | level_search(LevelSearch)
  | pending_recommendation(PendingRecommendation)
  | recommendation(Frozen<Recommendation>)
  | save
  | quit

pub type Notice = saved(file: Text) | refused(why: Text)

pub type App {
  pub readonly bench: Workbench,
  pub readonly goal: Goal = 95,
  pub readonly dialog: Dialog = :closed,
  pub shows_days: Bool = false,
  pub reason: Text = "",
  pub notice: Notice? = none,  // It's shown until the next key.
  first_day: Size = 0,
  last_saved: Settings? = none,
  last_accepted: Frozen<Recommendation>? = none,
}
  // A search for a level that's on the screen is always about the form as it stands.
  claim if @dialog is :level_search(running) {
    running.question.shelf == @bench.product.shelf()
      and identical(running.question.past, @bench.past)
      and @bench.form.holds_all_but_level(running.question.settings)
      and running.question.goal == @goal
  }

  // So is a recommendation, and the one that was accepted is at least about this product.
  claim if @dialog is :pending_recommendation(running) {
    is_asked_of(running.choice.question, @bench, @goal)
  }
  claim if @dialog is :recommendation(recommended) {
    is_asked_of(recommended.question, @bench, @goal) and is_about_product(recommended, @bench)
  }
  claim if @last_accepted is some(recommended) { is_about_product(recommended, @bench) }
  claim every method except [accept_recommendation] {
    identical(@last_accepted, old @last_accepted)
  }

  // The trial shares the limit, so only the planner's own edits may move it. Whatever the program
  // puts in the form was worked out with the last period's sales.
  claim every method except [apply] { @bench.limit() == (old @bench).limit() }
  claim every method except [apply, accept_recommendation] {
    @bench.held_limit == (old @bench).held_limit
  }

  // The old settings and the history stay as they were read, and only a save counts as one.
  claim every method {
    identical(@bench.product, old @bench.product) and identical(@bench.past, old @bench.past)
  }
  claim every method except [save] { identical(@last_saved, old @last_saved) }

  // A reason is only asked for when there's a change to save.
  claim if @dialog is :save {
    @bench.form.settings() is some(settings) and settings != @bench.product.settings
  }

spec fn is_asked_of(question: PairQuestion, bench: Workbench, goal: Goal) -> Bool {
  question.shelf == bench.product.shelf()
    and identical(question.past, bench.past)
    and bench.form.holds_all_but_pair(question.settings)
    and question.goal == goal
    and question.limit == bench.limit()
}

spec fn is_about_product(recommended: Recommendation, bench: Workbench) -> Bool {
  recommended.question.shelf == bench.product.shelf()
    and identical(recommended.question.past, bench.past)
    and recommended.before.are_of(bench.before.replay)
}

pub fn App.new(take bench: Workbench) -> App {
  claim identical(result.bench, bench)
  claim result.last_saved is none and result.last_accepted is none

  App { bench }
}

// A dialog is about the form as it was, so an edit closes it.
pub fn App.apply(edit self, change: Edit) {
  claim if (old @bench).held_limit is some(held) {
    @bench.held_limit == held
      or (change is :digit(_) and (old @bench).form.selected is :target_stock)
  }

  @dialog = :closed
  @bench.apply(change)
}

pub fn App.close_dialog(edit self) { @dialog = :closed }

pub fn App.confirm_quitting(edit self) { @dialog = :quit }

// Returns the first day and the end of a page with room for this many.
pub fn App.visible_days(self, page: Size) -> (Size, Size) {
  end = min(@first_day + page, @bench.past.days.size)
  (max(end - page, 0), end)
}

pub fn App.scroll(edit self, days: Int, page: Size) {
  (first, _) = @visible_days(page)
  @first_day = (first + days).clamp(0, max(@bench.past.days.size - page, 0))
}

// The settings that both `f` and `r` start from. `f` replaces the level, and `r` replaces the level
// and the target, so a level that's above the target stands in the way of neither.
fn App.settings_at_level_zero(self) -> Settings? {
  var any_level = copy @bench.form
  any_level.apply(:set_level(0))
  any_level.settings()
}

pub fn App.start_level_search(edit self) {
  claim identical(@bench, old @bench)
  claim @bench.form.case_size == 0 or @dialog is :level_search(_)

  settings = @settings_at_level_zero() else return
  question = LevelQuestion {
    shelf: @bench.product.shelf(),
    settings,
    past: @bench.past,
    goal: @goal,
  }

  @dialog = :level_search(LevelSearch(question))
  @continue_level_search()
}

pub fn App.continue_level_search(edit self) {
  if edit @dialog is :level_search(running) { running.advance(days_per_level_search_slice) }
}

pub fn App.change_goal(edit self, step: Int) {
  goal = Goal.of(@goal + step) else return
  is_recommending = @dialog is :pending_recommendation(_) | :recommendation(_)
  @dialog = :closed
  @goal = goal
  if is_recommending { @start_recommendation() } else { @start_level_search() }
}

pub fn App.use_found_level(edit self) {
  // The form then has the very settings whose results the search showed.
  claim if old @dialog is :level_search(found) and found.is_done() {
    @bench.form.reorder_level == found.best_level
      and @bench.form.holds_all_but_level(found.question.settings)
  }

  if @dialog is :level_search(found) and found.is_done() { @apply(:set_level(found.best_level)) }
}

pub fn App.start_recommendation(edit self) {
  claim identical(@bench, old @bench)
  claim @bench.form.case_size == 0 or @dialog is :pending_recommendation(_) | :recommendation(_)

  settings = @settings_at_level_zero() else return
  @dialog = :pending_recommendation(PendingRecommendation(PairQuestion {
    shelf: @bench.product.shelf(),
    settings,
    past: @bench.past,
    goal: @goal,
    limit: @bench.limit(),
  }))

  @continue_recommendation()
}

pub fn App.continue_recommendation(edit self) {
  if edit @dialog is :pending_recommendation(running) {
    running.advance(days_per_recommendation_slice)
  }

  if @dialog is :pending_recommendation(finished) and finished.is_done() {
    @dialog = :recommendation(Frozen.of(Recommendation(finished, @bench.before.replay)))
  }
}

spec fn is_in_form(recommended: Recommendation, current: Form) -> Bool {
  current.reorder_level == recommended.pair.level
    and current.target_stock == recommended.pair.target
    and current.holds_all_but_pair(recommended.question.settings)
}

pub fn App.accept_recommendation(edit self) {
  // The form then has the very settings whose results were shown.
  claim if old @dialog is :recommendation(shown) {
    @last_accepted is some(kept) and identical(kept, shown) and is_in_form(shown, @bench.form)
  } else {
    identical(self, old self)
  }

  // Its target doesn't become the limit at the next edit, either.
  claim if old @dialog is :recommendation(shown) { @bench.held_limit == shown.question.limit }

  :recommendation(recommended) = @dialog else return
  @last_accepted = recommended
  @apply(:set_pair(recommended.pair.level, recommended.pair.target))
}

// A recommendation is only evidence for the very settings that it left in the form.
fn App.recommendation_for(self, settings: Settings) -> Frozen<Recommendation>? {
  accepted = try @last_accepted
  if accepted.settings() == settings { accepted } else { none }
}

pub fn App.start_saving(edit self) {
  claim (@dialog is :save)
    == (@bench.form.settings() is some(settings) and settings != @bench.product.settings)

  if @bench.form.problem() is some(problem) {
    @notice = :refused(problem.message)
  } else if @bench.form.settings() == @bench.product.settings {
    @notice = :refused("The new settings are the same as the old.")
  } else {
    @dialog = :save
  }
}

spec fn is_change_on(proposal: Change, bench: Workbench) -> Bool {
  proposal.product_name == bench.product.name
    and is_outcome_of(proposal.before, bench.product, bench.product.settings, bench.past)
    and is_outcome_of(proposal.after, bench.product, proposal.after.replay.settings, bench.past)
    and bench.form.holds(proposal.after.replay.settings)
}

// A claim can't name the calls of `store`, so they all go through here.
fn hand_over(proposal: Change, store: fn(Change) -> Text fails io.Error) -> Text { store(proposal) }

// `store` returns where it put the change. After a failure, the reason is kept for another try.
pub fn App.save(edit self, date: time.Date, store: fn(Change) -> Text fails io.Error) {
  claim before hand_over(given, _) {
    is_change_on(given, old @bench) and given.reason == old @reason and given.date == date
  }

  // It has the last recommendation that was accepted just when the form is as that left it.
  claim before hand_over(given, _) {
    if old @last_accepted is some(recommended) and is_in_form(recommended, (old @bench).form) {
      given.recommendation is some(evidence) and identical(evidence, recommended)
    } else {
      given.recommendation is none
    }
  }

  claim hand_over.calls.size == 1

  // The settings only count as saved once they have been.
  claim if hand_over returned _ {
    @notice is some(:saved(_)) and @last_saved is some(settings) and @bench.form.holds(settings)
  } else {
    @notice is some(:refused(_)) and @last_saved == old @last_saved and @reason == old @reason
  }

  after = @bench.after else panic("the dialog only opens on a valid form")
  proposal = Change {
    product_name: @bench.product.name,
    reason: @reason,
    date,
    before: @bench.before,
    recommendation: @recommendation_for(after.replay.settings),
    after,
  }

  @dialog = :closed
  file = hand_over(proposal, store) catch e {
    @notice = :refused("{e}")
    return
  }

  @notice = :saved(file)
  @last_saved = proposal.after.replay.settings
  @reason = ""
}

pub fn App.has_unsaved_change(self) -> Bool {
  settings = @bench.form.settings() else return true
  settings != @bench.product.settings and settings != @last_saved
}
