// The state of the interface, and what the planner can do to it.
import ./ordering { Number }
import ./search { Goal, Question, Search }
import ./workbench { Workbench }

// A search replays about this many days between one frame and the next.
const days_per_slice = 200_000

pub type Dialog = closed | search(Search)

pub data App {
  bench: Workbench,
  first_day: Size = 0,
  shows_days: Bool = false,
  goal: Goal = 95,
  dialog: Dialog = :closed,
}

// Returns the first day and the end of a page with room for this many.
pub fn App.visible_days(self, page: Size) -> (Size, Size) {
  end = min(@first_day + page, @bench.days.size)
  (max(end - page, 0), end)
}

pub fn App.scroll(edit self, days: Int, page: Size) {
  (first, _) = @visible_days(page)
  @first_day = (first + days).clamp(0, max(@bench.days.size - page, 0))
}

// The search replaces the reorder level, so one that's above the target doesn't stand in its way.
pub fn App.start_search(edit self) {
  var any_level = copy @bench.form
  any_level.apply(:set_level(0))
  settings = any_level.settings() else return
  question = Question { shelf: @bench.product.shelf(), settings, days: @bench.days, goal: @goal }
  @dialog = :search(Search(question))
  @continue_search()
}

pub fn App.continue_search(edit self) {
  if edit @dialog is :search(running) { running.advance(days_per_slice) }
}

pub fn App.change_goal(edit self, step: Int) {
  @goal = Goal.of(@goal + step) else return
  @start_search()
}

pub fn App.use_level(edit self, level: Number) {
  @bench.apply(:set_level(level))
  @dialog = :closed
}
