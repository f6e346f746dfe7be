// The state of the interface, and what the planner can do to it.
import io
import time
import ./change { Change }
import ./ordering { Number, Settings }
import ./search { Goal, Question, Search }
import ./workbench { Workbench }

// A search replays about this many days between one frame and the next.
const days_per_slice = 200_000

pub type Dialog = closed | search(Search) | save | quit

pub type Notice = saved(file: Text) | refused(why: Text)

pub data App {
  bench: Workbench,
  first_day: Size = 0,
  shows_days: Bool = false,
  goal: Goal = 95,
  dialog: Dialog = :closed,
  reason: Text = "",
  last_saved: Settings? = none,
  notice: Notice? = none,  // It's shown until the next key.
}

// Returns the first day and the end of a page with room for this many.
pub fn App.visible_days(self, page: Size) -> (Size, Size) {
  end = min(@first_day + page, @bench.past.days.size)
  (max(end - page, 0), end)
}

pub fn App.scroll(edit self, days: Int, page: Size) {
  (first, _) = @visible_days(page)
  @first_day = (first + days).clamp(0, max(@bench.past.days.size - page, 0))
}

// The search replaces the reorder level, so one that's above the target doesn't stand in its way.
pub fn App.start_search(edit self) {
  var any_level = copy @bench.form
  any_level.apply(:set_level(0))
  settings = any_level.settings() else return
  question = Question { shelf: @bench.product.shelf(), settings, past: @bench.past, goal: @goal }
  @dialog = :search(Search(question))
  @continue_search()
}

pub fn App.continue_search(edit self) {
  if edit @dialog is :search(running) { running.advance(days_per_slice) }
}

pub fn App.change_goal(edit self, step: Int) {
  @goal = Goal.of(@goal + step) else return
  @start_search()
}

pub fn App.use_level(edit self, level: Number) {
  @bench.apply(:set_level(level))
  @dialog = :closed
}

pub fn App.start_saving(edit self) {
  if @bench.form.problem() is some(problem) {
    @notice = :refused(problem.message)
  } else if @bench.form.settings() == @bench.product.settings {
    @notice = :refused("The new settings are the same as the old.")
  } else {
    @dialog = :save
  }
}

// `store` returns where it put the change. After a failure, the reason is kept for another try.
pub fn App.save(edit self, date: time.Date, store: fn(Change) -> Text fails io.Error) {
  after = @bench.after else panic("the dialog only opens on a valid form")
  proposal = Change {
    product_name: @bench.product.name,
    reason: @reason,
    date,
    before: @bench.before,
    after,
  }

  @dialog = :closed
  file = store(proposal) catch e {
    @notice = :refused("{e}")
    return
  }

  @notice = :saved(file)
  @last_saved = proposal.after.replay.settings
  @reason = ""
}

pub fn App.has_unsaved_change(self) -> Bool {
  settings = @bench.form.settings() else return true
  settings != @bench.product.settings and settings != @last_saved
}
