// The state of the interface, and what the planner can do to it.
import ./workbench { Workbench }

pub data App { bench: Workbench, first_day: Size = 0, shows_days: Bool = false }

// Returns the first day and the end of a page with room for this many.
pub fn App.visible_days(self, page: Size) -> (Size, Size) {
  end = min(@first_day + page, @bench.days.size)
  (max(end - page, 0), end)
}

pub fn App.scroll(edit self, days: Int, page: Size) {
  (first, _) = @visible_days(page)
  @first_day = (first + days).clamp(0, max(@bench.days.size - page, 0))
}
