// The form, with the replays of the old and the new settings kept in step with it.
import ./form { Edit, Form }
import ./history { Day }
import ./inputs { Product }
import ./ordering { Settings }
import ./replay { Replay }
import ./totals { Totals }

pub type Outcome { pub readonly replay: Replay, pub readonly totals: Totals }
  claim @totals == Totals(@replay)

spec fn is_outcome_of(outcome: Outcome, product: Product, settings: Settings, days: [Day]) -> Bool {
  outcome.replay.shelf == product.shelf()
    and outcome.replay.settings == settings
    and outcome.replay.entries.size == days.size
    and every i, day in days { outcome.replay.entries[i].day == day }
}

fn outcome_of(product: Product, settings: Settings, days: [Day]) -> Frozen<Outcome> {
  claim is_outcome_of(result, product, settings, days)

  run = Replay(product.shelf(), settings, days)
  Frozen.of(Outcome { totals: Totals(run), replay: run })
}

// The long lists are frozen, because the event loop copies its state at every key.
pub type Workbench {
  pub readonly product: Product,
  pub readonly days: Frozen<List<Day>>,
  pub readonly form: Form,
  pub readonly before: Frozen<Outcome>,
  pub readonly after: Frozen<Outcome>?,
}
  // Both sides replay the same history, and the new side is never out of date.
  claim is_outcome_of(@before, @product, @product.settings, @days)
  claim (@after is none) == (@form.settings() is none)
  claim if @after is some(after) and @form.settings() is some(settings) {
    is_outcome_of(after, @product, settings, @days)
  }

pub fn Workbench.new(product: Product, take days: List<Day>) -> Workbench {
  require not days.is_empty()

  before = outcome_of(product, product.settings, days)
  Workbench { product, days: Frozen.of(days), form: Form(product.settings), before, after: before }
}

pub fn Workbench.apply(edit self, change: Edit) {
  var edited = @form
  edited.apply(change)
  @set_form(edited)
}

fn Workbench.set_form(edit self, take edited: Form) {
  if edited.settings() != @form.settings() {
    @after = edited.settings().map(settings => outcome_of(@product, settings, @days))
  }

  @form = edited
}
