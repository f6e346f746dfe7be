// The form, with the replays of the old and the new settings kept in step with it.
import ./form { Edit, Form }
import ./history { History }
import ./inputs { Product }
import ./ordering { Number, Settings }
import ./replay { Replay }
import ./totals { Totals }

pub type Outcome { pub readonly replay: Replay, pub readonly totals: Totals }
  claim @totals == Totals(@replay)

pub spec fn is_outcome_of(
  outcome: Outcome,
  product: Product,
  settings: Settings,
  past: History,
) -> Bool {
  outcome.replay.shelf == product.shelf()
    and outcome.replay.settings == settings
    and outcome.replay.is_of(past)
}

fn outcome_of(product: Product, settings: Settings, past: History) -> Frozen<Outcome> {
  claim is_outcome_of(result, product, settings, past)

  run = Replay(product.shelf(), settings, past)
  Frozen.of(Outcome { totals: Totals(run), replay: run })
}

// The long lists are frozen, because the event loop copies its state at every key.
pub type Workbench {
  pub readonly product: Product,
  pub readonly past: Frozen<History>,
  pub readonly form: Form,
  pub readonly before: Frozen<Outcome>,
  pub readonly after: Frozen<Outcome>?,
  // A recommended target was chosen with the last period's sales, so it mustn't set the limit of a
  // later trial. This keeps the limit from before it, until a digit is typed in the target.
  pub readonly held_limit: Number? = none,
}
  // Both sides replay the same history, and the new side is never out of date.
  claim is_outcome_of(@before, @product, @product.settings, @past)
  claim (@after is none) == (@form.settings() is none)
  claim if @after is some(after) and @form.settings() is some(settings) {
    is_outcome_of(after, @product, settings, @past)
  }

pub fn Workbench.new(product: Product, take past: History) -> Workbench {
  require not past.days.is_empty()

  claim identical(result.product, product) and identical(result.past, past)
  claim result.form.holds(product.settings) and result.held_limit is none

  before = outcome_of(product, product.settings, past)
  Workbench { product, past: Frozen.of(past), form: Form(product.settings), before, after: before }
}

// The highest target that a recommendation may have.
pub fn Workbench.limit(self) -> Number {
  @held_limit else max(@product.settings.target_stock, @form.target_stock)
}

pub fn Workbench.apply(edit self, change: Edit) {
  claim identical(@product, old @product) and identical(@past, old @past)
  claim identical(@before, old @before)
  claim if change is :set_level(level) {
    @form.reorder_level == level and every settings: Settings {
      @form.holds_all_but_level(settings) == (old @form).holds_all_but_level(settings)
    }
  }

  claim if change is :set_pair(level, target) {
    @form.reorder_level == level and @form.target_stock == target and every settings: Settings {
      @form.holds_all_but_pair(settings) == (old @form).holds_all_but_pair(settings)
    }
  }

  // The limit follows the form from a digit in the target until a pair is next accepted.
  spec types_target = change is :digit(_) and (old @form).selected is :target_stock
  spec is_held = change is :set_pair(_, _) or ((old @held_limit) is not none and not types_target)
  claim (@held_limit is not none) == is_held
  claim @limit()
    == if is_held {
      (old self).limit()
    } else {
      max(@product.settings.target_stock, @form.target_stock)
    }

  if change is :set_pair(_, _) { @held_limit = @limit() }
  if change is :digit(_) and @form.selected is :target_stock { @held_limit = none }

  var edited = @form
  edited.apply(change)
  @set_form(edited)
}

fn Workbench.set_form(edit self, take edited: Form) {
  if edited.settings() != @form.settings() {
    @after = edited.settings().map(settings => outcome_of(@product, settings, @past))
  }

  @form = edited
}
