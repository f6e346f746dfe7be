import ./form { Digit, Field }
import ./inputs { Product }
import ./ordering { Number }
import ./replay { Replay }
import ./samples { Few, Shop, date_of, history_of, milk_bench }
import ./totals { Totals }

type Step =
  | change(Edit)
  | find_level
  | recommend
  | raise_goal
  | use_level
  | accept
  | start_saving
  | close

// Starts a recommendation, and runs all of its slices.
pub fn ask_for_recommendation(edit state: App) {
  state.start_recommendation()
  while state.dialog is :pending_recommendation(_) { state.continue_recommendation() }
}

// Returns the change that's handed over.
fn saved(edit state: App) -> Change? {
  var handed: Change? = none
  state.save(date_of(9), proposal => {
    handed = proposal
    "file"
  })

  handed
}

test "whatever came before, a saved change has the results of the form's settings" (
  steps: List<Step>,
) {
  var state = App(milk_bench())
  ending: List<Step> = if each(true, false) {
    [:change(:set_level(Number(3)))]
  } else {
    [:recommend, :accept]
  }

  for step in steps + ending + [:start_saving] {
    match step {
      :change(change) => state.apply(change)
      :find_level => state.start_level_search()
      :recommend => state.start_recommendation()
      :accept => state.accept_recommendation()
      :raise_goal => state.change_goal(1)
      :use_level => state.use_found_level()
      :start_saving => state.start_saving()
      :close => state.close_dialog()
    }
  }

  settings = state.bench.form.settings() else return
  fresh = milk_bench()
  proposal = saved(edit state) else panic("a change is handed over")
  expect proposal.after.totals == Totals(Replay(fresh.product.shelf(), settings, fresh.past))
  expect proposal.before.totals == fresh.before.totals
  expect not state.has_unsaved_change()
  if proposal.recommendation is some(recommended) {
    expect recommended.before.totals == proposal.before.totals
    expect recommended.after.totals == proposal.after.totals
  }
}

test "a level that was found for other settings isn't used" {
  var state = App(milk_bench())
  state.start_level_search()
  state.apply(:increase)
  state.use_found_level()
  expect state.bench.form.reorder_level == 5
}

fn recommend_and_accept(edit state: App) {
  state.start_recommendation()
  state.accept_recommendation()
}

test "a change to any of the five settings drops the recommendation, until it's undone" {
  var state = App(milk_bench())
  recommend_and_accept(edit state)
  moves = each(0..5)
  for _ in 0..moves { state.apply(:next_field) }

  // Monday is switched off and on again, which leaves the days in another order.
  (change, undo) = if moves < 4 { (Edit.increase, Edit.decrease) } else { (:digit(1), :digit(1)) }
  state.apply(change)
  expect saved(edit state)?.recommendation is none
  state.apply(undo)
  expect saved(edit state)?.recommendation is not none
}

test "only the last recommendation that was accepted counts" {
  var state = App(milk_bench())
  recommend_and_accept(edit state)
  first = copy state.bench.form
  state.change_goal(-45)
  recommend_and_accept(edit state)
  expect saved(edit state)?.recommendation?.question.goal == 50

  state.apply(:set_pair(first.reorder_level, first.target_stock))
  expect saved(edit state)?.recommendation is none
}

test "a pair that was recommended for other settings isn't used" {
  var state = App(milk_bench())
  state.start_recommendation()
  state.apply(:increase)
  state.accept_recommendation()
  expect state.bench.form.reorder_level == 5 and state.last_accepted is none
}

// What a planner can do without copying any of a result. A number is typed whole, since Backspace
// and then a digit would keep some digits of a target that was recommended.
type Move =
  | type_number(Field, Few)
  | decrease(Field)
  | increase(Field)
  | erase(Field)
  | lower_goal(Few)
  | use_level
  | accept

type Moves = List<Move> where it.size <= 6

fn edit_field(edit state: App, field: Field, changes: [Edit]) {
  state.apply(:next_field)
  while state.bench.form.selected != field { state.apply(:next_field) }
  for change in changes { state.apply(change) }
}

fn make_move(edit state: App, move: Move) {
  match move {
    :type_number(:target_stock, tens) => {
      edit_field(edit state, :target_stock, [:digit(Digit(tens % 4)), :digit(5)])
    }
    :type_number(field, number) => edit_field(edit state, field, [:digit(Digit(number % 10))])
    :decrease(field) => edit_field(edit state, field, [:decrease])
    :increase(field) => edit_field(edit state, field, [:increase])
    :erase(field) => edit_field(edit state, field, [:erase])
    :lower_goal(step) => state.change_goal(-step)
    :use_level => {
      state.start_level_search()
      state.use_found_level()
    }
    :accept => {
      ask_for_recommendation(edit state)
      state.accept_recommendation()
    }
  }
}

test "whatever I do, the last period's sales affect neither the trial's limit nor its pair" (
  shop: Shop,
  other: Shop,
  moves: Moves,
) {
  set_time_limit(120s)

  // The old target is low, so that the form's decides the limit.
  settings = Settings { ..shop.settings(), reorder_level: 0, target_stock: shop.reorder_level }
  product = Product { ..shop.product(), settings }
  trials = [shop, other].map(ending => {
    var state = App(Workbench(product, history_of(shop.sales_over(28) + ending.sales_over(28))))
    for move in [Move.type_number(:target_stock, 2), :accept] + moves {
      make_move(edit state, move)
    }

    ask_for_recommendation(edit state)
    :recommendation(recommended) = state.dialog else return none
    some((recommended.question.limit, recommended.trial?.pair))
  })

  expect trials[0] == trials[1]
}

test "an accepted limit stays until a digit is typed in the target" {
  (field, change, limit) = each(
    (Field.target_stock, Edit.increase, 30),
    (Field.target_stock, Edit.decrease, 30),
    (Field.target_stock, Edit.erase, 30),
    (Field.reorder_level, Edit.digit(4), 30),
    (Field.ordering_days, Edit.digit(4), 30),
    (Field.target_stock, Edit.digit(4), 20),
  )
  var state = App(milk_bench())
  edit_field(edit state, :target_stock, [:digit(3), :digit(0)])
  recommend_and_accept(edit state)
  edit_field(edit state, field, [change])
  expect state.bench.limit() == limit

  // From that digit on, the arrows move it again.
  edit_field(edit state, :target_stock, [:digit(4), :digit(0), :increase])
  expect state.bench.limit() == 41
}
