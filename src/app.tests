import ./ordering { Number }
import ./replay { Replay }
import ./samples { date_of, milk_bench }
import ./totals { Totals }

type Step = change(Edit) | search | raise_goal | use_level | start_saving | close

// Returns the change that's handed over.
fn saved(edit state: App) -> Change? {
  var handed: Change? = none
  state.save(date_of(9), proposal => {
    handed = proposal
    "file"
  })

  handed
}

test "whatever came before, a saved change has the results of the form's settings" (
  steps: List<Step>,
) {
  var state = App(milk_bench())
  for step in steps + [:change(:set_level(Number(3))), :start_saving] {
    match step {
      :change(change) => state.apply(change)
      :search => state.start_search()
      :raise_goal => state.change_goal(1)
      :use_level => state.use_found_level()
      :start_saving => state.start_saving()
      :close => state.close_dialog()
    }
  }

  settings = state.bench.form.settings() else return
  fresh = milk_bench()
  proposal = saved(edit state) else panic("a change is handed over")
  expect proposal.after.totals == Totals(Replay(fresh.product.shelf(), settings, fresh.past))
  expect proposal.before.totals == fresh.before.totals
  expect not state.has_unsaved_change()
}

test "a level that was found for other settings isn't used" {
  var state = App(milk_bench())
  state.start_search()
  state.apply(:increase)
  state.use_found_level()
  expect state.bench.form.reorder_level == 5
}
