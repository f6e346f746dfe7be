// The questions that are asked on top of the form.
import io
import time
import extra/term_ui as ui
import ./app { App }
import ./change { Change }
import ./comparison { Measure }
import ./search { Search }
import ./styles

const width: ui.Length = :fixed(60)

pub fn search_dialog(edit app: App, running: Search) {
  ui.dialog("search", "Find a reorder level", width: width, gap: 1, () => {
    ui.label("Goal: serve at least ◂ {running.question.goal}% ▸ of demand")
    if running.is_done() {
      search_result(running)
      if ui.is_pressed(:enter, help: "use it") { app.use_found_level() }
    } else {
      levels = running.question.settings.target_stock + 1
      ui.label("Tried {running.levels_tried} of {levels} levels")
      ui.progress_bar(running.levels_tried, levels)
      if ui.every("slice", 1ms) { app.continue_search() }
    }

    if ui.is_pressed(:left, help: "lower") { app.change_goal(-1) }
    if ui.is_pressed(:right, help: "higher") { app.change_goal(1) }
    if ui.is_pressed(:escape, help: "cancel") { app.close_dialog() }
    ui.key_help()
  })
}

fn search_result(finished: Search) {
  level = finished.best_level
  if finished.meets_goal() {
    ui.text("The lowest level that does is {level}.", style: styles.good)
  } else {
    ui.text("No level up to the target stock does. The closest is {level}.", style: styles.warning)
  }

  totals = finished.best_totals()
  ui.column(() => {
    for measure in [Measure.served, :missed, :average_stock, :spoilage] {
      figure = measure.figure(totals)
      ui.row(width: :fixed(30), () => {
        ui.label(measure.title, width: :fill)
        ui.label(figure, style: styles.of_figure(figure))
      })
    }
  })
}

pub fn save_dialog(edit app: App, store: fn(Change) -> Text fails io.Error) {
  ui.dialog("save", "Save the change and its evidence", width: width, gap: 1, () => {
    ui.label("Reason, for the manager who reviews it:")
    if ui.text_input("reason", edit app.reason, placeholder: "optional") {
      app.save(time.date(Clock.now()), store)
    }

    if ui.is_pressed(:escape) { app.close_dialog() }
    ui.label("enter save  escape cancel", style: styles.muted)
  })
}

pub fn quit_dialog(edit app: App) {
  ui.dialog("quit", "Quit without saving the new settings?", width: width, () => {
    if ui.is_pressed(:char('y'), help: "quit") { ui.quit() }
    if ui.is_pressed(:char('n'), help: "go back") or ui.is_pressed(:escape) { app.close_dialog() }
    ui.key_help()
  })
}
