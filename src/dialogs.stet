// The questions that are asked in place of the form.
import io
import time
import extra/term_ui as ui
import ./app { App }
import ./change { Change }
import ./comparison { Measure }
import ./goal { Goal }
import ./level_search { LevelSearch }
import ./pair_search { PairQuestion }
import ./recommendation { PendingRecommendation, Recommendation, Results }
import ./recommendation_text { Row, Side }
import ./styles
import ./totals { share_tenths }
import ./warnings

const width: ui.Length = :fixed(60)
const wide: ui.Length = :fixed(76)

pub fn level_search_dialog(edit app: App, running: LevelSearch) {
  ui.dialog("search", "Find a reorder level", width: width, gap: 1, () => {
    ui.label("Goal: serve at least {with_arrows(running.question.goal)} of demand")
    if running.is_done() {
      level_search_result(running)
      if ui.is_pressed(:enter, help: "use it") { app.use_found_level() }
    } else {
      levels = running.question.settings.target_stock + 1
      ui.label("Tried {running.levels_tried} of {levels} levels")
      ui.progress_bar(running.levels_tried, levels)
      if ui.every("slice", 1ms) { app.continue_level_search() }
    }

    goal_keys(edit app)
  })
}

fn with_arrows(goal: Goal) -> Text { "◂ {goal}% ▸" }

fn goal_keys(edit app: App) {
  if ui.is_pressed(:left, help: "lower") { app.change_goal(-1) }
  if ui.is_pressed(:right, help: "higher") { app.change_goal(1) }
  if ui.is_pressed(:escape, help: "cancel") { app.close_dialog() }
  ui.key_help()
}

fn level_search_result(finished: LevelSearch) {
  level = finished.best_level
  totals = finished.best_totals()
  ui.column(() => {
    if finished.meets_goal() {
      ui.text("The lowest level that does is {level}.", style: styles.good)
    } else {
      ui.text(
        "No level up to the target stock does. The closest is {level}.",
        style: styles.warning,
      )
    }

    show_warnings(warnings.of_replay(totals))
  })

  ui.column(() => {
    for measure in [Measure.served, :missed, :average_stock, :spoilage] {
      figure = measure.figure(totals)
      ui.row(width: :fixed(30), () => {
        ui.label(measure.title, width: :fill)
        ui.label(figure, style: styles.of_figure(figure))
      })
    }
  })
}

fn show_warnings(sentences: [Text]) {
  for sentence in sentences { ui.text(sentence, style: styles.warning) }
}

pub fn pending_recommendation_dialog(edit app: App, pending: PendingRecommendation) {
  recommendation_frame(pending.choice.question, gap: 1, () => {
    (tried, pairs) = (pending.choice.pairs_tried(), pending.choice.pair_count())
    ui.label("Tried {tried} of {pairs} pairs")

    // There can be more pairs than a bar can count.
    ui.progress_bar(share_tenths(tried, pairs), 1000)
    if ui.every("slice", 1ms) { app.continue_recommendation() }
    goal_keys(edit app)
  })
}

pub fn recommendation_dialog(edit app: App, recommended: Recommendation) {
  // At 24 rows, there's room for the blank lines and only one warning.
  sentences = warnings.of_recommendation(recommended)
  recommendation_frame(recommended.question, gap: if sentences.size > 1 { 0 } else { 1 }, () => {
    ui.column(() => {
      ui.label(recommendation_text.pair_line(recommended))
      style = if recommended.meets_goal() { styles.good } else { styles.warning }
      ui.text(recommendation_text.verdict(recommended), style: style)
      show_warnings(sentences)
    })

    ui.row(gap: 3, () => {
      ui.column(width: :fit, () => {
        ui.label("")
        for row in Row.all { ui.label(row.title) }
      })

      for side in Side.all { results_column(side.heading, side.results(recommended)) }
    })

    ui.text(recommendation_text.trial_note(recommended))
    if ui.is_pressed(:enter, help: "use it") { app.accept_recommendation() }
    goal_keys(edit app)
  })
}

// The box, the goal and the limit, which stay as they are when a recommendation is ready.
fn recommendation_frame(question: PairQuestion, gap: Size, children: fn()) {
  ui.dialog("recommend", "Recommend a level and a target", width: wide, gap: gap, () => {
    ui.column(() => {
      ui.label(recommendation_text.goal_line(with_arrows(question.goal)))
      ui.label(recommendation_text.limit_line(question.limit))
    })

    children()
  })
}

fn results_column(heading: Str, results: Results) {
  ui.column(width: :fit, () => {
    ui.label(heading, style: styles.muted, align: :right)
    for row in Row.all {
      figure = row.figure(results)
      ui.label(figure, style: styles.of_figure(figure), align: :right)
    }
  })
}

pub fn save_dialog(edit app: App, store: fn(Change) -> Text fails io.Error) {
  ui.dialog("save", "Save the change and its evidence", width: width, gap: 1, () => {
    ui.label("Reason, for the manager who reviews it:")
    if ui.text_input("reason", edit app.reason, placeholder: "optional") {
      app.save(time.date(Clock.now()), store)
    }

    if ui.is_pressed(:escape) { app.close_dialog() }
    ui.label("enter save  escape cancel", style: styles.muted)
  })
}

pub fn quit_dialog(edit app: App) {
  ui.dialog("quit", "Quit without saving the new settings?", width: width, () => {
    if ui.is_pressed(:char('y'), help: "quit") { ui.quit() }
    if ui.is_pressed(:char('n'), help: "go back") or ui.is_pressed(:escape) { app.close_dialog() }
    ui.key_help()
  })
}
