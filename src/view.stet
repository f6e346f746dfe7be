// What the screen shows, and what each key does.
import io
import extra/term_ui as ui
import extra/tui { Style }
import ./app { App }
import ./change { Change }
import ./chart
import ./comparison { Measure, Verdict }
import ./day_table
import ./dialogs
import ./form { Digit, Field, Form }
import ./ordering { Number }
import ./styles
import ./totals { Totals }
import ./workbench { Workbench }

const form_width = 37
const cell_width = 9
const widest_comparison = 56
const key_help = "↑↓ field  0-9 ←→ edit  [ ] scroll  v view  f find  r recommend  s save  q quit"

// Nothing is drawn behind a dialog, since its edge could cut a figure off from its sign and its ~.
pub fn show(edit app: App, store: fn(Change) -> Text fails io.Error) {
  match app.dialog {
    :closed => main_screen(edit app)
    :level_search(running) => dialogs.level_search_dialog(edit app, running)
    :pending_recommendation(pending) => dialogs.pending_recommendation_dialog(edit app, pending)
    :recommendation(recommended) => dialogs.recommendation_dialog(edit app, copy recommended)
    :save => dialogs.save_dialog(edit app, store)
    :quit => dialogs.quit_dialog(edit app)
  }
}

fn main_screen(edit app: App) {
  typing_keys(edit app)

  ui.row(() => {
    settings_panel(app.bench)
    comparison_panel(app.bench)
  })

  if app.shows_days { days_panel(edit app) } else { chart_panel(edit app) }
  status_line(edit app)

  form_keys(edit app)
  if ui.is_pressed(:char('v')) { app.shows_days = not app.shows_days }
  if ui.is_pressed(:char('f')) { app.start_level_search() }
  if ui.is_pressed(:char('r')) { app.start_recommendation() }
  if ui.is_pressed(:char('s')) { app.start_saving() }
  if ui.is_pressed(:char('q')) {
    if app.has_unsaved_change() { app.confirm_quitting() } else { ui.quit() }
  }
}

fn status_line(edit app: App) {
  ui.intercept_keys(_ => {
    app.notice = none
    false
  })

  ui.column(padding: (1, 0), () => match app.notice {
    some(:saved(file)) => ui.text("Saved for review: {file}", style: styles.good)
    some(:refused(why)) => ui.text("Not saved. {why}", style: styles.bad)
    none => ui.label(key_help, style: styles.muted)
  })
}

fn form_keys(edit app: App) {
  if ui.is_pressed(:up) or ui.is_pressed(:tab, mods: :shift) { app.apply(:previous_field) }
  if ui.is_pressed(:down) or ui.is_pressed(:tab) or ui.is_pressed(:enter) { app.apply(:next_field) }

  if ui.is_pressed(:left) or ui.is_pressed(:char('-')) { app.apply(:decrease) }
  if ui.is_pressed(:right) or ui.is_pressed(:char('+')) { app.apply(:increase) }
}

// Any other key ends the number, so this has to come before every other shortcut.
fn typing_keys(edit app: App) {
  // Some terminals send Backspace as Ctrl-H.
  if ui.is_pressed(:backspace) or ui.is_pressed(:char('h'), mods: :ctrl) { app.apply(:erase) }
  for digit, char in "0123456789".char_list() {
    if ui.is_pressed(:char(char)) { app.apply(:digit(Digit(digit))) }
  }

  // Each handler that's offered a key costs a pass of the view.
  if not app.bench.form.is_typing { return }

  // Unlike `intercept_keys`, this also gets keys with no name, such as the keypad's middle.
  ui.on_event(event => {
    if event is :key(_, _) | :paste(_) | :unknown(_) { app.apply(:end_number) }
    false
  })
}

fn cell(text: Str, style: Style) {
  ui.label(text, style: style, align: :right, width: :fixed(cell_width))
}

fn settings_panel(bench: Workbench) {
  old_form = Form(bench.product.settings)
  ui.panel(bench.product.name, width: :fixed(form_width), padding: (1, 0), () => {
    ui.row(() => {
      ui.spacer()
      cell("Old ", styles.muted)
      cell("New", styles.muted)
    })

    for field in Field.all { field_row(field, old_form.value(field), bench.form) }
    minimum_row(bench.product.minimum_order)
    if bench.form.problem() is some(problem) {
      ui.text(problem.message, style: styles.bad)
    } else {
      ui.text(bench.form.selected.hint, style: styles.muted)
    }
  })
}

fn field_row(field: Field, old_value: Str, current: Form) {
  value = current.value(field)
  style = if value == old_value { styles.plain } else { styles.changed }
  ui.row(() => {
    ui.label(field.title, width: :fill)
    ui.label("{old_value} ", style: styles.muted)
    cell(
      value.pad_start(cell_width),
      if field == current.selected { styles.selected } else { style },
    )
  })
}

// A problem takes the form's last two lines, so this has the one that's otherwise blank.
fn minimum_row(minimum: Number) {
  if minimum == 0 { return ui.label("") }

  ui.row(() => {
    ui.label("Minimum order", style: styles.muted, width: :fill)
    ui.label("{minimum} ", style: styles.muted)
    cell("{minimum}", styles.muted)
  })
}

table verdict_style(verdict: Verdict) -> Style {
  :better    => styles.good
  :unchanged => styles.muted
  :worse     => styles.bad
}

// Unknown days need the room of some of the usual words, at 80 columns.
fn comparison_title(totals: Totals) -> Text {
  days = totals.days.with_noun("day", "days")
  if totals.unknown_days == 0 {
    return "{days} replayed, {totals.estimated_days} estimated (~)"
  }

  "{days}, {totals.estimated_days} estimated, {totals.unknown_days} unknown (?)"
}

fn comparison_panel(bench: Workbench) {
  ui.panel(comparison_title(bench.before.totals), width: :fill, padding: (1, 0), () => {
    ui.with_size(height: :fixed(Measure.all.size + 1), (columns, _) => {
      comparison_table(bench, min(columns, widest_comparison))
    })
  })
}

fn comparison_table(bench: Workbench, width: Size) {
  before = bench.before.totals
  ui.row(width: :fixed(width), gap: 1, () => {
    ui.column(width: :fill, () => {
      ui.label("")
      for measure in Measure.all { ui.label(measure.title) }
    })

    figure_column("Old", measure => styled(measure.figure(before)))
    if bench.after is some(after) {
      figure_column("New", measure => styled(measure.figure(after.totals)))
      figure_column("Change", measure => {
        (measure.change(before, after.totals), verdict_style(measure.verdict(before, after.totals)))
      })
    } else {
      for heading in ["New", "Change"] { figure_column(heading, _ => styled("–")) }
    }
  })
}

fn styled(figure: Str) -> (Text, Style) { (figure, styles.of_figure(figure)) }

// A column is as wide as its widest figure, so the titles are cut short before any number is.
fn figure_column(heading: Str, figure_of: fn(Measure) -> (Text, Style)) {
  ui.column(width: :fit, () => {
    ui.label(heading.pad_start(6), style: styles.muted, align: :right)
    for measure in Measure.all {
      (figure, style) = figure_of(measure)
      ui.label(figure, style: style, align: :right)
    }
  })
}

fn chart_panel(edit app: App) {
  ui.panel(chart.legend, height: :fill, padding: (1, 0), () => ui.with_size((columns, _) => {
    (first, end) = page_of_days(edit app, chart.days_that_fit(columns))
    ui.canvas((edit frame) => chart.draw(edit frame, app.bench, first, end))
  }))
}

fn days_panel(edit app: App) {
  title = "Day by day · ~ holds estimated demand"
  ui.panel(title, height: :fill, padding: (1, 0), () => ui.with_size((columns, rows) => {
    (first, end) = page_of_days(edit app, max(rows - day_table.heading_rows, 1))
    day_table.show(app.bench, first, end, columns)
  }))
}

// Handles the keys that scroll, and returns the days to draw.
fn page_of_days(edit app: App, page: Size) -> (Size, Size) {
  if ui.is_pressed(:char('[')) or ui.is_pressed(:page_up) { app.scroll(-page, page) }
  if ui.is_pressed(:char(']')) or ui.is_pressed(:page_down) { app.scroll(page, page) }
  if ui.is_pressed(:home) { app.scroll(-app.bench.past.days.size, page) }
  if ui.is_pressed(:end) { app.scroll(app.bench.past.days.size, page) }
  app.visible_days(page)
}
