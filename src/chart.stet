// Draws each day's closing stock under the old and the new settings, on one scale.
import extra/tui { Frame, Style }
import ./replay { Entry }
import ./styles
import ./totals { ran_out }
import ./workbench { Outcome, Workbench }

pub const legend = "Stock at closing · x empty shelf · s spoilage · ~ estimated demand"

const margin = 11
const widest_day = 4
const date_spacing = 14
const eighths = [" ", "▁", "▂", "▃", "▄", "▅", "▆", "▇", "█"]

// Which days are drawn, and how large.
data Scale { first: Size, end: Size, day_width: Int, bar_rows: Int, peak: Int }

fn Scale.column(self, day: Int) -> Int { margin + (day - @first) * @day_width }

// Rounds up, so that the last unit on a shelf can be seen.
fn Scale.height_in_eighths(self, stock: Size) -> Int {
  if stock == 0 { 0 } else { (stock * @bar_rows * 8).ceil_div(@peak) }
}

pub fn days_that_fit(columns: Size) -> Int { max(columns - margin, 1) }

pub fn draw(edit frame: Frame, bench: Workbench, first: Size, end: Size) {
  bar_rows = max((frame.rows - 4) / 2, 1)
  scale = Scale {
    first,
    end,
    day_width: (days_that_fit(frame.columns) / bench.past.days.size).clamp(1, widest_day),
    bar_rows,
    peak: max(peak(bench.before), bench.after.map(after => peak(after)) else 0),
  }

  draw_stock(edit frame, scale, 0, "Old", bench.before.replay.entries, styles.muted)
  if bench.after is some(after) {
    draw_stock(edit frame, scale, bar_rows + 1, "New", after.replay.entries, styles.changed)
  }

  draw_days(edit frame, scale, 2 * (bar_rows + 1), bench)
}

fn peak(outcome: Outcome) -> Int {
  outcome.replay.entries.max_by(entry => entry.closing)?.closing else 0
}

fn draw_stock(
  edit frame: Frame,
  scale: Scale,
  top: Int,
  title: Str,
  entries: [Entry],
  style: Style,
) {
  frame.put(0, top, "{scale.peak}".pad_start(margin - 1), styles.muted)
  frame.put(0, top + max(scale.bar_rows / 2, 1), title, Style { ..style, dim: false })
  for day in scale.first..scale.end {
    height = scale.height_in_eighths(entries[day].closing)
    for level in 0..scale.bar_rows {
      bar = eighths[(height - level * 8).clamp(0, 8)].repeat(scale.day_width)
      frame.put(scale.column(day), top + scale.bar_rows - 1 - level, bar, style)
    }

    (mark, mark_style) = mark_for(entries[day])
    frame.put(scale.column(day), top + scale.bar_rows, "─".repeat(scale.day_width), styles.muted)
    frame.put(scale.column(day), top + scale.bar_rows, mark, mark_style)
  }
}

// A shelf that ran out has nothing left to spoil, so one mark is enough.
fn mark_for(entry: Entry) -> (Text, Style) {
  if ran_out(entry) { return ("x", styles.bad) }
  if entry.spoiled > 0 { ("s", styles.warning) } else { ("", styles.plain) }
}

fn draw_days(edit frame: Frame, scale: Scale, top: Int, bench: Workbench) {
  frame.put(0, top, "Estimated", styles.estimated)
  for index in scale.first..scale.end {
    (day, column) = (bench.past.days[index], scale.column(index))
    if day.was_empty() {
      frame.put(column, top, if day.demand is :unknown { "?" } else { "~" }, styles.estimated)
    }

    date = "╵{day.date}"
    is_dated = (index - scale.first) % date_spacing.ceil_div(scale.day_width) == 0
    if is_dated and column + date.char_count() <= frame.columns {
      frame.put(column, top + 1, date, styles.muted)
    }
  }
}
