// Shows a page of both ledgers side by side.
import extra/term_ui as ui
import extra/tui { Style }
import ./ledger { Column, estimate_cell }
import ./ordering { weekday_of }
import ./replay { Entry }
import ./styles
import ./workbench { Workbench }

pub const heading_rows = 2

const columns = [Column.ordered, :delivered, :missed, :spoiled, :closing]

pub fn show(bench: Workbench, first: Size, end: Size) {
  before = bench.before.replay.entries[first..end]
  ui.row(gap: 2, () => {
    group("{bench.past.days[first].date.year}      Demand", () => {
      column("", before, entry => short_date(entry))
      column("Sold", before, entry => "{entry.day.sold}")
      column("Est.", before, entry => estimate_cell(entry.day))
    })

    replay_group("Old settings", before)
    if bench.after is some(after) {
      replay_group("New settings", after.replay.entries[first..end])
    }
  })
}

fn short_date(entry: Entry) -> Text {
  date = entry.day.date
  "{weekday_of(date).title} {date.month.zero_pad(2)}-{date.day.zero_pad(2)}"
}

fn replay_group(title: Str, entries: [Entry]) {
  group(title, () => {
    for kind in columns { column(kind.title, entries, entry => kind.cell(entry)) }
  })
}

fn group(title: Str, children: fn()) {
  ui.column(width: :fit, () => {
    ui.label(title, style: Style { bold: true })
    ui.row(gap: 1, children)
  })
}

// Zeros are dimmed, so that the days on which something happened stand out.
fn column(title: Str, entries: [Entry], cell: fn(Entry) -> Text) {
  ui.column(width: :fit, () => {
    ui.label(title, style: styles.muted, align: :right)
    for entry in entries {
      text = cell(entry)
      ui.label(
        text,
        style: if text == "0" { styles.muted } else { styles.of_figure(text) },
        align: :right,
      )
    }
  })
}
