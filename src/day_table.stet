// Shows a page of both ledgers side by side.
import extra/term_ui as ui
import extra/tui { Style }
import ./ledger { Column, estimate_cell }
import ./ordering { weekday_of }
import ./replay { Entry }
import ./styles
import ./workbench { Workbench }

pub const heading_rows = 2

// A figure that's cut short can't be read, so large figures get fewer columns. The last choice
// fits a screen of 80 with any figures.
const column_choices: List<List<Column>> = [
  [:ordered, :delivered, :missed, :spoiled, :closing],
  [:ordered, :missed, :spoiled, :closing],
  [:missed, :spoiled, :closing],
  [:missed, :closing],
]

const group_gap = 2
const column_gap = 1

data Cells { title: Text, texts: List<Text> }
data Group { title: Text, columns: List<Cells> }

pub fn show(bench: Workbench, first: Size, end: Size, width: Size) {
  tables = column_choices.map(kinds => groups_for(bench, first, end, kinds))
  groups = tables.first_where(choice => table_width(choice) <= width) else tables[tables.size - 1]
  ui.row(gap: group_gap, () => {
    for group in groups { group.show() }
  })
}

fn groups_for(bench: Workbench, first: Size, end: Size, kinds: [Column]) -> List<Group> {
  before = bench.before.replay.entries[first..end]
  var groups: List<Group> = [demand_group(before), replay_group("Old settings", before, kinds)]
  if bench.after is some(after) {
    groups.push(replay_group("New settings", after.replay.entries[first..end], kinds))
  }

  groups
}

fn demand_group(entries: [Entry]) -> Group {
  Group {
    title: "{entries[0].day.date.year}      Demand",
    columns: [
      Cells { title: "", texts: entries.map(short_date) },
      Cells { title: "Sold", texts: entries.map(entry => "{entry.day.sold}") },
      Cells { title: "Est.", texts: entries.map(entry => estimate_cell(entry.day)) },
    ],
  }
}

fn short_date(entry: Entry) -> Text {
  date = entry.day.date
  "{weekday_of(date).title} {date.month.zero_pad(2)}-{date.day.zero_pad(2)}"
}

fn replay_group(title: Str, entries: [Entry], kinds: [Column]) -> Group {
  columns =
    kinds.map(kind => Cells { title: kind.title, texts: entries.map(entry => kind.cell(entry)) })

  Group { title, columns }
}

// All of the table's text is ASCII, so its size is its width.
fn table_width(groups: [Group]) -> Int {
  groups.sum(group => group.width() + group_gap) - group_gap
}

fn Group.width(self) -> Int {
  max(@title.size, @columns.sum(cells => cells.width() + column_gap) - column_gap)
}

fn Cells.width(self) -> Int { max(@title.size, @texts.map(text => text.size).max() else 0) }

fn Group.show(self) {
  ui.column(width: :fit, () => {
    ui.label(@title, style: Style { bold: true })
    ui.row(gap: column_gap, () => {
      for cells in @columns { cells.show() }
    })
  })
}

// Zeros are dimmed, so that the days on which something happened stand out.
fn Cells.show(self) {
  ui.column(width: :fit, () => {
    ui.label(@title, style: styles.muted, align: :right)
    for text in @texts {
      ui.label(
        text,
        style: if text == "0" { styles.muted } else { styles.of_figure(text) },
        align: :right,
      )
    }
  })
}
