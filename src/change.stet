// The document that a manager reviews: the change, and all of the evidence for it.
import printf
import time
import unicode
import ./comparison { Measure }
import ./form { Field }
import ./history { days_compared }
import ./ledger { Column, estimate_cell }
import ./ordering { Number, Settings, Weekday, weekday_of }
import ./periods { period_days }
import ./recommendation { Recommendation, Results }
import ./recommendation_text {
  Row, Side, goal_line, limit_line, pair_line, share_in, trial_note, verdict,
}
import ./replay { Entry, Replay, Shelf }
import ./totals { Totals }
import ./warnings
import ./workbench { Outcome }

pub data Change {
  product_name: Text,
  reason: Text,
  date: time.Date,
  before: Frozen<Outcome>,
  after: Frozen<Outcome>,
  recommendation: Frozen<Recommendation>? = none,  // if the new settings came from one
}

pub fn Change.document(self) -> Text {
  (before, after) = (@before.replay, @after.replay)
  var sections: List<Text> = [
    section("Proposed reorder settings for {@product_name}", @introduction()),
    section("Settings", settings_table(before.settings, after.settings)),
    section("Results of the replay", results_table(@before.totals, @after.totals)),
  ]

  if @recommendation is some(recommended) {
    sections.push(section("Recommendation", recommendation_note(recommended)))
  }

  sections += [
    section("Stock balance", balance_table(@before.totals, @after.totals)),
    section("Demand", demand_note(before.entries, @before.totals)),
    section("How each day is replayed", method_note(before.shelf)),
    section("Day by day, old settings", ledger_table(before)),
    section("Day by day, new settings", ledger_table(after)),
  ]

  sections.join("\n")
}

fn section(title: Str, body: Str) -> Text {
  "{title}\n{"-".repeat(title.char_count())}\n{body.trim_end()}\n"
}

// The first column has titles, and the rest have figures.
fn aligned(rows: [List<Text>]) -> Text {
  unicode.format_table(
    rows,
    [unicode.Align.left] + List.filled(rows[0].size - 1, unicode.Align.right),
  )
}

fn Change.introduction(self) -> Text {
  reason = if @reason.is_blank() { "none given" } else { @reason.trim() }
  """
    Saved on {@date} (UTC) for a manager's review. It hasn't been applied.
    Reason: {printf.replace_control_chars(reason)}
    A figure with ~ holds estimated demand, or depends on it.
    """
}

fn settings_table(before: Settings, after: Settings) -> Text {
  var rows: List<List<Text>> = [["", "Old", "New"]]
  for field in Field.all {
    (was, now) = (setting_text(before, field), setting_text(after, field))
    rows.push([field.title, was, now, if was == now { "" } else { "changed" }])
  }

  aligned(rows)
}

// A document has room to spell out the delay and the days, which the form abbreviates.
fn setting_text(settings: Settings, field: Field) -> Text {
  match field {
    :reorder_level => "{settings.reorder_level}"
    :target_stock => "{settings.target_stock}"
    :case_size => "{settings.case_size}"
    :delivery_delay => settings.delivery_delay.with_noun("day", "days")
    :ordering_days => {
      days = Weekday.all.filter(day => settings.ordering_days.has(day)).map(day => day.title)
      if days.is_empty() { "none" } else { days.join(" ") }
    }
  }
}

fn results_table(before: Totals, after: Totals) -> Text {
  var rows: List<List<Text>> = [["", "Old", "New", "Change"]]
  for measure in Measure.all {
    rows.push([
      measure.title,
      measure.figure(before),
      measure.figure(after),
      measure.change(before, after),
    ])
  }

  aligned(rows) + warning_lines(warnings.of_replay(after))
}

fn warning_lines(sentences: [Text]) -> Text { sentences.map(sentence => "\n{sentence}").join("") }

fn recommendation_note(recommended: Recommendation) -> Text {
  """
    {goal_line("{recommended.question.goal}%")}
    {limit_line(recommended.question.limit)}
    {pair_line(recommended)}
    {verdict(recommended)}{warning_lines(warnings.of_recommendation(recommended))}

    {recommendation_table(recommended)}
    {trial_note(recommended)}

    Demand served in each period. Periods are {period_days} days, counted back from the last
    day, and any days left over join the first.
    {periods_table(recommended.before, recommended.after)}
    """
}

fn recommendation_table(recommended: Recommendation) -> Text {
  var rows: List<List<Text>> = [[""]]
  for side in Side.all { rows[0].push(side.heading) }
  for row in Row.all {
    rows.push([Text(row.title)] + Side.all.map(side => row.figure(side.results(recommended))))
  }

  aligned(rows)
}

fn periods_table(before: Results, after: Results) -> Text {
  var rows: List<List<Text>> = [["", "Old", "New"]]
  for i, period in before.periods {
    dates = "{period.first} to {period.last}"
    rows.push([dates, share_in(period, before), share_in(after.periods[i], after)])
  }

  aligned(rows)
}

fn balance_table(before: Totals, after: Totals) -> Text {
  aligned([
    ["", "Opening", "+ Deliveries", "= Sales", "+ Spoilage", "+ Closing"],
    balance_row("Old", before),
    balance_row("New", after),
  ])
}

fn balance_row(title: Str, totals: Totals) -> List<Text> {
  [
    title,
    "{totals.opening}",
    "{totals.delivered}",
    totals.sold.marked(),
    "{totals.spoiled}",
    "{totals.closing}",
  ]
}

fn demand_note(entries: [Entry], totals: Totals) -> Text {
  facts = aligned([
    ["First day", "{entries[0].day.date}"],
    ["Last day", "{entries[entries.size - 1].day.date}"],
    ["Recorded sales", "{totals.demand().recorded}"],
    ["Estimated demand on top", "~{totals.demand().estimated}"],
    ["Days recorded as empty", "{totals.days_recorded_empty()}"],
    ["  with nothing to go on (~?)", "{totals.unknown_days}"],
  ])
  """
    {facts}
    An empty day's demand is estimated from up to {days_compared} stocked days before it. Only
    those on its own weekday count, if there are any. The demand is the average of
    the ones that sold at least as much, and the estimate is what that adds to the
    recorded sales. If none did, nothing is added (~0). Estimated demand draws down
    the replayed stock, so it can bear on figures that have no ~: the recorded sales
    that are missed, and the stock in the balance and the ledgers.
    """
}

fn method_note(shelf: Shelf) -> Text {
  life = if shelf.life is some(days) {
    "Stock can be sold for {days.with_noun("day", "days")}, counting the day it arrives."
  } else {
    "No shelf life was given, so nothing spoils."
  }

  """
    The order is placed first, from the opening stock (Open) and the stock already
    on order (Due). Then the delivery arrives (In), the oldest stock is sold, and
    expired stock is thrown out. Nothing is on order at the start.
    {life}
    {minimum_note(shelf.minimum_order)}
    """
}

fn minimum_note(minimum: Number) -> Text {
  if minimum == 0 { return "" }
  """
    Minimum order: {minimum.with_noun("unit", "units")}, under both the old and the new settings.
    Smaller orders were raised to the fewest whole cases that reach it, even if
    that took the stock past the target.
    """
}

fn ledger_table(run: Replay) -> Text {
  var rows: List<List<Text>> = [["Date", "Recorded", "Estimated"]]
  for column in Column.all { rows[0].push(column.title) }
  for entry in run.entries {
    day = entry.day
    demand: List<Text> = [
      "{weekday_of(day.date).title} {day.date}",
      "{day.sold}",
      estimate_cell(day),
    ]
    rows.push(demand + Column.all.map(column => column.cell(entry)))
  }

  aligned(rows)
}
