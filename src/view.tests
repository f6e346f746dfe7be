import ./app { ask_for_recommendation }
import ./inputs { Product }
import ./keyboard { backspace, down, escape, left, right, up }
import ./ledger
import ./ordering { Settings }
import ./replay
import ./samples { milk_bench, milk_selling }
import ./screen { Screen, screen_after }
import ./spacing { dialog_words, squeezed }
import ./warnings

test "at first the new settings are the old ones" {
  screen = screen_after("")
  expect screen.contains("Ordering days M·W·F·· M·W·F··")
  expect screen.contains("9 days replayed, 2 estimated (~)")
  expect screen.contains("Missed sales ~8 ~8 same")
}

test "days of unknown demand are counted and charted apart from estimated ones" {
  only_unknown = Screen(milk_selling([:empty(2), :empty(0)])).words()
  expect only_unknown.contains("2 days, 0 estimated, 2 unknown (?)")
  expect only_unknown.contains("Demand served ~100.0% ~100.0% same")

  both = Screen(milk_selling([:empty(2), :stocked(5), :empty(1)])).words()
  expect both.contains("Estimated ? ~ │")

  year = [samples.Sales.empty(0)] + samples.steady(300, 3) + List.filled(64, samples.Sales.empty(0))
  expect Screen(milk_selling(year)).words().contains("365 days, 64 estimated, 1 unknown (?)")
}

test "each key replays the history" {
  expect screen_after("1").contains("Missed sales ~8 ~10 +~2")
  expect screen_after("14").contains("Missed sales ~8 ~0 -~8")
}

test "the arrows, Tab and Enter move between fields and change them" {
  expect screen_after(each(down, "\t", "\r") + right).contains("Target stock 20 21")
  expect screen_after("\t\x1b[Z-").contains("Reorder level 4 3")
}

test "settings that make no sense show why, and no figures" {
  screen = screen_after("21")
  expect screen.contains("The reorder level is above") and screen.contains("Missed sales ~8 – –")
}

// A frame of the largest screen takes tens of milliseconds to draw in a test.
type Choices = List<u8> where it.size <= 200

test "any keys can be pressed on a screen of any size" (columns: u8, rows: u8, choices: Choices) {
  set_time_limit(120s)
  var screen = Screen(milk_bench(), size: (Int(columns), Int(rows)))
  for choice in choices {
    events = screen.session.active_events()
    screen.session.send_event(events[choice % events.size])
    screen.draw()
  }
}

test "the chart scrolls a page at a time, and stops at each end" {
  var screen = Screen(milk_selling(samples.steady(150, 3)))
  for (keys, first) in [
    ("]", 65),
    ("]]", 85),
    ("[", 20),
    ("[[", 0),
    ("\x1b[F", 85),
    ("\x1b[H", 0),
  ] {
    screen.press(keys)
    expect screen.text.contains("│            ╵{samples.date_of(first)}")
  }
}

test "v shows each day, with estimates apart from recorded sales" {
  screen = screen_after("14v")
  expect screen.contains("│ Tue 01-06 5 0 0 0 0 2 0 12 0 0 14 │")
  expect screen.contains("│ Wed 01-07 2 ~3 18 0 ~3 0 0 6 0 0 0 9 │")
  expect screen_after("v]").contains("Tue 01-13") and not screen.contains("Tue 01-13")
  expect screen_after("vv") == screen_after("")
}

test "f finds a level, which Enter uses and Esc doesn't" {
  expect screen_after("f").contains("The lowest level that does is 12.")
  expect screen_after("f\r").contains("Reorder level 4 12 ││ Missed sales ~8 ~0")
  expect screen_after("f{escape}") == screen_after("")
}

test "the search is of the form's settings, and its figures are the ones that the form then shows" {
  keys = "\t\t\t0f"  // With no delay, a lower level will do.
  expect screen_after(keys).contains("The lowest level that does is 11.")
  expect screen_after(keys).contains("Average stock ~10.7")
  expect screen_after("{keys}\r").contains("Average stock 6.8 ~10.7")
}

test "the form can't be edited behind a dialog" {
  expect screen_after("14{each("f", "r", "s", "q")}7+{down}{escape}") == screen_after("14")
}

test "keys that come straight after a dialog closes reach the form" {
  key = each("]", "7")
  expect screen_after("14vqn{key}") == screen_after("14v{key}")
}

test "a key that does nothing changes nothing on the screen, even in a dialog" {
  keys = "14{each("", "f", "r", "s", "q")}"
  expect screen_after(keys + each("\x1b[E", "\x1bOP")) == screen_after(keys)
}

test "the arrows change the goal, and the search runs again" {
  expect screen_after("f{left.repeat(40)}").contains("The lowest level that does is 0.")
  expect screen_after("f{right.repeat(9)}").contains("◂ 100% ▸")
}

test "the search says when no level is enough, even if the form's is above the target" {
  expect screen_after("\t1f").contains("No level up to the target stock does.")
}

test "a long search shows its progress, offers nothing early, and can be canceled" {
  var screen = Screen(milk_bench(), "\t999999999\t\t30f\r")
  first = copy screen.text
  expect first.contains("of 1000000000 levels")

  screen.session.advance(1ms)
  screen.draw()
  expect screen.text != first

  screen.press(escape)
  expect not screen.text.contains("levels")
  expect screen.state.bench.form.reorder_level == 4
}

test "the key help names every key, and is whole at 80 columns" {
  expect screen_after("").ends_with(squeezed(key_help))
  expect key_help.contains("r recommend")
}

test "with a case of 0, neither search opens" {
  expect screen_after("\t\t0{each("f", "r")}") == screen_after("\t\t0")
}

test "a long search for a pair shows its progress, offers nothing early, and can be canceled" {
  var screen = Screen(milk_bench(), "\t999999999r\r")
  first = copy screen.text
  expect first.contains("of 500000000500000000 pairs") and not first.contains("use it")

  screen.session.advance(1ms)
  screen.draw()
  expect screen.text != first

  screen.press(right)
  expect screen.text.contains("◂ 96% ▸ of demand in every period")

  screen.press(escape)
  expect not screen.text.contains("pairs")
  expect screen.state.bench.form.reorder_level == 4
    and screen.state.bench.form.target_stock == 999_999_999
}

test "the recommendation is whole at 80 by 24, even with huge figures" {
  sales = samples.steady(3, 999_999_999) + List.filled(3000, samples.Sales.empty(1))
  var screen = Screen(milk_selling(sales))
  ask_for_recommendation(edit screen.state)
  screen.draw()
  shown = screen.words()
  expect shown.contains("Recommend a level and a target") and shown.contains("escape cancel")
  expect shown.contains("This is the closest.") and shown.contains("fell short of the goal.")
  expect shown.contains("│ Missed sales ~3002999966121 ~30029999")
}

test "the recommendation is whole with the widest warnings, alone or together" {
  // The first period is as long and as busy as can be, and nothing comes until it's over.
  busy = samples.steady(54, 999_999_999) + [samples.Sales.empty(999_999_998)]
  (later, days_off, count) = each(
    (samples.steady(28, 1), "", 1),
    (List.filled(1008, samples.Sales.empty(999_999_999)), "135", 3),
  )
  screen = Screen(milk_selling(busy + later), "\t\t\t55\t{days_off}r")
  shown = dialog_words(screen.text)

  :recommendation(advised) = screen.state.dialog else panic("the search is short")
  sentences = warnings.of_recommendation(advised)
  expect sentences.size == count
  for sentence in sentences { expect shown.contains(sentence.replace("\n", " ")) }
  expect shown.starts_with("╭ Recommend a level") and shown.contains("escape cancel ╰─")
}

test "s saves the form's settings with a reason, in which letters aren't commands" {
  expect screen_after("14squiet 7s\r").ends_with("Saved for review: level 14, quiet 7s")
  expect screen_after("14s\r{down}").ends_with("q quit")
  expect screen_after("14s{escape}") == screen_after("14")
}

test "there's no saving a form that's unchanged or makes no sense" {
  expect screen_after("s").ends_with("Not saved. The new settings are the same as the old.")
  expect screen_after("21s").ends_with("Not saved. The reorder level is above the target stock.")
}

test "a save that fails says so, and keeps the reason" {
  expect screen_after("14sfull\r").contains("Not saved.")
  expect screen_after("14sfull\rs!\r").ends_with("Saved for review: level 14, full!")
}

test "q quits at once if nothing would be lost" {
  expect Screen(milk_bench(), each("q", "+-q", "14s\rq")).session.has_quit()
}

test "otherwise it asks first" {
  keys = each("14q", "21q", "14s\r+q", "14sfull\rq")
  (answer, quits) = each(("", false), ("ny", false), ("y", true))
  expect Screen(milk_bench(), keys + answer).session.has_quit() == quits
}

test "a save that's canceled doesn't count as one" {
  var screen = Screen(milk_bench())
  screen.session.send_keys("14s{escape}q", uses_alt: false)
  screen.draw()
  expect screen.text.contains("Quit without saving")
}

test "a pasted reason can't put extra lines or escape codes in the document" {
  var screen = Screen(milk_bench(), "14s")
  screen.session.send_event(:paste("late\nvan\x1b[2J"))
  screen.draw()
  document = samples.milk_change(14, screen.state.reason).document()
  expect document.contains("Reason: late van") and not document.contains("\x1b")
}

test "a figure that's too wide keeps its mark, and shows that it's cut" {
  sales = samples.steady(3, 999_999_999) + List.filled(300, samples.Sales.empty(1))
  shown = Screen(milk_selling(sales), "\t999999999").words()
  expect shown.contains("~3029999965… ~173999999… -~128999996…")
}

test "the screen shows each figure under its own settings" (shop: samples.Shop, level: u8) {
  sales = shop.sales().first_items(20) + [samples.Sales.stocked(3)]
  screen = Screen(milk_selling(sales), "{level % 21}v", size: (100, 40))
  (shown, bench) = (screen.words(), screen.state.bench)

  before = bench.before
  after = bench.after else panic("the level is within the target")
  for measure in Measure.all {
    figures = "{measure.figure(before.totals)} {measure.figure(after.totals)}"
    change = measure.change(before.totals, after.totals)
    expect shown.contains("│ {measure.title.trim()} {figures} {change} │")
  }

  expect shown.contains("Sold Est. Order In Miss Spoil Left Order In Miss Spoil Left │")
  for i, day in bench.past.days {
    demand = "{day.date}"[5..] + " {day.sold} {ledger.estimate_cell(day)}"
    stock = "{day_cells(before.replay.entries[i])} {day_cells(after.replay.entries[i])}"
    expect shown.contains("{demand.trim()} {stock} │")
  }
}

fn day_cells(entry: replay.Entry) -> Text {
  missed = ledger.Column.missed.cell(entry)
  "{entry.ordered} {entry.delivered} {missed} {entry.spoiled} {entry.closing}"
}

// The day-by-day panel at 80 by 24, for a shop with daily deliveries of up to this many units.
fn day_panel(target: Number, sales: [samples.Sales]) -> (Workbench, Text) {
  settings = Settings { ..samples.daily_settings(), reorder_level: target, target_stock: target }
  product = Product { ..milk_bench().product, opening_stock: target, settings }
  screen = Screen(Workbench(product, samples.history_of(sales)), "v")
  (_, panel) = screen.text.cut_text("Day by day")
  (screen.state.bench, squeezed(panel else ""))
}

test "a shop that sells a thousand a day can read what it had left" {
  (_, panel) = day_panel(3000, [:stocked(1500), :stocked(1500), :empty(0), :stocked(100)])
  expect panel.contains("│ Wed 01-07 0 ~1500 ") and not panel.contains("…")
  expect panel.contains(" 0 1500 │ │ Tue 01-06 ")
}

fn largest_with(digits: Digit) -> Number { Number(10.pow(digits) - 1) }

test "at 80 columns, a day's figures are whole and under their headings, whatever their size" (
  target_digits: Digit,
  days: List<(Digit, Bool)>,
) {
  sales = days.first_items(7).map(((digits, was_empty)) => if was_empty {
    samples.Sales.empty(largest_with(digits))
  } else {
    samples.Sales.stocked(largest_with(digits))
  })

  (bench, panel) = day_panel(largest_with(target_digits), sales + [samples.Sales.empty(0)])
  shown = ledger.Column.all.filter(kind => kind is not :sold and panel.words().has(kind.title))
  expect shown.has(:missed) and shown.has(:closing) and not panel.contains("…")

  headings = shown.map(kind => kind.title).join(" ")
  expect panel.contains("│ Sold Est. {headings} {headings} │")
  for entry in bench.before.replay.entries {
    demand = "{entry.day.date}"[5..] + " {entry.day.sold} {ledger.estimate_cell(entry.day)}"
    stock = shown.map(kind => kind.cell(entry)).join(" ")
    expect panel.contains("{demand.trim()} {stock} {stock} │")
  }
}

test "the columns that matter least give way first" {
  (sold, headings) = each(
    (Number(150), "Order In Miss Spoil Left"),
    (Number(1500), "Order Miss Spoil Left"),
    (Number(150_000), "Miss Spoil Left"),
    (Number(499_999_998), "Miss Left"),
  )
  (_, panel) = day_panel(sold * 2, [:stocked(sold), :stocked(sold), :empty(0), :stocked(1)])
  expect panel.contains("│ Sold Est. {headings} {headings} │")
}

test "Backspace erases a digit on a terminal that sends it as Ctrl-H" {
  expect screen_after("14\x08").contains("Reorder level 4 1 ")
}

test "each key works however the terminal spells it" {
  (before, usual, other) = each(
    ("", up, "\x1bOA"),
    ("", down, "\x1bOB"),
    ("", right, "\x1bOC"),
    ("", left, "\x1bOD"),
    ("", backspace, "\x08"),
    ("14sx", backspace, "\x08"),
    ("v]", "\x1b[H", each("\x1bOH", "\x1b[1~", "\x1b[7~")),
    ("v", "\x1b[F", each("\x1bOF", "\x1b[4~", "\x1b[8~")),
  )
  expect screen_after(before + usual) != screen_after(before)
  expect screen_after(before + other) == screen_after(before + usual)
}

fn milk_with_minimum(minimum_order: Number) -> Workbench {
  milk = milk_bench()
  Workbench(Product { ..milk.product, minimum_order }, milk.past)
}

test "the minimum takes a blank line of the form, and nothing else moves" {
  // A minimum of one case changes no order.
  keys = each("", "21", "\t\t0", "v", "s", down.repeat(4))
  var lines = Screen(milk_with_minimum(6), keys).lines()
  expect lines[7].starts_with("│ Minimum order 6 6 ││")
  lines[7] = lines[7].replace("Minimum order 6 6 ", "")
  expect lines == Screen(milk_with_minimum(0), keys).lines()
}

test "the largest minimum is whole, even above a problem" {
  lines = Screen(milk_with_minimum(999_999_999), "21").lines()
  expect lines[7].starts_with("│ Minimum order 999999999 999999999 ││")
  expect lines[8].starts_with("│ The reorder level is above the ││")
  expect lines[9].starts_with("│ target stock. ││")
}

fn cells_of(screen: Str, columns: Size) -> List<List<Char>> {
  screen.split('\n').map(line => line.pad_end(columns).char_list())
}

// Blanks out the box that has this title, which leaves what shows around it.
fn around_dialog(screen: Str, columns: Size, title: Str) -> List<List<Char>> {
  var cells = cells_of(screen, columns)
  top = screen.lines().find_where(line => line.contains("╭ {title}")) else panic("it's open")
  first = screen.lines()[top].cut_text("╭ {title}").0.char_count()
  last = first + (cells[top][first..].find('╮') else panic("it has a corner"))
  height = cells[top..].find_where(row => row[first] == '╰') else panic("it has a bottom")
  for row in top..=top + height {
    for column in first..=last { cells[row][column] = ' ' }
  }

  cells
}

fn is_in_figure(char: Char) -> Bool { char is '0'..='9' | '~' | '+' | '-' | '.' | '%' | '?' | '…' }

test "behind any dialog, on any screen, each figure is whole or isn't shown" (
  shop: samples.Shop,
  sold: Number,
  wider: u8,
  taller: samples.Few,
  shows_days: Bool,
) {
  set_time_limit(120s)
  (key, title) = each(("f", "Find"), ("r", "Recommend"), ("s", "Save"), ("q", "Quit"))
  bench = milk_selling(shop.sales_over(30) + [samples.Sales.stocked(sold), :empty(0)])
  columns = 80 + wider % 64
  var screen = Screen(bench, if shows_days { "14v" } else { "14" }, size: (columns, 24 + taller))
  uncovered = copy screen.text

  screen.press(key)
  around = around_dialog(screen.text, columns, title)
  for row, cells in cells_of(uncovered, columns) {
    var first = 0
    for end in 0..=columns {
      if end < columns and is_in_figure(cells[end]) { continue }
      shown = around[row][first..end]
      expect shown.all(char => char == ' ') or (shown == cells[first..end] and not shown.has('…'))
      first = end + 1
    }
  }

  screen.press(escape)
  expect screen.text == uncovered
}
