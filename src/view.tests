// The form, the comparison and the chart, and the keys that work on them.
import ./inputs { Product }
import ./keyboard { backspace, down, left, right, up }
import ./ledger
import ./replay { Entry }
import ./samples { Sales, Shop, date_of, milk_bench, milk_selling, steady }
import ./screen { Screen, screen_after }
import ./spacing { squeezed }

// A frame of the largest screen takes tens of milliseconds to draw in a test.
type Choices = List<u8> where it.size <= 200

fn milk_with_minimum(minimum_order: Number) -> Workbench {
  milk = milk_bench()
  Workbench(Product { ..milk.product, minimum_order }, milk.past)
}

fn day_cells(entry: Entry) -> Text {
  missed = ledger.Column.missed.cell(entry)
  "{entry.ordered} {entry.delivered} {missed} {entry.spoiled} {entry.closing}"
}

test "at first the new settings are the old ones" {
  screen = screen_after("")
  expect screen.contains("Ordering days M·W·F·· M·W·F··")
  expect screen.contains("9 days replayed, 2 estimated (~)")
  expect screen.contains("Missed sales ~8 ~8 same")
}

test "days of unknown demand are counted and charted apart from estimated ones" {
  only_unknown = Screen(milk_selling([:empty(2), :empty(0)])).words()
  expect only_unknown.contains("2 days, 0 estimated, 2 unknown (?)")
  expect only_unknown.contains("Demand served ~100.0% ~100.0% same")

  both = Screen(milk_selling([:empty(2), :stocked(5), :empty(1)])).words()
  expect both.contains("Estimated ? ~ │")

  year = [Sales.empty(0)] + steady(300, 3) + List.filled(64, Sales.empty(0))
  expect Screen(milk_selling(year)).words().contains("365 days, 64 estimated, 1 unknown (?)")
}

test "each key replays the history" {
  expect screen_after("1").contains("Missed sales ~8 ~10 +~2")
  expect screen_after("14").contains("Missed sales ~8 ~0 -~8")
}

test "the arrows, Tab and Enter move between fields and change them" {
  expect screen_after(each(down, "\t", "\r") + right).contains("Target stock 20 21")
  expect screen_after("\t\x1b[Z-").contains("Reorder level 4 3")
}

test "settings that make no sense show why, and no figures" {
  screen = screen_after("21")
  expect screen.contains("The reorder level is above") and screen.contains("Missed sales ~8 – –")
}

test "any keys can be pressed on a screen of any size" (columns: u8, rows: u8, choices: Choices) {
  set_time_limit(120s)
  var screen = Screen(milk_bench(), size: (Int(columns), Int(rows)))
  for choice in choices {
    events = screen.session.active_events()
    screen.session.send_event(events[choice % events.size])
    screen.draw()
  }
}

test "the chart scrolls a page at a time, and stops at each end" {
  var screen = Screen(milk_selling(steady(150, 3)))
  for (keys, first) in [
    ("]", 65),
    ("]]", 85),
    ("[", 20),
    ("[[", 0),
    ("\x1b[F", 85),
    ("\x1b[H", 0),
  ] {
    screen.press(keys)
    expect screen.text.contains("│            ╵{date_of(first)}")
  }
}

test "a key that does nothing changes nothing on the screen, even in a dialog" {
  keys = "14{each("", "f", "r", "s", "q")}"
  expect screen_after(keys + each("\x1b[E", "\x1bOP")) == screen_after(keys)
}

test "the key help names every key, and is whole at 80 columns" {
  expect screen_after("").ends_with(squeezed(key_help))
  expect key_help.contains("r recommend")
}

test "a figure that's too wide keeps its mark, and shows that it's cut" {
  sales = steady(3, 999_999_999) + List.filled(300, Sales.empty(1))
  shown = Screen(milk_selling(sales), "\t999999999").words()
  expect shown.contains("~3029999965… ~173999999… -~128999996…")
}

test "the screen shows each figure under its own settings" (shop: Shop, level: u8) {
  sales = shop.sales().first_items(20) + [Sales.stocked(3)]
  screen = Screen(milk_selling(sales), "{level % 21}v", size: (100, 40))
  (shown, bench) = (screen.words(), screen.state.bench)

  before = bench.before
  after = bench.after else panic("the level is within the target")
  for measure in Measure.all {
    figures = "{measure.figure(before.totals)} {measure.figure(after.totals)}"
    change = measure.change(before.totals, after.totals)
    expect shown.contains("│ {measure.title.trim()} {figures} {change} │")
  }

  expect shown.contains("Sold Est. Order In Miss Spoil Left Order In Miss Spoil Left │")
  for i, day in bench.past.days {
    demand = "{day.date}"[5..] + " {day.sold} {ledger.estimate_cell(day)}"
    stock = "{day_cells(before.replay.entries[i])} {day_cells(after.replay.entries[i])}"
    expect shown.contains("{demand.trim()} {stock} │")
  }
}

test "Backspace erases a digit on a terminal that sends it as Ctrl-H" {
  expect screen_after("14\x08").contains("Reorder level 4 1 ")
}

test "each key works however the terminal spells it" {
  (before, usual, other) = each(
    ("", up, "\x1bOA"),
    ("", down, "\x1bOB"),
    ("", right, "\x1bOC"),
    ("", left, "\x1bOD"),
    ("", backspace, "\x08"),
    ("14sx", backspace, "\x08"),
    ("v]", "\x1b[H", each("\x1bOH", "\x1b[1~", "\x1b[7~")),
    ("v", "\x1b[F", each("\x1bOF", "\x1b[4~", "\x1b[8~")),
  )
  expect screen_after(before + usual) != screen_after(before)
  expect screen_after(before + other) == screen_after(before + usual)
}

test "the minimum takes a blank line of the form, and nothing else moves" {
  // A minimum of one case changes no order.
  keys = each("", "21", "\t\t0", "v", "s", down.repeat(4))
  var lines = Screen(milk_with_minimum(6), keys).lines()
  expect lines[7].starts_with("│ Minimum order 6 6 ││")
  lines[7] = lines[7].replace("Minimum order 6 6 ", "")
  expect lines == Screen(milk_with_minimum(0), keys).lines()
}

test "the largest minimum is whole, even above a problem" {
  lines = Screen(milk_with_minimum(999_999_999), "21").lines()
  expect lines[7].starts_with("│ Minimum order 999999999 999999999 ││")
  expect lines[8].starts_with("│ The reorder level is above the ││")
  expect lines[9].starts_with("│ target stock. ││")
}
