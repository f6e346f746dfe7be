// Finding, recommending, saving and quitting, as the screen shows them.
import ./app { ask_for_recommendation }
import ./keyboard { down, escape, left, right }
import ./ordering { Number }
import ./samples { Few, Sales, Shop, milk_bench, milk_change, milk_selling, steady }
import ./screen { Screen, screen_after }
import ./spacing { dialog_words }

fn cells_of(screen: Str, columns: Size) -> List<List<Char>> {
  screen.split('\n').map(line => line.pad_end(columns).char_list())
}

// Blanks out the box that has this title, which leaves what shows around it.
fn around_dialog(screen: Str, columns: Size, title: Str) -> List<List<Char>> {
  var cells = cells_of(screen, columns)
  top = screen.lines().find_where(line => line.contains("╭ {title}")) else panic("it's open")
  first = screen.lines()[top].cut_text("╭ {title}").0.char_count()
  last = first + (cells[top][first..].find('╮') else panic("it has a corner"))
  height = cells[top..].find_where(row => row[first] == '╰') else panic("it has a bottom")
  for row in top..=top + height {
    for column in first..=last { cells[row][column] = ' ' }
  }

  cells
}

fn is_in_figure(char: Char) -> Bool { char is '0'..='9' | '~' | '+' | '-' | '.' | '%' | '?' | '…' }

test "f finds a level, which Enter uses and Esc doesn't" {
  expect screen_after("f").contains("The lowest level that does is 12.")
  expect screen_after("f\r").contains("Reorder level 4 12 ││ Missed sales ~8 ~0")
  expect screen_after("f{escape}") == screen_after("")
}

test "the search is of the form's settings, and its figures are the ones that the form then shows" {
  keys = "\t\t\t0f"  // With no delay, a lower level will do.
  expect screen_after(keys).contains("The lowest level that does is 11.")
  expect screen_after(keys).contains("Average stock ~10.7")
  expect screen_after("{keys}\r").contains("Average stock 6.8 ~10.7")
}

test "the arrows change the goal, and the search runs again" {
  expect screen_after("f{left.repeat(40)}").contains("The lowest level that does is 0.")
  expect screen_after("f{right.repeat(9)}").contains("◂ 100% ▸")
}

test "the search says when no level is enough, even if the form's is above the target" {
  expect screen_after("\t1f").contains("No level up to the target stock does.")
}

test "a long search shows its progress, offers nothing early, and can be canceled" {
  var screen = Screen(milk_bench(), "\t999999999\t\t30f\r")
  first = copy screen.text
  expect first.contains("of 1000000000 levels")

  screen.session.advance(1ms)
  screen.draw()
  expect screen.text != first

  screen.press(escape)
  expect not screen.text.contains("levels")
  expect screen.state.bench.form.reorder_level == 4
}

test "with a case of 0, neither search opens" {
  expect screen_after("\t\t0{each("f", "r")}") == screen_after("\t\t0")
}

test "a long search for a pair shows its progress, offers nothing early, and can be canceled" {
  var screen = Screen(milk_bench(), "\t999999999r\r")
  first = copy screen.text
  expect first.contains("of 500000000500000000 pairs") and not first.contains("use it")

  screen.session.advance(1ms)
  screen.draw()
  expect screen.text != first

  screen.press(right)
  expect screen.text.contains("◂ 96% ▸ of demand in every period")

  screen.press(escape)
  expect not screen.text.contains("pairs")
  expect screen.state.bench.form.reorder_level == 4
    and screen.state.bench.form.target_stock == 999_999_999
}

test "the recommendation is whole at 80 by 24, even with huge figures" {
  sales = steady(3, 999_999_999) + List.filled(3000, Sales.empty(1))
  var screen = Screen(milk_selling(sales))
  ask_for_recommendation(edit screen.state)
  screen.draw()
  shown = screen.words()
  expect shown.contains("Recommend a level and a target") and shown.contains("escape cancel")
  expect shown.contains("This is the closest.") and shown.contains("fell short of the goal.")
  expect shown.contains("│ Missed sales ~3002999966121 ~30029999")
}

test "the recommendation is whole with the widest warnings, alone or together" {
  // The first period is as long and as busy as can be, and nothing comes until it's over.
  busy = steady(54, 999_999_999) + [Sales.empty(999_999_998)]
  (later, days_off, count) =
    each((steady(28, 1), "", 1), (List.filled(1008, Sales.empty(999_999_999)), "135", 3))
  screen = Screen(milk_selling(busy + later), "\t\t\t55\t{days_off}r")
  shown = dialog_words(screen.text)

  :recommendation(recommended) = screen.state.dialog else panic("the search is short")
  sentences = warnings.of_recommendation(recommended)
  expect sentences.size == count
  for sentence in sentences { expect shown.contains(sentence.replace("\n", " ")) }
  expect shown.starts_with("╭ Recommend a level") and shown.contains("escape cancel ╰─")
}

test "s saves the form's settings with a reason, in which letters aren't commands" {
  expect screen_after("14squiet 7s\r").ends_with("Saved for review: level 14, quiet 7s")
  expect screen_after("14s\r{down}").ends_with("q quit")
  expect screen_after("14s{escape}") == screen_after("14")
}

test "there's no saving a form that's unchanged or makes no sense" {
  expect screen_after("s").ends_with("Not saved. The new settings are the same as the old.")
  expect screen_after("21s").ends_with("Not saved. The reorder level is above the target stock.")
}

test "a save that fails says so, and keeps the reason" {
  expect screen_after("14sfull\r").contains("Not saved.")
  expect screen_after("14sfull\rs!\r").ends_with("Saved for review: level 14, full!")
}

test "a pasted reason can't put extra lines or escape codes in the document" {
  var screen = Screen(milk_bench(), "14s")
  screen.session.send_event(:paste("late\nvan\x1b[2J"))
  screen.draw()
  document = milk_change(14, screen.state.reason).document()
  expect document.contains("Reason: late van") and not document.contains("\x1b")
}

test "q quits at once if nothing would be lost" {
  expect Screen(milk_bench(), each("q", "+-q", "14s\rq")).session.has_quit()
}

test "otherwise it asks first" {
  keys = each("14q", "21q", "14s\r+q", "14sfull\rq")
  (answer, quits) = each(("", false), ("ny", false), ("y", true))
  expect Screen(milk_bench(), keys + answer).session.has_quit() == quits
}

test "a save that's canceled doesn't count as one" {
  var screen = Screen(milk_bench())
  screen.session.send_keys("14s{escape}q", uses_alt: false)
  screen.draw()
  expect screen.text.contains("Quit without saving")
}

test "the form can't be edited behind a dialog" {
  expect screen_after("14{each("f", "r", "s", "q")}7+{down}{escape}") == screen_after("14")
}

test "keys that come straight after a dialog closes reach the form" {
  key = each("]", "7")
  expect screen_after("14vqn{key}") == screen_after("14v{key}")
}

test "behind any dialog, on any screen, each figure is whole or isn't shown" (
  shop: Shop,
  sold: Number,
  wider: u8,
  taller: Few,
  shows_days: Bool,
) {
  set_time_limit(120s)
  (key, title) = each(("f", "Find"), ("r", "Recommend"), ("s", "Save"), ("q", "Quit"))
  bench = milk_selling(shop.sales_over(30) + [Sales.stocked(sold), :empty(0)])
  columns = 80 + wider % 64
  var screen = Screen(bench, if shows_days { "14v" } else { "14" }, size: (columns, 24 + taller))
  uncovered = copy screen.text

  screen.press(key)
  around = around_dialog(screen.text, columns, title)
  for row, cells in cells_of(uncovered, columns) {
    var first = 0
    for end in 0..=columns {
      if end < columns and is_in_figure(cells[end]) { continue }
      shown = around[row][first..end]
      expect shown.all(char => char == ' ') or (shown == cells[first..end] and not shown.has('…'))
      first = end + 1
    }
  }

  screen.press(escape)
  expect screen.text == uncovered
}
