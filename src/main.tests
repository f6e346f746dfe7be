// These tests run the real main on a simulated machine, with a terminal.
import sockets { FakeSignals }
import system { FakeStdin, FakeStdout }
import unix { FakeTerminal }
import server/scenarios { HostProcess, run_command, write_file }
import ./end_to_end/planner {
  on_files, on_sample, open, press, recommendation, recommendation_in, saved_change, screen,
  words_in,
}
import ./end_to_end/shops {
  csv_of, rice_json, tea_json, yogurt_csv, yogurt_ending_in, yogurt_json, yogurt_with,
}
import ./keyboard { down, escape, left, right, up }
import ./ordering { Number }
import ./samples { Sales, date_of, milk_bench, milk_csv, milk_json, steady, with_minimum }

// Sets up a machine that has the program, product.json and sales.csv.
pub fn with_files(product: Str, sales: Str, scene: fn()) {
  files = [("product.json", product.bytes), ("sales.csv", sales.bytes)]
  scenarios.run(main, autostart: false, files: files, scene)
}

test "the terminal is put back after SIGTERM"
    with Env = system.FakeEnv.new(),
      Fs, Disk, FileInfo, FileControl = system.FakeDisk.new(),
      Log = system.FakeLog.new(),
      Signals = FakeSignals.new(),
      Stdin = FakeStdin { input: [], stays_open: true },
      Stdout, Console = FakeStdout.new(),
      Terminal = FakeTerminal.new() {
  run_as_written()  // If the signal were lost, the program would rightly keep running.
  Signals.after(1s, :term)
  var state = App(milk_bench())
  _ = run_on_screen(edit state, "changes")
  expect Terminal.mode is :normal and Signals.exit_signal == :term
}

// The words of a recommendation's table. Each side has one figure for each of these titles.
fn results(before: Str, after: Str) -> Text {
  titles =
    "Demand served,Worst period,Missed sales,Average stock,Spoilage,Orders placed".split(',').list()
  (was, now) = (before.words().list(), after.words().list())
  "Old Recommended " + List.filled_by(titles.size, i => "{titles[i]} {was[i]} {now[i]}").join(" ")
}

const old_yogurt = "~86.0% ~73.3% ~160 31.1 91 13"
const meets = "This pair meets the goal in every period."
const closest = "No pair up to the limit meets the goal in every period. This is the closest."

// All that's said of the sample, after its goal.
fn yogurt_advice() -> Text {
  "of demand in every period Limit: a target of 84 Recommended: level 49 and target 61 {meets} "
    + results(old_yogurt, "~97.9% ~95.2% ~23 ~25.9 ~8 ~33")
    + " Trial: the same rules, on the history without its last period, chose level 36 and target 54."
    + " In that period it served ~75.8%, and fell short of the goal."
}

test "r recommends a pair, which Escape leaves out of the form" with scenarios {
  on_sample("r", process => {
    expect recommendation(process).contains("◂ 95% ▸ {yogurt_advice()}")
    press(process, escape, "Reorder level 24 24 ")
    expect screen(process).contains("Target stock 84 84 ")

    // The old target is still the limit, and the level that's now above the target is no obstacle.
    press(process, "{down}10", "Target stock 84 10 ")
    process.type_text("r")
    expect recommendation(process).contains(yogurt_advice())
  })
}

test "Enter puts the pair in the form" with scenarios {
  on_sample("r\r", process => {
    expect screen(process).contains("Reorder level 24 49 ││ Missed sales ~160 ~23 ")
    expect screen(process).contains("Target stock 84 61 ")
  })
}

fn yogurt_section() -> Text {
  "Goal: serve at least 95% {yogurt_advice()}"
    + " Demand served in each period. Periods are 28 days, counted back from the last day,"
    + " and any days left over join the first. Old New"
    + " 2026-09-07 to 2026-10-04 ~84.6% ~100.0% 2026-10-05 to 2026-11-01 ~73.3% ~95.2%"
    + " 2026-11-02 to 2026-11-29 ~89.3% ~100.0% 2026-11-30 to 2026-12-27 ~93.6% ~96.8%"
}

test "a saved change has the recommendation that was accepted, and each period" with scenarios {
  on_sample("r\rs\r", _ => { expect recommendation_in(saved_change()) == yogurt_section() })
}

test "the section goes with an edit, and comes back as it was accepted" with scenarios {
  on_sample("r\r50s\r49r{right}{escape}s\r", _ => {
    expect recommendation_in(saved_change(1)) is none
    expect recommendation_in(saved_change(2)) == yogurt_section()
  })
}

test "a pair that's only seen and then typed gets no section" with scenarios {
  on_sample("r{escape}49{down}61s\r", _ => { expect recommendation_in(saved_change()) is none })
}

test "the arrows change the goal, which r shares with f" with scenarios {
  on_sample("r{right.repeat(5)}", process => {
    shown = recommendation(process)
    expect shown.contains("◂ 100% ▸") and shown.contains("level 55 and target 68 {meets}")
    expect shown.contains(results(old_yogurt, "~100.0% ~100.0% ~0 ~32.0 ~20 ~34"))
    expect shown.contains("chose level 41 and target 57. In that period it served ~86.4%")
    press(process, "{escape}f", "Find a reorder level")
    expect screen(process).contains("◂ 100% ▸")
  })
}

test "when no pair meets the goal, a higher target in the form raises the limit" with scenarios {
  on_sample("{down.repeat(3)}5r", process => {
    shown = recommendation(process)
    expect shown.contains("target of 84 Recommended: level 79 and target 83 {closest}")
    expect shown.contains(results(old_yogurt, "~96.5% ~90.8% ~40 ~23.6 ~5 ~47"))

    press(process, "{escape}{down.repeat(3)}150r", "target of 150")
    raised = recommendation(process)
    expect raised.contains("target of 150 Recommended: level 75 and target 99 {meets}")
    expect raised.contains(results(old_yogurt, "~98.0% ~96.2% ~22 ~29.6 ~13 ~27"))
  })
}

test "with no ordering days, the closest pair is the lowest" with scenarios {
  on_sample("{down.repeat(4)}135r", process => {
    shown = recommendation(process)
    expect shown.contains("Recommended: level 0 and target 0 {closest}")
    expect shown.contains(results(old_yogurt, "~5.2% ~0.0% ~1083 1.7 0 0"))
  })
}

test "other sales in the last period change the advice, and not the trial's pair" with scenarios {
  on_files(yogurt_json, yogurt_ending_in(5), "r", process => {
    shown = recommendation(process)
    expect shown.contains("Recommended: level 50 and target 54")
    expect shown.contains("chose level 36 and target 54. In that period it served ~92.8%")
  })
}

test "a shop that was never empty gets advice with no marks" with scenarios {
  sales = csv_of(steady(32, 5) + steady(28, 10), first_day: date_of(0))
  on_files(tea_json, sales, "r{left.repeat(5)}", process => {
    shown = recommendation(process)
    expect shown.contains("◂ 90% ▸") and shown.contains("level 0 and target 9 {meets}")
    expect shown.contains(results("100.0% 100.0% 0 11.3 0 44", "90.2% 90.0% 43 1.1 0 43"))
    expect shown.contains("chose level 0 and target 5. In that period it served 50.0%")

    press(process, "\rs\r", "Saved for review")
    section = recommendation_in(saved_change(stem: "tea")) else ""
    expect section.ends_with(
      "2026-01-05 to 2026-02-05 100.0% 90.6% 2026-02-06 to 2026-03-05 100.0% 90.0%"
    )
  })
}

test "55 days get advice, but no trial" with scenarios {
  on_files(tea_json, csv_of(steady(28, 5) + steady(27, 10)), "r", process => {
    shown = recommendation(process)
    expect shown.contains("level 0 and target 10") and shown.contains("A trial needs 56 days")
  })
}

fn on_sample_with_minimum(minimum: Number, keys: Str, scene: fn(HostProcess)) {
  on_files(with_minimum(yogurt_json, "{minimum}"), yogurt_csv, keys, scene)
}

// Returns the share served, missed sales, average stock and spoilage in the comparison.
fn compared(process: HostProcess, column: Size) -> Text {
  shown = screen(process)
  figures = ["Demand served", "Missed sales", "Average stock", "Spoilage"].map(title => {
    rest = shown.cut_text("││ {title} ").1 else panic("the comparison has every row")
    "{rest.words().list()[column]}"
  })

  figures.join(" ")
}

fn old_figures(process: HostProcess) -> Text { compared(process, 0) }

fn new_figures(process: HostProcess) -> Text { compared(process, 1) }

// Returns the orders in the saved change's ledger of the old or the new settings.
fn saved_orders(side: Str) -> List<Int> {
  document = saved_change() else panic("the change was saved")
  rest = document.cut_text("Day by day, {side} settings\n").1 else panic("it has both ledgers")
  rows = rest.cut_text("\n\n").0.lines()[2..]
  rows.filter_map(row => row.words().list().last_items(6)[0].to_int()).filter(units => units > 0)
}

test "a minimum raises the new settings' small orders, and leaves larger ones" with scenarios {
  on_sample_with_minimum(48, "49{down}61s\r", process => {
    expect old_figures(process) == "~86.0% ~160 31.1 91"
    expect new_figures(process) == "~99.0% ~11 ~36.8 ~44"
    expect Set.of(saved_orders("old")) == Set.of([72, 84])
    expect saved_orders("new").sorted() == List.filled(22, 48) + [60]
    expect saved_change() is some(document) and document.contains("Minimum order: 48 units")
  })
}

test "a minimum applies to the old settings too, and comes in whole cases" with scenarios {
  on_sample_with_minimum(each(Number(96), Number(85)), "+s\r", process => {
    expect old_figures(process) == "~78.5% ~245 ~37.6 ~176"
    expect saved_orders("old") == List.filled(11, 96)
  })
}

test "r and its trial replay with the minimum" with scenarios {
  on_sample_with_minimum(48, "r", process => {
    shown = recommendation(process)
    expect shown.contains("◂ 95% ▸") and shown.contains("level 46 and target 68 {meets}")
    expect shown.contains(results(old_yogurt, "~98.2% ~96.2% ~20 ~33.5 ~29 ~22"))
    expect shown.contains("chose level 44 and target 68. In that period it served ~83.0%")
  })
}

test "f replays with the minimum" with scenarios {
  on_sample_with_minimum(48, "{down}61f", process => {
    expect screen(process).contains("The lowest level that does is 43.")
    press(process, "\r", "Reorder level 24 43 ")
    expect new_figures(process) == "~96.5% ~40 ~30.6 ~25"
  })
}

test "a bad minimum is refused by its name, before the screen opens" with scenarios {
  product = with_minimum(milk_json, each("-1", "2.5", `"48"`, "1000000000", "null"))
  with_files(product, milk_csv, () => {
    ended = run_command("product.json sales.csv")
    expect ended.exit_code == 1 and ended.stdout.is_empty()
    expect ended.stderr.contains("can't read the product")
      and ended.stderr.contains("minimum_order")
  })
}

test "the form shows the minimum, and the keys pass over it" with scenarios {
  on_sample_with_minimum(48, "", process => {
    expect screen(process).contains("│ Minimum order 48 48 ││")
    expect old_figures(process) == "~86.0% ~160 31.1 91"
    press(process, "{down.repeat(5)}30", "Reorder level 24 30 ")
    press(process, "{up}2", "Ordering days M·W·F·· MTW·F·· ")
    expect screen(process).contains("│ Minimum order 48 48 ││")
  })
}

test "a minimum of 0 gives the same screens and saved change as none" with scenarios {
  with_files(yogurt_json, yogurt_csv, () => {
    write_file("zero.json", with_minimum(yogurt_json, "0"))
    without = open()
    zero = open("zero.json sales.csv")
    for (keys, expected) in [
      ("", "112 days replayed"),
      ("r", "level 49 and target 61"),
      ("\rs", "Reason"),
    ] {
      press(without, keys, expected)
      press(zero, keys, expected)
      expect screen(zero) == screen(without) and not screen(zero).contains("Minimum")
    }

    press(without, "\r", "Saved for review")
    press(zero, "\r", "Saved for review")
    expect saved_change(1) is not none and saved_change(2) == saved_change(1)
  })
}

test "asking again after accepting gives the same limit and trial, and saves them" with scenarios {
  (sales, pair, share) = each(
    (Text(yogurt_csv), "level 50 and target 51", "~91.0%"),
    (yogurt_ending_in(15), "level 54 and target 72", "~74.7%"),
  )
  offer = "Limit: a target of 100 Recommended: {pair}"
  trial = "chose level 38 and target 81. In that period it served {share}, and fell short"
  on_files(rice_json, sales, "{down}100r", process => {
    first = recommendation(process)
    expect first.contains(offer) and first.contains(trial)

    press(process, "\r", "Target stock")
    process.type_text("r")
    second = recommendation(process)
    expect second.contains(offer) and second.contains(trial)

    press(process, "\rs\r", "Saved for review")
    section = recommendation_in(saved_change(stem: "rice")) else ""
    expect section.contains(offer) and section.contains(trial)
  })
}

test "after accepting, an arrow doesn't move the limit, and a typed target does" with scenarios {
  on_files(rice_json, yogurt_csv, "{down}100r", process => {
    _ = recommendation(process)
    press(process, "\r{right}", "Target stock 36 52 ")
    process.type_text("r")
    held = recommendation(process)
    expect held.contains("Limit: a target of 100 ")
      and held.contains("chose level 38 and target 81.")

    press(process, "{escape}60", "Target stock 36 60 ")
    process.type_text("r")
    typed = recommendation(process)
    expect typed.contains("Limit: a target of 60 ")
    expect typed.contains("chose level 49 and target 58. In that period it served ~80.4%")
  })
}

test "until a recommendation is accepted, an arrow moves the limit" with scenarios {
  on_sample("{down}{right}r", process => {
    expect recommendation(process).contains("Limit: a target of 85 ")
  })
}

fn ran_out_for_seven_weeks() -> Text { csv_of(steady(7, 5) + List.filled(49, Sales.empty(12))) }

fn nothing_added(days: Int) -> Text {
  "{days} empty days had nothing added, so more sales may have been missed."
}

test "a shelf that ran out for seven weeks has its missed sales marked" with scenarios {
  on_files(yogurt_with("reorder_level", 24, 60), ran_out_for_seven_weeks(), "", process => {
    expect screen(process).contains("Missed sales ~0 ~0 same")
  })
}

test "f, r and a saved change warn of empty days with nothing added" with scenarios {
  on_files(yogurt_with("reorder_level", 24, 60), ran_out_for_seven_weeks(), "f", process => {
    expect screen(process).contains("The lowest level that does is 36.")
    expect screen(process).contains("49 empty days had nothing added")
    press(process, "\rs\r", "Saved for review")
    expect words_in(saved_change(1)).contains(nothing_added(49))
    expect recommendation_in(saved_change(1)) is none

    process.type_text("r")
    shown = recommendation(process)
    expect shown.contains("level 36 and target 49") and shown.contains("Missed sales ~0 ~12 ")
    expect shown.contains(nothing_added(49))
    press(process, "\rs\r", "Saved for review")
    expect (recommendation_in(saved_change(2)) else "").contains(nothing_added(49))
  })
}

fn never_stocked(keys: Str, scene: fn(HostProcess)) {
  on_files(
    yogurt_with("opening_stock", 60, 0),
    csv_of(List.filled(56, Sales.empty(0))),
    keys,
    scene,
  )
}

test "a shelf that was never stocked doesn't meet the goal without a warning" with scenarios {
  never_stocked("r", process => {
    shown = recommendation(process)
    expect shown.contains("level 0 and target 0 {meets}") and shown.contains(nothing_added(56))
    press(process, "{escape}f", "The lowest level that does is 0.")
    expect screen(process).contains("56 empty days had nothing added")
  })
}

const no_order = "The proposed settings place no order, so this history doesn't test them."

// The opening stock lasts for all of these 112 days.
fn barely_selling(keys: Str, scene: fn(HostProcess)) {
  sales = List.filled_by(112, day => Sales.stocked(day % 2))
  on_files(yogurt_json.replace(`"shelf_life_days": 8,`, ""), csv_of(sales), keys, scene)
}

test "f and r warn when what they offer places no order, and of nothing else" with scenarios {
  barely_selling("r", process => {
    shown = recommendation(process)
    expect shown.contains("level 0 and target 0 {meets} {no_order} Old Recommended")
    expect shown.contains("Demand served 100.0% 100.0%")

    press(process, "{escape}f", "The lowest level that does is 0.")
    expect screen(process).contains("place no order")
    expect not screen(process).contains("nothing added")
  })
}

test "a saved change warns just when its new settings place no order" with scenarios {
  (level, is_warned) = each((0, true), (25, false))
  barely_selling("{level}s\r", _ => {
    expect words_in(saved_change()).contains(no_order) == is_warned
  })
}

test "on a shelf that was never stocked, r's pair places no order and f's level does"
    with scenarios {
  never_stocked("r", process => {
    expect recommendation(process).contains(no_order)
    press(process, "{escape}f", "The lowest level that does is 0.")
    expect not screen(process).contains("place no order")
  })
}

fn missed_early(missed: Str, demand: Str) -> Text {
  "Sales missed before the first possible delivery already fail the goal"
    + " ({missed} of a period's {demand}), so a higher limit won't help."
}

test "r says when sales that no delivery could reach already fail the goal" with scenarios {
  on_files(yogurt_with("opening_stock", 60, 0), yogurt_csv, "r", process => {
    shown = recommendation(process)
    expect shown.contains("level 49 and target 61 {closest} {missed_early("~15", "~280")} Old ")
    expect shown.cut_text("Worst period ").1?.words().get(1) == "~94.6%"

    press(process, left, "◂ 94% ▸")
    expect recommendation(process).contains("level 49 and target 61 {meets} Old ")
  })
}

fn has_warning(text: Str) -> Bool {
  ["nothing added", "place no order", "first possible delivery"].any(words => text.contains(words))
}

test "the sample has no warning, even when no pair meets the goal" with scenarios {
  on_sample("f", process => {
    expect screen(process).contains("does is 33.") and not has_warning(screen(process))
    process.type_text("{escape}r")
    expect not has_warning(recommendation(process))
    press(process, "\rs\r", "Saved for review")
    expect not has_warning(words_in(saved_change()))

    process.type_text("{down.repeat(3)}5r")
    shown = recommendation(process)
    expect shown.contains(closest) and not has_warning(shown)
  })
}

test "all three warnings are whole in r's dialog, and are saved" with scenarios {
  product = yogurt_with("opening_stock", 60, 0, yogurt_with("reorder_level", 24, 60))
  said = "Recommended: level 0 and target 0 {closest}"
    + " {nothing_added(49)} {no_order} {missed_early("~287", "~287")} Old Recommended"
  on_files(product, ran_out_for_seven_weeks(), "{down.repeat(4)}135r", process => {
    shown = recommendation(process)
    expect shown.contains("Recommend a level and a target") and shown.contains(said)
    expect shown.contains("Missed sales ~10 ~623 ") and shown.contains("Orders placed ")
    expect shown.contains("In that period it served ~0.0%, and fell short of the goal.")
    expect shown.contains("enter use it left lower right higher escape cancel")

    press(process, "\rs\r", "Saved for review")
    expect (recommendation_in(saved_change()) else "").contains(said)
  })
}
