// A supplier's minimum order.
import server/scenarios { HostProcess, run_command, write_file }
import ../keyboard { down, up }
import ../main { with_files }
import ../ordering { Number }
import ../samples { milk_csv, milk_json, with_minimum }
import ./planner { on_files, open, press, recommendation, saved_change, screen }
import ./shops { yogurt_csv, yogurt_json }
import ./wording { meets, old_yogurt, results }

fn on_sample_with_minimum(minimum: Number, keys: Str, scene: fn(HostProcess)) {
  on_files(with_minimum(yogurt_json, "{minimum}"), yogurt_csv, keys, scene)
}

// Returns the share served, missed sales, average stock and spoilage in the comparison.
fn compared(process: HostProcess, column: Size) -> Text {
  shown = screen(process)
  figures = ["Demand served", "Missed sales", "Average stock", "Spoilage"].map(title => {
    rest = shown.cut_text("││ {title} ").1 else panic("the comparison has every row")
    "{rest.words().list()[column]}"
  })

  figures.join(" ")
}

fn old_figures(process: HostProcess) -> Text { compared(process, 0) }

fn new_figures(process: HostProcess) -> Text { compared(process, 1) }

// Returns the orders in the saved change's ledger of the old or the new settings.
fn saved_orders(side: Str) -> List<Int> {
  document = saved_change() else panic("the change was saved")
  rest = document.cut_text("Day by day, {side} settings\n").1 else panic("it has both ledgers")
  rows = rest.cut_text("\n\n").0.lines()[2..]
  rows.filter_map(row => row.words().list().last_items(6)[0].to_int()).filter(units => units > 0)
}

test "a minimum raises the new settings' small orders, and leaves larger ones" with scenarios {
  on_sample_with_minimum(48, "49{down}61s\r", process => {
    expect old_figures(process) == "~86.0% ~160 31.1 91"
    expect new_figures(process) == "~99.0% ~11 ~36.8 ~44"
    expect Set.of(saved_orders("old")) == Set.of([72, 84])
    expect saved_orders("new").sorted() == List.filled(22, 48) + [60]
    expect saved_change() is some(document) and document.contains("Minimum order: 48 units")
  })
}

test "a minimum applies to the old settings too, and comes in whole cases" with scenarios {
  on_sample_with_minimum(each(Number(96), Number(85)), "+s\r", process => {
    expect old_figures(process) == "~78.5% ~245 ~37.6 ~176"
    expect saved_orders("old") == List.filled(11, 96)
  })
}

test "r and its trial replay with the minimum" with scenarios {
  on_sample_with_minimum(48, "r", process => {
    shown = recommendation(process)
    expect shown.contains("◂ 95% ▸") and shown.contains("level 46 and target 68 {meets}")
    expect shown.contains(results(old_yogurt, "~98.2% ~96.2% ~20 ~33.5 ~29 ~22"))
    expect shown.contains("chose level 44 and target 68. In that period it served ~83.0%")
  })
}

test "f replays with the minimum" with scenarios {
  on_sample_with_minimum(48, "{down}61f", process => {
    expect screen(process).contains("The lowest level that does is 43.")
    press(process, "\r", "Reorder level 24 43 ")
    expect new_figures(process) == "~96.5% ~40 ~30.6 ~25"
  })
}

test "a bad minimum is refused by its name, before the screen opens" with scenarios {
  product = with_minimum(milk_json, each("-1", "2.5", `"48"`, "1000000000", "null"))
  with_files(product, milk_csv, () => {
    ended = run_command("product.json sales.csv")
    expect ended.exit_code == 1 and ended.stdout.is_empty()
    expect ended.stderr.contains("can't read the product")
      and ended.stderr.contains("minimum_order")
  })
}

test "the form shows the minimum, and the keys pass over it" with scenarios {
  on_sample_with_minimum(48, "", process => {
    expect screen(process).contains("│ Minimum order 48 48 ││")
    expect old_figures(process) == "~86.0% ~160 31.1 91"
    press(process, "{down.repeat(5)}30", "Reorder level 24 30 ")
    press(process, "{up}2", "Ordering days M·W·F·· MTW·F·· ")
    expect screen(process).contains("│ Minimum order 48 48 ││")
  })
}

test "a minimum of 0 gives the same screens and saved change as none" with scenarios {
  with_files(yogurt_json, yogurt_csv, () => {
    write_file("zero.json", with_minimum(yogurt_json, "0"))
    without = open()
    zero = open("zero.json sales.csv")
    for (keys, expected) in [
      ("", "112 days replayed"),
      ("r", "level 49 and target 61"),
      ("\rs", "Reason"),
    ] {
      press(without, keys, expected)
      press(zero, keys, expected)
      expect screen(zero) == screen(without) and not screen(zero).contains("Minimum")
    }

    press(without, "\r", "Saved for review")
    press(zero, "\r", "Saved for review")
    expect saved_change(1) is not none and saved_change(2) == saved_change(1)
  })
}
