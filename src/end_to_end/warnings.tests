// The warnings in `f`'s and `r`'s dialogs, and in a saved change.
import server/scenarios { HostProcess }
import ../keyboard { down, escape, left }
import ../samples { Sales, steady }
import ../spacing { dialog_words }
import ./planner {
  on_files, on_sample, press, recommendation, recommendation_in, saved_change, screen, words_in,
}
import ./shops { csv_of, yogurt_csv, yogurt_json, yogurt_with }
import ./wording { closest, meets }

const no_order = "The proposed settings place no order, so this history doesn't test them."

fn nothing_added(days: Int) -> Text {
  "{days} empty days had nothing added, so more sales may have been missed."
}

fn missed_early(missed: Str, demand: Str) -> Text {
  "Sales missed before the first possible delivery already fail the goal"
    + " ({missed} of a period's {demand}), so a higher limit won't help."
}

fn has_warning(text: Str) -> Bool {
  ["nothing added", "place no order", "first possible delivery"].any(words => text.contains(words))
}

fn ran_out_for_seven_weeks() -> Text { csv_of(steady(7, 5) + List.filled(49, Sales.empty(12))) }

fn never_stocked(keys: Str, scene: fn(HostProcess)) {
  on_files(
    yogurt_with("opening_stock", 60, 0),
    csv_of(List.filled(56, Sales.empty(0))),
    keys,
    scene,
  )
}

// The opening stock lasts for all of these 112 days.
fn barely_selling(keys: Str, scene: fn(HostProcess)) {
  sales = List.filled_by(112, day => Sales.stocked(day % 2))
  on_files(yogurt_json.replace(`"shelf_life_days": 8,`, ""), csv_of(sales), keys, scene)
}

test "a shelf that ran out for seven weeks has its missed sales marked" with scenarios {
  on_files(yogurt_with("reorder_level", 24, 60), ran_out_for_seven_weeks(), "", process => {
    expect screen(process).contains("Missed sales ~0 ~0 same")
  })
}

test "f, r and a saved change warn of empty days with nothing added" with scenarios {
  on_files(yogurt_with("reorder_level", 24, 60), ran_out_for_seven_weeks(), "f", process => {
    expect screen(process).contains("The lowest level that does is 36.")
    expect screen(process).contains("49 empty days had nothing added")
    press(process, "\rs\r", "Saved for review")
    expect words_in(saved_change(1)).contains(nothing_added(49))
    expect recommendation_in(saved_change(1)) is none

    process.type_text("r")
    shown = recommendation(process)
    expect shown.contains("level 36 and target 49") and shown.contains("Missed sales ~0 ~12 ")
    expect shown.contains(nothing_added(49))
    press(process, "\rs\r", "Saved for review")
    expect (recommendation_in(saved_change(2)) else "").contains(nothing_added(49))
  })
}

test "a shelf that was never stocked doesn't meet the goal without a warning" with scenarios {
  never_stocked("r", process => {
    shown = recommendation(process)
    expect shown.contains("level 0 and target 0 {meets}") and shown.contains(nothing_added(56))
    press(process, "{escape}f", "The lowest level that does is 0.")
    expect screen(process).contains("56 empty days had nothing added")
  })
}

test "f and r warn when what they offer places no order, and of nothing else" with scenarios {
  barely_selling("r", process => {
    shown = recommendation(process)
    expect shown.contains("level 0 and target 0 {meets} {no_order} Old Recommended")
    expect shown.contains("Demand served 100.0% 100.0%")

    press(process, "{escape}f", "The lowest level that does is 0.")
    expect screen(process).contains("place no order")
    expect not screen(process).contains("nothing added")
  })
}

test "a saved change warns just when its new settings place no order" with scenarios {
  (level, is_warned) = each((0, true), (25, false))
  barely_selling("{level}s\r", _ => {
    expect words_in(saved_change()).contains(no_order) == is_warned
  })
}

test "on a shelf that was never stocked, r's pair places no order and f's level does"
    with scenarios {
  never_stocked("r", process => {
    expect recommendation(process).contains(no_order)
    press(process, "{escape}f", "The lowest level that does is 0.")
    expect not screen(process).contains("place no order")
  })
}

test "r says when sales that no delivery could reach already fail the goal" with scenarios {
  on_files(yogurt_with("opening_stock", 60, 0), yogurt_csv, "r", process => {
    shown = recommendation(process)
    expect shown.contains("level 49 and target 61 {closest} {missed_early("~15", "~280")} Old ")
    expect shown.cut_text("Worst period ").1?.words().get(1) == "~94.6%"

    press(process, left, "◂ 94% ▸")
    expect recommendation(process).contains("level 49 and target 61 {meets} Old ")
  })
}

test "the sample has no warning, even when no pair meets the goal" with scenarios {
  on_sample("f", process => {
    expect screen(process).contains("does is 33.") and not has_warning(screen(process))
    process.type_text("{escape}r")
    expect not has_warning(recommendation(process))
    press(process, "\rs\r", "Saved for review")
    expect not has_warning(words_in(saved_change()))

    process.type_text("{down.repeat(3)}5r")
    shown = recommendation(process)
    expect shown.contains(closest) and not has_warning(shown)
  })
}

test "all three warnings are whole in r's dialog, and are saved" with scenarios {
  product = yogurt_with("opening_stock", 60, 0, yogurt_with("reorder_level", 24, 60))
  said = "Recommended: level 0 and target 0 {closest}"
    + " {nothing_added(49)} {no_order} {missed_early("~287", "~287")} Old Recommended"
  on_files(product, ran_out_for_seven_weeks(), "{down.repeat(4)}135r", process => {
    shown = recommendation(process)
    expect shown.contains("Recommend a level and a target") and shown.contains(said)
    expect shown.contains("Missed sales ~10 ~623 ") and shown.contains("Orders placed ")
    expect shown.contains("In that period it served ~0.0%, and fell short of the goal.")
    expect shown.contains("enter use it left lower right higher escape cancel")

    press(process, "\rs\r", "Saved for review")
    expect (recommendation_in(saved_change()) else "").contains(said)
  })
}

test "when nothing can come until the second period, r gives the first one's figures"
    with scenarios {
  on_sample("{down.repeat(3)}30r", process => {
    shown = recommendation(process)
    expect shown.contains("level 72 and target 79 {closest} {missed_early("~220", "~280")} Old ")
    expect shown.contains("Worst period ~73.3% ~21.4% ")
  })
}

test "f's dialog is whole with both of its warnings, and never has r's third" with scenarios {
  product = yogurt_with("opening_stock", 60, 0, yogurt_with("reorder_level", 24, 60))
  on_files(product, ran_out_for_seven_weeks(), "{down.repeat(4)}135f", process => {
    shown = dialog_words(screen(process))
    expect shown.contains("The closest is 0. {nothing_added(49)} {no_order} Demand served ")
    expect shown.contains("Missed sales ~623 ") and not shown.contains("first possible delivery")
    expect shown.starts_with("╭ Find a reorder level") and shown.contains("escape cancel ╰─")
  })
}

test "the goal stops at 1%, and r has no warning there" with scenarios {
  on_sample("f{left.repeat(100)}", process => {
    found = dialog_words(screen(process))
    expect found.contains("◂ 1% ▸ of demand The lowest level that does is 0. Demand served ~72.7% ")

    process.type_text("{escape}r")
    shown = recommendation(process)
    expect shown.contains("◂ 1% ▸") and shown.contains("level 0 and target 1 {meets} Old ")
    expect shown.contains("Worst period ~73.3% ~20.6% ") and not has_warning(shown)
  })
}
