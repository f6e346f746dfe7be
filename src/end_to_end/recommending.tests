// What `r` recommends, and how that reaches the form and a saved change.
import server/scenarios
import ../keyboard { down, escape, left, right }
import ../samples { date_of, steady }
import ./planner {
  on_files, on_sample, press, recommendation, recommendation_in, saved_change, screen,
}
import ./shops { csv_of, tea_json, yogurt_ending_in, yogurt_json }
import ./wording { closest, meets, old_yogurt, results }

// All that's said of the sample, after its goal.
fn yogurt_recommendation() -> Text {
  "of demand in every period Limit: a target of 84 Recommended: level 49 and target 61 {meets} "
    + results(old_yogurt, "~97.9% ~95.2% ~23 ~25.9 ~8 ~33")
    + " Trial: the same rules, on the history without its last period, chose level 36 and target 54."
    + " In that period it served ~75.8%, and fell short of the goal."
}

fn yogurt_section() -> Text {
  "Goal: serve at least 95% {yogurt_recommendation()}"
    + " Demand served in each period. Periods are 28 days, counted back from the last day,"
    + " and any days left over join the first. Old New"
    + " 2026-09-07 to 2026-10-04 ~84.6% ~100.0% 2026-10-05 to 2026-11-01 ~73.3% ~95.2%"
    + " 2026-11-02 to 2026-11-29 ~89.3% ~100.0% 2026-11-30 to 2026-12-27 ~93.6% ~96.8%"
}

test "r recommends a pair, which Escape leaves out of the form" with scenarios {
  on_sample("r", process => {
    expect recommendation(process).contains("◂ 95% ▸ {yogurt_recommendation()}")
    press(process, escape, "Reorder level 24 24 ")
    expect screen(process).contains("Target stock 84 84 ")

    // The old target is still the limit, and the level that's now above the target is no obstacle.
    press(process, "{down}10", "Target stock 84 10 ")
    process.type_text("r")
    expect recommendation(process).contains(yogurt_recommendation())
  })
}

test "Enter puts the pair in the form" with scenarios {
  on_sample("r\r", process => {
    expect screen(process).contains("Reorder level 24 49 ││ Missed sales ~160 ~23 ")
    expect screen(process).contains("Target stock 84 61 ")
  })
}

test "a saved change has the recommendation that was accepted, and each period" with scenarios {
  on_sample("r\rs\r", _ => { expect recommendation_in(saved_change()) == yogurt_section() })
}

test "the section goes with an edit, and comes back as it was accepted" with scenarios {
  on_sample("r\r50s\r49r{right}{escape}s\r", _ => {
    expect recommendation_in(saved_change(1)) is none
    expect recommendation_in(saved_change(2)) == yogurt_section()
  })
}

test "a pair that's only seen and then typed gets no section" with scenarios {
  on_sample("r{escape}49{down}61s\r", _ => { expect recommendation_in(saved_change()) is none })
}

test "the arrows change the goal, which r shares with f" with scenarios {
  on_sample("r{right.repeat(5)}", process => {
    shown = recommendation(process)
    expect shown.contains("◂ 100% ▸") and shown.contains("level 55 and target 68 {meets}")
    expect shown.contains(results(old_yogurt, "~100.0% ~100.0% ~0 ~32.0 ~20 ~34"))
    expect shown.contains("chose level 41 and target 57. In that period it served ~86.4%")
    press(process, "{escape}f", "Find a reorder level")
    expect screen(process).contains("◂ 100% ▸")
  })
}

test "when no pair meets the goal, a higher target in the form raises the limit" with scenarios {
  on_sample("{down.repeat(3)}5r", process => {
    shown = recommendation(process)
    expect shown.contains("target of 84 Recommended: level 79 and target 83 {closest}")
    expect shown.contains(results(old_yogurt, "~96.5% ~90.8% ~40 ~23.6 ~5 ~47"))

    press(process, "{escape}{down.repeat(3)}150r", "target of 150")
    raised = recommendation(process)
    expect raised.contains("target of 150 Recommended: level 75 and target 99 {meets}")
    expect raised.contains(results(old_yogurt, "~98.0% ~96.2% ~22 ~29.6 ~13 ~27"))
  })
}

test "with no ordering days, the closest pair is the lowest" with scenarios {
  on_sample("{down.repeat(4)}135r", process => {
    shown = recommendation(process)
    expect shown.contains("Recommended: level 0 and target 0 {closest}")
    expect shown.contains(results(old_yogurt, "~5.2% ~0.0% ~1083 1.7 0 0"))
  })
}

test "other sales in the last period change the recommended pair, and not the trial's"
    with scenarios {
  on_files(yogurt_json, yogurt_ending_in(5), "r", process => {
    shown = recommendation(process)
    expect shown.contains("Recommended: level 50 and target 54")
    expect shown.contains("chose level 36 and target 54. In that period it served ~92.8%")
  })
}

test "a shop that was never empty gets a recommendation with no marks" with scenarios {
  sales = csv_of(steady(32, 5) + steady(28, 10), first_day: date_of(0))
  on_files(tea_json, sales, "r{left.repeat(5)}", process => {
    shown = recommendation(process)
    expect shown.contains("◂ 90% ▸") and shown.contains("level 0 and target 9 {meets}")
    expect shown.contains(results("100.0% 100.0% 0 11.3 0 44", "90.2% 90.0% 43 1.1 0 43"))
    expect shown.contains("chose level 0 and target 5. In that period it served 50.0%")

    press(process, "\rs\r", "Saved for review")
    section = recommendation_in(saved_change(stem: "tea")) else ""
    expect section.ends_with(
      "2026-01-05 to 2026-02-05 100.0% 90.6% 2026-02-06 to 2026-03-05 100.0% 90.0%"
    )
  })
}

test "55 days get a recommendation, but no trial" with scenarios {
  on_files(tea_json, csv_of(steady(28, 5) + steady(27, 10)), "r", process => {
    shown = recommendation(process)
    expect shown.contains("level 0 and target 10") and shown.contains("A trial needs 56 days")
  })
}
