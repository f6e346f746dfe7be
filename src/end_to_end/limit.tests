// What moves the limit of `r` and its trial, and what leaves it held.
import server/scenarios
import ../keyboard { down, escape, right }
import ./planner { on_files, on_sample, press, recommendation, recommendation_in, saved_change }
import ./shops { rice_json, yogurt_csv, yogurt_ending_in }

test "asking again after accepting gives the same limit and trial, and saves them" with scenarios {
  (sales, pair, share) = each(
    (Text(yogurt_csv), "level 50 and target 51", "~91.0%"),
    (yogurt_ending_in(15), "level 54 and target 72", "~74.7%"),
  )
  offer = "Limit: a target of 100 Recommended: {pair}"
  trial = "chose level 38 and target 81. In that period it served {share}, and fell short"
  on_files(rice_json, sales, "{down}100r", process => {
    first = recommendation(process)
    expect first.contains(offer) and first.contains(trial)

    press(process, "\r", "Target stock")
    process.type_text("r")
    second = recommendation(process)
    expect second.contains(offer) and second.contains(trial)

    press(process, "\rs\r", "Saved for review")
    section = recommendation_in(saved_change(stem: "rice")) else ""
    expect section.contains(offer) and section.contains(trial)
  })
}

test "after accepting, an arrow doesn't move the limit, and a typed target does" with scenarios {
  on_files(rice_json, yogurt_csv, "{down}100r", process => {
    _ = recommendation(process)
    press(process, "\r{right}", "Target stock 36 52 ")
    process.type_text("r")
    held = recommendation(process)
    expect held.contains("Limit: a target of 100 ")
      and held.contains("chose level 38 and target 81.")

    press(process, "{escape}60", "Target stock 36 60 ")
    process.type_text("r")
    typed = recommendation(process)
    expect typed.contains("Limit: a target of 60 ")
    expect typed.contains("chose level 49 and target 58. In that period it served ~80.4%")
  })
}

test "until a recommendation is accepted, an arrow moves the limit" with scenarios {
  on_sample("{down}{right}r", process => {
    expect recommendation(process).contains("Limit: a target of 85 ")
  })
}
