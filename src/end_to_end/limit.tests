// What moves the limit of `r` and its trial, and what leaves it held.
import server/scenarios
import ../keyboard { backspace, down, escape, right }
import ./planner {
  on_files, on_sample, press, recommendation, recommendation_in, saved_change, screen, words_in,
}
import ./shops { rice_json, yogurt_csv, yogurt_ending_in }

test "asking again after accepting gives the same limit and trial, and saves them" with scenarios {
  (sales, pair, share) = each(
    (Text(yogurt_csv), "level 50 and target 51", "~91.0%"),
    (yogurt_ending_in(15), "level 54 and target 72", "~74.7%"),
  )
  offer = "Limit: a target of 100 Recommended: {pair}"
  trial = "chose level 38 and target 81. In that period it served {share}, and fell short"
  on_files(rice_json, sales, "{down}100r", process => {
    first = recommendation(process)
    expect first.contains(offer) and first.contains(trial)

    press(process, "\r", "Target stock")
    process.type_text("r")
    second = recommendation(process)
    expect second.contains(offer) and second.contains(trial)

    press(process, "\rs\r", "Saved for review")
    section = recommendation_in(saved_change(stem: "rice")) else ""
    expect section.contains(offer) and section.contains(trial)
  })
}

test "after accepting, an arrow doesn't move the limit, and a typed target does" with scenarios {
  on_files(rice_json, yogurt_csv, "{down}100r", process => {
    _ = recommendation(process)
    press(process, "\r{right}", "Target stock 36 52 ")
    process.type_text("r")
    held = recommendation(process)
    expect held.contains("Limit: a target of 100 ")
      and held.contains("chose level 38 and target 81.")

    press(process, "{escape}60", "Target stock 36 60 ")
    process.type_text("r")
    typed = recommendation(process)
    expect typed.contains("Limit: a target of 60 ")
    expect typed.contains("chose level 49 and target 58. In that period it served ~80.4%")
  })
}

test "until a recommendation is accepted, an arrow moves the limit" with scenarios {
  on_sample("{down}{right}r", process => {
    expect recommendation(process).contains("Limit: a target of 85 ")
  })
}

test "Backspace and then a digit is a typed target, and frees the limit" with scenarios {
  on_files(rice_json, yogurt_csv, "{down}100r", process => {
    _ = recommendation(process)
    press(process, "\r{backspace}5", "Target stock 36 55 ")
    expect screen(process).contains("Reorder level 24 50 ")

    process.type_text("r")
    shown = recommendation(process)
    expect shown.contains("Limit: a target of 55 ")
    expect shown.contains("chose level 50 and target 51. In that period it served ~97.9%")
  })
}

test "using f's answer and saving it leave the limit held" with scenarios {
  on_files(rice_json, yogurt_csv, "{down}100r", process => {
    _ = recommendation(process)
    press(process, "\rf", "The lowest level that does is 48.")
    press(process, "\rs\r", "Saved for review")
    document = saved_change(stem: "rice")
    expect words_in(document).contains("Reorder level 24 48 changed Target stock 36 51 changed")
    expect recommendation_in(document) is none

    process.type_text("r")
    shown = recommendation(process)
    expect shown.contains("Limit: a target of 100 ")
    expect shown.contains("chose level 38 and target 81.")
  })
}

test "a held limit can be below the form's target" with scenarios {
  on_sample("r\r{down}{right.repeat(30)}", process => {
    expect screen(process).contains("Target stock 84 91 ")
    process.type_text("r")
    shown = recommendation(process)
    expect shown.contains("Limit: a target of 84 Recommended: level 49 and target 61 ")
  })
}
