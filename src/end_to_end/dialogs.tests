// What's on the screen beside a dialog.
import server/scenarios { becomes_true }
import ../keyboard { escape }
import ./planner { on_sample, screen }

test "a dialog leaves no part of a figure beside it, and closing it brings them back"
    with scenarios {
  (columns, key, title, whole, part) = each(
    (80, "s", "Save the change", "~33", "╮3 "),
    (110, "r", "Recommend a level", "-~106", "│06 "),
  )
  on_sample("f\r", process => {
    process.resize(columns, 24)
    scenarios.wait(1s)
    before = screen(process, columns)
    expect before.words().has(whole)

    process.type_text(key)
    scenarios.wait(1s)
    covered = screen(process, columns)
    expect covered.contains(title) and not covered.contains(part)

    process.type_text(escape)
    expect becomes_true(1s, () => screen(process, columns) == before)
  })
}
