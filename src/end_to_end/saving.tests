// Where a change is saved, and what other planners and a failing machine can do to it.
import tasks
import time
import server/scenarios { main_host, read_file }
import ../change { Change }
import ../main { with_files }
import ../ordering { Number }
import ../samples { milk_change, milk_csv, milk_json }
import ./planner { open, press, saved_change, screen, words_in }
import ./shops { yogurt_csv, yogurt_json }

const milk_stem = "milk-1-l"

fn document_for(level: Number) -> Text {
  Change { ..milk_change(level, ""), date: time.date(Clock.now()) }.document()
}

test "planners who save at the same time each keep their change" with scenarios {
  with_files(milk_json, milk_csv, () => {
    planners = [open(), open(), open()]
    for i, planner in planners { press(planner, "1{i}s", "Reason") }
    simulate(only: [], () => {
      _ = tasks.map_index(planners.size, i => planners[i].type_text("\rq"))
      for planner in planners { expect planner.wait_for_exit(1m) == 0 }
    })

    documents = [1, 2, 3].filter_map(number => saved_change(number, milk_stem))
    expect documents.sorted() == [document_for(10), document_for(11), document_for(12)]
  })
}

test "whatever fails, an earlier change is kept, and a new one is whole or absent" with scenarios {
  with_files(milk_json, milk_csv, () => {
    process = open()
    press(process, "12s\r", "Saved for review")
    press(process, "+s", "Reason")
    simulate(() => {
      process.type_text("\r")
      scenarios.wait(1s)
    })

    expect saved_change(1, milk_stem) == document_for(12)
    if screen(process).contains("Saved for review") or saved_change(2, milk_stem) is not none {
      expect saved_change(2, milk_stem) == document_for(13)
    }
  })
}

test "--out makes the folders that are missing, and the screen names the one file" with scenarios {
  with_files(yogurt_json, yogurt_csv, () => {
    process = open("product.json sales.csv --out a/b")
    press(process, "f\rs\r", "Saved for review")
    file = "a/b/{time.date(Clock.now())}-greek-yogurt-500-g-1.txt"
    expect screen(process).ends_with("╯ Saved for review: {file}")
    expect words_in(read_file(file)).contains("Reorder level 24 33 changed")

    paths = main_host().edit_disk(disk => disk.files.keys())
    expect paths.sorted() == [file, "product.json", "sales.csv"]
  })
}
