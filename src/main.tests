// These tests run the real main on a simulated machine, with a terminal.
import sockets { FakeSignals }
import system { FakeStdin, FakeStdout }
import tasks
import time
import unix { FakeTerminal }
import extra/tui
import server/scenarios { HostProcess, becomes_true, read_file, run_command, start_command }
import ./change { Change }
import ./ordering { Number }
import ./samples { milk_bench, milk_change, milk_csv, milk_json }

fn with_files(scene: fn()) {
  scenarios.run(
    main,
    autostart: false,
    files: [("milk.json", milk_json), ("milk.csv", milk_csv)],
    scene,
  )
}

fn open_milk() -> HostProcess { start_command("milk.json milk.csv", has_terminal: true) }

// Returns the text on the screen, with one space between words.
fn screen(process: HostProcess, columns: Size = 80, rows: Size = 24) -> Text {
  var pane = tui.Pane.new(columns, rows, 0)
  _ = pane.push(process.terminal_output().bytes)
  pane.frame(0).text().words().list().join(" ")
}

fn press(process: HostProcess, keys: Str, expected: Str) {
  process.type_text(keys)
  expect becomes_true(1s, () => screen(process).contains(expected))
}

test "it shows the product, and q quits" with scenarios {
  with_files(() => {
    process = open_milk()
    press(process, "", "Milk 1 L")
    process.type_text("q")
    expect process.wait_for_exit(1s) == 0
  })
}

test "Ctrl-C isn't a success" with scenarios {
  with_files(() => {
    process = open_milk()
    press(process, "", "Milk 1 L")
    process.type_text("\x03")
    expect process.wait_for_exit(1s) == 130
  })
}

test "it says why it can't start" with scenarios {
  (arguments, reason) = each(
    ("none.json milk.csv", "can't read the product"),
    ("milk.csv milk.csv", "can't read the product"),
    ("milk.json milk.json", "can't read the sales"),
    ("milk.json milk.csv", "can't use the terminal"),
  )
  with_files(() => {
    ended = run_command(arguments)
    expect ended.exit_code == 1 and ended.stderr.contains(reason)
  })
}

test "the terminal is put back after SIGTERM"
    with Env = system.FakeEnv.new(),
      Fs, Disk, FileInfo, FileControl = system.FakeDisk.new(),
      Log = system.FakeLog.new(),
      Signals = FakeSignals.new(),
      Stdin = FakeStdin { input: [], stays_open: true },
      Stdout, Console = FakeStdout.new(),
      Terminal = FakeTerminal.new() {
  run_as_written()  // If the signal were lost, the program would rightly keep running.
  Signals.after(1s, :term)
  var state = App(milk_bench())
  _ = run_on_screen(edit state, "changes")
  expect Terminal.mode is :normal and Signals.exit_signal == :term
}

fn saved_change(number: Int) -> Text? {
  read_file("changes/{time.date(Clock.now())}-milk-1-l-{number}.txt")
}

fn document_for(level: Number) -> Text {
  Change { ..milk_change(level, ""), date: time.date(Clock.now()) }.document()
}

test "planners who save at the same time each keep their change" with scenarios {
  with_files(() => {
    planners = [open_milk(), open_milk(), open_milk()]
    for i, planner in planners { press(planner, "1{i}s", "Reason") }
    simulate(only: [], () => {
      _ = tasks.map_index(planners.size, i => planners[i].type_text("\rq"))
      for planner in planners { expect planner.wait_for_exit(1m) == 0 }
    })

    documents = [1, 2, 3].filter_map(number => saved_change(number))
    expect documents.sorted() == [document_for(10), document_for(11), document_for(12)]
  })
}

test "whatever fails, an earlier change is kept, and a new one is whole or absent" with scenarios {
  with_files(() => {
    process = open_milk()
    press(process, "12s\r", "Saved for review")
    press(process, "+s", "Reason")
    simulate(() => {
      process.type_text("\r")
      scenarios.wait(1s)
    })

    expect saved_change(1) == document_for(12)
    if screen(process).contains("Saved for review") or saved_change(2) is not none {
      expect saved_change(2) == document_for(13)
    }
  })
}

test "a key straight after Esc isn't lost" with scenarios {
  with_files(() => press(open_milk(), "f\x1bv", "Day by day"))
}

const yogurt_json: Str = embed "../sample/yogurt.json"
const yogurt_csv: Str = embed "../sample/yogurt.csv"

// Opens the sample, types these keys and waits until they've all been handled.
fn on_sample(keys: Str, scene: fn(HostProcess)) {
  files = [("yogurt.json", yogurt_json.bytes), ("yogurt.csv", yogurt_csv.bytes)]
  scenarios.run(main, autostart: false, files: files, () => {
    process = start_command("yogurt.json yogurt.csv", has_terminal: true)
    press(process, "", "112 days replayed")
    process.type_text(keys)
    scenarios.wait(1s)
    scene(process)
  })
}

fn saved_yogurt() -> Text? {
  read_file("changes/{time.date(Clock.now())}-greek-yogurt-500-g-1.txt")
}

test "a new number starts after reading the days" with scenarios {
  on_sample("\x1b[B60vv72", process => {
    expect screen(process).contains("Target stock 84 72 ")
    expect screen(process).contains("Missed sales ~160 ~182 ")
    expect screen(process).contains("Spoilage 91 ~47 ")
  })
}

test "a new number starts after a save" with scenarios {
  on_sample("33swhy\r30", process => {
    expect screen(process).contains("Reorder level 24 30 ││ Missed sales ~160 ~128 ")
    document = saved_yogurt() else panic("the change was saved")
    expect document.words().list().join(" ").contains("Reorder level 24 33 changed")
  })
}

test "a new number starts after a dialog, scrolling, a stray key or a refused save" with scenarios {
  on_sample(each("33f\x1b30", "33q\x1b30", "33]30", "33x30", "24s30"), process => {
    expect screen(process).contains("Reorder level 24 30 ")
  })
}

test "a new number starts after Ctrl-L, a paste or a key that has no name" with scenarios {
  keypad_middle = "\x1b[E"
  on_sample("33{each("\x0c", "\x1b[200~7\x1b[201~", keypad_middle)}30", process => {
    expect screen(process).contains("Reorder level 24 30 ")
  })
}

test "digits that are typed in a dialog aren't typed in the field" with scenarios {
  on_sample("3s12\x1b0", process => {
    expect screen(process).contains("Reorder level 24 0 ") and saved_yogurt() is none
  })
}

test "Backspace goes on with the number that's shown, whatever came before" with scenarios {
  on_sample("33v\x7f5", process => {
    expect screen(process).contains("Reorder level 24 35 ││ Missed sales ~160 ~82 ")
  })
}

test "resizing the terminal and waiting don't end a number" with scenarios {
  on_sample("3", process => {
    process.resize(100, 30)
    scenarios.wait(1h)
    process.type_text("5")
    expect becomes_true(1s, () => screen(process, 100, 30).contains("Reorder level 24 35 "))
  })
}

test "a tenth digit is ignored, and doesn't end the number" with scenarios {
  on_sample("\x1b[B12345678905", process => {
    expect screen(process).contains("Target stock 84 123456789 ")
  })
}
