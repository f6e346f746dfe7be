// These tests run the real main on a simulated machine, with a terminal.
import sockets { FakeSignals }
import system { FakeStdin, FakeStdout }
import tasks
import time
import unix { FakeTerminal }
import extra/tui
import server/scenarios { HostProcess, becomes_true, read_file, run_command, start_command }
import ./change { Change }
import ./ordering { Number }
import ./samples { milk_bench, milk_change, milk_csv, milk_json }

fn with_files(scene: fn()) {
  scenarios.run(
    main,
    autostart: false,
    files: [("milk.json", milk_json), ("milk.csv", milk_csv)],
    scene,
  )
}

fn open_milk() -> HostProcess { start_command("milk.json milk.csv", has_terminal: true) }

fn screen(process: HostProcess) -> Text {
  var pane = tui.Pane.new(80, 24, 0)
  _ = pane.push(process.terminal_output().bytes)
  pane.frame(0).text()
}

fn press(process: HostProcess, keys: Str, expected: Str) {
  process.type_text(keys)
  expect becomes_true(1s, () => screen(process).contains(expected))
}

test "it shows the product, and q quits" with scenarios {
  with_files(() => {
    process = open_milk()
    press(process, "", "Milk 1 L")
    process.type_text("q")
    expect process.wait_for_exit(1s) == 0
  })
}

test "Ctrl-C isn't a success" with scenarios {
  with_files(() => {
    process = open_milk()
    press(process, "", "Milk 1 L")
    process.type_text("\x03")
    expect process.wait_for_exit(1s) == 130
  })
}

test "it says why it can't start" with scenarios {
  (arguments, reason) = each(
    ("none.json milk.csv", "can't read the product"),
    ("milk.csv milk.csv", "can't read the product"),
    ("milk.json milk.json", "can't read the sales"),
    ("milk.json milk.csv", "can't use the terminal"),
  )
  with_files(() => {
    ended = run_command(arguments)
    expect ended.exit_code == 1 and ended.stderr.contains(reason)
  })
}

test "the terminal is put back after SIGTERM"
    with Env = system.FakeEnv.new(),
      Fs, Disk, FileInfo, FileControl = system.FakeDisk.new(),
      Log = system.FakeLog.new(),
      Signals = FakeSignals.new(),
      Stdin = FakeStdin { input: [], stays_open: true },
      Stdout, Console = FakeStdout.new(),
      Terminal = FakeTerminal.new() {
  run_as_written()  // If the signal were lost, the program would rightly keep running.
  Signals.after(1s, :term)
  var state = App(milk_bench())
  _ = run_on_screen(edit state, "changes")
  expect Terminal.mode is :normal and Signals.exit_signal == :term
}

fn saved_change(number: Int) -> Text? {
  read_file("changes/{time.date(Clock.now())}-milk-1-l-{number}.txt")
}

fn document_for(level: Number) -> Text {
  Change { ..milk_change(level, ""), date: time.date(Clock.now()) }.document()
}

test "planners who save at the same time each keep their change" with scenarios {
  with_files(() => {
    planners = [open_milk(), open_milk(), open_milk()]
    for i, planner in planners { press(planner, "1{i}s", "Reason") }
    simulate(only: [], () => {
      _ = tasks.map_index(planners.size, i => planners[i].type_text("\rq"))
      for planner in planners { expect planner.wait_for_exit(1m) == 0 }
    })

    documents = [1, 2, 3].filter_map(number => saved_change(number))
    expect documents.sorted() == [document_for(10), document_for(11), document_for(12)]
  })
}

test "whatever fails, an earlier change is kept, and a new one is whole or absent" with scenarios {
  with_files(() => {
    process = open_milk()
    press(process, "12s\r", "Saved for review")
    press(process, "+s", "Reason")
    simulate(() => {
      process.type_text("\r")
      scenarios.wait(1s)
    })

    expect saved_change(1) == document_for(12)
    if screen(process).contains("Saved for review") or saved_change(2) is not none {
      expect saved_change(2) == document_for(13)
    }
  })
}

test "a key straight after Esc isn't lost" with scenarios {
  with_files(() => press(open_milk(), "f\x1bv", "Day by day"))
}
