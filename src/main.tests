// These tests run the real main on a simulated machine, with a terminal.
import sockets { FakeSignals }
import system { FakeStdin, FakeStdout }
import unix { FakeTerminal }
import extra/tui
import server/scenarios { HostProcess, becomes_true, run_command, start_command }
import ./samples { milk_bench, milk_csv, milk_json }

fn with_files(scene: fn()) {
  scenarios.run(
    main,
    autostart: false,
    files: [("milk.json", milk_json), ("milk.csv", milk_csv)],
    scene,
  )
}

fn open_milk() -> HostProcess { start_command("milk.json milk.csv", has_terminal: true) }

fn screen(process: HostProcess) -> Text {
  var pane = tui.Pane.new(80, 24, 0)
  _ = pane.push(process.terminal_output().bytes)
  pane.frame(0).text()
}

fn press(process: HostProcess, keys: Str, expected: Str) {
  process.type_text(keys)
  expect becomes_true(1s, () => screen(process).contains(expected))
}

test "it shows the product, and q quits" with scenarios {
  with_files(() => {
    process = open_milk()
    press(process, "", "Milk 1 L")
    process.type_text("q")
    expect process.wait_for_exit(1s) == 0
  })
}

test "Ctrl-C isn't a success" with scenarios {
  with_files(() => {
    process = open_milk()
    press(process, "", "Milk 1 L")
    process.type_text("\x03")
    expect process.wait_for_exit(1s) == 130
  })
}

test "it says why it can't start" with scenarios {
  (arguments, reason) = each(
    ("none.json milk.csv", "can't read the product"),
    ("milk.csv milk.csv", "can't read the product"),
    ("milk.json milk.json", "can't read the sales"),
    ("milk.json milk.csv", "can't use the terminal"),
  )
  with_files(() => {
    ended = run_command(arguments)
    expect ended.exit_code == 1 and ended.stderr.contains(reason)
  })
}

test "the terminal is put back after SIGTERM"
    with Env = system.FakeEnv.new(),
      Log = system.FakeLog.new(),
      Signals = FakeSignals.new(),
      Stdin = FakeStdin { input: [], stays_open: true },
      Stdout, Console = FakeStdout.new(),
      Terminal = FakeTerminal.new() {
  run_as_written()  // If the signal were lost, the program would rightly keep running.
  Signals.after(1s, :term)
  var state = App { bench: milk_bench() }
  _ = run_on_screen(edit state)
  expect Terminal.mode is :normal and Signals.exit_signal == :term
}
