// The tests that need main's private names. Those in end_to_end/ run it through `with_files`.
import sockets { FakeSignals }
import system { FakeStdin, FakeStdout }
import unix { FakeTerminal }
import server/scenarios
import ./samples { milk_bench }

// Sets up a machine that has the program, product.json and sales.csv.
pub fn with_files(product: Str, sales: Str, scene: fn()) {
  files = [("product.json", product.bytes), ("sales.csv", sales.bytes)]
  scenarios.run(main, autostart: false, files: files, scene)
}

test "the terminal is put back after SIGTERM"
    with Env = system.FakeEnv.new(),
      Fs, Disk, FileInfo, FileControl = system.FakeDisk.new(),
      Log = system.FakeLog.new(),
      Signals = FakeSignals.new(),
      Stdin = FakeStdin { input: [], stays_open: true },
      Stdout, Console = FakeStdout.new(),
      Terminal = FakeTerminal.new() {
  run_as_written()  // If the signal were lost, the program would rightly keep running.
  Signals.after(1s, :term)
  var state = App(milk_bench())
  _ = run_on_screen(edit state, "changes")
  expect Terminal.mode is :normal and Signals.exit_signal == :term
}
