// What a planner does with the real program: opens it, presses keys, and reads the screen and the
// saved changes.
import time
import extra/tui
import server/scenarios { HostProcess, becomes_true, read_file, start_command }
import ../main { with_files }
import ../spacing { dialog_words, squeezed }
import ./shops { yogurt_csv, yogurt_json }

// Starts the program on a terminal, inside `with_files`.
pub fn open(arguments: Str = "product.json sales.csv") -> HostProcess {
  start_command(arguments, has_terminal: true)
}

// Opens these files, types these keys and waits until they've all been handled.
pub fn on_files(product: Str, sales: Str, keys: Str, scene: fn(HostProcess)) {
  with_files(product, sales, () => {
    process = open()
    press(process, "", "╭ {sales.lines().size - 1} days")
    process.type_text(keys)
    scenarios.wait(1s)
    scene(process)
  })
}

pub fn on_sample(keys: Str, scene: fn(HostProcess)) {
  on_files(yogurt_json, yogurt_csv, keys, scene)
}

// Types these keys, and waits until the screen has the expected words.
pub fn press(process: HostProcess, keys: Str, expected: Str) {
  process.type_text(keys)
  expect becomes_true(1s, () => screen(process).contains(expected))
}

// Returns the text on the screen, with one space between words.
pub fn screen(process: HostProcess, columns: Size = 80, rows: Size = 24) -> Text {
  var pane = tui.Pane.new(columns, rows, 0)
  _ = pane.push(process.terminal_output().bytes)
  squeezed(pane.frame(0).text())
}

// Waits for a recommendation, and returns the words of its dialog.
pub fn recommendation(process: HostProcess) -> Text {
  expect becomes_true(1s, () => {
    shown = screen(process)
    shown.contains("Recommend a level and a target") and shown.contains("enter use it")
  })

  dialog_words(screen(process))
}

// Returns one of today's changes. `stem` is the product's name as a file's name spells it, and is
// the sample's unless it's given.
pub fn saved_change(number: Int = 1, stem: Str = "greek-yogurt-500-g") -> Text? {
  read_file("changes/{time.date(Clock.now())}-{stem}-{number}.txt")
}

// Returns a saved change with one space between words.
pub fn words_in(document: Text?) -> Text { squeezed(document else panic("the change was saved")) }

// Returns the words of a saved change's recommendation, if it has one.
pub fn recommendation_in(document: Text?) -> Text? {
  whole = document else panic("the change was saved")
  rest = try whole.cut_text("\nRecommendation\n--------------\n").1
  squeezed(rest.cut_text("\nStock balance\n").0)
}
