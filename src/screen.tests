// Runs the view with no terminal.
import io
import extra/term_ui as ui
import ./app { App }
import ./change { Change }
import ./samples { milk_bench }
import ./spacing { squeezed, squeezed_lines }
import ./view
import ./workbench { Workbench }

// After changing `state` or sending to `session` yourself, call `draw` to bring `text` up to date.
pub data Screen { state: App, session: ui.Session, text: Text = "" }

// Opens a workbench, and presses these keys.
pub fn Screen.new(bench: Workbench, keys: Str = "", size: (Int, Int) = (80, 24)) -> Screen {
  var screen = Screen { state: App(bench), session: ui.Session.new(size) }
  screen.press(keys)
  screen
}

pub fn Screen.press(edit self, keys: Str) {
  @session.send_keys(keys)
  @draw()
}

pub fn Screen.draw(edit self) {
  frame = @session.render((edit provider) => with ui.View = edit provider {
    view.show(edit @state, pretend_to_store)
  })

  @text = frame.text()
}

// A reason of "full" makes the save fail.
fn pretend_to_store(proposal: Change) -> Text {
  if proposal.reason == "full" { fail io.error("out", :full) }
  "level {proposal.after.replay.settings.reorder_level}, {proposal.reason}"
}

pub fn Screen.words(self) -> Text { squeezed(@text) }

pub fn Screen.lines(self) -> List<Text> { squeezed_lines(@text) }

// Returns the words on the milk's screen after these keys.
pub fn screen_after(keys: Str) -> Text { Screen(milk_bench(), keys).words() }
