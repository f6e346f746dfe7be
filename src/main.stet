// workbench PRODUCT SALES [--out FOLDER]
//
// Shows what a change to a product's reorder settings would have done to its past stock.
import cli
import io
import screen_io { ScreenIo }
import terminal
import extra/term_ui as ui
import ./app { App }
import ./archive
import ./inputs
import ./view
import ./workbench { Workbench }

// Nothing else in the program can write a file, so nothing can damage a saved change.
claim never uses files except [io.read_text, archive.save]

// Replays a product's past demand under its old and new reorder settings.
data Options {
  product: cli.File,  // a JSON file with the product and its current settings
  sales: cli.File,    // a CSV file with the columns date, sold and shelf_empty
  out: cli.File?,     // the folder to save changes in, if not ./changes
}

Options is cli.Cli {
  product as "PRODUCT", sales as "SALES", out as "--out FOLDER"
}

// How long the program has to finish after a signal such as SIGTERM.
const time_to_stop = 5s

// Esc and a quick second key are two keys, and the mouse is left free to select text.
const single_keys = ui.Options { uses_alt: false, uses_mouse: false }

type Unreadable { message: LogLine }

fn load(options: Options) -> Workbench {
  claim if succeeds {
    last inputs.read_product returned product and identical(result.product, product)
  }

  claim if succeeds {
    last inputs.read_sales returned past and identical(result.past, past)
  }

  product = inputs.read_product(io.read_text(options.product.path())) catch e {
    fail Unreadable { message: "can't read the product: {e}" }
  }

  past = inputs.read_sales(io.read_text(options.sales.path())) catch e {
    fail Unreadable { message: "can't read the sales: {e}" }
  }

  Workbench(product, past)
}

// Takes over the terminal, runs the view until it ends, and then puts the terminal back.
fn run_on_screen(edit app: App, folder: Path) -> ui.Ending {
  (ending, received) = terminal.full_screen(time_to_stop, screen => with ScreenIo = screen.io() {
    ui.run(edit app, single_keys, (edit draft, edit provider) => with ui.View = edit provider {
      view.show(edit draft, proposal => "{folder.display()}/{archive.save(folder, proposal)}")
    })
  })

  // If a signal stopped the program, it exits by that signal once main has returned.
  if received is some(signal) { Signals.exit_with_signal(signal) }
  ending
}

fn main() -> u8 {
  options = cli.read<Options>("workbench") catch e { return cli.report(e) }
  bench = load(options) catch e { return io.report(1, "workbench: {e.message}") }
  var app = App(bench)
  folder: Path = options.out?.path() else "changes"
  ending = run_on_screen(edit app, folder) catch e {
    return io.report(1, "workbench: can't use the terminal: {e}")
  }

  match ending {
    :quit => 0
    :interrupted => 130  // as a shell reports Ctrl-C
  }
}
