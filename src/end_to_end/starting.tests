// Starting the program, and stopping it.
import server/scenarios { run_command }
import ../main { with_files }
import ../samples { milk_csv, milk_json }
import ./planner { open, press }

test "it shows the product, and q quits" with scenarios {
  with_files(milk_json, milk_csv, () => {
    process = open()
    press(process, "", "Milk 1 L")
    process.type_text("q")
    expect process.wait_for_exit(1s) == 0
  })
}

test "Ctrl-C isn't a success" with scenarios {
  with_files(milk_json, milk_csv, () => {
    process = open()
    press(process, "", "Milk 1 L")
    process.type_text("\x03")
    expect process.wait_for_exit(1s) == 130
  })
}

test "it says why it can't start" with scenarios {
  (arguments, reason) = each(
    ("none.json sales.csv", "can't read the product"),
    ("sales.csv sales.csv", "can't read the product"),
    ("product.json product.json", "can't read the sales"),
    ("product.json sales.csv", "can't use the terminal"),
  )
  with_files(milk_json, milk_csv, () => {
    ended = run_command(arguments)
    expect ended.exit_code == 1 and ended.stderr.contains(reason)
  })
}
