// Where one number ends and the next begins, with keys as a terminal sends them.
import server/scenarios { becomes_true }
import ../keyboard { backspace, down, escape }
import ../main { with_files }
import ../samples { milk_csv, milk_json }
import ./planner { on_sample, open, press, saved_change, screen, words_in }

test "a key straight after Esc isn't lost" with scenarios {
  with_files(milk_json, milk_csv, () => press(open(), "f{escape}v", "Day by day"))
}

test "a new number starts after reading the days" with scenarios {
  on_sample("{down}60vv72", process => {
    expect screen(process).contains("Target stock 84 72 ")
    expect screen(process).contains("Missed sales ~160 ~182 ")
    expect screen(process).contains("Spoilage 91 ~47 ")
  })
}

test "a new number starts after a save" with scenarios {
  on_sample("33swhy\r30", process => {
    expect screen(process).contains("Reorder level 24 30 ││ Missed sales ~160 ~128 ")
    expect words_in(saved_change()).contains("Reorder level 24 33 changed")
  })
}

test "a new number starts after a dialog, scrolling, a stray key or a refused save" with scenarios {
  on_sample(each("33f{escape}30", "33q{escape}30", "33]30", "33x30", "24s30"), process => {
    expect screen(process).contains("Reorder level 24 30 ")
  })
}

test "a new number starts after Ctrl-L, a paste or a key that has no name" with scenarios {
  keypad_middle = "\x1b[E"
  on_sample("33{each("\x0c", "\x1b[200~7\x1b[201~", keypad_middle)}30", process => {
    expect screen(process).contains("Reorder level 24 30 ")
  })
}

test "digits that are typed in a dialog aren't typed in the field" with scenarios {
  on_sample("3s12{escape}0", process => {
    expect screen(process).contains("Reorder level 24 0 ") and saved_change() is none
  })
}

test "Backspace goes on with the number that's shown, whatever came before" with scenarios {
  on_sample("33v{backspace}5", process => {
    expect screen(process).contains("Reorder level 24 35 ││ Missed sales ~160 ~82 ")
  })
}

test "resizing the terminal and waiting don't end a number" with scenarios {
  on_sample("3", process => {
    process.resize(100, 30)
    scenarios.wait(1h)
    process.type_text("5")
    expect becomes_true(1s, () => screen(process, 100, 30).contains("Reorder level 24 35 "))
  })
}

test "a tenth digit is ignored, and doesn't end the number" with scenarios {
  on_sample("{down}12345678905", process => {
    expect screen(process).contains("Target stock 84 123456789 ")
  })
}
