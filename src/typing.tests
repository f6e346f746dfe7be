// Compares typing in the form with a plain model of when a digit starts a new number.
import extra/tui
import ./form { Digit, Field }
import ./samples { milk_bench }
import ./screen { Screen }

// Presses keys, and checks each digit and Backspace against the number that was shown.
type Typist { screen: Screen, last_typed_in: Field? = none }

// A small screen is quicker to draw.
fn Typist.new() -> Typist { Typist { screen: Screen(milk_bench(), size: (40, 14)) } }

// The keys that the screen listens for.
fn Typist.shortcuts(self) -> List<tui.Event> {
  @screen.session.active_events().filter(event => event is :key(_, _))
}

fn Typist.type_digit(edit self, digit: Digit) { @press(:key(:char(Char(u8('0' + digit))), :plain)) }

fn Typist.press(edit self, event: tui.Event) {
  before = copy @screen.state.bench.form
  field = if @screen.state.dialog is :closed { some(before.selected) } else { none }
  digit = if event is :key(:char(char), :plain) { char.to_digit(10) } else { none }
  erases = event is :key(:backspace, :plain) | :key(:char('h'), :ctrl)
  goes_on = @last_typed_in == field

  @screen.session.send_event(event)
  @screen.draw()
  if @screen.session.has_quit() { return }

  @last_typed_in = none
  if digit is none and not erases { return }

  @last_typed_in = field
  for other in Field.all.filter(other => other != field) {
    expect @screen.state.bench.form.value(other) == before.value(other)
  }

  if field is some(number) and number is not :ordering_days {
    shown = before.value(number)
    typed = match digit {
      none => "0{shown[..shown.size - 1]}"
      some(first) if not goes_on => "{first}"
      some(_) if shown.size == 9 => shown
      some(next) => "{shown}{next}"
    }

    expect @screen.state.bench.form.value(number).to_int() == typed.to_int()
  }
}

// What a planner can do between one digit and the next.
type Interlude =
  | backspace
  | shortcut(u8)
  | key(tui.Key, tui.Mods)
  | unnamed_key  // such as the keypad's 5, with Num Lock off
  | paste
  | wait
  | resize(is_larger: Bool)

type Digits = List<Digit> where it.size <= 12
type Typing = List<(Digits, Interlude)> where it.size <= 12

test "a number is typed rightly around each shortcut, and each key of a dialog that it opens" {
  var typist = Typist()
  typist.type_digit(1)
  typist.press(typist.shortcuts()[each(0..typist.shortcuts().size)])
  if typist.screen.state.dialog is not :closed {
    typist.type_digit(3)
    typist.press(typist.shortcuts()[each(0..typist.shortcuts().size)])
  }

  typist.type_digit(2)
}

test "a digit adds to a number just when the key before it was typed in that number" (
  typing: Typing,
) {
  set_time_limit(120s)
  var typist = Typist()
  for (digits, interlude) in typing {
    for digit in digits { typist.type_digit(digit) }
    match interlude {
      :backspace => typist.press(:key(:backspace, :plain))
      :shortcut(choice) => typist.press(typist.shortcuts()[choice % typist.shortcuts().size])
      :key(key, mods) => typist.press(:key(key, mods))
      :unnamed_key => typist.press(:unknown(copy "\x1b[E".bytes))
      :paste => typist.press(:paste("7"))
      :wait => typist.screen.session.advance(1h)
      :resize(is_larger) =>
        typist.screen.session.resize(if is_larger { (50, 16) } else { (40, 14) })
    }

    typist.screen.draw()
    if typist.screen.session.has_quit() { return }
  }
}
