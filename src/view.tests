// A Session runs the view with no terminal.

const up = "\x1b[A"
const down = "\x1b[B"
const clear_line = "\x15"

type Screen { app: App = App.new(), session: ui.Session = ui.Session.new((80, 24)) }

// Returns the text on the screen after these keys are typed.
fn Screen.press(edit self, keys: Str) -> Text {
  @session.send_keys(keys)
  edit app = @app
  frame = @session.render((edit provider) => with ui.View = edit provider { show(edit app) })
  frame.text()
}

fn screen_after(keys: Str) -> Text {
  var screen = Screen {}
  screen.press(keys)
}

test "the form opens on a sample job" {
  expect screen_after("").contains(each("2200 x 1500", "To load up", "exit", "22 whole and 7 cut."))
}

test "the count of tiles follows what she types" {
  expect screen_after(
    "{clear_line}2400x1500{down}{down}{down}{clear_line}{down}{down}{clear_line}0"
  ).contains("30 whole and 0 cut.")
}

test "a mistake is explained, and the last picture stays up" {
  expect screen_after("x").contains(each("Room: out of range, or not written like", "exit"))
  expect screen_after("{down}0").contains("The door runs past the end of its wall.")
}

test "the hint is for the field that she's in, and Up wraps around" {
  expect screen_after(up).contains("How long you spend at the supplies")
}
