// The whole interface with no terminal, for the tests of each screen.
import extra/term_ui as ui
import ./app { App }
import ./form { Field }
import ./samples { section_of }
import ./view

pub const up = "\x1b[A"
pub const down = "\x1b[B"
pub const right = "\x1b[C"
pub const left = "\x1b[D"
pub const escape = "\x1b"
pub const clear_line = "\x15"
pub const ctrl_t = "\x14"

pub data Window { app: App = App.new(), session: ui.Session = ui.Session.new((80, 24)) }

// The sample form, with these changes.
pub fn sample_form(changes: [(Field, Str)]) -> Window {
  var window = Window {}
  window.fill_in(changes)
  window
}

// The sample form with straight rows, the supplies outside, and no bathroom or fixtures, and then
// with these changes.
pub fn plain_form(changes: [(Field, Str)]) -> Window {
  var window =
    sample_form([(:offset, "0"), (:supplies, "outside"), (:bathroom, ""), (:fixtures, "")])
  window.fill_in(changes)
  window
}

// Three whole tiles, which she can lay from the exit.
pub fn passage(changes: [(Field, Str)] = []) -> Window {
  var window =
    plain_form([(:room, "800 x 1200"), (:door, "800 at 0"), (:tile, "800 x 400"), (:reach, "1000")])
  window.fill_in(changes)
  window
}

pub fn beside_the_door(tile: Str, fixtures: Str) -> Window {
  plain_form([(:room, "2000 x 1500"), (:door, "800 at 500"), (:tile, tile), (:fixtures, fixtures)])
}

fn Window.fill_in(edit self, changes: [(Field, Str)]) {
  for (field, text) in changes { @app.set_field(field, text) }
}

// Returns the text on the screen after these keys are typed.
pub fn Window.press(edit self, keys: Str) -> Text {
  @session.send_keys(keys)
  edit app = @app
  frame = @session.render((edit provider) => with ui.View = edit provider { view.show(edit app) })
  frame.text()
}

pub fn screen_after(keys: Str) -> Text {
  var window = Window {}
  window.press(keys)
}

// Goes to the form, and types in these fields.
pub fn Window.change(edit self, changes: [(Field, Str)]) {
  _ = @press("r")
  for (field, text) in changes {
    while not on_one_line(@press("")).contains(field.hint) { _ = @press(down) }
    _ = @press("{clear_line}{text}")
  }
}

// Presses every key that doesn't answer a question, and expects this screen after each. That leaves
// out y, n, a bare Esc, and Ctrl-C, which ends the program.
pub fn Window.expect_to_wait_for_answer(edit self, screen: Str) {
  (delete, end, pasted_y) = ("\x1b[3~", "\x1b[F", "\x1b[200~y\x1b[201~")
  var keys: List<Text> = [
    up,
    down,
    right,
    left,
    "\r",
    "\t",
    "\x7f",
    clear_line,
    ctrl_t,
    delete,
    end,
    pasted_y,
  ]
  for code in 32..127 { keys.push("{Char(u8(code))}") }

  for key in keys {
    if key != "y" and key != "n" { expect @press(key) == screen }
  }
}

// The two lines under the form's hint.
pub fn Window.verdict(edit self) -> List<Text> { @press("").lines()[21..23].map(line => copy line) }

pub fn Window.plan(self) -> Text { @app.latest_plan() else panic("there's no plan") }

pub fn Window.section(self, heading: Str) -> List<Text> { section_of(@plan(), heading) }

// For finding a sentence that may have been wrapped.
pub fn on_one_line(screen: Str) -> Text { screen.words().list().join(" ") }

// The most slashes that the text has in an unbroken line, across or down.
pub fn longest_fixture(text: Str) -> Int {
  var runs = Map<(Int, Int), (Int, Int)>()
  for y, line in text.lines() {
    for x, char in line.char_list() {
      if char != '/' { continue }
      runs[(x, y)] = (1 + (runs.get((x - 1, y))?.0 else 0), 1 + (runs.get((x, y - 1))?.1 else 0))
    }
  }

  runs.map((_, run) => max(run.0, run.1)).max() else 0
}
