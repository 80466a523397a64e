// Types into the built program, PROGRAM, on a terminal of its own, and checks what it draws.
import exec
import net
import settings
import tasks
import extra/tui

// Plays the program's output on `screen`, which is a terminal emulator, until that shows `text`.
fn wait_for(terminal: net.Conn, edit screen: tui.Pane, text: Str) {
  while not screen.frame(0).text().contains(text) {
    output = tasks.limit_waits(60s, () => terminal.next()) catch _ { none }
    _ = screen.push(output else panic("it didn't show {text}, but {screen.frame(0).text()}"))
  }
}

// Starts the program, and for each step types its keys and waits for its text. The last step has to
// end the program.
fn drive(steps: [(Str, Str)]) {
  program = settings.program("PROGRAM") else panic("PROGRAM isn't set")
  options = exec.Start {
    input: :terminal,
    output: :terminal,
    rows: 24,
    columns: 80,
    input_permit: exec.any_input(),
  }

  :started(child) = exec.start(program, options) else panic("it didn't start")
  terminal = Exec.stream(child, :input) else panic("it has no terminal")
  var screen = tui.Pane.new(80, 24, 0)
  wait_for(terminal, edit screen, "22 whole and 7 cut")
  for (keys, text) in steps {
    terminal.add(keys.bytes)
    wait_for(terminal, edit screen, text)
  }

  // Read to the end, since it can't end while the terminal's buffer is full.
  while tasks.limit_waits(60s, () => terminal.next()) is not none {}
  if not exec.wait_for_end(child) is :exited(0) { panic("it didn't end cleanly") }
}

fn tile_a_cupboard() {
  drive([
    ("\x15800x500\t\x15800 at 0\t\x15\t\x15\t\t\t\t\t\t\t\t\x15outside", "2 whole and 3 cut"),
    ("\rf", "Carrying  8 tiles"),
    (" ".repeat(10), "The floor is done"),
    ("q", "CUT PIECES"),
  ])
}

fn start_the_largest_room() {
  drive([
    (
      "\t\t\t\t\x1550x50\t\x150\x1b[A\x1b[A\x1b[A\x1b[A\x1b[A\x1520000x20000",
      "159892 whole and 0 cut",
    ),
    ("\rf\x1b[A\x1b[A  ", "Laid      1 of 159892"),
    ("r{"\t".repeat(15)}\x159h\x14", "Time      9:"),
    ("uvq", "Quit, and lose"),
    ("nr\r", "Start again, and lose"),
    ("y", "Laid      0 of 159892"),
    ("fq", "Quit, and lose"),
    ("y", ""),
  ])
}

// The largest tile has the most first tiles to try, and these fixtures share no edge.
fn set_out_the_largest_room() {
  fixtures = List.filled_by(
    10,
    at => "{37 + at * 11} x {15_000 + at * 113} at {900 + at * 1811}, {700 + at * 97}",
  )
  drive([
    (
      "\x1520000x20000\t\t\x15\t\x15{fixtures.join(";")}\t\x153000x3000\t\x151/3000\t\x15best",
      "The first tile is 2199 x 3000.",
    ),
    ("\x1b[A\x1b[A\x15300x300", "The first tile is 265 x 220."),
    ("\x1b", ""),
  ])
}

fn main() {
  tile_a_cupboard()
  set_out_the_largest_room()
  start_the_largest_room()
}
