// The rehearsal: its keys, its warnings and its map.
import ./samples { UpTo6, cupboard_keys }
import ./window {
  Window, beside_the_door, clear_line, down, escape, left, on_one_line, passage, plain_form,
  sample_form, right, up,
}

// The far left corner of each piece that she can aim at, row by row.
fn Window.corners_in_reach(self) -> List<(Int, Int)> {
  play = @app.play else panic("there's no rehearsal")
  pieces = play.journal.rehearsal.job.pieces
  play.in_reach.sorted().map(index => (pieces[index].bounds.left, pieces[index].bounds.top))
}

// What the status says on the line below the piece that she's aiming at.
fn Window.state_of_aim(edit self) -> Text {
  screen = @press("")
  lines = screen.lines()
  aim = lines.find_where(line => line.contains("◆ whole tile")) else panic("she has no aim")
  lines[aim + 1].char_list()[56..].map(char => "{char}").join("").trim()
}

fn shows_all(screen: Str, texts: [Str]) -> Bool { texts.all(text => screen.contains(text)) }

// The map starts on the line below the title.
fn has_far_wall(screen: Str) -> Bool { screen.lines()[1].trim().starts_with("┏━━━━━━━━") }

// She kneels in the room, has spread one half of the doorway, and aims at the other half.
fn about_to_block_the_door() -> Window {
  var window = Window {}
  _ = window.press("\rf{up.repeat(7)}ssssaaaasd d")
  window
}

// --- Actions ---

test "the arrows move her, and Space spreads and then lays" {
  var window = Window {}
  expect window.press("\r ").contains("Your bucket is empty")
  expect window.press("f{up.repeat(10)}{right.repeat(8)} ").contains(each("wet for 20m", "≈◆≈"))
  expect window.press(" ").contains(each("Laid      1 of 29", "Carrying  7 tiles", "▒▒▒┗"))
  expect window.press("uu").contains("Time      0:02:42")
}

test "an action that's refused says why, and takes no time" {
  var window = passage()
  expect window.press("\ru").contains("There's nothing to undo.")
  expect window.press("e").contains("You're already outside.")
  expect window.press("m").contains("Your supplies are already here.")
  expect window.press("ff").contains("You can't carry any more.")
  expect window.press(left.repeat(3))
    .contains(each("There's no room for you there.", "Time      0:02:02"))
}

test "Space lays until the adhesive has dried, and then scrapes it up" {
  var window = passage()
  expect shows_all(window.press("\rf "), ["wet for 20m", "Space lay"])
  expect shows_all(window.press("zzzz"), ["wet for 0s", "Space lay"])
  expect window.press("z").contains("Space scrape") and window.state_of_aim() == "dried"
  expect shows_all(window.press(" "), ["Time      0:29:30", "Space spread"])
  expect window.state_of_aim() == "bare"
}

test "once every tile is down, she's told to go out" {
  var window = passage()
  screen = window.press("\rf\t\t  Z{up.repeat(4)}    ")
  expect shows_all(screen, ["Time      24:09:34", "That's every tile. Go out with e."])
  expect window.press(" ").contains("There's nothing to tile within reach. Move with the arrows.")
  expect window.press("e").contains("You're out after 24h 9m 38s.")
}

test "the setting time that she types keeps her off a tile, and is in the plan" {
  (typed, hours, before) = each(("1h", 1, ""), ("72h", 72, "71h "), ("30d", 720, "719h "))
  var window = Window {}
  _ = window.press("{down.repeat(7)}{clear_line}{typed}{up.repeat(7)}{cupboard_keys}")
  expect window.plan().contains("Keep off each tile for {hours}h,")

  // With the last piece undone, the tile to the right of it has only just gone down, at 0:18:00.
  expect window.press("uu{right}{up}").contains("walked on for another {before}59m 59s.")
  expect window.press("Z{up}").contains("Time      {hours}:18:01")
}

// --- Reach ---

test "she can aim around the door's frame, but not behind a partition there" {
  var window = beside_the_door("400 x 300", "50 x 300 at 400, 1200")
  _ = window.press("\r{left}{left}{down}")
  expect window.corners_in_reach()
    == [(400, 900), (800, 900), (450, 1200), (800, 1200), (1200, 1200)]

  var open = beside_the_door("400 x 300", "")
  _ = open.press("\r{left}{left}{down}")
  expect open.corners_in_reach().has((0, 1200))
}

test "with the longest reach, she tiles a whole room from the exit" {
  var window =
    plain_form([(:room, "1200 x 1500"), (:door, "800 at 200"), (:reach, "1500"), (:load, "15")])
  _ = window.press("\rf")
  for _ in 0..30 { expect not window.press(" ").contains("would cut off") }

  page = window.plan()
  laid = page.lines().filter(line => line.ends_with("whole tile"))
  expect laid.size == 15 and laid.all(line => line.contains("the exit"))
  expect laid[..3] == [
    "   1   0:04:30    1  0, 0             the exit      whole tile",
    "   2   0:07:00    1  800, 0           the exit      whole tile",
    "   3   0:09:30    1  400, 0           the exit      whole tile",
  ]
  expect page.contains("You're out after 39m 30s.")
}

// --- Warnings ---

test "the warning comes before the action, and only y or n gets past it" {
  var window = about_to_block_the_door()
  warned = window.press(" ")
  expect warned.contains(each("Spreading here would cut off the exit", "Adhesive  for 7"))
  expect window.press("  \r{up}fzuqr") == warned
  expect window.press("n").contains(each("Exit      open", "Adhesive  for 7"))
  expect window.press(" y").contains("Exit      CUT OFF")
  expect window.press("e").contains("You can't get out.")
  expect window.press("x").contains("Exit      open")
}

test "only y says yes to a warning, and only n or Esc says no" {
  var warned = about_to_block_the_door()
  screen = warned.press(" ")
  before = warned.app.play else panic("there's no rehearsal")
  warned.expect_to_wait_for_answer(screen)
  expect warned.app.play == before
  expect not warned.press(each("n", escape)).contains("would cut off")
  expect warned.app.play?.journal == before.journal
}

test "a warning names every loss, and the status then shows each one" {
  var window = Window {}
  _ = window.press("{clear_line}500x2500\t{clear_line}500 at 0\t{clear_line}500 at 0 far")
  _ = window.press("\t{clear_line}\t{clear_line}500x500\t{clear_line}0\rf{up.repeat(15)}")
  expect window.press("m{up.repeat(5)}s ").contains("Your supplies are on it.")

  // She leaves the supplies by the door, and spreads between herself and them.
  _ = window.press("{down.repeat(20)}m{up.repeat(20)}s")
  expect on_one_line(window.press(" ")).contains(
    "Spreading here would cut off the exit, 2 pieces of bare floor, your supplies and the bathroom."
  )
  expect window.press("y").contains(
    each("Exit      CUT OFF", "Supplies  CUT OFF", "Bathroom  CUT OFF", "Floor     2 CUT OFF")
  )

  // From the door's side of it, only the bathroom and the far floor are lost.
  _ = window.press("u{down.repeat(10)}w ")
  expect window.press("y").contains(each("Exit      open", "Supplies  open", "Bathroom  CUT OFF"))
}

test "a warning counts the floor that she could only reach through a wall" {
  var window = beside_the_door("400 x 300", "50 x 300 at 400, 1200")
  expect window.press("").contains("24 whole and 1 cut.")
  _ = window.press("\rf")
  for _ in window.corners_in_reach() {
    play = window.app.play else panic("there's no rehearsal")
    aim = play.journal.rehearsal.job.pieces[play.aim else panic("she has no aim")]
    if (aim.bounds.left, aim.bounds.top) == (800, 1200) { break }
    _ = window.press("\t")
  }

  expect window.press(" ").contains("Spreading here would cut off 18 pieces of bare floor.")
}

// --- The map ---

test "v shows the whole of a large room, and then zooms in again" {
  var window = sample_form([(:room, "9000 x 9000")])
  close = window.press("\r")
  expect shows_all(close, ["  O  ", `/|\`, "_Λ_"]) and not has_far_wall(close)
  whole = window.press("v")
  expect has_far_wall(whole) and whole.contains("@") and not whole.contains("_Λ_")
  expect window.press("v") == close
}

test "tiles that are less than 200 mm deep are drawn twice as large" {
  (tile, her_width) = each(("100 x 200", 9), ("100 x 150", 17))
  var window = sample_form([(:room, "3000 x 3000"), (:tile, tile)])
  inside = " ".repeat((her_width - 5) / 2)
  expect window.press("\r").contains("│{inside}/|\\{inside}│")
}

test "she can see the plank that she's about to spread for" {
  var window = Window {}
  _ = window.press("{clear_line}3000x3000{down.repeat(4)}{clear_line}600x150")
  expect window.press("\rf{up.repeat(12)} ").contains(each("≈◆≈", "_Λ_"))
}

test "the map always shows both her and her aim, whatever her tiles and reach" (
  tile: (UpTo6, UpTo6),
  reach: UpTo6,
  strides: (UpTo6, UpTo6),
  extra: (UpTo6, UpTo6),
) {
  var window = Window { session: ui.Session.new((80 + extra.0, 24 + extra.1)) }
  sides = [50, 90, 100, 150, 200, 300, 450]
  window.app.set_field(:fixtures, "")
  window.app.set_field(:tile, "{sides[6 - tile.0]} x {sides[6 - tile.1]}")
  window.app.set_field(:reach, "{[350, 600, 650, 700, 800, 1100, 1500][reach]}")
  window.app.set_field(:room, "3500 x 3500")

  // After a walk, she aims further and further in each direction.
  walk = "\r{up.repeat(4 + strides.0 * 3)}{right.repeat(strides.1 * 2)}"
  for keys in [walk] + ["w", "d", "s", "a"].flat_map(key => List.filled(3, key.repeat(6))) {
    screen = window.press(keys)
    play = window.app.play else panic("there's no rehearsal")

    // One is in the status.
    expect screen.count("◆") == if play.in_reach.is_empty() { 0 } else { 2 }
    expect screen.contains(`/|\`)
  }
}
