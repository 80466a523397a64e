import ./form { Field }
import ./room { Span }
import ./samples { UpTo6, cupboard_keys }
import ./window {
  Window, clear_line, ctrl_t, down, escape, left, longest_fixture, on_one_line, passage, plain_form,
  right, sample_form, screen_after, up,
}

test "the form opens on a sample job" {
  expect screen_after("").contains(each("2200 x 1500", "To load up", "exit", "22 whole and 7 cut."))
}

test "the count of tiles follows what she types" {
  expect screen_after(
    "{clear_line}2400x1500{down}{down}{down}{clear_line}{down}{down}{clear_line}0"
  ).contains("30 whole and 0 cut.")
}

test "a mistake is explained, and the last picture stays up" {
  expect screen_after("x").contains(each("Room: out of range, or not written like", "exit"))
  expect screen_after("{down}0").contains("The door runs past the end of its wall.")
}

test "the hint is for the field that she's in, and Up wraps around" {
  expect screen_after(up).contains("How long you spend at the supplies")
}

test "Enter does nothing while the form has a mistake" {
  expect screen_after("x\r").contains("Room: out of range")
}

test "the arrows move her, and Space spreads and then lays" {
  var window = Window {}
  expect window.press("\r ").contains("Your bucket is empty")
  expect window.press("f{up.repeat(10)}{right.repeat(8)} ").contains(each("wet for 20m", "≈◆≈"))
  expect window.press(" ").contains(each("Laid      1 of 29", "Carrying  7 tiles", "▒▒▒┗"))
  expect window.press("uu").contains("Time      0:02:42")
}

// She kneels in the room, has spread one half of the doorway, and aims at the other half.
fn about_to_block_the_door() -> Window {
  var window = Window {}
  _ = window.press("\rf{up.repeat(7)}ssssaaaasd d")
  window
}

test "the warning comes before the action, and only y or n gets past it" {
  var window = about_to_block_the_door()
  warned = window.press(" ")
  expect warned.contains(each("Spreading here would cut off the exit", "Adhesive  for 7"))
  expect window.press("  \r{up}fzuqr") == warned
  expect window.press("n").contains(each("Exit      open", "Adhesive  for 7"))
  expect window.press(" y").contains("Exit      CUT OFF")
  expect window.press("e").contains("You can't get out.")
  expect window.press("x").contains("Exit      open")
}

test "she can look at the form and come back, or start again" {
  var window = Window {}
  expect window.press("\rzr").contains("Enter start again")
  expect window.press(escape).contains("0:05:00")
  expect window.press("r\ry").contains("0:00:00")
}

test "the help takes every key until it's closed" {
  var window = Window {}
  expect window.press("\r?z").contains("Scrape its adhesive up")
  expect window.press(escape).contains("0:00:00")
}

test "q asks before it throws a rehearsal away" {
  var window = Window {}
  expect window.press("\rzq").contains("Quit, and lose this rehearsal?")
  _ = window.press("ny")
  expect not window.session.has_quit()
  _ = window.press("qy")
  expect window.session.has_quit()
}

const restart_question = "Start again, and lose this rehearsal?"

test "Enter asks before it throws a rehearsal away" {
  var window = Window {}
  expect window.press("\rr\r").contains("Carrying  0 tiles")

  form = window.press("fr")
  asked = window.press("\r")
  expect asked.contains(restart_question)
  expect window.press("\r") == asked
  expect window.press(each("n", escape)) == form
  expect window.press(escape).contains("Carrying  8 tiles")
  expect window.press("r\ry").contains(each("Time      0:00:00", "Carrying  0 tiles"))
}

test "Enter doesn't ask while the form has a mistake" {
  screen = screen_after("\rfrx\r")
  expect screen.contains("Room: out of range") and not screen.contains(restart_question)
}

test "until she answers, no key changes her typing or her rehearsal" {
  var window = Window {}
  form = window.press("\rfr{down.repeat(9)}{clear_line}70{left}")
  expect form.contains("Reach: out of range")
  asked = window.press("5\r")
  before = copy window.app
  window.expect_to_wait_for_answer(asked)
  expect asked.contains(restart_question) and window.app == before

  // She's back in the same field, at the same place in it.
  _ = window.press(each("n", escape))
  expect window.app.play == before.play and window.app.form == before.form
  _ = window.press("\x7f8\ry")
  expect window.app.play?.journal.rehearsal.job.setup.tiler.reach == 780
}

// The keys that lead from one screen to another, and a few that work or type.
const roaming_keys: List<Text> = [
  "r",
  "\r",
  "q",
  "y",
  "n",
  escape,
  "r\r",
  "?",
  "\t",
  "z",
  "u",
  "0",
  "\x7f",
  ctrl_t,
]

test "she never loses a rehearsal without saying yes, unless she quits with its plan" (
  choices: [u8; 30],
) {
  var window = Window {}
  var screen = window.press(each("\rz", cupboard_keys))
  for choice in choices {
    key = roaming_keys[choice % roaming_keys.size]
    done = copy window.app.play?.journal.entries else []
    says_yes = key == "y" and screen.contains("and lose this rehearsal?")
    shows_plan = screen.contains("The floor is done")
    screen = window.press(key)
    if key == "q" and shows_plan and window.session.has_quit() { break }
    kept = if window.session.has_quit() {
      []
    } else {
      copy window.app.play?.journal.entries else []
    }

    if says_yes {
      expect kept.is_empty()
    } else {
      expect kept.starts_with(done[..if key == "u" { max(done.size - 1, 0) } else { done.size }])
    }

    if window.session.has_quit() { break }
  }
}

test "no keys crash any screen, at any size" (choices: [u8; 40], columns: u8, rows: u8) {
  var window = Window { session: ui.Session.new((columns / 2, rows / 4)) }
  _ = window.press("\rf{up.repeat(6)}")
  for choice in choices {
    events = window.session.active_events()
    if events.is_empty() or window.session.has_quit() { break }
    window.session.send_event(events[choice % events.size])
    expect window.press("").lines().size <= rows / 4
  }
}

test "a finished floor shows its plan, and undo goes back to the rehearsal" {
  var window = Window {}
  expect window.press(cupboard_keys).contains(each("The floor is done", "2 whole and 3 cut"))
  expect window.press("\x1b[F").contains("CUT PIECES")
  expect window.press("u").contains("Laid      4 of 5") and window.app.latest_plan() is none
}

test "starting again keeps the last plan" {
  var window = Window {}
  expect window.press("{cupboard_keys}r\ry").contains("Laid      0 of 5")
  expect window.app.latest_plan() is not none
}

test "the setting time that she types keeps her off a tile, and is in the plan" {
  (typed, hours, before) = each(("1h", 1, ""), ("72h", 72, "71h "), ("30d", 720, "719h "))
  var window = Window {}
  _ = window.press("{down.repeat(7)}{clear_line}{typed}{up.repeat(7)}{cupboard_keys}")
  expect window.plan().contains("Keep off each tile for {hours}h,")

  // With the last piece undone, the tile to the right of it has only just gone down, at 0:18:00.
  expect window.press("uu{right}{up}").contains("walked on for another {before}59m 59s.")
  expect window.press("Z{up}").contains("Time      {hours}:18:01")
}

test "only y says yes to a warning, and only n or Esc says no" {
  var warned = about_to_block_the_door()
  screen = warned.press(" ")
  before = warned.app.play else panic("there's no rehearsal")
  warned.expect_to_wait_for_answer(screen)
  expect warned.app.play == before
  expect not warned.press(each("n", escape)).contains("would cut off")
  expect warned.app.play?.journal == before.journal
}

test "a warning names every loss, and the status then shows each one" {
  var window = Window {}
  _ = window.press("{clear_line}500x2500\t{clear_line}500 at 0\t{clear_line}500 at 0 far")
  _ = window.press("\t{clear_line}\t{clear_line}500x500\t{clear_line}0\rf{up.repeat(15)}")
  expect window.press("m{up.repeat(5)}s ").contains("Your supplies are on it.")

  // She leaves the supplies by the door, and spreads between herself and them.
  _ = window.press("{down.repeat(20)}m{up.repeat(20)}s")
  expect on_one_line(window.press(" ")).contains(
    "Spreading here would cut off the exit, 2 pieces of bare floor, your supplies and the bathroom."
  )
  expect window.press("y").contains(
    each("Exit      CUT OFF", "Supplies  CUT OFF", "Bathroom  CUT OFF", "Floor     2 CUT OFF")
  )

  // From the door's side of it, only the bathroom and the far floor are lost.
  _ = window.press("u{down.repeat(10)}w ")
  expect window.press("y").contains(each("Exit      open", "Supplies  open", "Bathroom  CUT OFF"))
}

test "a newer plan replaces the last one" {
  var window = Window {}
  _ = window.press("{cupboard_keys}r\ryzf{" ".repeat(10)}")
  expect window.plan().contains("Wait until 0:05:00.")
}

test "the plan on the screen names every loss, however long that line is" {
  var window = Window {}
  _ = window.press("{clear_line}500x2000\t{clear_line}500 at 0\t{clear_line}500 at 0 far")
  _ = window.press("\t{clear_line}\t{clear_line}500x500\t{clear_line}0{down.repeat(6)}")
  _ = window.press("{clear_line}outside\rf{up.repeat(15)}s yxw y ")
  _ = window.press("{down.repeat(5)}  ".repeat(3))
  screen = window.press("\x1b[F")
  expect screen.contains(
    each("The floor is done", "   4   0:15:00    4  0, 1500          the exit")
  )
  expect on_one_line(screen).contains("of bare floor, your supplies and the bathroom.")
}

test "she can see the plank that she's about to spread for" {
  var window = Window {}
  _ = window.press("{clear_line}3000x3000{down.repeat(4)}{clear_line}600x150")
  expect window.press("\rf{up.repeat(12)} ").contains(each("≈◆≈", "_Λ_"))
}

test "the map always shows both her and her aim, whatever her tiles and reach" (
  tile: (UpTo6, UpTo6),
  reach: UpTo6,
  strides: (UpTo6, UpTo6),
  extra: (UpTo6, UpTo6),
) {
  var window = Window { session: ui.Session.new((80 + extra.0, 24 + extra.1)) }
  sides = [50, 90, 100, 150, 200, 300, 450]
  window.app.set_field(:fixtures, "")
  window.app.set_field(:tile, "{sides[6 - tile.0]} x {sides[6 - tile.1]}")
  window.app.set_field(:reach, "{[350, 600, 650, 700, 800, 1100, 1500][reach]}")
  window.app.set_field(:room, "3500 x 3500")

  // After a walk, she aims further and further in each direction.
  walk = "\r{up.repeat(4 + strides.0 * 3)}{right.repeat(strides.1 * 2)}"
  for keys in [walk] + ["w", "d", "s", "a"].flat_map(key => List.filled(3, key.repeat(6))) {
    screen = window.press(keys)
    play = window.app.play else panic("there's no rehearsal")

    // One is in the status.
    expect screen.count("◆") == if play.in_reach.is_empty() { 0 } else { 2 }
    expect screen.contains(`/|\`)
  }
}

// The far left corner of each piece that she can aim at, row by row.
fn Window.corners_in_reach(self) -> List<(Int, Int)> {
  play = @app.play else panic("there's no rehearsal")
  pieces = play.journal.rehearsal.job.pieces
  play.in_reach.sorted().map(index => (pieces[index].bounds.left, pieces[index].bounds.top))
}

fn beside_the_door(tile: Str, fixtures: Str) -> Window {
  plain_form([(:room, "2000 x 1500"), (:door, "800 at 500"), (:tile, tile), (:fixtures, fixtures)])
}

test "the form refuses a sealed closet beside the door, even with its corner at the post" {
  (tile, fixtures) = each(
    ("400 x 300", "50 x 300 at 400, 1200; 450 x 50 at 0, 1150"),
    ("500 x 300", "50 x 300 at 500, 1200; 550 x 50 at 0, 1150"),
  )
  var window = beside_the_door(tile, fixtures)
  expect window.press("")
    .contains("Some of the floor is out of reach from anywhere that you can kneel.")
}

test "a warning counts the floor that she could only reach through a wall" {
  var window = beside_the_door("400 x 300", "50 x 300 at 400, 1200")
  expect window.press("").contains("24 whole and 1 cut.")
  _ = window.press("\rf")
  for _ in window.corners_in_reach() {
    play = window.app.play else panic("there's no rehearsal")
    aim = play.journal.rehearsal.job.pieces[play.aim else panic("she has no aim")]
    if (aim.bounds.left, aim.bounds.top) == (800, 1200) { break }
    _ = window.press("\t")
  }

  expect window.press(" ").contains("Spreading here would cut off 18 pieces of bare floor.")
}

test "she can aim around the door's frame, but not behind a partition there" {
  var window = beside_the_door("400 x 300", "50 x 300 at 400, 1200")
  _ = window.press("\r{left}{left}{down}")
  expect window.corners_in_reach()
    == [(400, 900), (800, 900), (450, 1200), (800, 1200), (1200, 1200)]

  var open = beside_the_door("400 x 300", "")
  _ = open.press("\r{left}{left}{down}")
  expect open.corners_in_reach().has((0, 1200))
}

test "with the longest reach, she tiles a whole room from the exit" {
  var window =
    plain_form([(:room, "1200 x 1500"), (:door, "800 at 200"), (:reach, "1500"), (:load, "15")])
  _ = window.press("\rf")
  for _ in 0..30 { expect not window.press(" ").contains("would cut off") }

  page = window.plan()
  laid = page.lines().filter(line => line.ends_with("whole tile"))
  expect laid.size == 15 and laid.all(line => line.contains("the exit"))
  expect laid[..3] == [
    "   1   0:04:30    1  0, 0             the exit      whole tile",
    "   2   0:07:00    1  800, 0           the exit      whole tile",
    "   3   0:09:30    1  400, 0           the exit      whole tile",
  ]
  expect page.contains("You're out after 39m 30s.")
}

// The laying order below its headings and her first fetch, after these keys tile a passage that
// leads to the bathroom.
fn order_in_passage(keys: Str) -> List<Text> {
  var window = passage([(:bathroom, "800 at 0 far"), (:setting_time, "10m")])
  _ = window.press("\r{keys}")
  copy window.section("LAYING ORDER")[2..]
}

test "the plan says when the bathroom opens again, though later tiles keep it shut" {
  expect order_in_passage("f y z    ") == [
    "       Spreading for no. 1 cuts off the bathroom.",
    "       The bathroom opens again at 0:24:30.",
    "   1   0:04:30    1  0, 0             the exit      whole tile",
    "       Wait until 0:09:30.",
    "   2   0:12:00    2  0, 400           the exit      whole tile",
    "   3   0:14:30    3  0, 800           the exit      whole tile",
  ]
}

test "the bathroom opens again as she ends a scrape, while she waits and after she's out" {
  expect order_in_passage("f yx y zzz y   ") == [
    "       Spreading for no. 1 cuts off the bathroom.",
    "       The bathroom opens again at 0:04:30.",
    "       It's cut off again at once, unless you pause here.",
    "       Scrape up the adhesive for no. 1.",
    "       Spreading for no. 1 cuts off the bathroom.",
    "       The bathroom opens again at 0:17:00.",
    "       It's cut off again at 0:22:00.",
    "   1   0:07:00    1  0, 0             the exit      whole tile",
    "       Wait until 0:22:00.",
    "       Spreading for no. 2 cuts off the bathroom.",
    "       The bathroom opens again at 0:37:00.",
    "   2   0:24:30    2  0, 400           the exit      whole tile",
    "   3   0:27:00    3  0, 800           the exit      whole tile",
  ]
}

test "the plan says how soon the bathroom is cut off again" {
  (pause, again, last_opening) = each(
    ("", "It's cut off again at once, unless you pause here.", "48:15:00"),
    ("z", "It's cut off again at 24:09:30.", "48:20:00"),
  )
  var window = passage([(:room, "800 x 1300"), (:bathroom, "700 at 0 right"), (:reach, "1100")])
  _ = window.press("\rf y Z{pause} y     ")
  page = window.plan()
  expect page.contains("       The bathroom opens again at 24:04:30.\n       {again}\n")
  expect page.contains("The bathroom opens again at {last_opening}.")
  expect page.count("cut off again") == 1
}

// A cupboard in the far left corner leaves an L of one tile, with legs of 20 mm.
fn around_a_cupboard() -> Window {
  plain_form([(:room, "1200 x 1500"), (:door, "800 at 200"), (:fixtures, "380 x 280 at 0, 0")])
}

test "the narrowest cut counts a notched piece's thin leg" {
  var window = around_a_cupboard()
  expect window.verdict() == [
    "14 whole and 1 cut. The narrowest cut piece is 20 mm.",
    "The first tile is 400 x 300. The narrowest piece is at 0, 0.",
  ]
}

// With whole tiles, it has 20 mm strips down one wall and 30 mm across the doorway.
fn long_room(first_tile: Str) -> Window {
  plain_form([
    (:room, "1220 x 4230"),
    (:door, "800 at 200"),
    (:tile, "300 x 300"),
    (:first_tile, first_tile),
  ])
}

test "the first tile is typed after the row offset, and the counts follow it" {
  var window = long_room("whole")
  expect window.press("").contains("56 whole and 19 cut. The narrowest cut piece is 20 mm.")
  expect window.press("{down.repeat(6)}{clear_line}160 x 165")
    .contains("39 whole and 36 cut. The narrowest cut piece is 160 mm.")
}

test "any other first tile is refused, with what it may be" {
  var window = long_room(each("301 x 300", "0 x 100", "150", "middle", ""))
  expect window.press("\r").contains("First tile: whole, best, or a size no larger than the tile.")
}

// What's inside the picture's panel.
fn Window.picture(edit self) -> List<Text> {
  @press("")
    .lines()[2..18]
    .map(line => line.char_list()[39..79].map(char => "{char}").join("").trim_end())
}

test "the form names the narrowest piece, and marks it though it's too thin to draw" {
  var window = long_room("whole")
  expect window.verdict() == [
    "56 whole and 19 cut. The narrowest cut piece is 20 mm.",
    "The first tile is 300 x 300. The narrowest piece is at 1200, 0.",
  ]
  expect window.picture()[1..3].map(line => copy line.trim()) == ["┏━━━━━◆", "┃     ┃"]
}

test "with no cut piece, the form names and marks none" {
  var window = plain_form([(:room, "2400 x 1500")])
  expect window.verdict() == ["30 whole and 0 cut.", "The first tile is 400 x 300."]
  expect not window.press("").contains("◆")
}

test "the mark shows in a room of any size, on a piece of any thinness" (
  size: (Span, Span),
  first: (UpTo6, UpTo6),
) {
  sides = [1, 2, 20, 150, 500, 998, 999]
  var window = plain_form([
    (:door, "500 at 0"),
    (:supplies, "inside"),
    (:tile, "1000 x 1000"),
    (:reach, "1500"),
    (:first_tile, "{sides[first.0]} x {sides[first.1]}"),
    (:room, "{size.0} x {size.1}"),
  ])
  expect window.press("").count("◆") == 1
}

test "every field, its whole hint and both lines fit at 80 x 24" {
  var window = Window {}
  for field in Field.all {
    screen = window.press("")
    expect Field.all.all(other => screen.contains("│{other.label.pad_end(14)}{other.sample}"))
    expect on_one_line(screen).contains(field.hint)
    expect ["22 whole and 7 cut.", "The first tile is 400 x 300.", "Esc quit"].all(
      text => screen.contains(text)
    )
    _ = window.press(down)
  }
}

const out_of_reach = "Some of the floor is out of reach from anywhere that you can kneel."

test "the form names a piece that's out of reach, and draws that room with the piece marked" {
  var window = plain_form([
    (:fixtures, "1700 x 700 at 0, 0"),
    (:room, "1830 x 2000"),
    (:door, "800 at 200"),
    (:tile, "300 x 300"),
  ])
  expect window.verdict()
    == [out_of_reach, "The first tile is 300 x 300. The piece at 1700, 0 is out of reach."]
  expect window.picture()[1..6].map(line => copy line.trim()) == [
    "┏━━━━━━━━━━━━━━━━━┓",
    "┃////////////////│◆",
    "┃////////////////├┃",
    "┃////////////////├┃",
    "┃──┬──┬──┬──┬──┬─┘┃",
  ]

  // It can't be rehearsed, and another mistake takes the mark away.
  expect window.press("\r").contains(out_of_reach) and window.app.play is none
  expect not window.press("x").contains("◆")
}

const gap_rule = "A gap of 500 mm, measured parallel to a wall, is enough."

// A counter comes from each side wall. The first ends 1210 from the left one, and the second's near
// edge is 480 beyond its far one.
fn between_counters(second_counter: Str, bathroom: Str) -> Window {
  sample_form([
    (:room, "3000 x 3000"),
    (:door, "800 at 2000"),
    (:bathroom, bathroom),
    (:fixtures, "1210 x 600 at 0, 1690; {second_counter}"),
  ])
}

test "a refusal for a gap between two corners says how a gap is measured" {
  var window = between_counters("1310 x 600 at 1690, 610", "700 at 100 far")
  expect window.verdict() == ["The fixtures leave no way to the bathroom.", gap_rule]

  window.app.set_field(:bathroom, "")
  expect window.verdict() == [
    "Some floor is cut off. {gap_rule}",
    "The first tile is 400 x 300. The piece at 0, 0 is out of reach.",
  ]
  expect window.press("").count("◆") == 1
}

test "a gap of 500 mm between two corners, parallel to a wall, is accepted" {
  var window = between_counters("1290 x 600 at 1710, 610", each("700 at 100 far", ""))
  expect window.press("\r").contains("Time      0:00:00")
}

test "a refusal for no way in says what gap is enough" {
  var window =
    plain_form([(:room, "900 x 700"), (:door, "800 at 50"), (:fixtures, "900 x 350 at 0, 0")])
  expect window.verdict() == ["The fixtures leave no way in.", gap_rule]
}

test "a refusal for a short reach says nothing about gaps" {
  var window = sample_form([(:reach, "100")])
  expect window.verdict()
    == [out_of_reach, "The first tile is 400 x 300. The piece at 800, 0 is out of reach."]
}

type Shift = Int where 0 <= it < 100

// Two counters part the room, and their corners are these distances apart, across it and along it.
// The far part has room for her, and floor that she can't reach from the near part.
test "a gap of 500 mm parallel to a wall is enough, and a refusal for a narrower one says so" (
  corner: (Shift, Shift),
  gap: (UpTo6, UpTo6),
  has_bathroom: Bool,
) {
  gaps = [480, 500, 0, 399, 400, 499, 501]
  (across, along) = (gaps[gap.0], gaps[gap.1])
  (x, y) = (1200 + corner.0, 1700 + corner.1)
  var window = between_counters("", if has_bathroom { "700 at 100 far" } else { "" })
  second = "{3000 - x - across} x 100 at {x + across}, {y - along - 100}"
  window.app.set_field(:fixtures, "{x} x 600 at 0, {y}; {second}")
  if window.app.reading is :job(_) {
    expect max(across, along) >= 400
  } else {
    expect max(across, along) < 500 and window.press("").contains(gap_rule)
  }
}

test "best shares the slivers out, and chooses afresh as she types" {
  var window = long_room("Best")
  expect window.verdict() == [
    "39 whole and 36 cut. The narrowest cut piece is 160 mm.",
    "The first tile is 160 x 165. The narrowest piece is at 0, 0.",
  ]
  expect window.press("\x7f\x7f00").contains("The first tile is 160 x 300.")
}

fn beside_a_bath() -> Window {
  plain_form([
    (:room, "2420 x 1830"),
    (:door, "760 at 1500"),
    (:fixtures, "1700 x 700 at 0, 0"),
    (:tile, "600 x 300"),
    (:offset, "1/3"),
    (:first_tile, "best"),
  ])
}

test "best allows for the offset and for a fixture's edges" {
  var window = beside_a_bath()
  expect window.verdict() == [
    "9 whole and 20 cut. The narrowest cut piece is 100 mm.",
    "The first tile is 500 x 215. The narrowest piece is at 0, 1115.",
  ]
}

test "best widens a notched piece's legs" {
  var window = around_a_cupboard()
  window.app.set_field(:first_tile, "best")
  expect window.verdict() == [
    "7 whole and 16 cut. The narrowest cut piece is 150 mm.",
    "The first tile is 200 x 150. The narrowest piece is at 380, 0.",
  ]
}

// The fixture stands 30 mm from the left wall.
fn with_a_gap(fixture_depth: Int) -> Window {
  plain_form([
    (:room, "1220 x 1530"),
    (:door, "800 at 200"),
    (:tile, "300 x 300"),
    (:fixtures, "300 x {fixture_depth} at 30, 0"),
    (:first_tile, "best"),
  ])
}

test "a gap that nothing can widen doesn't stop best from setting out the rest" {
  var window = with_a_gap(100)
  expect window.verdict() == [
    "12 whole and 18 cut. The narrowest cut piece is 30 mm.",
    "The first tile is 175 x 215. The narrowest piece is at 0, 0.",
  ]
}

test "the form may refuse what best chooses, and accept another first tile" {
  var window = with_a_gap(200)
  expect window.verdict()
    == [out_of_reach, "The first tile is 175 x 165. The piece at 0, 0 is out of reach."]
  window.app.set_field(:first_tile, "175 x 300")
  expect window.press("").contains("14 whole and 16 cut.")
}

test "a hidden row keeps its number, and changing the first tile leaves a rehearsal alone" {
  var window = plain_form([
    (:room, "1000 x 900"),
    (:door, "800 at 100"),
    (:fixtures, "1000 x 150 at 0, 0; 700 x 250 at 0, 150"),
    (:offset, "1/2"),
    (:first_tile, "300 x 100"),
    (:reach, "1500"),
    (:load, "15"),
  ])
  expect window.press("").contains("1 whole and 8 cut.")
  expect window.press("\rfr{down.repeat(6)}{clear_line}whole")
    .contains("The first tile is 400 x 300.")
  _ = window.press(escape)
  for _ in 0..18 { expect not window.press(" ").contains("would cut off") }

  expect window.app.play?.journal.rehearsal.now == 48 * 60 + 30
  expect window.section("SETTING OUT") == [
    "The first tile is 300 x 100.",
    "Row 2: near edge at 400, first joint at 900.",
    "Row 3: near edge at 700, first joint at 300.",
    "Row 4: near edge at 900, first joint at 100.",
  ]
}

test "best keeps whole tiles if they fit, and a row of one tile has no joint" {
  var window = passage([(:first_tile, "best")])
  expect window.verdict() == ["3 whole and 0 cut.", "The first tile is 800 x 400."]
  _ = window.press("\rf      ")
  expect window.section("SETTING OUT") == [
    "The first tile is 800 x 400.",
    "Row 1: near edge at 400, no joint.",
    "Row 2: near edge at 800, no joint.",
    "Row 3: near edge at 1200, no joint.",
  ]
}

fn Window.retime(edit self, changes: [(Field, Str)]) -> Text {
  @change(changes)
  @press(ctrl_t)
}

test "Ctrl-T gives a finished rehearsal new times, and goes back to its plan" {
  var window = passage()
  expect window.press("\rf      ").contains("You're out after 9m 30s.")
  expect window.retime([(:setting_time, "3h"), (:laying, "2m")]).contains(
    each(
      "You're out after 11m. The last tile has set after 3h 11m.",
      "Keep off each tile for 3h, even if you work faster than this.",
    )
  )
  expect window.plan().contains(each("   1   0:05:00", "   2   0:08:00", "   3   0:11:00"))
}

test "Enter in place of Ctrl-T asks before it throws a finished rehearsal away" {
  var window = passage()
  _ = window.press("\rf      ")
  window.change([(:setting_time, "48h")])
  asked = window.press("\r")
  expect asked.contains(restart_question)
  expect asked.contains("Ctrl-T on the form keeps this rehearsal")
  expect window.press(ctrl_t) == asked
  expect window.press("n{ctrl_t}").contains("Keep off each tile for 48h")

  expect window.press("r\ry").contains("Time      0:00:00")
  _ = window.press("q")
  expect window.session.has_quit() and window.plan().contains("Keep off each tile for 48h")
}

test "q doesn't ask about a finished rehearsal" {
  var window = passage()
  _ = window.press("\rf      q")
  expect window.session.has_quit()
}

test "Ctrl-T gives new times to a rehearsal that's under way, and undo keeps them" {
  var window = passage()
  expect window.press("\rf   ").contains("Time      0:05:30")
  screen = window.retime([(:open_time, "30m"), (:spreading, "30s"), (:loading, "5m")])
  expect ["0:07:30", "Laid      1 of 3", "Carrying  7 tiles", "Adhesive  for 6", "wet for 30m"].all(
    text => screen.contains(text)
  )
  expect window.press("u").contains("Time      0:07:00")
  expect window.press("    ").contains("You're out after 11m.")
}

test "after Ctrl-T, a wait with Z lasts until the tiles have set" {
  var window = passage()
  _ = window.press("\rf  Z    ")
  expect window.plan().contains("Wait until 24:04:30.")
  for hours in [48, 3] {
    expect window.retime([(:setting_time, "{hours}h")]).contains("out after {hours}h 9m 30s.")
    expect window.plan().contains("Wait until {hours}:04:30.")
  }
}

test "after Ctrl-T, z is still five minutes, and undoing it takes an idle Z away for good" {
  var window = passage()
  expect window.press("\rf  zZ").contains("Time      24:04:30")
  expect window.retime([(:setting_time, "2m")]).contains("Time      0:09:30")
  expect window.press("u").contains("Time      0:04:30")
  expect window.retime([(:setting_time, "24h")]).contains("Time      0:04:30")
}

test "a mistyped setting time doesn't shut out the right one" {
  var window = passage()
  expect window.press("\rf  zZ{up.repeat(12)}").contains("Time      24:04:42")
  for (typed, time) in [("3m", "0:09:42"), ("3h", "3:04:42"), ("24h", "24:04:42")] {
    expect window.retime([(:setting_time, typed)]).contains("Time      {time}")
  }
}

fn Window.waits(self) -> List<Text> {
  @plan().lines().filter(line => line.contains("Wait until")).map(line => copy line.trim())
}

test "a Z is back in the plan once it has something to wait for" {
  var window = passage()
  expect window.press("\rf\t\t  zZ{up.repeat(3)}    e").contains("You're out after 24h 9m 36s.")
  expect window.retime([(:setting_time, "2m")]).contains("You're out after 14m 36s.")
  expect window.waits() == ["Wait until 0:09:30."]
  expect window.retime([(:setting_time, "2h")]).contains("You're out after 2h 9m 36s.")
  expect window.waits() == ["Wait until 2:04:30."]
}

test "a Z that was refused doesn't count, whatever the later times" {
  var window = passage([(:setting_time, "2m")])
  expect window.press("\rf  zZ").contains("No tile is waiting to set.")
  expect window.retime([(:setting_time, "24h")]).contains("Time      0:09:30")
}

test "Ctrl-T doesn't ask again about a warning, and the bathroom opens by the new times" {
  var window = passage([(:room, "800 x 1300"), (:bathroom, "700 at 0 right"), (:reach, "1100")])
  _ = window.press("\rf y       ")
  expect window.plan().contains("The bathroom opens again at 24:15:00.")
  expect window.retime([(:setting_time, "3h"), (:cutting, "5m")]).contains("The floor is done")
  expect window.plan().contains(
    each(
      "Spreading for no. 1 cuts off the bathroom.",
      "The bathroom opens again at 3:17:00.",
      "   4   0:17:00",
    )
  )
}

test "Ctrl-T ignores the other fields, and leaves them as she typed them" {
  var window = passage()
  _ = window.press("\rf  ")
  window.change([(:room, "800 x 1600"), (:laying, "2m")])
  expect window.press(escape).contains("Time      0:04:30")
  expect window.retime([]).contains(each("Time      0:05:00", "Laid      1 of 3"))
  expect window.press("    ").contains(each("A room of 800 x 1200 mm", "You're out after 11m."))
  expect window.press("r").contains("Room          800 x 1600")
}

test "Ctrl-T does nothing before there's a rehearsal, and is then on the form's last line" {
  var window = passage()
  form = window.press("")
  expect window.press(ctrl_t) == form and not form.contains("Ctrl-T")
  expect window.press("\rr").lines()[23]
    == "Up/Down choose   Ctrl-U clear   Enter start again   Esc back   Ctrl-T retime"
}

test "Ctrl-T changes nothing while the form has a mistake" {
  var window = passage()
  _ = window.press("\rf  ")
  (field, why) = each(
    (Field.setting_time, "Setting time: out of range, or not written like 24h"),
    (:room, "Room: out of range"),
  )
  expect window.retime([(field, "soon"), (:laying, "2m")]).contains(why)
  expect window.press(escape).contains("Time      0:04:30")
}

test "Ctrl-T leaves her aim where it was" {
  var window = passage()
  _ = window.press("\rf \t")
  expect window.app.play?.aim == 1
  expect window.retime([(:spreading, "2m")]).contains("0:04:00") and window.app.play?.aim == 1
}

test "the form says why her actions can't be done with the new times, until she moves on" {
  inside = "\rf{up.repeat(12)} y yz"  // She tiles the middle piece from the far one.
  (keys, laid, why) = each(
    ("\rf z ", "0 tiles", "The adhesive at 0, 0 would dry before its tile was down."),
    ("\rf   zz ", "1 tile", "The adhesive at 0, 400 would dry before its tile was down."),
    ("{inside}{down}", "1 tile", "You'd step on the tile at 0, 400 before it had set."),
    ("{inside}f", "1 tile", "A tile that hadn't set would keep you from your supplies."),
    ("{inside}e", "1 tile", "A tile that hadn't set would keep you from going out."),
  )
  var window = passage([(:setting_time, "5m")])
  _ = window.press(keys)
  before = copy window.app.play
  _ = window.retime([(:open_time, "6m"), (:setting_time, "5m 1s")])
  expect window.verdict() == ["These times don't work for what you did, with {laid} laid.", why]
  expect window.app.play == before

  if each(true, false) {
    _ = window.press(escape) + window.press("r")
  } else {
    _ = window.press(" ")
  }

  expect window.verdict()[0] == "3 whole and 0 cut."
}

test "the times have to suit the rehearsal's floor, whatever room is on the form" {
  var window = passage([(:room, "800 x 1300")])
  _ = window.press("\rf")
  before = copy window.app.play
  expect window.retime([(:room, "800 x 1200"), (:cutting, "19m")])
    .contains("The adhesive would dry before a tile could be cut and laid.")
  expect window.app.play == before
}

// With a setting time of a minute, the bathroom opens during each wait and is cut off again.
fn waiting_between_tiles(setting_time: Str) -> Window {
  passage([(:bathroom, "800 at 0 far"), (:setting_time, setting_time)])
}

test "Ctrl-T asks about each new warning, and changes nothing until the last yes" {
  var window = waiting_between_tiles("24h"), fresh = waiting_between_tiles("1m")
  _ = window.press("\rf y z  z  ")
  before = copy window.app.play
  expect window.retime([(:setting_time, "1m")])
    .contains(each("(1 of 2)", "With 1 tile laid, spreading at 0, 400 would cut off"))
  expect window.press("y").contains("With 2 tiles laid, spreading at 0, 800 would cut off")
  expect window.app.play == before

  expect window.press("y") == fresh.press("\rf y z y z y ") and window.plan() == fresh.plan()
  for setting_time in ["24h", "1m"] {
    expect window.retime([(:setting_time, setting_time)]).contains("The floor is done")
  }
}

test "only y says yes to a new warning, and n or Esc keeps the old times" {
  var window = waiting_between_tiles("24h")
  _ = window.press("\rf y z  z  ")
  window.change([(:setting_time, "1m")])
  form = window.press("")
  before = copy window.app
  asked = window.press("{ctrl_t}{each("", "y")}")
  window.expect_to_wait_for_answer(asked)
  expect window.press(each("n", escape)) == form and window.app == before
}

test "a partition is in the form's picture of a large room" {
  var window = sample_form([(:room, "3000 x 3000"), (:fixtures, "900 x 100 at 0, 1200")])
  expect longest_fixture(window.press("")) >= 5
}

test "a thin fixture is in the form's picture, and on the map at either zoom" {
  (fixtures, offset) =
    each(("900 x 75 at 0, 860", "1/2"), ("10 x 900 at 800, 0", "1/2"), ("900 x 10 at 0, 600", "0"))
  var window = sample_form([(:fixtures, fixtures), (:offset, offset)])
  for keys in ["", "\r", "v"] { expect longest_fixture(window.press(keys)) >= 4 }
}

test "a thin fixture is in the plan" {
  var window = passage([(:fixtures, "300 x 10 at 0, 400")])
  _ = window.press("\rf      ")
  expect window.plan().contains("2 whole and 1 cut")
  expect longest_fixture(window.plan()) >= 11
}
