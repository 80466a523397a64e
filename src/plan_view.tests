// The plan that a rehearsal ends on, when she has played it by its keys.
import ./samples { cupboard_keys }
import ./window {
  Window, clear_line, down, escape, longest_fixture, on_one_line, passage, plain_form, up,
}

// The laying order below its headings and her first fetch, after these keys tile a passage that
// leads to the bathroom.
fn order_in_passage(keys: Str) -> List<Text> {
  var window = passage([(:bathroom, "800 at 0 far"), (:setting_time, "10m")])
  _ = window.press("\r{keys}")
  copy window.section("LAYING ORDER")[2..]
}

// --- The screen ---

test "a finished floor shows its plan, and undo goes back to the rehearsal" {
  var window = Window {}
  expect window.press(cupboard_keys).contains(each("The floor is done", "2 whole and 3 cut"))
  expect window.press("\x1b[F").contains("CUT PIECES")
  expect window.press("u").contains("Laid      4 of 5") and window.app.latest_plan() is none
}

test "the plan on the screen names every loss, however long that line is" {
  var window = Window {}
  _ = window.press("{clear_line}500x2000\t{clear_line}500 at 0\t{clear_line}500 at 0 far")
  _ = window.press("\t{clear_line}\t{clear_line}500x500\t{clear_line}0{down.repeat(6)}")
  _ = window.press("{clear_line}outside\rf{up.repeat(15)}s yxw y ")
  _ = window.press("{down.repeat(5)}  ".repeat(3))
  screen = window.press("\x1b[F")
  expect screen.contains(
    each("The floor is done", "   4   0:15:00    4  0, 1500          the exit")
  )
  expect on_one_line(screen).contains("of bare floor, your supplies and the bathroom.")
}

test "a thin fixture is in the plan" {
  var window = passage([(:fixtures, "300 x 10 at 0, 400")])
  _ = window.press("\rf      ")
  expect window.plan().contains("2 whole and 1 cut")
  expect longest_fixture(window.plan()) >= 11
}

// --- Setting out ---

test "a hidden row keeps its number, and changing the first tile leaves a rehearsal alone" {
  var window = plain_form([
    (:room, "1000 x 900"),
    (:door, "800 at 100"),
    (:fixtures, "1000 x 150 at 0, 0; 700 x 250 at 0, 150"),
    (:offset, "1/2"),
    (:first_tile, "300 x 100"),
    (:reach, "1500"),
    (:load, "15"),
  ])
  expect window.press("").contains("1 whole and 8 cut.")
  expect window.press("\rfr{down.repeat(6)}{clear_line}whole")
    .contains("The first tile is 400 x 300.")
  _ = window.press(escape)
  for _ in 0..18 { expect not window.press(" ").contains("would cut off") }

  expect window.app.play?.journal.rehearsal.now == 48 * 60 + 30
  expect window.section("SETTING OUT") == [
    "The first tile is 300 x 100.",
    "Row 2: near edge at 400, first joint at 900.",
    "Row 3: near edge at 700, first joint at 300.",
    "Row 4: near edge at 900, first joint at 100.",
  ]
}

test "best keeps whole tiles if they fit, and a row of one tile has no joint" {
  var window = passage([(:first_tile, "best")])
  expect window.verdict() == ["3 whole and 0 cut.", "The first tile is 800 x 400."]
  _ = window.press("\rf      ")
  expect window.section("SETTING OUT") == [
    "The first tile is 800 x 400.",
    "Row 1: near edge at 400, no joint.",
    "Row 2: near edge at 800, no joint.",
    "Row 3: near edge at 1200, no joint.",
  ]
}

// --- The bathroom ---

test "the plan says when the bathroom opens again, though later tiles keep it shut" {
  expect order_in_passage("f y z    ") == [
    "       Spreading for no. 1 cuts off the bathroom.",
    "       The bathroom opens again at 0:24:30.",
    "   1   0:04:30    1  0, 0             the exit      whole tile",
    "       Wait until 0:09:30.",
    "   2   0:12:00    2  0, 400           the exit      whole tile",
    "   3   0:14:30    3  0, 800           the exit      whole tile",
  ]
}

test "the bathroom opens again as she ends a scrape, while she waits and after she's out" {
  expect order_in_passage("f yx y zzz y   ") == [
    "       Spreading for no. 1 cuts off the bathroom.",
    "       The bathroom opens again at 0:04:30.",
    "       It's cut off again at once, unless you pause here.",
    "       Scrape up the adhesive for no. 1.",
    "       Spreading for no. 1 cuts off the bathroom.",
    "       The bathroom opens again at 0:17:00.",
    "       It's cut off again at 0:22:00.",
    "   1   0:07:00    1  0, 0             the exit      whole tile",
    "       Wait until 0:22:00.",
    "       Spreading for no. 2 cuts off the bathroom.",
    "       The bathroom opens again at 0:37:00.",
    "   2   0:24:30    2  0, 400           the exit      whole tile",
    "   3   0:27:00    3  0, 800           the exit      whole tile",
  ]
}

test "the plan says how soon the bathroom is cut off again" {
  (pause, again, last_opening) = each(
    ("", "It's cut off again at once, unless you pause here.", "48:15:00"),
    ("z", "It's cut off again at 24:09:30.", "48:20:00"),
  )
  var window = passage([(:room, "800 x 1300"), (:bathroom, "700 at 0 right"), (:reach, "1100")])
  _ = window.press("\rf y Z{pause} y     ")
  page = window.plan()
  expect page.contains("       The bathroom opens again at 24:04:30.\n       {again}\n")
  expect page.contains("The bathroom opens again at {last_opening}.")
  expect page.count("cut off again") == 1
}
