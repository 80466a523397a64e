// The form: its fields, its picture and the two lines that it has about the job.
import ./room { Span }
import ./samples { UpTo6 }
import ./window {
  Window, beside_the_door, clear_line, down, longest_fixture, on_one_line, plain_form, sample_form,
  screen_after, up,
}

const reach_refusal = "Some of the floor is out of reach from anywhere that you can kneel."

const gap_rule = "A gap of 500 mm, measured parallel to a wall, is enough."

type Shift = Int where 0 <= it < 100

// What's inside the picture's panel.
fn Window.picture(edit self) -> List<Text> {
  @press("")
    .lines()[2..18]
    .map(line => line.char_list()[39..79].map(char => "{char}").join("").trim_end())
}

// A cupboard in the far left corner leaves an L of one tile, with legs of 20 mm.
fn around_a_cupboard() -> Window {
  plain_form([(:room, "1200 x 1500"), (:door, "800 at 200"), (:fixtures, "380 x 280 at 0, 0")])
}

// With whole tiles, it has 20 mm strips down one wall and 30 mm across the doorway.
fn long_room(first_tile: Str) -> Window {
  plain_form([
    (:room, "1220 x 4230"),
    (:door, "800 at 200"),
    (:tile, "300 x 300"),
    (:first_tile, first_tile),
  ])
}

fn beside_a_bath() -> Window {
  plain_form([
    (:room, "2420 x 1830"),
    (:door, "760 at 1500"),
    (:fixtures, "1700 x 700 at 0, 0"),
    (:tile, "600 x 300"),
    (:offset, "1/3"),
    (:first_tile, "best"),
  ])
}

// The fixture stands 30 mm from the left wall.
fn with_a_gap(fixture_depth: Int) -> Window {
  plain_form([
    (:room, "1220 x 1530"),
    (:door, "800 at 200"),
    (:tile, "300 x 300"),
    (:fixtures, "300 x {fixture_depth} at 30, 0"),
    (:first_tile, "best"),
  ])
}

// A counter comes from each side wall. The first ends 1210 from the left one, and the second's near
// edge is 480 beyond its far one.
fn between_counters(second_counter: Str, bathroom: Str) -> Window {
  sample_form([
    (:room, "3000 x 3000"),
    (:door, "800 at 2000"),
    (:bathroom, bathroom),
    (:fixtures, "1210 x 600 at 0, 1690; {second_counter}"),
  ])
}

// --- Typing ---

test "the form opens on a sample job" {
  expect screen_after("").contains(each("2200 x 1500", "To load up", "exit", "22 whole and 7 cut."))
}

test "every field, its whole hint and both lines fit at 80 x 24" {
  var window = Window {}
  for field in Field.all {
    screen = window.press("")
    expect Field.all.all(other => screen.contains("│{other.label.pad_end(14)}{other.sample}"))
    expect on_one_line(screen).contains(field.hint)
    expect ["22 whole and 7 cut.", "The first tile is 400 x 300.", "Esc quit"].all(
      text => screen.contains(text)
    )
    _ = window.press(down)
  }
}

test "the hint is for the field that she's in, and Up wraps around" {
  expect screen_after(up).contains("How long you spend at the supplies")
}

test "the count of tiles follows what she types" {
  expect screen_after(
    "{clear_line}2400x1500{down}{down}{down}{clear_line}{down}{down}{clear_line}0"
  ).contains("30 whole and 0 cut.")
}

test "a mistake is explained, and the last picture stays up" {
  expect screen_after("x").contains(each("Room: out of range, or not written like", "exit"))
  expect screen_after("{down}0").contains("The door runs past the end of its wall.")
}

test "Enter does nothing while the form has a mistake" {
  expect screen_after("x\r").contains("Room: out of range")
}

// --- The first tile and the narrowest piece ---

test "the first tile is typed after the row offset, and the counts follow it" {
  var window = long_room("whole")
  expect window.press("").contains("56 whole and 19 cut. The narrowest cut piece is 20 mm.")
  expect window.press("{down.repeat(6)}{clear_line}160 x 165")
    .contains("39 whole and 36 cut. The narrowest cut piece is 160 mm.")
}

test "any other first tile is refused, with what it may be" {
  var window = long_room(each("301 x 300", "0 x 100", "150", "middle", ""))
  expect window.press("\r").contains("First tile: whole, best, or a size no larger than the tile.")
}

test "the narrowest cut counts a notched piece's thin leg" {
  var window = around_a_cupboard()
  expect window.verdict() == [
    "14 whole and 1 cut. The narrowest cut piece is 20 mm.",
    "The first tile is 400 x 300. The narrowest piece is at 0, 0.",
  ]
}

test "the form names the narrowest piece, and marks it though it's too thin to draw" {
  var window = long_room("whole")
  expect window.verdict() == [
    "56 whole and 19 cut. The narrowest cut piece is 20 mm.",
    "The first tile is 300 x 300. The narrowest piece is at 1200, 0.",
  ]
  expect window.picture()[1..3].map(line => copy line.trim()) == ["┏━━━━━◆", "┃     ┃"]
}

test "with no cut piece, the form names and marks none" {
  var window = plain_form([(:room, "2400 x 1500")])
  expect window.verdict() == ["30 whole and 0 cut.", "The first tile is 400 x 300."]
  expect not window.press("").contains("◆")
}

test "the mark shows in a room of any size, on a piece of any thinness" (
  size: (Span, Span),
  first: (UpTo6, UpTo6),
) {
  sides = [1, 2, 20, 150, 500, 998, 999]
  var window = plain_form([
    (:door, "500 at 0"),
    (:supplies, "inside"),
    (:tile, "1000 x 1000"),
    (:reach, "1500"),
    (:first_tile, "{sides[first.0]} x {sides[first.1]}"),
    (:room, "{size.0} x {size.1}"),
  ])
  expect window.press("").count("◆") == 1
}

// --- Best ---

test "best shares the slivers out, and chooses afresh as she types" {
  var window = long_room("Best")
  expect window.verdict() == [
    "39 whole and 36 cut. The narrowest cut piece is 160 mm.",
    "The first tile is 160 x 165. The narrowest piece is at 0, 0.",
  ]
  expect window.press("\x7f\x7f00").contains("The first tile is 160 x 300.")
}

test "best allows for the offset and for a fixture's edges" {
  var window = beside_a_bath()
  expect window.verdict() == [
    "9 whole and 20 cut. The narrowest cut piece is 100 mm.",
    "The first tile is 500 x 215. The narrowest piece is at 0, 1115.",
  ]
}

test "best widens a notched piece's legs" {
  var window = around_a_cupboard()
  window.app.set_field(:first_tile, "best")
  expect window.verdict() == [
    "7 whole and 16 cut. The narrowest cut piece is 150 mm.",
    "The first tile is 200 x 150. The narrowest piece is at 380, 0.",
  ]
}

test "best allows for each of several fixtures" {
  three = "600 x 450 at 0, 0; 300 x 200 at 700, 0; 300 x 300 at 0, 700"
  var window = sample_form([(:first_tile, "best"), (:fixtures, "{three}; 350 x 600 at 1850, 900")])
  expect window.verdict() == [
    "15 whole and 14 cut. The narrowest cut piece is 100 mm.",
    "The first tile is 300 x 300. The narrowest piece is at 600, 0.",
  ]

  window.app.set_field(:fixtures, three)
  expect window.verdict()[1].starts_with("The first tile is 400 x 100.")
}

test "a gap that nothing can widen doesn't stop best from setting out the rest" {
  var window = with_a_gap(100)
  expect window.verdict() == [
    "12 whole and 18 cut. The narrowest cut piece is 30 mm.",
    "The first tile is 175 x 215. The narrowest piece is at 0, 0.",
  ]
}

test "the form may refuse what best chooses, and accept another first tile" {
  var window = with_a_gap(200)
  expect window.verdict()
    == [reach_refusal, "The first tile is 175 x 165. The piece at 0, 0 is out of reach."]
  window.app.set_field(:first_tile, "175 x 300")
  expect window.press("").contains("14 whole and 16 cut.")
}

// --- Floor that's out of reach, and narrow gaps ---

test "the form names a piece that's out of reach, and draws that room with the piece marked" {
  var window = plain_form([
    (:fixtures, "1700 x 700 at 0, 0"),
    (:room, "1830 x 2000"),
    (:door, "800 at 200"),
    (:tile, "300 x 300"),
  ])
  expect window.verdict()
    == [reach_refusal, "The first tile is 300 x 300. The piece at 1700, 0 is out of reach."]
  expect window.picture()[1..6].map(line => copy line.trim()) == [
    "┏━━━━━━━━━━━━━━━━━┓",
    "┃////////////////│◆",
    "┃////////////////├┃",
    "┃////////////////├┃",
    "┃──┬──┬──┬──┬──┬─┘┃",
  ]

  // It can't be rehearsed, and another mistake takes the mark away.
  expect window.press("\r").contains(reach_refusal) and window.app.play is none
  expect not window.press("x").contains("◆")
}

test "the form refuses a sealed closet beside the door, even with its corner at the post" {
  (tile, fixtures) = each(
    ("400 x 300", "50 x 300 at 400, 1200; 450 x 50 at 0, 1150"),
    ("500 x 300", "50 x 300 at 500, 1200; 550 x 50 at 0, 1150"),
  )
  var window = beside_the_door(tile, fixtures)
  expect window.press("")
    .contains("Some of the floor is out of reach from anywhere that you can kneel.")
}

test "a refusal for a short reach says nothing about gaps" {
  var window = sample_form([(:reach, "100")])
  expect window.verdict()
    == [reach_refusal, "The first tile is 400 x 300. The piece at 800, 0 is out of reach."]
}

test "she fits in an alcove of 450 mm only if it's on her strides" {
  var window = sample_form([
    (:room, "2000 x 2500"),
    (:bathroom, ""),
    (:fixtures, "1210 x 1500 at 0, 0; 340 x 1500 at 1660, 0"),
  ])
  expect window.verdict()
    == [reach_refusal, "The first tile is 400 x 300. The piece at 1210, 0 is out of reach."]

  window.app.set_field(:fixtures, "1200 x 1500 at 0, 0; 350 x 1500 at 1650, 0")
  expect window.verdict()[0].starts_with("16 whole and 16 cut.")
  expect window.press("\r").contains("Time      0:00:00")
}

test "a refusal for no way in says what gap is enough" {
  var window =
    plain_form([(:room, "900 x 700"), (:door, "800 at 50"), (:fixtures, "900 x 350 at 0, 0")])
  expect window.verdict() == ["The fixtures leave no way in.", gap_rule]
}

test "a refusal for a gap between two corners says how a gap is measured" {
  var window = between_counters("1310 x 600 at 1690, 610", "700 at 100 far")
  expect window.verdict() == ["The fixtures leave no way to the bathroom.", gap_rule]

  window.app.set_field(:bathroom, "")
  expect window.verdict() == [
    "Some floor is cut off. {gap_rule}",
    "The first tile is 400 x 300. The piece at 0, 0 is out of reach.",
  ]
  expect window.press("").count("◆") == 1
}

test "a gap of 500 mm between two corners, parallel to a wall, is accepted" {
  var window = between_counters("1290 x 600 at 1710, 610", each("700 at 100 far", ""))
  expect window.press("\r").contains("Time      0:00:00")
}

// Two counters part the room, and their corners are these distances apart, across it and along it.
// The far part has room for her, and floor that she can't reach from the near part.
test "a gap of 500 mm parallel to a wall is enough, and a refusal for a narrower one says so" (
  corner: (Shift, Shift),
  gap: (UpTo6, UpTo6),
  has_bathroom: Bool,
) {
  gaps = [480, 500, 0, 399, 400, 499, 501]
  (across, along) = (gaps[gap.0], gaps[gap.1])
  (x, y) = (1200 + corner.0, 1700 + corner.1)
  var window = between_counters("", if has_bathroom { "700 at 100 far" } else { "" })
  second = "{3000 - x - across} x 100 at {x + across}, {y - along - 100}"
  window.app.set_field(:fixtures, "{x} x 600 at 0, {y}; {second}")
  if window.app.reading is :job(_) {
    expect max(across, along) >= 400
  } else {
    expect max(across, along) < 500 and window.press("").contains(gap_rule)
  }
}

// --- Thin fixtures ---

test "a partition is in the form's picture of a large room" {
  var window = sample_form([(:room, "3000 x 3000"), (:fixtures, "900 x 100 at 0, 1200")])
  expect longest_fixture(window.press("")) >= 5
}

test "a thin fixture is in the form's picture, and on the map at either zoom" {
  (fixtures, offset) =
    each(("900 x 75 at 0, 860", "1/2"), ("10 x 900 at 800, 0", "1/2"), ("900 x 10 at 0, 600", "0"))
  var window = sample_form([(:fixtures, fixtures), (:offset, offset)])
  for keys in ["", "\r", "v"] { expect longest_fixture(window.press(keys)) >= 4 }
}

test "each of several thin fixtures has its own row in the form's picture" {
  var window = sample_form([
    (:room, "3000 x 3000"),
    (:bathroom, ""),
    (:supplies, "outside"),
    (:fixtures, [300, 900, 1500, 2100].map(top => "600 x 10 at 0, {top}").join("; ")),
  ])
  expect window.picture().count(line => line.trim().starts_with("┃////")) == 4
}
