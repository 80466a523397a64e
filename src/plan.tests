import random
import ./best
import ./cuts { Shape }
import ./geometry { Point, Rect }
import ./job { Setup, Tiler }
import ./layout { Offset, Pattern }
import ./rehearsal { Action }
import ./room { Door, Room, Wall }
import ./samples { UpTo6, plain_setup, section_of }
import ./walking { Direction }

// --- Playing a rehearsal ---

// She says yes to every warning.
fn Journal.does_anyway(edit self, actions: [Action]) {
  for action in actions {
    if @request(action) is some(risk) { @insist(risk) }
  }
}

fn Journal.walk_to(edit self, goal: Spot) {
  strides = walking.distances(@rehearsal.open_spots(), goal)
  while @rehearsal.at != goal {
    at = copy @rehearsal.at
    direction = Direction.all.min_by(way => strides.get(at.next(way)) else Size.largest())
    @does_anyway([:step(direction else panic("there are four directions"))])
  }
}

// The slowest way that's sure to work: she lets each tile set before she goes on.
fn Journal.tile_patiently(edit self, index: Size) {
  job = copy @rehearsal.job
  piece = job.pieces[index]
  spots = walking.distances(job.spots, @rehearsal.at).keys()
  @walk_to(
    spots.first_where(spot => job.can_work_from(spot, piece)) else panic("it's out of reach")
  )
  if piece.is_under(@rehearsal.supplies) { @does_anyway([:bring_supplies]) }
  if @rehearsal.tiles_in_hand == 0 { @does_anyway([:fetch]) }
  @does_anyway([:spread(index), :lay(index), :wait_until_set])
}

fn Journal.lay_on_all_adhesive(edit self) {
  for index, cover in copy @rehearsal.covers {
    if cover is :adhesive(_) { @does_anyway([:lay(index)]) }
  }
}

// She tiles the bare pieces in this order, and goes out.
fn Journal.finish(edit self, order: [Size]) -> Text {
  for index in order {
    if @rehearsal.covers[index] is :bare { @tile_patiently(index) }
  }

  if not @rehearsal.is_outside() { @does_anyway([:leave]) }
  write(self) else panic("there's no plan")
}

fn in_order(job: Job) -> List<Size> { List.filled_by(job.pieces.size, index => index) }

fn shuffled(job: Job, seed: u64) -> List<Size> {
  var order = in_order(job), rng = random.new(seed)
  rng.shuffle(edit order)
  order
}

// The plan of a floor that's tiled in a shuffled order.
fn plan_for(job: Job, seed: u64) -> Text {
  var journal = Journal.new(job)
  journal.finish(shuffled(job, seed))
}

// A whole tile, a notched one and two strips, which are all within reach of the doorway.
fn cupboard() -> Journal {
  var setup = plain_setup(1000, 620)
  setup.room.fixtures = [Rect.sized(900, 0, 100, 150)]
  setup.tiler.reach = 700
  Journal.new(Job.new(setup))
}

// Nine tiles, with a bathroom. She can carry all that she needs, and her adhesive doesn't dry.
fn nine_tiles(bathroom: Door) -> Setup {
  var setup = plain_setup(1500, 1500)
  setup.room.bathroom = bathroom
  setup.adhesive.open_time = 86_400
  setup.tiler.load = 40
  setup
}

// The pieces that she works on from the middle one.
const around_her: [Size; 7] = [0, 1, 2, 3, 5, 6, 7]

fn in_the_middle(setup: Setup) -> Journal {
  var journal = Journal.new(Job.new(setup))
  journal.does_anyway([:fetch])
  journal.walk_to(Spot { column: 5, row: 5 })
  journal
}

// --- Reading the page ---

// The numbers on a line, apart from a time.
fn numbers_in(line: Str) -> List<Int> {
  line.replace(",", "").replace(":", "/").words().filter_map(word => word.trim_suffix("/").to_int())
}

// A piece as the page gives it. Its outline and notches are where they'd lie on the floor.
data Printed { row: Int, is_cut: Bool, outline: Rect, notches: List<Rect> }

fn Printed.has(self, point: Point) -> Bool {
  @outline.has(point) and not @notches.any(notch => notch.has(point))
}

fn Printed.rects(self) -> List<Rect> { @notches + [@outline] }

fn piece_on(pieces: [Printed], point: Point) -> Size? {
  pieces.find_where(piece => piece.has(point))
}

// Cuts each piece as the page says, and puts it where the page says. It reads nothing but the page.
fn pieces_as_printed(page: Str) -> List<Printed> {
  [_, _, tile_width, tile_depth, whole, cut] =
    numbers_in(page.lines()[1]) else panic("there's no summary")

  var groups = List<(Shape, List<Int>)>(), counts = List<Int>()
  for line in section_of(page, "CUT PIECES") {
    row = numbers_in(line)
    if line.contains("Cut out") {
      groups[groups.size - 1].0.notches.push(Rect.sized(row[2], row[3], row[0], row[1]))
    } else if line.contains(" x ") {
      counts.push(row[0])
      groups.push((Shape { width: row[1], depth: row[2], notches: [] }, copy row[3..]))
    } else if not row.is_empty() {
      groups[groups.size - 1].1.extend(row)
    }
  }

  expect groups.map(group => Int(group.1.size)) == counts and counts.sum() == cut

  var pieces = List<Printed>()
  for line in section_of(page, "LAYING ORDER") {
    [number, row, left, top, ..] = numbers_in(line) else continue
    expect number == pieces.size + 1
    found = groups.first_where(group => group.1.has(number))
    shape = found?.0 else Shape { width: tile_width, depth: tile_depth, notches: [] }
    expect shape.width <= tile_width and shape.depth <= tile_depth
    kind = if shape.notches.is_empty() { "cut" } else { "notched" }
    expect line.ends_with(
      if found is none { "whole tile" } else { "{kind} {shape.width} x {shape.depth}" }
    )

    notches = shape.notches.map(
      notch => Rect.sized(left + notch.left, top + notch.top, notch.width(), notch.depth())
    )
    outline = Rect.sized(left, top, shape.width, shape.depth)
    expect notches.all(notch => outline.encloses(notch))
    pieces.push(Printed { row, is_cut: found is not none, outline, notches })
  }

  expect pieces.count(piece => not piece.is_cut) == whole and pieces.size == whole + cut
  pieces
}

// What the laying order says that she did, in order, and what it says that each action cut off.
fn actions_as_printed(page: Str, job: Job) -> List<(Action, Text)> {
  listed = section_of(page, "LAYING ORDER")
  var pieces = Map<Int, Size>()
  for line in listed {
    [number, _, left, top, ..] = numbers_in(line) else continue
    pieces[number] = job.pieces.find_where(
      piece => (piece.bounds.left, piece.bounds.top) == (left, top)
    ) else panic("no piece is there")
  }

  var actions = List<(Action, Text)>(), by_laying: (Int, Text)? = none
  for line in listed {
    text = line.trim().trim_suffix(".")
    [number, ..] = numbers_in(text) else continue
    lost: Text = text.cut_text(" cuts off ").1 else ""
    if text.starts_with("Spreading") {
      actions.push((:spread(pieces[number]), lost))
    } else if text.starts_with("Scrape") {
      actions.push((:scrape(pieces[number]), lost))
    } else if text.starts_with("Laying") {
      by_laying = (number, lost)
    } else if text.ends_with("whole tile") {
      (named, losses) = by_laying.take() else (number, "")
      expect named == number
      actions.push((:lay(pieces[number]), losses))
    }
  }

  actions
}

// --- The laying order ---

test "there's no plan until every tile is down and she's outside" {
  var journal = cupboard()
  journal.does_anyway([:fetch, :spread(0), :lay(0), :spread(1), :lay(1), :spread(2), :lay(2)])
  journal.does_anyway([:fetch, :spread(3)])
  expect write(journal) is none

  journal.does_anyway([:lay(3), :wait_until_set, :step(:up)])
  expect write(journal) is none
  journal.does_anyway([:leave])
  expect write(journal) is not none
}

test "there's no plan if she has finished the floor from the bathroom" {
  var setup = plain_setup(1000, 500)
  setup.room.bathroom = Door { wall: each(Wall.all), start: 0, width: 500 }
  setup.room.exit.start = 500
  setup.tiler.reach = 1500
  var journal = Journal.new(Job.new(setup))
  journal.does_anyway([:fetch])
  journal.walk_to(setup.room.beyond(setup.room.bathroom else panic("it has a bathroom")))
  journal.does_anyway([:spread(0), :lay(0), :spread(1), :lay(1), :wait_until_set])
  expect write(journal) is none
  journal.does_anyway([:leave])
  expect write(journal) is not none
}

test "the plan numbers the tiles as they were laid, and lists the cuts" {
  var journal = cupboard()
  journal.does_anyway([:fetch, :spread(0), :spread(1), :lay(1), :lay(0), :wait, :wait, :fetch])
  journal.does_anyway([:step(:left), :bring_supplies, :spread(2), :lay(2), :spread(3), :lay(3)])
  lines = (write(journal) else panic("there's no plan")).lines().map(line => copy line)
  expect lines[1..3] == [
    "A room of 1000 x 620 mm, in tiles of 500 x 500: 1 whole and 3 cut.",
    "You're out after 22m 43s. The last tile has set after 1h 22m 43s.",
  ]
  expect lines.last_items(16) == [
    "LAYING ORDER",
    " No.   Laid at  Row  Far left corner  Kneel at      Piece",
    "       Fetch tiles and adhesive.",
    "   1   0:04:20    1  500, 0           the exit      notched 500 x 500",
    "   2   0:05:00    1  0, 0             the exit      whole tile",
    "       Wait until 0:15:00.",
    "       Fetch tiles and adhesive.",
    "       Move the supplies to the exit.",
    "   3   0:19:53    2  0, 500           the exit      cut 500 x 120",
    "   4   0:22:43    2  500, 500         the exit      cut 500 x 120",
    "",
    "CUT PIECES",
    "Count  Size         Numbers",
    "    1  500 x 500    1",
    "       Cut out 100 x 150, at 400 from its left edge and 0 from its far edge.",
    "    2  500 x 120    3, 4",
  ]
  expect lines.any(line => line.words().list() == ["┃", "3", "│", "4", "┃"])
}

test "each step has its time, its row and where she kneels, and the picture has its number" {
  var setup = plain_setup(500, 1500)
  setup.room.bathroom = Door { wall: :far, start: 0, width: 500 }
  setup.adhesive.setting_time = 72 * 3600
  var journal = Journal.new(Job.new(setup))
  journal.does_anyway([:fetch, :spread(2), :lay(2), :wait_until_set])
  journal.does_anyway(List.filled(19, Action.step(:up)) + [:spread(0), :lay(0), :wait_until_set])
  journal.does_anyway(List.filled(14, Action.step(:down)) + [:spread(1), :lay(1), :leave])

  page = write(journal) else panic("there's no plan")
  lines = page.lines()
  expect lines.filter(line => line.ends_with("whole tile")) == [
    "   1   0:02:10    3  0, 1000          the exit      whole tile",
    "   2  72:03:39    1  0, 0             the bathroom  whole tile",
    "   3 144:05:03    2  0, 500           300, 1200     whole tile",
  ]
  expect lines.filter(line => line.contains("┃")).flat_map(numbers_in) == [2, 3, 1]
}

test "any job that's accepted can be finished, and its plan has each piece once" (
  size: (UpTo6, UpTo6),
  tile: (UpTo6, UpTo6),
  shift: UpTo6,
  corner: (UpTo6, UpTo6),
  seed: u64,
) {
  var setup = plain_setup(900 + size.0 * 71, 900 + size.1 * 71)
  setup.pattern.tile_width = 300 + tile.0 * 50
  setup.pattern.tile_depth = 300 + tile.1 * 50
  setup.pattern.offset = Offset { numerator: shift, denominator: 7 }
  setup.room.fixtures = [Rect.sized(corner.0 * 100, corner.1 * 50, 230, 170)]
  setup.supplies = :inside
  job = Job.new(setup) catch flaw {
    expect flaw is :floor_out_of_reach(_)
    return
  }

  printed = pieces_as_printed(plan_for(job, seed))
  laid = shuffled(job, seed).map(index => job.pieces[index])
  tile_area = setup.pattern.tile_width * setup.pattern.tile_depth
  expect printed.map(piece => (piece.outline, piece.is_cut))
    == laid.map(piece => (piece.bounds, piece.parts.sum(part => part.area()) != tile_area))
}

test "a tile that was undone isn't in the plan, and a warning that she ignored is" {
  var journal = Journal.new(Job.new(plain_setup(500, 1000)))
  journal.does_anyway([:fetch] + List.filled(5, Action.step(:up)) + [:spread(0), :lay(0)])
  expect journal.undo() and journal.undo()
  journal.does_anyway(List.filled(5, Action.step(:up)) + [:spread(1), :lay(1), :wait_until_set])
  journal.does_anyway(List.filled(5, Action.step(:down)) + [:spread(0), :lay(0), :leave])

  page = write(journal) else panic("there's no plan")
  expect page.contains(
    each(
      "Spreading for no. 1 cuts off the exit, 1 piece of bare floor and your supplies.",
      "Laying no. 1 cuts off the exit.",
      "   1   0:02:20    2  0, 500           300, 200      whole tile\n       Wait until 1:02:20.",
      "   2   1:03:35    1  0, 0             300, 700      whole tile\n\nCUT PIECES\nNone.\n",
    )
  )
}

test "a warning about adhesive that she scraped up isn't blamed on the next tile" {
  var journal = Journal.new(Job.new(plain_setup(500, 1500)))
  journal.does_anyway([:fetch] + List.filled(10, Action.step(:up)) + [:spread(2), :scrape(2)])
  journal.does_anyway(
    [:spread(0), :lay(0)] + List.filled(5, Action.step(:down)) + [:spread(1), :lay(1)]
  )
  journal.does_anyway([:leave, :fetch, :spread(2), :lay(2)])

  page = write(journal) else panic("there's no plan")
  expect page.lines().last_items(9)[..3] == [
    "       Spreading for no. 3 cuts off the exit and your supplies.",
    "       Scrape up the adhesive for no. 3.",
    "   1   0:04:20    1  0, 0             300, 700      whole tile",
  ]
}

// She spreads, lays and scrapes around herself in any order.
test "the plan ties each loss to what caused it, and says what became of that adhesive" (
  moves: [(UpTo6, Bool); 16],
) {
  var journal = in_the_middle(nine_tiles(Door { wall: :far, start: 0, width: 500 }))
  for (choice, is_kept) in moves {
    index = around_her[choice]
    match journal.rehearsal.covers[index] {
      :bare => journal.does_anyway([:spread(index)])
      :adhesive(_) => journal.does_anyway([if is_kept { :lay(index) } else { :scrape(index) }])
      :tile(_) => {}
    }
  }

  journal.lay_on_all_adhesive()
  if journal.rehearsal.laid_count() > 0 { journal.does_anyway([:wait_until_set]) }
  page = journal.finish(in_order(journal.rehearsal.job))
  printed = actions_as_printed(page, journal.rehearsal.job)
  done = journal.entries.map(
    entry => (
      entry.action,
      if entry.warnings.is_empty() { "" } else { wording.losses(entry.warnings) },
    )
  )
  expect printed.filter(step => step.0 is :lay(_) or step.1 != "")
    == done.filter(step => step.0 is :lay(_) or step.1 != "")

  // What comes next for each spread that she was warned of is the same on the page as it was for
  // her.
  for index in 0..9 {
    ends: [Action; 2] = [:lay(index), :scrape(index)]
    fates = [printed, done].map(steps => {
      own = steps.filter(step => step.0 == :spread(index) or ends.has(step.0))
      List
        .filled_by(own.size, at => at)
        .filter(at => own[at].0 is :spread(_) and own[at].1 != "")
        .map(at => own[at + 1].0)
    })

    expect fates[0] == fates[1]
  }
}

// After each tile she may wait five minutes, and then waits until it has set and walks on.
test "retiming twice gives the plan that the second times would have given from the start" (
  pauses: [Bool; 4],
  choices: (UpTo6, UpTo6),
) {
  var setup = plain_setup(1000, 1000)
  setup.room.bathroom = Door { wall: :far, start: 500, width: 500 }
  var journal = Journal.new(Job.new(setup))
  journal.does_anyway([:fetch])
  for index, pauses_here in pauses {
    journal.walk_to(Spot { column: 1, row: if index < 2 { 5 } else { 10 } })
    if journal.rehearsal.tiles_in_hand == 0 { journal.does_anyway([:fetch]) }
    journal.does_anyway([:spread(index), :lay(index)])
    if pauses_here { journal.does_anyway([:wait]) }
    if index == 1 { journal.does_anyway([:step(:down)]) }
    journal.does_anyway([:wait_until_set])
  }

  [first, second] = [choices.0, choices.1].map(choice => {
    var other = copy setup
    other.adhesive.setting_time = [1, 300, 3600, 301, 2, 302, 86_400][choice]
    Job.new(other)
  }) else panic("there are two")

  var by_hand = Journal.new(second)
  for entry in journal.entries {
    by_hand.does_anyway([entry.action]) catch :nothing_setting {}
  }

  page = write(by_hand) else panic("there's no plan")
  expect write(journal.retimed(second).0) == page
  expect write(journal.retimed(first).0.retimed(second).0) == page
}

// --- The cuts, and setting out ---

// Nothing changes between one edge and the next, so it's enough to look where two edges cross.
fn expect_to_cover_floor(page: Str, room: Room) {
  pieces = pieces_as_printed(page)
  area = Rect.sized(0, 0, room.width, room.depth)
  var xs = Set<Int>(), ys = Set<Int>()
  for rect in pieces.flat_map(piece => piece.rects()) + room.fixtures + [area] {
    xs.extend([rect.left, rect.right])
    ys.extend([rect.top, rect.bottom])
  }

  for x in xs {
    for y in ys {
      point = Point { x, y }
      is_floor = area.has(point) and not room.fixtures.any(fixture => fixture.has(point))
      expect pieces.count(piece => piece.has(point)) == if is_floor { 1 } else { 0 }
    }
  }
}

// Works SETTING OUT out again from the pieces as they're printed, and the first tile as it's typed.
fn expect_to_meet_as_set_out(page: Str, first: (Int, Int), tile_depth: Int) {
  pieces = pieces_as_printed(page)
  room_depth = numbers_in(page.lines()[1])[1]

  var expected: List<Text> = ["The first tile is {first.0} x {first.1}."]
  var far_edge = 0, row = 1
  while far_edge < room_depth {
    near_edge = min(far_edge + if row == 1 { first.1 } else { tile_depth }, room_depth)
    own = pieces.filter(piece => piece.row == row)
    expect own.all(piece => far_edge <= piece.outline.top and piece.outline.bottom <= near_edge)

    // A piece can only start at an edge of an outline or a notch.
    rects = own.flat_map(piece => piece.rects())
    joints = rects.flat_map(rect => [rect.left, rect.right]).filter(x => {
      rects.flat_map(rect => [rect.top, rect.bottom]).any(y => {
        (left, right) = (piece_on(own, Point { x: x - 1, y }), piece_on(own, Point { x, y }))
        left is not none and right is not none and left != right
      })
    })

    joint = if joints.min() is some(x) { "first joint at {x}" } else { "no joint" }
    if not own.is_empty() {
      expected.push("Row {row}: near edge at {near_edge}, {joint}.")
    }

    (far_edge, row) = (near_edge, row + 1)
  }

  expect page.contains("\n\nSETTING OUT\n{expected.join("\n")}\n\nLAYING ORDER\n")
}

test "a piece with several notches has them all, measured from its own corner" {
  var setup = plain_setup(1500, 1000)
  setup.room.fixtures = [Rect.sized(1400, 500, 100, 60), Rect.sized(1420, 900, 80, 100)]
  setup.tiler.reach = 1500
  page = plan_for(Job.new(setup), 1)
  expect page.lines().last_items(2) == [
    "       Cut out 100 x 60, at 400 from its left edge and 0 from its far edge.",
    "       Cut out 80 x 100, at 420 from its left edge and 400 from its far edge.",
  ]
  expect_to_cover_floor(page, setup.room)
}

test "every piece of one size is listed, however many lines that takes" {
  strips = each(10, 11, 20, 23)
  var setup = plain_setup(strips * 50, 500)
  setup.pattern.tile_width = 50
  setup.pattern.tile_depth = 600
  setup.tiler.reach = 1500
  page = plan_for(Job.new(setup), 1)
  expect page.contains("{strips}  50 x 500     1, 2, 3, 4, 5, 6, 7, 8, 9, 10\n")
  expect_to_cover_floor(page, setup.room)
}

test "the pieces that are printed fit together into the floor, and meet where SETTING OUT says" (
  size: (UpTo6, UpTo6),
  tile: (UpTo6, UpTo6),
  shift: UpTo6,
  trim: (UpTo6, UpTo6),
  blocks: [(UpTo6, UpTo6, UpTo6, UpTo6); 3],
  seed: u64,
) {
  var setup = plain_setup(1000 + size.0 * 37, 1000 + size.1 * 37)
  setup.pattern.tile_width = 250 + tile.0 * 61
  setup.pattern.tile_depth = 250 + tile.1 * 61
  setup.pattern.offset = Offset { numerator: shift, denominator: 7 }
  (wide, deep) = (setup.pattern.tile_width, setup.pattern.tile_depth)
  first = (wide - trim.0 * (wide - 1) / 6, deep - trim.1 * (deep - 1) / 6)
  setup.pattern = setup.pattern.starting_with(first.0, first.1) else panic("it fits the tile")
  setup.tiler.reach = 1500

  // They keep to the right of the doorway, so that most of these jobs can be done.
  setup.room.fixtures = blocks.map(
    ((x, y, width, depth)) => Rect.sized(510 + x * 55, y * 135, 20 + width * 23, 20 + depth * 27)
  )
  job = Job.new(setup) catch :floor_out_of_reach(_) { return }
  page = plan_for(job, seed)
  expect_to_cover_floor(page, setup.room)
  expect_to_meet_as_set_out(page, first, deep)
}

test "pieces that only touch at a corner, or that a fixture parts, make no joint" {
  fixtures: List<Rect> = each(
    [Rect.sized(400, 0, 100, 250), Rect.sized(500, 250, 100, 250)],
    [Rect.sized(499, 0, 1, 500)],
    [Rect.sized(200, 0, 10, 500), Rect.sized(500, 0, 1, 500)],
  )
  var setup = plain_setup(1500, 1500)
  setup.room.fixtures = fixtures
  setup.tiler.reach = 1500
  page = plan_for(Job.new(setup), 1)
  expect page.contains("Row 1: near edge at 500, first joint at 1000.")
  expect_to_meet_as_set_out(page, (500, 500), 500)
}

test "SETTING OUT gives each row of the best pattern beside a bath" {
  var setup = plain_setup(2420, 1830)
  setup.room.exit = Door { wall: :near, start: 1500, width: 760 }
  setup.room.fixtures = [Rect.sized(0, 0, 1700, 700)]
  setup.tiler.reach = 600
  setup.pattern = best.pattern_for(setup.room, Pattern {
    tile_width: 600,
    tile_depth: 300,
    offset: Offset { numerator: 1, denominator: 3 },
  })

  expect plan_for(Job.new(setup), 1).contains("""
    The first tile is 500 x 215.
    Row 1: near edge at 215, first joint at 2300.
    Row 2: near edge at 515, first joint at 1900.
    Row 3: near edge at 815, first joint at 300.
    Row 4: near edge at 1115, first joint at 500.
    Row 5: near edge at 1415, first joint at 100.
    Row 6: near edge at 1715, first joint at 300.
    Row 7: near edge at 1830, first joint at 500.

    LAYING ORDER
    """)
}

// --- The bathroom ---

// The pieces that can't be stepped on at some second of an action, from its first to its last.
fn closed_during(before: Rehearsal, after: Rehearsal, second: Int) -> List<Int> {
  List.filled_by(after.covers.size, index => index).filter(index => match after.covers[index] {
    :bare => before.covers[index] is :adhesive(_) and second < after.now
    :adhesive(_) => true
    :tile(laid) => second < laid + after.job.setup.adhesive.setting_time
  })
}

// Replays her actions and then waits, and looks at the floor every second after each warning.
fn bathroom_openings(journal: Journal, door: Door) -> List<Int> {
  job = journal.rehearsal.job
  room = job.setup.room
  var state = Rehearsal.new(job), openings = List<Int>(), warnings = 0
  var ways = Map<List<Int>, Bool>()
  steps = journal.entries.map(entry => (entry.action, entry.warnings.has(:bathroom)))
  for (action, is_warned) in steps + List.filled(3, (Action.wait, false)) {
    next = state.after(action)
    for second in state.now + 1..=next.now {
      if openings.size == warnings { break }
      closed = closed_during(state, next, second)
      has_way = ways.get_or_insert_by(closed, () => {
        open = job.spots.filter(spot => not closed.any(index => job.pieces[index].is_under(spot)))
        walking.distances(open, room.outside()).has(room.beyond(door))
      })

      if has_way { openings.grow_to(warnings, second) }
    }

    if is_warned { warnings += 1 }
    state = next
  }

  expect openings.size == warnings
  openings
}

// Replays her actions, and notes the clock just before each one that she was warned would cut off
// the bathroom.
fn bathroom_closings(journal: Journal) -> List<Int> {
  var state = Rehearsal.new(journal.rehearsal.job), closings = List<Int>()
  for entry in journal.entries {
    if entry.warnings.has(:bathroom) { closings.push(state.now) }
    state.act(entry.action)
  }

  closings
}

test "a closing that's over before its spread ends has no warning, and no line in the plan" {
  // There's a way over either tile. The first sets just as the spread for the second ends, or a
  // second later.
  var setup = plain_setup(1000, 500)
  setup.room.exit.width = 1000
  setup.room.bathroom = Door { wall: :far, start: 0, width: 1000 }
  setup.adhesive.setting_time = each(30, 31)
  var journal = Journal.new(Job.new(setup))
  journal.does_anyway([:fetch, :spread(0), :lay(0), :spread(1), :lay(1)])

  outlasts_spread = setup.adhesive.setting_time > setup.tiler.spreading
  expect journal.entries.any(entry => entry.warnings.has(:bathroom)) == outlasts_spread
  expect (write(journal) else panic("there's no plan")).contains("bathroom") == outlasts_spread
}

// There are two ways around her, and each door is two tiles wide. Most times are a multiple of 30
// seconds, so a tile often sets just as an action starts or ends, or a second to either side.
test "the bathroom opens again just when the plan says, and the plan says for how long" (
  setting: (UpTo6, UpTo6),
  spreading: UpTo6,
  wall: UpTo6,
  moves: [(UpTo6, UpTo6); 24],
) {
  door = Door { wall: [Wall.far, :right, :left][wall % 3], start: 0, width: 1000 }
  var setup = nine_tiles(door)
  setup.room.exit.width = 1000
  setup.adhesive.setting_time =
    [120, 30, 60, 90, 210, 330, 600][setting.0] + [0, 1, -1][setting.1 % 3]
  setup.tiler = Tiler { ..setup.tiler, spreading: 30 + spreading * 30, laying: 30 }
  var journal = in_the_middle(setup)
  for (choice, how) in moves {
    index = around_her[choice]
    journal.does_anyway(match journal.rehearsal.covers[index] {
      :bare => if how < 3 { [:spread(index), :lay(index)] } else { [:spread(index)] }
      :adhesive(_) => [if how < 3 { :lay(index) } else { :scrape(index) }]
      :tile(_) => if how == 6 { [:wait] } else { [] }
    })
  }

  journal.lay_on_all_adhesive()
  journal.does_anyway([:wait, :wait, :wait])
  page = journal.finish(in_order(journal.rehearsal.job))
  lines = page.lines()
  var below_losses = List<Text>(), below_openings = List<Text>()
  for at, line in lines {
    if line.ends_with("the bathroom.") { below_losses.push(lines[at + 1].trim()) }
    if line.contains("opens again") { below_openings.push(lines[at + 1].trim()) }
  }

  expect page.count("opens again") == below_losses.size
  openings = bathroom_openings(journal, door)
  expect below_losses
    == openings.map(second => "The bathroom opens again at {wording.clock(second)}.")

  // Each opening but the last lasts until the next closing.
  closings = bathroom_closings(journal)
  var ends = List<Text>()
  for at in 1..closings.size {
    expect openings[at - 1] <= closings[at]
    ends.push(
      if closings[at] == openings[at - 1] {
        "It's cut off again at once, unless you pause here."
      } else {
        "It's cut off again at {wording.clock(closings[at])}."
      }
    )
  }

  expect below_openings.first_items(ends.size) == ends and page.count("cut off again") == ends.size
}
