import random
import ./layout { Offset }
import ./rehearsal { Action }
import ./samples { plain_setup }
import ./walking { Direction }

fn Journal.does(edit self, actions: [Action]) {
  for action in actions {
    if @request(action) is some(risk) { @insist(risk) }
  }
}

// A whole tile, a notched one and two strips, which are all within reach of the doorway.
fn cupboard() -> Journal {
  var setup = plain_setup(1000, 620)
  setup.room.fixtures = [Rect.sized(900, 0, 100, 150)]
  setup.tiler.reach = 700
  Journal.new(Job.new(setup))
}

test "there's no plan until every tile is down and she's outside" {
  var journal = cupboard()
  journal.does([:fetch, :spread(0), :lay(0), :spread(1), :lay(1), :spread(2), :lay(2)])
  journal.does([:fetch, :spread(3)])
  expect write(journal) is none

  journal.does([:lay(3), :wait_until_set, :step(:up)])
  expect write(journal) is none
  journal.does([:leave])
  expect write(journal) is not none
}

test "the plan numbers the tiles as they were laid, and lists the cuts" {
  var journal = cupboard()
  journal.does([:fetch, :spread(0), :spread(1), :lay(1), :lay(0), :wait, :wait, :fetch])
  journal.does([:step(:left), :bring_supplies, :spread(2), :lay(2), :spread(3), :lay(3)])
  lines = (write(journal) else panic("there's no plan")).lines().map(line => copy line)
  expect lines[1..3] == [
    "A room of 1000 x 620 mm, in tiles of 500 x 500: 1 whole and 3 cut.",
    "You're out after 22m 43s. The last tile has set after 1h 22m 43s.",
  ]
  expect lines.last_items(16) == [
    "LAYING ORDER",
    " No.   Laid at  Row  Far left corner  Kneel at      Piece",
    "       Fetch tiles and adhesive.",
    "   1   0:04:20    1  500, 0           the exit      notched 500 x 500",
    "   2   0:05:00    1  0, 0             the exit      whole tile",
    "       Wait until 0:15:00.",
    "       Fetch tiles and adhesive.",
    "       Move the supplies to the exit.",
    "   3   0:19:53    2  0, 500           the exit      cut 500 x 120",
    "   4   0:22:43    2  500, 500         the exit      cut 500 x 120",
    "",
    "CUT PIECES",
    "Count  Size         Numbers",
    "    1  500 x 500    1",
    "       Cut out 100 x 150, at 400 from its left edge and 0 from its far edge.",
    "    2  500 x 120    3, 4",
  ]
  expect lines.any(line => line.words().list() == ["┃", "3", "│", "4", "┃"])
}

test "a tile that was undone isn't in the plan, and a warning that she ignored is" {
  var journal = Journal.new(Job.new(plain_setup(500, 1000)))
  journal.does([:fetch] + List.filled(5, Action.step(:up)) + [:spread(0), :lay(0)])
  expect journal.undo() and journal.undo()
  journal.does(List.filled(5, Action.step(:up)) + [:spread(1), :lay(1), :wait_until_set])
  journal.does(List.filled(5, Action.step(:down)) + [:spread(0), :lay(0), :leave])

  page = write(journal) else panic("there's no plan")
  expect page.contains(
    each(
      "Next, you cut off the exit, 1 piece of bare floor and your supplies.",
      "   1   0:02:20    2  0, 500           300, 200      whole tile\n       Wait until 1:02:20.",
      "   2   1:03:35    1  0, 0             300, 700      whole tile\n\nCUT PIECES\nNone.\n",
    )
  )
}

fn Journal.walk_to(edit self, goal: Spot) {
  strides = walking.distances(@rehearsal.open_spots(), goal)
  while @rehearsal.at != goal {
    at = copy @rehearsal.at
    direction = Direction.all.min_by(way => strides.get(at.next(way)) else Size.largest())
    @does([:step(direction else panic("there are four directions"))])
  }
}

// The slowest way that's sure to work: she lets each tile set before she goes on.
fn Journal.tile_patiently(edit self, index: Size) {
  job = copy @rehearsal.job
  piece = job.pieces[index]
  spots = walking.distances(job.spots, @rehearsal.at).keys()
  @walk_to(
    spots.first_where(spot => job.can_work_from(spot, piece)) else panic("it's out of reach")
  )
  if piece.is_under(@rehearsal.supplies) { @does([:bring_supplies]) }
  if @rehearsal.tiles_in_hand == 0 { @does([:fetch]) }
  @does([:spread(index), :lay(index), :wait_until_set])
}

type Small = Int where 0 <= it <= 6

test "any job that's accepted can be finished, and its plan has each piece once" (
  size: (Small, Small),
  tile: (Small, Small),
  shift: Small,
  corner: (Small, Small),
  seed: u64,
) {
  var setup = plain_setup(900 + size.0 * 71, 900 + size.1 * 71)
  setup.pattern.tile_width = 300 + tile.0 * 50
  setup.pattern.tile_depth = 300 + tile.1 * 50
  setup.pattern.offset = Offset { numerator: shift, denominator: 7 }
  setup.room.fixtures = [Rect.sized(corner.0 * 100, corner.1 * 50, 230, 170)]
  setup.supplies = :inside
  job = Job.new(setup) catch flaw {
    expect flaw is :floor_out_of_reach
    return
  }

  var order: List<Size> = List.filled_by(job.pieces.size, index => index), rng = random.new(seed)
  rng.shuffle(edit order)
  var journal = Journal.new(job)
  for index in order { journal.tile_patiently(index) }
  if not journal.rehearsal.is_outside() { journal.does([:leave]) }

  page = write(journal) else panic("there's no plan")
  (before_cuts, some(cuts)) = page.cut_text("CUT PIECES") else panic("there's no list of cuts")
  (_, some(listed)) = before_cuts.cut_text("LAYING ORDER") else panic("there's no laying order")
  rows = listed.lines().map(line => line.replace(",", "").words().filter_map(word => word.to_int()))
  numbered = rows.filter_map(row => if row.size >= 4 { (row[0], row[2], row[3]) } else { none })
  expect numbered == List.filled_by(order.size, position => {
    bounds = job.pieces[order[position]].bounds
    (position + 1, bounds.left, bounds.top)
  })

  // Each line of cuts is a count, a width, a depth and then the pieces' numbers.
  var cut_sizes = Map<Int, (Int, Int)>()
  for line in cuts.lines() {
    row = line.replace(",", "").words().filter_map(word => word.to_int())
    if line.contains("Cut out") or row.is_empty() { continue }
    expect row[0] == row.size - 3
    for number in row[3..] { cut_sizes[number] = (row[1], row[2]) }
  }

  for position, index in order {
    piece = job.pieces[index]
    is_whole =
      piece.parts.sum(part => part.area()) == setup.pattern.tile_width * setup.pattern.tile_depth
    expect cut_sizes.get(position + 1)
      == if is_whole { none } else { (piece.bounds.width(), piece.bounds.depth()) }
  }
}
