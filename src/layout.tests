import ./samples { OneTo12 }

fn pattern_of(width: TileSide, depth: TileSide, numerator: Int, denominator: Int) -> Pattern {
  Pattern { tile_width: width, tile_depth: depth, offset: Offset { numerator, denominator } }
}

fn widths_in_row(pieces: [Piece], row: Int) -> List<Int> {
  pieces.filter(piece => piece.row == row).map(piece => piece.bounds.width())
}

test "a half offset begins every other row with half a tile" {
  pattern = pattern_of(300, 300, 1, 2)
  pieces = lay_out(Rect.sized(0, 0, 1000, 700), [], pattern)
  expect widths_in_row(pieces, 1) == [300, 300, 300, 100]
  expect widths_in_row(pieces, 2) == [150, 300, 300, 250]
  expect widths_in_row(pieces, 3) == [300, 300, 300, 100]
  expect pieces.last()?.bounds == Rect.sized(900, 600, 100, 100)
  expect pieces.count(piece => piece.is_whole(pattern)) == 5
}

test "a third comes back to a whole tile, even if it isn't a whole number of millimeters" {
  pieces = lay_out(Rect.sized(0, 0, 2000, 800), [], pattern_of(1000, 200, 1, 3))
  expect [1, 2, 3, 4].map(row => widths_in_row(pieces, row)[0]) == [1000, 333, 666, 1000]
}

test "the first tile sets row 1, and the later rows are shifted from it" {
  pattern = pattern_of(300, 300, 1, 3).starting_with(200, 180) else panic("it fits the tile")
  pieces = lay_out(Rect.sized(0, 0, 700, 700), [], pattern)
  expect pieces[0].bounds == Rect.sized(0, 0, 200, 180)
  expect widths_in_row(pieces, 1) == [200, 300, 200]
  expect widths_in_row(pieces, 2) == [300, 300, 100]
  expect widths_in_row(pieces, 3) == [100, 300, 300]
  expect pieces.last()?.bounds == Rect.sized(400, 480, 300, 220)
}

test "a fixture's corner leaves one piece with a notch" {
  pattern = pattern_of(300, 300, 0, 1)
  [piece] = lay_out(Rect.sized(0, 0, 300, 300), [Rect.sized(0, 0, 100, 120)], pattern)
    else panic("expected one piece")
  expect piece.notches() == [Rect.sized(0, 0, 100, 120)] and not piece.is_whole(pattern)
}

test "a thin wall across a tile leaves two pieces, and so do two corners that touch" {
  tile = Rect.sized(0, 0, 300, 300)
  pattern = pattern_of(300, 300, 0, 1)
  expect widths_in_row(lay_out(tile, [Rect.sized(100, 0, 50, 300)], pattern), 1) == [100, 150]

  corners = [Rect.sized(0, 0, 100, 100), Rect.sized(100, 100, 200, 200)]
  expect widths_in_row(lay_out(tile, corners, pattern), 1) == [200, 100]
}

test "every piece can be cut from one tile, and they add up to the floor" (
  room: (OneTo12, OneTo12),
  tile: (OneTo12, OneTo12),
  shift: OneTo12,
  blocks: [(OneTo12, OneTo12, OneTo12, OneTo12); 2],
) {
  area = Rect.sized(0, 0, room.0 * 70, room.1 * 70)
  fixtures =
    blocks.map(((x, y, width, depth)) => Rect.sized(x * 40, y * 40, width * 30, depth * 30))
  pattern = pattern_of(tile.0 * 50, tile.1 * 50, shift - 1, 12)

  var covered = 0
  for piece in lay_out(area, fixtures, pattern) {
    expect piece.bounds.width() <= pattern.tile_width and piece.bounds.depth() <= pattern.tile_depth
    expect piece.parts.all(part => not part.is_empty() and part.shared_with(piece.bounds) == part)
    covered += piece.bounds.width() * piece.bounds.depth()
    covered -= piece.notches().sum(notch => notch.width() * notch.depth())
  }

  var floor = 0
  for x in 0..area.right by 10 {
    for y in 0..area.bottom by 10 {
      if not fixtures.any(fixture => fixture.has(Point { x, y })) { floor += 100 }
    }
  }

  expect covered == floor
}

test "the middle of a notched piece is on its largest part, and not in the fixture" {
  fixture = Rect.sized(0, 0, 200, 220)
  [piece] = lay_out(Rect.sized(0, 0, 300, 300), [fixture], pattern_of(300, 300, 0, 1))
    else panic("expected one piece")
  expect fixture.has(piece.bounds.center())
  expect piece.middle() == Point { x: 150, y: 260 }
}

test "a plain cut beside two fixtures is reached for at its own middle" {
  cabinets = [Rect.sized(400, 0, 100, 240), Rect.sized(400, 240, 100, 260)]
  [piece] = lay_out(Rect.sized(0, 0, 500, 500), cabinets, pattern_of(500, 500, 0, 1))
    else panic("expected one piece")
  expect piece.notches().is_empty() and piece.middle() == Point { x: 200, y: 250 }
}

// The row and column of the uncut tile that would lie on this point.
fn tile_at(pattern: Pattern, first: (Int, Int), point: Point) -> (Int, Int) {
  row = if point.y < first.1 { 0 } else { 1 + (point.y - first.1) / pattern.tile_depth }
  shift = row * pattern.tile_width * pattern.offset.numerator / pattern.offset.denominator
  (row + 1, (point.x - first.0 - shift).floor_div(pattern.tile_width))
}

// The claims would allow a floor of tiny pieces, or of rows that ignore the offset.
test "the joints are where the pattern puts them, and nowhere else" (
  room: (OneTo12, OneTo12),
  tile: (OneTo12, OneTo12),
  shift: OneTo12,
  cut: (u8, u8),
  blocks: [(OneTo12, OneTo12, OneTo12, OneTo12); 2],
) {
  area = Rect.sized(0, 0, room.0 * 30, room.1 * 30)
  fixtures =
    blocks.map(((x, y, width, depth)) => Rect.sized(x * 20, y * 20, width * 10, depth * 10))
  whole = pattern_of(60 + tile.0 / 4 * 60, 40 + tile.1 * 10, shift % 6, 6)
  (width, depth) = (whole.tile_width, whole.tile_depth)
  first = each((width, depth), (width - Int(cut.0) * 10 % width, depth - Int(cut.1) * 10 % depth))
  pattern = whole.starting_with(first.0, first.1) else panic("it fits the tile")

  // Every edge is on a multiple of 10 mm, so one point stands for each square of that size.
  var owners = Map<Point, Size>()
  for index, piece in lay_out(area, fixtures, pattern) {
    cut_from = tile_at(pattern, first, piece.middle())
    expect piece.row == cut_from.0
    for part in piece.parts {
      for x in part.left..part.right by 10 {
        for y in part.top..part.bottom by 10 {
          expect tile_at(pattern, first, Point { x, y }) == cut_from
          owners[Point { x, y }] = index
        }
      }
    }
  }

  for point, owner in owners {
    for next in [Point { ..point, x: point.x + 10 }, Point { ..point, y: point.y + 10 }] {
      if owners.get(next) is some(neighbor) {
        expect (neighbor == owner)
          == (tile_at(pattern, first, next) == tile_at(pattern, first, point))
      }
    }
  }
}

test "a notched piece is as narrow as its thinnest leg, however it's divided into parts" {
  (fixtures, expected): (List<Rect>, Int) = each(
    ([Rect.sized(0, 0, 380, 200)], 20),
    ([Rect.sized(0, 0, 200, 270)], 30),
    ([Rect.sized(100, 100, 150, 110)], 90),
    ([Rect.sized(0, 0, 100, 100), Rect.sized(300, 0, 100, 101)], 199),
    ([Rect.sized(300, 0, 100, 10), Rect.sized(300, 10, 100, 290)], 300),
  )
  [piece] = lay_out(Rect.sized(0, 0, 400, 300), fixtures, pattern_of(400, 300, 0, 1))
    else panic("expected one piece")
  expect piece.shortest_strip() == expected
}

test "of two cuts that are as narrow, the one nearer the far wall comes before the leftmost" {
  pattern = pattern_of(300, 300, 0, 1)
  pieces = lay_out(Rect.sized(0, 0, 620, 300), [Rect.sized(0, 0, 300, 280)], pattern)
  expect pieces.map(piece => piece.shortest_strip()) == [20, 300, 20]
  expect narrowest_cut(pieces, pattern) == NarrowestCut { index: 2, length: 20 }
  expect narrowest_cut(pieces[1..2], pattern) is none
}

// Walks across the piece from each square of 10 mm that's on its left or far edge.
fn shortest_walk(piece: Piece) -> Int {
  var lengths = List<Int>()
  for x in piece.bounds.left..piece.bounds.right by 10 {
    for y in piece.bounds.top..piece.bounds.bottom by 10 {
      for (right, down) in [(1, 0), (0, 1)] {
        if piece.covers(x - right, y - down) { continue }
        var length = 0
        while piece.covers(x + right * length, y + down * length) { length += 10 }
        if length > 0 { lengths.push(length) }
      }
    }
  }

  lengths.min() else panic("a piece covers some floor")
}

fn Piece.covers(self, x: Int, y: Int) -> Bool { @parts.any(part => part.has(Point { x, y })) }

test "the narrowest cut is the shortest walk across any cut piece" (
  room: (OneTo12, OneTo12),
  tile: (OneTo12, OneTo12),
  shift: OneTo12,
  blocks: [(OneTo12, OneTo12, OneTo12, OneTo12); 4],
) {
  area = Rect.sized(0, 0, 100 + room.0 * 20, 100 + room.1 * 20)
  fixtures =
    blocks.map(((x, y, width, depth)) => Rect.sized(x * 20, y * 20, width * 10, depth * 10))
  pattern = pattern_of(60 + tile.0 / 4 * 60, 40 + tile.1 * 10, shift % 6, 6)
  pieces = lay_out(area, fixtures, pattern)
  for piece in pieces { expect piece.shortest_strip() == shortest_walk(piece) }

  tile_area = pattern.tile_width * pattern.tile_depth
  cuts = pieces.filter(piece => piece.parts.sum(part => part.area()) < tile_area)
  expect narrowest_cut(pieces, pattern)
      .map(cut => (cut.length, pieces[cut.index].bounds.top, pieces[cut.index].bounds.left))
    == cuts.map(piece => (shortest_walk(piece), piece.bounds.top, piece.bounds.left)).min()
}
