// Compares the choice with a slow model, which lays out the floor for every first tile and walks
// across each piece.
import ./geometry { Point, Rect }
import ./layout { Offset, Piece }
import ./room { Door }
import ./samples { UpTo12 }

fn covers(rects: [Rect], point: Point) -> Bool { rects.any(rect => rect.has(point)) }

// The shortest strip in one direction that doesn't have the floor's edge at both ends. A strip
// starts on a part's edge, and any line that's level with a part's corner stands for its neighbors.
fn shortest_in(room: Room, pieces: [Piece], step: Point, side: Int) -> Int {
  var shortest = side
  for piece in pieces {
    edges = piece.parts + room.fixtures
    lines = edges.flat_map(rect => if step.x == 1 {
      [rect.top, rect.bottom]
    } else {
      [rect.left, rect.right]
    })

    for part in piece.parts {
      for line in lines + [if step.x == 1 { part.top } else { part.left }] {
        start = if step.x == 1 {
          Point { x: part.left, y: line }
        } else {
          Point { x: line, y: part.top }
        }

        before = Point { x: start.x - step.x, y: start.y - step.y }
        if not part.has(start) or covers(piece.parts, before) { continue }
        var end = start, length = 0
        while covers(piece.parts, end) {
          end = Point { x: end.x + step.x, y: end.y + step.y }
          length += 1
        }

        if [before, end].any(point => room.area().has(point) and not covers(room.fixtures, point)) {
          shortest = min(shortest, length)
        }
      }
    }
  }

  shortest
}

// Also expects that no first tile gives a wider narrowest cut than the one that's chosen.
fn expect_to_be_best(room: Room, whole: Pattern) {
  chosen = pattern_for(room, whole)
  chosen_cut = layout.narrowest_cut(layout.lay_out(room.area(), room.fixtures, chosen), chosen)
  var best = (0, 0), size = (0, 0)
  for depth in reverse 1..whole.tile_depth + 1 {
    for width in reverse 1..whole.tile_width + 1 {
      pattern = whole.starting_with(width, depth) else panic("it fits the tile")
      pieces = layout.lay_out(room.area(), room.fixtures, pattern)
      across = shortest_in(room, pieces, Point { x: 1, y: 0 }, whole.tile_width)
      along = shortest_in(room, pieces, Point { x: 0, y: 1 }, whole.tile_depth)
      lengths = if across < along { (across, along) } else { (along, across) }
      if lengths > best { (best, size) = (lengths, (width, depth)) }
      if chosen_cut is some(widest) {
        expect layout.narrowest_cut(pieces, pattern) is some(cut) and cut.length <= widest.length
      }
    }
  }

  expect chosen.first_tile() == size
}

// Every first tile has to be laid out, so the tiles are small, and so is the floor. Two fixtures
// fill all of the room but this much of its far left corner.
fn nook(width: Int, depth: Int, fixtures: [Rect]) -> Room {
  Room {
    width: 500,
    depth: 500,
    exit: Door { wall: :near, start: 0, width: 500 },
    fixtures: [Rect.sized(width, 0, 500 - width, 500), Rect.sized(0, depth, 500, 500 - depth)]
      + fixtures,
  }
}

test "best is the first tile that the model chooses, and none has a wider narrowest cut" (
  size: (UpTo12, UpTo12),
  tile: (UpTo12, UpTo12),
  shift: UpTo12,
  blocks: [(UpTo12, UpTo12, UpTo12, UpTo12)?; 3],
) {
  set_time_limit(120s)
  fixtures = blocks.filter_map(block => {
    (x, y, width, depth) = try block
    Rect.sized(x * 9, y * 11, 1 + width * 7, 1 + depth * 6)
  })

  expect_to_be_best(nook(140 - size.0 * 9, 160 - size.1 * 11, fixtures), Pattern {
    tile_width: 50 + tile.0,
    tile_depth: 50 + tile.1,
    offset: Offset { numerator: shift % 12, denominator: 12 },
  })
}

test "best is the model's choice with no floor, no cuts, a tile larger than the room or a long offset" {
  (width, depth) = each((0, 0), (100, 150), (30, 40), (50, 500), (500, 51))
  offset =
    each(Offset { numerator: 0, denominator: 1 }, Offset { numerator: 2999, denominator: 3000 })
  expect_to_be_best(nook(width, depth, []), Pattern { tile_width: 50, tile_depth: 50, offset })
}
