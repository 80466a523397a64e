// What she takes to the saw: the shape of each piece that isn't a whole tile.
import ./geometry { Point, Rect, layers }
import ./layout { Pattern, Piece, needs_no_cut }

// A piece apart from where it lies. Its notches are measured from its own far left corner.
pub data Shape { width: Int, depth: Int, notches: List<Rect> }

// Whether any tile is left at this distance from the shape's left and far edges.
pub spec fn Shape.keeps(self, x: Int, y: Int) -> Bool {
  0 <= x < @width and 0 <= y < @depth and not any notch in @notches {
    notch.left <= x < notch.right and notch.top <= y < notch.bottom
  }
}

// Whether a tile that's cut to this shape, and put at the piece's corner, covers just what the
// piece does.
pub spec fn Shape.makes(self, piece: Piece) -> Bool {
  @width == piece.bounds.right - piece.bounds.left
    and @depth == piece.bounds.bottom - piece.bounds.top
    and every point: Point {
      @keeps(point.x - piece.bounds.left, point.y - piece.bounds.top)
        == (layers(piece.parts, point) > 0)
    }
}

fn shape_of(piece: Piece) -> Shape {
  claim result.makes(piece)

  bounds = piece.bounds
  notches = piece.notches().map(
    notch => Rect.sized(
      notch.left - bounds.left,
      notch.top - bounds.top,
      notch.width(),
      notch.depth(),
    )
  )
  Shape { width: bounds.width(), depth: bounds.depth(), notches }
}

// Numbers the pieces from 1, and gathers those of the same shape so that they can be cut together.
pub fn by_shape(pieces: [Piece], pattern: Pattern) -> Map<Shape, List<Int>> {
  // Each piece that needs a cut is listed once, and no other is listed.
  claim every at, piece in pieces {
    times_listed(result, at + 1) == if needs_no_cut(piece, pattern) { 0 } else { 1 }
  }

  claim every shape, numbers in result {
    every number in numbers {
      1 <= number <= pieces.size and shape.makes(pieces[number - 1])
    }
  }

  var numbers_by_shape = Map<Shape, List<Int>>()
  for at, piece in pieces {
    invariant every number: Int {
      times_listed(numbers_by_shape, number)
        == if 1 <= number <= at and not needs_no_cut(pieces[number - 1], pattern) { 1 } else { 0 }
    }

    if piece.is_whole(pattern) { continue }
    numbers_by_shape.get_or_insert(shape_of(piece), []).push(at + 1)
  }

  numbers_by_shape
}

pub spec fn times_listed(numbers_by_shape: Map<Shape, List<Int>>, number: Int) -> Int {
  numbers_by_shape.values().sum(numbers => numbers.count_of(number))
}
