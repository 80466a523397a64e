// Where the kneeling figure can be, and how far it is from one place to another.
import ./geometry { Point, Rect }

// Both are in millimeters. She takes up a square, so a gap of one small tile isn't a way through.
pub const stride = 100
pub const body_size = 400

// The far left corner of her square, counted in strides from the room's far left corner.
pub data Spot { column: Int, row: Int }

pub table Direction | across: Int | along: Int {
  left              | -1          | 0
  right             | 1           | 0
  up                | 0           | -1
  down              | 0           | 1
}

pub fn Spot.next(self, direction: Direction) -> Spot {
  Spot { column: @column + direction.across, row: @row + direction.along }
}

pub fn Spot.body(self) -> Rect {
  Rect.sized(@column * stride, @row * stride, body_size, body_size)
}

pub fn Spot.center(self) -> Point { @body().center() }

// Every spot on which her body would lie on this rectangle, even by a millimeter.
pub fn spots_touching(rect: Rect) -> List<Spot> {
  claim every spot: Spot {
    if touches(spot, rect) { result.has(spot) }
  }

  if rect.is_empty() { return [] }
  var spots = List<Spot>()
  first = Spot { column: first_touching(rect.left), row: first_touching(rect.top) }
  for row in first.row..rect.bottom.ceil_div(stride) {
    invariant every spot: Spot { spots.has(spot) == (touches(spot, rect) and spot.row < row) }

    for column in first.column..rect.right.ceil_div(stride) {
      invariant every spot: Spot {
        spots.has(spot)
          == (touches(spot, rect)
            and (spot.row < row or (spot.row == row and spot.column < column)))
      }

      spots.push(Spot { column, row })
    }
  }

  spots
}

fn first_touching(edge: Int) -> Int { (edge - body_size).floor_div(stride) + 1 }

pub spec fn touches(spot: Spot, rect: Rect) -> Bool {
  max(spot.column * stride, rect.left) < min(spot.column * stride + body_size, rect.right)
    and max(spot.row * stride, rect.top) < min(spot.row * stride + body_size, rect.bottom)
}

pub spec fn are_neighbors(a: Spot, b: Spot) -> Bool {
  (a.column - b.column).abs() + (a.row - b.row).abs() == 1
}

// Whether there's a walk of this many strides that lands only on open spots.
pub spec fn can_walk(open: Set<Spot>, from: Spot, to: Spot, strides: Int) -> Bool {
  decreases strides

  if strides <= 0 { return strides == 0 and from == to }
  open.has(to) and any before: Spot {
    are_neighbors(before, to) and can_walk(open, from, before, strides - 1)
  }
}

pub spec fn is_connected(open: Set<Spot>, from: Spot, to: Spot) -> Bool {
  any strides: Int { can_walk(open, from, to, strides) }
}

// Whether one more stride from this spot finds nothing new.
spec fn is_explored(open: Set<Spot>, found: Map<Spot, Size>, spot: Spot) -> Bool {
  every next in open {
    if are_neighbors(spot, next) { found.has(next) }
  }
}

// The number of strides to each spot that she can get to, by a breadth-first search.
pub fn distances(open: Set<Spot>, from: Spot) -> Map<Spot, Size> {
  claim every spot, strides in result { can_walk(open, from, spot, strides) }
  claim every spot: Spot { result.has(spot) == is_connected(open, from, spot) }

  var found = Map<Spot, Size>(), waiting: List<Spot> = [from], done = 0
  found[from] = 0
  while done < waiting.size {
    invariant every at in 0..done { is_explored(open, found, waiting[at]) }

    explore(open, from, waiting[done], edit found, edit waiting)
    done += 1
  }

  prove every spot: Spot {
    every strides: Int {
      if can_walk(open, from, spot, strides) { found.has(spot) }
    }
  } by {
    no_walk_leaves(open, found, from, spot, strides)
  }

  found
}

fn explore(
  open: Set<Spot>,
  from: Spot,
  spot: Spot,
  edit found: Map<Spot, Size>,
  edit waiting: List<Spot>,
) {
  proved require every other, strides in found { can_walk(open, from, other, strides) }
  proved require every other, _ in found { waiting.has(other) }
  claim every other, strides in found { can_walk(open, from, other, strides) }
  claim every other, _ in found { waiting.has(other) }
  claim every other, _ in old found { found.has(other) }
  claim (old waiting).is_prefix_of(waiting)
  claim is_explored(open, found, spot)

  strides = found.get(spot) else panic("a spot is queued only once it's found")
  for at, direction in Direction.all {
    invariant every next in open {
      every tried in Direction.all[..at] {
        if next.column == spot.column + tried.across and next.row == spot.row + tried.along {
          found.has(next)
        }
      }
    }

    next = spot.next(direction)
    if open.has(next) and not found.has(next) {
      found[next] = strides + 1
      waiting.push(next)
    }
  }
}

proof fn no_walk_leaves(
  open: Set<Spot>,
  found: Map<Spot, Size>,
  from: Spot,
  to: Spot,
  strides: Int,
) {
  require found.has(from), every spot, _ in found { is_explored(open, found, spot) }
  claim if can_walk(open, from, to, strides) { found.has(to) }
  decreases strides

  if strides > 0 {
    prove every before: Spot {
      if can_walk(open, from, before, strides - 1) { found.has(before) }
    } by {
      no_walk_leaves(open, found, from, before, strides - 1)
    }
  }
}

// Opening more of the floor never takes a way away.
pub proof fn more_floor_keeps_way(open: Set<Spot>, more: Set<Spot>, from: Spot, to: Spot) {
  require every spot in open { more.has(spot) }
  claim if is_connected(open, from, to) { is_connected(more, from, to) }

  prove every strides: Int {
    if can_walk(open, from, to, strides) { can_walk(more, from, to, strides) }
  } by {
    more_floor_keeps_walk(open, more, from, to, strides)
  }
}

proof fn more_floor_keeps_walk(
  open: Set<Spot>,
  more: Set<Spot>,
  from: Spot,
  to: Spot,
  strides: Int,
) {
  require every spot in open { more.has(spot) }
  claim if can_walk(open, from, to, strides) { can_walk(more, from, to, strides) }
  decreases strides

  if strides > 0 {
    prove every before: Spot {
      if can_walk(open, from, before, strides - 1) { can_walk(more, from, before, strides - 1) }
    } by {
      more_floor_keeps_walk(open, more, from, before, strides - 1)
    }
  }
}
