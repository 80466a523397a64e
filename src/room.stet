// The room as it is before any work: its walls, its doors and what's fixed to the floor.
import ./geometry { Point, Rect, are_between, close_corner }
import ./walking { Spot, body_size, stride, touches }

// Her body fits any gap this wide, wherever the gap falls between two strides.
pub const narrowest_gap = body_size + stride

pub type Span = Int where narrowest_gap <= it <= 20_000
pub type Position = Int where 0 <= it <= 20_000

// The walls are named as she sees them from the room's door, which is in the near one.
pub type Wall = left | far | right | near

// `start` is measured from the left wall, or in a side wall from the far one.
pub data Door { wall: Wall, start: Position, width: Span }

pub data Room {
  width: Span,
  depth: Span,
  exit: Door,
  bathroom: Door? = none,
  fixtures: List<Rect> = [],
}

pub fn Room.area(self) -> Rect { Rect.sized(0, 0, @width, @depth) }

pub fn Room.doors(self) -> List<Door> {
  if @bathroom is some(door) { [@exit, door] } else { [@exit] }
}

pub fn Room.fits(self, door: Door) -> Bool {
  door.start + door.width <= if door.wall is :left | :right { @depth } else { @width }
}

// A strip as wide as the door, with room for her to kneel on either side of the wall.
pub fn Room.passage(self, door: Door) -> Rect {
  gap = narrowest_gap
  match door.wall {
    :left => Rect.sized(-gap, door.start, 2 * gap, door.width)
    :right => Rect.sized(@width - gap, door.start, 2 * gap, door.width)
    :far => Rect.sized(door.start, -gap, door.width, 2 * gap)
    :near => Rect.sized(door.start, @depth - gap, door.width, 2 * gap)
  }
}

// Whether her whole body is between the door's posts, and no further than a narrow gap from its
// wall.
pub spec fn Room.is_in_doorway(self, door: Door, spot: Spot) -> Bool {
  (x, y) = (spot.column * stride, spot.row * stride)
  (along_wall, from_wall) = match door.wall {
    :left => (y, x)
    :right => (y, x - @width)
    :far => (x, y)
    :near => (x, y - @depth)
  }

  door.start <= along_wall <= door.start + door.width - body_size
    and -narrowest_gap <= from_wall <= narrowest_gap - body_size
}

// Whether her body would be clear of every wall and fixture.
pub spec fn Room.has_space_at(self, spot: Spot) -> Bool {
  opaque

  is_on_floor =
    0 <= spot.column * stride <= @width - body_size and 0 <= spot.row * stride <= @depth - body_size
  is_at_bathroom = @bathroom is some(door) and @is_in_doorway(door, spot)
  (is_on_floor or is_at_bathroom or @is_in_doorway(@exit, spot))
    and not any fixture in @fixtures { touches(spot, fixture) }
}

// The spot just beyond the middle of a door, clear of the room's floor.
pub fn Room.beyond(self, door: Door) -> Spot {
  claim @is_in_doorway(door, result) and not touches(result, @area())

  middle = (door.start + (door.width - body_size + stride) / 2) / stride
  match door.wall {
    :left => Spot { column: -body_size / stride, row: middle }
    :right => Spot { column: @width.ceil_div(stride), row: middle }
    :far => Spot { column: middle, row: -body_size / stride }
    :near => Spot { column: middle, row: @depth.ceil_div(stride) }
  }
}

pub fn Room.outside(self) -> Spot { @beyond(@exit) }

// Every spot where her body fits between the walls and the fixtures.
pub fn Room.spots(self) -> Set<Spot> {
  claim every spot: Spot { result.has(spot) == @has_space_at(spot) }

  var spots = Set<Spot>()
  @add_spots_in(@passage(@exit), edit spots)
  if @bathroom is some(door) { @add_spots_in(@passage(door), edit spots) }
  @add_spots_in(@area(), edit spots)
  spots
}

fn Room.add_spots_in(self, region: Rect, edit spots: Set<Spot>) {
  claim every spot: Spot {
    spots.has(spot) == ((old spots).has(spot) or @is_free_in(region, spot))
  }

  candidates = walking.spots_touching(region)
  for at, spot in candidates {
    invariant every other: Spot {
      spots.has(other)
        == ((old spots).has(other) or (candidates[..at].has(other) and @is_free_in(region, other)))
    }

    body = spot.body()
    if region.encloses(body) and not @fixtures.any(fixture => fixture.overlaps(body)) {
      spots.add(spot)
    }
  }
}

spec fn Room.is_free_in(self, region: Rect, spot: Spot) -> Bool {
  region.left <= spot.column * stride <= region.right - body_size
    and region.top <= spot.row * stride <= region.bottom - body_size
    and not any fixture in @fixtures { touches(spot, fixture) }
}

// Whether a point on the floor is within `reach` of her body's edge, with nothing in the way.
pub fn Room.can_reach(self, from: Spot, point: Point, reach: Size) -> Bool {
  claim result
    == (from.body().squared_gap_to(point) <= reach * reach
      and not @blocks_hand(from.center(), point))

  from.body().is_within(reach, point) and not @blocks_hand(from.center(), point)
}

// Her hand goes straight from her middle, or else around the post of the door that she's in.
pub fn Room.blocks_hand(self, middle: Point, point: Point) -> Bool {
  claim if @fixtures.is_empty() { not result }

  for door in @doors() {
    post = @post_in_the_way(door, middle, point) else continue

    // There's no gap between a wall and a fixture that touches it, at the post or further along.
    runs_along_wall = @measure_from(door.wall, point).inward == 0
    return @fixtures.any(fixture => fixture.is_within(0, post))
      or (runs_along_wall and @fixtures.any(fixture => fixture.touches_line(post, point)))
      or @fixtures_block(post, point)
  }

  @fixtures_block(middle, point)
}

fn Room.fixtures_block(self, from: Point, to: Point) -> Bool {
  are_between(@fixtures, from, to) or close_corner(@fixtures, from, to)
}

// If her middle is in this doorway, and the straight line from there to a point would go through
// the wall or graze it, this is the door's post on that side.
fn Room.post_in_the_way(self, door: Door, middle: Point, point: Point) -> Point? {
  (from, to) = (@measure_from(door.wall, middle), @measure_from(door.wall, point))
  end = door.start + door.width
  is_in_doorway = door.start <= from.along < end and from.inward <= 0
  if not is_in_doorway or door.start <= to.along < end { return none }

  // The line clears the post if it's already inside the room when it draws level with it.
  post = if to.along < door.start { door.start } else { end }
  if to.inward * (post - from.along).abs() > -from.inward * (to.along - post).abs() { return none }
  match door.wall {
    :left => Point { x: 0, y: post }
    :right => Point { x: @width, y: post }
    :far => Point { x: post, y: 0 }
    :near => Point { x: post, y: @depth }
  }
}

// How far a point is along a wall, measured like a door's `start`, and how far into the room.
data WallPoint { along: Int, inward: Int }

fn Room.measure_from(self, wall: Wall, point: Point) -> WallPoint {
  match wall {
    :left => WallPoint { along: point.y, inward: point.x }
    :right => WallPoint { along: point.y, inward: @width - point.x }
    :far => WallPoint { along: point.x, inward: point.y }
    :near => WallPoint { along: point.x, inward: @depth - point.y }
  }
}
