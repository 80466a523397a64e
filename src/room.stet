// The room as it is before any work: its walls, its doors and what's fixed to the floor.
import ./geometry { Point, Rect }
import ./walking { Spot, body_size, stride }

// Her body fits any gap this wide, wherever the gap falls between two strides.
pub const narrowest_gap = body_size + stride

pub type Span = Int where narrowest_gap <= it <= 20_000
pub type Position = Int where 0 <= it <= 20_000

// The walls are named as she sees them from the room's door, which is in the near one.
pub type Wall = left | far | right | near

// `start` is measured from the left wall, or in a side wall from the far one.
pub data Door { wall: Wall, start: Position, width: Span }

pub data Room {
  width: Span,
  depth: Span,
  exit: Door,
  bathroom: Door? = none,
  fixtures: List<Rect> = [],
}

pub fn Room.area(self) -> Rect { Rect.sized(0, 0, @width, @depth) }

pub fn Room.doors(self) -> List<Door> {
  if @bathroom is some(door) { [@exit, door] } else { [@exit] }
}

pub fn Room.fits(self, door: Door) -> Bool {
  door.start + door.width <= if door.wall is :left | :right { @depth } else { @width }
}

// A strip as wide as the door, with room for her to kneel on either side of the wall.
pub fn Room.passage(self, door: Door) -> Rect {
  gap = narrowest_gap
  match door.wall {
    :left => Rect.sized(-gap, door.start, 2 * gap, door.width)
    :right => Rect.sized(@width - gap, door.start, 2 * gap, door.width)
    :far => Rect.sized(door.start, -gap, door.width, 2 * gap)
    :near => Rect.sized(door.start, @depth - gap, door.width, 2 * gap)
  }
}

// The spot just beyond the middle of a door, clear of the room's floor.
pub fn Room.beyond(self, door: Door) -> Spot {
  middle = (door.start + (door.width - body_size + stride) / 2) / stride
  match door.wall {
    :left => Spot { column: -body_size / stride, row: middle }
    :right => Spot { column: @width.ceil_div(stride), row: middle }
    :far => Spot { column: middle, row: -body_size / stride }
    :near => Spot { column: middle, row: @depth.ceil_div(stride) }
  }
}

pub fn Room.outside(self) -> Spot { @beyond(@exit) }

// Every spot where her body fits between the walls and the fixtures.
pub fn Room.spots(self) -> Set<Spot> {
  var spots = Set<Spot>()
  for region in @doors().map(door => @passage(door)) + [@area()] {
    for spot in walking.spots_touching(region) {
      body = spot.body()
      if region.encloses(body) and not @fixtures.any(fixture => fixture.overlaps(body)) {
        spots.add(spot)
      }
    }
  }

  spots
}

// Whether a point is within `reach` of her body's edge, with no fixture in between.
pub fn Room.can_reach(self, from: Spot, point: Point, reach: Size) -> Bool {
  from.body().is_within(reach, point)
    and not @fixtures.any(fixture => fixture.is_between(from.center(), point))
}
