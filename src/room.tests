import ./samples { Closet, UpTo3 }

fn room_with(fixtures: [Rect]) -> Room {
  Room { width: 2000, depth: 1500, exit: Door { wall: :near, start: 0, width: 800 }, fixtures }
}

fn strides_to(room: Room, spot: Spot) -> Size? {
  walking.distances(room.spots(), room.outside()).get(spot)
}

test "she takes the shortest way, and goes around a fixture" {
  far_left = Spot { column: 0, row: 0 }
  expect room_with([]).outside() == Spot { column: 2, row: 15 }
  expect strides_to(room_with([]), far_left) == 2 + 15
  expect strides_to(room_with([Rect.sized(0, 500, 1000, 100)]), far_left) == 8 + 15 + 10
}

test "she doesn't fit through a gap that's narrower than she is" {
  far_left = Spot { column: 0, row: 0 }
  expect strides_to(room_with([Rect.sized(0, 500, 1600, 100)]), far_left) is not none
  expect strides_to(room_with([Rect.sized(0, 500, 1601, 100)]), far_left) is none
}

test "she can't go through the wall beside the door" {
  spots = room_with([]).spots()
  expect spots.has(Spot { column: 4, row: 12 }) and spots.has(Spot { column: 5, row: 11 })
  expect not spots.has(Spot { column: 5, row: 12 })
}

test "she can get through the narrowest door in any wall, wherever it is" {
  door = Door { wall: each(Wall.all), start: each(0, 1, 49, 50, 99, 733), width: each(500, 599) }
  room = Room { ..room_with([]), width: 2033, depth: 1467, bathroom: door }
  expect strides_to(room, room.beyond(door)) is not none
  expect not room.beyond(door).body().overlaps(room.area())
}

test "reach is measured from the edge of her body" {
  corner = Spot { column: 0, row: 0 }
  expect room_with([]).can_reach(corner, Point { x: 700, y: 800 }, 500)
  expect not room_with([]).can_reach(corner, Point { x: 701, y: 800 }, 500)
}

test "she can reach past a fixture, but not through it" {
  room = room_with([Rect.sized(450, 0, 50, 400)])
  expect not room.can_reach(Spot { column: 0, row: 0 }, Point { x: 700, y: 200 }, 600)
  expect room.can_reach(Spot { column: 0, row: 4 }, Point { x: 700, y: 300 }, 600)
}

test "she leans around her own door's post, and doesn't reach in by the door beside it" {
  var room = room_with([])
  room.bathroom = Door { wall: :near, start: 900, width: 500 }
  (spot, point) = (Spot { column: 4, row: 16 }, Point { x: 1300, y: 1400 })
  expect room.can_reach(spot, point, 600)

  // The straight line would miss this, and go in by the bathroom's door.
  room.fixtures = [Rect.sized(850, 1300, 50, 200)]
  expect not room.can_reach(spot, point, 600)
}

// Everything is on a coarse grid, so that many lines run along an edge or through a corner.
fn on_grid(x: Int, y: Int) -> Point { Point { x: 600 + x * 100, y: 600 + y * 100 } }

fn expect_same_reach(first: [Rect], second: [Rect]) {
  (one, other) = (room_with(first), room_with(second))
  points = List.filled_by(8 * 8, index => on_grid(index % 8 - 2, index / 8 - 2))
  for spot in one.spots() {
    for point in points {
      if first.any(fixture => fixture.has(point)) { continue }
      expect one.can_reach(spot, point, 1500) == other.can_reach(spot, point, 1500)
    }
  }
}

test "what she can reach doesn't depend on how a fixture is divided up" (
  before: (UpTo3, UpTo3),
  after: (UpTo3, UpTo3),
) {
  corner = on_grid(0, 0)
  cut = on_grid(before.0, before.1)
  end = on_grid(before.0 + after.0 + 1, before.1 + after.1 + 1)
  whole = Rect { left: corner.x, top: corner.y, right: end.x, bottom: end.y }
  quarters = [
    Rect { ..whole, right: cut.x, bottom: cut.y },
    Rect { ..whole, left: cut.x, bottom: cut.y },
    Rect { ..whole, right: cut.x, top: cut.y },
    Rect { ..whole, left: cut.x, top: cut.y },
  ]

  expect_same_reach([whole], quarters.filter(quarter => not quarter.is_empty()))
}

// Each fixture shares an edge with the next, or meets it only at a corner.
test "she can't reach across an unbroken row of fixtures" (drops: [UpTo3; 5]) {
  var fixtures = List<Rect>(), top = 800
  for at, drop in drops {
    top += [-100, 0, 0, 100][drop]
    fixtures.push(Rect.sized(at * 400, top, 400, 100))
  }

  room = Room { ..room_with(fixtures), depth: 2000 }
  for spot, _ in walking.distances(room.spots(), room.outside()) {
    for fixture in fixtures {
      for x in fixture.left + 100..fixture.right by 100 {
        expect not room.can_reach(spot, Point { x, y: fixture.top - 100 }, 1500)
      }
    }
  }
}

// Divides the room along the edges of its fixtures and doors, and returns the cells of floor that
// have no way to a doorway, however narrow. It knows nothing of how she reaches.
fn sealed_floor(room: Room) -> List<Rect> {
  passages = room.doors().map(door => room.passage(door))
  edged = (room.fixtures + passages + [room.area()]).map(rect => rect.shared_with(room.area()))
  xs = Set.of(edged.flat_map(rect => [rect.left, rect.right])).keys().sorted()
  ys = Set.of(edged.flat_map(rect => [rect.top, rect.bottom])).keys().sorted()
  var sealed = List<Rect>()
  for row in 1..ys.size {
    for column in 1..xs.size {
      cell = Rect { left: xs[column - 1], top: ys[row - 1], right: xs[column], bottom: ys[row] }
      if not room.fixtures.any(fixture => fixture.overlaps(cell)) { sealed.push(cell) }
    }
  }

  var open = passages.flat_map(passage => passage.without_all([room.area()]))
  while open.pop() is some(from) {
    open.append(sealed.filter(cell => cell.adjoins(from)))
    sealed.retain(cell => not cell.adjoins(from))
  }

  sealed
}

test "she never reaches floor that walls and fixtures seal off from every doorway" (
  closet: Closet,
) {
  set_time_limit(120s)
  room = closet.room(each(Wall.all))
  sealed = sealed_floor(room)
  var spots = Set<Spot>()
  for door in room.doors() {
    spots.extend(walking.distances(room.spots(), room.beyond(door)).keys())
  }

  for cell in sealed {
    for point in corners_and_middle(cell) {
      for spot in spots { expect not room.can_reach(spot, point, 1500) }
    }
  }
}

fn corners_and_middle(cell: Rect) -> List<Point> {
  corners =
    [cell.left, cell.right - 1].flat_map(x => [cell.top, cell.bottom - 1].map(y => Point { x, y }))
  corners + [cell.center()]
}
