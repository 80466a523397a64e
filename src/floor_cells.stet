// Says what each character in a picture of the room stands on.
//
// The floor is divided into cells, and each character stands on the corner where four cells meet.
// So a character is a line wherever those cells belong to different things.
//
// A scale is in millimeters per column. A row is twice as much, which is about the shape of a
// character.
import ./geometry { Point, Rect }
import ./job { Job, Setup }
import ./room { Door, Room }

// A line has the sum of its arms: 1 for up, 2 down, 4 left and 8 right. A surface has a position in
// the job's list of pieces.
pub type Feature = wall(Int) | fixture | joint(Int) | surface(Size) | blank

type Owner = nothing | doorway | shallow_floor | fixture | piece(Size)

// Who owns each cell that touches a character on the screen.
pub type Cells {
  scale: Int,
  area: Rect,
  owners: List<Owner>,
  thin_fixtures: List<Rect> = [],  // the characters that stand for each
  shows_joints: Bool,
}

// The column or row that's nearest to this distance from the wall.
fn nearest(distance: Int, spacing: Int) -> Int { (distance + spacing / 2).floor_div(spacing) }

pub fn to_cell(point: Point, scale: Int) -> Point {
  Point { x: nearest(point.x, scale), y: nearest(point.y, 2 * scale) }
}

// Each edge is rounded by itself, so rectangles that meet on the floor also meet in cells.
pub fn to_cells(rect: Rect, scale: Int) -> Rect {
  first = to_cell(Point { x: rect.left, y: rect.top }, scale)
  last = to_cell(Point { x: rect.right, y: rect.bottom }, scale)
  Rect { left: first.x, top: first.y, right: last.x, bottom: last.y }
}

// `shown` is the characters on the screen, including its right and bottom edges.
pub fn Cells.new(job: Job, scale: Int, shown: Rect) -> Cells {
  Setup { room, pattern, .. } = job.setup
  area = Rect.sized(shown.left - 1, shown.top - 1, shown.width() + 2, shown.depth() + 2)

  // Around very small tiles, lines would leave no room to show what state they're in.
  shows_joints = pattern.tile_width >= 2 * scale and pattern.tile_depth >= 3 * scale
  var cells = Cells { scale, area, owners: List.filled(area.area(), Owner.nothing), shows_joints }

  // The doorways run into the room, where the fixtures and the pieces then cover all of the floor.
  for door in room.doors() { cells.add_doorway(room, door) }
  floor = to_cells(room.area(), scale)
  for fixture in room.fixtures { cells.add_fixture(fixture, floor) }
  for index, piece in job.pieces {
    for part in piece.parts { cells.fill(to_cells(part, scale), :piece(index)) }
  }

  // At the coarsest scales, a shallow room rounds to no rows. It needs one to have any walls.
  if floor.depth() == 0 { cells.fill(Rect { ..floor, bottom: 1 }, :shallow_floor) }
  cells
}

// It's drawn longer than what's shown of it, so that its outer end is open.
fn Cells.add_doorway(edit self, room: Room, door: Door) {
  var passage = to_cells(room.passage(door), @scale)
  match door.wall {
    :left => passage.left -= 2
    :right => passage.right += 2
    :far => passage.top -= 2
    :near => passage.bottom += 2
  }

  @fill(passage, :doorway)
}

// A fixture shows on the characters inside its outline, which it shares with any that it touches.
// If it's less than two cells thick, it has none of its own, so it's given those that it lies
// under.
fn Cells.add_fixture(edit self, fixture: Rect, floor: Rect) {
  own = to_cells(fixture, @scale)
  @fill(own, :fixture)
  if own.width() < 2 or own.depth() < 2 {
    (left, right) = characters_on(fixture.left, fixture.right, @scale, floor.right)
    (top, bottom) = characters_on(fixture.top, fixture.bottom, 2 * @scale, floor.bottom)
    @thin_fixtures.push(Rect { left, top, right, bottom })
  }
}

fn Cells.shows_fixture(self, at: Point, around: [Owner; 4]) -> Bool {
  around.all(cell => cell is :fixture) or @thin_fixtures.any(characters => characters.has(at))
}

// The columns or rows that stand on a stretch of floor, or else the one that's nearest its middle.
// They keep off the walls, at 0 and at `wall`, which would hide them.
fn characters_on(start: Int, end: Int, spacing: Int, wall: Int) -> (Int, Int) {
  claim result.0 < result.1

  var first = start.ceil_div(spacing), last = end.ceil_div(spacing) - 1
  if last < first {
    first = nearest(start + end, 2 * spacing)  // Both are doubled, to keep half a millimeter.
    last = first
  }

  (max(min(first, wall - 1), 1), max(min(last, wall - 1), 1) + 1)
}

// Where a character could be several things, it's the first of these. It's inline since it runs for
// every character of every picture.
pub inline fn Cells.feature(self, at: Point) -> Feature {
  around = @around(at)
  wall = arms(around, (a, b) => (a is :nothing) != (b is :nothing))
  if wall > 0 { return :wall(wall) }
  if @shows_fixture(at, around) { return :fixture }
  joint =
    arms(around, (a, b) => a != b and (@shows_joints or not (a is :piece(_) and b is :piece(_))))
  if joint > 0 { return :joint(joint) }
  if around[3] is :piece(index) { :surface(index) } else { :blank }
}

pub fn Cells.touches_piece(self, at: Point, piece: Size?) -> Bool {
  piece is some(index) and @around(at).has(:piece(index))
}

// Where a text of this size could start within a piece's bounds, and touch only that piece's cells.
pub fn Cells.places_on(self, index: Size, bounds: Rect, size: Size) -> List<Point> {
  visible = to_cells(bounds, @scale).shared_with(@area)
  var places = List<Point>()
  for y in visible.top + 1..visible.bottom {
    var run = 0
    for x in visible.left + 1..visible.right {
      run = if @around(Point { x, y }).all(cell => cell == :piece(index)) { run + 1 } else { 0 }
      if run >= size { places.push(Point { x: x + 1 - size, y }) }
    }
  }

  places
}

fn Cells.position(self, x: Int, y: Int) -> Int { (y - @area.top) * @area.width() + x - @area.left }

fn Cells.fill(edit self, rect: Rect, owner: Owner) {
  visible = rect.shared_with(@area)
  for y in visible.top..visible.bottom {
    for x in visible.left..visible.right { @owners[@position(x, y)] = owner }
  }
}

// The owners of the cells above left, above right, below left and below right of a character.
fn Cells.around(self, at: Point) -> [Owner; 4] {
  (above, below) = (@position(at.x, at.y - 1), @position(at.x, at.y))
  [@owners[above - 1], @owners[above], @owners[below - 1], @owners[below]]
}

fn arms(around: [Owner; 4], is_divided: fn(Owner, Owner) -> Bool) -> Int {
  var found = 0
  for arm, (a, b) in [(0, 1), (2, 3), (0, 2), (1, 3)] {
    if is_divided(around[a], around[b]) { found += 1 << arm }
  }

  found
}
