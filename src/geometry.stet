// Rectangles on the floor, in millimeters. The room is seen from its door: x runs right from the
// left wall, and y runs from the far wall toward the door.

pub data Point { x: Int, y: Int }

pub fn Point.squared_distance_to(self, other: Point) -> Int {
  (across, along) = (@x - other.x, @y - other.y)
  across * across + along * along
}

// A rectangle includes its left and top edges but not the other two, so neighbors share no point.
pub data Rect { left: Int, top: Int, right: Int, bottom: Int }

pub fn Rect.sized(left: Int, top: Int, width: Int, depth: Int) -> Rect {
  Rect { left, top, right: left + width, bottom: top + depth }
}

pub fn Rect.width(self) -> Int { @right - @left }
pub fn Rect.depth(self) -> Int { @bottom - @top }
pub fn Rect.is_empty(self) -> Bool { @right <= @left or @bottom <= @top }
pub fn Rect.area(self) -> Int { @width() * @depth() }

pub fn Rect.center(self) -> Point { Point { x: @left + @width() / 2, y: @top + @depth() / 2 } }

pub fn Rect.has(self, point: Point) -> Bool {
  @left <= point.x < @right and @top <= point.y < @bottom
}

// The part that's in both, which may be empty.
pub fn Rect.shared_with(self, other: Rect) -> Rect {
  Rect {
    left: max(@left, other.left),
    top: max(@top, other.top),
    right: min(@right, other.right),
    bottom: min(@bottom, other.bottom),
  }
}

pub fn Rect.overlaps(self, other: Rect) -> Bool { not @shared_with(other).is_empty() }

// Whether the two meet along an edge, or overlap. Meeting at a corner isn't enough.
pub fn Rect.adjoins(self, other: Rect) -> Bool {
  both = @shared_with(other)
  (both.left < both.right and both.top <= both.bottom)
    or (both.left <= both.right and both.top < both.bottom)
}

pub fn Rect.encloses(self, other: Rect) -> Bool { @shared_with(other) == other }

pub spec fn Rect.squared_gap_to(self, point: Point) -> Int {
  across = max(max(@left - point.x, point.x - @right), 0)
  along = max(max(@top - point.y, point.y - @bottom), 0)
  across * across + along * along
}

// Whether a point is no further than this from the rectangle's edge, in a straight line.
pub fn Rect.is_within(self, distance: Size, point: Point) -> Bool {
  claim if result { @left - distance <= point.x <= @right + distance }
  claim if result { @top - distance <= point.y <= @bottom + distance }
  claim result == (not @is_empty() and @squared_gap_to(point) <= distance * distance)

  if @is_empty() { return false }
  nearest = Point { x: min(max(point.x, @left), @right), y: min(max(point.y, @top), @bottom) }
  nearest.squared_distance_to(point) <= distance * distance
}

// Whether these leave no room on either side of the straight line between two points. It may graze
// them on one side, but it can't go through one, or between two that touch.
pub fn are_between(rects: [Rect], a: Point, b: Point) -> Bool {
  rects.any(rect => rect.touches_left_of(a, b)) and rects.any(rect => rect.touches_left_of(b, a))
}

// A point stands for the square millimeter that has it as its far left corner. This is whether a
// line comes at that corner from outside, where two of these meet and leave no way in.
pub fn close_corner(rects: [Rect], from: Point, to: Point) -> Bool {
  from.x <= to.x
    and from.y <= to.y
    and rects.any(rect => rect.has(Point { ..to, x: to.x - 1 }))
    and rects.any(rect => rect.has(Point { ..to, y: to.y - 1 }))
}

// Whether this meets the line anywhere but at its ends, even if it only grazes it.
pub fn Rect.touches_line(self, a: Point, b: Point) -> Bool {
  @touches_left_of(a, b) or @touches_left_of(b, a)
}

// Whether this meets the line anywhere but at its ends, and lies at least partly on its left.
fn Rect.touches_left_of(self, from: Point, to: Point) -> Bool {
  if not (meets(from.x, to.x, @left, @right) and meets(from.y, to.y, @top, @bottom)) {
    return false
  }

  corners = [(@left, @top), (@right, @top), (@left, @bottom), (@right, @bottom)]
  sides = corners.map(((x, y)) => (to.x - from.x) * (y - from.y) - (to.y - from.y) * (x - from.x))
  sides.any(side => side < 0) and sides.any(side => side >= 0)
}

// Whether a number is from low to high at some time while it goes from start to end.
fn meets(start: Int, end: Int, low: Int, high: Int) -> Bool {
  if start == end { low <= start <= high } else { low < max(start, end) and min(start, end) < high }
}

// How many of the rectangles lie on this point.
pub spec fn layers(rects: [Rect], point: Point) -> Int { rects.count(rect => rect.has(point)) }

// Whether this covers some floor, and none that's outside the other.
pub spec fn Rect.is_part_of(self, other: Rect) -> Bool {
  other.left <= @left < @right <= other.right and other.top <= @top < @bottom <= other.bottom
}

// What's left of a rectangle around a hole.
fn Rect.without(self, hole: Rect) -> List<Rect> {
  claim if not @is_empty() {
    every rect in result { rect.is_part_of(self) }
  }

  claim every point: Point {
    layers(result, point) == if @has(point) and not hole.has(point) { 1 } else { 0 }
  }

  if not @overlaps(hole) { return [self] }
  gone = @shared_with(hole)
  var rest = List<Rect>()
  if @top < gone.top { rest.push(Rect { ..self, bottom: gone.top }) }
  if @left < gone.left { rest.push(Rect { ..gone, left: @left, right: gone.left }) }
  if gone.right < @right { rest.push(Rect { ..gone, left: gone.right, right: @right }) }
  if gone.bottom < @bottom { rest.push(Rect { ..self, top: gone.bottom }) }
  rest
}

fn each_without(rects: [Rect], hole: Rect) -> List<Rect> {
  claim every point: Point {
    layers(result, point) == if hole.has(point) { 0 } else { layers(rects, point) }
  }

  var rest = List<Rect>()
  for rect in rects { rest.append(rect.without(hole)) }

  rest
}

// What's left of a rectangle around some holes, which may overlap each other.
pub fn Rect.without_all(self, holes: [Rect]) -> List<Rect> {
  claim if not @is_empty() {
    every rect in result { rect.is_part_of(self) }
  }

  claim every point: Point {
    layers(result, point) == if @has(point) and layers(holes, point) == 0 { 1 } else { 0 }
  }

  var rest: List<Rect> = [self]
  for hole in holes { rest = each_without(rest, hole) }

  rest
}

// Whether the rectangles are all inside the bounds, and one of them reaches each of its sides.
pub spec fn Rect.fits_tightly(self, rects: [Rect]) -> Bool {
  rects.all(rect => rect.is_part_of(self))
    and rects.any(rect => rect.left == @left)
    and rects.any(rect => rect.top == @top)
    and rects.any(rect => rect.right == @right)
    and rects.any(rect => rect.bottom == @bottom)
}

// The smallest rectangle around all of these.
pub fn bounds_of(rects: [Rect]) -> Rect {
  require not rects.is_empty()
  claim if rects.all(rect => not rect.is_empty()) { result.fits_tightly(rects) }

  var bounds = rects[0]
  for rect in rects {
    bounds = Rect {
      left: min(bounds.left, rect.left),
      top: min(bounds.top, rect.top),
      right: max(bounds.right, rect.right),
      bottom: max(bounds.bottom, rect.bottom),
    }
  }

  bounds
}
