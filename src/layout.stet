// Divides a floor into whole and cut tiles.
import ./geometry { Point, Rect, bounds_of, layers }
import ./strips
import ./walking { Spot }

pub type TileSide = Int where 50 <= it <= 3000

// How far each row is shifted from the one behind it, as a fraction of a tile's width. It isn't
// kept in millimeters, since a third of 1000 would then drift and leave slivers.
pub data Offset { numerator: Int, denominator: Int } where 0 <= numerator < denominator <= 3000

pub type Trim = Int where 0 <= it < 3000

// The trims are how much the left wall and the far wall take off the first tile.
pub data Pattern {
  tile_width: TileSide,
  tile_depth: TileSide,
  offset: Offset,
  left_trim: Trim = 0,
  far_trim: Trim = 0,
} where left_trim < tile_width and far_trim < tile_depth

// The width and depth of the tile in the far left corner, as if there were no fixtures.
pub fn Pattern.first_tile(self) -> (Int, Int) {
  (@tile_width - @left_trim, @tile_depth - @far_trim)
}

// Returns none if a first tile of this size can't be cut from one tile.
pub fn Pattern.starting_with(self, width: Int, depth: Int) -> Pattern? {
  claim (result is not none) == (1 <= width <= @tile_width and 1 <= depth <= @tile_depth)
  claim if result is some(pattern) { pattern.first_tile() == (width, depth) }

  if not (1 <= width <= @tile_width and 1 <= depth <= @tile_depth) { return none }
  Pattern { ..self, left_trim: @tile_width - width, far_trim: @tile_depth - depth }
}

// How far a row reaches from the far wall, unless the near wall comes first.
pub fn Pattern.near_edge(self, row: Int) -> Int { row * @tile_depth - @far_trim }

// One tile as it's laid. It has several parts if it's cut to go around a fixture.
pub type Piece {
  pub readonly row: Int,  // counted from 1 at the far wall
  pub readonly parts: List<Rect>,
  pub readonly bounds: Rect,
}
  claim @bounds.fits_tightly(@parts)

// How many pieces lie on this point. A piece that overlapped itself would count twice.
pub spec fn tiles_on(pieces: [Piece], point: Point) -> Int {
  pieces.sum(piece => layers(piece.parts, point))
}

pub spec fn is_floor(area: Rect, fixtures: [Rect], point: Point) -> Bool {
  area.has(point) and layers(fixtures, point) == 0
}

pub spec fn fits_one_tile(piece: Piece, pattern: Pattern) -> Bool {
  piece.bounds.right - piece.bounds.left <= pattern.tile_width
    and piece.bounds.bottom - piece.bounds.top <= pattern.tile_depth
}

// Whether the piece is between its own row's near edge and that of the row behind it.
pub spec fn is_in_its_row(piece: Piece, area: Rect, pattern: Pattern) -> Bool {
  near_edge = area.top + piece.row * pattern.tile_depth - pattern.far_trim
  near_edge - pattern.tile_depth <= piece.bounds.top and piece.bounds.bottom <= near_edge
}

// Rows run from left to right, and row 1 begins with the first tile in the far left corner.
pub fn lay_out(area: Rect, fixtures: [Rect], pattern: Pattern) -> List<Piece> {
  claim every piece in result { is_in_its_row(piece, area, pattern) }
  claim every piece in result { fits_one_tile(piece, pattern) }
  claim every point: Point {
    tiles_on(result, point) == if is_floor(area, fixtures, point) { 1 } else { 0 }
  }

  var pieces = List<Piece>(), top = area.top, row = 1
  while top < area.bottom {
    invariant top == area.bottom or top == area.top + max(pattern.near_edge(row - 1), 0)
    invariant every point: Point {
      tiles_on(pieces, point)
        == if is_floor(area, fixtures, point) and point.y < top { 1 } else { 0 }
    }

    bottom = min(area.top + pattern.near_edge(row), area.bottom)
    pieces.append(lay_out_row(Rect { ..area, top, bottom }, fixtures, pattern, row))
    top = bottom
    row += 1
  }

  pieces
}

fn lay_out_row(strip: Rect, fixtures: [Rect], pattern: Pattern, row: Int) -> List<Piece> {
  proved require 0 < strip.bottom - strip.top <= pattern.tile_depth
  claim every piece in result { piece.row == row and piece.bounds.is_part_of(strip) }
  claim every piece in result { fits_one_tile(piece, pattern) }
  claim every point: Point {
    tiles_on(result, point) == if is_floor(strip, fixtures, point) { 1 } else { 0 }
  }

  var pieces = List<Piece>(), left = strip.left, width = pattern.first_width(row)
  while left < strip.right {
    invariant left >= strip.left and 0 < width <= pattern.tile_width
    invariant every point: Point {
      tiles_on(pieces, point)
        == if is_floor(strip, fixtures, point) and point.x < left { 1 } else { 0 }
    }

    right = min(left + width, strip.right)
    pieces.append(join_parts(Rect { ..strip, left, right }.without_all(fixtures), row))
    left = right
    width = pattern.tile_width
  }

  pieces
}

// How far to the right of row 1's joints a row has its own.
pub fn Pattern.shift(self, row: Int) -> Int {
  share = ((row - 1) * @offset.numerator).floor_mod(@offset.denominator)
  share * @tile_width / @offset.denominator
}

// The width of the tile at a row's left end.
fn Pattern.first_width(self, row: Int) -> Int {
  claim 0 < result <= @tile_width

  shift = @shift(row)
  if shift > @left_trim { shift - @left_trim } else { shift - @left_trim + @tile_width }
}

// Gathers what's left of one tile into pieces. A thin wall across it leaves more than one.
fn join_parts(take loose: List<Rect>, row: Int) -> List<Piece> {
  proved require every rect in loose { not rect.is_empty() }
  claim every piece in result {
    piece.row == row and every part in piece.parts { (old loose).has(part) }
  }

  claim every point: Point { tiles_on(result, point) == layers(old loose, point) }

  var pieces = List<Piece>()
  while not loose.is_empty() {
    invariant every point: Point {
      tiles_on(pieces, point) + layers(loose, point) == layers(old loose, point)
    }

    parts = take_connected(edit loose)
    pieces.push(Piece { row, parts, bounds: bounds_of(parts) })
  }

  pieces
}

// Removes the first rectangle, and all that are joined to it.
fn take_connected(edit loose: List<Rect>) -> List<Rect> {
  require not loose.is_empty()
  claim every rect in result + loose { (old loose).has(rect) }
  claim every point: Point {
    layers(result, point) + layers(loose, point) == layers(old loose, point)
  }

  var parts: List<Rect> = [loose.remove(0)]
  loop {
    next = loose.find_where(rect => parts.any(part => part.adjoins(rect))) else return parts
    parts.push(loose.remove(next))
  }
}

spec fn is_rectangular(piece: Piece) -> Bool {
  every point: Point { piece.bounds.has(point) == (layers(piece.parts, point) > 0) }
}

// The point that her hand has to reach. It's on the piece, however that is notched.
pub fn Piece.middle(self) -> Point {
  claim layers(@parts, result) > 0
  claim if is_rectangular(self) { result == @bounds.center() }

  // Fixtures that stand side by side can divide a piece into parts without notching it.
  if @parts.size > 1 and not @is_notched() { return @bounds.center() }
  largest = @parts.max_by(part => part.area()) else panic("a piece has at least one part")
  largest.center()
}

// Where the form could name several pieces, it takes the one whose corner is nearest the far wall,
// and then the leftmost.
pub fn Piece.rank(self) -> (Int, Int) { (@bounds.top, @bounds.left) }

// Meeting at a corner isn't enough.
pub fn Piece.adjoins(self, other: Piece) -> Bool {
  @parts.any(part => other.parts.any(other_part => part.adjoins(other_part)))
}

pub fn Piece.is_under(self, spot: Spot) -> Bool {
  body = spot.body()
  @parts.any(part => part.overlaps(body))
}

// What has to be cut out of the piece's bounding rectangle.
pub fn Piece.notches(self) -> List<Rect> {
  claim every notch in result { notch.is_part_of(@bounds) }
  claim every point: Point {
    layers(result, point) == if @bounds.has(point) and layers(@parts, point) == 0 { 1 } else { 0 }
  }

  @bounds.without_all(@parts)
}

pub fn Piece.is_notched(self) -> Bool {
  claim result == not is_rectangular(self)

  prove if @notches().first() is some(notch) {
    layers(@notches(), Point { x: notch.left, y: notch.top }) > 0
  }

  @parts.size > 1 and not @notches().is_empty()
}

// How thin the piece is at its thinnest, which may be on one leg if it's notched.
pub fn Piece.shortest_strip(self) -> Int {
  strips.shortest(@bounds, @notches()) else panic("a piece covers some floor")
}

// Whether an uncut tile would cover just the floor that this piece does.
pub spec fn needs_no_cut(piece: Piece, pattern: Pattern) -> Bool {
  piece.bounds.right - piece.bounds.left == pattern.tile_width
    and piece.bounds.bottom - piece.bounds.top == pattern.tile_depth
    and is_rectangular(piece)
}

pub fn Piece.is_whole(self, pattern: Pattern) -> Bool {
  claim result == needs_no_cut(self, pattern)

  @bounds.width() == pattern.tile_width
    and @bounds.depth() == pattern.tile_depth
    and not @is_notched()
}

// A position in the list of pieces, and the length of that piece's shortest strip.
pub data NarrowestCut { index: Size, length: Int }

pub fn narrowest_cut(pieces: [Piece], pattern: Pattern) -> NarrowestCut? {
  claim (result is none) == pieces.all(piece => needs_no_cut(piece, pattern))
  claim if result is some(cut) {
    cut.index < pieces.size and not needs_no_cut(pieces[cut.index], pattern)
  }

  var cuts = List<NarrowestCut>()
  for index, piece in pieces {
    if piece.is_whole(pattern) { continue }
    cuts.push(NarrowestCut { index, length: piece.shortest_strip() })
  }

  cuts.min_by(cut => (cut.length, pieces[cut.index].rank()))
}
