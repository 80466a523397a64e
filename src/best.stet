// Chooses the first tile that leaves the widest cuts.
//
// It tries every size, but lays out no pieces. A strip on a piece is a part of a strip across the
// whole floor, so it's enough to see where the joints would divide those.
import ./layout { Pattern, TileSide }
import ./room { Room }
import ./strips { Band, Strip }

pub fn pattern_for(room: Room, whole: Pattern) -> Pattern {
  bands = strips.across(room.area(), room.fixtures)
  along = strips.along(room.area(), room.fixtures)
  (width, depth) = first_tile(bands, along, whole)
  whole.starting_with(width, depth) else panic("only sizes that fit the tile are tried")
}

fn first_tile(bands: [Band], along: [Strip], whole: Pattern) -> (Int, Int) {
  by_joint = bands.map(band => shortest_by_joint(band.strips, whole.tile_width))
  var best = (0, 0, 0, 0)
  for depth in 1..whole.tile_depth + 1 {
    // Each row runs the whole width of the room, so the first tile's width makes no difference
    // here.
    far_to_near = shortest_part(along, depth, whole.tile_depth)
    for at, left_to_right in shortest_by_width(bands, by_joint, whole, depth) {
      merit = (min(left_to_right, far_to_near), max(left_to_right, far_to_near), depth, at + 1)
      if merit > best { best = merit }
    }
  }

  (best.3, best.2)
}

// The shortest left-to-right strip for each width of a first tile of this depth, from 1 mm up.
fn shortest_by_width(
  bands: [Band],
  by_joint: [List<Int>],
  whole: Pattern,
  depth: Int,
) -> List<Int> {
  var shortest: List<Int> = List.filled(whole.tile_width, whole.tile_width)
  for at, band in bands {
    for row in row_at(band.top, depth, whole)..row_at(band.bottom - 1, depth, whole) + 1 {
      lower_each(edit shortest, by_joint[at][whole.shift(row) + 1..])
    }
  }

  shortest
}

fn lower_each(edit lengths: [Int], limits: [Int]) {
  require limits.size >= lengths.size

  for at in 0..lengths.size { lengths[at] = min(lengths[at], limits[at]) }
}

// The row that's this far from the far wall, if the first is this deep.
fn row_at(y: Int, depth: Int, whole: Pattern) -> Int { (y - depth).floor_div(whole.tile_depth) + 2 }

// It goes on for two tiles, since a row's shift is added to the first tile's width.
fn shortest_by_joint(floor: [Strip], side: TileSide) -> List<Int> {
  List.filled_by(2 * side, joint => shortest_part(floor, joint, side))
}

// The shortest part that's left of these strips by a joint here, and by others a tile's side apart.
// A strip that no joint crosses is left out, since it has the floor's edge at both ends.
fn shortest_part(floor: [Strip], joint: Int, side: TileSide) -> Int {
  var shortest: Int = side
  for strip in floor {
    first = side - (strip.start - joint).floor_mod(side)
    last = side - (joint - strip.end).floor_mod(side)
    if first < strip.end - strip.start { shortest = min(shortest, min(first, last)) }
  }

  shortest
}
