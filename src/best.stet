// Chooses the first tile that leaves the widest cuts.
//
// It tries every size, but lays out no pieces. A strip on a piece is a part of a strip across the
// whole floor, so it's enough to see where the joints would divide those.
part best_spec

import ./layout { Pattern, TileSide }
import ./room { Room }
import ./strips { Band, Strip }

pub fn pattern_for(room: Room, whole: Pattern) -> Pattern {
  bands = strips.across(room.area(), room.fixtures)
  along = strips.along(room.area(), room.fixtures)
  (width, depth) = first_tile(bands, along, whole)
  whole.starting_with(width, depth) else panic("only sizes that fit the tile are tried")
}

fn first_tile(bands: [Band], along: [Strip], whole: Pattern) -> (Int, Int) {
  claim 1 <= result.0 <= whole.tile_width and 1 <= result.1 <= whole.tile_depth

  // No first tile that she could type leaves wider cuts.
  claim every width in 1..whole.tile_width + 1 {
    every depth in 1..whole.tile_depth + 1 {
      every length: Int {
        if allows(bands, along, whole, width, depth, length) {
          allows(bands, along, whole, result.0, result.1, length)
        }
      }
    }
  }

  by_joint = bands.map(band => shortest_by_joint(band.strips, whole.tile_width))

  // A merit is the shorter length, the longer one, the depth and the width, compared in that order.
  var best = (0, 0, 0, 0)
  for depth in 1..whole.tile_depth + 1 {
    // After the first depth, the best so far is a first tile that she could type.
    invariant if depth == 1 { best.0 == 0 } else { is_attained(bands, along, whole, best) }

    // Each row runs from wall to wall, so the first tile's width makes no difference to these.
    far_to_near = shortest_part(along, depth, whole.tile_depth)
    for at, left_to_right in shortest_by_width(bands, by_joint, whole, depth) {
      invariant if depth == 1 and at == 0 {
        best.0 == 0
      } else {
        is_attained(bands, along, whole, best)
      }

      invariant every tried in 1..depth {
        every width in 1..whole.tile_width + 1 {
          allows_at_most(bands, along, whole, width, tried, best.0)
        }
      }

      invariant every width in 1..at + 1 {
        allows_at_most(bands, along, whole, width, depth, best.0)
      }

      merit = (min(left_to_right, far_to_near), max(left_to_right, far_to_near), depth, at + 1)
      if merit > best { best = merit }
    }
  }

  (best.3, best.2)
}

// The shortest left-to-right strip for each width of a first tile of this depth, from 1 mm up.
fn shortest_by_width(
  bands: [Band],
  by_joint: [List<Int>],
  whole: Pattern,
  depth: Int,
) -> List<Int> {
  proved require by_joint.size == bands.size
  proved require every at, band in bands {
    is_by_joint(by_joint[at], band.strips, whole.tile_width)
  }

  claim is_by_width(result, bands, whole, depth)

  var shortest: List<Int> = List.filled(whole.tile_width, whole.tile_width)
  for at, band in bands {
    lower_for_band(edit shortest, band, by_joint[at], whole, depth)
  }

  shortest
}

fn lower_for_band(edit shortest: [Int], band: Band, by_joint: [Int], whole: Pattern, depth: Int) {
  proved require is_by_joint(by_joint, band.strips, whole.tile_width)
  claim every at in 0..shortest.size {
    every length: Int {
      (length <= shortest[at])
        == (length <= (old shortest)[at] and rows_leave(band, whole, at + 1, depth, length))
    }
  }

  (first, last) = (row_at(band.top, depth, whole), row_at(band.bottom - 1, depth, whole))
  for row in first..last + 1 {
    invariant every at in 0..shortest.size {
      every length: Int {
        (length <= shortest[at])
          == (length <= (old shortest)[at]
            and every done in first..row { row_leaves(band, whole, at + 1, done, length) })
      }
    }

    lower_each(edit shortest, by_joint[whole.shift(row) + 1..])
  }
}

fn lower_each(edit lengths: [Int], limits: [Int]) {
  require limits.size >= lengths.size
  claim every at in 0..lengths.size { lengths[at] == min((old lengths)[at], limits[at]) }

  for at in 0..lengths.size { lengths[at] = min(lengths[at], limits[at]) }
}

// The row that's this far from the far wall, if the first is this deep.
fn row_at(y: Int, depth: Int, whole: Pattern) -> Int {
  claim every row: Int { (y < edge_of(row, depth, whole)) == (result <= row) }

  (y - depth).floor_div(whole.tile_depth) + 2
}

// It goes on for two tiles, since a row's shift is added to the first tile's width.
fn shortest_by_joint(floor: [Strip], side: TileSide) -> List<Int> {
  claim is_by_joint(result, floor, side)

  List.filled_by(2 * side, joint => shortest_part(floor, joint, side))
}

// The shortest part that's left of these strips by a joint here, and by others a tile's side apart.
fn shortest_part(floor: [Strip], joint: Int, side: TileSide) -> Int {
  claim is_shortest(result, floor, joint, side)

  var shortest: Int = side
  for strip in floor { shortest = min(shortest, shorter_end(strip, joint, side)) }

  shortest
}

// A strip that no joint crosses has the floor's edge at both ends, so it counts as a tile's side.
fn shorter_end(strip: Strip, joint: Int, side: TileSide) -> Int {
  claim 1 <= result <= side
  claim every length: Int { (length <= result) == leaves(strip, joint, side, length) }

  first = side - (strip.start - joint).floor_mod(side)
  last = side - (joint - strip.end).floor_mod(side)

  // These are the joints just after the strip's start and just before its end.
  prove is_joint(strip.start + first, joint, side) and is_joint(strip.end - last, joint, side)

  if first < strip.end - strip.start { min(first, last) } else { side }
}
