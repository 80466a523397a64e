// The terms that the claims about `best` use.
part of best

// There's a joint at `joint`, and at every `side` from there.
spec fn is_joint(x: Int, joint: Int, side: TileSide) -> Bool { (x - joint).floor_mod(side) == 0 }

// Whether each joint that crosses a strip is at least `length` from its ends, and from the next.
spec fn leaves(strip: Strip, joint: Int, side: TileSide, length: Int) -> Bool {
  length <= side and every x in strip.start + 1..strip.end {
    if is_joint(x, joint, side) { strip.start + length <= x <= strip.end - length }
  }
}

spec fn all_leave(floor: [Strip], joint: Int, side: TileSide, length: Int) -> Bool {
  length <= side and every strip in floor { leaves(strip, joint, side, length) }
}

// A row's near edge, if the first tile is this deep.
spec fn edge_of(row: Int, depth: Int, whole: Pattern) -> Int {
  depth + (row - 1) * whole.tile_depth
}

spec fn row_leaves(band: Band, whole: Pattern, width: Int, row: Int, length: Int) -> Bool {
  share = ((row - 1) * whole.offset.numerator).floor_mod(whole.offset.denominator)
  shift = share * whole.tile_width / whole.offset.denominator
  all_leave(band.strips, width + shift, whole.tile_width, length)
}

// The same, for each row that lies on the band.
spec fn rows_leave(band: Band, whole: Pattern, width: Int, depth: Int, length: Int) -> Bool {
  every row: Int {
    if band.top < edge_of(row, depth, whole) and edge_of(row - 1, depth, whole) < band.bottom {
      row_leaves(band, whole, width, row, length)
    }
  }
}

// Whether a first tile of this size would leave this much on each side of every joint.
spec fn allows(
  bands: [Band],
  along: [Strip],
  whole: Pattern,
  width: Int,
  depth: Int,
  length: Int,
) -> Bool {
  length <= whole.tile_width
    and all_leave(along, depth, whole.tile_depth, length)
    and every band in bands { rows_leave(band, whole, width, depth, length) }
}

spec fn allows_at_most(
  bands: [Band],
  along: [Strip],
  whole: Pattern,
  width: Int,
  depth: Int,
  most: Int,
) -> Bool {
  every length: Int {
    if allows(bands, along, whole, width, depth, length) { length <= most }
  }
}

// Whether a merit names a first tile that she could type, which allows its shorter length.
spec fn is_attained(
  bands: [Band],
  along: [Strip],
  whole: Pattern,
  merit: (Int, Int, Int, Int),
) -> Bool {
  (shorter, _, depth, width) = merit
  1 <= width <= whole.tile_width and 1 <= depth <= whole.tile_depth and every length: Int {
    if length <= shorter { allows(bands, along, whole, width, depth, length) }
  }
}

spec fn is_shortest(found: Int, floor: [Strip], joint: Int, side: TileSide) -> Bool {
  found >= 1 and every length: Int { (length <= found) == all_leave(floor, joint, side, length) }
}

spec fn is_by_joint(lengths: [Int], floor: [Strip], side: TileSide) -> Bool {
  every joint, found in lengths { is_shortest(found, floor, joint, side) }
}

spec fn is_by_width(lengths: [Int], bands: [Band], whole: Pattern, depth: Int) -> Bool {
  lengths.size == whole.tile_width and every at, found in lengths {
    found >= 1 and every length: Int {
      (length <= found)
        == (length <= whole.tile_width
          and every band in bands { rows_leave(band, whole, at + 1, depth, length) })
    }
  }
}
