// Straight runs across a shape, from edge to edge and parallel to a wall.
import ./geometry { Rect }

// Where a strip starts and ends, measured along it.
pub data Strip { start: Int, end: Int }

// Every line across the shape from `top` to just before `bottom` has these same strips.
pub data Band { top: Int, bottom: Int, strips: List<Strip> }

// The left-to-right strips of what's left of an area around some holes.
pub fn across(area: Rect, holes: [Rect]) -> List<Band> {
  var edges = holes.flat_map(hole => [hole.top, hole.bottom]) + [area.top, area.bottom]
  edges.retain(y => area.top <= y <= area.bottom)
  edges.sort()
  edges.dedup()

  // No hole starts or ends inside a band, so each of its parts runs from one edge to another.
  List.filled_by(edges.size - 1, at => {
    (top, bottom) = (edges[at], edges[at + 1])
    parts = Rect { ..area, top, bottom }.without_all(holes)
    Band { top, bottom, strips: parts.map(part => Strip { start: part.left, end: part.right }) }
  })
}

// The far-to-near strips of the same.
pub fn along(area: Rect, holes: [Rect]) -> List<Strip> {
  across(transposed(area), holes.map(transposed)).flat_map(band => band.strips)
}

fn transposed(rect: Rect) -> Rect {
  Rect { left: rect.top, top: rect.left, right: rect.bottom, bottom: rect.right }
}

// The length of the shortest strip in either direction, unless the holes leave nothing.
pub fn shortest(area: Rect, holes: [Rect]) -> Int? {
  all = across(area, holes).flat_map(band => band.strips) + along(area, holes)
  all.map(strip => strip.end - strip.start).min()
}
