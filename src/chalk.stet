// The lines that she chalks on the floor before she starts.
import ./job { Job }
import ./layout { Piece }

// The edge is measured from the far wall, and the joint from the left one.
pub data Row { number: Int, near_edge: Int, first_joint: Int? }

// Each row that has a piece, from the far wall to the near one.
pub fn rows(job: Job) -> List<Row> {
  job.pieces.chunks_by(piece => piece.row).map(pieces => Row {
    number: pieces[0].row,
    near_edge: min(job.setup.pattern.near_edge(pieces[0].row), job.setup.room.depth),
    first_joint: first_joint(pieces),
  })
}

// Whether another of the row's pieces starts where this one ends, and they share some of that edge.
spec fn meets_next(piece: Piece, row: [Piece]) -> Bool {
  any next in row {
    next.bounds.left == piece.bounds.right and piece.adjoins(next)
  }
}

// The leftmost place where two of a row's pieces meet. They can only meet side by side.
fn first_joint(row: [Piece]) -> Int? {
  claim if result is some(x) {
    any piece in row { piece.bounds.right == x and meets_next(piece, row) }
  }

  claim every piece in row {
    if meets_next(piece, row) { result is some(x) and x <= piece.bounds.right }
  }

  var first: Int? = none
  for piece in row {
    edge = piece.bounds.right
    if first is some(joint) and joint <= edge { continue }
    if row.any(next => next.bounds.left == edge and piece.adjoins(next)) { first = edge }
  }

  first
}
