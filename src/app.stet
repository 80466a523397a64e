// The state of the interface. This module knows nothing about the screen.
import ./geometry { Rect }
import ./layout { Offset, Pattern, Piece }

pub data App { pattern: Pattern, pieces: List<Piece> }

pub fn App.new() -> App {
  offset = Offset { numerator: 1, denominator: 2 }
  pattern = Pattern { tile_width: 400, tile_depth: 400, offset }
  App { pattern, pieces: layout.lay_out(Rect.sized(0, 0, 2400, 1500), [], pattern) }
}
