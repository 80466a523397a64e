// Rooms for the tests of several modules.
import ./job { Adhesive, Setup, Tiler }
import ./layout { Offset, Pattern }
import ./room { Door, Room, Span }

// A room of 500 mm tiles in straight rows, with its door and the supplies at the near left corner.
// Its pieces are numbered from 0, row by row from the far left.
pub fn plain_setup(width: Span, depth: Span) -> Setup {
  Setup {
    room: Room { width, depth, exit: Door { wall: :near, start: 0, width: 500 } },
    pattern: Pattern {
      tile_width: 500,
      tile_depth: 500,
      offset: Offset { numerator: 0, denominator: 1 },
    },
    adhesive: Adhesive { open_time: 600, setting_time: 3600 },
    tiler: Tiler { reach: 500, load: 3, spreading: 30, laying: 40, cutting: 100, loading: 60 },
    supplies: :outside,
  }
}

// Keys that enter an 800 x 500 cupboard on the form, and tile its five pieces from the doorway.
pub const cupboard_keys =
  "\x15800x500\t\x15800 at 0\t\x15\t\x15\t\t\t\t\t\t\t\x15outside\rf          "
