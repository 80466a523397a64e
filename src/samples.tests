// Rooms, small numbers and a reader of the plan, for the tests of several modules.
import ./geometry { Rect }
import ./job { Adhesive, Setup, Tiler }
import ./layout { Offset, Pattern }
import ./room { Door, Room, Span, Wall }

// A test draws these, and then scales them up or chooses from a list with them.
pub type UpTo3 = Int where 0 <= it <= 3
pub type UpTo6 = Int where 0 <= it <= 6
pub type UpTo12 = Int where 0 <= it <= 12
pub type OneTo12 = Int where 1 <= it <= 12

// A room of 500 mm tiles in straight rows, with its door and the supplies at the near left corner.
// Its pieces are numbered from 0, row by row from the far left.
pub fn plain_setup(width: Span, depth: Span) -> Setup {
  Setup {
    room: Room { width, depth, exit: Door { wall: :near, start: 0, width: 500 } },
    pattern: Pattern {
      tile_width: 500,
      tile_depth: 500,
      offset: Offset { numerator: 0, denominator: 1 },
    },
    adhesive: Adhesive { open_time: 600, setting_time: 3600 },
    tiler: Tiler { reach: 500, load: 3, spreading: 30, laying: 40, cutting: 100, loading: 60 },
    supplies: :outside,
  }
}

// Keys that enter an 800 x 500 cupboard on the form, and tile its five pieces from the doorway.
pub const cupboard_keys =
  "\x15800x500\t\x15800 at 0\t\x15\t\x15\t\t\t\t\t\t\t\t\x15outside\rf          "

// The lines of a plan that are under this heading.
pub fn section_of(page: Str, heading: Str) -> List<Text> {
  (_, some(rest)) = page.cut_text("\n{heading}\n") else panic("there's no {heading}")
  rest.cut_text("\n\n").0.lines().map(line => copy line)
}

// A closet beside a door, made of thin fixtures. Its edges are often on a wall or a post, or a
// millimeter from one. It's described as if the door were in the far wall, from 600 to 1200.
pub data Closet {
  is_mirrored: Bool,
  from_post: UpTo3,
  from_wall: UpTo3,
  width: UpTo3,
  depth: UpTo3,
  has_corners: Bool,  // or else its sides only just touch each other
  missing_side: UpTo3?,
}

// A square room with that door in this wall. It's the bathroom's, unless the wall is the near one.
pub fn Closet.room(self, wall: Wall) -> Room {
  side = 1800
  right = 600 - [0, 1, 100, -50][@from_post]
  top = [0, 0, 1, 100][@from_wall]
  left = max(right - [600, 300, 2, 1][@width], 0)
  bottom = top + [300, 100, 2, 1][@depth]
  overlap = if @has_corners { 50 } else { 0 }
  var sides: List<Rect> = [
    Rect { left: right, top, right: right + 50, bottom },
    Rect { left: left - overlap, top: bottom, right: right + overlap, bottom: bottom + 50 },
    Rect { left: left - 50, top, right: left, bottom },
    Rect { left: left - overlap, top: top - 50, right: right + overlap, bottom: top },
  ]

  if @missing_side is some(index) { sides.remove(index) }
  fixtures = sides.map(rect => {
    (start, end) = if @is_mirrored {
      (side - rect.right, side - rect.left)
    } else {
      (rect.left, rect.right)
    }

    (near, far) = if wall is :far | :left {
      (rect.top, rect.bottom)
    } else {
      (side - rect.bottom, side - rect.top)
    }

    turned = if wall is :far | :near {
      Rect { left: start, top: near, right: end, bottom: far }
    } else {
      Rect { left: near, top: start, right: far, bottom: end }
    }

    turned.shared_with(Rect.sized(0, 0, side, side))
  })

  Room {
    width: side,
    depth: side,
    exit: Door { wall: :near, start: 600, width: 600 },
    bathroom: if wall is :near { none } else { Door { wall, start: 600, width: 600 } },
    fixtures: fixtures.filter(fixture => not fixture.is_empty()),
  }
}
