# Notes

## Open questions about the spec
- **Would she "fit" in an alcove of 400 to 499 mm that doesn't line up with her strides?** No, as
  everywhere else in the program. So floor at its far end is refused as out of reach, with no word
  about gaps.

## Rules that must always hold
1. Whole and cut tiles cover my floor exactly, with no gap and no overlap.
2. I never kneel or walk on adhesive, or on a tile before my stated setting time has passed.
3. I'm warned before the action that would cut off the exit, and nothing happens until I answer.
4. I'm warned in the same way before I isolate bare floor, my supplies or the bathroom.
5. Every action takes time, and a tile only goes down within my reach, on adhesive that's still wet.
6. I get a plan only when the floor is finished and I'm outside. It numbers each piece once, in the
   order that I laid them, and lists every cut.
7. I never tile floor that walls and fixtures seal off from every doorway.
8. Enter never loses a rehearsal that I've done anything in, and `q` never loses an unfinished one,
   unless I say yes.
9. The bathroom opens again just when the plan says, and no sooner.
10. No first tile that I could type gives a wider narrowest cut than `best` does.
11. Whatever the first tile, the pieces cover my floor exactly, and meet where SETTING OUT says.
12. After Ctrl-T, my clock and plan are just what I'd have got by doing the same things with those
    times from the start.
13. Ctrl-T never loses or reorders a tile that I've laid.
14. Retiming twice gives the same clock and plan as the second retime alone.
15. No fixture is left out of a picture for being thin.

## Other rules
- The room is a rectangle, less any rectangular fixtures. Tiles stop at the wall line in a doorway.
- A tile's size includes one joint, and so does each size in the list of cut pieces.
- The bathroom is an optional second door, with a warning of its own.
- Rows run parallel to the door's wall. Row 1 starts with the first tile in the far left corner, as
  if there were no fixtures, and is as deep as that tile. Each row after it is shifted right by the
  offset. An offcut is never used for another piece.
- The first tile is `whole`, `best`, or a size with each side from 1 mm up to the tile's.
- The form and the plan give the first tile's size before any wall cuts it short.
- A strip is a straight run across a piece, from edge to edge, parallel to a wall. The narrowest cut
  is the shortest strip on any cut piece, so a notched piece's thin leg counts.
- `best` takes the shortest left-to-right strip and the shortest far-to-near one, on any piece. It
  leaves out strips with a wall or a fixture at both ends, and takes the tile's side if none is left.
  It makes the shorter of the two as long as it can, and then the longer. Among ties it takes the
  deepest first tile, and then the widest. It adds about a second to a key at most, even in the
  largest room with ten fixtures.
- The form gives the first tile, and names the narrowest piece, or else a piece that's out of reach.
  A piece is named by the far left corner of the rectangle around it, even if that's notched away.
  Among several, it's the one whose corner is nearest the far wall, and then the leftmost.
- The form's picture marks that piece, however thin, and shows a job with floor out of reach too.
  After any other mistake the last picture stays up, with no mark. All of the form fits at 80 x 24.
- SETTING OUT has a line for each row that has a piece, and a row that's hidden keeps its number. A
  row's near edge is its chalk line, or the near wall, even where a fixture stands on it. Its first
  joint is the leftmost place where two of its pieces share an edge, and a corner isn't enough.
- She takes up 400 x 400 mm. A gap is measured parallel to a wall, even between two corners. One of
  500 mm always lets her through, and one of 400 mm or more does if it lines up with her 100 mm
  strides. She can kneel in either doorway.
- A refusal for no way in, or none to the bathroom, says that 500 mm, measured parallel to a wall, is
  enough. So does one for floor that's out of reach, but only if she could work on the piece that it
  names from somewhere that she'd fit and can't get to.
- Reach is measured in a straight line from the edge of her body to the middle of a piece, or of its
  largest part if it's notched. She reaches as far as the form says, even around a door's frame.
- Fixtures block the line from the middle of her body to the piece. It may graze fixtures on one
  side, but not on both, so it never passes between two that touch.
- If that line would go through a wall, at either door, she leans around the door's post on that
  side. It's then the line from the post that fixtures mustn't block. Her hand can't pass between a
  wall and a fixture that touches it, even at the post.
- There's a wall between two doorways in one wall, so she never reaches in by the other door.
- A stride takes a second, and scraping takes 90. The other times are on the form. A piece is cut
  while its adhesive is drying, and a tile's setting time starts once it's down.
- The supplies never run out and don't block her way, but she can't spread under them.
- Each loss is warned about once, when it happens. The exit is warned about again for every spread
  or tile while it's cut off. A warning is about the floor just after the action: it doesn't count
  on tiles setting later, and doesn't look further ahead.
- She may ignore any warning with `y`. That doesn't spoil a rehearsal, and nor does waiting for
  tiles to set. The plan records both. It names the piece that each warning was about, and says if
  she then scraped its adhesive up.
- The bathroom is warned about once each time that it's cut off, however long later tiles keep it
  shut. Directly under each such line, the plan says when it opens again. That's the first second
  after that action with a way from the door to the bathroom, given all that she did afterwards. It
  may fall during an action, or after she's out.
- For that time, adhesive blocks the way from the start of its spreading to the end of its scraping.
  At the very second when a spread starts, the way is still open.
- If the plan cuts the bathroom off again, a line directly under the opening gives the start of the
  next spread that it says does so. If that's the same second, it says "at once, unless you pause here".
- The map scrolls to show both her and her aim. Small tiles are drawn twice as large, unless her
  reach would then run off the screen.
- Undo takes back one action, or a whole run of strides.
- Once there's a rehearsal, Ctrl-T on the form gives it the form's six times, and goes back to it or
  its plan. She keeps her place, load and aim. The other fields are ignored, and stay as typed.
- After Ctrl-T, a wait with `z` is still five minutes. One with `Z` lasts until the tiles have set by
  the new times. Undo keeps the new times.
- A `Z` with nothing to wait for under the new times is idle until later times give it something. It
  takes no time and isn't in the plan. Undo passes over it, so strides on both sides of it are one
  run, and it goes for good with any action before it. A `Z` that was refused never counts.
- Ctrl-T is refused, with the reason, if any field has a mistake, if the rehearsal's own floor can't
  be finished with those times, or if she couldn't have done one of her actions. It never adds a wait.
- After Ctrl-T, the plan has just the warnings that the new times give. She isn't asked about a loss
  that she has said yes to for that same action, under any times, unless it's now more pieces of
  floor. `n` or Esc at any other goes back to the form, and forgets each yes since that Ctrl-T.
- The form refuses a job that can't be finished, such as one with floor that she could never reach.
  It needn't say that a job can only be finished by ignoring a warning.
- Enter on a form with no mistake asks first if she has done anything that she hasn't undone, and
  says that Ctrl-T on the form keeps the rehearsal. `q` asks too, unless the rehearsal is finished.
  Only `y` goes ahead, and `n` or Esc goes back. Until then, no key changes the form or the rehearsal.
- On quitting, the plan is that of the latest finished rehearsal. If there's none, `--save` leaves
  its file alone. Nothing else is kept between runs.
- Every fixture shows as `/` along its length, at least one character thick, on the form, on the map
  and in the plan. A thin one that's against a wall is drawn just inside it. The walls, the figure,
  the supplies, ◆ and the labels may cover it.
- A piece that's thinner than one character, or that a thin fixture is drawn over, may not show on
  the map, except while she aims at it.
- The plan's picture leaves out a number that doesn't fit on its piece. The list has them all.
