# Notes

## Rules that must always hold
1. Whatever the first tile, whole and cut tiles cover my floor exactly, with no gap and no overlap,
   and they meet where SETTING OUT says.
2. I never kneel or walk on adhesive, or on a tile before my stated setting time has passed.
3. I'm warned before an action that would cut off the exit, bare floor, my supplies or the bathroom,
   and nothing happens until I answer.
4. Every action takes time, and a tile only goes down within my reach, on adhesive that's still wet.
5. I get a plan only when the floor is finished and I'm outside. It numbers each piece once, in the
   order that I laid them, and lists every cut.
6. I never tile floor that walls and fixtures seal off from every doorway.
7. Enter never loses a rehearsal that I've done anything in, and `q` never loses an unfinished one,
   unless I say yes.
8. The bathroom opens again just when the plan says, and no sooner.
9. No first tile that I could type gives a wider narrowest cut than `best` does.
10. However often I use Ctrl-T, no tile is lost or reordered, and my clock and plan are just what I'd
    have got by doing the same things with the latest times from the start.
11. No fixture is left out of a picture for being thin.

## Other rules
These are the ones that neither SPEC.md nor README.md gives.

### The floor
- The room is a rectangle, less any rectangular fixtures. Tiles stop at the wall line in a doorway.
- A tile's size includes one joint, and so does each size in the list of cut pieces. An offcut is
  never used for another piece.
- Rows run parallel to the door's wall. Row 1 is as deep as the first tile, and each row after it is
  shifted right by the offset.
- Each side of the first tile is from 1 mm up to the tile's. The form and the plan give its size
  before any wall cuts it short.
- A strip is a straight run across a piece, from edge to edge, parallel to a wall. The narrowest cut
  is the shortest strip on any cut piece, so a notched piece's thin leg counts.
- `best` takes the shortest left-to-right strip and the shortest far-to-near one, on any piece. It
  leaves out strips with a wall or a fixture at both ends, and takes the tile's side if none is left.
  It makes the shorter of the two as long as it can, and then the longer. Among ties it takes the
  deepest first tile, and then the widest. It adds about a second to a key at most, even in the
  largest room with ten fixtures.

### The form
- A piece is named by the far left corner of the rectangle around it, even if that's notched away.
  If several are the narrowest, or are out of reach, the form names the one whose corner is nearest
  the far wall, and then the leftmost.
- The picture marks that piece, however thin, and shows a job with floor out of reach too. After any
  other mistake the last picture stays up, with no mark. All of the form fits at 80 x 24.
- If one piece is out of reach and another's adhesive would dry before it was laid, the form gives the
  flaw of the earlier piece, going row by row. If that piece has both, it gives the reach.
- A refusal for no way in, or none to the bathroom, says what gap is enough. So does one for floor
  that's out of reach, but only if she could work on the piece that it names from somewhere that
  she'd fit and can't get to.

### Moving and reaching
- She fits only in places on her 100 mm strides, and can kneel in either doorway. So she gets into a
  gap or an alcove of 400 to 499 mm only if it lines up with those strides.
- Reach is measured in a straight line from the edge of her body to the middle of a piece, or of its
  largest part if it's notched.
- Fixtures block the line from the middle of her body to the piece. It may graze fixtures on one
  side, but not on both, so it never passes between two that touch.
- If that line would go through a wall, at either door, she leans around the door's post on that
  side, and reaches just as far. It's then the line from the post that fixtures mustn't block. Her
  hand can't pass between a wall and a fixture that touches it, even at the post. There's a wall
  between two doorways in one wall, so she never reaches in by the other door.

### Actions and warnings
- A stride takes a second, and scraping takes 90. The other times are on the form. A piece is cut
  while its adhesive is drying, and a tile's setting time starts once it's down.
- The supplies never run out and don't block her way, but she can't spread under them.
- Each loss is warned about once when it happens, however long later tiles keep it so. But the exit
  is warned about again for every spread or tile while it's cut off.
- A warning is about the floor just after the action. It doesn't count on tiles setting later, and
  doesn't look further ahead. So a closing of the bathroom that's over before its spread ends has no
  warning, and no line in the plan.
- Undo takes back one action, or a whole run of strides. It passes over a `Z` that has nothing to
  wait for, so strides on both sides of one are a single run.
- The question that Enter asks says that Ctrl-T on the form keeps the rehearsal. Neither Enter nor
  `q` asks if she has undone everything. Only `y` goes ahead, and `n` or Esc goes back. Until then,
  no key changes the form or the rehearsal.

### Retiming
- Ctrl-T goes back to the rehearsal or its plan. She keeps her place, load and aim, undo keeps the
  new times, and the form's other fields stay as typed.
- It's also refused if the rehearsal's own floor can't be finished with those times. It never adds a
  wait, and a `Z` that was refused never counts.
- Afterwards, the plan has just the warnings that the new times give. She isn't asked about a loss
  that she has said yes to for that same action, under any times, unless it's now more pieces of
  floor. `n` or Esc at any other goes back to the form, and forgets each yes since that Ctrl-T.

### The plan
- She may ignore any warning with `y`. That doesn't spoil a rehearsal, and nor does waiting for
  tiles to set. The plan records both. It names the piece that each warning was about, and says if
  she then scraped its adhesive up.
- SETTING OUT has a line for each row that has a piece, and a row that's hidden keeps its number. A
  row's near edge is its chalk line, or the near wall, even where a fixture stands on it. Its first
  joint is the leftmost place where two of its pieces share an edge, and a corner isn't enough.
- Directly under each line that cuts off the bathroom, the plan says when it opens again. That's the
  first second after that action with a way from the door to the bathroom, given all that she did
  afterwards. It may fall during an action, or after she's out. Adhesive blocks the way from the
  start of its spreading to the end of its scraping, though at the very second when a spread starts,
  the way is still open.
- If the plan cuts the bathroom off again, a line directly under the opening gives the start of the
  next spread that it says does so. If that's the same second, it says "at once, unless you pause here".
- On quitting, the plan is that of the latest finished rehearsal. If there's none, `--save` leaves
  its file alone. Nothing else is kept between runs.

### The pictures
- The map scrolls to show both her and her aim. Small tiles are drawn twice as large, unless her
  reach would then run off the screen.
- Every fixture shows as `/` along its length, at least one character thick, on the form, on the map
  and in the plan. A thin one that's against a wall is drawn just inside it. The walls, the figure,
  the supplies, ◆ and the labels may cover it.
- A piece that's thinner than one character, or that a thin fixture is drawn over, may not show on
  the map, except while she aims at it.
- The plan's picture leaves out a number that doesn't fit on its piece. The list has them all.
