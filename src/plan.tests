import ./rehearsal { Action }
import ./samples { plain_setup }

fn Journal.does(edit self, actions: [Action]) {
  for action in actions {
    if @request(action) is some(risk) { @insist(risk) }
  }
}

// A whole tile, a notched one and two strips, which are all within reach of the doorway.
fn cupboard() -> Journal {
  var setup = plain_setup(1000, 620)
  setup.room.fixtures = [Rect.sized(900, 0, 100, 150)]
  setup.tiler.reach = 700
  Journal.new(Job.new(setup))
}

test "there's no plan until every tile is down and she's outside" {
  var journal = cupboard()
  journal.does([:fetch, :spread(0), :lay(0), :spread(1), :lay(1), :spread(2), :lay(2)])
  journal.does([:fetch, :spread(3)])
  expect write(journal) is none

  journal.does([:lay(3), :wait_until_set, :step(:up)])
  expect write(journal) is none
  journal.does([:leave])
  expect write(journal) is not none
}

test "the plan numbers the tiles as they were laid, and lists the cuts" {
  var journal = cupboard()
  journal.does([:fetch, :spread(0), :spread(1), :lay(1), :lay(0), :wait, :wait, :fetch])
  journal.does([:step(:left), :bring_supplies, :spread(2), :lay(2), :spread(3), :lay(3)])
  lines = (write(journal) else panic("there's no plan")).lines().map(line => copy line)
  expect lines[1..3] == [
    "A room of 1000 x 620 mm, in tiles of 500 x 500: 1 whole and 3 cut.",
    "You're out after 22m 43s. The last tile has set after 1h 22m 43s.",
  ]
  expect lines.last_items(16) == [
    "LAYING ORDER",
    " No.   Laid at  Row  Far left corner  Kneel at      Piece",
    "       Fetch tiles and adhesive.",
    "   1   0:04:20    1  500, 0           the exit      notched 500 x 500",
    "   2   0:05:00    1  0, 0             the exit      whole tile",
    "       Wait until 0:15:00.",
    "       Fetch tiles and adhesive.",
    "       Move the supplies to the exit.",
    "   3   0:19:53    2  0, 500           the exit      cut 500 x 120",
    "   4   0:22:43    2  500, 500         the exit      cut 500 x 120",
    "",
    "CUT PIECES",
    "Count  Size         Numbers",
    "    1  500 x 500    1",
    "       Cut out 100 x 150, at 400 from its left edge and 0 from its far edge.",
    "    2  500 x 120    3, 4",
  ]
  expect lines.any(line => line.words().list() == ["┃", "3", "│", "4", "┃"])
}

test "a tile that was undone isn't in the plan, and a warning that she ignored is" {
  var journal = Journal.new(Job.new(plain_setup(500, 1000)))
  journal.does([:fetch] + List.filled(5, Action.step(:up)) + [:spread(0), :lay(0)])
  expect journal.undo() and journal.undo()
  journal.does(List.filled(5, Action.step(:up)) + [:spread(1), :lay(1), :wait_until_set])
  journal.does(List.filled(5, Action.step(:down)) + [:spread(0), :lay(0), :leave])

  page = write(journal) else panic("there's no plan")
  expect page.contains(
    each(
      "Next, you cut off the exit, 1 piece of bare floor and your supplies.",
      "   1   0:02:20    2  0, 500           300, 200      whole tile\n       Wait until 1:02:20.",
      "   2   1:03:35    1  0, 0             300, 700      whole tile\n\nCUT PIECES\nNone.\n",
    )
  )
}
