import ./room { Door }
import ./samples { plain_setup }
import ./walking { Direction }

fn Journal.does_unwarned(edit self, action: Action) { expect @request(action) is none }

fn Journal.insists(edit self, action: Action) {
  @insist(@request(action) else panic("there was no warning"))
}

fn Journal.walk(edit self, direction: Direction, strides: Int) {
  for _ in 0..strides { @does_unwarned(:step(direction)) }
}

fn Journal.warnings_for(edit self, action: Action) -> List<Warning> {
  risk = @request(action) else panic("there was no warning")
  risk.warnings
}

// A corridor of four tiles, with piece 3 at the door. She kneels on piece 2 with full hands.
fn in_corridor(bathroom: Door? = none) -> Journal {
  var setup = plain_setup(500, 2000)
  setup.room.bathroom = bathroom
  var journal = Journal.new(Job.new(setup))
  journal.does_unwarned(:fetch)
  journal.walk(:up, 10)
  journal
}

test "spreading between her and the door is warned about, and not done" {
  var journal = in_corridor()
  expect journal.warnings_for(:spread(3)) == [:exit, :supplies]
  expect journal.rehearsal.covers[3] == :bare and journal.rehearsal.now == 70
}

test "if she insists, she's warned again before the tile makes it final" {
  var journal = in_corridor()
  journal.insists(:spread(3))
  expect not journal.access.has_exit and journal.rehearsal.covers[3] == :adhesive(100)
  expect journal.warnings_for(:lay(3)) == [:exit]

  journal.does_unwarned(:step(:left))
  journal.does_unwarned(:scrape(3))
  expect journal.access.has_exit
}

test "bare floor is isolated only if she couldn't reach over to it" {
  var journal = in_corridor()
  expect journal.warnings_for(:spread(1)) == [:floor(1)]

  var setup = plain_setup(500, 2000)
  setup.tiler.reach = 750
  var long_armed = Journal.new(Job.new(setup))
  long_armed.does_unwarned(:fetch)
  long_armed.walk(:up, 10)
  long_armed.does_unwarned(:spread(1))
}

test "the supplies can be cut off while the exit isn't" {
  var journal = in_corridor()
  journal.walk(:up, 10)
  journal.does_unwarned(:bring_supplies)
  journal.walk(:down, 10)
  expect journal.warnings_for(:spread(1)) == [:floor(1), :supplies]
}

test "the bathroom is warned about once, and opens again when the tile has set" {
  var journal = in_corridor(Door { wall: :far, start: 0, width: 500 })
  journal.walk(:up, 5)
  risk = journal.request(:spread(0)) else panic("there was no warning")
  expect risk.warnings == [:bathroom]

  journal.insist(risk)
  journal.does_unwarned(:lay(0))
  expect not journal.access.has_bathroom
  journal.does_unwarned(:wait_until_set)
  expect journal.access.has_bathroom
}

test "undo takes back a whole walk at once" {
  var journal = in_corridor()
  expect journal.undo() and journal.rehearsal.is_outside() and journal.rehearsal.now == 60
  expect journal.undo() and journal.rehearsal.now == 0
  expect not journal.undo()
}

test "undo restores each earlier state, on both sides of a checkpoint" {
  var journal = in_corridor(), states = List<Journal>()
  journal.walk(:up, 5)
  journal.does_unwarned(:spread(0))
  for round in 0..2 {
    for _ in 0..70 {
      states.push(journal)
      journal.does_unwarned(:wait)
    }

    for _ in 0..50 + round * 40 { expect journal.undo() and journal == states.pop() }
  }
}

test "undo takes back a walk that was the first thing she did" {
  start = Journal.new(Job.new(plain_setup(500, 2000)))
  var journal = copy start
  for _ in 0..3 {
    journal.walk(:up, 8)
    journal.walk(:down, 7)
  }

  expect journal.undo() and journal == start
}

test "undo takes back what she insisted on, and she's warned of it again" {
  var journal = in_corridor()
  before = copy journal
  journal.insists(:spread(3))
  expect journal.undo() and journal == before
  expect journal.warnings_for(:spread(3)) == [:exit, :supplies]
}
