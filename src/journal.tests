import ./job { Adhesive, Flaw, Seconds, Setup }
import ./room { Door }
import ./samples { plain_setup }
import ./walking { Direction }

fn Journal.does_unwarned(edit self, action: Action) { expect @request(action) is none }

fn Journal.insists(edit self, action: Action) {
  @insist(@request(action) else panic("there was no warning"))
}

fn Journal.walk(edit self, direction: Direction, strides: Int) {
  for _ in 0..strides { @does_unwarned(:step(direction)) }
}

fn Journal.warnings_for(edit self, action: Action) -> List<Warning> {
  risk = @request(action) else panic("there was no warning")
  risk.warnings
}

// A corridor of four tiles, with piece 3 at the door. She kneels on piece 2 with full hands.
fn in_corridor(bathroom: Door? = none) -> Journal {
  var setup = plain_setup(500, 2000)
  setup.room.bathroom = bathroom
  var journal = Journal.new(Job.new(setup))
  journal.does_unwarned(:fetch)
  journal.walk(:up, 10)
  journal
}

test "spreading between her and the door is warned about, and not done" {
  var journal = in_corridor()
  expect journal.warnings_for(:spread(3)) == [:exit, :supplies]
  expect journal.rehearsal.covers[3] == :bare and journal.rehearsal.now == 70
}

test "if she insists, she's warned again before the tile makes it final" {
  var journal = in_corridor()
  journal.insists(:spread(3))
  expect not journal.access.has_exit and journal.rehearsal.covers[3] == :adhesive(100)
  expect journal.warnings_for(:lay(3)) == [:exit]

  journal.does_unwarned(:step(:left))
  journal.does_unwarned(:scrape(3))
  expect journal.access.has_exit
}

test "bare floor is isolated only if she couldn't reach over to it" {
  var journal = in_corridor()
  expect journal.warnings_for(:spread(1)) == [:floor(1)]

  var setup = plain_setup(500, 2000)
  setup.tiler.reach = 750
  var long_armed = Journal.new(Job.new(setup))
  long_armed.does_unwarned(:fetch)
  long_armed.walk(:up, 10)
  long_armed.does_unwarned(:spread(1))
}

test "the supplies can be cut off while the exit isn't" {
  var journal = in_corridor()
  journal.walk(:up, 10)
  journal.does_unwarned(:bring_supplies)
  journal.walk(:down, 10)
  expect journal.warnings_for(:spread(1)) == [:floor(1), :supplies]
}

test "the bathroom is warned about once, and opens again when the tile has set" {
  var journal = in_corridor(Door { wall: :far, start: 0, width: 500 })
  journal.walk(:up, 5)
  risk = journal.request(:spread(0)) else panic("there was no warning")
  expect risk.warnings == [:bathroom]

  journal.insist(risk)
  journal.does_unwarned(:lay(0))
  expect not journal.access.has_bathroom
  journal.does_unwarned(:wait_until_set)
  expect journal.access.has_bathroom
}

test "undo takes back a whole walk at once" {
  var journal = in_corridor()
  expect journal.undo() and journal.rehearsal.is_outside() and journal.rehearsal.now == 60
  expect journal.undo() and journal.rehearsal.now == 0
  expect not journal.undo()
}

test "undo restores each earlier state, on both sides of a checkpoint" {
  var journal = in_corridor(), states = List<Journal>()
  journal.walk(:up, 5)
  journal.does_unwarned(:spread(0))
  for round in 0..2 {
    for _ in 0..70 {
      states.push(journal)
      journal.does_unwarned(:wait)
    }

    for _ in 0..50 + round * 40 { expect journal.undo() and journal == states.pop() }
  }
}

test "undo takes back a walk that was the first thing she did" {
  start = Journal.new(Job.new(plain_setup(500, 2000)))
  var journal = copy start
  for _ in 0..3 {
    journal.walk(:up, 8)
    journal.walk(:down, 7)
  }

  expect journal.undo() and journal == start
}

test "undo takes back what she insisted on, and she's warned of it again" {
  var journal = in_corridor()
  before = copy journal
  journal.insists(:spread(3))
  expect journal.undo() and journal == before
  expect journal.warnings_for(:spread(3)) == [:exit, :supplies]
}

fn Journal.job_with(self, setting_time: Seconds, open_time: Seconds = 600) -> Job {
  job = @rehearsal.job
  job.with_times_of(Setup { ..job.setup, adhesive: Adhesive { setting_time, open_time } })
}

fn Journal.with_adhesive(self, setting_time: Seconds, open_time: Seconds = 600) -> Journal {
  @retimed(@job_with(setting_time, open_time)).0
}

fn Journal.questions_at(self, setting_time: Seconds) -> List<Question> {
  @retimed(@job_with(setting_time)).1
}

test "a wait until the tiles have set follows the new times, or is idle" {
  var journal = in_corridor()
  journal.walk(:up, 5)
  for action in [Action.spread(0), :lay(0), :wait, :wait_until_set] {
    journal.does_unwarned(action)
  }

  expect journal.with_adhesive(3600) == journal

  (setting_time, ended) = each((7200, 7345), (301, 446), (300, 445), (1, 445))
  retimed = journal.with_adhesive(setting_time)
  expect retimed.rehearsal.now == ended
  expect retimed.entries.last()?.is_idle == (setting_time <= 300)
  expect retimed.with_adhesive(3600) == journal
}

test "undo passes over an idle wait, which stays until something before it is undone" {
  var journal = in_corridor()
  journal.walk(:up, 5)
  for action in [Action.spread(0), :lay(0), :wait] { journal.does_unwarned(action) }
  (before, after) = (each(0, 1, 32), each(1, 32))
  for at in 0..before {
    journal.does_unwarned(:step(if at % 2 == 0 { :down } else { :up }))
  }

  journal.does_unwarned(:wait_until_set)
  for at in 0..after {
    journal.does_unwarned(:step(if at % 2 == 0 { :down } else { :up }))
  }

  // Strides on both sides of it are one walk.
  var retimed = journal.with_adhesive(60)
  expect retimed.undo() and retimed.rehearsal.now == 445
  expect retimed.with_adhesive(3600).rehearsal.now == if before == 0 { 3745 } else { 445 }
  expect retimed.undo() and retimed.with_adhesive(3600).rehearsal.now == 145
}

test "undo keeps the new times, on both sides of a checkpoint" {
  var journal = in_corridor()
  journal.walk(:up, 5)
  for action in [Action.spread(0), :lay(0), :wait_until_set] { journal.does_unwarned(action) }
  for _ in 0..70 { journal.does_unwarned(:wait) }

  var retimed = journal.with_adhesive(7200)
  for left in reverse 0..70 {
    expect retimed.undo() and retimed.rehearsal.now == 7345 + left * 300
  }
}

test "other times are refused if her adhesive would have dried" {
  var journal = in_corridor()
  journal.walk(:up, 5)
  for action in [Action.spread(0), :wait, :lay(0)] { journal.does_unwarned(action) }
  expect journal.with_adhesive(3600, 340).rehearsal.covers[0] == :tile(445)
  expect journal.with_adhesive(3600, 339) fails Obstacle { action: :lay(0), reason: :would_dry, .. }
  expect journal.with_adhesive(3600, 299) fails Obstacle { reason: :wrong_condition(:dried), .. }
  expect journal.with_adhesive(3600, 39) fails Flaw.dries_too_soon
}

test "other times are refused if she'd have crossed a tile before it had set" {
  var journal = in_corridor().with_adhesive(300)
  journal.insists(:spread(3))
  journal.walk(:down, 1)
  journal.insists(:lay(3))
  journal.does_unwarned(:wait)
  (action, reason) = each(
    (Action.step(:down), Refusal.in_the_way(3)),
    (:fetch, :supplies_cut_off),
    (:bring_supplies, :supplies_cut_off),
    (:leave, :exit_cut_off),
  )
  journal.does_unwarned(action)
  expect journal.with_adhesive(301) fails Obstacle(found)
    and found == Obstacle { action, laid: 1, reason }
}

// She tiles the far piece, which cuts off the bathroom, waits five minutes and spreads for the
// next.
fn past_the_bathroom() -> Journal {
  var journal = in_corridor(Door { wall: :far, start: 0, width: 500 })
  journal.walk(:up, 5)
  journal.insists(:spread(0))
  for action in [Action.lay(0), :wait] { journal.does_unwarned(action) }
  journal.walk(:down, 5)
  journal.does_unwarned(:spread(1))
  journal
}

test "other times bring their own warnings, and take away those that no longer apply" {
  journal = past_the_bathroom()
  quicker = journal.with_adhesive(60)
  expect quicker.entries.last()?.ignored == [:bathroom]
  expect quicker.with_adhesive(3600).entries.last()?.ignored == []
}

test "she's asked about a new warning once, however often the times change" {
  journal = past_the_bathroom()
  expect journal.questions_at(7200) == []
  expect journal.questions_at(60)
    == [Question { action: :spread(1), laid: 1, warnings: [:bathroom] }]
  expect journal.with_adhesive(60).with_adhesive(3600).questions_at(60) == []
}

test "she's asked only about the losses that are new" {
  var journal = in_corridor(Door { wall: :far, start: 0, width: 500 })
  journal.walk(:up, 5)
  journal.insists(:spread(0))
  for action in [Action.lay(0), :wait] { journal.does_unwarned(action) }
  journal.insists(:spread(2))
  expect journal.entries.last()?.ignored == [:exit, :floor(2), :supplies]
  expect journal.questions_at(60).map(question => question.warnings) == [[:bathroom]]
}

test "a yes to losing some floor covers as many pieces, and no more" {
  expect is_answered(:floor(each(1, 2)), [:exit, :floor(2)])
  expect not is_answered(each(Warning.floor(3), :supplies, :bathroom), [:exit, :floor(2)])
}
