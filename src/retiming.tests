import ./job { Adhesive, Flaw, Seconds, Setup }
import ./room { Door }

fn Journal.job_with(self, setting_time: Seconds, open_time: Seconds = 600) -> Job {
  job = @rehearsal.job
  job.with_times_of(Setup { ..job.setup, adhesive: Adhesive { setting_time, open_time } })
}

fn Journal.with_adhesive(self, setting_time: Seconds, open_time: Seconds = 600) -> Journal {
  @retimed(@job_with(setting_time, open_time)).0
}

fn Journal.questions_at(self, setting_time: Seconds) -> List<Question> {
  @retimed(@job_with(setting_time)).1
}

test "a wait until the tiles have set follows the new times, or is idle" {
  var journal = in_corridor()
  journal.walk(:up, 5)
  for action in [Action.spread(0), :lay(0), :wait, :wait_until_set] {
    journal.does_unwarned(action)
  }

  expect journal.with_adhesive(3600) == journal

  (setting_time, ended) = each((7200, 7345), (301, 446), (300, 445), (1, 445))
  retimed = journal.with_adhesive(setting_time)
  expect retimed.rehearsal.now == ended
  last = retimed.entries.last() else panic("she has done nothing")
  expect (last.action, last.idle_waits)
    == if setting_time <= 300 { (:wait, 1) } else { (:wait_until_set, 0) }
  expect retimed.with_adhesive(3600) == journal
}

test "undo passes over an idle wait, which stays until something before it is undone" {
  var journal = in_corridor()
  journal.walk(:up, 5)
  for action in [Action.spread(0), :lay(0), :wait] { journal.does_unwarned(action) }
  (before, after) = (each(0, 1, 32), each(1, 32))
  for at in 0..before {
    journal.does_unwarned(:step(if at % 2 == 0 { :down } else { :up }))
  }

  journal.does_unwarned(:wait_until_set)
  for at in 0..after {
    journal.does_unwarned(:step(if at % 2 == 0 { :down } else { :up }))
  }

  // Strides on both sides of it are one walk.
  var retimed = journal.with_adhesive(60)
  expect retimed.undo() and retimed.rehearsal.now == 445
  expect retimed.with_adhesive(3600).rehearsal.now == if before == 0 { 3745 } else { 445 }
  expect retimed.undo() and retimed.with_adhesive(3600).rehearsal.now == 145
}

test "undo keeps the new times, on both sides of a checkpoint" {
  var journal = in_corridor()
  journal.walk(:up, 5)
  for action in [Action.spread(0), :lay(0), :wait_until_set] { journal.does_unwarned(action) }
  for _ in 0..70 { journal.does_unwarned(:wait) }

  var retimed = journal.with_adhesive(7200)
  for left in reverse 0..70 {
    expect retimed.undo() and retimed.rehearsal.now == 7345 + left * 300
  }
}

test "other times are refused if her adhesive would have dried" {
  var journal = in_corridor()
  journal.walk(:up, 5)
  for action in [Action.spread(0), :wait, :lay(0)] { journal.does_unwarned(action) }
  expect journal.with_adhesive(3600, 340).rehearsal.covers[0] == :tile(445)
  expect journal.with_adhesive(3600, 339) fails Obstacle { action: :lay(0), reason: :would_dry, .. }
  expect journal.with_adhesive(3600, 299) fails Obstacle { reason: :wrong_condition(:dried), .. }
  expect journal.with_adhesive(3600, 39) fails Flaw.dries_too_soon
}

test "other times are refused if she'd have crossed a tile before it had set" {
  var journal = in_corridor().with_adhesive(300)
  journal.insists(:spread(3))
  journal.walk(:down, 1)
  journal.insists(:lay(3))
  journal.does_unwarned(:wait)
  (action, reason) = each(
    (Action.step(:down), Refusal.in_the_way(3)),
    (:fetch, :supplies_cut_off),
    (:bring_supplies, :supplies_cut_off),
    (:leave, :exit_cut_off),
  )
  journal.does_unwarned(action)
  expect journal.with_adhesive(301) fails Obstacle(found)
    and found == Obstacle { action, laid: 1, reason }
}

// She tiles the far piece, which cuts off the bathroom, waits five minutes and spreads for the
// next.
fn past_the_bathroom() -> Journal {
  var journal = in_corridor(Door { wall: :far, start: 0, width: 500 })
  journal.walk(:up, 5)
  journal.insists(:spread(0))
  for action in [Action.lay(0), :wait] { journal.does_unwarned(action) }
  journal.walk(:down, 5)
  journal.does_unwarned(:spread(1))
  journal
}

test "other times bring their own warnings, and take away those that no longer apply" {
  journal = past_the_bathroom()
  quicker = journal.with_adhesive(60)
  expect quicker.entries.last()?.warnings == [:bathroom]
  expect quicker.with_adhesive(3600).entries.last()?.warnings == []
}

test "she's asked about a new warning once, however often the times change" {
  journal = past_the_bathroom()
  expect journal.questions_at(7200) == []
  expect journal.questions_at(60)
    == [Question { action: :spread(1), laid: 1, warnings: [:bathroom] }]
  expect journal.with_adhesive(60).with_adhesive(3600).questions_at(60) == []
}

test "she's asked only about the losses that are new" {
  var journal = in_corridor(Door { wall: :far, start: 0, width: 500 })
  journal.walk(:up, 5)
  journal.insists(:spread(0))
  for action in [Action.lay(0), :wait] { journal.does_unwarned(action) }
  journal.insists(:spread(2))
  expect journal.entries.last()?.warnings == [:exit, :floor(2), :supplies]
  expect journal.questions_at(60).map(question => question.warnings) == [[:bathroom]]
}

test "a yes to losing some floor covers as many pieces, and no more" {
  expect is_accepted(:floor(each(1, 2)), [:exit, :floor(2)])
  expect not is_accepted(each(Warning.floor(3), :supplies, :bathroom), [:exit, :floor(2)])
}
