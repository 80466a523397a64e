import ./samples { plain_setup }

// Nine tiles, numbered row by row. She kneels on the middle one, with full hands.
fn in_the_middle() -> Play {
  var play = Play.new(Job.new(plain_setup(1500, 1500)))
  play.request(:fetch)
  for _ in 0..10 { play.request(:step(:up)) }
  for _ in 0..4 { play.request(:step(:right)) }
  play
}

test "she aims at the floor furthest from the door, and stays on it until it's tiled" {
  var play = in_the_middle()
  expect play.aim == 2 and play.in_reach.size == 8 and play.next_task() == :spread(2)
  play.work()
  expect play.next_task() == :lay(2)
  play.work()
  expect play.aim == 1 and play.in_reach.size == 7
}

test "she can aim in each direction, and at every piece in turn" {
  var play = in_the_middle()
  for (direction, expected) in [
    (Direction.down, 5),
    (:left, 3),
    (:left, 3),
    (:up, 0),
    (:right, 1),
  ] {
    play.aim_toward(direction)
    expect play.aim == expected
  }

  var seen = Set<Size?>()
  for _ in 0..8 {
    play.aim_at_next()
    seen.add(play.aim)
  }

  expect seen.size == 8 and play.aim == 1
}

test "after a move she aims at adhesive first, and scrapes it once it has dried" {
  var play = in_the_middle()
  play.aim_toward(:left)
  play.work()
  play.request(:step(:down))
  expect play.next_task() == :lay(1)
  for _ in 0..3 { play.request(:wait) }
  expect play.next_task() == :scrape(1)
}

test "a warning holds everything up until it's answered" {
  var play = in_the_middle()
  play.request(:spread(6))
  expect play.risk?.warnings == [:exit, :supplies]

  before = copy play.journal
  warned = copy play
  play.request(:wait)
  play.work()
  play.scrape()
  play.undo()
  play.aim_at_next()
  play.aim_toward(:left)
  expect play == warned

  var declined = copy play
  declined.decline_risk()
  expect declined.risk is none and declined.journal == before

  play.accept_risk()
  expect play.risk is none and play.journal.rehearsal.condition(6) is :wet
}

test "a refusal is explained until the next action" {
  var play = in_the_middle()
  play.request(:lay(2))
  expect play.notice == "There's no adhesive there."
  play.request(:spread(1))
  play.request(:lay(1))
  expect play.notice == ""
  play.request(:wait)
  play.request(:step(:up))
  expect play.notice == "That tile can't be walked on for another 55m."
}
