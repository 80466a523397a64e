import ./samples { plain_setup }

// A corridor of four tiles. Piece 3 is at the door, and she kneels just outside with full hands.
fn at_corridor() -> Rehearsal {
  var rehearsal = Rehearsal.new(Job.new(plain_setup(500, 2000)))
  rehearsal.act(:fetch)
  rehearsal
}

fn Rehearsal.walk(edit self, direction: Direction, strides: Int) {
  for _ in 0..strides { @act(:step(direction)) }
}

fn Rehearsal.tile(edit self, index: Size) {
  @act(:spread(index))
  @act(:lay(index))
}

test "each action takes its time and uses what she carries" {
  var rehearsal = at_corridor()
  expect rehearsal.now == 60 and rehearsal.tiles_in_hand == 3
  expect rehearsal.act(:fetch) fails :hands_full

  rehearsal.walk(:up, 10)
  rehearsal.tile(1)
  expect rehearsal.now == 60 + 10 + 30 + 40 and rehearsal.covers[1] == :tile(140)
  expect rehearsal.tiles_in_hand == 2 and rehearsal.adhesive_in_hand == 2

  rehearsal.act(:fetch)
  expect rehearsal.now == 140 + 10 + 60 + 10 and rehearsal.tiles_in_hand == 3
  rehearsal.act(:leave)
  expect rehearsal.now == 230 and rehearsal.is_outside()
}

test "a tile bears her weight at its setting time, and not a second before" {
  var rehearsal = at_corridor()
  rehearsal.tile(3)
  rehearsal.now += 3599
  expect rehearsal.act(:step(:up)) fails :in_the_way(3)
  rehearsal.act(:wait_until_set)
  expect rehearsal.now == 130 + 3600
  rehearsal.act(:step(:up))
  expect rehearsal.act(:wait_until_set) fails :nothing_setting
}

test "adhesive takes a tile until its open time, and then has to be scraped up" {
  var rehearsal = at_corridor()
  rehearsal.act(:spread(3))
  rehearsal.now += 560
  var just_in_time = copy rehearsal
  just_in_time.act(:lay(3))

  rehearsal.now += 1
  expect rehearsal.act(:lay(3)) fails :would_dry
  rehearsal.act(:wait)
  expect rehearsal.act(:lay(3)) fails :wrong_condition(:dried)
  expect rehearsal.act(:step(:up)) fails :in_the_way(3)

  rehearsal.act(:scrape(3))
  rehearsal.tile(3)
  expect rehearsal.act(:scrape(3)) fails :wrong_condition(:fresh)
  expect rehearsal.tiles_in_hand == 2 and rehearsal.adhesive_in_hand == 1
}

test "she can't spread out of reach, under herself, under the supplies or from an empty bucket" {
  var rehearsal = Rehearsal.new(Job.new(plain_setup(500, 2000)))
  expect rehearsal.act(:spread(3)) fails :no_adhesive
  rehearsal.act(:fetch)
  expect rehearsal.act(:spread(2)) fails :out_of_reach
  expect rehearsal.act(:lay(3)) fails :wrong_condition(:bare)

  rehearsal.walk(:up, 1)
  expect rehearsal.act(:spread(3)) fails :kneeling_on_it
  rehearsal.act(:bring_supplies)
  rehearsal.walk(:down, 1)
  expect rehearsal.act(:spread(3)) fails :under_supplies
}

test "behind a fresh tile, she can't fetch or leave until it has set" {
  var rehearsal = at_corridor()
  rehearsal.walk(:up, 10)
  rehearsal.tile(3)
  expect rehearsal.act(:fetch) fails :supplies_cut_off
  expect rehearsal.act(:bring_supplies) fails :supplies_cut_off
  expect rehearsal.act(:leave) fails :exit_cut_off
  expect rehearsal.act(:step(:right)) fails :no_room

  rehearsal.act(:wait_until_set)
  rehearsal.act(:leave)
  expect rehearsal.act(:leave) fails :already_outside
}
