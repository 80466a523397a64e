import ./samples { plain_setup }

fn with_fixture(fixture: Rect) -> Setup {
  var setup = plain_setup(2000, 2000)
  setup.room.fixtures = [fixture]
  setup
}

test "a door has to fit its wall" {
  var setup = plain_setup(2000, 1000)
  setup.room.exit.start = 1501
  expect Job.new(setup) fails Flaw.exit_past_corner

  setup.room.exit.start = 1500
  setup.room.bathroom = Door { wall: :left, start: 501, width: 500 }
  expect Job.new(setup) fails Flaw.bathroom_past_corner

  setup.room.bathroom = Door { wall: :near, start: 1001, width: 500 }
  expect Job.new(setup) fails Flaw.doors_overlap

  setup.room.bathroom = Door { wall: :right, start: 500, width: 500 }
  expect Job.new(setup).pieces.size == 8
}

test "fixtures have to leave her a way to everything" {
  expect Job.new(with_fixture(Rect.sized(1900, 0, 101, 100))) fails Flaw.fixture_outside
  expect Job.new(with_fixture(Rect.sized(0, 1900, 200, 100))) fails Flaw.exit_blocked
  expect Job.new(with_fixture(Rect.sized(0, 0, 2000, 2000))) fails Flaw.exit_blocked

  var divided = with_fixture(Rect.sized(0, 600, 2000, 50))
  expect Job.new(divided) fails :floor_out_of_reach(_)
  divided.room.bathroom = Door { wall: :far, start: 0, width: 500 }
  expect Job.new(divided) fails Flaw.bathroom_blocked
}

test "floor behind a partition is out of reach, even if that's entered as two fixtures" {
  var setup = plain_setup(1200, 1500)
  setup.pattern.tile_width = 1200
  setup.pattern.tile_depth = 300
  setup.room.fixtures = [Rect.sized(0, 300, 600, 100), Rect.sized(600, 300, 600, 100)]
  expect Job.new(setup) fails :floor_out_of_reach(_)
}

test "of the pieces that are out of reach, the one nearest the far wall is named" {
  // The first piece in the list starts 100 from the far wall, and the second starts at it.
  var setup = with_fixture(Rect.sized(0, 600, 2000, 50))
  setup.room.fixtures.push(Rect.sized(0, 0, 500, 100))
  expect Job.new(setup) fails :floor_out_of_reach(Unreached { index: 1, .. })
}

test "a speck of floor is out of reach if the fixtures around it meet at their corners" {
  var setup = plain_setup(2000, 2000)
  setup.room.fixtures = [
    Rect.sized(600, 700, 100, 1),
    Rect.sized(700, 600, 1, 100),
    Rect.sized(701, 700, 100, 1),
    Rect.sized(700, 701, 1, 100),
  ]
  expect Job.new(setup) fails :floor_out_of_reach(_)
}

test "she has to be able to reach the middle of a tile without kneeling on it" {
  var setup = plain_setup(2000, 2000)
  setup.tiler.reach = 249
  expect Job.new(setup) fails :floor_out_of_reach(_)
  setup.tiler.reach = 250
  expect Job.new(setup).pieces.size == 16
}

test "cutting counts against the open time only if something has to be cut" {
  var setup = plain_setup(1000, 1000)
  setup.adhesive.open_time = 139
  expect Job.new(setup).pieces.size == 4
  setup.room.width = 1100
  expect Job.new(setup) fails Flaw.dries_too_soon
}

// Thin fixtures all around this floor, except where it has a wall.
fn sealed_off(floor: Rect, room: Room) -> List<Rect> {
  around = Rect.sized(floor.left - 10, floor.top - 10, floor.width() + 20, floor.depth() + 20)
  around.shared_with(room.area()).without_all([floor])
}

test "of adhesive that dries and floor that's out of reach, the earlier piece's flaw is given" {
  // The last piece in each row is cut, and so is too slow to lay.
  var setup = plain_setup(2100, 2000)
  setup.adhesive.open_time = 139

  setup.room.fixtures = sealed_off(Rect.sized(1000, 1000, 500, 500), setup.room)
  expect Job.new(setup) fails :dries_too_soon

  // The first piece has only the one flaw, or both.
  setup.room.fixtures = sealed_off(Rect.sized(0, 0, each(500, 400), 500), setup.room)
  expect Job.new(setup) fails :floor_out_of_reach(Unreached { index: 0, .. })

  // The piece that's named comes after the first that's too slow to lay.
  setup.room.fixtures = [Rect.sized(0, 600, 2100, 50), Rect.sized(0, 0, 500, 100)]
  expect Job.new(setup) fails :floor_out_of_reach(Unreached { index: 1, .. })
}

test "the supplies start outside the door, or in the middle of the room" {
  setup = plain_setup(2000, 1000)
  expect Job.new(setup).first_supply_spot() == Spot { column: 1, row: 10 }
  expect Job.new(Setup { ..setup, supplies: :inside }).first_supply_spot()
    == Spot { column: 8, row: 3 }
}

test "a job takes the six times from another setup, and nothing else" {
  var setup = plain_setup(1200, 1000), other = plain_setup(2000, 500)
  other.pattern.tile_width = 250
  other.supplies = :inside
  other.adhesive = Adhesive { open_time: 11, setting_time: 12 }
  other.tiler = Tiler { reach: 900, load: 9, spreading: 1, laying: 2, cutting: 9, loading: 4 }
  job = Job.new(setup)

  setup.adhesive = other.adhesive
  setup.tiler = Tiler { reach: 500, load: 3, spreading: 1, laying: 2, cutting: 9, loading: 4 }
  expect job.with_times_of(other) == Job.new(setup)

  // The other room has nothing to cut, but this one has.
  other.tiler.cutting = 10
  expect Job.new(other) succeeds
  expect job.with_times_of(other) fails :dries_too_soon
}
