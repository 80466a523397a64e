// Everything that she has entered, checked to be a job that can be finished.
import ./geometry { Point, Rect }
import ./layout { NarrowestCut, Pattern, Piece, fits_one_tile, is_floor, is_in_its_row, tiles_on }
import ./room { Door, Room }
import ./walking { Spot }

// A length of time, from a second to 30 days.
pub type Seconds = Int where 1 <= it <= 2_592_000
pub type Reach = Int where 100 <= it <= 1500
pub type Load = Int where 1 <= it <= 1000

pub data Adhesive {
  open_time: Seconds,  // how long it stays wet enough to take a tile
  setting_time: Seconds,
}

pub data Tiler {
  reach: Reach,
  load: Load,  // how many tiles she fetches at once, with the adhesive for them
  spreading: Seconds,
  laying: Seconds,
  cutting: Seconds,
  loading: Seconds,
}

pub type SupplyPlace = inside | outside

pub data Setup {
  room: Room,
  pattern: Pattern,
  adhesive: Adhesive,
  tiler: Tiler,
  supplies: SupplyPlace,
}

pub type Flaw =
  | exit_past_corner
  | bathroom_past_corner
  | doors_overlap
  | fixture_outside
  | exit_blocked
  | bathroom_blocked
  | floor_out_of_reach(Unreached)
  | dries_too_soon

// A position in the job's list of pieces. This job can't be finished, so it's only for drawing.
pub data Unreached {
  job: Frozen<Job>,
  index: Size,
  is_cut_off: Bool,  // she could work on it from a spot where she'd fit, but can't get there
}

pub type Job {
  pub readonly setup: Setup,
  pub readonly pieces: List<Piece>,
  pub readonly narrowest_cut: NarrowestCut?,
  pub readonly spots: Set<Spot>,
}
  // Whole and cut tiles cover the floor exactly, with no overlap.
  claim every point: Point {
    tiles_on(@pieces, point)
      == if is_floor(@setup.room.area(), @setup.room.fixtures, point) { 1 } else { 0 }
  }
  claim every piece in @pieces { fits_one_tile(piece, @setup.pattern) }
  claim every piece in @pieces { is_in_its_row(piece, @setup.room.area(), @setup.pattern) }
  claim every spot: Spot { @spots.has(spot) == @setup.room.has_space_at(spot) }
  claim @spots.has(@setup.room.outside())

pub fn Job.new(setup: Setup) -> Job {
  claim if succeeds { result.setup == setup }

  check_measurements(setup.room)
  pieces = layout.lay_out(setup.room.area(), setup.room.fixtures, setup.pattern)
  narrowest_cut = layout.narrowest_cut(pieces, setup.pattern)
  job = Job { setup, pieces, narrowest_cut, spots: setup.room.spots() }
  job.check_work()
  job
}

// The same job, with only the six times taken from another setup.
pub fn Job.with_times_of(self, other: Setup) -> Job {
  claim if succeeds { result.pieces == @pieces }

  tiler = Tiler { ..other.tiler, reach: @setup.tiler.reach, load: @setup.tiler.load }
  job = Job { ..self, setup: Setup { ..@setup, adhesive: other.adhesive, tiler } }
  job.check_work()
  job
}

fn check_measurements(room: Room) {
  if not room.fits(room.exit) { fail Flaw.exit_past_corner }
  if room.bathroom is some(door) {
    if not room.fits(door) { fail Flaw.bathroom_past_corner }
    if door.wall == room.exit.wall and room.passage(door).overlaps(room.passage(room.exit)) {
      fail Flaw.doors_overlap
    }
  }

  if not room.fixtures.all(fixture => room.area().encloses(fixture)) { fail Flaw.fixture_outside }
}

// A job that passes can always be finished, if only by waiting for each tile to set.
fn Job.check_work(self) {
  within_walk = walking.distances(@spots, @setup.room.outside())
  check_ways_in(@setup.room, within_walk)

  // If the job has both of these flaws, she's told of the one that an earlier piece has.
  too_slow = @first_too_slow_to_lay()
  @check_reach(within_walk, up_to: too_slow else @pieces.size)
  if too_slow is not none { fail Flaw.dries_too_soon }
}

fn check_ways_in(room: Room, within_walk: Map<Spot, Size>) {
  if not within_walk.any((spot, _) => room.area().encloses(spot.body())) { fail Flaw.exit_blocked }
  if room.bathroom is some(door) and not within_walk.has(room.beyond(door)) {
    fail Flaw.bathroom_blocked
  }
}

fn Job.first_too_slow_to_lay(self) -> Size? {
  @pieces.find_where(piece => @laying_time(piece) > @setup.adhesive.open_time)
}

// Fails if any piece up to this one is out of reach. It names the first in rank on the whole floor,
// which may not be the first in the list, if a fixture takes the far edge off that.
fn Job.check_reach(self, within_walk: Map<Spot, Size>, up_to: Size) {
  var named: Size? = none
  for index, piece in @pieces {
    could_be_named = match named {
      some(earlier) => piece.rank() < @pieces[earlier].rank()
      none => index <= up_to
    }

    if could_be_named and not @can_work_from_any(within_walk, piece) { named = index }
  }

  index = named else return
  is_cut_off = @spots.any(spot => @can_work_from(spot, @pieces[index]))
  fail Flaw.floor_out_of_reach(Unreached { job: Frozen.of(self), index, is_cut_off })
}

pub fn Job.laying_time(self, piece: Piece) -> Int {
  @setup.tiler.laying + if piece.is_whole(@setup.pattern) { 0 } else { @setup.tiler.cutting }
}

// She reaches just as far as the job says, unless something is in the way.
spec fn Job.is_in_reach(self, spot: Spot, piece: Piece) -> Bool {
  spot.body().squared_gap_to(piece.middle()) <= @setup.tiler.reach * @setup.tiler.reach
    and not @setup.room.blocks_hand(spot.center(), piece.middle())
}

pub fn Job.can_reach(self, spot: Spot, piece: Piece) -> Bool {
  claim result == @is_in_reach(spot, piece)

  @setup.room.can_reach(spot, piece.middle(), @setup.tiler.reach)
}

// She can't work on the floor that she's kneeling on.
pub fn Job.can_work_from(self, spot: Spot, piece: Piece) -> Bool {
  claim result == (@is_in_reach(spot, piece) and not piece.is_under(spot))

  @can_reach(spot, piece) and not piece.is_under(spot)
}

pub fn Job.can_work_from_any(self, spots: Map<Spot, Size>, piece: Piece) -> Bool {
  claim result == any spot, _ in spots { @can_work_from(spot, piece) }

  middle = piece.middle()
  radius = @setup.tiler.reach + 1
  nearby = Rect.sized(middle.x - radius, middle.y - radius, 2 * radius, 2 * radius)

  walking.spots_touching(nearby).any(spot => spots.has(spot) and @can_work_from(spot, piece))
}

// Supplies that are inside start as near to the middle of the room as she could carry them.
pub fn Job.first_supply_spot(self) -> Spot {
  room = @setup.room
  if @setup.supplies is :outside { return room.outside() }

  middle = room.area().center()
  within_walk = walking.distances(@spots, room.outside()).keys()
  within_walk.min_by(spot => spot.center().squared_distance_to(middle))
    else panic("a search finds at least the spot that it starts from")
}
