// The state of the floor and of the figure on it, and the rules for each thing that she can do.
// Times are in seconds since she started.
import ./job { Job }
import ./layout { Piece }
import ./walking { Direction, Spot, are_neighbors, is_connected, touches }

const stride_time = 1
const scraping_time = 90
pub const short_wait = 300

// What's on the floor where a piece belongs. The time is when she finished putting it there.
pub type Cover = bare | adhesive(Int) | tile(Int)

// The same, as it is at some moment.
pub type Condition = bare | wet | dried | fresh | set

// A number is a position in the job's list of pieces.
pub type Action =
  | step(Direction)
  | spread(Size)
  | lay(Size)
  | scrape(Size)
  | fetch           // go to the supplies, load up and come back
  | bring_supplies  // go to the supplies, and move them all to where she is now
  | leave
  | wait
  | wait_until_set

pub type Refusal =
  | no_room
  | in_the_way(Size)
  | out_of_reach
  | kneeling_on_it
  | under_supplies
  | wrong_condition(Condition)
  | would_dry
  | no_adhesive
  | no_tiles
  | hands_full
  | supplies_cut_off
  | supplies_already_here
  | exit_cut_off
  | already_outside
  | nothing_setting

pub type Rehearsal {
  pub readonly job: Frozen<Job>,
  pub readonly covers: List<Cover>,  // one for each of the job's pieces
  pub readonly now: Int = 0,
  pub readonly at: Spot,
  pub readonly supplies: Spot,
  pub readonly tiles_in_hand: Size = 0,
  pub readonly adhesive_in_hand: Size = 0,  // counted in tiles
}
  claim @covers.size == @job.pieces.size
  // She's never on adhesive, or on a tile that hasn't had its setting time.
  claim is_safe(@job, @covers, @now, @at)
  // Nor is she ever in a wall or a fixture.
  claim @job.spots.has(@at)

pub spec fn bears_weight(cover: Cover, now: Int, setting_time: Int) -> Bool {
  cover is :bare or (cover is :tile(laid) and now - laid >= setting_time)
}

pub spec fn lies_on(spot: Spot, piece: Piece) -> Bool {
  any part in piece.parts { touches(spot, part) }
}

pub spec fn is_safe(job: Job, covers: [Cover], now: Int, spot: Spot) -> Bool {
  covers.size == job.pieces.size and every index in 0..covers.size {
    if lies_on(spot, job.pieces[index]) {
      bears_weight(covers[index], now, job.setup.adhesive.setting_time)
    }
  }
}

// She starts outside the door, with empty hands.
pub fn Rehearsal.new(job: Job) -> Rehearsal {
  claim identical(result.job, Frozen.of(job))
  claim result.covers.all(cover => cover is :bare)

  Rehearsal {
    job: Frozen.of(job),
    covers: List.filled(job.pieces.size, Cover.bare),
    at: job.setup.room.outside(),
    supplies: job.first_supply_spot(),
  }
}

pub fn Rehearsal.condition(self, index: Size) -> Condition {
  adhesive = @job.setup.adhesive
  match @covers[index] {
    :bare => :bare
    :adhesive(spread) => if @now - spread <= adhesive.open_time { :wet } else { :dried }
    :tile(laid) => if @now - laid < adhesive.setting_time { :fresh } else { :set }
  }
}

fn Rehearsal.is_walkable(self, index: Size) -> Bool { @condition(index) is :bare | :set }

pub fn Rehearsal.laid_count(self) -> Size { @covers.count(cover => cover is :tile(_)) }

pub fn Rehearsal.is_outside(self) -> Bool {
  claim result
    == (@job.setup.room.is_in_doorway(@job.setup.room.exit, @at)
      and not touches(@at, @job.setup.room.area()))

  room = @job.setup.room
  room.passage(room.exit).encloses(@at.body()) and not room.area().overlaps(@at.body())
}

// When the last tile that's been laid will have set, or none if there's no tile.
pub fn Rehearsal.all_set_at(self) -> Int? {
  last = try @covers.filter_map(cover => if cover is :tile(laid) { laid } else { none }).max()
  last + @job.setup.adhesive.setting_time
}

// The same, but none if every tile has set by now.
pub fn Rehearsal.setting_until(self) -> Int? {
  all_set = try @all_set_at()
  if all_set > @now { all_set } else { none }
}

// The spots where she could kneel now.
pub fn Rehearsal.open_spots(self) -> Set<Spot> {
  claim every spot: Spot {
    result.has(spot) == (@job.spots.has(spot) and is_safe(@job, @covers, @now, spot))
  }

  var open = copy @job.spots
  for index, piece in @job.pieces {
    if not @is_walkable(index) { remove_spots_on(edit open, piece) }
  }

  open
}

pub fn remove_spots_on(edit spots: Set<Spot>, piece: Piece) {
  claim every spot: Spot {
    spots.has(spot) == ((old spots).has(spot) and not lies_on(spot, piece))
  }

  for part in piece.parts { remove_all(edit spots, walking.spots_touching(part)) }
}

fn remove_all(edit spots: Set<Spot>, gone: [Spot]) {
  claim every spot: Spot {
    spots.has(spot) == ((old spots).has(spot) and not gone.has(spot))
  }

  for next in gone { _ = spots.swap_remove(next) }
}

// Whether she could get there now, without touching a wall, a fixture, adhesive or a fresh tile.
pub spec fn Rehearsal.can_get_to(self, spot: Spot) -> Bool {
  is_connected(@open_spots(), @at, spot)
}

fn Rehearsal.walking_time(self, to: Spot) -> Int? {
  strides = try walking.distances(@open_spots(), @at).get(to)
  strides * stride_time
}

// This doesn't warn. See Journal.request for that.
pub fn Rehearsal.act(edit self, action: Action) {
  claim identical(@job, old @job)
  claim if fails { identical(self, old self) } else { @now > old @now }

  // If she goes further than one stride, even to come straight back, there's a safe way there.
  claim if succeeds and action is :fetch | :bring_supplies { (old self).can_get_to(old @supplies) }
  claim @at == old @at or are_neighbors(old @at, @at) or (old self).can_get_to(@at)

  // A tile stays where it is, and keeps the time when it was laid.
  claim every index in 0..@covers.size {
    if (old @covers)[index] is :tile(_) { @covers[index] == (old @covers)[index] }
  }

  // Laying puts down the one tile that it names, and nothing else puts down any.
  claim every index in 0..@covers.size {
    (@covers[index] is :tile(_) and (old @covers)[index] is not :tile(_))
      == (succeeds and action == :lay(index))
  }

  // Adhesive and tiles go down within her reach, and a tile only on adhesive that's still wet.
  claim every index in 0..@covers.size {
    if @covers[index] != (old @covers)[index] {
      @job.can_reach(@at, @job.pieces[index]) and match @covers[index] {
        :bare => true
        :adhesive(time) => time == @now and (old @covers)[index] is :bare
        :tile(time) => time == @now
          and (old @covers)[index] is :adhesive(spread)
          and @now - spread <= @job.setup.adhesive.open_time
      }
    }
  }

  // She's never told that a piece is out of reach when it isn't.
  claim if fails Refusal.out_of_reach {
    action is :spread(index) | :lay(index) | :scrape(index)
      and not @job.can_reach(@at, @job.pieces[index])
  }

  match action {
    :step(direction) => @step(direction)
    :spread(index) => @spread(index)
    :lay(index) => @lay(index)
    :scrape(index) => @scrape(index)
    :fetch => @fetch()
    :bring_supplies => @bring_supplies()
    :leave => @leave()
    :wait => @now += short_wait
    :wait_until_set => @wait_until_set()
  }
}

// How things would stand if she did this.
pub fn Rehearsal.after(self, action: Action) -> Rehearsal {
  var next = copy self
  next.act(action)
  next
}

fn Rehearsal.step(edit self, direction: Direction) {
  next = @at.next(direction)
  if not @job.spots.has(next) { fail Refusal.no_room }
  for index, piece in @job.pieces {
    if not @is_walkable(index) and piece.is_under(next) { fail Refusal.in_the_way(index) }
  }

  @at = next
  @now += stride_time
}

fn Rehearsal.check_reach(self, index: Size) {
  piece = @job.pieces[index]
  if not @job.can_reach(@at, piece) { fail Refusal.out_of_reach }
  if piece.is_under(@at) { fail Refusal.kneeling_on_it }
}

fn Rehearsal.spread(edit self, index: Size) {
  @check_reach(index)
  if @covers[index] is not :bare { fail Refusal.wrong_condition(@condition(index)) }
  if @job.pieces[index].is_under(@supplies) { fail Refusal.under_supplies }
  if @adhesive_in_hand == 0 { fail Refusal.no_adhesive }

  @adhesive_in_hand -= 1
  @now += @job.setup.tiler.spreading
  @covers[index] = :adhesive(@now)
}

fn Rehearsal.lay(edit self, index: Size) {
  @check_reach(index)
  :adhesive(spread) = @covers[index] else fail Refusal.wrong_condition(@condition(index))
  if @condition(index) is :dried { fail Refusal.wrong_condition(:dried) }
  done = @now + @job.laying_time(@job.pieces[index])
  if done - spread > @job.setup.adhesive.open_time { fail Refusal.would_dry }
  if @tiles_in_hand == 0 { fail Refusal.no_tiles }

  @tiles_in_hand -= 1
  @now = done
  @covers[index] = :tile(done)
}

fn Rehearsal.scrape(edit self, index: Size) {
  @check_reach(index)
  if @covers[index] is not :adhesive(_) { fail Refusal.wrong_condition(@condition(index)) }

  @now += scraping_time
  @covers[index] = :bare
}

fn Rehearsal.fetch(edit self) {
  load = @job.setup.tiler.load
  if @tiles_in_hand == load and @adhesive_in_hand == load { fail Refusal.hands_full }
  one_way = @walking_time(@supplies) else fail Refusal.supplies_cut_off

  @now += 2 * one_way + @job.setup.tiler.loading
  @tiles_in_hand = load
  @adhesive_in_hand = load
}

fn Rehearsal.bring_supplies(edit self) {
  if @supplies == @at { fail Refusal.supplies_already_here }
  one_way = @walking_time(@supplies) else fail Refusal.supplies_cut_off

  @now += 2 * one_way + @job.setup.tiler.loading
  @supplies = @at
}

fn Rehearsal.leave(edit self) {
  outside = @job.setup.room.outside()
  if @at == outside or @is_outside() { fail Refusal.already_outside }
  time = @walking_time(outside) else fail Refusal.exit_cut_off

  @at = outside
  @now += time
}

fn Rehearsal.wait_until_set(edit self) { @now = @setting_until() else fail Refusal.nothing_setting }
