// Plays generated rehearsals, and compares each action and warning with a slow model that shares no
// code with the rules. It takes only the pieces' shapes from the program.
import ./access { Warning }
import ./geometry { Point, Rect, are_between }
import ./job { Job, Setup, Unreached }
import ./journal { Journal, Obstacle, Question }
import ./layout { Offset, Piece }
import ./play { Play }
import ./rehearsal { Action, Cover, Rehearsal }
import ./room { Door, Room, Wall }
import ./samples { Closet, UpTo6, plain_setup }
import ./verdict
import ./walking { Direction, Spot }
import ./wording

// Her left and top edges, in millimeters.
type Place = (Int, Int)

fn place_of(spot: Spot) -> Place { (spot.column * 100, spot.row * 100) }

fn is_on(place: Place, rect: Rect) -> Bool {
  (x, y) = place
  x < rect.right and rect.left < x + 400 and y < rect.bottom and rect.top < y + 400
}

fn is_on_piece(place: Place, piece: Piece) -> Bool { piece.parts.any(part => is_on(place, part)) }

// How far she sticks out of the room through a door, or none if she isn't between its posts.
fn depth_in(room: Room, door: Door, place: Place) -> Int? {
  (x, y) = place
  (side, out) = match door.wall {
    :left => (y, -x)
    :right => (y, x + 400 - room.width)
    :far => (x, -y)
    :near => (x, y + 400 - room.depth)
  }

  if door.start <= side and side + 400 <= door.start + door.width { out } else { none }
}

fn fits(room: Room, place: Place) -> Bool {
  (x, y) = place
  if room.fixtures.any(fixture => is_on(place, fixture)) { return false }
  if 0 <= x <= room.width - 400 and 0 <= y <= room.depth - 400 { return true }
  [room.exit, room.bathroom else room.exit].any(
    door => 0 < (depth_in(room, door, place) else 0) <= 500
  )
}

fn is_through(room: Room, door: Door, place: Place) -> Bool {
  (depth_in(room, door, place) else 0) >= 400
}

fn is_clear(state: Rehearsal, place: Place) -> Bool {
  setting_time = state.job.setup.adhesive.setting_time
  for index, cover in state.covers {
    is_hard = cover is :bare or (cover is :tile(laid) and state.now >= laid + setting_time)
    if not is_hard and is_on_piece(place, state.job.pieces[index]) { return false }
  }

  fits(state.job.setup.room, place)
}

// The number of strides to each place that she can get to.
fn walk(start: Place, is_open: fn(Place) -> Bool) -> Map<Place, Int> {
  var seen = Map.of_pairs([(start, 0)]), pending = Deque<Place>()
  pending.push_back(start)
  while pending.pop_front() is some((x, y)) {
    for next in [(x - 100, y), (x + 100, y), (x, y - 100), (x, y + 100)] {
      if not seen.has(next) and is_open(next) {
        seen[next] = seen[(x, y)] + 1
        pending.push_back(next)
      }
    }
  }

  seen
}

fn places_from(state: Rehearsal, start: Place) -> Map<Place, Int> {
  walk(start, place => is_clear(state, place))
}

// A line is inside the rectangle for the part of its length that's inside both pairs of its sides.
// That part is counted in steps that are fine enough to make every crossing a whole number.
fn passes_through(rect: Rect, from: (Int, Int), to: (Int, Int)) -> Bool {
  steps = max((to.0 - from.0).abs(), 1) * max((to.1 - from.1).abs(), 1)
  var enters = 0, leaves = steps
  for (start, end, low, high) in [
    (from.0, to.0, rect.left, rect.right),
    (from.1, to.1, rect.top, rect.bottom),
  ] {
    if start == end {
      if not (low < start < high) { return false }
    } else {
      (first, second) =
        ((low - start) * steps / (end - start), (high - start) * steps / (end - start))
      enters = max(enters, min(first, second))
      leaves = min(leaves, max(first, second))
    }
  }

  enters < leaves
}

// A line is blocked if it still goes through a fixture when it's bent a little to either side. The
// floor is stretched in that direction first, so that the bend is too small to pass any corner.
fn is_blocked(fixtures: [Rect], from: (Int, Int), to: (Int, Int)) -> Bool {
  is_level = from.1 == to.1
  wide = if is_level { 2 } else { 4 * (to.1 - from.1).abs() }
  start = (from.0 * wide, from.1 * 2)
  end = (to.0 * wide, to.1 * 2)
  (x, y) = ((start.0 + end.0) / 2, (start.1 + end.1) / 2)
  [-1, 1].all(side => fixtures.any(fixture => {
    bend = if is_level { (x, y + side) } else { (x + side, y) }
    rect = Rect {
      left: fixture.left * wide,
      top: fixture.top * 2,
      right: fixture.right * wide,
      bottom: fixture.bottom * 2,
    }

    passes_through(rect, start, bend) or passes_through(rect, bend, end)
  }))
}

// If her middle is in a doorway, the thick wall on each side of her, and the post where it ends.
fn walls_beside(room: Room, place: Place) -> List<(Rect, (Int, Int))> {
  doors = [room.exit, room.bathroom else room.exit]
  door = doors.first_where(each => (depth_in(room, each, place) else 0) >= 200) else return []
  end = door.start + door.width
  [(-1000, door.start, door.start), (end, 21_000, end)].map(((from, to, post)) => match door.wall {
    :left => (Rect.sized(-1000, from, 1000, to - from), (0, post))
    :right => (Rect.sized(room.width, from, 1000, to - from), (room.width, post))
    :far => (Rect.sized(from, -1000, to - from, 1000), (post, 0))
    :near => (Rect.sized(from, room.depth, to - from, 1000), (post, room.depth))
  })
}

fn do_touch(a: Rect, b: Rect) -> Bool {
  a.left <= b.right and b.left <= a.right and a.top <= b.bottom and b.top <= a.bottom
}

// Whether her hand can get to the square millimeter that has this point as its far left corner.
fn has_clear_line(room: Room, place: Place, to: (Int, Int)) -> Bool {
  her = (place.0 + 200, place.1 + 200)
  walls = walls_beside(room, place)
  from = walls.first_where(((wall, _)) => passes_through(wall, her, to))?.1 else her
  if from != to and is_blocked(room.fixtures, from, to) { return false }

  // The line is drawn on past its start, so that a gap that's closed just at the post counts too.
  behind = if from == her { her } else { (2 * from.0 - to.0, 2 * from.1 - to.1) }
  for (wall, _) in walls {
    for fixture in room.fixtures {
      if do_touch(wall, fixture) and is_blocked([wall, fixture], behind, to) { return false }
    }
  }

  solids = room.fixtures + walls.map(((wall, _)) => wall)
  is_corner_closed = [Point { x: to.0 - 1, y: to.1 }, Point { x: to.0, y: to.1 - 1 }].all(
    beside => solids.any(solid => solid.has(beside))
  )
  not (is_corner_closed and from.0 <= to.0 and from.1 <= to.1)
}

fn area_of(rect: Rect) -> Int { (rect.right - rect.left) * (rect.bottom - rect.top) }

fn can_tile(setup: Setup, place: Place, piece: Piece) -> Bool {
  var largest = if piece.parts.sum(area_of) == area_of(piece.bounds) {
    piece.bounds
  } else {
    piece.parts[0]
  }

  for part in piece.parts {
    if area_of(part) > area_of(largest) { largest = part }
  }

  middle = ((largest.left + largest.right) / 2, (largest.top + largest.bottom) / 2)
  her = (place.0 + 200, place.1 + 200)
  across = max((middle.0 - her.0).abs() - 200, 0)
  along = max((middle.1 - her.1).abs() - 200, 0)
  across * across + along * along <= setup.tiler.reach * setup.tiler.reach
    and not is_on_piece(place, piece)
    and has_clear_line(setup.room, place, middle)
}

// Where each rehearsal starts.
fn outside(room: Room) -> Place {
  (((room.exit.start + room.exit.width / 2 - 150) / 100) * 100, (room.depth + 99) / 100 * 100)
}

fn can_use_bathroom(state: Rehearsal) -> Bool {
  room = state.job.setup.room
  door = room.bathroom else return true
  places_from(state, outside(room)).any((place, _) => is_through(room, door, place))
}

fn expected_warnings(before: Rehearsal, action: Action, after: Rehearsal) -> List<Warning> {
  setup = before.job.setup
  had = places_from(before, place_of(before.at))
  has = places_from(after, place_of(after.at))
  var lost = 0, expected = List<Warning>()
  for index, piece in after.job.pieces {
    if after.covers[index] is :tile(_) or has.any((place, _) => can_tile(setup, place, piece)) {
      continue
    }

    if had.any((place, _) => can_tile(setup, place, piece)) { lost += 1 }
  }

  if action is :spread(_) | :lay(_) and not has.has(outside(setup.room)) { expected.push(:exit) }
  if lost > 0 { expected.push(:floor(lost)) }
  if had.has(place_of(before.supplies)) and not has.has(place_of(after.supplies)) {
    expected.push(:supplies)
  }

  if can_use_bathroom(before) and not can_use_bathroom(after) { expected.push(:bathroom) }
  expected
}

// All that an action can change.
data Scene { covers: List<Cover>, now: Int, at: Place, supplies: Place, tiles: Int, adhesive: Int }

fn scene_of(state: Rehearsal) -> Scene {
  Scene {
    covers: state.covers,
    now: state.now,
    at: place_of(state.at),
    supplies: place_of(state.supplies),
    tiles: state.tiles_in_hand,
    adhesive: state.adhesive_in_hand,
  }
}

table stride_to(direction: Direction) -> (Int, Int) {
  :left  => (-100, 0)
  :right => (100, 0)
  :up    => (0, -100)
  :down  => (0, 100)
}

// Returns none if she can't do it.
fn expected_scene(state: Rehearsal, action: Action) -> Scene? {
  setup = state.job.setup
  tiler = setup.tiler
  var scene = scene_of(state)
  if action is :spread(index) | :lay(index) | :scrape(index)
      and not can_tile(setup, scene.at, state.job.pieces[index]) {
    return none
  }

  match action {
    :step(direction) => {
      (across, along) = stride_to(direction)
      scene.at = (scene.at.0 + across, scene.at.1 + along)
      if not is_clear(state, scene.at) { return none }
      scene.now += 1
    }
    :spread(index) => {
      if scene.covers[index] is not :bare or scene.adhesive == 0 { return none }
      if is_on_piece(scene.supplies, state.job.pieces[index]) { return none }
      scene.adhesive -= 1
      scene.now += tiler.spreading
      scene.covers[index] = :adhesive(scene.now)
    }
    :lay(index) => {
      :adhesive(spread) = scene.covers[index] else return none
      tile_area = setup.pattern.tile_width * setup.pattern.tile_depth
      if state.job.pieces[index].parts.sum(area_of) < tile_area { scene.now += tiler.cutting }
      scene.now += tiler.laying
      if scene.tiles == 0 or scene.now > spread + setup.adhesive.open_time { return none }
      scene.tiles -= 1
      scene.covers[index] = :tile(scene.now)
    }
    :scrape(index) => {
      if scene.covers[index] is not :adhesive(_) { return none }
      scene.now += 90
      scene.covers[index] = :bare
    }
    :fetch => {
      if min(scene.tiles, scene.adhesive) == tiler.load { return none }
      scene.now += tiler.loading + 2 * (try places_from(state, scene.at).get(scene.supplies))
      scene.tiles = tiler.load
      scene.adhesive = tiler.load
    }
    :bring_supplies => {
      if scene.supplies == scene.at { return none }
      scene.now += tiler.loading + 2 * (try places_from(state, scene.at).get(scene.supplies))
      scene.supplies = scene.at
    }
    :leave => {
      if is_through(setup.room, setup.room.exit, scene.at) { return none }
      scene.now += try places_from(state, scene.at).get(outside(setup.room))
      scene.at = outside(setup.room)
    }
    :wait => scene.now += 300
    :wait_until_set => {
      for cover in state.covers {
        if cover is :tile(laid) {
          scene.now = max(scene.now, laid + setup.adhesive.setting_time)
        }
      }

      if scene.now == state.now { return none }
    }
  }

  scene
}

fn play(edit journal: Journal, action: Action) {
  before = copy journal.rehearsal
  scene = expected_scene(before, action)
  after = before.after(action) catch _ {
    expect scene is none
    return
  }

  expect scene == scene_of(after)
  risk = journal.request(action)
  expect (risk?.warnings else []) == expected_warnings(before, action, after)
  if risk is some(known) { journal.insist(known) }
  expect journal.rehearsal == after and is_clear(after, place_of(after.at))
}

type Strides = Int where 1 <= it <= 5

type Move =
  | walk(Direction, Strides)
  | spread(u8)
  | tile(u8)
  | scrape(u8)
  | lay(u8)
  | fetch
  | bring
  | leave
  | wait
  | wait_until_set
  | undo

fn rehearse(job: Job, moves: [Move]) -> Journal {
  var journal = Journal.new(job)
  play(edit journal, :fetch)
  for _ in 0..8 { play(edit journal, :step(:up)) }
  for move in moves {
    state = copy journal.rehearsal
    in_reach = List
      .filled_by(state.covers.size, index => index)
      .filter(index => can_tile(job.setup, place_of(state.at), job.pieces[index]))

    match move {
      :walk(direction, strides) => for _ in 0..strides { play(edit journal, :step(direction)) }
      :spread(choice) | :tile(choice) | :scrape(choice) => {
        if in_reach.is_empty() { continue }
        index = in_reach[choice % in_reach.size]
        play(edit journal, if move is :scrape(_) { :scrape(index) } else { :spread(index) })
        if move is :tile(_) { play(edit journal, :lay(index)) }
      }
      :lay(choice) => {
        started = state.covers.find_where(cover => cover is :adhesive(_))
        play(edit journal, :lay(started else choice % state.covers.size))
      }
      :fetch => play(edit journal, :fetch)
      :wait_until_set => play(edit journal, :wait_until_set)
      :bring => play(edit journal, :bring_supplies)
      :leave => play(edit journal, :leave)
      :wait => play(edit journal, :wait)
      :undo => _ = journal.undo()
    }
  }

  journal
}

// A room of 1300 by 1200, with a door at the near left and a bathroom door at the far right.
fn small_setup() -> Setup {
  var setup = plain_setup(1300, 1200)
  setup.room.bathroom = Door { wall: :right, start: 0, width: 500 }
  setup.pattern.tile_depth = 300
  setup.pattern.offset = Offset { numerator: 1, denominator: 2 }
  setup.adhesive.setting_time = 400
  setup.tiler.reach = 300
  setup.tiler.load = 20
  setup.supplies = :inside
  setup
}

test "she's warned exactly when the model says" (moves: [Move; 24]) {
  _ = rehearse(Job.new(small_setup()), moves)
}

// The numbers that vary the small room. Its fixtures notch some of the tiles.
data Variation {
  size: (UpTo6, UpTo6),
  tile: (UpTo6, UpTo6),
  shift: UpTo6,
  trim: (UpTo6, UpTo6),
  exit: UpTo6,
  bathroom: (Wall, UpTo6)?,
  blocks: [(UpTo6, UpTo6, UpTo6, UpTo6); 2],
  reach: UpTo6,
  load: UpTo6,
}

fn Variation.setup(self) -> Setup {
  var setup = small_setup()
  setup.room = Room {
    width: 1300 + @size.0 * 35,
    depth: 1200 + @size.1 * 35,
    exit: Door { wall: :near, start: @exit * 15, width: 500 + @exit % 3 * 50 },
    bathroom: @bathroom.map(((wall, start)) => Door {
      wall,
      start: if wall is :near { 700 + start * 15 } else { start * 115 },
      width: 500,
    }),
    fixtures: @blocks.map(
      ((x, y, width, depth)) => Rect.sized(
        550 + x * 80,
        450 - y * 75,
        30 + width * 40,
        30 + depth * 55,
      )
    ),
  }

  setup.pattern.tile_width = 300 + @tile.0 * 35
  setup.pattern.tile_depth = 300 + @tile.1 * 35
  setup.pattern.offset = Offset { numerator: @shift, denominator: 7 }
  setup.pattern.left_trim = [0, 0, 1, 90, 170, 280, setup.pattern.tile_width - 1][@trim.0]
  setup.pattern.far_trim = [0, 0, 1, 90, 170, 280, setup.pattern.tile_depth - 1][@trim.1]
  setup.tiler.reach = 700 - @reach * 60
  setup.tiler.load = 7 - @load
  setup
}

test "she's warned exactly when the model says, in rooms with fixtures" (
  variation: Variation,
  moves: [Move; 24],
) {
  job = Job.new(variation.setup()) catch :floor_out_of_reach(_) | :bathroom_blocked { return }
  _ = rehearse(job, moves)
}

// This also shows that the test above can't pass by having all of its jobs refused.
test "a job is accepted exactly when the model can get to all of it" (variation: Variation) {
  setup = variation.setup()
  room = setup.room
  places = walk(outside(room), place => fits(room, place)).keys()
  pieces = layout.lay_out(room.area(), room.fixtures, setup.pattern)
  unreached = pieces.filter(piece => not places.any(place => can_tile(setup, place, piece)))
  if room.bathroom is some(door) and not places.any(place => is_through(room, door, place)) {
    expect Job.new(setup) fails :bathroom_blocked
  } else if unreached.min_by(piece => (piece.bounds.top, piece.bounds.left)) is some(first) {
    expect Job.new(setup) fails :floor_out_of_reach(Unreached { job, index, .. })
      and job.pieces[index] == first
  } else {
    job = Job.new(setup)
    for spot in job.spots {
      for piece in job.pieces {
        expect job.can_work_from(spot, piece) == can_tile(setup, place_of(spot), piece)
      }
    }
  }
}

// A partition may leave a gap at its left end, and may have room for her behind it.
test "a refusal gives the gap that's enough exactly when she'd be fine if she could get there" (
  variation: Variation,
  partition: (UpTo6, UpTo6),
) {
  var setup = variation.setup()
  setup.room.depth += 600
  setup.tiler.reach -= 200
  (left, top) = ([0, 390, 410, 450, 499, 500, 200][partition.0], 900 - partition.1 * 110)
  setup.room.fixtures = [
    setup.room.fixtures[0],
    Rect { left, top, right: setup.room.width, bottom: top + 50 },
  ]
  _ = Job.new(setup) catch flaw {
    places = List.filled_by(40 * 40, at => (at % 40 * 100 - 500, at / 40 * 100 - 500))
    is_about_a_gap = if flaw is :floor_out_of_reach(Unreached { job, index, .. }) {
      places.any(place => fits(setup.room, place) and can_tile(setup, place, job.pieces[index]))
    } else {
      flaw is :exit_blocked | :bathroom_blocked
    }

    words = verdict.refusal(flaw)
    expect words.contains("500 mm, measured parallel to a wall") == is_about_a_gap
    expect words.lines().all(line => line.size <= 80)
  }
}

test "fixtures block a line exactly when the model says, even one that grazes them" {
  // A second one shares an edge with the first, meets it at a corner or stands apart.
  var fixtures: List<Rect> = [Rect.sized(2, 2, 3, 2)]
  others: [Rect?; 5] = [
    none,
    Rect.sized(5, 1, 1, 2),
    Rect.sized(3, 4, 3, 1),
    Rect.sized(5, 4, 1, 1),
    Rect.sized(6, 1, 1, 1),
  ]

  if each(others) is some(other) { fixtures.push(other) }
  points = List.filled_by(8 * 7, index => Point { x: index % 8, y: index / 8 })
  for from in points {
    for to in points {
      if from == to { continue }
      expect are_between(fixtures, from, to) == is_blocked(fixtures, (from.x, from.y), (to.x, to.y))
    }
  }
}

test "she reaches around a door's posts exactly when the model says" (closet: Closet) {
  set_time_limit(120s)
  room = closet.room(each(Wall.all))
  door = room.bathroom else room.exit

  // Many of these are on a wall or a post, or in line with one as she sees it.
  marks = [0, 1, 100, 300, 499, 599, 600, 900, 1199, 1200, 1300, 1500, 1700, 1799]
  points = marks
    .flat_map(x => marks.map(y => Point { x, y }))
    .filter(point => not room.fixtures.any(fixture => fixture.has(point)))
  for spot in room.spots() {
    place = place_of(spot)
    if (depth_in(room, door, place) else -1) < 0 { continue }
    for point in points {
      expect room.can_reach(spot, point, 3000) == has_clear_line(room, place, (point.x, point.y))
    }
  }
}

// Drawn numbers tend to be small, so this counts down from the longest reach.
type Shortfall = Int where 0 <= it <= 1400

// The room is long enough that some of its floor is out of reach from most places.
test "she aims, works and is warned as far as the model says, whatever her reach" (
  shortfall: Shortfall,
  moves: [Move; 6],
) {
  set_time_limit(120s)
  var setup = plain_setup(900, 2600)
  setup.pattern.tile_width = 300
  setup.pattern.tile_depth = 200
  setup.tiler.reach = 1500 - shortfall
  setup.tiler.load = 20
  job = Job.new(setup)
  _ = rehearse(job, moves)

  var played = Play.new(job)
  played.request(:fetch)
  for _ in 0..3 {
    state = copy played.journal.rehearsal
    for index, piece in job.pieces {
      is_in_reach = can_tile(setup, place_of(state.at), piece)
      expect played.in_reach.has(index) == is_in_reach
      if is_in_reach { expect state.after(:spread(index)) succeeds }
    }

    played.request(:step(:up))
  }
}

// Six times, close enough to a wait's five minutes that tiles set and adhesive dries as she works.
data Times { setting: UpTo6, open: UpTo6, work: [UpTo6; 4] }

fn Times.setup(self) -> Setup {
  var setup = small_setup()
  setup.adhesive.setting_time = [400, 1, 100, 300, 301, 900, 86_400][@setting]
  setup.adhesive.open_time = [3600, 1200, 600, 450, 400, 300, 250][@open]
  [spreading, laying, cutting, loading] =
    @work.map(choice => [30, 1, 60, 125, 10, 90, 45][choice]) else panic("there are four")
  setup.tiler.spreading = spreading
  setup.tiler.laying = laying
  setup.tiler.cutting = cutting
  setup.tiler.loading = loading
  setup
}

fn tiles_laid(journal: Journal) -> List<Action> {
  journal.entries.map(entry => entry.action).filter(action => action is :lay(_))
}

// Something that she did and hasn't undone, with the losses that she has accepted for it. The model
// keeps its own list of these, so that it notices if the journal loses one.
data Deed { action: Action, said_yes: Set<Warning>, takes_time: Bool = true }

// She does the same things again by hand, as the model allows, and answers each warning. Returns
// none if she can't.
fn retime(journal: Journal, setup: Setup, edit deeds: List<Deed>) -> Journal? {
  job = journal.rehearsal.job.with_times_of(setup)
  var by_hand = Journal.new(Job.new(setup)), asked = List<Question>(), kept = List<Deed>()
  for deed in deeds {
    (action, laid) = (deed.action, tiles_laid(by_hand).size)
    if expected_scene(by_hand.rehearsal, action) is none {
      if action is :wait_until_set {
        kept.push(Deed { ..deed, takes_time: false })
        continue
      }

      expect journal.retimed(job) fails Obstacle(found)
        and (found.action, found.laid) == (action, laid)
        and wording.obstacle(found, job).lines().size == 2
      return none
    }

    play(edit by_hand, action)
    losses = by_hand.entries[by_hand.entries.size - 1].warnings
    warnings = losses.filter(loss => not deed.said_yes.has(loss))
    if not warnings.is_empty() { asked.push(Question { action, laid, warnings }) }
    kept.push(Deed { action, said_yes: deed.said_yes.union(with_lesser_losses(losses)) })
  }

  (retimed, questions) = journal.retimed(job)
  expect questions == asked and retimed.rehearsal == by_hand.rehearsal
  expect retimed.entries.map(entry => (entry.action, entry.ended, entry.at, entry.warnings))
    == by_hand.entries.map(entry => (entry.action, entry.ended, entry.at, entry.warnings))
  expect questions.all(question => wording.question(question, job).contains("would cut off"))

  // Nothing differs from before but the times.
  (was, now) = (scene_of(journal.rehearsal), scene_of(retimed.rehearsal))
  expect now == Scene { ..was, now: now.now, covers: now.covers }
  expect tiles_laid(retimed) == tiles_laid(journal)
  deeds = kept
  retimed
}

fn with_lesser_losses(losses: [Warning]) -> Set<Warning> {
  var all = Set.of(losses)
  for loss in losses {
    if loss is :floor(count) {
      all.extend(List.filled_by(count, fewer => Warning.floor(fewer)))
    }
  }

  all
}

test "retiming gives what she'd have got by doing the same things with those times" (
  first: Times,
  later: [Times; 3],
  moves: [Move; 24],
) {
  set_time_limit(120s)
  var journal = rehearse(Job.new(first.setup()), moves)
  var deeds = deeds_in(journal)
  for times in later {
    if retime(journal, times.setup(), edit deeds) is some(retimed) { journal = retimed }
  }
}

// This is for a journal that has never been retimed.
fn deeds_in(journal: Journal) -> List<Deed> {
  journal.entries.map(entry => Deed {
    action: entry.action,
    said_yes: with_lesser_losses(entry.warnings),
  })
}

// Takes back the last thing that took time, or the run of strides that it ends, and all after it.
fn undo(edit deeds: List<Deed>) {
  var timed = List.filled_by(deeds.size, at => at).filter(at => deeds[at].takes_time)
  var first = timed.pop() else return
  while deeds[first].action is :step(_) and timed.pop() is some(at) {
    if deeds[at].action is not :step(_) { break }
    first = at
  }

  deeds.truncate(first)
}

// She lays a tile and waits for it both ways, with and without strides on either side of the Z.
test "a Z comes back with later times, unless she has undone something before it" (
  rounds: [(u8, Bool, Bool); 3],
  later: [(Times, UpTo6); 4],
) {
  set_time_limit(120s)
  moves = rounds.flat_map(((choice, walks_before, walks_after)) => {
    var round: List<Move> = [:tile(choice), :wait]
    if walks_before { round.push(:walk(:down, 1)) }
    round.push(:wait_until_set)
    if walks_after { round.push(:walk(:up, 1)) }
    round
  })

  var journal = rehearse(Job.new(small_setup()), moves)
  var deeds = deeds_in(journal)
  for (times, undos) in later {
    if retime(journal, times.setup(), edit deeds) is some(retimed) { journal = retimed }
    for _ in 0..undos % 3 {
      expect journal.undo() == not deeds.is_empty()
      undo(edit deeds)
    }
  }
}
