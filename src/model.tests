// Plays generated rehearsals, and compares each warning with a slow model that shares no code with
// the rules. The claims say that no warning is missed. This also shows that none is a false alarm.
import ./access { Warning }
import ./geometry { Rect }
import ./job { Job }
import ./journal { Journal }
import ./layout { Offset }
import ./rehearsal { Action, Rehearsal }
import ./room { Door }
import ./samples { plain_setup }
import ./walking { Direction, Spot }

// Her left and top edges, in millimeters.
type Place = (Int, Int)

// The room is 1300 by 1200, with a door at the near left and a bathroom door at the far right.
const outside: Place = (0, 1200)
const in_bathroom: Place = (1300, 0)
const setting_time = 400

fn small_job() -> Job {
  var setup = plain_setup(1300, 1200)
  setup.room.bathroom = Door { wall: :right, start: 0, width: 500 }
  setup.pattern.tile_depth = 300
  setup.pattern.offset = Offset { numerator: 1, denominator: 2 }
  setup.adhesive.setting_time = setting_time
  setup.tiler.reach = 300
  setup.tiler.load = 20
  setup.supplies = :inside
  Job.new(setup)
}

fn fits(place: Place) -> Bool {
  (x, y) = place
  (0 <= x <= 900 and 0 <= y <= 800)
    or (0 <= x <= 100 and 800 < y <= 1300)
    or (900 < x <= 1400 and 0 <= y <= 100)
}

fn is_on(place: Place, rect: Rect) -> Bool {
  (x, y) = place
  x < rect.right and rect.left < x + 400 and y < rect.bottom and rect.top < y + 400
}

fn is_clear(state: Rehearsal, place: Place) -> Bool {
  for index, cover in state.covers {
    is_hard = cover is :bare or (cover is :tile(laid) and state.now >= laid + setting_time)
    if not is_hard and is_on(place, state.job.pieces[index].bounds) { return false }
  }

  fits(place)
}

fn places_from(state: Rehearsal, start: Place) -> Set<Place> {
  var seen = Set.of([start]), pending: List<Place> = [start]
  while pending.pop() is some((x, y)) {
    for next in [(x - 100, y), (x + 100, y), (x, y - 100), (x, y + 100)] {
      if not seen.has(next) and is_clear(state, next) {
        seen.add(next)
        pending.push(next)
      }
    }
  }

  seen
}

fn can_tile(place: Place, rect: Rect) -> Bool {
  (x, y) = place
  across = max((((rect.left + rect.right) / 2) - (x + 200)).abs() - 200, 0)
  along = max((((rect.top + rect.bottom) / 2) - (y + 200)).abs() - 200, 0)
  across * across + along * along <= 300 * 300 and not is_on(place, rect)
}

fn place_of(spot: Spot) -> Place { (spot.column * 100, spot.row * 100) }

fn expected_warnings(before: Rehearsal, action: Action, after: Rehearsal) -> List<Warning> {
  had = places_from(before, place_of(before.at))
  has = places_from(after, place_of(after.at))
  var lost = 0, expected = List<Warning>()
  for index, piece in after.job.pieces {
    if after.covers[index] is :tile(_) or has.any(place => can_tile(place, piece.bounds)) {
      continue
    }

    if had.any(place => can_tile(place, piece.bounds)) { lost += 1 }
  }

  if action is :spread(_) | :lay(_) and not has.has(outside) { expected.push(:exit) }
  if lost > 0 { expected.push(:floor(lost)) }
  if had.has(place_of(before.supplies)) and not has.has(place_of(after.supplies)) {
    expected.push(:supplies)
  }

  if places_from(before, outside).has(in_bathroom)
      and not places_from(after, outside).has(in_bathroom) {
    expected.push(:bathroom)
  }

  expected
}

fn play(edit journal: Journal, action: Action) {
  before = copy journal.rehearsal
  var after = copy before
  after.act(action) catch _ { return }

  risk = journal.request(action)
  expect (risk?.warnings else []) == expected_warnings(before, action, after)
  if risk is some(known) { journal.insist(known) }
  expect journal.rehearsal == after and is_clear(after, place_of(after.at))
}

type Strides = Int where 1 <= it <= 5

type Move =
  | walk(Direction, Strides)
  | spread(u8)
  | tile(u8)
  | scrape(u8)
  | bring
  | leave
  | wait
  | undo

test "she's warned exactly when the model says" (moves: [Move; 16]) {
  var journal = Journal.new(small_job())
  play(edit journal, :fetch)
  for _ in 0..8 { play(edit journal, :step(:up)) }
  for move in moves {
    state = copy journal.rehearsal
    in_reach = List
      .filled_by(state.covers.size, index => index)
      .filter(index => can_tile(place_of(state.at), state.job.pieces[index].bounds))

    match move {
      :walk(direction, strides) => for _ in 0..strides { play(edit journal, :step(direction)) }
      :spread(choice) | :tile(choice) | :scrape(choice) => {
        if in_reach.is_empty() { continue }
        index = in_reach[choice % in_reach.size]
        play(edit journal, if move is :scrape(_) { :scrape(index) } else { :spread(index) })
        if move is :tile(_) { play(edit journal, :lay(index)) }
      }
      :bring => play(edit journal, :bring_supplies)
      :leave => play(edit journal, :leave)
      :wait => play(edit journal, :wait)
      :undo => _ = journal.undo()
    }
  }
}
