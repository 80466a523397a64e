// When there's a way from the door to the bathroom, looking back over a finished rehearsal.
import ./job { Job }
import ./journal { Entry }
import ./rehearsal { lies_on, remove_spots_on }
import ./room { Door }
import ./walking { Spot, is_connected }

// The second when the way opens again, and the one when she next starts to cut it off.
pub data Opening { from: Int, until: Int? }

// Nobody can step on this piece after the second `from`, and before the second `until`.
data Closure { index: Size, from: Int, until: Int }

// The opening that follows each action that cut the bathroom off, by the position of its entry.
pub fn openings(job: Job, entries: [Entry]) -> Map<Size, Opening> {
  var found = Map<Size, Opening>(), next_closing: Int? = none
  door = job.setup.room.bathroom else return found
  closures = closures_in(job, entries)
  for position, entry in reverse entries {
    if not entry.warnings.has(:bathroom) { continue }
    from = opens_after(job, door, closures, entry.ended)
    found[position] = Opening { from, until: next_closing }
    next_closing = entry.began
  }

  found
}

// Each closure starts with a spread, and lasts until that's scraped up or its tile has set.
fn closures_in(job: Job, entries: [Entry]) -> List<Closure> {
  var closures = List<Closure>(), spread_from = Map<Size, Int>()
  for entry in entries {
    if entry.action is :spread(index) { spread_from[index] = entry.began }
    if entry.action is :scrape(index) | :lay(index) {
      setting_time = if entry.action is :lay(_) { job.setup.adhesive.setting_time } else { 0 }
      closures.push(Closure { index, from: spread_from[index], until: entry.ended + setting_time })
    }
  }

  closures
}

spec fn Closure.covers(self, job: Job, spot: Spot) -> Bool {
  @index < job.pieces.size and lies_on(spot, job.pieces[@index])
}

// The spots where someone could step at this second.
spec fn open_at(job: Job, closures: [Closure], second: Int) -> Set<Spot> {
  job.spots.filter(spot => not any closure in closures {
    closure.from < second < closure.until and closure.covers(job, spot)
  })
}

// The first second after this one at which there's a way from the exit to a door.
//
// Each try searches the whole floor, so it rules out a span of seconds at once, by the closures
// that last all through it. The span doubles while those shut the way, and halves while they don't.
fn opens_after(job: Job, door: Door, closures: [Closure], after: Int) -> Int {
  spec outside = job.setup.room.outside()
  spec beyond = job.setup.room.beyond(door)
  claim result > after and is_connected(open_at(job, closures, result), outside, beyond)
  claim every second in after + 1..result {
    not is_connected(open_at(job, closures, second), outside, beyond)
  }

  room = job.setup.room
  var time = after + 1, span = 1
  loop {
    invariant time > after and span >= 1
    invariant every second in after + 1..time {
      not is_connected(open_at(job, closures, second), outside, beyond)
    }

    lasting = closures.filter(closure => closure.from < time and time + span <= closure.until)
    open = spots_clear_of(job, lasting)
    if not walking.distances(open, room.outside()).has(room.beyond(door)) {
      first_end = lasting.map(closure => closure.until).min()
        else panic("a job is refused if its bare floor has no way to the bathroom")
      prove every second in time..first_end {
        not is_connected(open_at(job, closures, second), outside, beyond)
      } by {
        walking.more_floor_keeps_way(open_at(job, closures, second), open, outside, beyond)
      }

      time = first_end
      span *= 2
    } else if span > 1 {
      span /= 2
    } else {
      proof walking.more_floor_keeps_way(open, open_at(job, closures, time), outside, beyond)
      return time
    }
  }
}

fn spots_clear_of(job: Job, closures: [Closure]) -> Set<Spot> {
  claim every spot: Spot {
    result.has(spot)
      == (job.spots.has(spot) and not any closure in closures { closure.covers(job, spot) })
  }

  var open = copy job.spots
  for closure in closures { remove_spots_on(edit open, job.pieces[closure.index]) }
  open
}
