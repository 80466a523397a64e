// When there's a way from the door to the bathroom, looking back over a finished rehearsal.
import ./job { Job }
import ./journal { Entry }
import ./rehearsal { remove_spots_on }
import ./walking

// Nobody can step on this piece after the second `from`, and before the second `until`.
pub data Closure { index: Size, from: Int, until: Int }

// Each closure starts with a spread, and lasts until that's scraped up or its tile has set.
pub fn closures_in(job: Job, entries: [Entry]) -> List<Closure> {
  var closures = List<Closure>(), spread_from = Map<Size, Int>(), began = 0
  for entry in entries {
    if entry.action is :spread(index) { spread_from[index] = began }
    if entry.action is :scrape(index) | :lay(index) {
      setting_time = if entry.action is :lay(_) { job.setup.adhesive.setting_time } else { 0 }
      closures.push(Closure { index, from: spread_from[index], until: entry.ended + setting_time })
    }

    began = entry.ended
  }

  closures
}

// The first second after this one at which there's a way to the bathroom.
//
// Each try searches the whole floor, so it rules out a span of seconds at once, by the closures
// that last all through it. The span doubles while those shut the way, and halves while they don't.
pub fn opens_after(job: Job, closures: [Closure], after: Int) -> Int {
  var time = after + 1, span = 1
  loop {
    lasting = closures.filter(closure => closure.from < time and time + span <= closure.until)
    if not has_way_past(job, lasting) {
      time = lasting.map(closure => closure.until).min()
        else panic("a job is refused if its bare floor has no way to the bathroom")
      span *= 2
    } else if span > 1 {
      span /= 2
    } else {
      return time
    }
  }
}

fn has_way_past(job: Job, closures: [Closure]) -> Bool {
  room = job.setup.room
  door = room.bathroom else return true
  var open = copy job.spots
  for closure in closures { remove_spots_on(edit open, job.pieces[closure.index]) }
  walking.distances(open, room.outside()).has(room.beyond(door))
}
