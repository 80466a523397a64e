// A rehearsal as she plays it: the piece that she's aiming at, and the warning that she has to
// answer.
import ./access { are_warnings_for, cuts_nothing_off }
import ./job { Job }
import ./journal { Journal, Risk }
import ./plan
import ./rehearsal { Action }
import ./walking { Direction }
import ./wording

pub type Play {
  pub readonly journal: Journal,
  // The untiled pieces that she can work on from where she is, the most pressing first.
  pub readonly in_reach: List<Size> = [],
  pub readonly aim: Size? = none,
  pub readonly risk: Risk? = none,
  pub readonly notice: Text = "",
  pub readonly plan: Text? = none,  // once the rehearsal has succeeded
}
  claim every method {
    identical(@journal.rehearsal.job, (old @journal).rehearsal.job)
  }
  // A warning that's showing is true of the floor as it is now.
  claim if @risk is some(risk) { risk.is_true_of(@journal.rehearsal) }
  // While it waits for its answer, nothing else changes.
  claim every pub method except [accept_risk, decline_risk] {
    if old @risk is not none { identical(self, old self) }
  }
  // Only saying yes cuts anything off, or undoing back to a time when it was.
  claim every pub method except [accept_risk, undo] {
    cuts_nothing_off((old @journal).rehearsal, @journal.rehearsal)
  }
  // The plan that she's given is never out of date.
  claim every pub method {
    if (old self).has_current_plan() { @has_current_plan() }
  }

pub spec fn Play.has_current_plan(self) -> Bool { @plan == plan.write(@journal) }

pub fn Play.new(job: Job) -> Play {
  claim result.has_current_plan()
  claim identical(result.journal.rehearsal.job, Frozen.of(job))

  var play = Play { journal: Journal.new(job) }
  play.refresh()
  play
}

// Carries on from a journal that has been retimed. She's in the same place, so her aim stays.
pub fn Play.resumed_with(self, take journal: Journal) -> Play {
  claim identical(result.journal, old journal) and result.has_current_plan()

  var play = Play { journal }
  play.refresh()
  play.aim = @aim
  play
}

pub fn Play.request(edit self, action: Action) {
  claim if old @risk is not none or @risk is not none { identical(@journal, old @journal) }

  // What she asked for is what's done, or what she's warned about.
  claim if old @risk is none and (old @journal).rehearsal.after(action) returns next {
    match @risk {
      some(risk) => risk.action == action
      none => identical(@journal.rehearsal, next)
        and are_warnings_for([], (old @journal).rehearsal, action, next)
    }
  }

  claim if (old @journal).rehearsal.after(action) fails { identical(@journal, old @journal) }

  if @risk is not none { return }
  @notice.clear()
  @risk = @journal.request(action) catch reason {
    @notice = wording.refusal(reason, @journal.rehearsal)
    return
  }

  if @risk is none { @follow(action) }
}

pub fn Play.accept_risk(edit self) {
  claim @risk is none
  claim match old @risk {
    some(risk) => identical(@journal.rehearsal, (old @journal).rehearsal.after(risk.action))
    none => identical(self, old self)
  }

  risk = @risk.take() else return
  @journal.insist(risk) catch _ { panic("nothing has changed since this action was previewed") }
  @follow(risk.action)
}

pub fn Play.decline_risk(edit self) {
  claim @risk is none and identical(@journal, old @journal)

  @risk = none
}

pub fn Play.undo(edit self) {
  if @risk is not none { return }
  @notice = if @journal.undo() { "" } else { "There's nothing to undo." }
  @refresh()
}

// What the piece that she's aiming at needs next.
pub fn Play.next_task(self) -> Action? {
  index = try @aim
  match @journal.rehearsal.condition(index) {
    :bare => :spread(index)
    :wet => :lay(index)
    :dried => :scrape(index)
    :fresh | :set => none
  }
}

pub fn Play.work(edit self) {
  if @risk is not none { return }
  if @next_task() is some(task) { @request(task) } else { @notice = nothing_in_reach }
}

pub fn Play.scrape(edit self) {
  if @risk is not none { return }
  if @aim is some(index) { @request(:scrape(index)) } else { @notice = nothing_in_reach }
}

const nothing_in_reach = "There's nothing to tile within reach. Move with the arrows."

pub fn Play.aim_at_next(edit self) {
  if @risk is not none { return }
  current = @aim else return
  position = @in_reach.find(current) else panic("she only aims at what's in reach")
  @aim = @in_reach[(position + 1) % @in_reach.size]
  @notice.clear()
}

pub fn Play.aim_toward(edit self, direction: Direction) {
  if @risk is not none { return }
  pieces = @journal.rehearsal.job.pieces
  from = pieces[@aim else return].middle()
  candidates = @in_reach.filter_map(index => {
    to = pieces[index].middle()
    (across, along) = (to.x - from.x, to.y - from.y)
    ahead = across * direction.across + along * direction.along
    aside = (across * direction.along - along * direction.across).abs()
    if ahead > 0 { (ahead + 2 * aside, index) } else { none }
  })

  if candidates.min() is some((_, nearest)) { @aim = nearest }
  @notice.clear()
}

// Her aim stays on a piece until she has tiled it or moved.
fn Play.follow(edit self, action: Action) {
  before = copy @aim
  @refresh()
  if action is not :step(_) and before is some(index) and @in_reach.has(index) { @aim = index }
}

fn Play.refresh(edit self) {
  @look_around()
  @plan = plan.write(@journal)
}

// Adhesive comes first, the oldest before the rest, and then the free floor furthest from the door.
fn Play.look_around(edit self) {
  claim every index, piece in @journal.rehearsal.job.pieces {
    @in_reach.has(index)
      == (@journal.rehearsal.covers[index] is not :tile(_)
        and @journal.rehearsal.job.can_work_from(@journal.rehearsal.at, piece))
  }

  rehearsal = @journal.rehearsal
  door = rehearsal.job.setup.room.outside().center()
  var found = List<Size>()
  for index, piece in rehearsal.job.pieces {
    if rehearsal.covers[index] is :tile(_) { continue }
    if rehearsal.job.can_work_from(rehearsal.at, piece) { found.push(index) }
  }

  @in_reach = found.sorted_by(index => {
    since = if rehearsal.covers[index] is :adhesive(spread) { spread } else { rehearsal.now + 1 }
    piece = rehearsal.job.pieces[index]
    (since, piece.is_under(rehearsal.supplies), -piece.middle().squared_distance_to(door))
  })

  @aim = @in_reach.first()
}
