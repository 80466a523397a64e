// A rehearsal with its history. Every action goes through here, and so is warned about first.
part retiming

import ./access { Access, Warning, are_warnings_for, cuts_nothing_off, describes }
import ./job { Job }
import ./rehearsal { Action, Cover, Refusal, Rehearsal }
import ./walking { Spot }

// Undoing replays from the last checkpoint, so that a large floor isn't copied for every step.
const entries_per_checkpoint = 32

// An action that she did, when she did it, and where it left her.
pub data Entry {
  action: Action,
  began: Int,
  ended: Int,
  at: Spot,
  warnings: List<Warning>,  // what it cuts off with these times
  // Each warning that she has said yes to for it, with any times, so that a retime needn't ask
  // again.
  ever_accepted: List<Warning>,
  // How many times she pressed Z next, with nothing to wait for under these times. Such a wait has
  // no entry of its own, and only a retime looks at it.
  idle_waits: Size = 0,
}

fn Entry.new(action: Action, before: Rehearsal, after: Rehearsal, warnings: [Warning]) -> Entry {
  Entry {
    action,
    began: before.now,
    ended: after.now,
    at: after.at,
    warnings,
    ever_accepted: warnings,
  }
}

// An action that she has been warned about, and the pieces that would be isolated after it.
pub data Risk { action: Action, warnings: List<Warning>, isolated: Set<Size> }

pub spec fn Risk.is_true_of(self, rehearsal: Rehearsal) -> Bool {
  opaque

  not @warnings.is_empty()
    and rehearsal.after(@action) returns next
    and are_warnings_for(@warnings, rehearsal, @action, next)
}

// Whether these entries lay each tile that's on the floor once, and lay no other.
pub spec fn account_for(entries: [Entry], covers: [Cover]) -> Bool {
  every index in 0..covers.size {
    entries.count(entry => entry.action == :lay(index))
      == if covers[index] is :tile(_) { 1 } else { 0 }
  }
}

pub type Journal {
  pub readonly rehearsal: Rehearsal,
  pub readonly access: Access,
  pub readonly entries: List<Entry> = [],
  checkpoints: List<Frozen<Rehearsal>> = [],
}
  claim describes(@access, @rehearsal)
  claim account_for(@entries, @rehearsal.covers)
  claim @checkpoints.size == @entries.size.ceil_div(entries_per_checkpoint)
  claim every at, checkpoint in @checkpoints {
    account_for(@entries[..at * entries_per_checkpoint], checkpoint.covers)
  }
  // The job, and so the setting time, is the same from start to finish, even after an undo.
  claim every checkpoint in @checkpoints { identical(checkpoint.job, @rehearsal.job) }
  claim every pub method { identical(@rehearsal.job, (old @rehearsal).job) }

// Whether the entries are the earlier ones, and then this action as it has just ended.
pub spec fn Journal.has_added(self, action: Action, warnings: [Warning], earlier: Journal) -> Bool {
  @entries.last() is some(last)
    and @entries == earlier.entries + [last]
    and last.action == action
    and last.warnings == warnings
    and last.began == earlier.rehearsal.now
    and last.ended == @rehearsal.now
    and last.at == @rehearsal.at
    and last.idle_waits == 0
}

pub fn Journal.new(job: Job) -> Journal {
  claim identical(result.rehearsal.job, Frozen.of(job))

  rehearsal = Rehearsal.new(job)
  Journal { rehearsal, access: access.survey(rehearsal) }
}

// Does the action, unless there's something to warn about. Then it does nothing, and says what.
pub fn Journal.request(edit self, action: Action) -> Risk? {
  claim if fails or result is not none { identical(self, old self) }

  // An action that the rules allow is either rightly warned about, or needs no warning and is done.
  claim if (old @rehearsal).after(action) returns _ { succeeds }
  claim if succeeds and result is some(risk) {
    risk.action == action and risk.is_true_of(@rehearsal)
  }

  claim if succeeds and result is none {
    identical(@rehearsal, (old @rehearsal).after(action))
      and @has_added(action, [], old self)
      and are_warnings_for([], old @rehearsal, action, @rehearsal)
  }

  // Nothing is cut off without a warning.
  claim cuts_nothing_off(old @rehearsal, @rehearsal)

  (next, after, warnings) = @preview(action)
  if not warnings.is_empty() { return Risk { action, warnings, isolated: after.isolated } }
  @record(Entry.new(action, @rehearsal, next, []), next, after)
  none
}

// Does what she was warned about.
pub fn Journal.insist(edit self, risk: Risk) {
  claim if succeeds { identical(@rehearsal, (old @rehearsal).after(risk.action)) }
  claim if succeeds { @has_added(risk.action, risk.warnings, old self) }

  next = @rehearsal.after(risk.action)
  after = access.survey(next)
  @record(Entry.new(risk.action, @rehearsal, next, risk.warnings), next, after)
}

// How things would stand after the action, and what it would cut off.
fn Journal.preview(self, action: Action) -> (Rehearsal, Access, List<Warning>) {
  next = @rehearsal.after(action)
  after = access.survey(next)
  warnings = access.warnings(@access, action, after)
  proof access.surveys_suffice(warnings, @access, after, @rehearsal, action, next)
  (next, after, warnings)
}

fn Journal.record(edit self, take entry: Entry, take next: Rehearsal, take after: Access) {
  proved require describes(after, next) and identical(next.job, @rehearsal.job)
  proved require account_for(@entries + [entry], next.covers)
  claim @entries == old @entries + [old entry]

  if @entries.size % entries_per_checkpoint == 0 { @checkpoints.push(Frozen.of(@rehearsal)) }
  @entries.push(entry)
  @rehearsal = next
  @access = after
}

// Takes back the last action, or the whole of the last walk. Returns false if there's none.
pub fn Journal.undo(edit self) -> Bool {
  claim @entries.is_prefix_of(old @entries) and result == (@entries.size < old @entries.size)

  kept = first_to_undo(@entries) else return false
  checkpoint = kept / entries_per_checkpoint
  earlier = replayed(@checkpoints[checkpoint], @entries[checkpoint * entries_per_checkpoint..kept])
  @access = access.survey(earlier)
  @rehearsal = earlier
  @entries.truncate(kept)
  @checkpoints.truncate(kept.ceil_div(entries_per_checkpoint))
  true
}

fn first_to_undo(entries: [Entry]) -> Size? {
  claim if result is some(first) { first < entries.size }

  last = try entries.last()
  if last.action is not :step(_) { return entries.size - 1 }
  before_walk = entries.find_last_where(entry => entry.action is not :step(_)) else return 0
  before_walk + 1
}

fn replayed(start: Rehearsal, entries: [Entry]) -> Rehearsal {
  claim identical(result.job, start.job)
  claim lay_the_difference(entries, start.covers, result.covers)

  var rehearsal = copy start
  for entry in entries {
    rehearsal.act(entry.action) catch _ { panic("an action that was done once can be done again") }
  }

  rehearsal
}

spec fn lay_the_difference(entries: [Entry], before: [Cover], after: [Cover]) -> Bool {
  before.size == after.size and every index in 0..after.size {
    entries.count(entry => entry.action == :lay(index))
        + (if before[index] is :tile(_) { 1 } else { 0 })
      == if after[index] is :tile(_) { 1 } else { 0 }
  }
}
