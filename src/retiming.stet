// Doing all that she has done again, with other times.
part of journal

// An action of hers that the rules wouldn't have allowed with other times, and how many tiles she
// had laid before it.
pub data Obstacle { action: Action, laid: Size, reason: Refusal }

// The same, for an action that would have brought warnings that she hasn't answered.
pub data Question { action: Action, laid: Size, warnings: List<Warning> }

// Something to do again, with the warnings that she needn't be asked about.
data Deed { action: Action, accepted: List<Warning> }

// All that she has done, done again from the start on the same job with other times. It fails
// with an Obstacle if it can't be. The new journal is as if she had said yes to the questions, so
// it mustn't replace this one until she has.
pub fn Journal.retimed(self, job: Job) -> (Journal, List<Question>) {
  claim if succeeds { identical(result.0.rehearsal.job, Frozen.of(job)) }

  // Nothing is lost or reordered, so the next retime has the same actions to work from as this one.
  claim if succeeds { actions_in(result.0.entries) == actions_in(@entries) }
  claim if succeeds {
    leads_to(Rehearsal.new(job), actions_in(@entries), result.0.rehearsal)
  }

  var journal = Journal.new(job), questions = List<Question>()
  spec start = journal.rehearsal
  for at, deed in deeds_in(@entries) {
    // The new journal has the actions so far.
    invariant actions_in(journal.entries) == actions_in(@entries)[..at]

    // It stands just where they lead.
    invariant leads_to(start, actions_in(@entries)[..at], journal.rehearsal)

    if is_idle(deed.action, journal.rehearsal) {
      journal.keep_idle_wait()
    } else if journal.redo(deed) is some(question) {
      questions.push(question)
    }
  }

  (journal, questions)
}

// All that she did, in order, including each wait that's idle.
pub spec fn actions_in(entries: [Entry]) -> [Action] {
  last = entries.last() else return []
  actions_in(entries[..entries.size - 1]) + [last.action] + waits(last.idle_waits)
}

spec fn waits(count: Int) -> [Action] {
  decreases count

  if count <= 0 { [] } else { waits(count - 1) + [:wait_until_set] }
}

// Whether doing these things in order, by the ordinary rules, leads from one state to the other.
pub spec fn leads_to(start: Rehearsal, actions: [Action], end: Rehearsal) -> Bool {
  last = actions.last() else return identical(start, end)
  any before: Rehearsal {
    leads_to(start, actions[..actions.size - 1], before) and follows(before, last, end)
  }
}

// Only a wait with nothing to wait for is passed over.
spec fn follows(before: Rehearsal, action: Action, after: Rehearsal) -> Bool {
  opaque

  (before.after(action) returns next and identical(next, after))
    or (action is :wait_until_set and before.after(action) fails and identical(before, after))
}

fn deeds_in(entries: [Entry]) -> List<Deed> {
  claim result.map(deed => deed.action) == actions_in(entries)

  // Each action keeps its own answers.
  claim every at, entry in entries {
    result.get(actions_in(entries[..at]).size) is some(deed)
      and deed.accepted == entry.ever_accepted
  }

  var deeds = List<Deed>()
  for entry in entries {
    deeds.push(Deed { action: entry.action, accepted: entry.ever_accepted })
    for _ in 0..entry.idle_waits { deeds.push(Deed { action: :wait_until_set, accepted: [] }) }
  }

  deeds
}

// Whether this is a wait with nothing to wait for.
fn is_idle(action: Action, rehearsal: Rehearsal) -> Bool {
  claim result == (action is :wait_until_set and rehearsal.after(action) fails)
  claim if result { follows(rehearsal, action, rehearsal) }

  action is :wait_until_set and rehearsal.setting_until() is none
}

// It's kept on the entry before it, so undo passes over it, and takes it back with that entry.
fn Journal.keep_idle_wait(edit self) {
  claim actions_in(@entries) == actions_in(old @entries) + [:wait_until_set]
  claim identical(@rehearsal, old @rehearsal)

  edit last = @entries.last() else panic("she could only wait once she had laid a tile")
  last.idle_waits += 1
}

// The warnings are worked out afresh, since they depend on which tiles have set.
fn Journal.redo(edit self, deed: Deed) -> Question? {
  claim identical(@rehearsal.job, (old @rehearsal).job)
  claim fails == ((old @rehearsal).after(deed.action) fails)
  claim if succeeds { follows(old @rehearsal, deed.action, @rehearsal) }
  claim if succeeds {
    actions_in(@entries) == actions_in(old @entries) + [deed.action]
  }

  // It's recorded with just the warnings that are due, and she's asked any that are new.
  claim if succeeds and (old @rehearsal).after(deed.action) returns _ {
    @entries.last() is some(last)
      and @has_added(deed.action, last.warnings, old self)
      and are_warnings_for(last.warnings, old @rehearsal, deed.action, @rehearsal)
      and every warning in last.warnings {
        is_accepted(warning, deed.accepted)
          != (result is some(asked) and asked.warnings.has(warning))
      }
  }

  (action, laid) = (deed.action, @rehearsal.laid_count())
  (next, after, warnings) = @preview(action) catch reason { fail Obstacle { action, laid, reason } }
  to_ask = deed.not_yet_accepted(warnings)
  var entry = Entry.new(action, @rehearsal, next, warnings)
  entry.ever_accepted = deed.accepted + to_ask
  @record(entry, next, after)
  if to_ask.is_empty() { none } else { Question { action, laid, warnings: to_ask } }
}

fn Deed.not_yet_accepted(self, warnings: [Warning]) -> List<Warning> {
  warnings.filter(warning => not is_accepted(warning, @accepted))
}

// A yes to losing some pieces of floor isn't a yes to losing more.
fn is_accepted(warning: Warning, accepted: [Warning]) -> Bool {
  :floor(count) = warning else return accepted.has(warning)
  accepted.any(earlier => earlier is :floor(allowed) and count <= allowed)
}
