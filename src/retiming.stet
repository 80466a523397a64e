// Doing all that she has done again, with other times.
part of journal

// An action of hers that the rules wouldn't have allowed with other times, and how many tiles she
// had laid before it.
pub data Obstacle { action: Action, laid: Size, reason: Refusal }

// The same, for an action that would have brought warnings that she hasn't answered.
pub data Question { action: Action, laid: Size, warnings: List<Warning> }

// All that she has done, done again from the start on the same job with other times. It fails
// with an Obstacle if it can't be. The new journal is as if she had said yes to the questions, so
// it mustn't replace this one until she has.
pub fn Journal.retimed(self, job: Job) -> (Journal, List<Question>) {
  claim if succeeds { identical(result.0.rehearsal.job, Frozen.of(job)) }

  // Nothing is lost or reordered, so the next retime has the same actions to work from as this one.
  claim if succeeds { actions_in(result.0.entries) == actions_in(@entries) }
  claim if succeeds { leads_to(Rehearsal.new(job), @entries, result.0.rehearsal) }

  var journal = Journal.new(job), questions = List<Question>()
  spec start = journal.rehearsal
  for at, entry in @entries {
    // The new journal has the actions so far, and stands just where they lead.
    invariant leads_to(start, @entries[..at], journal.rehearsal)
    invariant actions_in(journal.entries) == actions_in(@entries[..at])

    if journal.redo(entry) is some(question) { questions.push(question) }
  }

  (journal, questions)
}

pub spec fn actions_in(entries: [Entry]) -> [Action] { entries.map(entry => entry.action) }

// Whether doing these things in order, by the ordinary rules, leads from one state to the other.
pub spec fn leads_to(start: Rehearsal, entries: [Entry], end: Rehearsal) -> Bool {
  last = entries.last() else return identical(start, end)
  any before: Rehearsal {
    leads_to(start, entries[..entries.size - 1], before) and follows(before, last.action, end)
  }
}

// Only a wait with nothing to wait for is passed over.
spec fn follows(before: Rehearsal, action: Action, after: Rehearsal) -> Bool {
  opaque

  (before.after(action) returns next and identical(next, after))
    or (action is :wait_until_set and before.after(action) fails and identical(before, after))
}

// The warnings are worked out afresh, since they depend on which tiles have set.
fn Journal.redo(edit self, entry: Entry) -> Question? {
  claim identical(@rehearsal.job, (old @rehearsal).job)
  claim fails
    == ((old @rehearsal).after(entry.action) fails and entry.action is not :wait_until_set)
  claim if succeeds { follows(old @rehearsal, entry.action, @rehearsal) }
  claim if succeeds { actions_in(@entries) == actions_in(old @entries + [entry]) }

  // It's recorded with just the warnings that are due, and she's asked any that are new.
  claim if succeeds and (old @rehearsal).after(entry.action) returns _ {
    @entries.last() is some(last)
      and @has_added(entry.action, last.warnings, old @entries)
      and are_warnings_for(last.warnings, old @rehearsal, entry.action, @rehearsal)
      and every warning in last.warnings {
        is_accepted(warning, entry.ever_accepted)
          != (result is some(asked) and asked.warnings.has(warning))
      }
  }

  (action, laid) = (entry.action, @rehearsal.laid_count())
  (next, after) = @preview(action) catch reason {
    if reason is not :nothing_setting { fail Obstacle { action, laid, reason } }
    idle = Entry { ..entry, ended: @rehearsal.now, at: @rehearsal.at, warnings: [], is_idle: true }
    @record(idle, @rehearsal, @access)
    return none
  }

  warnings = access.warnings(@access, action, after)
  proof access.surveys_suffice(warnings, @access, after, @rehearsal, action, next)
  unasked = warnings.filter(warning => not is_accepted(warning, entry.ever_accepted))
  ever_accepted = entry.ever_accepted + unasked
  @record(Entry { action, ended: next.now, at: next.at, warnings, ever_accepted }, next, after)
  if unasked.is_empty() { none } else { Question { action, laid, warnings: unasked } }
}

// A yes to losing some pieces of floor isn't a yes to losing more.
fn is_accepted(warning: Warning, accepted: [Warning]) -> Bool {
  :floor(count) = warning else return accepted.has(warning)
  accepted.any(earlier => earlier is :floor(allowed) and count <= allowed)
}
