// The state of the interface.
import ./floor_map { Zoom }
import ./form { Field, Form, Reading }
import ./job { Flaw, Unreached }
import ./journal { Obstacle, Question, actions_in, leads_to }
import ./play { Play }
import ./rehearsal { Rehearsal }
import ./verdict
import ./wording

// `not_retimed` is the form, saying why. `retiming` and `restarting` are dialogs over the form, and
// the last two are dialogs over the rehearsal.
pub type Screen =
  | setup
  | not_retimed(Text)
  | retiming(Retiming)
  | restarting
  | rehearsal
  | help
  | quitting

// The rehearsal with new times, which waits until she has said yes to each question in turn.
pub data Retiming {
  play: Frozen<Play>,
  questions: List<Question>,
  position: Size = 0,  // of the question that's showing
}

pub type App {
  pub readonly form: Form,
  pub readonly reading: Reading,
  // The last job that the form described, so that its picture stays up while she types. It may
  // have floor that's out of reach.
  pub readonly preview: Frozen<Rehearsal>? = none,
  earlier_plan: Text? = none,
  pub play: Play? = none,
  pub screen: Screen = :setup,
  pub zoom: Zoom = :close,
}
  claim if @reading is :job(job) { @form.has_times_of(job.setup) }

pub fn App.new() -> App {
  form = Form.sample()
  var app = App { form, reading: form.read() }
  app.update_preview()
  app
}

pub fn App.set_field(edit self, field: Field, text: Str) {
  claim @form.texts == (old @form).texts.with_item_at(Int(field), text)

  if @form.texts[Int(field)] == text { return }
  @form.texts[Int(field)] = text
  @reading = @form.read()
  if @screen is :not_retimed(_) { @screen = :setup }
  @update_preview()
}

// Starts a rehearsal, or asks first if that would lose one. It does nothing if the form has a
// mistake.
pub fn App.start(edit self) {
  // Enter alone never loses a rehearsal that she has done anything in.
  spec has_history = old @play is some(earlier) and earlier.journal.entries.size > 0
  claim if has_history { identical(@play, old @play) }
  claim if old @reading is :job(_) and has_history { @screen is :restarting }
  claim if old @reading is :job(_) and not has_history {
    @play is some(play) and (old @form).has_times_of(play.journal.rehearsal.job.setup)
  }

  if @reading is not :job(_) { return }
  if @has_work() { @screen = :restarting } else { @start_without_asking() }
}

// Replaces any rehearsal that's under way.
pub fn App.start_without_asking(edit self) {
  // The rehearsal runs on the times that she typed.
  claim if old @reading is :job(_) {
    @play is some(play) and (old @form).has_times_of(play.journal.rehearsal.job.setup)
  }

  :job(job) = @reading else return
  @earlier_plan = @latest_plan()
  @play = Play.new(job)
  @screen = :rehearsal
}

// Gives the rehearsal the form's times, or says why not, or asks first if they bring new warnings.
// It does nothing if the form has a mistake.
pub fn App.retime(edit self) {
  claim identical(@form, old @form)
  claim if old @screen is not :rehearsal and @screen is not :rehearsal {
    identical(@play, old @play)
  }

  // Whether it's taken up at once or waits for her answers, it has the times that she typed.
  claim if old @screen is :setup | :not_retimed(_) {
    match @screen {
      :rehearsal => @play is some(play) and (old self).is_retimed_as(play)
      :retiming(retiming) => (old self).is_retimed_as(retiming.play)
      else => true
    }
  }

  :job(typed) = @reading else return
  play = @play else return
  job = play.journal.rehearsal.job
  (journal, questions) = play.journal.retimed(job.with_times_of(typed.setup)) catch e {
    @screen = :not_retimed(match e {
      Flaw(flaw) => verdict.refusal(flaw)
      Obstacle(obstacle) => wording.obstacle(obstacle, job)
    })

    return
  }

  @ask_or_resume(Retiming { play: Frozen.of(play.resumed_with(journal)), questions })
}

spec fn App.is_retimed_as(self, retimed: Play) -> Bool {
  job = retimed.journal.rehearsal.job
  @play is some(play)
    and @form.has_times_of(job.setup)
    and job.pieces == play.journal.rehearsal.job.pieces
    and actions_in(retimed.journal.entries) == actions_in(play.journal.entries)
    and leads_to(Rehearsal.new(job), actions_in(play.journal.entries), retimed.journal.rehearsal)
    and retimed.has_current_plan()
}

// Says yes to the question that's showing.
pub fn App.accept_question(edit self) {
  :retiming(retiming) = @screen else return
  @ask_or_resume(Retiming { ..retiming, position: retiming.position + 1 })
}

fn App.ask_or_resume(edit self, take retiming: Retiming) {
  if retiming.position < retiming.questions.size {
    @screen = :retiming(retiming)
  } else {
    @play = retiming.play
    @screen = :rehearsal
  }
}

// Starting again doesn't lose a plan, until there's a newer one.
pub fn App.latest_plan(self) -> Text? { @play?.plan else @earlier_plan }

fn App.has_work(self) -> Bool { @play is some(play) and not play.journal.entries.is_empty() }

pub fn App.has_unfinished_work(self) -> Bool { @has_work() and @play?.plan is none }

fn App.update_preview(edit self) {
  job = match @reading {
    :job(job) | :flawed(:floor_out_of_reach(Unreached { job, .. })) => job
    :flawed(_) | :unreadable(_) => return
  }

  @preview = Frozen.of(Rehearsal.new(job))
}
