// The state of the interface.
import ./floor_map { Zoom }
import ./form { Field, Form, Reading }
import ./play { Play }
import ./rehearsal { Rehearsal }

// The last two are dialogs over the rehearsal.
pub type Screen = setup | rehearsal | help | quitting

pub type App {
  pub readonly form: Form,
  pub readonly reading: Reading,
  // The last job that the form described, so that its picture stays up while she types.
  pub readonly preview: Frozen<Rehearsal>? = none,
  earlier_plan: Text? = none,
  pub play: Play? = none,
  pub screen: Screen = :setup,
  pub zoom: Zoom = :close,
}
  claim if @reading is :job(job) { @form.has_times_of(job.setup) }

pub fn App.new() -> App {
  form = Form.sample()
  var app = App { form, reading: form.read() }
  app.update_preview()
  app
}

pub fn App.set_field(edit self, field: Field, text: Str) {
  claim @form.texts == (old @form).texts.with_item_at(Int(field), text)

  if @form.texts[Int(field)] == text { return }
  @form.texts[Int(field)] = text
  @reading = @form.read()
  @update_preview()
}

// Replaces any rehearsal that's under way. It does nothing if the form has a mistake.
pub fn App.start(edit self) {
  // Enter alone never loses an unfinished rehearsal.
  claim if (old self).has_unfinished_work() { identical(@play, old @play) }

  // The rehearsal runs on the times that she typed.
  claim if old @reading is :job(_) {
    @play is some(play) and (old @form).has_times_of(play.journal.rehearsal.job.setup)
  }

  :job(job) = @reading else return
  @earlier_plan = @latest_plan()
  @play = Play.new(job)
  @screen = :rehearsal
}

// Starting again doesn't lose a plan, until there's a newer one.
pub fn App.latest_plan(self) -> Text? { @play?.plan else @earlier_plan }

pub fn App.has_unfinished_work(self) -> Bool {
  @play is some(play) and play.plan is none and not play.journal.entries.is_empty()
}

fn App.update_preview(edit self) {
  if @reading is :job(job) { @preview = Frozen.of(Rehearsal.new(job)) }
}
