// The state of the interface. This module knows nothing about the screen.
import ./form { Field, Form, Reading }
import ./rehearsal { Rehearsal }

pub type App {
  pub readonly form: Form,
  pub readonly reading: Reading,
  // The last job that the form described, so that its picture stays up while she types.
  pub readonly preview: Frozen<Rehearsal>? = none,
}

pub fn App.new() -> App {
  form = Form.sample()
  var app = App { form, reading: form.read() }
  app.update_preview()
  app
}

pub fn App.set_field(edit self, field: Field, text: Str) {
  if @form.texts[Int(field)] == text { return }
  @form.texts[Int(field)] = text
  @reading = @form.read()
  @update_preview()
}

fn App.update_preview(edit self) {
  if @reading is :job(job) { @preview = Frozen.of(Rehearsal.new(job)) }
}
