// The screen where she enters the job, beside a picture of it.
import extra/term_ui as ui
import extra/tui { Style }
import ./app { App }
import ./floor_map { Marks, alarm_style }
import ./form { Field, Reading }
import ./verdict

pub fn show(edit app: App) {
  ui.row(height: :fill, () => {
    ui.panel("The job", width: :fixed(38), () => {
      ui.scroll("fields", takes_focus: false, () => {
        for field in Field.all { field_row(edit app, field) }
      })
    })

    ui.panel("The floor", width: :fill, () => {
      if app.preview is some(preview) {
        marks = Marks { shows_figure: false, highlighted: verdict.named_piece(app.reading) }
        ui.canvas((edit frame) => floor_map.draw(edit frame, preview, marks, :whole_room))
      }
    })
  })

  focused = Field.all.first_where(field => ui.has_focus(field.name)) else Field.room
  ui.column(height: :fixed(2), () => ui.text(focused.hint))
  ui.column(height: :fixed(2), () => {
    if app.screen is :not_retimed(why) {
      ui.text(why, style: alarm_style)
    } else {
      show_verdict(app.reading)
    }
  })

  if ui.is_pressed(:up) { focus_beside(focused, -1) }
  if ui.is_pressed(:down) { focus_beside(focused, 1) }
  if ui.is_pressed(:char('t'), mods: :ctrl) { app.retime() }
  if ui.is_pressed(:escape) {
    if app.play is none { ui.quit() } else { app.screen = :rehearsal }
  }

  keys = if app.play is none {
    "Enter rehearse   Esc quit"
  } else {
    "Enter start again   Esc back   Ctrl-T retime"
  }

  ui.label("Up/Down choose   Ctrl-U clear   {keys}", style: Style { dim: true })
}

fn field_row(edit app: App, field: Field) {
  is_wrong = app.reading is :unreadable(wrong) and wrong == field
  ui.row(() => {
    style = if is_wrong { alarm_style } else { Style { bold: ui.has_focus(field.name) } }
    ui.label(field.label, style: style, width: :fixed(14))

    var text = copy app.form.texts[Int(field)]
    is_submitted = ui.text_input(field.name, edit text)
    app.set_field(field, text)
    if is_submitted { app.start() }
  })
}

fn focus_beside(field: Field, offset: Int) {
  ui.focus(Field.all[(Int(field) + offset).floor_mod(Field.all.size)].name)
}

fn show_verdict(reading: Reading) {
  style = if reading is :job(_) { Style { color: :green } } else { alarm_style }
  for line in verdict.text(reading).lines() { ui.label(line, style: style) }
}
