// The screen where she enters the job, beside a picture of it.
import extra/term_ui as ui
import extra/tui { Style }
import ./app { App }
import ./floor_map { Marks, alarm_style }
import ./form { Field, Reading }
import ./job { Job, Unreached }
import ./wording

pub fn show(edit app: App) {
  ui.row(height: :fill, () => {
    ui.panel("The job", width: :fixed(38), () => {
      ui.scroll("fields", takes_focus: false, () => {
        for field in Field.all { field_row(edit app, field) }
      })
    })

    ui.panel("The floor", width: :fill, () => {
      if app.preview is some(preview) {
        marks = Marks { shows_figure: false, aim: named_piece(app.reading) }
        ui.canvas((edit frame) => floor_map.draw(edit frame, preview, marks, :whole_room))
      }
    })
  })

  focused = Field.all.first_where(field => ui.has_focus(field.name)) else Field.room
  ui.column(height: :fixed(2), () => ui.text(focused.hint))
  ui.column(height: :fixed(2), () => {
    if app.screen is :not_retimed(why) {
      ui.text(why, style: alarm_style)
    } else {
      verdict(app.reading)
    }
  })

  if ui.is_pressed(:up) { focus_beside(focused, -1) }
  if ui.is_pressed(:down) { focus_beside(focused, 1) }
  if ui.is_pressed(:char('t'), mods: :ctrl) { app.retime() }
  if ui.is_pressed(:escape) {
    if app.play is none { ui.quit() } else { app.screen = :rehearsal }
  }

  keys = if app.play is none {
    "Enter rehearse   Esc quit"
  } else {
    "Enter start again   Esc back   Ctrl-T retime"
  }

  ui.label("Up/Down choose   Ctrl-U clear   {keys}", style: Style { dim: true })
}

fn field_row(edit app: App, field: Field) {
  is_wrong = app.reading is :unreadable(wrong) and wrong == field
  ui.row(() => {
    style = if is_wrong { alarm_style } else { Style { bold: ui.has_focus(field.name) } }
    ui.label(field.label, style: style, width: :fixed(14))

    var text = copy app.form.texts[Int(field)]
    is_submitted = ui.text_input(field.name, edit text)
    app.set_field(field, text)
    if is_submitted { app.start() }
  })
}

fn focus_beside(field: Field, offset: Int) {
  ui.focus(Field.all[(Int(field) + offset).floor_mod(Field.all.size)].name)
}

fn named_piece(reading: Reading) -> Size? {
  match reading {
    :job(job) => job.narrowest_cut?.index
    :flawed(:floor_out_of_reach(unreached)) => unreached.index
    :flawed(_) | :unreadable(_) => none
  }
}

fn verdict(reading: Reading) {
  match reading {
    :job(job) => {
      ui.label(tile_counts(job), style: Style { color: :green })
      ui.label(setting_out(job), style: Style { color: :green })
    }
    :unreadable(:first_tile) =>
      ui.label("First tile: whole, best, or a size no larger than the tile.", style: alarm_style)
    :unreadable(field) => ui.label(
      "{field.label}: out of range, or not written like {field.sample}",
      style: alarm_style,
    )
    :flawed(flaw) => {
      for line in wording.flaw(flaw).lines() { ui.label(line, style: alarm_style) }
      if flaw is :floor_out_of_reach(unreached) {
        ui.label(out_of_reach(unreached), style: alarm_style)
      }
    }
  }
}

fn tile_counts(job: Job) -> Text {
  cut = job.pieces.count(piece => not piece.is_whole(job.setup.pattern))
  counts = "{job.pieces.size - cut} whole and {cut} cut."
  narrowest = job.narrowest_cut else return counts
  "{counts} The narrowest cut piece is {narrowest.length} mm."
}

fn setting_out(job: Job) -> Text {
  first_tile = wording.first_tile(job.setup.pattern)
  narrowest = job.narrowest_cut else return first_tile
  "{first_tile} The narrowest piece is at {wording.corner(job.pieces[narrowest.index])}."
}

fn out_of_reach(unreached: Unreached) -> Text {
  corner = wording.corner(unreached.job.pieces[unreached.index])
  "{wording.first_tile(unreached.job.setup.pattern)} The piece at {corner} is out of reach."
}
