// What the screen shows, and what each key does.
import extra/term_ui as ui
import ./app { App }

pub fn show(edit app: App) {
  whole = app.pieces.count(piece => piece.is_whole(app.pattern))
  ui.panel("Tiling Toward the Door", height: :fill, () => {
    ui.label("{whole} whole, {app.pieces.size - whole} cut")
  })

  if ui.is_pressed(:char('q'), help: "quit") { ui.quit() }
  ui.key_help()
}
