// Chooses the screen to show.
import extra/term_ui as ui
import extra/tui { Style }
import ./app { App }
import ./setup_view

// This runs several times for each key, so the state may only change in response to an event.
pub fn show(edit app: App) {
  ui.label("Tiling Toward the Door", style: Style { bold: true })
  setup_view.show(edit app)
}
