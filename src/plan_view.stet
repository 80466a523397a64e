// The screen that a successful rehearsal ends on.
import extra/term_ui as ui
import extra/tui { Style }
import ./play { Play }

pub fn show(edit play: Play, plan: Str) {
  lines = plan.lines()
  ui.label("The floor is done, and you're on the right side of the door.", style: Style {
    color: :green,
  })

  ui.scroll_list("plan", lines.size, line => ui.text(lines[line]))
  ui.label("Up/Down/PgDn scroll   u undo   r room   q quit and print this plan", style: Style {
    dim: true,
  })

  if ui.is_pressed(:char('u')) { play.undo() }
}
