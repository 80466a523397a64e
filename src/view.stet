// Chooses the screen to show, and handles the keys that lead from one to another.
import extra/term_ui as ui
import extra/tui { Style }
import ./app { App, Retiming }
import ./floor_map { alarm_style }
import ./plan_view
import ./play_view
import ./setup_view
import ./wording

// This runs several times for each key, so the state may only change in response to an event.
pub fn show(edit app: App) {
  ui.label("Tiling Toward the Door", style: Style { bold: true })
  if edit app.play is some(play) and app.screen is :rehearsal | :help | :quitting {
    match play.plan {
      some(plan) => plan_view.show(edit play, plan)
      none => play_view.show(edit play, app.zoom)
    }

    if play.risk is none { rehearsal_keys(edit app) }
  } else {
    setup_view.show(edit app)
  }

  if app.screen is :retiming(retiming) { retime_dialog(edit app, retiming) }
  if app.screen is :restarting { restart_dialog(edit app) }
  if app.screen is :help { help_dialog(edit app) }
  if app.screen is :quitting { quit_dialog(edit app) }
}

fn rehearsal_keys(edit app: App) {
  if ui.is_pressed(:char('v')) {
    app.zoom = if app.zoom is :close { :whole_room } else { :close }
  }

  if ui.is_pressed(:char('r')) { app.screen = :setup }
  if ui.is_pressed(:char('?')) { app.screen = :help }

  // The key is next to the ones that aim, so a slip mustn't throw the rehearsal away.
  if ui.is_pressed(:char('q')) {
    if app.has_unfinished_work() { app.screen = :quitting } else { ui.quit() }
  }
}

fn help_dialog(edit app: App) {
  ui.dialog("help", "How to rehearse", width: :fixed(66), () => {
    play_view.help()
    ui.label("")
    if ui.is_pressed(:escape, help: "close") or ui.is_pressed(:char('?')) {
      app.screen = :rehearsal
    }

    ui.key_help()
  })
}

fn retime_dialog(edit app: App, retiming: Retiming) {
  question = retiming.questions[retiming.position]
  title = "These times bring a new warning ({retiming.position + 1} of {retiming.questions.size})"
  ui.dialog("retime", title, width: :fixed(66), () => {
    ui.text(wording.question(question, retiming.play.journal.rehearsal.job), style: alarm_style)
    if ui.is_pressed(:char('n'), help: "keep the old times") or ui.is_pressed(:escape) {
      app.screen = :setup
    }

    if ui.is_pressed(:char('y'), help: "do it anyway") { app.accept_question() }
    ui.key_help()
  })
}

fn restart_dialog(edit app: App) {
  ui.dialog("restart", "Start again, and lose this rehearsal?", width: :fixed(66), () => {
    ui.text("Ctrl-T on the form keeps this rehearsal, with the new times.")
    if ui.is_pressed(:char('n'), help: "go back") or ui.is_pressed(:escape) { app.screen = :setup }
    if ui.is_pressed(:char('y'), help: "start again") { app.start_without_asking() }
    ui.key_help()
  })
}

fn quit_dialog(edit app: App) {
  ui.dialog("quit", "Quit, and lose this rehearsal?", () => {
    if ui.is_pressed(:char('n'), help: "go on") or ui.is_pressed(:escape) {
      app.screen = :rehearsal
    }

    if ui.is_pressed(:char('y'), help: "quit") { ui.quit() }
    ui.key_help()
  })
}
