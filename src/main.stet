// tiling [--save FILE]
//
// Runs the rehearsal on the terminal until the user quits, and then prints her plan.
import cli
import io
import screen_io { ScreenIo }
import terminal
import extra/term_ui as ui
import ./app { App }
import ./view

// Rehearses tiling a floor, and prints the laying plan when you quit.
data Options {
  save: cli.File?,  // also write the plan to this file
}

Options is cli.Cli { save as "--save FILE" }

// How long the program has to finish after a signal such as SIGTERM.
const time_to_stop = 5s

// Takes over the terminal, runs the view until it ends, and then puts the terminal back.
fn run_on_screen(edit app: App) -> ui.Ending {
  (ending, received) = terminal.full_screen(time_to_stop, screen => with ScreenIo = screen.io() {
    ui.run(edit app, (edit draft, edit provider) => with ui.View = edit provider {
      view.show(edit draft)
    })
  })

  // If a signal stopped the program, it exits by that signal once main has returned.
  if received is some(signal) { Signals.exit_with_signal(signal) }
  ending
}

fn main() -> u8 {
  options = cli.read<Options>("tiling") catch e { return cli.report(e) }
  var app = App.new()
  ending = run_on_screen(edit app) catch e {
    return io.report(1, "tiling: can't use the terminal: {e}")
  }

  // A finished plan is handed over however the program ended, and printed even if it can't be
  // saved.
  if app.latest_plan() is some(plan) {
    Console.print(plan.trim_end())
    if options.save is some(file) {
      io.save(file.path(), plan) catch e {
        return io.report(1, "tiling: can't save the plan, so it's only printed above: {e}")
      }
    }
  } else if options.save is not none {
    Log.line("tiling: no rehearsal was finished, so there's no plan to save")
  }

  match ending {
    :quit => 0
    :interrupted => 130  // as a shell reports Ctrl-C
  }
}
