// dinner
//
// Runs the form on the terminal until the cook quits.
import cli
import io
import screen_io { ScreenIo }
import system
import terminal
import zone { Zone }
import extra/term_ui as ui
import ./app { App }
import ./dinner { TimeOfDay }
import ./notebook { Notebook }
import ./view

// Asks what's for dinner and when, and works out an order of jobs that one cook can manage.
data Options is cli.Cli {}

// How long the program has to finish after a signal such as SIGTERM.
const time_to_stop = 5s

// The mouse is left to the terminal, so that the list can be selected and copied.
const screen_options = ui.Options { uses_mouse: false, uses_alt: false }

fn time_now(local: Zone) -> TimeOfDay {
  time = local.to_local(Clock.now()).time
  time.hour * 60 + time.minute
}

// Takes over the terminal, runs the view until it ends, and then puts the terminal back.
fn run_on_screen(edit app: App, local: Zone) -> ui.Ending {
  (ending, received) = terminal.full_screen(time_to_stop, screen => with ScreenIo = screen.io() {
    ui.run(edit app, screen_options, (edit draft, edit provider) => with ui.View = edit provider {
      _ = ui.every("clock", 10s)  // This keeps "now" up to date on the screen.
      view.show(edit draft, time_now(local))
    })
  })

  // If a signal stopped the program, it exits by that signal once main has returned.
  if received is some(signal) { Signals.exit_with_signal(signal) }
  ending
}

fn main() -> u8 {
  _ = cli.read<Options>("dinner") catch e { return cli.report(e) }
  local = zone.local(system.time_zone()) catch e { return io.report(1, "dinner: {e}") }
  var app = App { notebook: Notebook() }
  ending = run_on_screen(edit app, local) catch e {
    return io.report(1, "dinner: can't use the terminal: {e}")
  }

  match ending {
    :quit => 0
    :interrupted => 130  // as a shell reports Ctrl-C
  }
}
