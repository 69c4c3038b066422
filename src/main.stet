// dinner [--print] [--folder FOLDER]
//
// Runs the form on the terminal until the cook quits, and saves his notebook as it changes.
import cli
import io
import screen_io { ScreenIo }
import system
import terminal
import zone { Zone }
import extra/term_ui as ui
import ./app { App }
import ./dinner { TimeOfDay }
import ./notebook { Notebook }
import ./storage
import ./timed_list
import ./view

// Asks what's for dinner and when, and works out an order of jobs that one cook can manage.
data Options {
  print: Bool,        // print the last timed list, and don't open the form
  folder: cli.File?,  // keep the notebook here, and not in ~/.local/share/dinner
}

Options is cli.Cli { folder as "--folder FOLDER" }

// Nothing is saved unless the notebook could be read, and no file is changed in any other way.
claim before storage.save(_, _) { storage.load returned _ }
claim never uses files except [files.read, storage.save, io.make_folders, io.lock]

// How long the program has to finish after a signal such as SIGTERM.
const time_to_stop = 5s
const save_interval = 250ms

const bell = "\x07"

// The mouse is left to the terminal, so that the list can be selected and copied.
const screen_options = ui.Options { uses_mouse: false, uses_alt: false }

data Failure { message: LogLine }

Failure is Shown {
  fn text(self) -> LogLine { @message }
}

// `saved` is the notebook that would be loaded now. It's none after a save has failed, since that
// may still have replaced the file.
type State { app: App, saved: Notebook? }

fn time_now(local: Zone) -> TimeOfDay {
  time = local.to_local(Clock.now()).time
  time.hour * 60 + time.minute
}

fn load(folder: Path) -> Notebook {
  storage.load(folder) catch e {
    fail Failure { message: "can't read {storage.file_in(folder)}, so it's left as it is: {e}" }
  }
}

fn save_changes(folder: Path, edit state: State) {
  if state.saved == state.app.notebook { return }
  state.saved = none
  storage.save(folder, state.app.notebook)
  state.saved = state.app.notebook
}

// Dinner won't wait for a full disk, so the form goes on after a failure, and the save is tried
// again.
fn autosave(folder: Path, edit state: State) {
  if state.saved != state.app.notebook and ui.every("save", save_interval) {
    state.app.save_problem = none
    save_changes(folder, edit state) catch e { state.app.save_problem = "Not saved yet: {e}" }
  }
}

// Takes over the terminal, runs the view until it ends, and then puts the terminal back.
fn run_on_screen(folder: Path, local: Zone, edit state: State) -> ui.Ending {
  (ending, received) = terminal.full_screen(time_to_stop, screen => with ScreenIo = screen.io() {
    ui.run(edit state, screen_options, (edit draft, edit provider) => with ui.View = edit provider {
      _ = ui.every("clock", 1s)  // This keeps "now" up to date on the screen.
      view.show(edit draft.app, time_now(local))
      if draft.app.bell.take_ring() { ScreenIo.write(bell) }
      autosave(folder, edit draft)
    })
  })

  // If a signal stopped the program, it exits by that signal once main has returned.
  if received is some(signal) { Signals.exit_with_signal(signal) }
  ending
}

fn run_form(folder: Path) -> u8 {
  local = zone.local(system.time_zone())

  // Two copies of the form would save over each other's changes.
  io.make_folders(folder)
  _lock = io.lock("{folder}/", 0s) catch io.Error { reason: :busy, .. } {
    fail Failure { message: "the form is already open in another window" }
  }

  saved = load(folder)
  var state = State { app: App { notebook: saved }, saved }
  ending = run_on_screen(folder, local, edit state) catch e {
    save_at_exit(folder, edit state)
    fail Failure { message: "can't use the terminal: {e}" }
  }

  save_at_exit(folder, edit state)
  if ending is :interrupted { return 130 }  // as a shell reports Ctrl-C

  // The list stays in view after he quits from it.
  if state.app.page is :list(plan) { io.write_stdout(timed_list.to_text(plan)) }
  0
}

fn save_at_exit(folder: Path, edit state: State) {
  save_changes(folder, edit state) catch e {
    fail Failure { message: "your latest changes couldn't be saved: {e}" }
  }
}

fn run(options: Options) -> u8 {
  folder = if options.folder is some(chosen) { chosen.path() } else { storage.usual_folder() }
  if not options.print { return run_form(folder) }

  plan = load(folder).last_plan else fail Failure { message: "no dinner has been planned yet" }
  io.write_stdout(timed_list.to_text(plan))
  0
}

fn main() -> u8 {
  options = cli.read<Options>("dinner") catch e { return cli.report(e) }
  run(options) catch e { io.report(1, "dinner: {e}") }
}
