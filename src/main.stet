// huddles FOLDER [--limit N] [--list]
//
// A waiting line for office hours, which fills the terminal. It's saved in FOLDER at each change,
// and carries on from there if it's started again.
import cli
import io
import printf
import screen_io { ScreenIo }
import system
import terminal
import zone
import extra/term_ui as ui
import ./app { App }
import ./clock { WallClock }
import ./office { Office }
import ./report
import ./storage { Storage }
import ./view

// Runs the waiting line for one session of office hours, and keeps it in FOLDER.
data Options {
  folder: cli.File,
  limit: Size?,  // how often later arrivals may pass a student, 3 by default
  list: Bool,    // print the unanswered questions, and stop
}

Options is cli.Cli { folder as "FOLDER", limit as "--limit N" }

// The line is never swapped for a new one, and the view's claims about keys cover every caller.
claim before App.new(_, _) { not App.new called }
claim never uses App.override_limit except [view.show]
claim never uses App.go_ahead except [view.show]
claim never uses App.undo except [view.show]
claim never uses App.advance except [view.show]
claim never uses App.nest except [view.show]
claim never uses App.set_aside except [view.show]
claim never uses App.toggle_private except [view.show]
claim never uses App.set_time except [view.show]

// The saved line has private questions in it, and this is the only way that any file is written.
claim never uses files except [files.read, io.make_folders, io.lock, io.save_private]

const usual_limit = 3
const time_between_retries = 2s

// How long the program has to finish after a signal such as SIGTERM.
const time_to_stop = 5s

type Failure { message: LogLine }

Failure is Shown {
  fn text(self) -> LogLine { @message }
}

type State { app: App, storage: Storage }

fn load(folder: Path) -> Office? {
  storage.load(folder) catch e { fail Failure { message: "can't read the saved line: {e}" } }
}

fn resume_or_begin(folder: Path, limit: Size?) -> Office {
  saved = load(folder) else return Office.new(limit else usual_limit)
  if limit is some(asked) and asked != saved.pass_limit {
    fail Failure {
      message: "these office hours began with a limit of {saved.pass_limit}, which can't change",
    }
  }

  saved
}

// Students won't wait for a full disk, so the line goes on after a failure, and the save is tried
// again.
fn autosave(edit state: State) {
  claim state.storage.holds(state.app.office) or view.unsaved_warning called

  if state.storage.problem is none or ui.every("retry", time_between_retries) {
    state.storage.save(state.app.office)
  }

  if state.storage.problem is some(problem) { view.unsaved_warning(problem) }
}

// Takes over the terminal, runs the view until it ends, and then puts the terminal back.
fn run_on_screen(edit state: State) -> ui.Ending {
  (ending, received) = terminal.full_screen(time_to_stop, screen => with ScreenIo = screen.io() {
    ui.run(edit state, (edit draft, edit provider) => with ui.View = edit provider {
      // The warning goes on the top row, which is the last to be cut off. The view runs again after
      // any change, so that's still saved before it's drawn.
      autosave(edit draft)
      view.show(edit draft.app, Clock.now())
    })
  }) catch e {
    fail Failure { message: "can't use the terminal: {e}" }
  }

  // If a signal stopped the program, it exits by that signal once main has returned.
  if received is some(signal) { Signals.exit_with_signal(signal) }
  ending
}

fn print_report(office: Office) {
  claim Console.print.calls.size == report.lines(office).size
    and every at, line in report.lines(office) {
      Console.print.calls[at].args.t == printf.replace_control_chars(line)
    }

  for line in report.lines(office) { Console.print(printf.replace_control_chars(line)) }
}

fn hold_office_hours(folder: Path, limit: Size?) -> ui.Ending {
  local = zone.local(system.time_zone())
  io.make_folders(folder)
  _lock = io.lock("{folder}/", 0s) catch io.Error { reason: :busy, .. } {
    fail Failure { message: "this line is already open in another window" }
  }

  office = resume_or_begin(folder, limit)
  var state = State {
    app: App.new(office, WallClock.new(local, Clock.now())),
    storage: Storage.new(folder, office),
  }

  ending = run_on_screen(edit state)
  state.storage.save(state.app.office)
  if state.storage.problem is some(problem) {
    print_report(state.app.office)
    fail Failure {
      message: "can't save the line, so it's printed above: {system.unquoted_line(problem)}",
    }
  }

  if state.app.office.is_over {
    print_report(state.app.office)
  } else {
    Console.print("Office hours aren't over. Run the same command to carry on.")
  }

  ending
}

fn run(options: Options) -> u8 {
  folder = options.folder.path()
  if options.list {
    print_report(load(folder) else fail Failure { message: "that folder has no saved line" })
    return 0
  }

  match hold_office_hours(folder, options.limit) {
    :quit => 0
    :interrupted => 130  // as a shell reports Ctrl-C
  }
}

fn main() -> u8 {
  options = cli.read<Options>("huddles") catch e { return cli.report(e) }
  run(options) catch e { io.report(1, "huddles: {e}") }
}
