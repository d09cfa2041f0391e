// huddles [--limit N]
//
// A waiting line for office hours, which fills the terminal.
import cli
import io
import printf
import screen_io { ScreenIo }
import system
import terminal
import zone
import extra/term_ui as ui
import ./app { App }
import ./clock { WallClock }
import ./office { Office }
import ./report
import ./view

// Runs the waiting line for office hours.
data Options {
  limit: Size = 3,  // how often later arrivals may pass a student
}

Options is cli.Cli { limit as "--limit N" }

// How long the program has to finish after a signal such as SIGTERM.
const time_to_stop = 5s

// Takes over the terminal, runs the view until it ends, and then puts the terminal back.
fn run_on_screen(edit app: App) -> ui.Ending {
  (ending, received) = terminal.full_screen(time_to_stop, screen => with ScreenIo = screen.io() {
    ui.run(edit app, (edit draft, edit provider) => with ui.View = edit provider {
      view.show(edit draft, Clock.now())
    })
  })

  // If a signal stopped the program, it exits by that signal once main has returned.
  if received is some(signal) { Signals.exit_with_signal(signal) }
  ending
}

fn main() -> u8 {
  options = cli.read<Options>("huddles") catch e { return cli.report(e) }
  local = zone.local(system.time_zone()) catch e { return io.report(2, "huddles: {e}") }
  var app = App.new(Office.new(options.limit), WallClock.new(local, Clock.now()))
  ending = run_on_screen(edit app) catch e {
    return io.report(1, "huddles: can't use the terminal: {e}")
  }

  // However the screen closed, no question is left out of the report.
  app.end()
  for line in report.lines(app.office) { Console.print(printf.replace_control_chars(line)) }
  match ending {
    :quit => 0
    :interrupted => 130  // as a shell reports Ctrl-C
  }
}
