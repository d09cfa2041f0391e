// The professor's desk, where the tests in this folder press keys and read the screen. It runs the
// view with no terminal.
import extra/term_ui as ui
import extra/tui
import ../app { App }
import ../office { Office }
import ../samples { afternoon, office_of, two_pm }
import ../view

pub const escape = "\x1b"
pub const up = "\x1b[A"
pub const down = "\x1b[B"
pub const end = "\x1b[F"

pub data Desk { app: App, session: ui.Session, now: Moment = two_pm }

pub fn Desk.new(entries: [Str] = [], limit: Size = 3) -> Desk { Desk.of(office_of(entries, limit)) }

pub fn Desk.of(take office: Office) -> Desk {
  Desk { app: App.new(office, afternoon()), session: ui.Session.new((80, 24)) }
}

// Types the keys, and returns the text on the screen with one space between words. Before another
// key, Esc stands for Alt.
pub fn Desk.press(edit self, keys: Str) -> Text {
  @session.send_keys(keys)
  drawn = @frame()
  if @app.is_escape_held { return @wait(1ms) }
  drawn.text().lines().map(line => line.words().list().join(" ")).join("\n")
}

pub fn Desk.frame(edit self) -> tui.Frame {
  @session.render((edit provider) => with ui.View = edit provider { view.show(edit @app, @now) })
}

// Lets time go by with no key pressed, and returns the screen.
pub fn Desk.wait(edit self, span: Duration) -> Text {
  @now += span
  @session.advance(span)
  @press("")
}
