// A Session runs the view with no terminal.
import ./office { Office }

type Desk { app: App, session: ui.Session }

fn Desk.new() -> Desk {
  Desk { app: App.new(Office.new()), session: ui.Session.new((80, 24)) }
}

// Types the keys, and returns the text on the screen.
fn Desk.press(edit self, keys: Str) -> Text {
  @session.send_keys(keys, uses_alt: false)
  @session.render((edit provider) => with ui.View = edit provider { show(edit @app) }).text()
}

test "students join the line in the order that they're entered" {
  var desk = Desk.new()
  expect desk.press("").contains("Nobody is waiting")
  screen = desk.press("aAnn\rrecursion\raBo\rpointers\r")
  expect screen.contains("1 Ann: recursion") and screen.contains("2 Bo: pointers")
}

test "a form with a blank stays open at that field" {
  var desk = Desk.new()
  expect desk.press("a \rrecursion\r").contains("Enter a name.")
  expect desk.session.focused_name() == "name" and desk.app.office.students.is_empty()
  expect desk.press("\x1b").contains("Nobody is waiting")
}
