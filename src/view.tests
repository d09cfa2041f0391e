// A Session runs the view with no terminal.
import ./samples { afternoon, office_of, two_pm }

const down = "\x1b[B"

type Desk { app: App, session: ui.Session, now: Moment = two_pm }

fn Desk.new(entries: [Str] = []) -> Desk {
  Desk { app: App.new(office_of(entries), afternoon()), session: ui.Session.new((80, 24)) }
}

// Types the keys, and returns the text on the screen with one space between words.
fn Desk.press(edit self, keys: Str) -> Text {
  @session.send_keys(keys, uses_alt: false)
  frame = @session.render((edit provider) => with ui.View = edit provider { show(edit @app, @now) })
  frame.text().lines().map(line => line.words().list().join(" ")).join("\n")
}

test "students join the line in the order that they're entered" {
  var desk = Desk.new()
  expect desk.press("").contains("Nobody is waiting")
  screen = desk.press("aAnn\r\rrecursion\raBo\r\rpointers\r")
  expect screen.contains("1 Ann recursion") and screen.contains("2 Bo pointers")
}

test "a form with a blank stays open at that field" {
  var desk = Desk.new()
  expect desk.press("a \r\rrecursion\r").contains("Enter a name.")
  expect desk.session.focused_name() == "name" and desk.app.office.students.is_empty()
  expect desk.press("\x1b").contains("Nobody is waiting")
}

test "Enter calls the next turn, and then marks it answered" {
  var desk = Desk.new(["Ann: heaps", "Bo: tries"])
  screen = desk.press("\r")
  expect screen.contains("now Ann heaps") and screen.contains("1 Bo tries")
  expect desk.press("\r").contains("1 answered, 0 withdrawn, 0 to follow up")
  expect desk.press("\r\r\r").contains("Nobody is waiting.\n")
}

test "the last screen lists what wasn't answered or withdrawn" {
  var desk = Desk.new(["Ann: heaps", "Bo: tries", "Cy: stacks", "Di: queues", "Bo: sets"])
  expect desk.press("w{down}f").contains("To follow up with Cy.")
  expect desk.press("\r\r{down}l").contains("Bo left.")
  expect desk.press("q").contains("Ending puts 1 open question on")
  screen = desk.press("e")
  expect screen.contains("1 answered, 1 withdrawn, 3 to follow up")
  expect screen.contains("│ - Bo: sets │\n│ - Cy: stacks │\n│ - Di: queues │")
}

test "the screen shows each wait, and flags whoever will have to leave first" {
  var desk = Desk.new(["Ann: heaps"])
  screen = desk.press("aBo\r2:15\rtries\t8\r")
  expect screen.contains("2 Bo tries 8 5m 2:15pm") and screen.contains("clears at 2:13pm (13m)")

  desk.now = two_pm + 3m
  later = desk.press("")
  expect later.contains("2 Bo tries 8 5m !2:15pm") and later.contains("1 short of time")
}

test "a time or an estimate that can't be read is refused" {
  var desk = Desk.new()
  expect desk.press("aBo\rsoon\rtries\t0\r").contains("Enter a time such as")
  expect desk.press("\x15\r\r").contains("Enter a number of minutes")
  expect desk.session.focused_name() == "minutes" and desk.app.office.students.is_empty()
}
