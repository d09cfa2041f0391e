// The time when the professor must stop.
import ../samples { three_students, two_pm }
import ./desk { Desk, down, end, escape, up }

test "t sets the stop, which is typed as a time to leave is" {
  var desk = Desk.new(three_students)
  expect not desk.press("").contains("stop at")
  screen = desk.press("t{each("+45", "2:45", " 2:45PM ", "14:45")}\r")
  expect screen.contains("stop at 2:45pm") and desk.app.office.stops_at == two_pm + 45m
  expect desk.app.mode is :browsing
}

test "a bad stop is refused, Esc keeps the stop, and an empty box removes it" {
  var desk = Desk.new(three_students)
  expect desk.press("t+10\rtsoon\r").contains("Enter a time such as")
  expect desk.app.mode is :setting_stop(_) and desk.app.office.stops_at == two_pm + 10m
  _ = desk.press(escape)
  expect desk.press("t+20{escape}").contains("stop at 2:10pm")
  expect not desk.press("t{each("", "  ")}\r").contains("stop at")
  expect desk.press("t\r").contains("That wouldn't change the stop.")
  expect desk.press("u").contains("stop at 2:10pm")
  expect not desk.press("u").contains("stop at")
}

test "what's typed in the stop's box does nothing to the line" {
  var desk = Desk.new(["Ann: heaps", "Bo: heaps"])
  start = copy desk.app.office
  _ = desk.press("t1 ]pwflu\r{escape}")
  expect desk.app.office == start and desk.app.mode is :browsing
}

test "those who are past the stop are marked and counted" {
  var desk = Desk.new(three_students)
  screen = desk.press("t+10\r")
  expect screen.contains("stop at 2:10pm 1 past the stop (*)")
  expect screen.contains("2 Bo tries 5 5m 0/3") and screen.contains("3 Cy git 5 *10m 0/3")
  expect not screen.contains("!") and not screen.contains("press a number")
  expect desk.press("tsoon\r").contains("Enter a time such as")
  _ = desk.press(escape)
  expect not desk.press("t+11\r").contains("*")
  expect desk.press("u").contains("3 Cy git 5 *10m 0/3")
}

test "each row of a huddle that's past the stop is marked, and the mark cuts no wait short" {
  var desk = Desk.new(three_students)
  screen = desk.press("e\t\t\t\x15605\r{down} {down} t+1\r")
  expect screen.contains("2 Huddle of 2 6 *10h05") and screen.contains("2 past the stop")
  expect screen.contains("· Bo tries 5 * 0/3") and screen.contains("· Cy git 5 * 0/3")
}

test "a question that's past the stop is announced as it's entered, and no other is" {
  var desk = Desk.new(["Ann: heaps"])
  expect desk.press("t+10\raBo\r\rtries\r").contains("\nEntered a question from Bo.\n")
  screen = desk.press(each("aCy\r\rgit\r", "cgit\r", "a{"Cy ".repeat(40)}\r\rgit\r"))
  expect screen.contains(". It's past the stop.\n") and screen.contains("1 past the stop (*)")
  expect desk.press("e\r\r\r").contains("Corrected") and not desk.press("").contains("It's past")
}

test "nothing happens at the stop, and Enter still calls the next turn" {
  var desk = Desk.new(three_students)
  _ = desk.press("t+10\r")
  before = copy desk.app.office
  expect desk.wait(5m).contains("2 past the stop") and desk.wait(5m).contains("3 past the stop")
  expect desk.app.office == before and desk.app.mode is :browsing
  screen = desk.press("\r")
  expect screen.contains("now Ann heaps 5 0/3") and screen.contains("2 past the stop")
}

test "a move that would put someone past the stop asks first, until the stop is removed" {
  var desk = Desk.new(three_students)
  expect desk.press("t+10\r{end}[").contains("Would be past the stop: Bo.")
  _ = desk.press(escape)
  expect desk.app.office.line() == [[0], [1], [2]]

  screen = desk.press("aDi\r\rmake\r")
  expect screen.contains("from Di. It's past the stop.") and screen.contains("2 past the stop")
  expect desk.press("t\r{up}[").contains("Moved Cy earlier.")
  expect desk.app.office.line() == [[0], [2], [1], [3]]
}

test "a move that would put someone past the stop waits for y, or for o over the limit" {
  (limit, word, other) = each((3, "y", "o"), (0, "o", "y"))
  var desk = Desk.new(three_students, limit)
  expect desk.press("t+10\r{end}[{other}").contains("Would be past the stop: Bo.")
  expect desk.app.office.line() == [[0], [1], [2]]
  expect desk.press(word).contains("3 Bo tries 5 *10m")
}

test "someone who would have got no minutes anyway isn't hurt by the stop" {
  (stays, is_hurt) = each((5, false), (6, true))
  var desk = Desk.new(["Ann: heaps"])
  screen = desk.press("t+10\raBo\r+{stays}\rtries\raCy\r\rgit\r[")
  expect screen.contains("Would be past the stop: Bo.") == is_hurt
  expect screen.contains("Moved Cy earlier.") != is_hurt
}

test "an open dialog names whoever the change would put past the stop by now" {
  var desk = Desk.new(three_students + ["Di: make"])
  expect desk.press("t+12\r{end} {up}{up}{up}b").contains("Would be past the stop: Cy.")
  expect desk.wait(2m).contains("Would be past the stop: Bo.")
  expect desk.wait(5m).contains("Would be past the stop: Ann.")
  expect desk.wait(5m).contains("no difference to who is reached in time")
}

test "the dialog names all of twenty students who'd be past the stop, even if they're late too" {
  var desk = Desk.new([], 0)
  for n in 0..20 { _ = desk.press("aAlexandra Johnston{n}\r+200\rtopic{n}\r") }
  screen = desk.press("t+200\raZed\r\rall of it\t300\r {up.repeat(20)}b")
  (_, some(names)) = screen.cut_text("Would be past the stop:") else panic("it gave no reason")
  (past, _) = names.cut_text("Passed more often")
  for n in 0..20 {
    expect past.contains("Johnston{n}{if n == 19 { "." } else { "," }}")
  }
}
