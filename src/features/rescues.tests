// Rescuing a question that's at risk, by r or by a proposal.
import ../samples { three_students }
import ./desk { Desk, up }

test "r makes a harmless rescue at once, and u takes it back" {
  var desk = Desk.new(three_students)
  screen = desk.press("aDi\r+12\rmake\rr")
  expect screen.contains("Moved Di's turn up.") and screen.contains("2 Di make 5 5m 2:12pm")
  expect desk.app.office.line() == [[0], [3], [1], [2]] and desk.app.selected == 1
  _ = desk.press("u")
  expect desk.app.office.line() == [[0], [1], [2], [3]]
}

test "a rescue that would hurt someone asks first" {
  var desk = Desk.new(["Ann: heaps"])
  screen = desk.press("aBo\r+10\rtries\raCy\r\rgit\raDi\r+12\rmake\r")
  expect not screen.contains("press a number")
  expect desk.press("r").contains("No longer reached before they must leave: Bo.")
  expect desk.app.office.line() == [[0], [1], [2], [3]]
  _ = desk.press("y")
  expect desk.app.office.line() == [[0], [3], [1], [2]]
}

test "a rescue that's over the limit waits for o" {
  var desk = Desk.new(three_students, 0)
  expect not desk.press("aDi\r+12\rmake\r").contains("press a number")
  expect desk.press("ry").contains("Passed more often than the limit of 0: Bo (1), Cy (1).")
  expect desk.app.office.line() == [[0], [1], [2], [3]]
  _ = desk.press("o")
  expect desk.app.office.line() == [[0], [3], [1], [2]]
}

test "r says why it makes no rescue" {
  var desk = Desk.new(["Ann: heaps"])
  (keys, reason) = each(
    ("", "Bo's question has no rescue."),
    (up, "Ann's question isn't at risk."),
    ("[\r", "That turn has already been called in."),
    (" {up} {up}{up}", "Select one of the huddle's questions first."),
  )

  _ = desk.press("aBo\r+4\rtries\r{keys}")
  before = copy desk.app.office
  expect desk.press("r").contains(reason)
  expect desk.app.office == before and desk.app.mode is :browsing
}

test "a private question's rescue is proposed, and is accepted by its number" {
  var desk = Desk.new(["Ann: heaps"])
  screen = desk.press("aBo\r\rtries\t10\raCy\r\rgit\t2\t \rt+10\r")
  expect screen.contains("╭ Rescues · press a number")
  expect screen.contains("1 rescue, to wait 5m Cy: [private] git │")
    and desk.app.proposals.size == 1
  rescued = desk.press("1")
  expect desk.app.office.line() == [[0], [2], [1]] and not rescued.contains("*")
  expect rescued.contains("3 Bo tries 10 7m 1/3")
}

test "a rescue is proposed above a merge, and the title says which kinds there are" {
  var desk = Desk.new()
  screen = desk.press("aAnn\r\rheaps\t10\raBo\r\rheaps\t10\raCy\r+15\rgit\t\t \r")
  expect screen.contains("╭ Rescues, and merges that save time · press a number")
  expect screen.contains(
    "│ 1 rescue, to wait 10m Cy: [private] git │\n│ 2 saves 9m heaps Ann, Bo │\n╰"
  )

  rescued = desk.press("1")
  expect rescued.contains("╭ Merges that save time · press a number")
  expect rescued.contains("╮\n│ 1 saves 9m heaps Ann, Bo 5m later for Ann │\n╰")
}

test "the most urgent rescues come first, and the best merge keeps a row" {
  var desk = Desk.new()
  _ = desk.press("aAnn\r\rheaps\t10\raBo\r\rheaps\t10\r")
  screen = desk.press("aCy\r+20\rgit\raDi\r+15\rtries\raEd\r+15\rmake\r")
  expect screen.contains(
    "│ 1 rescue, to wait 10m Di: tries │\n│ 2 rescue, to wait 10m Ed: make │\n"
      + "│ 3 saves 9m heaps Ann, Bo │\n╰"
  )

  expect desk.press("1")
    .contains("│ 1 rescue, to wait 15m Cy: git │\n│ 2 saves 9m heaps Ann, Bo 5m later for Ann │\n╰")
}

test "with no merge, rescues take all three rows, and those who can stay come last" {
  var desk = Desk.new()
  _ = desk.press("aAnn\r\rheaps\t30\raBo\r\rtries\t1\raCy\r+25\rgit\t1\r")
  screen = desk.press("aDi\r+20\rmake\t1\raEd\r\rsets\t1\rt+25\r")
  expect screen.contains(
    "│ 1 rescue, to wait 0m Di: make │\n│ 2 rescue, to wait 0m Cy: git │\n"
      + "│ 3 rescue, to wait 0m Bo: tries │\n╰"
  )
}

test "a rescue moves the whole huddle, and leaves the turn that has been called in" {
  var desk = Desk.new(["Ann: git", "Bo: tries", "Cy: heaps"])
  screen = desk.press("aDi\r+11\rheaps\r {up} \r")
  expect screen.contains("1 rescue, to wait 5m Di: heaps │") and desk.app.proposals.size == 1
  rescued = desk.press("1")
  expect rescued.contains("now Ann git") and desk.app.office.line() == [[2, 3], [1]]
  expect rescued.contains("2 Bo tries 5 11m 1/3")
}

test "two rescues that would make the same move are shown once, as the more urgent" {
  (di_stays, shown) = each(
    (7, "1 rescue, to wait 0m Di: make │\n╰"),
    (8, "1 rescue, to wait 0m Cy: git │\n╰"),
    (11, "1 rescue, to wait 0m Cy: git │\n│ 2 rescue, to wait 5m Di: make │\n╰"),
  )

  var desk = Desk.new(["Ann: heaps", "Bo: tries"])
  expect desk.press("aCy\r+8\rgit\raDi\r+{di_stays}\rmake\r {up} ").contains(shown)
}

test "rescues keep up with the clock, and a long name doesn't hide the wait" {
  var desk = Desk.new(["Ann: heaps", "Bo: tries"])
  expect not desk.press("a{"Cy ".repeat(40)}\r+15\rgit\r").contains("press a number")
  expect desk.wait(1m).contains("1 rescue, to wait 5m Cy Cy")
  expect desk.wait(5m).contains("1 rescue, to wait 0m Cy Cy")
  expect not desk.wait(5m).contains("press a number")
}
