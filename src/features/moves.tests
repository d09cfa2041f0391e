// Huddling and reordering by hand, and the dialog that asks first.
import ../samples { three_students }
import ./desk { Desk, down, end, escape, up }

test "Space picks a question up and nests it, and x takes it out again" {
  var desk = Desk.new(three_students)
  expect desk.press("{down}{down} ").contains("Picked up Cy.")
  screen = desk.press("{up}{up} ")
  expect screen.contains("1 Huddle of 2 6 0m") and screen.contains("· Cy git 5 0/3")
  expect screen.contains("2 Bo tries 5 6m 1/3")
  expect desk.press("x").contains("2 Bo tries 5 5m 0/3")
    and desk.app.office.line() == [[0], [1], [2]]
}

test "leaving a huddle doesn't jump the line when an urgent student is at the front" {
  var desk = Desk.new(["Ann: heaps", "Bo: tries", "Cy: tries", "Di: git"])
  expect desk.press("{down}{down}{down}[[[1").contains("Huddled Bo, Cy.")
  expect desk.press("{down}{down}x").contains("Took Cy out of the huddle.")
  expect desk.app.office.line() == [[3], [0], [1], [2]]
}

test "a turn moves a step at a time, or straight to a place" {
  var desk = Desk.new(three_students)
  expect desk.press("[").contains("can't go any earlier")
  _ = desk.press("]]")
  expect desk.app.office.line() == [[1], [2], [0]]
  _ = desk.press(" {up}{up}b")
  expect desk.app.office.line() == [[0], [1], [2]] and desk.app.selected == 0
}

test "a move that would change nothing is refused, and what was picked up stays picked up" {
  var desk = Desk.new(three_students)
  expect desk.press("{end}x").contains("That question isn't in a huddle.")
  expect desk.press("]").contains("That turn can't go any later.")
  expect desk.press("  ").contains("That wouldn't change the line.")
  screen = desk.press("w")
  expect screen.contains("Picked up Cy.") and screen.contains("0 withdrawn")
  _ = desk.press(escape)
  expect desk.press("w").contains("Withdrawn by Cy.")
}

test "a turn that has been called in can't be picked up, moved, split or overtaken" {
  var desk = Desk.new(three_students)
  expect desk.press("\r{each("]", " ", "x", "{down} {up}b")}").contains("already been called in")
  expect desk.app.office.line() == [[1], [2]]
}

test "going over the limit takes the override key, each time" {
  var desk = Desk.new(three_students, 0)
  expect desk.press("]").contains("Passed more often than the limit of 0: Ann (1).")
  _ = desk.press("y\r ]{escape}")
  expect desk.app.office.line() == [[0], [1], [2]]
  expect desk.press("]o").contains("2 Ann heaps 5 5m !1/0")
  expect desk.press("]").contains("limit of 0: Ann (2).")
}

test "a move that would make someone miss their turn asks first" {
  var desk = Desk.new()
  screen = desk.press("aAnn\r+7\rheaps\raBo\r\rtries\r[")
  expect screen.contains("No longer reached before they must leave: Ann.")
  expect desk.app.office.line() == [[0], [1]]
  expect desk.press("y").contains("2 Ann heaps 5 5m !2:07pm 1/3")
}

test "a move that would take the few minutes that someone has asks first" {
  var desk = Desk.new()
  screen = desk.press("aAnn\r+4\rheaps\raBo\r\rtries\r[")
  expect screen.contains("less of their turn before they must leave: Ann.")
  expect not screen.contains("No longer reached") and not screen.contains("no difference")
  expect desk.press(escape).contains("1 short of time") and desk.app.office.line() == [[0], [1]]
  expect desk.press("[y").contains("1 Bo tries") and desk.app.office.line() == [[1], [0]]
}

test "a move that would take some of a student's minutes waits for y, or for o over the limit" {
  (limit, word, other) = each((3, "y", "o"), (0, "o", "y"))
  var desk = Desk.new([], limit)
  screen = desk.press("aAnn\r+8\rheaps\t10\raBo\r\rtries\t2\r[{other}")
  expect screen.contains("less of their turn before they must leave: Ann.")
  expect desk.app.office.line() == [[0], [1]]
  expect desk.press(word).contains("2 Ann heaps 10 2m !2:08pm")
}

test "someone who would get no minutes anyway doesn't hold up a move" {
  var desk = Desk.new()
  screen = desk.press("aAnn\r\rheaps\t10\raBo\r+10\rtries\raCy\r\rgit\r[")
  expect screen.contains("Moved Cy earlier.") and desk.app.office.line() == [[0], [2], [1]]
}

test "an open dialog names whoever the change would strand by now" {
  var desk = Desk.new()
  _ = desk.press("aAnn\r+7\rheaps\raBo\r+16\rtries\raCy\r\rgit\r")
  expect desk.press(" {up}{up}b").contains("before they must leave: Ann.")
  expect desk.wait(2m).contains("before they must leave: Ann, Bo.")

  // Ann's time runs out, and then Bo has four minutes to lose, then one, and in the end none.
  for span in [5m, 3m] {
    screen = desk.wait(span)
    expect screen.contains("less of their turn before they must leave: Bo.")
    expect not screen.contains("No longer reached")
  }

  expect desk.wait(1m).contains("no difference to who is reached in time")
  expect desk.press("y").contains("1 Cy git")
}

test "the dialog gives each kind of harm in order, and the limit last" {
  var desk = Desk.new([], 0)
  _ = desk.press("aAnn\r+5\rheaps\raBo\r+8\rgit\raCy\r\rtries\rt+8\r")
  screen = desk.press(" {up}{up}b")
  positions = [
    "No longer reached before they must leave: Ann.",
    "Would have less of their turn before they must leave: Bo.",
    "Would be past the stop: Bo.",
    "Passed more often than the limit of 0: Ann (1), Bo (1).",
  ].map(reason => screen.find_bytes(reason) else panic("{screen} doesn't have {reason}"))

  expect positions.is_sorted()
  expect desk.press("o").contains("\nMoved Cy. The limit was overridden.\n")
}

test "those who would lose time are named, however many others would go over the limit" {
  entries = List.filled_by(70, n => "Student Number{n}: topic{n}")
  var desk = Desk.new(entries.map(entry => entry[..]), 0)
  screen = desk.press("e\r+4\r\r{down}e\r+10\r\r{end} {up.repeat(69)}b")
  expect screen.contains("No longer reached before they must leave: Student Number1.")
  expect screen.contains("less of their turn before they must leave: Student ")
  expect screen.contains("│ Number0. ") and screen.contains("Passed more often")
}

test "while a change waits for the professor's word, no other key changes the line" {
  // Bo's move would strand Ann, and with a limit of 0 it would also take an override.
  (limit, word) = each((0, "o"), (1, "y"))
  var desk = Desk.new([], limit)
  _ = desk.press("aAnn\r+7\rheaps\raBo\r\rtries\raCy\r\rtries\r{up}[")
  desk.session.resize(each((80, 24), (1, 1)))
  asked = copy desk.app.office
  for key in List.filled_by(95, at => "{Char(u8(32 + at))}") + ["\r", "\t", up, down] {
    if key != word { _ = desk.press(key) }
    expect desk.app.office == asked and desk.app.mode is :confirming(_)
  }

  _ = desk.press(word + word)
  expect desk.app.office.line() == [[1], [0], [2]]
}
