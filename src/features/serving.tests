// Serving the line, and the list that's left at the end.
import ./desk { Desk, down, up }

test "Enter calls the next turn, and then marks it answered" {
  var desk = Desk.new(["Ann: heaps", "Bo: tries"])
  screen = desk.press("\r")
  expect screen.contains("now Ann heaps") and screen.contains("1 Bo tries")
  expect desk.press("\r").contains("1 answered, 0 withdrawn, 0 to follow up")
  expect desk.press("\r\r\r").contains("Nobody is waiting.\n")
}

test "the screen shows each wait, and flags whoever will have to leave first" {
  var desk = Desk.new(["Ann: heaps"])
  screen = desk.press("aBo\r2:15\rtries\t8\r")
  expect screen.contains("2 Bo tries 8 5m 2:15pm") and screen.contains("clears at 2:13pm (13m)")

  later = desk.wait(3m)
  expect later.contains("2 Bo tries 8 5m !2:15pm") and later.contains("1 short of time")
}

test "on a huddle's heading, w withdraws them all, and keys for one question are refused" {
  var desk = Desk.new(["Ann: heaps", "Bo: git", "Cy: heaps"])
  screen = desk.press("1{each("c", "e", "p", "l")}")
  expect screen.contains("Select one of the huddle's questions first.")
  expect desk.press("w").contains("Withdrawn by Ann, Cy.") and desk.app.office.line() == [[1]]
}

test "the last screen lists what wasn't answered or withdrawn" {
  var desk = Desk.new(["Ann: heaps", "Bo: tries", "Cy: stacks", "Di: queues", "Bo: sets"])
  expect desk.press("w{down}f").contains("To follow up with Cy.")
  expect desk.press("\r\r{down}l").contains("Bo left.")
  expect desk.press("q").contains("Ending puts 1 open question on")
  screen = desk.press("e")
  expect screen.contains("1 answered, 1 withdrawn, 3 to follow up")
  expect screen.contains("│ - Bo: sets │\n│ - Cy: stacks │\n│ - Di: queues │")
}

test "the last screen says so if there's nothing to follow up" {
  var desk = Desk.new(["Ann: heaps"])
  expect desk.press("\r\rqe").contains("There's nothing to follow up.")
}

test "all of a follow-up list that's longer than the screen can be scrolled to" {
  // The longest question fills more than a screen by itself.
  filler = " and so on".repeat(each(0, 12, 250))
  entries =
    List.filled_by(if filler.size > 1000 { 2 } else { 30 }, n => "S{n}: begin{n}{filler} end{n}")
  var desk = Desk.new(entries.map(entry => entry[..]))
  var seen = desk.press("qe")
  for _ in 0..80 { seen.add(desk.press(down)) }
  for n in 0..entries.size {
    expect seen.contains("- S{n}: begin{n} ") and seen.contains(" end{n} ")
  }
}
