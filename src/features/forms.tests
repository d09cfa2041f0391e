// Entering students and their questions, and editing them.
import ../samples { three_students }
import ./desk { Desk, escape, up }

test "students join the line in the order that they're entered" {
  var desk = Desk.new()
  expect desk.press("").contains("Nobody is waiting")
  screen = desk.press("aAnn\r\rrecursion\raBo\r\rpointers\r")
  expect screen.contains("1 Ann recursion") and screen.contains("2 Bo pointers")
}

test "a student's second question joins the back, and can be private from the start" {
  var desk = Desk.new(three_students)
  expect desk.press("c").contains("Another question from Ann")
  expect desk.press("my grade\t9\t \r").contains("4 Ann [private] my grade 9 15m")
  expect desk.app.office.students.size == 3
}

test "editing keeps a question's place, and whatever wasn't retyped" {
  var desk = Desk.new()
  _ = desk.press("aAnn\r3pm\rheaps\raBo\r\rtries\r{up}")
  _ = desk.wait(20h)
  expect desk.press("ee\r\r again\r").contains("1 Anne heaps again 5 0m !3:00pm")
  expect desk.press("e\r\x15+30\r\r").contains("1 Anne heaps again 5 0m 10:30am")
}

test "the form says that Enter at the question saves it" {
  var desk = Desk.new()
  expect desk.press("aAnn\r\rmy grade").contains("Enter saves")
}

test "at each field of each form, Enter does what the hint says" {
  var desk = Desk.new(["Ann: heaps"])
  filled_in = each("aBo\t\ttries", "ctries", "e")
  screen = desk.press(filled_in + "\t".repeat(each(0..5)))
  field = desk.session.focused_name()
  _ = desk.press("\r")
  if desk.app.mode is :browsing {
    expect screen.contains("Enter saves") and desk.app.notice is some(:done(_))
  } else {
    expect screen.contains("Enter goes on") and desk.session.focused_name() != field
  }
}

test "in a field, Alt moves over words and rubs them out" {
  var desk = Desk.new()
  _ = desk.press(each("a", "a\t\t", "t"))
  expect desk.press("teh{escape}\x7fone three{escape}btwo {escape}f?").contains(" one two three? │")
}

test "in a field, Alt+D rubs out the word after the cursor" {
  var desk = Desk.new()
  _ = desk.press("aAnn\r\rone two three{escape}b{escape}b{escape}d2\r")
  expect desk.app.office.questions[0].text == "one 2 three"
}

test "a form with a blank stays open at that field" {
  var desk = Desk.new()
  expect desk.press("a \r\rrecursion\r").contains("Enter a name.")
  expect desk.session.focused_name() == "name" and desk.app.office.students.is_empty()
  expect desk.press(escape).contains("Nobody is waiting")
}

test "a time or an estimate that can't be read is refused" {
  var desk = Desk.new()
  expect desk.press("aBo\rsoon\rtries\t0\r").contains("Enter a time such as")
  expect desk.press("\x15\r\r").contains("Enter a number of minutes")
  expect desk.session.focused_name() == "minutes" and desk.app.office.students.is_empty()
}

test "a form needs a question, which may take a day and no more" {
  var desk = Desk.new()
  expect desk.press("aAnn\r\r\r").contains("Enter a question.")
  expect desk.press("heaps\t1441\r").contains("Enter a number of minutes from 1 to 1440.")
  expect desk.press("\x151440\r").contains("clears at 2:00pm (24h00)")
}

test "two students in line can't share a name, but one can come back" {
  var desk = Desk.new(three_students)
  expect desk.press("aann\r\rsets\r").contains("ann is already in line")
  _ = desk.press(escape)
  expect desk.press("wa Ann \r\rsets\r").contains("3 Ann sets")
}
