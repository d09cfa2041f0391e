// Taking changes back.
import ../samples { three_students }
import ./desk { Desk, escape }

test "u takes back one change at a time, even the end" {
  var desk = Desk.new(three_students)
  start = copy desk.app.office
  expect desk.press("]\rwqeu").contains("Undone: Ended office hours.")
  expect desk.press("u").contains("now Bo tries")
  _ = desk.press("uu")
  expect desk.app.office == start and desk.press("u").contains("nothing to undo")
}

test "undo takes back an override, and the move then needs a new one" {
  var desk = Desk.new(three_students, 0)
  expect desk.press("]ou").contains("1 Ann heaps 5 0m 0/0")
  expect desk.press("o]").contains("limit of 0: Ann (1).")
  expect desk.app.office.line() == [[0], [1], [2]]
}

test "undo stops at the latest question that was entered, and says what to do instead" {
  var desk = Desk.new(three_students)
  _ = desk.press("]{each("aDi\r\rsets\r", "csets\r")}")
  entered = copy desk.app.office
  expect desk.press("wu").contains("Undone: Withdrawn")
  expect desk.press("uu").contains("can't be undone. Edit it with e, or withdraw it with w.")
  expect desk.app.office == entered
}

test "a name that's typed with no form open doesn't erase the last question" {
  var desk = Desk.new(["Ann: heaps"])
  _ = desk.press("aBo\r\rtries\r")
  _ = desk.press("Stuart{escape}")
  expect desk.press("qe").contains("│ - Ann: heaps │\n│ - Bo: tries │")
}
