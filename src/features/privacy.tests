// Keeping private questions out of huddles.
import ../samples { three_students }
import ./desk { Desk, down, end, escape, up }

const tick_private = "e\t\t\t\t \r"

test "the screen says why a private question can't be in a huddle" {
  var desk = Desk.new(three_students)
  expect desk.press("p").contains("Ann [private] heaps")
  expect desk.press("{down} {up} ").contains("Ann's question is private")
  expect desk.press("{down}{down} p").contains("A question in a huddle can't be private.")
  expect desk.app.office.line() == [[0], [1, 2]]
}

test "the screen says why a private question can't join the turn, or be joined" {
  (keys, name) = each(("p{down}", "Ann"), ("{down}p", "Bo"))
  var desk = Desk.new(three_students)
  expect desk.press("\r{keys} {up} ").contains("{name}'s question is private")
  expect desk.app.office.line() == [[1], [2]]
}

test "an edit that would make a huddled question private changes nothing" {
  var desk = Desk.new(three_students)
  expect desk.press(" {down} ee\t\t\t\t \r").contains("A question in a huddle can't be private")
  expect desk.app.office.students[0].name == "Ann" and not desk.app.office.questions[0].is_private
}

test "p and the form each say to take a question out of its waiting huddle first" {
  (keys, advice) = each(("p", "Take it out with x first."), (tick_private, "Take it out first."))
  var desk = Desk.new(["Ann: heaps", "Bo: git", "Cy: heaps"])
  screen = desk.press("1{down}{down}{keys}")
  expect screen.contains("A question in a huddle can't be private. {advice}")
}

test "p and the form say why a huddle that's been called in can't have a private question" {
  var desk = Desk.new(three_students)
  _ = desk.press("\r{down} {up} ")
  joined = copy desk.app.office
  screen = desk.press(each("p", tick_private))
  expect screen.contains("A huddle that's been called in can't have a private question.")
  expect desk.app.office == joined
}

test "a refusal says to take a question out of its huddle just if x can" {
  var desk = Desk.new(["Ann: a", "Bo: b", "Cy: c", "Di: d", "Ed: e", "Flo: f"])
  _ = desk.press(" {down} {end} {up} {"\r".repeat(each(0..6))}")
  desk.app.selected = each(0..desk.app.rows.size)
  if desk.app.selected_row()?.kind is some(:heading) { return }
  screen = desk.press(each("p", tick_private))
  _ = desk.press(escape)
  is_member = desk.app.selected_row()?.kind is some(:member)
  can_leave = desk.press("x").contains("out of the huddle.")
  expect screen.contains("Take it out") == (is_member and can_leave)
  expect screen.contains("A huddle that's been called in") == (is_member and not can_leave)
}
