// Joining the turn that's in.
import extra/term_ui as ui
import ../office { QuestionId }
import ../samples { office_of, three_students, two_pm }
import ./desk { Desk, down, end, escape, up }

// Ann is in, and then come Bo and Cy in a huddle, and Di.
fn Desk.with_huddle_waiting() -> Desk {
  var desk = Desk.new(["Ann: heaps"])
  _ = desk.press("aBo\r\rheaps\t8\raCy\r\rheaps\raDi\r\rgit\r{up} {up} \r")
  desk
}

// The names that the dialog gives for this reason.
fn named_for(screen: Str, reason: Str) -> Text {
  (_, some(rest)) = screen.cut_text("{reason}: ") else return ""
  rest.cut('.').0
}

test "a latecomer joins the turn that's in, and is answered with it" {
  var desk = Desk.new(["Ann: heaps"])
  screen = desk.press("\raBo\r\rheaps\r {up} ")
  expect screen.contains("now Huddle of 2 6 │\n│ · Ann heaps 5 0/3 │\n│ · Bo heaps 5 0/3 │\n│ │")
  expect screen.contains("\nBo joined the turn.\n") and desk.app.office.line().is_empty()
  expect ui.highlighted_text(desk.frame()).contains("Bo") and desk.app.mode is :browsing
  expect desk.press("\r").contains("2 answered")
}

test "a join isn't proposed, the waits follow it, and u takes it back" {
  var desk = Desk.new(["Ann: heaps", "Bo: tries", "Cy: heaps"])
  expect not desk.press("\r").contains("press a number")
  before = copy desk.app.office
  screen = desk.press("{end} {up}{up} ")
  expect screen.contains("1 Bo tries 5 6m 1/3") and screen.contains("clears at 2:11pm (11m)")
  undone = desk.press("u")
  expect undone.contains("now Ann heaps 5 0/3 │\n│ 1 Bo tries 5 5m 0/3 │\n│ 2 Cy heaps 5 10m 0/3")
  expect desk.app.office == before
}

test "a whole huddle joins by its heading" {
  var desk = Desk.with_huddle_waiting()
  screen = desk.press("{down} {up} ")
  expect screen.contains("now Huddle of 3 10 │") and screen.contains("1 Di git 5 10m")
  expect screen.contains("Bo, Cy joined the turn.")
  expect ui.highlighted_text(desk.frame()).contains("Bo")
}

test "one of a huddle joins alone, and the next can join by any row of the turn" {
  var desk = Desk.with_huddle_waiting(), at_once = Desk.with_huddle_waiting()
  screen = desk.press("{down}{down} {up}{up} ")
  expect screen.contains("now Huddle of 2 9 │")
  expect screen.contains("1 Cy heaps 5 9m") and screen.contains("2 Di git 5 14m")
  expect desk.press("{down} {up.repeat(each(1, 2, 3))} ").contains("Cy joined the turn.")
  _ = at_once.press("{down} {up} ")
  expect desk.app.office == at_once.app.office
}

test "a turn that's joined still runs from when it was called in" {
  (later, before, after) = each((3m, "7m", "3m"), (20m, "5m", "0m"))
  var desk = Desk.new(three_students)
  _ = desk.press("\r")
  expect desk.wait(later).contains("2 Cy git 5 {before}")
  expect desk.press("{down} {up} ").contains("1 Cy git 5 {after}")
}

test "w, f and l work on someone who joined" {
  (key, tally) = each(("w", "1 withdrawn, 0"), ("f", "0 withdrawn, 1"), ("l", "0 withdrawn, 1"))
  var desk = Desk.new(three_students)
  expect desk.press("\r{down} {up} {key}").contains("now Ann heaps 5")
  expect desk.press("\r").contains("1 answered, {tally} to follow up")
}

test "someone who joined can't be picked up, moved, split off or overtaken" {
  var desk = Desk.new(three_students)
  _ = desk.press("\r{down} {up} ")
  joined = copy desk.app.office
  expect desk.press(each(" ", "x", "]", "[", "{down} {up}b")).contains("already been called in")
  expect desk.app.office == joined
}

test "a join that's over the limit waits for o" {
  var desk = Desk.new(["Ann: heaps", "Bo: tries", "Cy: heaps"], 0)
  expect desk.press("\r{end} {up}{up} y").contains("Passed more often than the limit of 0: Bo (1).")
  expect desk.app.office.line() == [[1], [2]]
  screen = desk.press("o")
  expect screen.contains("Cy joined the turn. The limit was overridden.")
  expect screen.contains("1 Bo tries 5 6m !1/0")
    and ui.highlighted_text(desk.frame()).contains("Cy")
}

test "a join that would hurt someone asks first, even if they're in the turn" {
  (keys, reason) = each(
    ("e\r+5\r\r", "Already in, but must leave before the turn ends: Ann."),
    ("{down}e\r+10\r\r", "No longer reached before they must leave: Bo."),
    ("{down}e\r+8\r\r", "less of their turn before they must leave: Bo."),
    ("t+6\r", "Would be past the stop: Bo."),
  )

  var desk = Desk.new(["Ann: heaps", "Bo: tries", "Cy: heaps"])
  expect desk.press("\r{keys}{end} {up}{up} o").contains(reason)
  _ = desk.press(escape)
  expect desk.app.office.line() == [[1], [2]]
  expect desk.press("{end} {up}{up} y").contains("Cy joined the turn.")
  expect desk.app.office.line() == [[1]]
}

test "a join doesn't ask about someone who's late already, and keeps all their minutes" {
  var desk = Desk.new()
  expect desk.press("aAnn\r+3\rheaps\r\r").contains("now Ann heaps 5 !2:03pm")
  screen = desk.press("aBo\r\rheaps\t8\r {up} ")
  expect screen.contains("now Huddle of 2 9 │") and screen.contains("\nBo joined the turn.\n")
}

test "the dialog has other words for someone who's already in" {
  var desk = Desk.new()
  screen = desk.press("aAnn\r+5\rheaps\raCy\r+10\rgit\raBo\r\rheaps\r\r{end} {up}{up} ")
  expect screen.contains("Already in, but must leave before the turn ends: Ann.")
  expect screen.contains("No longer reached before they must leave: Cy.")
  expect desk.press("{escape}y") == screen and desk.app.office.line() == [[1], [2]]
  _ = desk.press("y")
  expect desk.app.office.questions_that_are(:being_helped) == [0, 2]
}

test "whenever two students leave, a join names each question by whether it's in or waiting" {
  // Ann and Bo are in, and Di is to join them. Ann is also waiting, behind Cy.
  start = office_of(["Ann: heaps", "Bo: heaps", "Cy: git", "Ann: tries", "Di: heaps"])
  (one, other) = each((0, 1), (0, 2), (1, 2), (1, 3))
  gap = each(0m, 5m)
  for patience in 0..=18 {
    var office = copy start
    office.correct_question(4, "heaps", 20)
    office.make(:reorder([[0, 1], [2], [3], [4]]))
    _ = office.call_next(two_pm)
    leaves_at = two_pm + 1m * patience
    office.correct_student(one, start.students[one].name, leaves_at)
    office.correct_student(other, start.students[other].name, leaves_at + gap)

    var desk = Desk.of(office)
    before = copy desk.app.forecast
    screen = desk.press("{end} {up.repeat(4)} ")
    _ = desk.press("y")
    for (reason, ids) in [
      ("Already in, but must leave before the turn ends", [0, 1]),
      ("No longer reached before they must leave", [2, 3]),
    ] {
      late = ids.filter(
        id => desk.app.forecast.is_too_late(office, id) and not before.is_too_late(office, id)
      )
      expect named_for(screen, reason) == desk.app.names(late.map(id => QuestionId(id)))
    }
  }
}
