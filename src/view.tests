import ./features/desk { Desk, down, end, escape, up }
import ./office { QuestionId }
import ./samples { office_of, three_students, two_pm }

test "a proposed merge is accepted by its number" {
  var desk = Desk.new(["Ann: heaps", "Bo: tries", "Cy: heap sort", "Di: tries"])
  screen = desk.press("3")
  expect screen.contains("1 saves 4m heaps Ann, Cy") and screen.contains("2 saves 4m tries Bo, Di")
  expect desk.press("2").contains("Huddled Bo, Di.")
  expect not desk.press("1").contains("saves") and desk.app.office.line() == [[0, 2], [1, 3]]
}

test "a proposed huddle drops behind someone who is a minute short" {
  var desk = Desk.new()
  screen = desk.press("aAnn\r\rheaps\raBo\r+9\rtries\raCy\r\rheaps\t8\r")
  expect screen.contains("1 rescue, to wait 0m Bo: tries │")
  expect screen.contains("2 saves 4m heaps Ann, Cy 5m later for Ann │")
    and desk.app.proposals.size == 2
  merged = desk.press("2")
  expect merged.contains("1 Bo tries 5 0m 2:09pm") and not merged.contains("!")
  expect merged.contains("2 Huddle of 2 9 5m") and merged.contains("· Ann heaps 5 1/3")
}

test "a proposed merge says so if it sends one of its own students back" {
  (di_leaves, row, huddle) = each(
    ("+20", "1 saves 4m heaps Ann, Ed 15m later for Ann │", "4 Huddle of 2 6 15m"),
    ("", "1 saves 4m heaps Ann, Ed │", "1 Huddle of 2 6 0m"),
  )

  var desk = Desk.new(["Ann: heaps", "Bo: git", "Cy: tries"])
  expect desk.press("aDi\r{di_leaves}\rmalloc\raEd\r\rheaps\r").contains(row)
  expect desk.press("1").contains(huddle)
}

test "a huddle is proposed behind another question of a student who has reached the limit" {
  limit = each(0, 1, 3)
  var desk = Desk.new([], limit)
  _ = desk.press("aAnn\r\rheaps\rcgit rebase\r")
  for _ in 0..limit { _ = desk.press("aCy\r\rtries\r[[\r\r") }
  screen = desk.press("aBo\r\rheaps\r")
  expect screen.contains("1 Ann heaps 5 0m {limit}/{limit}")
  expect screen.contains("1 saves 4m heaps Ann, Bo 5m later for Ann")
  merged = desk.press("1")
  expect merged.contains("1 Ann git rebase 5 0m") and merged.contains("2 Huddle of 2 6 5m")
  expect merged.contains("clears at 2:11pm (11m)")
}

// Accepts the first merge that's shown, and expects its row to have said who would lose most by it.
fn Desk.check_merge_row(edit self) {
  rank = @app.proposals.find_where(proposal => proposal is :merge(_)) else return
  :merge(merge) = copy @app.proposals[rank] else return
  row = @press("").lines().first_where(line => line.starts_with("│ {rank + 1} saves"))
    else panic("the merge has no row")

  before = copy @app.forecast.slots
  _ = @press("{rank + 1}")
  var warning = "", most = 0s
  for id in merge.huddle.sorted() {
    longer = @app.forecast.slots[id].starts - before[id].starts
    if longer > most {
      (warning, most) = (" {clock.format_span(longer)} later for {@app.names([id])} │", longer)
    }
  }

  expect row.ends_with(warning) and row.contains("later") == (most > 0s)
}

test "whoever is in a hurry, a merge's row names the question whose wait grows most" {
  start =
    office_of(["Ann: heaps", "Bo: git", "Cy: heaps", "Di: make", "Ed: heaps", "Flo: heaps"], 9)
  line: List<Turn> = each(
    [[0], [1], [2], [3], [4], [5]],
    [[2], [0], [1], [3], [4], [5]],
    [[0, 2], [1], [3], [4], [5]],
    [[1], [4], [2], [3], [0, 5]],
  )

  (hurried, is_one_in) = (each(0..6), each(false, true))
  for patience in 0..=30 {
    var office = copy start
    office.rearrange(line)
    office.correct_student(hurried, "Hurried", two_pm + 1m * patience)
    if is_one_in { _ = office.call_next(two_pm - 2m) }
    var desk = Desk.of(office)
    desk.check_merge_row()
  }
}

test "however long the names and the question are, the row has room for the minutes" {
  (minutes, wait) = each((5, "5m"), (65, "1h05"), (1440, "24h00"))
  letter = each("x", "語")
  for width in [0, 8, 20, 100] {
    filler = letter.repeat(width)
    var desk = Desk.new(["Ann{filler}: heaps {filler}"])
    screen = desk.press("aBo\r+{minutes + 5}\rgit\t{minutes}\raCy{filler}\r\rheaps {filler}\r")
    expect screen.lines().any(
      line => line.starts_with("│ 1 saves 4m heaps") and line.contains(" {wait} later for Ann")
    )
  }
}

test "different problems aren't proposed as a huddle, but can be made one by hand" {
  var desk = Desk.new(["Ann: Q2 base case", "Bo: question 3 base case"])
  expect not desk.press("").contains("saves")
  expect desk.press("{down} {up} ").contains("Huddled Ann, Bo.")
  expect desk.app.office.line() == [[0, 1]]
}

test "a merge is taken off the screen once the clock makes it harmful" {
  var desk = Desk.new()
  expect desk.press("aAnn\r+6\rheaps\raBo\r\rheaps\r").contains("saves 4m")
  expect not desk.wait(1m).contains("saves")
}

test "a number accepts the merge that was drawn, even as the minute turns" {
  var desk = Desk.new()
  screen = desk.press("aAnn\r+6\rheaps\raBo\r\rheaps\raCy\r\rgit\raDi\r\rgit\r")
  expect screen.contains("1 saves 4m heaps Ann, Bo")

  // The key comes before the timer that would redraw the screen.
  desk.now += 1m
  _ = desk.press("1")
  expect desk.app.office.line() == [[0, 1], [2], [3]]
}

test "a proposed huddle drops behind someone whom it would put past the stop" {
  var desk = Desk.new(["Ann: heaps", "Bo: tries", "Cy: heaps"])
  expect desk.press("t+6\r").contains("1 saves 4m heaps Ann, Cy") and desk.app.proposals.size == 1
  screen = desk.press("1")
  expect screen.contains("1 Bo tries 5 0m") and screen.contains("2 Huddle of 2 6 5m")
  expect not screen.contains("*")
}

test "r makes a harmless rescue at once, and u takes it back" {
  var desk = Desk.new(three_students)
  screen = desk.press("aDi\r+12\rmake\rr")
  expect screen.contains("Moved Di's turn up.") and screen.contains("2 Di make 5 5m 2:12pm")
  expect desk.app.office.line() == [[0], [3], [1], [2]] and desk.app.selected == 1
  _ = desk.press("u")
  expect desk.app.office.line() == [[0], [1], [2], [3]]
}

test "a rescue that would hurt someone asks first" {
  var desk = Desk.new(["Ann: heaps"])
  screen = desk.press("aBo\r+10\rtries\raCy\r\rgit\raDi\r+12\rmake\r")
  expect not screen.contains("press a number")
  expect desk.press("r").contains("No longer reached before they must leave: Bo.")
  expect desk.app.office.line() == [[0], [1], [2], [3]]
  _ = desk.press("y")
  expect desk.app.office.line() == [[0], [3], [1], [2]]
}

test "a rescue that's over the limit waits for o" {
  var desk = Desk.new(three_students, 0)
  expect not desk.press("aDi\r+12\rmake\r").contains("press a number")
  expect desk.press("ry").contains("Passed more often than the limit of 0: Bo (1), Cy (1).")
  expect desk.app.office.line() == [[0], [1], [2], [3]]
  _ = desk.press("o")
  expect desk.app.office.line() == [[0], [3], [1], [2]]
}

test "r says why it changes nothing" {
  var desk = Desk.new(["Ann: heaps"])
  (keys, reason) = each(
    ("", "Bo's question has no rescue."),
    (up, "Ann's question isn't at risk."),
    ("[\r", "That turn has already been called in."),
    (" {up} {up}{up}", "Select one of the huddle's questions first."),
  )

  _ = desk.press("aBo\r+4\rtries\r{keys}")
  before = copy desk.app.office
  expect desk.press("r").contains(reason)
  expect desk.app.office == before and desk.app.mode is :browsing
}

test "a private question's rescue is proposed, and is accepted by its number" {
  var desk = Desk.new(["Ann: heaps"])
  screen = desk.press("aBo\r\rtries\t10\raCy\r\rgit\t2\t \rt+10\r")
  expect screen.contains("╭ Rescues · press a number")
  expect screen.contains("1 rescue, to wait 5m Cy: [private] git │")
    and desk.app.proposals.size == 1
  rescued = desk.press("1")
  expect desk.app.office.line() == [[0], [2], [1]] and not rescued.contains("*")
  expect rescued.contains("3 Bo tries 10 7m 1/3")
}

test "the most urgent rescues come first, and the best merge keeps a row" {
  var desk = Desk.new()
  _ = desk.press("aAnn\r\rheaps\t10\raBo\r\rheaps\t10\r")
  screen = desk.press("aCy\r+20\rgit\raDi\r+15\rtries\raEd\r+15\rmake\r")
  expect screen.contains(
    "│ 1 rescue, to wait 10m Di: tries │\n│ 2 rescue, to wait 10m Ed: make │\n"
      + "│ 3 saves 9m heaps Ann, Bo │\n╰"
  )

  expect desk.press("1")
    .contains("│ 1 rescue, to wait 15m Cy: git │\n│ 2 saves 9m heaps Ann, Bo 5m later for Ann │\n╰")
}

test "with no merge, rescues take all three rows, and those who can stay come last" {
  var desk = Desk.new()
  _ = desk.press("aAnn\r\rheaps\t30\raBo\r\rtries\t1\raCy\r+25\rgit\t1\r")
  screen = desk.press("aDi\r+20\rmake\t1\raEd\r\rsets\t1\rt+25\r")
  expect screen.contains(
    "│ 1 rescue, to wait 0m Di: make │\n│ 2 rescue, to wait 0m Cy: git │\n"
      + "│ 3 rescue, to wait 0m Bo: tries │\n╰"
  )
}

test "a rescue moves the whole huddle, and leaves the turn that has been called in" {
  var desk = Desk.new(["Ann: git", "Bo: tries", "Cy: heaps"])
  screen = desk.press("aDi\r+11\rheaps\r {up} \r")
  expect screen.contains("1 rescue, to wait 5m Di: heaps │") and desk.app.proposals.size == 1
  rescued = desk.press("1")
  expect rescued.contains("now Ann git") and desk.app.office.line() == [[2, 3], [1]]
  expect rescued.contains("2 Bo tries 5 11m 1/3")
}

test "two rescues that would make the same move are shown once, as the more urgent" {
  (di_stays, shown) = each(
    (7, "1 rescue, to wait 0m Di: make │\n╰"),
    (8, "1 rescue, to wait 0m Cy: git │\n╰"),
    (11, "1 rescue, to wait 0m Cy: git │\n│ 2 rescue, to wait 5m Di: make │\n╰"),
  )

  var desk = Desk.new(["Ann: heaps", "Bo: tries"])
  expect desk.press("aCy\r+8\rgit\raDi\r+{di_stays}\rmake\r {up} ").contains(shown)
}

test "rescues keep up with the clock, and a long name doesn't hide the wait" {
  var desk = Desk.new(["Ann: heaps", "Bo: tries"])
  expect not desk.press("a{"Cy ".repeat(40)}\r+15\rgit\r").contains("press a number")
  expect desk.wait(1m).contains("1 rescue, to wait 5m Cy Cy")
  expect desk.wait(5m).contains("1 rescue, to wait 0m Cy Cy")
  expect not desk.wait(5m).contains("press a number")
}

test "a latecomer joins the turn that's in, and is answered with it" {
  var desk = Desk.new(["Ann: heaps"])
  screen = desk.press("\raBo\r\rheaps\r {up} ")
  expect screen.contains("now Huddle of 2 6 │\n│ · Ann heaps 5 0/3 │\n│ · Bo heaps 5 0/3 │\n│ │")
  expect screen.contains("\nBo joined the turn.\n") and desk.app.office.line().is_empty()
  expect ui.highlighted_text(desk.frame()).contains("Bo") and desk.app.mode is :browsing
  expect desk.press("\r").contains("2 answered")
}

test "a join isn't proposed, the waits follow it, and u takes it back" {
  var desk = Desk.new(["Ann: heaps", "Bo: tries", "Cy: heaps"])
  expect not desk.press("\r").contains("press a number")
  before = copy desk.app.office
  screen = desk.press("{end} {up}{up} ")
  expect screen.contains("1 Bo tries 5 6m 1/3") and screen.contains("clears at 2:11pm (11m)")
  undone = desk.press("u")
  expect undone.contains("now Ann heaps 5 0/3 │\n│ 1 Bo tries 5 5m 0/3 │\n│ 2 Cy heaps 5 10m 0/3")
  expect desk.app.office == before
}

// Ann is in, and then come Bo and Cy in a huddle, and Di.
fn Desk.with_huddle_waiting() -> Desk {
  var desk = Desk.new(["Ann: heaps"])
  _ = desk.press("aBo\r\rheaps\t8\raCy\r\rheaps\raDi\r\rgit\r{up} {up} \r")
  desk
}

test "a whole huddle joins by its heading" {
  var desk = Desk.with_huddle_waiting()
  screen = desk.press("{down} {up} ")
  expect screen.contains("now Huddle of 3 10 │") and screen.contains("1 Di git 5 10m")
  expect screen.contains("Bo, Cy joined the turn.")
  expect ui.highlighted_text(desk.frame()).contains("Bo")
}

test "one of a huddle joins alone, and the next can join by any row of the turn" {
  var desk = Desk.with_huddle_waiting(), at_once = Desk.with_huddle_waiting()
  screen = desk.press("{down}{down} {up}{up} ")
  expect screen.contains("now Huddle of 2 9 │")
  expect screen.contains("1 Cy heaps 5 9m") and screen.contains("2 Di git 5 14m")
  expect desk.press("{down} {up.repeat(each(1, 2, 3))} ").contains("Cy joined the turn.")
  _ = at_once.press("{down} {up} ")
  expect desk.app.office == at_once.app.office
}

test "a turn that's joined still runs from when it was called in" {
  (later, before, after) = each((3m, "7m", "3m"), (20m, "5m", "0m"))
  var desk = Desk.new(three_students)
  _ = desk.press("\r")
  expect desk.wait(later).contains("2 Cy git 5 {before}")
  expect desk.press("{down} {up} ").contains("1 Cy git 5 {after}")
}

test "w, f and l work on someone who joined" {
  (key, tally) = each(("w", "1 withdrawn, 0"), ("f", "0 withdrawn, 1"), ("l", "0 withdrawn, 1"))
  var desk = Desk.new(three_students)
  expect desk.press("\r{down} {up} {key}").contains("now Ann heaps 5")
  expect desk.press("\r").contains("1 answered, {tally} to follow up")
}

test "someone who joined can't be picked up, moved, split off or overtaken" {
  var desk = Desk.new(three_students)
  _ = desk.press("\r{down} {up} ")
  joined = copy desk.app.office
  expect desk.press(each(" ", "x", "]", "[", "{down} {up}b")).contains("already been called in")
  expect desk.app.office == joined
}

test "a join that's over the limit waits for o" {
  var desk = Desk.new(["Ann: heaps", "Bo: tries", "Cy: heaps"], 0)
  expect desk.press("\r{end} {up}{up} y").contains("Passed more often than the limit of 0: Bo (1).")
  expect desk.app.office.line() == [[1], [2]]
  screen = desk.press("o")
  expect screen.contains("Cy joined the turn. The limit was overridden.")
  expect screen.contains("1 Bo tries 5 6m !1/0")
    and ui.highlighted_text(desk.frame()).contains("Cy")
}

test "a join that would hurt someone asks first, even if they're in the turn" {
  (keys, reason) = each(
    ("e\r+5\r\r", "Already in, but must leave before the turn ends: Ann."),
    ("{down}e\r+10\r\r", "No longer reached before they must leave: Bo."),
    ("{down}e\r+8\r\r", "less of their turn before they must leave: Bo."),
    ("t+6\r", "Would be past the stop: Bo."),
  )

  var desk = Desk.new(["Ann: heaps", "Bo: tries", "Cy: heaps"])
  expect desk.press("\r{keys}{end} {up}{up} o").contains(reason)
  _ = desk.press(escape)
  expect desk.app.office.line() == [[1], [2]]
  expect desk.press("{end} {up}{up} y").contains("Cy joined the turn.")
  expect desk.app.office.line() == [[1]]
}

test "the dialog has other words for someone who's already in" {
  var desk = Desk.new()
  screen = desk.press("aAnn\r+5\rheaps\raCy\r+10\rgit\raBo\r\rheaps\r\r{end} {up}{up} ")
  expect screen.contains("Already in, but must leave before the turn ends: Ann.")
  expect screen.contains("No longer reached before they must leave: Cy.")
  expect desk.press("{escape}y") == screen and desk.app.office.line() == [[1], [2]]
  _ = desk.press("y")
  expect desk.app.office.questions_that_are(:being_helped) == [0, 2]
}

// The names that the dialog gives for this reason.
fn named_for(screen: Str, reason: Str) -> Text {
  (_, some(rest)) = screen.cut_text("{reason}: ") else return ""
  rest.cut('.').0
}

test "whenever two students leave, a join names each question by whether it's in or waiting" {
  // Ann and Bo are in, and Di is to join them. Ann is also waiting, behind Cy.
  start = office_of(["Ann: heaps", "Bo: heaps", "Cy: git", "Ann: tries", "Di: heaps"])
  (one, other) = each((0, 1), (0, 2), (1, 2), (1, 3))
  gap = each(0m, 5m)
  for patience in 0..=18 {
    var office = copy start
    office.correct_question(4, "heaps", 20)
    office.rearrange([[0, 1], [2], [3], [4]])
    _ = office.call_next(two_pm)
    leaves_at = two_pm + 1m * patience
    office.correct_student(one, start.students[one].name, leaves_at)
    office.correct_student(other, start.students[other].name, leaves_at + gap)

    var desk = Desk.of(office)
    before = copy desk.app.forecast
    screen = desk.press("{end} {up.repeat(4)} ")
    _ = desk.press("y")
    for (reason, ids) in [
      ("Already in, but must leave before the turn ends", [0, 1]),
      ("No longer reached before they must leave", [2, 3]),
    ] {
      late = ids.filter(
        id => desk.app.forecast.is_too_late(office, id) and not before.is_too_late(office, id)
      )
      expect named_for(screen, reason) == desk.app.names(late.map(id => QuestionId(id)))
    }
  }
}
