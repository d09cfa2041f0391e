// The merges that the screen proposes.
import ../clock
import ../office { Turn }
import ../samples { office_of, two_pm }
import ./desk { Desk, down, up }

// Accepts the first merge that's shown, and expects its row to have said who would lose most by it.
fn Desk.check_merge_row(edit self) {
  rank = @app.proposals.find_where(proposal => proposal is :merge(_)) else return
  :merge(merge) = copy @app.proposals[rank] else return
  row = @press("").lines().first_where(line => line.starts_with("│ {rank + 1} saves"))
    else panic("the merge has no row")

  before = copy @app.forecast.slots
  _ = @press("{rank + 1}")
  var warning = "", most = 0s
  for id in merge.huddle.sorted() {
    longer = @app.forecast.slots[id].starts - before[id].starts
    if longer > most {
      (warning, most) = (" {clock.format_span(longer)} later for {@app.names([id])} │", longer)
    }
  }

  expect row.ends_with(warning) and row.contains("later") == (most > 0s)
}

test "a proposed merge is accepted by its number" {
  var desk = Desk.new(["Ann: heaps", "Bo: tries", "Cy: heap sort", "Di: tries"])
  screen = desk.press("3")
  expect screen.contains("1 saves 4m heaps Ann, Cy") and screen.contains("2 saves 4m tries Bo, Di")
  expect desk.press("2").contains("Huddled Bo, Di.")
  expect not desk.press("1").contains("saves") and desk.app.office.line() == [[0, 2], [1, 3]]
}

test "a number accepts the merge that was drawn, even as the minute turns" {
  var desk = Desk.new()
  screen = desk.press("aAnn\r+6\rheaps\raBo\r\rheaps\raCy\r\rgit\raDi\r\rgit\r")
  expect screen.contains("1 saves 4m heaps Ann, Bo")

  // The key comes before the timer that would redraw the screen.
  desk.now += 1m
  _ = desk.press("1")
  expect desk.app.office.line() == [[0, 1], [2], [3]]
}

test "a merge is taken off the screen once the clock makes it harmful" {
  var desk = Desk.new()
  expect desk.press("aAnn\r+6\rheaps\raBo\r\rheaps\r").contains("saves 4m")
  expect not desk.wait(1m).contains("saves")
}

test "different problems aren't proposed as a huddle, but can be made one by hand" {
  var desk = Desk.new(["Ann: Q2 base case", "Bo: question 3 base case"])
  expect not desk.press("").contains("saves")
  expect desk.press("{down} {up} ").contains("Huddled Ann, Bo.")
  expect desk.app.office.line() == [[0, 1]]
}

test "a proposed huddle drops behind someone who is a minute short" {
  var desk = Desk.new()
  screen = desk.press("aAnn\r\rheaps\raBo\r+9\rtries\raCy\r\rheaps\t8\r")
  expect screen.contains("1 rescue, to wait 0m Bo: tries │")
  expect screen.contains("2 saves 4m heaps Ann, Cy 5m later for Ann │")
    and desk.app.proposals.size == 2
  merged = desk.press("2")
  expect merged.contains("1 Bo tries 5 0m 2:09pm") and not merged.contains("!")
  expect merged.contains("2 Huddle of 2 9 5m") and merged.contains("· Ann heaps 5 1/3")
}

test "a proposed huddle drops behind someone whom it would put past the stop" {
  var desk = Desk.new(["Ann: heaps", "Bo: tries", "Cy: heaps"])
  expect desk.press("t+6\r").contains("1 saves 4m heaps Ann, Cy") and desk.app.proposals.size == 1
  screen = desk.press("1")
  expect screen.contains("1 Bo tries 5 0m") and screen.contains("2 Huddle of 2 6 5m")
  expect not screen.contains("*")
}

test "a huddle is proposed behind another question of a student who has reached the limit" {
  limit = each(0, 1, 3)
  var desk = Desk.new([], limit)
  _ = desk.press("aAnn\r\rheaps\rcgit rebase\r")
  for _ in 0..limit { _ = desk.press("aCy\r\rtries\r[[\r\r") }
  screen = desk.press("aBo\r\rheaps\r")
  expect screen.contains("1 Ann heaps 5 0m {limit}/{limit}")
  expect screen.contains("1 saves 4m heaps Ann, Bo 5m later for Ann")
  merged = desk.press("1")
  expect merged.contains("1 Ann git rebase 5 0m") and merged.contains("2 Huddle of 2 6 5m")
  expect merged.contains("clears at 2:11pm (11m)")
}

test "a proposed merge says so if it sends one of its own students back" {
  (di_leaves, row, huddle) = each(
    ("+20", "1 saves 4m heaps Ann, Ed 15m later for Ann │", "4 Huddle of 2 6 15m"),
    ("", "1 saves 4m heaps Ann, Ed │", "1 Huddle of 2 6 0m"),
  )

  var desk = Desk.new(["Ann: heaps", "Bo: git", "Cy: tries"])
  expect desk.press("aDi\r{di_leaves}\rmalloc\raEd\r\rheaps\r").contains(row)
  expect desk.press("1").contains(huddle)
}

test "whoever is in a hurry, a merge's row names the question whose wait grows most" {
  start =
    office_of(["Ann: heaps", "Bo: git", "Cy: heaps", "Di: make", "Ed: heaps", "Flo: heaps"], 9)
  line: List<Turn> = each(
    [[0], [1], [2], [3], [4], [5]],
    [[2], [0], [1], [3], [4], [5]],
    [[0, 2], [1], [3], [4], [5]],
    [[1], [4], [2], [3], [0, 5]],
  )

  (hurried, is_one_in) = (each(0..6), each(false, true))
  for patience in 0..=30 {
    var office = copy start
    office.make(:reorder(line))
    office.correct_student(hurried, "Hurried", two_pm + 1m * patience)
    if is_one_in { _ = office.call_next(two_pm - 2m) }
    var desk = Desk.of(office)
    desk.check_merge_row()
  }
}

test "however long the names and the question are, a merge's row has room for its delay" {
  (minutes, wait) = each((5, "5m"), (65, "1h05"), (1440, "24h00"))
  letter = each("x", "語")
  for width in [0, 8, 20, 100] {
    filler = letter.repeat(width)
    var desk = Desk.new(["Ann{filler}: heaps {filler}"])
    screen = desk.press("aBo\r+{minutes + 5}\rgit\t{minutes}\raCy{filler}\r\rheaps {filler}\r")
    expect screen.lines().any(
      line => line.starts_with("│ 1 saves 4m heaps") and line.contains(" {wait} later for Ann")
    )
  }
}
