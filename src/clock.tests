import ./samples { afternoon, two_pm }

// How long after 2pm the typed time is.
fn from_two(typed: Str) -> Duration? { (try afternoon().parse(typed)) - two_pm }

test "a time can be typed in several ways" {
  expect from_two(each("3:30", "3:30pm", "3:30 PM", "15:30", "03:30", "+90")) == 90m
  expect from_two(each("4", "4pm", "16")) == 2h
  expect from_two(each("12am", "0:00")) == 10h
}

test "a time that has just gone by isn't taken for tonight's" {
  expect from_two(each("1:55", "13:55", "1:55pm")) == -5m
  expect from_two("12") == -2h and from_two("10") == 8h
}

test "what isn't a time is refused" {
  expect from_two(
    each(
      "",
      "soon",
      "3:5",
      "3:60",
      "24:00",
      "13pm",
      "0am",
      "+",
      "+-5",
      "-3",
      "3:30:00",
      "+99999999999",
    )
  ) is none
}

test "times are in the room's zone, even over midnight" {
  tokyo = WallClock.new(zone.parse_posix("JST-9") else panic("a valid rule"), two_pm + 59s)
  expect tokyo.format(tokyo.now) == "11:00pm" and tokyo.parse("12:30") == two_pm + 90m
}

test "the clock stands still within a minute, to the microsecond" {
  var clock = afternoon()
  clock.set(two_pm + each(511us, 59s + 999_999us))
  expect clock.now == two_pm
}

test "each time that's shown reads back" {
  clock = afternoon()
  for minutes in -360..1080 {
    moment = two_pm + 1m * minutes
    expect clock.parse(clock.format(moment)) == moment
  }
}

test "any text can be typed" (typed: Text) { _ = from_two(typed) }

expect format_span(59m) == "59m" and format_span(65m) == "1h05"
