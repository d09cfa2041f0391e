import ./samples { office_of, two_pm }

fn waits(office: Office, now: Moment) -> List<Duration> {
  of(office, now).slots.values().map(slot => slot.starts - now)
}

test "each wait is the sum of the turns ahead" {
  office = office_of(["Ann: heaps", "Bo: tries", "Cy: stacks"])
  expect waits(office, two_pm) == [0m, 5m, 10m] and of(office, two_pm).clears == two_pm + 15m
  expect of(office_of([]), two_pm).clears == two_pm
}

test "waits fall while a turn goes on, and stop falling when it runs over" {
  var office = office_of(["Ann: heaps", "Bo: tries", "Cy: stacks"])
  _ = office.call_next(two_pm)
  expect waits(office, two_pm + 2m) == [0m, 3m, 8m]
  expect waits(office, two_pm + 40m) == [0m, 0m, 5m]
}

test "a turn that ends just as its student must leave is in time" {
  var office = office_of(["Ann: heaps"])
  _ = office.ask(office.arrive("Bo", two_pm + 8m), "tries", 3)
  expect of(office, two_pm).students_short_of_time(office).is_empty()
  expect of(office, two_pm + 1m).students_short_of_time(office).keys() == [1]
}

test "a student is given the part of their turn that comes before they leave" {
  (stays, given) = each((-1m, 0m), (5m, 0m), (6m, 1m), (9m, 4m), (10m, 5m), (9000m, 5m))
  var office = office_of(["Ann: heaps"])
  _ = office.ask(office.arrive("Bo", two_pm + stays), "tries", 5)
  expect of(office, two_pm).time_given(office, 1) == given
  expect of(office, two_pm).time_given(office, 0) == 5m
}

test "a huddle takes its longest question's time, and a minute for each other" {
  var office = office_of(["Ann: heaps", "Bo: tries", "Cy: heaps"])
  _ = office.ask(office.arrive("Di", none), "heaps", 9)
  office.make(:reorder([[0, 2, 3], [1]]))
  expect waits(office, two_pm) == [0m, 0m, 0m, 11m]
}

test "a turn is past the stop if it would begin at or after it, however late it ends" {
  (stop, past) = each((-1m, 3), (0m, 3), (1m, 2), (5m, 2), (6m, 1), (10m, 1), (11m, 0), (9000m, 0))
  var office = office_of(["Ann: heaps", "Bo: tries", "Cy: git"])
  office.set_stop(two_pm + stop)
  for id in 0..3 {
    expect of(office, two_pm).is_past_stop(office, id) == (id >= 3 - past)
  }
}

test "a turn that has been called in isn't past the stop, and a student is counted once" {
  var office = office_of(["Ann: heaps", "Bo: tries", "Bo: git"])
  office.set_stop(two_pm)
  _ = office.call_next(two_pm)
  expect of(office, two_pm + 1m).students_past_stop(office).keys() == [1]
}
