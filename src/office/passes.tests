import ../samples { office_of, two_pm }

fn everyones_passes(office: Office) -> List<Int> {
  List.filled_by(office.students.size, student => office.passes(student))
}

test "a huddle is one pass, however many later arrivals are in it" {
  var office = four_students(1)
  office.make(:reorder([[0, 2, 3], [1]]))
  expect everyones_passes(office) == [0, 1, 0, 0]
}

test "the limit can be reached, but not passed" {
  var office = four_students(1)
  office.make(:reorder([[0], [2], [1], [3]]))
  expect office.make(:reorder([[0], [2], [3], [1]])) fails OverLimit {
    overruns: [Overrun { student: 1, passes: 2 }],
  }

  expect office.line() == [[0], [2], [1], [3]]
}

test "a pass still counts after its turn has been called, however that ends" {
  var office = four_students(1)
  office.make(:reorder([[2], [0], [1], [3]]))
  _ = office.call_next(two_pm)
  if each(true, false) { office.finish_turn() } else { office.set_aside(2, :follow_up) }
  expect everyones_passes(office) == [1, 1, 0, 0]
  expect office.make(:reorder([[0], [3], [1]])) fails OverLimit { .. }
}

test "an override covers one change, and doesn't hold up fair ones" {
  var office = four_students(0)
  office.make_over_limit(:reorder([[1], [0], [2], [3]]))
  office.make(:reorder([[1], [0], [2, 3]]))
  expect office.make(:reorder([[1], [2, 3], [0]])) fails OverLimit {
    overruns: [Overrun { student: 0, passes: 2 }],
  }

  // Once the move is taken back, it needs a new override.
  office.make(:reorder([[0], [1], [2, 3]]))
  expect office.make(:reorder([[1], [0], [2, 3]])) fails OverLimit { .. }
}

test "a second question joins the back, and a student can't pass themselves" {
  var office = office_of(["Ann: heaps", "Ann: tries", "Bo: sets", "Ann: stacks"], 0)
  office.make(:reorder([[1], [0], [2], [3]]))
  expect office.make(:reorder([[1], [0], [3], [2]])) fails OverLimit {
    overruns: [Overrun { student: 1, passes: 1 }],
  }
}

test "joining passes those who came earlier, and over the limit it takes an override" {
  var office = four_students(0)
  _ = office.call_next(two_pm)
  before = copy office
  expect office.make(:join([2])) fails OverLimit { overruns: [Overrun { student: 1, passes: 1 }] }
  expect office == before
  office.make_over_limit(:join([2]))
  office.finish_turn()
  expect everyones_passes(office) == [0, 1, 0, 0]
}

test "a pass that the line had in store isn't counted again when its question joins" {
  var office = four_students(1)
  office.make(:reorder([[0], [2], [1], [3]]))
  _ = office.call_next(two_pm)
  expect office.make(:join([3])) fails OverLimit { overruns: [Overrun { student: 1, passes: 2 }] }
  office.make(:join([2]))
  expect everyones_passes(office) == [0, 1, 0, 0]
}

test "a turn that's joined is still one pass, even once whoever passed has left it" {
  var office = four_students(1)
  if each(true, false) { office.make(:reorder([[0, 2], [1], [3]])) }
  _ = office.call_next(two_pm)
  if office.line().has([2]) { office.make(:join([2])) }
  if each(true, false) { office.set_aside(2, :withdrawn) }
  office.make(:join([3]))
  expect everyones_passes(office) == [0, 1, 0, 0]

  // Bo has waited all the same, so he keeps that pass if he joins too.
  office.make(:join([1]))
  expect everyones_passes(office) == [0, 1, 0, 0]
}

test "the next turn that's joined is another pass" {
  var office = office_of(["Ann: heaps", "Bo: tries", "Cy: git", "Di: heaps", "Ed: tries"], 1)
  _ = office.call_next(two_pm)
  office.make(:join([3]))
  office.finish_turn()
  _ = office.call_next(two_pm)
  expect office.make(:join([4])) fails OverLimit { overruns: [Overrun { student: 2, passes: 2 }] }
}

test "a student who joins with a later question doesn't pass themselves" {
  var office = office_of(["Ann: heaps", "Bo: tries", "Bo: heaps"], 0)
  _ = office.call_next(two_pm)
  office.make(:join([2]))
  expect everyones_passes(office) == [0, 0]
}

test "a turn that was saved before turns could be joined doesn't pass anyone twice" {
  var office = json.decode_saved<Office>(
    `{"pass_limit":1,"students":[{"name":"Ann","times_passed":1},{"name":"Bo","times_passed":0},`
      + `{"name":"Cy","times_passed":0}],"questions":[`
      + `{"student":0,"text":"tries","minutes":5,"is_private":false,"status":{"waiting":1}},`
      + `{"student":1,"text":"heaps","minutes":5,"is_private":false,"status":"being_helped"},`
      + `{"student":2,"text":"heaps","minutes":5,"is_private":false,"status":{"waiting":2}}],`
      + `"called_at":"2027-01-07T14:00:00Z","is_over":false}`
  )

  office.make(:join([2]))
  expect everyones_passes(office) == [1, 0, 0]
}
