import ./samples { office_of, two_pm }

fn statuses(office: Office) -> List<Status> { office.questions.map(question => question.status) }

test "turns are called in order, and are answered when they finish" {
  var office = office_of(["Ann: heaps", "Bo: tries"])
  expect office.call_next(two_pm) and office.line() == [[1]]
  expect office.questions_that_are(:being_helped) == [0]
  office.finish_turn()
  expect office.call_next(two_pm)
  office.finish_turn()
  expect not office.call_next(two_pm) and statuses(office) == [:answered, :answered]
}

test "a student who leaves has only their open questions followed up" {
  var office = office_of(["Ann: heaps", "Ann: tries", "Ann: stacks", "Bo: queues"])
  office.set_aside(0, :withdrawn)
  _ = office.call_next(two_pm)
  office.leave(0)
  expect statuses(office) == [:withdrawn, :follow_up, :follow_up, :waiting(3)]
}

test "the end puts the waiting and the half answered on the follow-up list" {
  var office = office_of(["Ann: heaps", "Bo: tries", "Cy: stacks"])
  _ = office.call_next(two_pm)
  office.finish_turn()
  _ = office.call_next(two_pm)
  office.end()
  expect statuses(office) == [:answered, :follow_up, :follow_up]
}

test "a huddle is called and answered together, and a student may be in several" {
  var office = office_of(["Ann: heaps", "Ann: tries", "Bo: heaps", "Cy: tries"])
  office.make(:reorder([[0, 2], [1, 3]]))
  _ = office.call_next(two_pm)
  office.finish_turn()
  expect statuses(office) == [:answered, :waiting(1), :answered, :waiting(1)]
}

test "a private question can move, but can't join a huddle or be joined" {
  var office = office_of(["Ann: my grade", "Bo: heaps", "Ann: heaps"])
  office.set_private(0, true)
  expect office.make(:reorder(each([[0, 1], [2]], [[1], [0, 2]]))) fails PrivateInHuddle {
    question: 0,
  }

  office.make(:reorder([[1, 2], [0]]))
  expect office.line() == [[1, 2], [0]]
}

test "a question in a huddle can't be made private, even once it's called in" {
  var office = office_of(["Ann: heaps", "Bo: heaps"])
  office.make(:reorder([[0, 1]]))
  if each(false, true) { _ = office.call_next(two_pm) }
  expect office.set_private(1, true) fails PrivateInHuddle { question: 1 }
  office.set_aside(0, :withdrawn)
  office.set_private(1, true)
}

fn everyones_passes(office: Office) -> List<Int> {
  List.filled_by(office.students.size, student => office.passes(student))
}

fn four_students(limit: Size) -> Office {
  office_of(["Ann: heaps", "Bo: tries", "Cy: heaps", "Di: heaps"], limit)
}

test "a huddle is one pass, however many later arrivals are in it" {
  var office = four_students(1)
  office.make(:reorder([[0, 2, 3], [1]]))
  expect everyones_passes(office) == [0, 1, 0, 0]
}

test "the limit can be reached, but not passed" {
  var office = four_students(1)
  office.make(:reorder([[0], [2], [1], [3]]))
  expect office.make(:reorder([[0], [2], [3], [1]])) fails OverLimit {
    overruns: [Overrun { student: 1, passes: 2 }],
  }

  expect office.line() == [[0], [2], [1], [3]]
}

test "a pass still counts after its turn has been called, however that ends" {
  var office = four_students(1)
  office.make(:reorder([[2], [0], [1], [3]]))
  _ = office.call_next(two_pm)
  if each(true, false) { office.finish_turn() } else { office.set_aside(2, :follow_up) }
  expect everyones_passes(office) == [1, 1, 0, 0]
  expect office.make(:reorder([[0], [3], [1]])) fails OverLimit { .. }
}

test "an override covers one change, and doesn't hold up fair ones" {
  var office = four_students(0)
  office.make_over_limit(:reorder([[1], [0], [2], [3]]))
  office.make(:reorder([[1], [0], [2, 3]]))
  expect office.make(:reorder([[1], [2, 3], [0]])) fails OverLimit {
    overruns: [Overrun { student: 0, passes: 2 }],
  }

  // Once the move is taken back, it needs a new override.
  office.make(:reorder([[0], [1], [2, 3]]))
  expect office.make(:reorder([[1], [0], [2, 3]])) fails OverLimit { .. }
}

test "an override doesn't put a private question in a huddle" {
  var office = four_students(0)
  office.set_private(2, true)
  expect office.make_over_limit(:reorder([[0, 2], [1], [3]])) fails PrivateInHuddle { question: 2 }
}

test "a second question joins the back, and a student can't pass themselves" {
  var office = office_of(["Ann: heaps", "Ann: tries", "Bo: sets", "Ann: stacks"], 0)
  office.make(:reorder([[1], [0], [2], [3]]))
  expect office.make(:reorder([[1], [0], [3], [2]])) fails OverLimit {
    overruns: [Overrun { student: 1, passes: 1 }],
  }
}

test "waiting questions join the turn that's in, and the rest keep their places" {
  var office = four_students(3)
  office.make(:reorder([[0], [2, 3], [1]]))
  _ = office.call_next(two_pm)
  office.make(:join([3]))
  expect office.questions_that_are(:being_helped) == [0, 3] and office.line() == [[2], [1]]
  expect office.called_at == two_pm
  office.finish_turn()
  expect statuses(office) == [:answered, :waiting(2), :waiting(1), :answered]
}

test "a private question can't join the turn that's in or be joined, even by an override" {
  var office = four_students(3)
  private = each(0, 1)
  office.set_private(private, true)
  _ = office.call_next(two_pm)
  before = copy office
  expect office.make(:join([1])) fails PrivateInHuddle { question: private }
  expect office.make_over_limit(:join([1])) fails PrivateInHuddle { question: private }
  expect office == before
}

test "joining passes those who came earlier, and over the limit it takes an override" {
  var office = four_students(0)
  _ = office.call_next(two_pm)
  before = copy office
  expect office.make(:join([2])) fails OverLimit { overruns: [Overrun { student: 1, passes: 1 }] }
  expect office == before
  office.make_over_limit(:join([2]))
  office.finish_turn()
  expect everyones_passes(office) == [0, 1, 0, 0]
}

test "a pass that the line had in store isn't counted again when its question joins" {
  var office = four_students(1)
  office.make(:reorder([[0], [2], [1], [3]]))
  _ = office.call_next(two_pm)
  expect office.make(:join([3])) fails OverLimit { overruns: [Overrun { student: 1, passes: 2 }] }
  office.make(:join([2]))
  expect everyones_passes(office) == [0, 1, 0, 0]
}

test "a turn that's joined is still one pass, even once whoever passed has left it" {
  var office = four_students(1)
  if each(true, false) { office.make(:reorder([[0, 2], [1], [3]])) }
  _ = office.call_next(two_pm)
  if office.line().has([2]) { office.make(:join([2])) }
  if each(true, false) { office.set_aside(2, :withdrawn) }
  office.make(:join([3]))
  expect everyones_passes(office) == [0, 1, 0, 0]

  // Bo has waited all the same, so he keeps that pass if he joins too.
  office.make(:join([1]))
  expect everyones_passes(office) == [0, 1, 0, 0]
}

test "the next turn that's joined is another pass" {
  var office = office_of(["Ann: heaps", "Bo: tries", "Cy: git", "Di: heaps", "Ed: tries"], 1)
  _ = office.call_next(two_pm)
  office.make(:join([3]))
  office.finish_turn()
  _ = office.call_next(two_pm)
  expect office.make(:join([4])) fails OverLimit { overruns: [Overrun { student: 2, passes: 2 }] }
}

test "a student who joins with a later question doesn't pass themselves" {
  var office = office_of(["Ann: heaps", "Bo: tries", "Bo: heaps"], 0)
  _ = office.call_next(two_pm)
  office.make(:join([2]))
  expect everyones_passes(office) == [0, 0]
}

test "a turn that was saved before turns could be joined doesn't pass anyone twice" {
  var office = json.decode_saved<Office>(
    `{"pass_limit":1,"students":[{"name":"Ann","times_passed":1},{"name":"Bo","times_passed":0},`
      + `{"name":"Cy","times_passed":0}],"questions":[`
      + `{"student":0,"text":"tries","minutes":5,"is_private":false,"status":{"waiting":1}},`
      + `{"student":1,"text":"heaps","minutes":5,"is_private":false,"status":"being_helped"},`
      + `{"student":2,"text":"heaps","minutes":5,"is_private":false,"status":{"waiting":2}}],`
      + `"called_at":"2027-01-07T14:00:00Z","is_over":false}`
  )

  office.make(:join([2]))
  expect everyones_passes(office) == [1, 0, 0]
}
