import ./samples { office_of, two_pm }

fn statuses(office: Office) -> List<Status> { office.questions.map(question => question.status) }

test "turns are called in order, and are answered when they finish" {
  var office = office_of(["Ann: heaps", "Bo: tries"])
  expect office.call_next(two_pm) and office.line() == [[1]]
  expect office.questions_that_are(:being_helped) == [0]
  office.finish_turn()
  expect office.call_next(two_pm)
  office.finish_turn()
  expect not office.call_next(two_pm) and statuses(office) == [:answered, :answered]
}

test "a student who leaves has only their open questions followed up" {
  var office = office_of(["Ann: heaps", "Ann: tries", "Ann: stacks", "Bo: queues"])
  office.set_aside(0, :withdrawn)
  _ = office.call_next(two_pm)
  office.leave(0)
  expect statuses(office) == [:withdrawn, :follow_up, :follow_up, :waiting(3)]
}

test "the end puts the waiting and the half answered on the follow-up list" {
  var office = office_of(["Ann: heaps", "Bo: tries", "Cy: stacks"])
  _ = office.call_next(two_pm)
  office.finish_turn()
  _ = office.call_next(two_pm)
  office.end()
  expect statuses(office) == [:answered, :follow_up, :follow_up]
}

test "a huddle is called and answered together, and a student may be in several" {
  var office = office_of(["Ann: heaps", "Ann: tries", "Bo: heaps", "Cy: tries"])
  office.rearrange([[0, 2], [1, 3]])
  _ = office.call_next(two_pm)
  office.finish_turn()
  expect statuses(office) == [:answered, :waiting(1), :answered, :waiting(1)]
}

test "a private question can move, but can't join a huddle or be joined" {
  var office = office_of(["Ann: my grade", "Bo: heaps", "Ann: heaps"])
  office.set_private(0, true)
  expect office.rearrange(each([[0, 1], [2]], [[1], [0, 2]])) fails PrivateInHuddle { question: 0 }
  office.rearrange([[1, 2], [0]])
  expect office.line() == [[1, 2], [0]]
}

test "a question in a huddle can't be made private, even once it's called in" {
  var office = office_of(["Ann: heaps", "Bo: heaps"])
  office.rearrange([[0, 1]])
  if each(false, true) { _ = office.call_next(two_pm) }
  expect office.set_private(1, true) fails PrivateInHuddle { question: 1 }
  office.set_aside(0, :withdrawn)
  office.set_private(1, true)
}

fn everyones_passes(office: Office) -> List<Int> {
  List.filled_by(office.students.size, student => office.passes(student))
}

fn four_students(limit: Size) -> Office {
  office_of(["Ann: heaps", "Bo: tries", "Cy: heaps", "Di: heaps"], limit)
}

test "a huddle is one pass, however many later arrivals are in it" {
  var office = four_students(1)
  office.rearrange([[0, 2, 3], [1]])
  expect everyones_passes(office) == [0, 1, 0, 0]
}

test "the limit can be reached, but not passed" {
  var office = four_students(1)
  office.rearrange([[0], [2], [1], [3]])
  expect office.rearrange([[0], [2], [3], [1]]) fails OverLimit {
    overruns: [Overrun { student: 1, passes: 2 }],
  }

  expect office.line() == [[0], [2], [1], [3]]
}

test "a pass still counts after its turn has been called, however that ends" {
  var office = four_students(1)
  office.rearrange([[2], [0], [1], [3]])
  _ = office.call_next(two_pm)
  if each(true, false) { office.finish_turn() } else { office.set_aside(2, :follow_up) }
  expect everyones_passes(office) == [1, 1, 0, 0]
  expect office.rearrange([[0], [3], [1]]) fails OverLimit { .. }
}

test "an override covers one change, and doesn't hold up fair ones" {
  var office = four_students(0)
  office.override_limit([[1], [0], [2], [3]])
  office.rearrange([[1], [0], [2, 3]])
  expect office.rearrange([[1], [2, 3], [0]]) fails OverLimit {
    overruns: [Overrun { student: 0, passes: 2 }],
  }

  // Once the move is taken back, it needs a new override.
  office.rearrange([[0], [1], [2, 3]])
  expect office.rearrange([[1], [0], [2, 3]]) fails OverLimit { .. }
}

test "an override doesn't put a private question in a huddle" {
  var office = four_students(0)
  office.set_private(2, true)
  expect office.override_limit([[0, 2], [1], [3]]) fails PrivateInHuddle { question: 2 }
}

test "a second question joins the back, and a student can't pass themselves" {
  var office = office_of(["Ann: heaps", "Ann: tries", "Bo: sets", "Ann: stacks"], 0)
  office.rearrange([[1], [0], [2], [3]])
  expect office.rearrange([[1], [0], [3], [2]]) fails OverLimit {
    overruns: [Overrun { student: 1, passes: 1 }],
  }
}
