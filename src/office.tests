import ./samples { office_of, two_pm }

fn statuses(office: Office) -> List<Status> { office.questions.map(question => question.status) }

fn four_students(limit: Size) -> Office {
  office_of(["Ann: heaps", "Bo: tries", "Cy: heaps", "Di: heaps"], limit)
}

test "turns are called in order, and are answered when they finish" {
  var office = office_of(["Ann: heaps", "Bo: tries"])
  expect office.call_next(two_pm) and office.line() == [[1]]
  expect office.questions_that_are(:being_helped) == [0]
  office.finish_turn()
  expect office.call_next(two_pm)
  office.finish_turn()
  expect not office.call_next(two_pm) and statuses(office) == [:answered, :answered]
}

test "a student who leaves has only their open questions followed up" {
  var office = office_of(["Ann: heaps", "Ann: tries", "Ann: stacks", "Bo: queues"])
  office.set_aside(0, :withdrawn)
  _ = office.call_next(two_pm)
  office.leave(0)
  expect statuses(office) == [:withdrawn, :follow_up, :follow_up, :waiting(3)]
}

test "the end puts the waiting and the half answered on the follow-up list" {
  var office = office_of(["Ann: heaps", "Bo: tries", "Cy: stacks"])
  _ = office.call_next(two_pm)
  office.finish_turn()
  _ = office.call_next(two_pm)
  office.end()
  expect statuses(office) == [:answered, :follow_up, :follow_up]
}

test "a huddle is called and answered together, and a student may be in several" {
  var office = office_of(["Ann: heaps", "Ann: tries", "Bo: heaps", "Cy: tries"])
  office.make(:reorder([[0, 2], [1, 3]]))
  _ = office.call_next(two_pm)
  office.finish_turn()
  expect statuses(office) == [:answered, :waiting(1), :answered, :waiting(1)]
}

test "a private question can move, but can't join a huddle or be joined" {
  var office = office_of(["Ann: my grade", "Bo: heaps", "Ann: heaps"])
  office.set_private(0, true)
  expect office.make(:reorder(each([[0, 1], [2]], [[1], [0, 2]]))) fails PrivateInHuddle {
    question: 0,
  }

  office.make(:reorder([[1, 2], [0]]))
  expect office.line() == [[1, 2], [0]]
}

test "a question in a huddle can't be made private, even once it's called in" {
  var office = office_of(["Ann: heaps", "Bo: heaps"])
  office.make(:reorder([[0, 1]]))
  if each(false, true) { _ = office.call_next(two_pm) }
  expect office.set_private(1, true) fails PrivateInHuddle { question: 1 }
  office.set_aside(0, :withdrawn)
  office.set_private(1, true)
}

test "an override doesn't put a private question in a huddle" {
  var office = four_students(0)
  office.set_private(2, true)
  expect office.make_over_limit(:reorder([[0, 2], [1], [3]])) fails PrivateInHuddle { question: 2 }
}

test "waiting questions join the turn that's in, and the rest keep their places" {
  var office = four_students(3)
  office.make(:reorder([[0], [2, 3], [1]]))
  _ = office.call_next(two_pm)
  office.make(:join([3]))
  expect office.questions_that_are(:being_helped) == [0, 3] and office.line() == [[2], [1]]
  expect office.called_at == two_pm
  office.finish_turn()
  expect statuses(office) == [:answered, :waiting(2), :waiting(1), :answered]
}

test "a private question can't join the turn that's in or be joined, even by an override" {
  var office = four_students(3)
  private = each(0, 1)
  office.set_private(private, true)
  _ = office.call_next(two_pm)
  before = copy office
  expect office.make(:join([1])) fails PrivateInHuddle { question: private }
  expect office.make_over_limit(:join([1])) fails PrivateInHuddle { question: private }
  expect office == before
}
