import ../samples { office_of, two_pm }

test "a private question can move, but can't join a huddle or be joined" {
  var office = office_of(["Ann: my grade", "Bo: heaps", "Ann: heaps"])
  office.set_private(0, true)
  expect office.make(:reorder(each([[0, 1], [2]], [[1], [0, 2]]))) fails PrivateInHuddle {
    question: 0,
  }

  office.make(:reorder([[1, 2], [0]]))
  expect office.line() == [[1, 2], [0]]
}

test "a question in a huddle can't be made private, even once it's called in" {
  var office = office_of(["Ann: heaps", "Bo: heaps"])
  office.make(:reorder([[0, 1]]))
  if each(false, true) { _ = office.call_next(two_pm) }
  expect office.set_private(1, true) fails PrivateInHuddle { question: 1 }
  office.set_aside(0, :withdrawn)
  office.set_private(1, true)
}

test "an override doesn't put a private question in a huddle" {
  var office = four_students(0)
  office.set_private(2, true)
  expect office.make_over_limit(:reorder([[0, 2], [1], [3]])) fails PrivateInHuddle { question: 2 }
}

test "a private question can't join the turn that's in or be joined, even by an override" {
  var office = four_students(3)
  private = each(0, 1)
  office.set_private(private, true)
  _ = office.call_next(two_pm)
  before = copy office
  expect office.make(:join([1])) fails PrivateInHuddle { question: private }
  expect office.make_over_limit(:join([1])) fails PrivateInHuddle { question: private }
  expect office == before
}
