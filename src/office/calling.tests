import ../samples { office_of, two_pm }

test "turns are called in order, and are answered when they finish" {
  var office = office_of(["Ann: heaps", "Bo: tries"])
  expect office.call_next(two_pm) and office.line() == [[1]]
  expect office.questions_that_are(:being_helped) == [0]
  office.finish_turn()
  expect office.call_next(two_pm)
  office.finish_turn()
  expect not office.call_next(two_pm) and statuses(office) == [:answered, :answered]
}

test "a huddle is called and answered together, and a student may be in several" {
  var office = office_of(["Ann: heaps", "Ann: tries", "Bo: heaps", "Cy: tries"])
  office.make(:reorder([[0, 2], [1, 3]]))
  _ = office.call_next(two_pm)
  office.finish_turn()
  expect statuses(office) == [:answered, :waiting(1), :answered, :waiting(1)]
}
