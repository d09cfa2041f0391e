import ../samples { two_pm }

test "waiting questions join the turn that's in, and the rest keep their places" {
  var office = four_students(3)
  office.make(:reorder([[0], [2, 3], [1]]))
  _ = office.call_next(two_pm)
  office.make(:join([3]))
  expect office.questions_that_are(:being_helped) == [0, 3] and office.line() == [[2], [1]]
  expect office.called_at == two_pm
  office.finish_turn()
  expect statuses(office) == [:answered, :waiting(2), :waiting(1), :answered]
}
