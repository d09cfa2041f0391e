import ./samples { office_of, two_pm }

fn statuses(office: Office) -> List<Status> { office.questions.map(question => question.status) }

test "turns are called in order, and are answered when they finish" {
  var office = office_of(["Ann: heaps", "Bo: tries"])
  expect office.call_next(two_pm) and office.line() == [[1]]
  expect office.questions_that_are(:being_helped) == [0]
  office.finish_turn()
  expect office.call_next(two_pm)
  office.finish_turn()
  expect not office.call_next(two_pm) and statuses(office) == [:answered, :answered]
}

test "a student who leaves has only their open questions followed up" {
  var office = office_of(["Ann: heaps", "Ann: tries", "Ann: stacks", "Bo: queues"])
  office.set_aside(0, :withdrawn)
  _ = office.call_next(two_pm)
  office.leave(0)
  expect statuses(office) == [:withdrawn, :follow_up, :follow_up, :waiting(3)]
}

test "the end puts the waiting and the half answered on the follow-up list" {
  var office = office_of(["Ann: heaps", "Bo: tries", "Cy: stacks"])
  _ = office.call_next(two_pm)
  office.finish_turn()
  _ = office.call_next(two_pm)
  office.end()
  expect statuses(office) == [:answered, :follow_up, :follow_up]
}
