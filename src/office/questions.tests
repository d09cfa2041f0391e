import ../samples { office_of, two_pm }

test "a student who leaves has only their open questions followed up" {
  var office = office_of(["Ann: heaps", "Ann: tries", "Ann: stacks", "Bo: queues"])
  office.set_aside(0, :withdrawn)
  _ = office.call_next(two_pm)
  office.leave(0)
  expect statuses(office) == [:withdrawn, :follow_up, :follow_up, :waiting(3)]
}

test "the end puts the waiting and the half answered on the follow-up list" {
  var office = office_of(["Ann: heaps", "Bo: tries", "Cy: stacks"])
  _ = office.call_next(two_pm)
  office.finish_turn()
  _ = office.call_next(two_pm)
  office.end()
  expect statuses(office) == [:answered, :follow_up, :follow_up]
}
