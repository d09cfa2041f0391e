import ./samples { office_of, two_pm }

fn plans_for(office: Office) -> List<List<Turn>> {
  propose(office, two_pm).map(merge => merge.plan)
}

test "all who have the same question are gathered, and the largest saving comes first" {
  office =
    office_of(["Ann: tries", "Bo: heaps", "Cy: tries", "Di: heap", "Ed: heap sort", "Flo: git"])
  expect propose(office, two_pm) == [
    Merge { huddle: [1, 3, 4], plan: [[0], [1, 3, 4], [2], [5]], saved: 8m },
    Merge { huddle: [0, 2], plan: [[0, 2], [1], [3], [4], [5]], saved: 4m },
  ]
}

test "a huddle that's already there can grow" {
  var office = office_of(["Ann: heaps", "Bo: priority queue", "Cy: queues"])
  office.rearrange([[0, 1], [2]])
  expect plans_for(office) == [[[0, 1, 2]]]
}

test "a private question, or one that has been called in, is left out" {
  var office = office_of(["Ann: heaps", "Bo: heaps", "Cy: heaps", "Di: heaps"])
  _ = office.call_next(two_pm)
  office.set_private(2, true)
  expect plans_for(office) == [[[1, 3], [2]]]
}

test "a merge that saves no time isn't proposed" {
  var office = office_of(["Ann: heaps", "Bo: heaps"])
  office.correct_question(1, "heaps", 1)
  expect plans_for(office).is_empty()
}

test "nothing is proposed if someone would have to go over the limit" {
  expect plans_for(office_of(["Ann: heaps", "Bo: tries", "Cy: heaps"], 0)).is_empty()
}

test "a huddle drops behind someone who has no time to spare" {
  var office = office_of(["Ann: heaps", "Bo: tries", "Cy: git", "Di: heaps"])
  office.correct_student(1, "Bo", two_pm + 10m)
  expect plans_for(office) == [[[1], [0, 3], [2]]]

  office.correct_student(0, "Ann", two_pm + 10m)
  expect plans_for(office).is_empty()
}

test "a question with no number doesn't bring two problems together" {
  office =
    office_of(["Ann: base case", "Bo: Q2 base case", "Cy: Q3 base case", "Di: Problem 2 base case"])
  expect propose(office, two_pm) == [Merge { huddle: [0, 1, 3], plan: [[0, 1, 3], [2]], saved: 8m }]
}

test "other numbers don't keep questions apart, and nor do problems if one is shared" {
  (ann, bo) =
    each(("base case returns 0", "base case returns 1"), ("Q2 and Q3 base case", "Q3 base case"))
  expect propose(office_of(["Ann: {ann}", "Bo: {bo}"]), two_pm)
    == [Merge { huddle: [0, 1], plan: [[0, 1]], saved: 4m }]
}
