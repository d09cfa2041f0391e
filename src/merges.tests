import ./samples { office_of, two_pm }

fn plans_for(office: Office) -> List<List<Turn>> {
  propose(office, two_pm).map(merge => merge.plan)
}

test "all who have the same question are gathered, and the largest saving comes first" {
  office =
    office_of(["Ann: tries", "Bo: heaps", "Cy: tries", "Di: heap", "Ed: heap sort", "Flo: git"])
  expect propose(office, two_pm) == [
    Merge { huddle: [1, 3, 4], plan: [[0], [1, 3, 4], [2], [5]], saved: 8m },
    Merge { huddle: [0, 2], plan: [[0, 2], [1], [3], [4], [5]], saved: 4m },
  ]
}

test "a huddle that's already there can grow" {
  var office = office_of(["Ann: heaps", "Bo: priority queue", "Cy: queues"])
  office.make(:reorder([[0, 1], [2]]))
  expect plans_for(office) == [[[0, 1, 2]]]
}

test "a private question, or one that has been called in, is left out" {
  var office = office_of(["Ann: heaps", "Bo: heaps", "Cy: heaps", "Di: heaps"])
  _ = office.call_next(two_pm)
  office.set_private(2, true)
  expect plans_for(office) == [[[1, 3], [2]]]
}

test "a merge that saves no time isn't proposed" {
  var office = office_of(["Ann: heaps", "Bo: heaps"])
  office.correct_question(1, "heaps", 1)
  expect plans_for(office).is_empty()
}

test "nothing is proposed if someone would have to go over the limit" {
  expect plans_for(office_of(["Ann: heaps", "Bo: tries", "Cy: heaps"], 0)).is_empty()
}

test "a huddle drops behind someone who has no time to spare" {
  var office = office_of(["Ann: heaps", "Bo: tries", "Cy: git", "Di: heaps"])
  office.correct_student(1, "Bo", two_pm + 10m)
  expect plans_for(office) == [[[1], [0, 3], [2]]]

  office.correct_student(0, "Ann", two_pm + 10m)
  expect plans_for(office).is_empty()
}

test "a question with no number doesn't bring two problems together" {
  office =
    office_of(["Ann: base case", "Bo: Q2 base case", "Cy: Q3 base case", "Di: Problem 2 base case"])
  expect propose(office, two_pm) == [Merge { huddle: [0, 1, 3], plan: [[0, 1, 3], [2]], saved: 8m }]
}

test "other numbers don't keep questions apart, and nor do problems if one is shared" {
  (ann, bo) =
    each(("base case returns 0", "base case returns 1"), ("Q2 and Q3 base case", "Q3 base case"))
  expect propose(office_of(["Ann: {ann}", "Bo: {bo}"]), two_pm)
    == [Merge { huddle: [0, 1], plan: [[0, 1]], saved: 4m }]
}

// Questions that are all alike in their words, and the problems that each is about.
table Wording | text: Str                         | problems: [Int] {
  plain       | "recursive base case"             | []
  second      | "Q2 recursive base case"          | [2]
  second_part | "recursive base case, problem 2b" | [2]
  third       | "recursive base case exercise3"   | [3]
  both        | "q2 and q3 recursive base case"   | [2, 3]
}

fn can_join(line: [Wording], a: Turn, b: Turn) -> Bool {
  a.all(one => b.all(other => {
    (mine, theirs) = (line[one].problems, line[other].problems)
    mine.is_empty() or theirs.is_empty() or mine.any(number => theirs.has(number))
  }))
}

test "in any line of four, proposals keep different problems apart, and gather all the rest" {
  by_hand: List<Turn> = each([[0], [1], [2], [3]], [[0, 1], [2], [3]], [[0], [1], [2, 3]])
  for code in 0..625 {
    wordings = List.filled_by(4, id => Wording.all[code / 5.pow(id) % 5])
    var office = office_of([])
    for wording in wordings { _ = office.ask(office.arrive("Ann", none), wording.text, 5) }
    office.make(:reorder(by_hand))

    var ungathered = copy by_hand, huddles = List<Turn>()
    for merge in propose(office, two_pm) {
      gathered = by_hand.filter(turn => merge.huddle.has(turn[0]))
      expect merge.plan.has(merge.huddle)
      for a in gathered { expect gathered.all(b => a == b or can_join(wordings, a, b)) }
      ungathered.retain(turn => not gathered.has(turn))
      huddles.push(merge.huddle)
    }

    turns = huddles + ungathered
    for a in turns {
      expect turns.all(b => a == b or not can_join(wordings, a, b))
    }
  }
}
