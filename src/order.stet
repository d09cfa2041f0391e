// Proofs that reordering whole turns gives just the line that was asked for.
part of office

proof fn one_listing(a: [QuestionId], b: [QuestionId], questions: [Question], status: Status) {
  require is_listing(a, questions, status), is_listing(b, questions, status)
  claim a == b
}

// Two lines of the same questions agree on their first `count` turns.
proof fn lines_agree(a: [Turn], b: [Turn], questions: [Question], count: Int) {
  require is_line_of(a, questions), is_line_of(b, questions), 0 <= count <= a.size
  claim count <= b.size and every at in 0..count { a[at] == b[at] }

  if count > 0 {
    at = count - 1
    lines_agree(a, b, questions, at)
    prove any other in at..b.size { b[other].has(a[at][0]) }
    prove any other in at..a.size { a[other].has(b[at][0]) }
    one_listing(a[at], b[at], questions, questions[a[at][0]].status)
  }
}

// Whether the plan has the line's turns, each once, with the one at `from` moved up to `to`.
pub spec fn is_moved_up(line: [Turn], from: Int, to: Int, plan: [Turn]) -> Bool {
  0 <= to < from < line.size
    and plan.size == line.size
    and plan[to] == line[from]
    and every at in 0..plan.size {
      at == to or plan[at] == line[if to < at <= from { at - 1 } else { at }]
    }
}

// Whether the questions that share a turn are just those that did.
pub spec fn keeps_huddles(before: [Question], after: [Question]) -> Bool {
  after.size == before.size and every a in 0..before.size {
    every b in 0..before.size {
      (after[a].status == after[b].status) == (before[a].status == before[b].status)
    }
  }
}

proof fn moved_up_is_line(
  before: [Question],
  line: [Turn],
  from: Int,
  to: Int,
  plan: [Turn],
  after: [Question],
) {
  require is_line_of(line, before), is_moved_up(line, from, to, plan)
  require is_arrangement(before, plan, after)
  claim is_line_of(plan, after) and keeps_huddles(before, after)

  prove every a in 0..line.size {
    every b in 0..line.size {
      every id in line[a] {
        if line[b].has(id) { a == b }
      }
    }
  }

  prove every at, turn in plan {
    every id in turn { after[id].status is :waiting(place) and place == at }
  }

  prove every turn in plan { is_listing(turn, after, after[turn[0]].status) }
}

// After a turn is moved up, the line is the plan, and the turn that's been called in is as it was.
pub proof fn line_is_plan(before: Office, from: Int, to: Int, plan: List<Turn>, after: Office) {
  require is_moved_up(before.line(), from, to, plan), is_rearranged(before, plan, after)
  claim after.line() == plan and keeps_huddles(before.questions, after.questions)
  claim after.questions_that_are(:being_helped) == before.questions_that_are(:being_helped)

  moved_up_is_line(before.questions, before.line(), from, to, plan, after.questions)
  lines_agree(plan, after.line(), after.questions, plan.size)
  lines_agree(after.line(), plan, after.questions, after.line().size)
  one_listing(
    after.questions_that_are(:being_helped),
    before.questions_that_are(:being_helped),
    after.questions,
    :being_helped,
  )
}
