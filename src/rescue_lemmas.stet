// Lemmas for proving that a rescue works. None of this runs.
part of rescues

// **Moving a turn up gives just the line that was asked for**

proof fn one_listing(a: [QuestionId], b: [QuestionId], questions: [Question], status: Status) {
  require is_listing(a, questions, status), is_listing(b, questions, status)
  claim a == b
}

// Two lines of the same questions agree on their first `count` turns.
proof fn lines_agree(a: [Turn], b: [Turn], questions: [Question], count: Int) {
  require is_line_of(a, questions), is_line_of(b, questions), 0 <= count <= a.size
  claim count <= b.size and every at in 0..count { a[at] == b[at] }

  if count > 0 {
    at = count - 1
    lines_agree(a, b, questions, at)
    prove any other in at..b.size { b[other].has(a[at][0]) }
    prove any other in at..a.size { a[other].has(b[at][0]) }
    one_listing(a[at], b[at], questions, questions[a[at][0]].status)
  }
}

proof fn moved_up_is_line(
  before: [Question],
  line: [Turn],
  from: Int,
  to: Int,
  plan: [Turn],
  after: [Question],
) {
  require is_line_of(line, before), is_moved_up(line, from, to, plan)
  require is_arrangement(before, plan, after)
  claim is_line_of(plan, after) and keeps_huddles(before, after)

  prove every a in 0..line.size {
    every b in 0..line.size {
      every id in line[a] {
        if line[b].has(id) { a == b }
      }
    }
  }

  prove every at, turn in plan {
    every id in turn { after[id].status is :waiting(place) and place == at }
  }

  prove every turn in plan { is_listing(turn, after, after[turn[0]].status) }
}

// After a turn is moved up, the line is the plan, and the turn that's been called in is as it was.
proof fn line_is_plan(before: Office, from: Int, to: Int, plan: List<Turn>, after: Office) {
  require is_moved_up(before.line(), from, to, plan), is_rearranged(before, plan, after)
  claim after.line() == plan and keeps_huddles(before.questions, after.questions)
  claim after.questions_that_are(:being_helped) == before.questions_that_are(:being_helped)

  moved_up_is_line(before.questions, before.line(), from, to, plan, after.questions)
  lines_agree(plan, after.line(), after.questions, plan.size)
  lines_agree(after.line(), plan, after.questions, after.line().size)
  one_listing(
    after.questions_that_are(:being_helped),
    before.questions_that_are(:being_helped),
    after.questions,
    :being_helped,
  )
}

// **The estimates afterward are the ones that the rescue was worked out from**

proof fn same_span(before: Office, after: Office, turn: [QuestionId]) {
  require keeps_words(before.questions, after.questions)
  require after.questions.size == before.questions.size
  claim span(after, turn) == span(before, turn)
}

// Moving a turn up doesn't change when the turns ahead of its new place end.
proof fn same_until(
  before: Office,
  line: [Turn],
  after: Office,
  plan: [Turn],
  now: Moment,
  count: Int,
) {
  require 0 <= count <= line.size, plan.size == line.size
  require keeps_words(before.questions, after.questions)
  require after.questions.size == before.questions.size
  require free_at(after, plan, now, 0) == free_at(before, line, now, 0)
  require every at in 0..count { plan[at] == line[at] }
  claim free_at(after, plan, now, count) == free_at(before, line, now, count)

  if count > 0 { same_until(before, line, after, plan, now, count - 1) }
}

// The turn begins when the one whose place it took did, and is out of risk just if `would_do` says.
proof fn after_moving_up(
  before: Office,
  id: QuestionId,
  from: Size,
  to: Size,
  plan: List<Turn>,
  after: Office,
  now: Moment,
) {
  require is_moved_up(before.line(), from, to, plan), is_rearranged(before, plan, after)
  require before.line()[from].has(id), forecast.of(after, now) returns _, after.line() returns _
  claim forecast.of(after, now).slots.get(id) is some(slot)
    and slot.starts == free_at(before, before.line(), now, to)
    and slot.ends == slot.starts + span(before, before.line()[from])
  claim forecast.of(after, now).is_at_risk(after, id) == not would_do(before, id, from, to, now)

  line_is_plan(before, from, to, plan, after)
  same_span(before, after, before.questions_that_are(:being_helped))
  same_until(before, before.line(), after, plan, now, to)
  prove after.line()[to].has(id)
  prove free_at(after, after.line(), now, to + 1)
    == free_at(after, after.line(), now, to) + span(after, plan[to])
}

proof fn moving_up_works(office: Office, rescue: Rescue, from: Size, to: Size, now: Moment) {
  require is_moved_up(office.line(), from, to, rescue.plan),
    office.line()[from].has(rescue.question)
  require would_do(office, rescue.question, from, to, now)
  require rescue.starts == free_at(office, office.line(), now, to)
  claim works(office, rescue, now)

  prove every after: Office {
    if is_rearranged(office, rescue.plan, after)
        and after.line() returns _
        and forecast.of(after, now) returns estimates {
      not estimates.is_at_risk(after, rescue.question)
        and estimates.slots.get(rescue.question)?.starts == rescue.starts
        and keeps_huddles(office.questions, after.questions)
    }
  } by {
    if is_rearranged(office, rescue.plan, after)
        and after.line() returns _
        and forecast.of(after, now) returns _ {
      after_moving_up(office, rescue.question, from, to, rescue.plan, after, now)
      line_is_plan(office, from, to, rescue.plan, after)
    }
  }
}
