// Proofs that the estimates after a rescue are the ones that it was worked out from.
part of rescues

proof fn same_span(before: Office, after: Office, turn: [QuestionId]) {
  require keeps_words(before.questions, after.questions)
  require after.questions.size == before.questions.size
  claim span(after, turn) == span(before, turn)
}

// Moving a turn up doesn't change when the turns ahead of its new place end.
proof fn same_until(
  before: Office,
  line: [Turn],
  after: Office,
  plan: [Turn],
  now: Moment,
  count: Int,
) {
  require 0 <= count <= line.size, plan.size == line.size
  require keeps_words(before.questions, after.questions)
  require after.questions.size == before.questions.size
  require free_at(after, plan, now, 0) == free_at(before, line, now, 0)
  require every at in 0..count { plan[at] == line[at] }
  claim free_at(after, plan, now, count) == free_at(before, line, now, count)

  if count > 0 { same_until(before, line, after, plan, now, count - 1) }
}

// The turn begins when the one whose place it took did, and is out of risk just if `would_do` says.
pub proof fn after_moving_up(
  before: Office,
  id: QuestionId,
  from: Size,
  to: Size,
  plan: List<Turn>,
  after: Office,
  now: Moment,
) {
  require is_moved_up(before.line(), from, to, plan), is_rearranged(before, plan, after)
  require before.line()[from].has(id), forecast.of(after, now) returns _, after.line() returns _
  claim forecast.of(after, now).slots.get(id) is some(slot)
    and slot.starts == free_at(before, before.line(), now, to)
    and slot.ends == slot.starts + span(before, before.line()[from])
  claim forecast.of(after, now).is_at_risk(after, id) == not would_do(before, id, from, to, now)

  line_is_plan(before, from, to, plan, after)
  same_span(before, after, before.questions_that_are(:being_helped))
  same_until(before, before.line(), after, plan, now, to)
  prove after.line()[to].has(id)
  prove free_at(after, after.line(), now, to + 1)
    == free_at(after, after.line(), now, to) + span(after, plan[to])
}

proof fn moving_up_works(office: Office, rescue: Rescue, from: Size, to: Size, now: Moment) {
  require is_moved_up(office.line(), from, to, rescue.plan),
    office.line()[from].has(rescue.question)
  require would_do(office, rescue.question, from, to, now)
  require rescue.starts == free_at(office, office.line(), now, to)
  claim works(office, rescue, now)

  prove every after: Office {
    if is_rearranged(office, rescue.plan, after)
        and after.line() returns _
        and forecast.of(after, now) returns estimates {
      not estimates.is_at_risk(after, rescue.question)
        and estimates.slots.get(rescue.question)?.starts == rescue.starts
        and keeps_huddles(office.questions, after.questions)
    }
  } by {
    if is_rearranged(office, rescue.plan, after)
        and after.line() returns _
        and forecast.of(after, now) returns _ {
      after_moving_up(office, rescue.question, from, to, rescue.plan, after, now)
      line_is_plan(office, from, to, rescue.plan, after)
    }
  }
}
