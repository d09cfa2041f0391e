// Finds the moves that would take questions out of risk.
part rescue_lemmas

import ./forecast { free_at, span }
import ./new_order { is_moved_up }
import ./office {
  Office, Question, QuestionId, Status, Turn, is_arrangement, is_line_of, is_listing, is_rearranged,
  keeps_words,
}
import ./trial

pub data Rescue {
  question: QuestionId,
  // The whole line, with that question's turn moved up.
  plan: List<Turn>,
  // When its turn would then begin.
  starts: Moment,
}

// Whether the question would be out of risk, with its turn moved up from one position to another.
spec fn would_do(office: Office, id: QuestionId, from: Int, to: Int, now: Moment) -> Bool {
  starts = free_at(office, office.line(), now, to)
  ends = starts + span(office, office.line().get(from) else [])
  not (office.stops_at is some(stops_at) and starts >= stops_at)
    and not (office.questions.get(id) is some(question)
      and office.students.get(question.student)?.leaves_at is some(leaves_at)
      and ends > leaves_at)
}

spec fn is_last_place(office: Office, id: QuestionId, from: Int, to: Int, now: Moment) -> Bool {
  office.line().get(from) is some(turn)
    and turn.has(id)
    and would_do(office, id, from, to, now)
    and every later in to + 1..from { not would_do(office, id, from, later, now) }
}

// Whether the question is at risk, and the plan moves its turn up to the last place that would do.
pub spec fn is_rescue(office: Office, id: QuestionId, plan: [Turn], now: Moment) -> Bool {
  opaque
  id < office.questions.size
    and forecast.of(office, now).is_at_risk(office, id)
    and any from in 0..office.line().size {
      any to in 0..from {
        is_last_place(office, id, from, to, now) and is_moved_up(office.line(), from, to, plan)
      }
    }
}

// From a student's side: afterward my question is out of risk, my wait is the one that was shown,
// and everyone sits with just those that they did.
pub spec fn works(office: Office, rescue: Rescue, now: Moment) -> Bool {
  opaque
  every after: Office {
    if is_rearranged(office, rescue.plan, after)
        and after.line() returns _
        and forecast.of(after, now) returns estimates {
      not estimates.is_at_risk(after, rescue.question)
        and estimates.slots.get(rescue.question)?.starts == rescue.starts
        and keeps_huddles(office.questions, after.questions)
    }
  }
}

// Whether the questions that share a turn are just those that did.
spec fn keeps_huddles(before: [Question], after: [Question]) -> Bool {
  after.size == before.size and every a in 0..before.size {
    every b in 0..before.size {
      (after[a].status == after[b].status) == (before[a].status == before[b].status)
    }
  }
}

// **A proposed rescue takes its question out of risk, hurts nobody, needs no override and changes
// no huddle.**
pub spec fn is_fair(office: Office, rescue: Rescue, now: Moment) -> Bool {
  is_rescue(office, rescue.question, rescue.plan, now)
    and works(office, rescue, now)
    and trial.is_harmless(office, :reorder(rescue.plan), now)
}

pub spec fn has_harmless_rescue(office: Office, id: QuestionId, now: Moment) -> Bool {
  opaque
  any plan: List<Turn> {
    is_rescue(office, id, plan, now) and trial.is_harmless(office, :reorder(plan), now)
  }
}

// Moves the question's whole turn to the last place where it wouldn't be at risk, whomever that
// hurts. Returns none if it isn't at risk, or if no place will do.
pub fn of(office: Office, id: QuestionId, now: Moment) -> Rescue? {
  require id < office.questions.size
  claim if result is some(rescue) {
    rescue.question == id and is_rescue(office, id, rescue.plan, now) and works(office, rescue, now)
  }

  // No rescue is missed.
  claim every plan: List<Turn> {
    if is_rescue(office, id, plan, now) { result is some(rescue) and rescue.plan == plan }
  }

  estimates = forecast.of(office, now)
  if not estimates.is_at_risk(office, id) { return none }

  line = office.line()
  from = line.find_where(turn => turn.has(id)) else panic("a question at risk is waiting")
  length = forecast.length(office, line[from])
  prove every other in 0..line.size {
    if line[other].has(id) { other == from }
  }

  for to in reverse 0..from {
    invariant every later in to..from { not would_do(office, id, from, later, now) }

    // The turn would begin when the one whose place it takes does now.
    starts = (estimates.slots.get(line[to][0]) else panic("each turn has a slot")).starts
    prove line[to].has(line[to][0])
    prove starts == free_at(office, line, now, to)
    if (office.stops_at is some(stops_at) and starts >= stops_at)
        or (office.asker(id).leaves_at is some(leaves_at) and starts + length > leaves_at) {
      continue
    }

    rescue = Rescue { question: id, plan: new_order.move_up(line, from, to), starts }
    prove would_do(office, id, from, to, now)
    prove is_last_place(office, id, from, to, now)
    prove is_rescue(office, id, rescue.plan, now)
    proof moving_up_works(office, rescue, from, to, now)
    return rescue
  }

  none
}

// Returns the most urgent of the rescues that hurt nobody and need no override, with each move
// once.
pub fn propose(office: Office, now: Moment, most: Size) -> List<Rescue> {
  claim result.size <= most and every rescue in result { is_fair(office, rescue, now) }
  claim if most > 0 and result.is_empty() {
    every id in 0..office.questions.size { not has_harmless_rescue(office, id, now) }
  }

  estimates = forecast.of(office, now)
  at_risk = estimates.slots.keys().filter(id => estimates.is_at_risk(office, id))
  var found = List<Rescue>()
  by_urgency = at_risk.sorted_by(id => urgency(office, id))
  prove every id in 0..office.questions.size {
    if has_harmless_rescue(office, id, now) { by_urgency.has(id) }
  }

  for done, id in by_urgency {
    invariant found.size <= most and every rescue in found { is_fair(office, rescue, now) }
    invariant if found.is_empty() {
      every at in 0..done { not has_harmless_rescue(office, by_urgency[at], now) }
    }

    if found.size == most { break }
    rescue = of(office, id, now) else continue
    if found.any(earlier => earlier.plan == rescue.plan) { continue }
    tried = trial.of(office, :reorder(rescue.plan), now) catch _ {
      panic("a rescue changes no huddle")
    }

    if tried.hurts_nobody() { found.push(rescue) }
  }

  found
}

// The student who leaves soonest is first, and those who can stay are last.
fn urgency(office: Office, id: QuestionId) -> (Bool, Int, QuestionId) {
  leaves_at = office.asker(id).leaves_at else return (true, 0, id)
  (false, leaves_at.ms(), id)
}
