// Finds the moves that would take questions out of risk.
import ./forecast
import ./office { Office, QuestionId, Turn }
import ./plans
import ./trial

pub data Rescue {
  question: QuestionId,
  // The whole line, with that question's turn moved up.
  plan: List<Turn>,
  // When its turn would then begin.
  starts: Moment,
}

// Moves the question's whole turn to the last place where it wouldn't be at risk, whomever that
// hurts. Returns none if it isn't at risk, or if no place will do.
pub fn of(office: Office, id: QuestionId, now: Moment) -> Rescue? {
  require id < office.questions.size

  estimates = forecast.of(office, now)
  if not estimates.is_at_risk(office, id) { return none }

  line = office.line()
  from = line.find_where(turn => turn.has(id)) else panic("a question at risk is waiting")
  length = forecast.length(office, line[from])
  for to in reverse 0..from {
    // The turn would begin when the one whose place it takes does now.
    starts = (estimates.slots.get(line[to][0]) else panic("each turn has a slot")).starts
    if (office.stops_at is some(stops_at) and starts >= stops_at)
        or (office.asker(id).leaves_at is some(leaves_at) and starts + length > leaves_at) {
      continue
    }

    return Rescue { question: id, plan: plans.move_up(line, from, to), starts }
  }

  none
}

// Returns the most urgent of the rescues that hurt nobody and need no override, with each move
// once.
pub fn propose(office: Office, now: Moment, most: Size) -> List<Rescue> {
  claim every rescue in result { trial.is_harmless(office, rescue.plan, now) }

  estimates = forecast.of(office, now)
  at_risk = estimates.slots.keys().filter(id => estimates.is_at_risk(office, id))
  var found = List<Rescue>()
  for id in at_risk.sorted_by(id => urgency(office, id)) {
    if found.size == most { break }
    rescue = of(office, id, now) else continue
    if found.any(earlier => earlier.plan == rescue.plan) { continue }
    tried = trial.of(office, rescue.plan, now) catch _ { panic("a rescue changes no huddle") }
    if tried.hurts_nobody() { found.push(rescue) }
  }

  found
}

// The student who leaves soonest is first, and those who can stay are last.
fn urgency(office: Office, id: QuestionId) -> (Bool, Int, QuestionId) {
  leaves_at = office.asker(id).leaves_at else return (true, 0, id)
  (false, leaves_at.ms(), id)
}
