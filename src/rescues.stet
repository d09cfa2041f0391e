// Finds the move that would take a question out of risk.
import ./forecast
import ./office { Office, QuestionId, Turn }
import ./plans

pub data Rescue {
  question: QuestionId,
  // The whole line, with that question's turn moved up.
  plan: List<Turn>,
  // When its turn would then begin.
  starts: Moment,
}

// Moves the question's whole turn to the last place where it wouldn't be at risk, whomever that
// hurts. Returns none if it isn't at risk, or if no place will do.
pub fn of(office: Office, id: QuestionId, now: Moment) -> Rescue? {
  require id < office.questions.size

  estimates = forecast.of(office, now)
  if not estimates.is_at_risk(office, id) { return none }

  line = office.line()
  from = line.find_where(turn => turn.has(id)) else panic("a question at risk is waiting")
  length = forecast.length(office, line[from])
  for to in reverse 0..from {
    // The turn would begin when the one whose place it takes does now.
    starts = (estimates.slots.get(line[to][0]) else panic("each turn has a slot")).starts
    if (office.stops_at is some(stops_at) and starts >= stops_at)
        or (office.asker(id).leaves_at is some(leaves_at) and starts + length > leaves_at) {
      continue
    }

    return Rescue { question: id, plan: plans.move_up(line, from, to), starts }
  }

  none
}
