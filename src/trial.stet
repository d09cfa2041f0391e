// Tries a plan on a copy of the office, to see whom it would hurt.
import ./forecast
import ./office { Office, OverLimit, Overrun, QuestionId, Turn }

pub data Trial {
  // If there are any, the plan takes an override.
  overruns: List<Overrun>,
  // The questions that would no longer be reached before their students must leave.
  stranded: List<QuestionId>,
}

pub fn Trial.hurts_nobody(self) -> Bool { @overruns.is_empty() and @stranded.is_empty() }

// Fails if the plan puts a private question in a huddle. The copy may have been overridden without
// the professor's word, so it never leaves this function.
pub fn of(office: Office, plan: [Turn], now: Moment) -> Trial {
  var outcome = copy office, overruns = List<Overrun>()
  outcome.rearrange(plan) catch OverLimit(refusal) {
    overruns = refusal.overruns
    outcome.override_limit(plan)
  }

  before = forecast.of(office, now)
  after = forecast.of(outcome, now)
  stranded = after.slots.keys()
    .filter(id => after.is_too_late(outcome, id) and not before.is_too_late(office, id))
  Trial { overruns, stranded }
}
