// Tries a move on a copy of the office, to see whom it would hurt.
import ./forecast { Forecast }
import ./office { Move, Office, Overrun, QuestionId }

pub data Trial {
  // If there are any, the move takes an override.
  overruns: List<Overrun>,
  // The questions that would no longer be reached before their students must leave.
  stranded: List<QuestionId>,
  // Those that were too late already, and would get less of their turn.
  shortened: List<QuestionId>,
  // Those that would be put past the stop, and whose students would have had some of their turn.
  past_stop: List<QuestionId>,
  // How much sooner the line would clear.
  saved: Duration,
  // The estimates as they would then be.
  estimates: Forecast,
}

pub fn Trial.hurts_nobody(self) -> Bool {
  @overruns.is_empty() and @stranded.is_empty() and @shortened.is_empty() and @past_stop.is_empty()
}

// Whether everyone who was reached in time still is, the rest get no less of their turn, and nobody
// who has minutes to lose is put past the stop.
spec fn spares_everyone(before: Office, after: Office, now: Moment) -> Bool {
  (every id in 0..before.questions.size {
    if forecast.of(after, now).is_too_late(after, id) {
      forecast.of(before, now).is_too_late(before, id)
        and forecast.of(after, now).time_given(after, id)
          >= forecast.of(before, now).time_given(before, id)
    }
  })
    and every id in 0..before.questions.size {
      if forecast.of(after, now).is_past_stop(after, id) {
        forecast.of(before, now).is_past_stop(before, id)
          or forecast.of(before, now).time_given(before, id) == 0s
      }
    }
}

// Whether the move needs no override, and would spare everyone.
pub spec fn is_harmless(office: Office, move: Move, now: Moment) -> Bool {
  move.is_allowed(office) and every after: Office {
    if move.is_made(office, after) { spares_everyone(office, after, now) }
  }
}

// The harm, from a student's side: if I must leave before my turn ends, and would have had some of
// it, then it begins no later than it would have.
pub spec fn takes_no_minutes(before: Office, after: Office, now: Moment) -> Bool {
  every id in 0..before.questions.size {
    if before.asker(id).leaves_at is some(leaves_at)
        and forecast.of(before, now).slots.get(id) is some(was)
        and forecast.of(after, now).slots.get(id) is some(slot)
        and was.starts < leaves_at < slot.ends {
      slot.starts <= was.starts
    }
  }
}

// And the other harm: if my turn would have begun before the stop, and before I must leave, then it
// still begins before the stop.
pub spec fn puts_none_past_stop(before: Office, after: Office, now: Moment) -> Bool {
  every id in 0..before.questions.size {
    if before.stops_at is some(stops_at)
        and forecast.of(before, now).slots.get(id) is some(was)
        and forecast.of(after, now).slots.get(id) is some(slot)
        and before.questions[id].status is :waiting(_)
        and was.starts < min(stops_at, before.asker(id).leaves_at else stops_at) {
      slot.starts < stops_at
    }
  }
}

pub spec fn saves(office: Office, move: Move, now: Moment, saved: Duration) -> Bool {
  every after: Office {
    if move.is_made(office, after) {
      forecast.of(office, now).clears - forecast.of(after, now).clears == saved
    }
  }
}

// Fails if the move puts a private question in a huddle. The copy is overridden without the
// professor's word, so it never leaves this function.
pub fn of(office: Office, move: Move, now: Moment) -> Trial {
  claim if move.is_allowed(office) { succeeds }
  claim if succeeds { result.overruns.is_empty() == move.is_allowed(office) }
  claim if succeeds { result.hurts_nobody() == is_harmless(office, move, now) }
  claim if succeeds { saves(office, move, now, result.saved) }
  claim if succeeds {
    every after: Office {
      if move.is_made(office, after) { identical(result.estimates, forecast.of(after, now)) }
    }
  }

  var outcome = copy office
  outcome.make_over_limit(move)
  prove move.is_made(office, outcome)
  prove every after: Office {
    if move.is_made(office, after) { identical(after, outcome) }
  }

  compare(office, outcome, now)
}

fn compare(office: Office, outcome: Office, now: Moment) -> Trial {
  before = forecast.of(office, now)
  after = forecast.of(outcome, now)
  stranded = after.slots.keys()
    .filter(id => after.is_too_late(outcome, id) and not before.is_too_late(office, id))
  shortened = after.slots.keys().filter(
    id => after.is_too_late(outcome, id)
      and before.is_too_late(office, id)
      and after.time_given(outcome, id) < before.time_given(office, id)
  )
  past_stop = after.slots.keys().filter(
    id => after.is_past_stop(outcome, id)
      and not before.is_past_stop(office, id)
      and before.time_given(office, id) > 0s
  )
  Trial {
    overruns: office.overruns(outcome),
    stranded,
    shortened,
    past_stop,
    saved: before.clears - after.clears,
    estimates: after,
  }
}
