// When each question will be reached, if everyone stays and each turn takes its estimate.
import ./office { Office, QuestionId, StudentId, Turn }

// A huddle takes as long as its longest question, and this much more for each of the others.
const extra_minutes = 1

// The same as `length`, for proofs about a line that the code never walks through.
pub spec fn span(office: Office, turn: [QuestionId]) -> Duration {
  longest = turn.map(id => Int(office.questions.get(id)?.minutes else 1)).max() else return 0s
  1m * (longest + turn.size - 1)
}

pub fn length(office: Office, turn: [QuestionId]) -> Duration {
  claim result == span(office, turn)
  claim if turn.is_empty() {
    result == 0s
  } else {
    any longest in turn {
      result == 1m * (office.questions[longest].minutes + turn.size - 1) and every id in turn {
        office.questions[id].minutes <= office.questions[longest].minutes
      }
    }
  }

  longest = turn.map(id => office.questions[id].minutes).max() else return 0s
  1m * (longest + extra_minutes * (turn.size - 1))
}

pub data Slot { starts: Moment, ends: Moment }

pub data Forecast {
  // There's a slot for each open question.
  slots: Map<QuestionId, Slot>,
  // When the last turn ends.
  clears: Moment,
}

// When the professor is free, once the turn that has been called in and `count` more are over.
pub spec fn free_at(office: Office, line: [Turn], now: Moment, count: Int) -> Moment {
  if 0 < count <= line.size {
    return free_at(office, line, now, count - 1) + span(office, line[count - 1])
  }

  if not office.is_helping() { return now }
  called_at = office.called_at else return now
  max(now, called_at + span(office, office.questions_that_are(:being_helped)))
}

pub fn of(office: Office, now: Moment) -> Forecast {
  spec line = office.line()
  claim result.clears == free_at(office, line, now, line.size)
  claim every position, turn in line {
    every id in turn {
      result.slots.get(id) == Slot {
        starts: free_at(office, line, now, position),
        ends: free_at(office, line, now, position + 1),
      }
    }
  }

  // Every turn takes some time, so a student who is there when it begins gets some of it.
  claim every id, question in office.questions {
    if question.status is :waiting(_) {
      result.slots.get(id) is some(slot) and slot.ends >= slot.starts + 1m
    }
  }

  // Nothing begins sooner than the turn that's in, so joining that never makes a question wait.
  claim every id, question in office.questions {
    if result.slots.get(id) is some(slot) {
      slot.starts >= now
        and if question.status is :being_helped {
          slot == Slot { starts: now, ends: free_at(office, line, now, 0) }
        }
    }
  }

  // The rule on whom a move hurts is worded with `is_too_late`, so this says what that means.
  claim every position, turn in line {
    every id in turn {
      result.is_too_late(office, id)
        == (office.students[office.questions[id].student].leaves_at is some(leaves_at)
          and leaves_at < free_at(office, line, now, position + 1))
    }
  }

  // And this says what `is_past_stop` means.
  claim every position, turn in line {
    every id in turn {
      result.is_past_stop(office, id)
        == (office.stops_at is some(stops_at) and free_at(office, line, now, position) >= stops_at)
    }
  }

  var forecast = Forecast { slots: Map(), clears: now }
  if office.is_helping() and office.called_at is some(called_at) {
    turn = office.questions_that_are(:being_helped)

    // A turn that has run over is expected to end at any moment.
    forecast.book(turn, max(called_at + length(office, turn) - now, 0s))
  }

  for done, turn in office.line() {
    invariant forecast.clears == free_at(office, line, now, done)
    invariant every position in 0..done {
      every id in line[position] {
        forecast.slots.get(id) == Slot {
          starts: free_at(office, line, now, position),
          ends: free_at(office, line, now, position + 1),
        }
      }
    }

    invariant every position in 0..done {
      every id in line[position] {
        forecast.slots.get(id) is some(slot) and slot.ends >= slot.starts + 1m
      }
    }

    invariant forecast.clears >= now and every id, question in office.questions {
      if forecast.slots.get(id) is some(slot) {
        slot.starts >= now
          and if question.status is :being_helped {
            slot == Slot { starts: now, ends: free_at(office, line, now, 0) }
          }
      }
    }

    forecast.book(turn, length(office, turn))
  }

  forecast
}

fn Forecast.book(edit self, turn: [QuestionId], taken: Duration) {
  claim @clears == old @clears + taken
  claim every id: QuestionId {
    @slots.get(id)
      == if turn.has(id) {
        some(Slot { starts: old @clears, ends: @clears })
      } else {
        (old @slots).get(id)
      }
  }

  slot = Slot { starts: @clears, ends: @clears + taken }
  for id in turn { @slots[id] = slot }
  @clears = slot.ends
}

// Whether its student has to leave before this question's turn ends.
pub fn Forecast.is_too_late(self, office: Office, id: QuestionId) -> Bool {
  office.asker(id).leaves_at is some(leaves_at)
    and @slots.get(id) is some(slot)
    and slot.ends > leaves_at
}

// Whether this question is waiting for a turn that would begin at or after the stop. The professor
// finishes any turn that has begun.
pub fn Forecast.is_past_stop(self, office: Office, id: QuestionId) -> Bool {
  office.questions.get(id)?.status is some(:waiting(_))
    and office.stops_at is some(stops_at)
    and @slots.get(id) is some(slot)
    and slot.starts >= stops_at
}

pub fn Forecast.is_at_risk(self, office: Office, id: QuestionId) -> Bool {
  office.questions[id].status is :waiting(_)
    and (@is_past_stop(office, id) or @is_too_late(office, id))
}

// How much of this question's turn goes by before its student has to leave.
pub fn Forecast.time_given(self, office: Office, id: QuestionId) -> Duration {
  slot = @slots.get(id) else return 0s
  leaves_at = office.asker(id).leaves_at else slot.ends
  max(min(slot.ends, leaves_at) - slot.starts, 0s)
}

pub fn Forecast.students_short_of_time(self, office: Office) -> Set<StudentId> {
  late = @slots.keys().filter(id => @is_too_late(office, id))
  Set.of(late.map(id => office.questions[id].student))
}

pub fn Forecast.students_past_stop(self, office: Office) -> Set<StudentId> {
  past = @slots.keys().filter(id => @is_past_stop(office, id))
  Set.of(past.map(id => office.questions[id].student))
}
