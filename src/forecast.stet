// When each question will be reached, if everyone stays and each turn takes its estimate.
import ./office { Office, QuestionId, StudentId }

// A huddle takes as long as its longest question, and this much more for each of the others.
const extra_minutes = 1

pub fn length(office: Office, turn: [QuestionId]) -> Duration {
  longest = turn.map(id => office.questions[id].minutes).max() else return 0s
  1m * (longest + extra_minutes * (turn.size - 1))
}

pub data Slot { starts: Moment, ends: Moment }

pub data Forecast {
  // There's a slot for each open question.
  slots: Map<QuestionId, Slot>,
  // When the last turn ends.
  clears: Moment,
}

pub fn of(office: Office, now: Moment) -> Forecast {
  var forecast = Forecast { slots: Map(), clears: now }
  if office.is_helping() and office.called_at is some(called_at) {
    turn = office.questions_that_are(:being_helped)

    // A turn that has run over is expected to end at any moment.
    forecast.book(turn, max(called_at + length(office, turn) - now, 0s))
  }

  for turn in office.line() { forecast.book(turn, length(office, turn)) }
  forecast
}

fn Forecast.book(edit self, turn: [QuestionId], span: Duration) {
  slot = Slot { starts: @clears, ends: @clears + span }
  for id in turn { @slots[id] = slot }
  @clears = slot.ends
}

// Whether its student has to leave before this question's turn ends.
pub fn Forecast.is_too_late(self, office: Office, id: QuestionId) -> Bool {
  office.asker(id).leaves_at is some(leaves_at)
    and @slots.get(id) is some(slot)
    and slot.ends > leaves_at
}

pub fn Forecast.short_of_time(self, office: Office) -> Set<StudentId> {
  late = @slots.keys().filter(id => @is_too_late(office, id))
  Set.of(late.map(id => office.questions[id].student))
}
