// The two kinds of move, reordering the line and joining the turn that's in, and the checks that
// they share.
part of office

pub type Move =
  // The new line. This is how huddles are made and broken up, and how turns are moved.
  | reorder(List<Turn>)
  // The questions to add to the turn that's in, which still runs from when it was called.
  | join(Turn)

pub fn Move.changes(self, office: Office) -> Bool {
  match self {
    :reorder(plan) => plan != office.line()
    :join(_) => true
  }
}

// Makes the move, unless it puts a private question in a huddle or takes someone over the limit.
pub fn Office.make(edit self, move: Move) {
  claim if fails { identical(self, old self) } else { move.is_made(old self, self) }

  // A move that breaks neither rule is never refused.
  claim succeeds == move.is_allowed(old self)

  // A refusal names just the students whom an override would take over the limit.
  claim if fails OverLimit(refusal) {
    not refusal.overruns.is_empty()
      and are_overruns(
        refusal.overruns,
        self,
        move.students_after(self),
        move.questions_after(self),
      )
  }

  var moved = copy self
  moved.make_over_limit(move)
  overruns = @overruns(moved)
  if not overruns.is_empty() { fail OverLimit { overruns } }
  self = moved
}

// Like `make`, on the professor's word that students may go over the limit this once. Nothing
// overrides privacy.
// allow(slow-guard): it's one look at the questions, and recording the passes takes many.
pub fn Office.make_over_limit(edit self, move: Move) {
  require match move {
    :reorder(plan) => plan.size <= @questions.size
    :join(joining) =>
      @is_helping() and joining.all(id => @questions.get(id)?.status is some(:waiting(_)))
  }

  claim if fails { identical(self, old self) } else { move.is_made(old self, self) }
  claim succeeds == keeps_privacy(move.questions_after(old self))

  moved = move.questions_after(self)
  check_privacy(moved)

  // A join passes people at once. A new order only does as its turns are called.
  if move is :join(_) { @students = with_new_passes(@students, @questions, moved) }
  @questions = moved
}

fn Move.questions_after(self, office: Office) -> List<Question> {
  match self {
    :reorder(plan) => arranged(office.questions, plan)
    :join(joining) => brought_in(office.questions, joining)
  }
}

spec fn Move.students_after(self, office: Office) -> [Student] {
  match self {
    :reorder(_) => office.students
    :join(_) => with_new_passes(office.students, office.questions, @questions_after(office))
  }
}

// Whether the move can be made with no override.
pub spec fn Move.is_allowed(self, office: Office) -> Bool {
  moved = @questions_after(office)
  keeps_privacy(moved)
    and keeps_limit(
      office.pass_limit,
      office.students,
      office.questions,
      @students_after(office),
      moved,
    )
}

// Whether the move has been made, any passes are recorded, and nothing else has changed.
pub spec fn Move.is_made(self, before: Office, after: Office) -> Bool {
  after.questions == @questions_after(before)
    and after.students == @students_after(before)
    and after.pass_limit == before.pass_limit
    and after.called_at == before.called_at
    and after.stops_at == before.stops_at
    and after.is_over == before.is_over
    and match self {
      :reorder(plan) => is_arrangement(before.questions, plan, after.questions)
      :join(joining) => brings_in(before.questions, joining, after.questions)
        and counts_one_pass(before.students, before.questions, after.students, after.questions)
    }
}

// The same, for a new order.
pub spec fn is_rearranged(before: Office, plan: List<Turn>, after: Office) -> Bool {
  Move.reorder(plan).is_made(before, after)
}

// Each waiting question takes the place of the turn that it was put in, and nothing else changes.
pub spec fn is_arrangement(before: [Question], line: [Turn], after: [Question]) -> Bool {
  after.size == before.size and every id, was in before {
    if was.status is :waiting(_) {
      after[id].status is :waiting(place)
        and place < line.size
        and line[place].has(id)
        and after[id] == Question { ..was, status: :waiting(place) }
    } else {
      after[id] == was
    }
  }
}

spec fn are_places_in(line: [Turn], places: [Place?]) -> Bool {
  every id in 0..places.size {
    if places[id] is some(place) { place < line.size and line[place].has(id) }
  }
}

// Returns the questions as they would stand in this line, which has to hold all that are waiting.
fn arranged(questions: [Question], line: [Turn]) -> List<Question> {
  claim is_arrangement(questions, line, result)

  // The search for merges calls this for every place that it tries, so it reads the line only once.
  var places = List<Place?>.filled(questions.size, none)
  for place, turn in line {
    invariant are_places_in(line, places)

    for id in turn { places[id] = place }
  }

  var moved = copy questions
  for id, edit question in moved {
    if question.status is :waiting(_) {
      question.status = :waiting(places[id] else panic("a plan keeps each waiting question"))
    }
  }

  moved
}

// **Just these questions are brought in, and nobody is sent out.** The rest keep their places, and
// so their order and their huddles.
spec fn brings_in(before: [Question], joining: [QuestionId], after: [Question]) -> Bool {
  after.size == before.size and every id, was in before {
    after[id] == if joining.has(id) { Question { ..was, status: :being_helped } } else { was }
  }
}

fn brought_in(questions: [Question], joining: [QuestionId]) -> List<Question> {
  claim brings_in(questions, joining, result)

  var joined = copy questions
  for id, edit question in joined {
    if joining.has(id) { question.status = :being_helped }
  }

  joined
}
