// One afternoon's office hours: who came, what they asked, and where each question stands. This
// module knows nothing about the screen, and every change to the line goes through it.
part office/moves, office/passes, order

import json { Json }

// Students and questions are numbered in the order that they were entered, and are never removed.
pub type StudentId = Size
pub type QuestionId = Size

// A lower place is nearer the front of the line. Some places may be empty.
pub type Place = Size

// How long a question should take. It's at most a day.
pub type Minutes = Int where 1 <= it <= 1440

pub data Student {
  name: Text,
  leaves_at: Moment?,
  // By turns that have already been called.
  times_passed: Size = 0,
  // Whether that count has the latest turn, which is one pass whoever joins it or leaves it.
  is_passed_by_latest: Bool = false,
}

// The line isn't stored apart from the questions, so none can drop out of it or be in it twice.
pub type Status = waiting(Place) | being_helped | answered | withdrawn | follow_up

pub fn Status.is_open(self) -> Bool { self is :waiting(_) | :being_helped }

// The questions that are answered together, in the order that they were entered.
pub type Turn = List<QuestionId>

pub data Question {
  student: StudentId,
  text: Text,
  minutes: Minutes,
  is_private: Bool = false,
  status: Status,
}

// Why a change was refused.
pub data PrivateInHuddle { question: QuestionId }

pub type Office {
  pub readonly pass_limit: Size,
  pub readonly students: List<Student> = [],
  pub readonly questions: List<Question> = [],
  // When the latest turn was called in.
  pub readonly called_at: Moment? = none,
  // When the professor means to begin no more turns. Nothing happens by itself at that time.
  pub readonly stops_at: Moment? = none,
  pub readonly is_over: Bool = false,
}
  claim every question in @questions { question.student < @students.size }

  // So the place that has a new question's own number is behind everyone.
  claim every question in @questions {
    if question.status is :waiting(place) { place < @questions.size }
  }

  // **Private questions stay private,** both in the line and once they're called in.
  // allow(slow-guard): the only file that's read is the professor's own, of one afternoon.
  claim keeps_privacy(@questions)
  claim every method except [set_private] { keeps_marks(old @questions, @questions) }

  // **Nothing is left hanging.**
  claim if @is_over {
    every question in @questions { question.status is :answered | :withdrawn | :follow_up }
  }

  claim every method { loses_no_question(old @questions, @questions) }

  // Each of these would take a question off the follow-up list, so only one method may do it.
  claim every method except [finish_turn] { adds_none(:answered, old @questions, @questions) }
  claim every method except [set_aside] { adds_none(:withdrawn, old @questions, @questions) }

  // Nor is a question lost by changing what was asked, or who asked it.
  claim every method except [correct_question] { keeps_words(old @questions, @questions) }
  claim every method except [correct_student] { keeps_students(old @students, @students) }

  // **The limit holds.** Only an override takes a student over it, or further over it.
  claim every method except [make_over_limit] {
    keeps_limit(@pass_limit, old @students, old @questions, @students, @questions)
  }

  // Nothing gets around that by raising the limit, or by forgetting a pass.
  claim every method {
    @pass_limit == old @pass_limit and forgets_no_pass(old @students, @students)
  }

  // Nor by calling someone in without recording whom that passes.
  claim every method except [call_next, make, make_over_limit] {
    adds_none(:being_helped, old @questions, @questions)
  }

  // Whom the turn that's in has passed is remembered until the next is called.
  claim every method except [call_next, make, make_over_limit] {
    every id, was in old @students { @students[id].is_passed_by_latest == was.is_passed_by_latest }
  }

  claim every method except [set_stop] { @stops_at == old @stops_at }

pub Office is Json { is_saved = true }

pub spec fn is_in_huddle(questions: [Question], id: Int) -> Bool {
  0 <= id < questions.size
    and questions[id].status is :waiting(_) | :being_helped
    and any other in 0..questions.size {
      other != id and questions[other].status == questions[id].status
    }
}

spec fn keeps_privacy(questions: [Question]) -> Bool {
  every id in 0..questions.size {
    not (questions[id].is_private and is_in_huddle(questions, id))
  }
}

pub spec fn keeps_marks(before: [Question], after: [Question]) -> Bool {
  before.size <= after.size
    and every id in 0..before.size { after[id].is_private == before[id].is_private }
}

// Each question stays with its student, stays as it was settled, and is answered only after a call.
pub spec fn loses_no_question(before: [Question], after: [Question]) -> Bool {
  before.size <= after.size and every id in 0..before.size {
    after[id].student == before[id].student and match before[id].status {
      :waiting(_) => after[id].status is not :answered
      :being_helped => after[id].status is not :waiting(_)
      else => after[id].status == before[id].status
    }
  }
}

// Every question that has this status had it already.
pub spec fn adds_none(status: Status, before: [Question], after: [Question]) -> Bool {
  every id in 0..after.size {
    if after[id].status == status { id < before.size and before[id].status == status }
  }
}

pub spec fn keeps_words(before: [Question], after: [Question]) -> Bool {
  before.size <= after.size and every id in 0..before.size {
    after[id].text == before[id].text and after[id].minutes == before[id].minutes
  }
}

pub spec fn keeps_students(before: [Student], after: [Student]) -> Bool {
  before.size <= after.size and every id in 0..before.size {
    after[id].name == before[id].name and after[id].leaves_at == before[id].leaves_at
  }
}

pub fn Office.new(pass_limit: Size) -> Office { Office { pass_limit } }

pub fn Office.asker(self, id: QuestionId) -> read Student { @students[@questions[id].student] }

pub fn Office.questions_that_are(self, status: Status) -> List<QuestionId> {
  claim is_listing(result, @questions, status)

  var found = List<QuestionId>()
  for id, question in @questions {
    if question.status == status { found.push(id) }
  }

  found
}

// Whether these are all the questions that have this status, each once, and no others.
pub spec fn is_listing(ids: [QuestionId], questions: [Question], status: Status) -> Bool {
  (every id in ids { id < questions.size and questions[id].status == status })
    and (every id in 0..questions.size {
      if questions[id].status == status { ids.has(id) }
    })
    and every a in 0..ids.size {
      every b in a + 1..ids.size { ids[a] < ids[b] }
    }
}

// The place of a turn's first question, or -1 if it has no question that's waiting.
spec fn place_of(turn: [QuestionId], questions: [Question]) -> Int {
  if turn.size > 0 and questions.get(turn[0])?.status is some(:waiting(place)) { place } else { -1 }
}

// The turns that are still to be called, from the front.
pub fn Office.line(self) -> List<Turn> {
  // Each turn is all that waits at one place, the places are in order, and nobody is left out.
  claim every turn in result {
    turn.size > 0
      and turn[0] < @questions.size
      and @questions[turn[0]].status is :waiting(_)
      and is_listing(turn, @questions, @questions[turn[0]].status)
  }

  claim every a in 0..result.size {
    every b in a + 1..result.size {
      place_of(result[a], @questions) < place_of(result[b], @questions)
    }
  }

  claim every id, question in @questions {
    if question.status is :waiting(_) {
      any turn in result { turn.has(id) }
    }
  }

  var turns = List.filled(@questions.size, List<QuestionId>())
  for id, question in @questions {
    invariant every place in 0..turns.size {
      is_listing(turns[place], @questions[..id], :waiting(place))
    }

    if question.status is :waiting(place) { turns[place].push(id) }
  }

  turns.retain(turn => not turn.is_empty())
  turns
}

pub fn Office.is_helping(self) -> Bool {
  @questions.any(question => question.status is :being_helped)
}

pub fn Office.arrive(edit self, name: Str, leaves_at: Moment?) -> StudentId {
  claim result == (old @students).size
  claim @students == old @students + [Student { name, leaves_at }] and @questions == old @questions

  @students.push(Student { name, leaves_at })
  @students.size - 1
}

// Adds a question at the back of the line.
pub fn Office.ask(edit self, student: StudentId, text: Str, minutes: Minutes) -> QuestionId {
  require student < @students.size, not @is_over
  claim result == (old @questions).size
  claim @questions
    == old @questions + [Question { student, text, minutes, status: :waiting(result) }]

  id = @questions.size
  @questions.push(Question { student, text, minutes, status: :waiting(id) })
  id
}

pub fn Office.correct_student(edit self, id: StudentId, name: Str, leaves_at: Moment?) {
  require id < @students.size
  claim @questions == old @questions
  claim @students
    == (old @students).with_item_at(id, Student { ..(old @students)[id], name, leaves_at })

  @students[id] = Student { ..@students[id], name, leaves_at }
}

pub fn Office.correct_question(edit self, id: QuestionId, text: Str, minutes: Minutes) {
  require id < @questions.size
  claim @questions
    == (old @questions).with_item_at(id, Question { ..(old @questions)[id], text, minutes })

  @questions[id] = Question { ..@questions[id], text, minutes }
}

pub fn Office.set_stop(edit self, stops_at: Moment?) {
  claim identical(self, Office { ..old self, stops_at })

  @stops_at = stops_at
}

fn Office.front(self) -> Place? {
  claim every question in @questions {
    if question.status is :waiting(place) { result is some(first) and first <= place }
  }

  claim if result is some(first) {
    any question in @questions { question.status == :waiting(first) }
  }

  var front: Place? = none
  for question in @questions {
    if question.status is :waiting(place) { front = min(place, front else place) }
  }

  front
}

fn called_in(questions: [Question], front: Place) -> List<Question> {
  claim is_call(questions, result, front)

  questions.map(question => if question.status == :waiting(front) {
    Question { ..question, status: :being_helped }
  } else {
    question
  })
}

spec fn is_call(before: [Question], after: [Question], front: Int) -> Bool {
  after.size == before.size and every id in 0..before.size {
    after[id]
      == if before[id].status is :waiting(place) and place == front {
        Question { ..before[id], status: :being_helped }
      } else {
        before[id]
      }
  }
}

pub spec fn is_at_front(questions: [Question], id: Int) -> Bool {
  questions.get(id)?.status is some(:waiting(place)) and every other in questions {
    if other.status is :waiting(other_place) { place <= other_place }
  }
}

// Calls in the turn at the front of the line. Returns false if nobody is waiting.
pub fn Office.call_next(edit self, now: Moment) -> Bool {
  require not @is_helping()
  claim result == any question in old @questions { question.status is :waiting(_) }
  claim if result { @called_at == now } else { identical(self, old self) }

  // The whole of the front turn is called in, and the rest keep their places.
  claim @questions.size == (old @questions).size and every id, was in old @questions {
    if is_at_front(old @questions, id) {
      @questions[id].status is :being_helped
    } else {
      @questions[id] == was
    }
  }

  // A pass is recorded for just those who are left waiting while a later question is called in.
  claim every student in 0..@students.size {
    @students[student].times_passed
      == (old @students)[student].times_passed + Int(is_left_behind(@questions, student))
  }

  // And that's noted, so that a question which joins the turn doesn't pass them again.
  claim if result {
    every id, student in @students {
      student.is_passed_by_latest == is_left_behind(@questions, id)
    }
  }

  front = @front() else return false
  called = called_in(@questions, front)
  record_passes(edit @students, @questions, front)
  prove every student in 0..@students.size {
    is_left_behind(called, student) == turn_passes(@questions, front, student)
      and passes_ahead_of(called, called.size, student)
          + Int(turn_passes(@questions, front, student))
        <= passes_ahead_of(@questions, called.size, student)
  } by {
    call_moves_one_pass(@questions, called, front, called.size, student)
  }

  @questions = called
  @called_at = now
  true
}

// Marks the questions that were called in as answered.
pub fn Office.finish_turn(edit self) {
  claim @questions.size == (old @questions).size and every id, was in old @questions {
    @questions[id].status == if was.status is :being_helped { :answered } else { was.status }
  }

  for edit question in @questions {
    if question.status is :being_helped { question.status = :answered }
  }
}

// The ways to settle a question without answering it.
pub type Unanswered = withdrawn | follow_up

pub fn Office.set_aside(edit self, id: QuestionId, outcome: Unanswered) {
  require id < @questions.size, @questions[id].status.is_open()
  claim @questions[id].status == if outcome is :withdrawn { :withdrawn } else { :follow_up }
  claim @questions.size == (old @questions).size
    and every other, was in old @questions { other == id or @questions[other] == was }

  @questions[id].status = match outcome {
    :withdrawn => :withdrawn
    :follow_up => :follow_up
  }
}

// Puts a student's open questions on the follow-up list.
pub fn Office.leave(edit self, student: StudentId) {
  claim @questions.size == (old @questions).size and every id, was in old @questions {
    if was.student == student and was.status is :waiting(_) | :being_helped {
      @questions[id].status is :follow_up
    } else {
      @questions[id] == was
    }
  }

  for edit question in @questions {
    if question.student == student and question.status.is_open() { question.status = :follow_up }
  }
}

// Puts every open question on the follow-up list.
pub fn Office.end(edit self) {
  claim @is_over
  claim every id in 0..(old @questions).size {
    if (old @questions)[id].status is :waiting(_) | :being_helped {
      @questions[id].status is :follow_up
    }
  }

  for edit question in @questions {
    if question.status.is_open() { question.status = :follow_up }
  }

  @is_over = true
}

fn has_company(questions: [Question], id: QuestionId) -> Bool {
  require id < questions.size
  claim result == is_in_huddle(questions, id)

  status = questions[id].status
  if not status.is_open() { return false }
  for other, question in questions {
    if other != id and question.status == status { return true }
  }

  false
}

// A question has to be taken out of its huddle before it can be made private.
pub fn Office.set_private(edit self, id: QuestionId, is_private: Bool) {
  require id < @questions.size
  claim fails == (is_private and is_in_huddle(old @questions, id))
  claim if fails { identical(self, old self) }

  // No other question is marked or unmarked.
  claim if succeeds {
    @questions == (old @questions).with_item_at(id, Question { ..(old @questions)[id], is_private })
  }

  if is_private and has_company(@questions, id) { fail PrivateInHuddle { question: id } }
  @questions[id].is_private = is_private
}

fn check_privacy(questions: [Question]) {
  claim succeeds == keeps_privacy(questions)

  for id, question in questions {
    if question.is_private and has_company(questions, id) { fail PrivateInHuddle { question: id } }
  }
}
