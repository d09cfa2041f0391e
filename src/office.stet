// One afternoon's office hours: who came, what they asked, and where each question stands. This
// module knows nothing about the screen, and every change to the line goes through it.

// Students and questions are numbered in the order that they were entered, and are never removed.
pub type StudentId = Size
pub type QuestionId = Size

// A lower place is nearer the front of the line. Some places may be empty.
pub type Place = Size

// How long a question should take. It's at most a day.
pub type Minutes = Int where 1 <= it <= 1440

pub data Student { name: Text, leaves_at: Moment? }

// The line isn't stored apart from the questions, so none can drop out of it or be in it twice.
pub type Status = waiting(Place) | being_helped | answered | withdrawn | follow_up

pub fn Status.is_open(self) -> Bool { self is :waiting(_) | :being_helped }

// The questions that are answered together, in the order that they were entered.
pub type Turn = List<QuestionId>

pub data Question {
  student: StudentId,
  text: Text,
  minutes: Minutes,
  is_private: Bool = false,
  status: Status,
}

// Why a change to the line wasn't made.
pub type Refusal = private_in_huddle(QuestionId)

pub type Office {
  pub readonly students: List<Student> = [],
  pub readonly questions: List<Question> = [],
  // When the latest turn was called in.
  pub readonly called_at: Moment? = none,
  pub readonly is_over: Bool = false,
}
  claim every question in @questions { question.student < @students.size }

  // So the place that has a new question's own number is behind everyone.
  claim every question in @questions {
    if question.status is :waiting(place) { place < @questions.size }
  }

  // **Private questions stay private,** both in the line and once they're called in.
  claim keeps_privacy(@questions)

  // **Nothing is left hanging.**
  claim if @is_over {
    every question in @questions { question.status is :answered | :withdrawn | :follow_up }
  }

  claim every method { loses_no_question(old @questions, @questions) }

spec fn is_in_huddle(questions: [Question], id: Int) -> Bool {
  0 <= id < questions.size
    and questions[id].status is :waiting(_) | :being_helped
    and any other in 0..questions.size {
      other != id and questions[other].status == questions[id].status
    }
}

spec fn keeps_privacy(questions: [Question]) -> Bool {
  every id in 0..questions.size {
    not (questions[id].is_private and is_in_huddle(questions, id))
  }
}

// Each question stays with its student, stays as it was settled, and is answered only after a call.
spec fn loses_no_question(before: [Question], after: [Question]) -> Bool {
  before.size <= after.size and every id in 0..before.size {
    after[id].student == before[id].student and match before[id].status {
      :waiting(_) => after[id].status is not :answered
      :being_helped => after[id].status is not :waiting(_)
      else => after[id].status == before[id].status
    }
  }
}

pub fn Office.new() -> Office { Office {} }

pub fn Office.asker(self, id: QuestionId) -> read Student { @students[@questions[id].student] }

pub fn Office.questions_that_are(self, status: Status) -> List<QuestionId> {
  var found = List<QuestionId>()
  for id, question in @questions {
    if question.status == status { found.push(id) }
  }

  found
}

// The turns that are still to be called, from the front.
pub fn Office.line(self) -> List<Turn> {
  var turns = List.filled(@questions.size, List<QuestionId>())
  for id, question in @questions {
    if question.status is :waiting(place) { turns[place].push(id) }
  }

  turns.retain(turn => not turn.is_empty())
  turns
}

pub fn Office.is_helping(self) -> Bool {
  @questions.any(question => question.status is :being_helped)
}

pub fn Office.arrive(edit self, name: Str, leaves_at: Moment?) -> StudentId {
  claim result < @students.size

  @students.push(Student { name, leaves_at })
  @students.size - 1
}

// Adds a question at the back of the line.
pub fn Office.ask(edit self, student: StudentId, text: Str, minutes: Minutes) -> QuestionId {
  require student < @students.size, not @is_over

  id = @questions.size
  @questions.push(Question { student, text, minutes, status: :waiting(id) })
  id
}

fn Office.front(self) -> Place? {
  var front: Place? = none
  for question in @questions {
    if question.status is :waiting(place) { front = min(place, front else place) }
  }

  front
}

// Calls in the turn at the front of the line. Returns false if nobody is waiting.
pub fn Office.call_next(edit self, now: Moment) -> Bool {
  require not @is_helping()

  front = @front() else return false
  for edit question in @questions {
    if question.status == :waiting(front) { question.status = :being_helped }
  }

  @called_at = now
  true
}

// Marks the questions that were called in as answered.
pub fn Office.finish_turn(edit self) {
  for edit question in @questions {
    if question.status is :being_helped { question.status = :answered }
  }
}

// The ways to settle a question without answering it.
pub type Unanswered = withdrawn | follow_up

pub fn Office.set_aside(edit self, id: QuestionId, outcome: Unanswered) {
  require id < @questions.size, @questions[id].status.is_open()

  @questions[id].status = match outcome {
    :withdrawn => :withdrawn
    :follow_up => :follow_up
  }
}

// Puts a student's open questions on the follow-up list.
pub fn Office.leave(edit self, student: StudentId) {
  for edit question in @questions {
    if question.student == student and question.status.is_open() { question.status = :follow_up }
  }
}

// Puts every open question on the follow-up list.
pub fn Office.end(edit self) {
  claim @is_over
  claim every id in 0..(old @questions).size {
    if (old @questions)[id].status is :waiting(_) | :being_helped {
      @questions[id].status is :follow_up
    }
  }

  for edit question in @questions {
    if question.status.is_open() { question.status = :follow_up }
  }

  @is_over = true
}

fn has_company(questions: [Question], id: QuestionId) -> Bool {
  require id < questions.size
  claim result == is_in_huddle(questions, id)

  status = questions[id].status
  if not status.is_open() { return false }
  for other, question in questions {
    if other != id and question.status == status { return true }
  }

  false
}

// A question has to be taken out of its huddle before it can be made private.
pub fn Office.set_private(edit self, id: QuestionId, is_private: Bool) {
  require id < @questions.size
  claim fails == (is_private and is_in_huddle(old @questions, id))
  claim if succeeds { @questions[id].is_private == is_private }

  if is_private and has_company(@questions, id) { fail Refusal.private_in_huddle(id) }
  @questions[id].is_private = is_private
}

// Returns the questions as they would stand in this line, which has to hold all that are waiting.
fn arranged(questions: [Question], line: [Turn]) -> List<Question> {
  var moved = copy questions
  for id, edit question in moved {
    if question.status is :waiting(_) {
      place = line.find_where(turn => turn.has(id)) else panic("a plan keeps each waiting question")
      question.status = :waiting(place)
    }
  }

  moved
}

fn check_privacy(questions: [Question]) {
  claim succeeds == keeps_privacy(questions)

  for id, question in questions {
    if question.is_private and has_company(questions, id) { fail Refusal.private_in_huddle(id) }
  }
}

// Replaces the line. This is how huddles are made and broken up, and how turns are moved.
pub fn Office.rearrange(edit self, line: [Turn]) {
  require line.size <= @questions.size
  claim if fails { identical(self, old self) }

  moved = arranged(@questions, line)
  check_privacy(moved)
  @questions = moved
}
