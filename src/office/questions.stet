// Enters and corrects questions, and settles those that won't be answered.
part of office

pub fn Office.arrive(edit self, name: Str, leaves_at: Moment?) -> StudentId {
  claim result == (old @students).size
  claim @students == old @students + [Student { name, leaves_at }] and @questions == old @questions

  @students.push(Student { name, leaves_at })
  @students.size - 1
}

// Adds a question at the back of the line.
pub fn Office.ask(edit self, student: StudentId, text: Str, minutes: Minutes) -> QuestionId {
  require student < @students.size, not @is_over
  claim result == (old @questions).size
  claim @questions
    == old @questions + [Question { student, text, minutes, status: :waiting(result) }]

  id = @questions.size
  @questions.push(Question { student, text, minutes, status: :waiting(id) })
  id
}

pub fn Office.correct_student(edit self, id: StudentId, name: Str, leaves_at: Moment?) {
  require id < @students.size
  claim @questions == old @questions
  claim @students
    == (old @students).with_item_at(id, Student { ..(old @students)[id], name, leaves_at })

  @students[id] = Student { ..@students[id], name, leaves_at }
}

pub fn Office.correct_question(edit self, id: QuestionId, text: Str, minutes: Minutes) {
  require id < @questions.size
  claim @questions
    == (old @questions).with_item_at(id, Question { ..(old @questions)[id], text, minutes })

  @questions[id] = Question { ..@questions[id], text, minutes }
}

// The ways to settle a question without answering it.
pub type Unanswered = withdrawn | follow_up

pub fn Office.set_aside(edit self, id: QuestionId, outcome: Unanswered) {
  require id < @questions.size, @questions[id].status.is_open()
  claim @questions[id].status == if outcome is :withdrawn { :withdrawn } else { :follow_up }
  claim @questions.size == (old @questions).size
    and every other, was in old @questions { other == id or @questions[other] == was }

  @questions[id].status = match outcome {
    :withdrawn => :withdrawn
    :follow_up => :follow_up
  }
}

// Puts a student's open questions on the follow-up list.
pub fn Office.leave(edit self, student: StudentId) {
  claim @questions.size == (old @questions).size and every id, was in old @questions {
    if was.student == student and was.status is :waiting(_) | :being_helped {
      @questions[id].status is :follow_up
    } else {
      @questions[id] == was
    }
  }

  for edit question in @questions {
    if question.student == student and question.status.is_open() { question.status = :follow_up }
  }
}

// Puts every open question on the follow-up list.
pub fn Office.end(edit self) {
  claim @is_over
  claim every id in 0..(old @questions).size {
    if (old @questions)[id].status is :waiting(_) | :being_helped {
      @questions[id].status is :follow_up
    }
  }

  for edit question in @questions {
    if question.status.is_open() { question.status = :follow_up }
  }

  @is_over = true
}
