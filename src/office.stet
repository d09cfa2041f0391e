// One afternoon's office hours: who came, what they asked, and where each question stands. This
// module knows nothing about the screen, and every change to the line goes through it.

// Students and questions are numbered in the order that they were entered, and are never removed.
pub type StudentId = Size
pub type QuestionId = Size

// A lower place is nearer the front of the line. Some places may be empty.
pub type Place = Size

pub data Student { name: Text }

// The line isn't stored apart from the questions, so none can drop out of it or be in it twice.
pub type Status = waiting(Place)

pub data Question { student: StudentId, text: Text, status: Status }

pub type Office {
  pub readonly students: List<Student> = [],
  pub readonly questions: List<Question> = [],
}
  claim every question in @questions { question.student < @students.size }

  // So the place that has a new question's own number is behind everyone.
  claim every question in @questions {
    if question.status is :waiting(place) { place < @questions.size }
  }

pub fn Office.new() -> Office { Office {} }

pub fn Office.asker(self, id: QuestionId) -> read Student { @students[@questions[id].student] }

pub fn Office.arrive(edit self, name: Str) -> StudentId {
  claim result < @students.size

  @students.push(Student { name })
  @students.size - 1
}

// Adds a question at the back of the line.
pub fn Office.ask(edit self, student: StudentId, text: Str) -> QuestionId {
  require student < @students.size

  id = @questions.size
  @questions.push(Question { student, text, status: :waiting(id) })
  id
}
