// One afternoon's office hours: who came, what they asked, and where each question stands. This
// module knows nothing about the screen, and every change to the line goes through it. This file
// has the data and the rules that always hold, and its parts have the ways to read and change it.
part office/calling, office/line, office/moves, office/passes, office/privacy, office/questions

import json { Json }

// Students and questions are numbered in the order that they were entered, and are never removed.
pub type StudentId = Size
pub type QuestionId = Size

// A lower place is nearer the front of the line. Some places may be empty.
pub type Place = Size

// How long a question should take. It's at most a day.
pub type Minutes = Int where 1 <= it <= 1440

pub data Student {
  name: Text,
  leaves_at: Moment?,
  // By turns that have already been called.
  times_passed: Size = 0,
  // Whether that count has the latest turn, which is one pass whoever joins it or leaves it.
  is_passed_by_latest: Bool = false,
}

// The line isn't stored apart from the questions, so none can drop out of it or be in it twice.
pub type Status = waiting(Place) | being_helped | answered | withdrawn | follow_up

pub fn Status.is_open(self) -> Bool { self is :waiting(_) | :being_helped }

// The questions that are answered together, in the order that they were entered.
pub type Turn = List<QuestionId>

pub data Question {
  student: StudentId,
  text: Text,
  minutes: Minutes,
  is_private: Bool = false,
  status: Status,
}

pub type Office {
  pub readonly pass_limit: Size,
  pub readonly students: List<Student> = [],
  pub readonly questions: List<Question> = [],
  // When the latest turn was called in.
  pub readonly called_at: Moment? = none,
  // When the professor means to begin no more turns. Nothing happens by itself at that time.
  pub readonly stops_at: Moment? = none,
  pub readonly is_over: Bool = false,
}
  claim every question in @questions { question.student < @students.size }

  // So the place that has a new question's own number is behind everyone.
  claim every question in @questions {
    if question.status is :waiting(place) { place < @questions.size }
  }

  // **Private questions stay private,** both in the line and once they're called in.
  // allow(slow-guard): the only file that's read is the professor's own, of one afternoon.
  claim keeps_privacy(@questions)
  claim every method except [set_private] { keeps_marks(old @questions, @questions) }

  // **Nothing is left hanging.**
  claim if @is_over {
    every question in @questions { question.status is :answered | :withdrawn | :follow_up }
  }

  claim every method { loses_no_question(old @questions, @questions) }

  // Each of these would take a question off the follow-up list, so only one method may do it.
  claim every method except [finish_turn] { adds_none(:answered, old @questions, @questions) }
  claim every method except [set_aside] { adds_none(:withdrawn, old @questions, @questions) }

  // Nor is a question lost by changing what was asked, or who asked it.
  claim every method except [correct_question] { keeps_words(old @questions, @questions) }
  claim every method except [correct_student] { keeps_students(old @students, @students) }

  // **The limit holds.** Only an override takes a student over it, or further over it.
  claim every method except [make_over_limit] {
    keeps_limit(@pass_limit, old @students, old @questions, @students, @questions)
  }

  // Nothing gets around that by raising the limit, or by forgetting a pass.
  claim every method {
    @pass_limit == old @pass_limit and forgets_no_pass(old @students, @students)
  }

  // Nor by calling someone in without recording whom that passes. Each of these three claims which
  // passes it records, and a move that's a new order claims to bring nobody in.
  claim every method except [call_next, make, make_over_limit] {
    adds_none(:being_helped, old @questions, @questions)
  }

  // Whom the turn that's in has passed is remembered until the next is called.
  claim every method except [call_next, make, make_over_limit] {
    every id, was in old @students { @students[id].is_passed_by_latest == was.is_passed_by_latest }
  }

  claim every method except [set_stop] { @stops_at == old @stops_at }

pub Office is Json { is_saved = true }

pub fn Office.new(pass_limit: Size) -> Office { Office { pass_limit } }

pub fn Office.asker(self, id: QuestionId) -> read Student { @students[@questions[id].student] }

pub fn Office.set_stop(edit self, stops_at: Moment?) {
  claim identical(self, Office { ..old self, stops_at })

  @stops_at = stops_at
}

// Each question stays with its student, stays as it was settled, and is answered only after a call.
pub spec fn loses_no_question(before: [Question], after: [Question]) -> Bool {
  before.size <= after.size and every id in 0..before.size {
    after[id].student == before[id].student and match before[id].status {
      :waiting(_) => after[id].status is not :answered
      :being_helped => after[id].status is not :waiting(_)
      else => after[id].status == before[id].status
    }
  }
}

// Every question that has this status had it already.
pub spec fn adds_none(status: Status, before: [Question], after: [Question]) -> Bool {
  every id in 0..after.size {
    if after[id].status == status { id < before.size and before[id].status == status }
  }
}

pub spec fn keeps_words(before: [Question], after: [Question]) -> Bool {
  before.size <= after.size and every id in 0..before.size {
    after[id].text == before[id].text and after[id].minutes == before[id].minutes
  }
}

pub spec fn keeps_students(before: [Student], after: [Student]) -> Bool {
  before.size <= after.size and every id in 0..before.size {
    after[id].name == before[id].name and after[id].leaves_at == before[id].leaves_at
  }
}
