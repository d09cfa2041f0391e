// Counts how often later arrivals pass a student.
part of office

// Whether the turn at this place goes ahead of one of the student's questions, and holds someone
// else's question that was entered after it.
spec fn turn_passes(questions: [Question], place: Int, student: Int) -> Bool {
  any own in 0..questions.size {
    any later in own + 1..questions.size { jumps(questions[later], questions[own], place, student) }
  }
}

spec fn jumps(later: Question, own: Question, place: Int, student: Int) -> Bool {
  own.student == student
    and later.student != student
    and later.status is :waiting(ahead)
    and own.status is :waiting(behind)
    and ahead == place
    and ahead < behind
}

// How many of the turns ahead of `end` pass the student.
spec fn passes_ahead_of(questions: [Question], end: Int, student: Int) -> Int {
  claim 0 <= result <= max(end, 0)

  if end <= 0 { return 0 }
  passes_ahead_of(questions, end - 1, student) + Int(turn_passes(questions, end - 1, student))
}

// The passes that a student has had, and those that the line has in store for them.
spec fn total_passes(students: [Student], questions: [Question], student: Int) -> Int {
  if not 0 <= student < students.size { return 0 }
  students[student].times_passed + passes_ahead_of(questions, questions.size, student)
}

// Says for each place whether its turn passes the student.
fn passing_places(questions: [Question], student: StudentId) -> List<Bool> {
  claim result.size == questions.size
  claim every place in 0..questions.size { result[place] == turn_passes(questions, place, student) }

  var is_passing = List.filled(questions.size, false)
  for own, question in questions {
    invariant every place in 0..questions.size {
      is_passing[place] == any i in 0..own {
        any j in i + 1..questions.size { jumps(questions[j], questions[i], place, student) }
      }
    }

    if question.student != student { continue }
    :waiting(behind) = question.status else continue
    spec before = is_passing
    for later in own + 1..questions.size {
      invariant every place in 0..questions.size {
        is_passing[place]
          == (before[place]
            or any j in own + 1..later { jumps(questions[j], question, place, student) })
      }

      if questions[later].student != student
          and questions[later].status is :waiting(ahead)
          and ahead < behind {
        is_passing[ahead] = true
      }
    }
  }

  is_passing
}

// How often the student will have been passed, in all, if the line is served as it stands.
pub fn Office.passes(self, student: StudentId) -> Int {
  require student < @students.size
  claim result == total_passes(@students, @questions, student)

  is_passing = passing_places(@questions, student)
  var count = 0
  for passes in is_passing {
    if passes { count += 1 }
  }

  @students[student].times_passed + count
}

fn record_passes(edit students: List<Student>, questions: [Question], place: Place) {
  require place < questions.size
  claim students.size == old students.size
  claim every id in 0..students.size {
    students[id].times_passed
        == (old students)[id].times_passed + Int(turn_passes(questions, place, id))
      and students[id].is_passed_by_latest == turn_passes(questions, place, id)
  }

  for id, edit student in students {
    student.is_passed_by_latest = passing_places(questions, id)[place]
    if student.is_passed_by_latest { student.times_passed += 1 }
  }
}

// Calling the front turn takes its pass out of the line, and adds none.
proof fn call_moves_one_pass(
  before: [Question],
  after: [Question],
  front: Int,
  end: Int,
  student: Int,
) {
  require front >= 0, is_call(before, after, front)
  claim passes_ahead_of(after, end, student)
      + Int(front < end and turn_passes(before, front, student))
    <= passes_ahead_of(before, end, student)

  if end > 0 { call_moves_one_pass(before, after, front, end - 1, student) }
}
