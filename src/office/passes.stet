// What a pass is, how passes are counted and recorded, and the limit on them.
//
// A turn passes a student if it goes ahead of one of their questions while it holds someone else's
// later one. That's one pass, however many sit in the turn or join it. A student's total is the
// passes recorded for turns that were called in, and those that the waiting turns have in store.
part of office

// **The passes that the line has in store**

// Whether the turn at this place goes ahead of one of the student's questions, and holds someone
// else's question that was entered after it.
spec fn turn_passes(questions: [Question], place: Int, student: Int) -> Bool {
  any own in 0..questions.size {
    any later in own + 1..questions.size { jumps(questions[later], questions[own], place, student) }
  }
}

spec fn jumps(later: Question, own: Question, place: Int, student: Int) -> Bool {
  own.student == student
    and later.student != student
    and later.status is :waiting(ahead)
    and own.status is :waiting(behind)
    and ahead == place
    and ahead < behind
}

// How many of the turns ahead of `end` pass the student.
spec fn passes_ahead_of(questions: [Question], end: Int, student: Int) -> Int {
  claim 0 <= result <= max(end, 0)

  if end <= 0 { return 0 }
  passes_ahead_of(questions, end - 1, student) + Int(turn_passes(questions, end - 1, student))
}

// The passes that a student has had, and those that the line has in store for them.
spec fn total_passes(students: [Student], questions: [Question], student: Int) -> Int {
  if not 0 <= student < students.size { return 0 }
  students[student].times_passed + passes_ahead_of(questions, questions.size, student)
}

// Says for each place whether its turn passes the student.
fn passing_places(questions: [Question], student: StudentId) -> List<Bool> {
  claim result.size == questions.size
  claim every place in 0..questions.size { result[place] == turn_passes(questions, place, student) }

  var is_passing = List.filled(questions.size, false)
  for own, question in questions {
    invariant every place in 0..questions.size {
      is_passing[place] == any i in 0..own {
        any j in i + 1..questions.size { jumps(questions[j], questions[i], place, student) }
      }
    }

    if question.student != student { continue }
    :waiting(behind) = question.status else continue
    spec before = is_passing
    for later in own + 1..questions.size {
      invariant every place in 0..questions.size {
        is_passing[place]
          == (before[place]
            or any j in own + 1..later { jumps(questions[j], question, place, student) })
      }

      if questions[later].student != student
          and questions[later].status is :waiting(ahead)
          and ahead < behind {
        is_passing[ahead] = true
      }
    }
  }

  is_passing
}

// How often the student will have been passed, in all, if the line is served as it stands.
pub fn Office.passes(self, student: StudentId) -> Int {
  require student < @students.size
  claim result == total_passes(@students, @questions, student)

  is_passing = passing_places(@questions, student)
  var count = 0
  for passes in is_passing {
    if passes { count += 1 }
  }

  @students[student].times_passed + count
}

// **Recording a pass, when a turn is called in or joined**

// Whether the turn that's in holds someone else's question that was entered after one of the
// student's waiting ones.
spec fn is_left_behind(questions: [Question], student: Int) -> Bool {
  any own in 0..questions.size {
    any later in own + 1..questions.size {
      questions[own].student == student
        and questions[own].status is :waiting(_)
        and questions[later].student != student
        and questions[later].status is :being_helped
    }
  }
}

fn leaves_behind(questions: [Question], student: StudentId) -> Bool {
  claim result == is_left_behind(questions, student)

  first = questions.find_where(own => own.student == student and own.status is :waiting(_))
    else return false
  questions[first..].any(later => later.student != student and later.status is :being_helped)
}

// Records the passes of the turn at this place, which is about to be called in.
fn record_passes(edit students: List<Student>, questions: [Question], place: Place) {
  require place < questions.size
  claim students.size == old students.size
  claim every id in 0..students.size {
    students[id].times_passed
        == (old students)[id].times_passed + Int(turn_passes(questions, place, id))
      and students[id].is_passed_by_latest == turn_passes(questions, place, id)
  }

  for id, edit student in students {
    student.is_passed_by_latest = passing_places(questions, id)[place]
    if student.is_passed_by_latest { student.times_passed += 1 }
  }
}

// Calling the front turn takes its pass out of the line, and adds none.
proof fn call_moves_one_pass(
  before: [Question],
  after: [Question],
  front: Int,
  end: Int,
  student: Int,
) {
  require front >= 0, is_call(before, after, front)
  claim passes_ahead_of(after, end, student)
      + Int(front < end and turn_passes(before, front, student))
    <= passes_ahead_of(before, end, student)

  if end > 0 { call_moves_one_pass(before, after, front, end - 1, student) }
}

// A turn that's joined gives one pass to each student whom it leaves behind, unless it has passed
// them already.
spec fn counts_one_pass(
  old_students: [Student],
  before: [Question],
  students: [Student],
  after: [Question],
) -> Bool {
  students.size == old_students.size and every id, was in old_students {
    if was.is_passed_by_latest or is_left_behind(before, id) {
      students[id] == Student { ..was, is_passed_by_latest: true }
    } else if is_left_behind(after, id) {
      students[id].times_passed == was.times_passed + 1
        and students[id]
          == Student { ..was, times_passed: students[id].times_passed, is_passed_by_latest: true }
    } else {
      students[id] == was
    }
  }
}

fn with_new_passes(students: [Student], before: [Question], after: [Question]) -> List<Student> {
  claim counts_one_pass(students, before, result, after)

  var passed = copy students
  for id, edit student in passed {
    // An office that was saved before turns could be joined has only its questions to go by.
    was_passed = student.is_passed_by_latest or leaves_behind(before, id)
    student.is_passed_by_latest = was_passed or leaves_behind(after, id)
    if student.is_passed_by_latest and not was_passed { student.times_passed += 1 }
  }

  passed
}

// **The limit**

// A student whom a change would take over the limit, and how often they would then be passed.
pub data Overrun { student: StudentId, passes: Int }

// Why a move was refused.
pub data OverLimit { overruns: List<Overrun> }

pub spec fn keeps_limit(
  limit: Int,
  old_students: [Student],
  before: [Question],
  students: [Student],
  after: [Question],
) -> Bool {
  every student in 0..students.size {
    total_passes(students, after, student)
      <= max(limit, total_passes(old_students, before, student))
  }
}

pub spec fn forgets_no_pass(before: [Student], after: [Student]) -> Bool {
  before.size <= after.size
    and every id in 0..before.size { after[id].times_passed >= before[id].times_passed }
}

spec fn is_overrun(office: Office, students: [Student], moved: [Question], student: Int) -> Bool {
  total_passes(students, moved, student)
    > max(office.pass_limit, total_passes(office.students, office.questions, student))
}

spec fn are_overruns(
  overruns: [Overrun],
  office: Office,
  students: [Student],
  moved: [Question],
) -> Bool {
  (every overrun in overruns {
    is_overrun(office, students, moved, overrun.student)
      and overrun.passes == total_passes(students, moved, overrun.student)
  })
    and every student in 0..students.size {
      if is_overrun(office, students, moved, student) {
        any overrun in overruns { overrun.student == student }
      }
    }
}

// The students whom a change to `after` would take over the limit. One who is over it from an
// earlier override only counts if this makes it worse.
pub fn Office.overruns(self, after: Office) -> List<Overrun> {
  claim result.is_empty()
    == keeps_limit(@pass_limit, @students, @questions, after.students, after.questions)
  claim are_overruns(result, self, after.students, after.questions)

  var found = List<Overrun>()
  for student in 0..after.students.size {
    passes = after.passes(student)
    if passes > @pass_limit and passes > @passes(student) {
      found.push(Overrun { student, passes })
    }
  }

  found
}
