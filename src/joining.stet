// Counts the passes of questions that join the turn that's in.
part of office

// Whether the turn that's in holds someone else's question that was entered after one of the
// student's waiting ones.
fn leaves_behind(questions: [Question], student: StudentId) -> Bool {
  claim result == is_left_behind(questions, student)

  first = questions.find_where(own => own.student == student and own.status is :waiting(_))
    else return false
  questions[first..].any(later => later.student != student and later.status is :being_helped)
}

// The turn gives one pass to each student whom it leaves behind, unless it has passed them already.
spec fn counts_one_pass(
  old_students: [Student],
  before: [Question],
  students: [Student],
  after: [Question],
) -> Bool {
  students.size == old_students.size and every id, was in old_students {
    if was.is_passed_by_latest or is_left_behind(before, id) {
      students[id] == Student { ..was, is_passed_by_latest: true }
    } else if is_left_behind(after, id) {
      students[id].times_passed == was.times_passed + 1
        and students[id]
          == Student { ..was, times_passed: students[id].times_passed, is_passed_by_latest: true }
    } else {
      students[id] == was
    }
  }
}

fn with_new_passes(students: [Student], before: [Question], after: [Question]) -> List<Student> {
  claim counts_one_pass(students, before, result, after)

  var passed = copy students
  for id, edit student in passed {
    // An office that was saved before turns could be joined has only its questions to go by.
    was_passed = student.is_passed_by_latest or leaves_behind(before, id)
    student.is_passed_by_latest = was_passed or leaves_behind(after, id)
    if student.is_passed_by_latest and not was_passed { student.times_passed += 1 }
  }

  passed
}
