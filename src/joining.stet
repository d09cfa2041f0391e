// Brings waiting questions into the turn that has been called in.
part of office

// **Just these questions are brought in, and nobody is sent out.** The rest keep their places, and
// so their order and their huddles.
pub spec fn brings_in(before: [Question], joining: [QuestionId], after: [Question]) -> Bool {
  after.size == before.size and every id, was in before {
    after[id] == if joining.has(id) { Question { ..was, status: :being_helped } } else { was }
  }
}

fn brought_in(questions: [Question], joining: [QuestionId]) -> List<Question> {
  claim brings_in(questions, joining, result)

  var joined = copy questions
  for id, edit question in joined {
    if joining.has(id) { question.status = :being_helped }
  }

  joined
}

// Whether the turn that's in holds someone else's question that was entered after one of the
// student's waiting ones.
fn leaves_behind(questions: [Question], student: StudentId) -> Bool {
  claim result == is_left_behind(questions, student)

  first = questions.find_where(own => own.student == student and own.status is :waiting(_))
    else return false
  questions[first..].any(later => later.student != student and later.status is :being_helped)
}

// The turn gives one pass to each student whom it leaves behind, unless it has passed them already.
spec fn counts_one_pass(
  old_students: [Student],
  before: [Question],
  students: [Student],
  after: [Question],
) -> Bool {
  students.size == old_students.size and every id, was in old_students {
    if was.is_passed_by_latest or is_left_behind(before, id) {
      students[id] == Student { ..was, is_passed_by_latest: true }
    } else if is_left_behind(after, id) {
      students[id].times_passed == was.times_passed + 1
        and students[id]
          == Student { ..was, times_passed: students[id].times_passed, is_passed_by_latest: true }
    } else {
      students[id] == was
    }
  }
}

fn with_new_passes(students: [Student], before: [Question], after: [Question]) -> List<Student> {
  claim counts_one_pass(students, before, result, after)

  var passed = copy students
  for id, edit student in passed {
    // An office that was saved before turns could be joined has only its questions to go by.
    was_passed = student.is_passed_by_latest or leaves_behind(before, id)
    student.is_passed_by_latest = was_passed or leaves_behind(after, id)
    if student.is_passed_by_latest and not was_passed { student.times_passed += 1 }
  }

  passed
}

// Whether these questions have joined the turn, its passes are recorded, and nothing else has
// changed.
pub spec fn is_joined(before: Office, joining: [QuestionId], after: Office) -> Bool {
  after.questions == brought_in(before.questions, joining)
    and after.students == with_new_passes(before.students, before.questions, after.questions)
    and brings_in(before.questions, joining, after.questions)
    and counts_one_pass(before.students, before.questions, after.students, after.questions)
    and after.pass_limit == before.pass_limit
    and after.called_at == before.called_at
    and after.stops_at == before.stops_at
    and after.is_over == before.is_over
}

// Whether these questions can join the turn with no override.
pub spec fn may_join(office: Office, joining: [QuestionId]) -> Bool {
  joined = brought_in(office.questions, joining)
  passed = with_new_passes(office.students, office.questions, joined)
  keeps_privacy(joined)
    and keeps_limit(office.pass_limit, office.students, office.questions, passed, joined)
}

// Adds the questions to the turn that's in, which still runs from when it was called.
pub fn Office.join(edit self, joining: [QuestionId]) {
  claim if fails { identical(self, old self) } else { is_joined(old self, joining, self) }
  claim succeeds == may_join(old self, joining)

  // A refusal names just the students whom an override would take over the limit.
  spec after = brought_in(old @questions, joining)
  claim if fails OverLimit(refusal) {
    not refusal.overruns.is_empty()
      and are_overruns(refusal.overruns, self, with_new_passes(@students, @questions, after), after)
  }

  var joined = copy self
  joined.join_over_limit(joining)
  overruns = @overruns(joined.students, joined.questions)
  if not overruns.is_empty() { fail OverLimit { overruns } }
  self = joined
}

// Like `join`, on the professor's word that students may go over the limit this once.
// allow(slow-guard): it's one look at the questions, and recording the passes takes many.
pub fn Office.join_over_limit(edit self, joining: [QuestionId]) {
  require @is_helping(), joining.all(id => @questions.get(id)?.status is some(:waiting(_)))
  claim if fails { identical(self, old self) } else { is_joined(old self, joining, self) }
  claim succeeds == keeps_privacy(brought_in(old @questions, joining))

  joined = brought_in(@questions, joining)
  check_privacy(joined)
  @students = with_new_passes(@students, @questions, joined)
  @questions = joined
}
