// Brings waiting questions into the turn that has been called in.
part of office

fn brought_in(questions: [Question], joining: [QuestionId]) -> List<Question> {
  var joined = copy questions
  for id, edit question in joined {
    if joining.has(id) { question.status = :being_helped }
  }

  joined
}

// Whether the turn that's in holds someone else's question that was entered after one of the
// student's waiting ones.
fn leaves_behind(questions: [Question], student: StudentId) -> Bool {
  first = questions.find_where(own => own.student == student and own.status is :waiting(_))
    else return false
  questions[first..].any(later => later.student != student and later.status is :being_helped)
}

// Gives a pass to those whom the turn passes now, and hadn't before.
fn with_new_passes(students: [Student], before: [Question], after: [Question]) -> List<Student> {
  var passed = copy students
  for id, edit student in passed {
    // An office that was saved before turns could be joined has only its questions to go by.
    was_passed = student.is_passed_by_latest or leaves_behind(before, id)
    student.is_passed_by_latest = was_passed or leaves_behind(after, id)
    if student.is_passed_by_latest and not was_passed { student.times_passed += 1 }
  }

  passed
}

// Whether these questions have joined the turn, its passes are recorded, and nothing else has
// changed.
pub spec fn is_joined(before: Office, joining: [QuestionId], after: Office) -> Bool {
  after.questions == brought_in(before.questions, joining)
    and after.students == with_new_passes(before.students, before.questions, after.questions)
    and after.pass_limit == before.pass_limit
    and after.called_at == before.called_at
    and after.stops_at == before.stops_at
    and after.is_over == before.is_over
}

// Whether these questions can join the turn with no override.
pub spec fn may_join(office: Office, joining: [QuestionId]) -> Bool {
  joined = brought_in(office.questions, joining)
  passed = with_new_passes(office.students, office.questions, joined)
  keeps_privacy(joined)
    and keeps_limit(office.pass_limit, office.students, office.questions, passed, joined)
}

// Adds the questions to the turn that's in, which still runs from when it was called.
pub fn Office.join(edit self, joining: [QuestionId]) {
  var joined = copy self
  joined.join_over_limit(joining)
  overruns = @overruns(joined.students, joined.questions)
  if not overruns.is_empty() { fail OverLimit { overruns } }
  self = joined
}

// Like `join`, on the professor's word that students may go over the limit this once.
pub fn Office.join_over_limit(edit self, joining: [QuestionId]) {
  require @is_helping(), joining.all(id => @questions.get(id)?.status is some(:waiting(_)))

  joined = brought_in(@questions, joining)
  check_privacy(joined)
  @students = with_new_passes(@students, @questions, joined)
  @questions = joined
}
