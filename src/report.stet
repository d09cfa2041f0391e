// What's left to do after office hours, as text.
import ./office { Office, QuestionId }

pub fn tally(office: Office) -> Text {
  answered = office.questions_that_are(:answered).size
  withdrawn = office.questions_that_are(:withdrawn).size
  "{answered} answered, {withdrawn} withdrawn, {office.questions_that_are(:follow_up).size} to follow up"
}

// A line for each question on the follow-up list, with each student's together.
pub fn follow_up_lines(office: Office) -> List<Text> {
  ids = office.questions_that_are(:follow_up).sorted_by(id => office.questions[id].student)
  ids.map(id => describe(office, id))
}

fn describe(office: Office, id: QuestionId) -> Text {
  question = office.questions[id]
  "- {office.asker(id).name}: {if question.is_private { "[private] " } else { "" }}{question.text}"
}

// Every question that hasn't been answered or withdrawn.
pub fn lines(office: Office) -> List<Text> {
  var still_open = List<Text>()
  for id, question in office.questions {
    if question.status.is_open() { still_open.push(describe(office, id)) }
  }

  if not still_open.is_empty() { still_open.insert(0, "Still open:") }
  ["Office hours: {tally(office)}."] + follow_up_lines(office) + still_open
}
