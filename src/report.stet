// What's left to do after office hours, as text.
import ./office { Office, QuestionId }

pub fn tally(office: Office) -> Text {
  answered = office.questions_that_are(:answered).size
  withdrawn = office.questions_that_are(:withdrawn).size
  "{answered} answered, {withdrawn} withdrawn, {office.questions_that_are(:follow_up).size} to follow up"
}

// A line for each question on the follow-up list, with each student's together.
pub fn follow_up_lines(office: Office) -> List<Text> {
  ids = office.questions_that_are(:follow_up).sorted_by(id => office.questions[id].student)
  ids.map(id => describe(office, id))
}

fn describe(office: Office, id: QuestionId) -> Text {
  "- {office.asker(id).name}: {office.questions[id].text}"
}

// The report that's printed when the screen closes.
pub fn lines(office: Office) -> List<Text> {
  ["Office hours: {tally(office)}."] + follow_up_lines(office)
}
