// What's left to do after office hours, as text.
import ./office { Office, QuestionId }

pub fn tally(office: Office) -> Text {
  answered = office.questions_that_are(:answered).size
  withdrawn = office.questions_that_are(:withdrawn).size
  "{answered} answered, {withdrawn} withdrawn, {office.questions_that_are(:follow_up).size} to follow up"
}

// The questions on the follow-up list, with each student's together.
fn follow_ups(office: Office) -> List<QuestionId> {
  claim every id in result {
    id < office.questions.size and office.questions[id].status is :follow_up
  }

  claim every id, question in office.questions {
    if question.status is :follow_up { result.has(id) }
  }

  claim every a in 0..result.size {
    every b in a + 1..result.size { result[a] != result[b] }
  }

  office.questions_that_are(:follow_up).sorted_by(id => office.questions[id].student)
}

pub fn follow_up_lines(office: Office) -> List<Text> {
  claim every id, question in office.questions {
    if question.status is :follow_up { mentions(result, office, id) }
  }

  // There are no other lines.
  claim result.size == follow_ups(office).size
    and every at, id in follow_ups(office) { describes(result[at], office, id) }

  follow_ups(office).map(id => describe(office, id))
}

spec fn mentions(list: [Text], office: Office, id: Int) -> Bool {
  any line in list { describes(line, office, id) }
}

// Whether the line has the student's name, any private mark, and all of the question's words.
spec fn describes(line: Str, office: Office, id: Int) -> Bool {
  opaque
  office.questions.get(id) is some(question)
    and office.students.get(question.student) is some(student)
    and line.bytes
      == "- ".bytes
        + student.name.bytes
        + (if question.is_private { ": [private] " } else { ": " }).bytes
        + question.text.bytes
}

fn describe(office: Office, id: QuestionId) -> Text {
  require id < office.questions.size
  claim describes(result, office, id)

  question = office.questions[id]
  "- {office.asker(id).name}: {if question.is_private { "[private] " } else { "" }}{question.text}"
}

// Every question that hasn't been answered or withdrawn.
pub fn lines(office: Office) -> List<Text> {
  claim every id, question in office.questions {
    question.status is :answered | :withdrawn or mentions(result, office, id)
  }

  // The follow-up list comes whole, even where two of its lines read the same.
  claim result.size > 0 and follow_up_lines(office).is_prefix_of(result[1..])

  var still_open = List<Text>()
  for id, question in office.questions {
    invariant every earlier in 0..id {
      if office.questions[earlier].status is :waiting(_) | :being_helped {
        mentions(still_open, office, earlier)
      }
    }

    if question.status.is_open() { still_open.push(describe(office, id)) }
  }

  if not still_open.is_empty() { still_open.insert(0, "Still open:") }
  ["Office hours: {tally(office)}."] + follow_up_lines(office) + still_open
}
