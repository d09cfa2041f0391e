// The tally, the follow-up list, and the printed report of every question that wasn't answered.
import ./office { Office, QuestionId }

pub fn tally(office: Office) -> Text {
  answered = office.questions_that_are(:answered).size
  withdrawn = office.questions_that_are(:withdrawn).size
  "{answered} answered, {withdrawn} withdrawn, {office.questions_that_are(:follow_up).size} to follow up"
}

// The questions on the follow-up list, with each student's together.
fn follow_ups(office: Office) -> List<QuestionId> {
  claim every id in result {
    id < office.questions.size and office.questions[id].status is :follow_up
  }

  claim every id, question in office.questions {
    if question.status is :follow_up { result.has(id) }
  }

  claim every a in 0..result.size {
    every b in a + 1..result.size { result[a] != result[b] }
  }

  office.questions_that_are(:follow_up).sorted_by(id => office.questions[id].student)
}

pub fn follow_up_lines(office: Office) -> List<Text> {
  claim every id, question in office.questions {
    if question.status is :follow_up { mentions(result, office, id) }
  }

  // There are no other lines.
  claim result.size == follow_ups(office).size
    and every at, id in follow_ups(office) { describes(result[at], office, id) }

  follow_ups(office).map(id => describe(office, id))
}

spec fn mentions(list: [Text], office: Office, id: Int) -> Bool {
  any line in list { describes(line, office, id) }
}

// Whether the line has the student's name, any private mark, and all of the question's words.
spec fn describes(line: Str, office: Office, id: Int) -> Bool {
  opaque
  office.questions.get(id) is some(question)
    and office.students.get(question.student) is some(student)
    and line.bytes
      == "- ".bytes
        + student.name.bytes
        + (if question.is_private { ": [private] " } else { ": " }).bytes
        + question.text.bytes
}

fn describe(office: Office, id: QuestionId) -> Text {
  require id < office.questions.size
  claim describes(result, office, id)

  "- {office.asker(id).name}: {office.questions[id].marked_text()}"
}

fn still_open(office: Office) -> List<QuestionId> {
  claim every id in result {
    id < office.questions.size and office.questions[id].status is :waiting(_) | :being_helped
  }

  claim every id, question in office.questions {
    if question.status is :waiting(_) | :being_helped { result.has(id) }
  }

  claim every a in 0..result.size {
    every b in a + 1..result.size { result[a] < result[b] }
  }

  var found = List<QuestionId>()
  for id, question in office.questions {
    if question.status.is_open() { found.push(id) }
  }

  found
}

spec fn section_size(ids: [QuestionId]) -> Int {
  if ids.size == 0 { 0 } else { 1 + ids.size }
}

// Whether the heading is at `start`, and then a line for each question, unless there are none.
spec fn has_section(
  list: [Text],
  start: Int,
  office: Office,
  heading: Str,
  ids: [QuestionId],
) -> Bool {
  ids.size == 0
    or (0 <= start < list.size - ids.size
      and list[start] == heading
      and every at, id in ids { describes(list[start + 1 + at], office, id) })
}

fn section(office: Office, heading: Str, ids: [QuestionId]) -> List<Text> {
  claim result.size == section_size(ids) and has_section(result, 0, office, heading, ids)

  if ids.is_empty() { return [] }
  ["{heading}"] + ids.map(id => describe(office, id))
}

pub fn lines(office: Office) -> List<Text> {
  // **Every question that wasn't answered is printed.**
  claim every id, question in office.questions {
    question.status is :answered or mentions(result, office, id)
  }

  // Each has just one line, even where two read the same. After the tally come the follow-up list,
  // the open questions and the withdrawn ones, and nothing else.
  spec open = still_open(office)
  spec withdrawn = office.questions_that_are(:withdrawn)
  spec open_at = 1 + follow_up_lines(office).size
  spec withdrawn_at = open_at + section_size(open)
  claim result.size > 0 and follow_up_lines(office).is_prefix_of(result[1..])
  claim has_section(result, open_at, office, "Still open:", open)
  claim has_section(result, withdrawn_at, office, "Withdrawn:", withdrawn)
  claim result.size == withdrawn_at + section_size(withdrawn)

  ["Office hours: {tally(office)}."]
    + follow_up_lines(office)
    + section(office, "Still open:", still_open(office))
    + section(office, "Withdrawn:", office.questions_that_are(:withdrawn))
}
