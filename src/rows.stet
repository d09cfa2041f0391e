// The line as the rows of a list, with each huddle's questions nested under a heading.
import ./office { Office, QuestionId, Turn }

pub type Kind = alone | heading | member

pub data Row {
  kind: Kind,
  // The position of its turn in the line, or none for the turn that has been called in.
  position: Size?,
  // What a key acts on here: a heading's whole huddle, or else one question.
  questions: Turn,
} where not questions.is_empty()

pub fn Row.first(self) -> QuestionId { @questions[0] }

pub fn of(office: Office) -> List<Row> {
  var rows = turn_rows(office.questions_that_are(:being_helped), none)
  for position, turn in office.line() { rows.append(turn_rows(turn, position)) }
  rows
}

fn turn_rows(turn: Turn, position: Size?) -> List<Row> {
  kind: Kind = if turn.size > 1 { :member } else { :alone }
  var rows = turn.map(id => Row { kind, position, questions: [id] })
  if turn.size > 1 {
    rows.insert(0, Row { kind: :heading, position, questions: turn })
  }

  rows
}
