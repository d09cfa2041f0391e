// What the professor types about a student and a question.
import unicode
import ./office { Office, QuestionId }

pub type Field = name | question

// Why a form wasn't accepted, and which field to correct.
pub data Mistake { field: Field, message: Text }

pub data Form { name: Text = "", question: Text = "", mistake: Mistake? = none }

// Enters the form's contents, and returns the question that it was about.
pub fn Form.submit(self, edit office: Office) -> QuestionId {
  name = unicode.trim(@name)
  text = unicode.trim(@question)
  if name.is_empty() { fail Mistake { field: :name, message: "Enter a name." } }
  if text.is_empty() {
    fail Mistake { field: :question, message: "Enter a question." }
  }

  student = office.arrive(name)
  office.ask(student, text)
}
