// What the professor types about a student and a question.
import unicode
import ./clock { WallClock }
import ./office { Minutes, Office, QuestionId }

pub type Field = name | leaves_at | question | minutes

// Why a form wasn't accepted, and which field to correct.
pub data Mistake { field: Field, message: Text }

pub const usual_minutes = 5

pub data Form {
  name: Text = "",
  leaves_at: Text = "",
  question: Text = "",
  minutes: Text = "",
  mistake: Mistake? = none,
}

fn required(field: Field, typed: Str) -> Text {
  text = unicode.trim(typed)
  if text.is_empty() { fail Mistake { field, message: "Enter a {field.name}." } }
  text
}

fn Form.leave_time(self, clock: WallClock) -> Moment? {
  typed = unicode.trim(@leaves_at)
  if typed.is_empty() { return none }
  moment = clock.parse(typed) else fail Mistake {
    field: :leaves_at,
    message: "Enter a time such as 3:30, 15:30 or +45, or nothing.",
  }

  moment
}

fn Form.estimate(self) -> Minutes {
  typed = unicode.trim(@minutes)
  if typed.is_empty() { return usual_minutes }
  if typed.to_int() is some(number) and Minutes.of(number) is some(minutes) { return minutes }
  fail Mistake { field: :minutes, message: "Enter a number of minutes from 1 to 1440." }
}

// Enters the form's contents, and returns the question that it was about.
pub fn Form.submit(self, edit office: Office, clock: WallClock) -> QuestionId {
  name = required(:name, @name)
  leaves_at = @leave_time(clock)
  text = required(:question, @question)
  minutes = @estimate()

  student = office.arrive(name, leaves_at)
  office.ask(student, text, minutes)
}
