// What the professor types about a student and a question.
import unicode
import ./clock { WallClock }
import ./office { Minutes, Office, QuestionId, Student, StudentId }

pub type Field = name | leaves_at | question | minutes | private

pub type Purpose = new_student | new_question(StudentId) | correction(QuestionId)

// Why a form wasn't accepted, and which field to correct.
pub data Mistake { field: Field, message: Text }

pub const usual_minutes = 5

pub data Form {
  purpose: Purpose,
  name: Text = "",
  leaves_at: Text = "",
  question: Text = "",
  minutes: Text = "",
  is_private: Bool = false,
  mistake: Mistake? = none,
}

pub fn Form.to_correct(office: Office, id: QuestionId, clock: WallClock) -> Form {
  student = office.asker(id)
  question = office.questions[id]
  Form {
    purpose: :correction(id),
    name: student.name,
    leaves_at: shown_leave_time(student, clock),
    question: question.text,
    minutes: "{question.minutes}",
    is_private: question.is_private,
  }
}

fn shown_leave_time(student: Student, clock: WallClock) -> Text {
  clock.format(student.leaves_at else return "")
}

// The screen tells students apart by name, so two who are in the line can't share one.
fn Form.free_name(self, office: Office, owner: StudentId?) -> Text {
  name = required(:name, @name)
  key = unicode.name_key(name)
  is_taken = office.questions.any(
    question => question.status.is_open()
      and some(question.student) != owner
      and unicode.name_key(office.students[question.student].name) == key
  )
  if is_taken {
    fail Mistake {
      field: :name,
      message: "{name} is already in line. Add an initial, or press Esc and then c on their row to add a question.",
    }
  }

  name
}

fn required(field: Field, typed: Str) -> Text {
  text = unicode.trim(typed)
  if text.is_empty() { fail Mistake { field, message: "Enter a {field.name}." } }
  text
}

fn Form.leave_time(self, clock: WallClock) -> Moment? {
  clock.read_field(@leaves_at) catch e { fail Mistake { field: :leaves_at, message: e.advice } }
}

fn Form.estimate(self) -> Minutes {
  typed = unicode.trim(@minutes)
  if typed.is_empty() { return usual_minutes }
  if typed.to_int() is some(number) and Minutes.of(number) is some(minutes) { return minutes }
  fail Mistake { field: :minutes, message: "Enter a number of minutes from 1 to 1440." }
}

// Whether the form's question is there afterward with the mark that it was given. A new one is
// waiting.
pub spec fn Form.is_entered(self, before: Office, after: Office) -> Bool {
  id = if @purpose is :correction(corrected) { corrected } else { before.questions.size }
  after.questions.get(id) is some(question)
    and question.is_private == @is_private
    and (@purpose is :correction(_) or question.status is :waiting(_))
}

// Enters the form's contents, and returns the question that it was about. A mistake may leave
// the office half changed, so pass a copy.
pub fn Form.submit(self, edit office: Office, clock: WallClock) -> QuestionId {
  // A question is private if its box was ticked.
  claim if succeeds {
    result < office.questions.size and office.questions[result].is_private == @is_private
  }

  claim if succeeds { @is_entered(old office, office) }

  id = match @purpose {
    :new_student => {
      student = office.arrive(@free_name(office, none), @leave_time(clock))
      office.ask(student, required(:question, @question), @estimate())
    }
    :new_question(student) => office.ask(student, required(:question, @question), @estimate())
    :correction(corrected) => {
      @correct(edit office, corrected, clock)
      corrected
    }
  }

  office.set_private(id, @is_private) catch _ {
    fail Mistake { field: :private, message: why_not_private(office, id, "Take it out first.") }
  }

  id
}

// The advice is left out if the huddle has been called in, since it can't be split.
pub fn why_not_private(office: Office, id: QuestionId, advice: Str) -> Text {
  if office.questions[id].status is :being_helped {
    "A huddle that's been called in can't have a private question."
  } else {
    "A question in a huddle can't be private. {advice}"
  }
}

fn Form.correct(self, edit office: Office, id: QuestionId, clock: WallClock) {
  student = office.questions[id].student
  name = @free_name(office, student)

  // The text has no date, so reading it again could move the time to another day.
  is_unchanged = @leaves_at == shown_leave_time(office.asker(id), clock)
  leaves_at = if is_unchanged { office.asker(id).leaves_at } else { @leave_time(clock) }
  office.correct_student(student, name, leaves_at)
  office.correct_question(id, required(:question, @question), @estimate())
}
