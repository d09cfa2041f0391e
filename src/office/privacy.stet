// Marks private questions, and keeps them out of huddles.
part of office

// Why a change was refused.
pub data PrivateInHuddle { question: QuestionId }

// The question's words, as they're shown and printed.
pub fn Question.marked_text(self) -> Text {
  if @is_private { "[private] {@text}" } else { @text }
}

pub spec fn is_in_huddle(questions: [Question], id: Int) -> Bool {
  0 <= id < questions.size
    and questions[id].status is :waiting(_) | :being_helped
    and any other in 0..questions.size {
      other != id and questions[other].status == questions[id].status
    }
}

spec fn keeps_privacy(questions: [Question]) -> Bool {
  every id in 0..questions.size {
    not (questions[id].is_private and is_in_huddle(questions, id))
  }
}

pub spec fn keeps_marks(before: [Question], after: [Question]) -> Bool {
  before.size <= after.size
    and every id in 0..before.size { after[id].is_private == before[id].is_private }
}

fn has_company(questions: [Question], id: QuestionId) -> Bool {
  require id < questions.size
  claim result == is_in_huddle(questions, id)

  status = questions[id].status
  if not status.is_open() { return false }
  for other, question in questions {
    if other != id and question.status == status { return true }
  }

  false
}

fn check_privacy(questions: [Question]) {
  claim succeeds == keeps_privacy(questions)

  for id, question in questions {
    if question.is_private and has_company(questions, id) { fail PrivateInHuddle { question: id } }
  }
}

// A question has to be taken out of its huddle before it can be made private.
pub fn Office.set_private(edit self, id: QuestionId, is_private: Bool) {
  require id < @questions.size
  claim fails == (is_private and is_in_huddle(old @questions, id))
  claim if fails { identical(self, old self) }

  // No other question is marked or unmarked.
  claim if succeeds {
    @questions == (old @questions).with_item_at(id, Question { ..(old @questions)[id], is_private })
  }

  if is_private and has_company(@questions, id) { fail PrivateInHuddle { question: id } }
  @questions[id].is_private = is_private
}
