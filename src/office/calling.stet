// Calls the front turn in, and marks it as answered.
part of office

pub fn Office.is_helping(self) -> Bool {
  @questions.any(question => question.status is :being_helped)
}

// Calls in the turn at the front of the line. Returns false if nobody is waiting.
pub fn Office.call_next(edit self, now: Moment) -> Bool {
  require not @is_helping()
  claim result == any question in old @questions { question.status is :waiting(_) }
  claim if result { @called_at == now } else { identical(self, old self) }

  // The whole of the front turn is called in, and the rest keep their places.
  claim @questions.size == (old @questions).size and every id, was in old @questions {
    if is_at_front(old @questions, id) {
      @questions[id].status is :being_helped
    } else {
      @questions[id] == was
    }
  }

  // A pass is recorded for just those who are left waiting while a later question is called in.
  claim every student in 0..@students.size {
    @students[student].times_passed
      == (old @students)[student].times_passed + Int(is_left_behind(@questions, student))
  }

  // And that's noted, so that a question which joins the turn doesn't pass them again.
  claim if result {
    every id, student in @students {
      student.is_passed_by_latest == is_left_behind(@questions, id)
    }
  }

  front = @front() else return false
  called = called_in(@questions, front)
  record_passes(edit @students, @questions, front)
  prove every student in 0..@students.size {
    is_left_behind(called, student) == turn_passes(@questions, front, student)
      and passes_ahead_of(called, called.size, student)
          + Int(turn_passes(@questions, front, student))
        <= passes_ahead_of(@questions, called.size, student)
  } by {
    call_moves_one_pass(@questions, called, front, called.size, student)
  }

  @questions = called
  @called_at = now
  true
}

// Marks the questions that were called in as answered.
pub fn Office.finish_turn(edit self) {
  claim @questions.size == (old @questions).size and every id, was in old @questions {
    @questions[id].status == if was.status is :being_helped { :answered } else { was.status }
  }

  for edit question in @questions {
    if question.status is :being_helped { question.status = :answered }
  }
}

fn Office.front(self) -> Place? {
  claim every question in @questions {
    if question.status is :waiting(place) { result is some(first) and first <= place }
  }

  claim if result is some(first) {
    any question in @questions { question.status == :waiting(first) }
  }

  var front: Place? = none
  for question in @questions {
    if question.status is :waiting(place) { front = min(place, front else place) }
  }

  front
}

pub spec fn is_at_front(questions: [Question], id: Int) -> Bool {
  questions.get(id)?.status is some(:waiting(place)) and every other in questions {
    if other.status is :waiting(other_place) { place <= other_place }
  }
}

fn called_in(questions: [Question], front: Place) -> List<Question> {
  claim is_call(questions, result, front)

  questions.map(question => if question.status == :waiting(front) {
    Question { ..question, status: :being_helped }
  } else {
    question
  })
}

spec fn is_call(before: [Question], after: [Question], front: Int) -> Bool {
  after.size == before.size and every id in 0..before.size {
    after[id]
      == if before[id].status is :waiting(place) and place == front {
        Question { ..before[id], status: :being_helped }
      } else {
        before[id]
      }
  }
}
