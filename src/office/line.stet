// Reads the line, and the other lists of questions, from each question's status.
part of office

pub fn Office.questions_that_are(self, status: Status) -> List<QuestionId> {
  claim is_listing(result, @questions, status)

  var found = List<QuestionId>()
  for id, question in @questions {
    if question.status == status { found.push(id) }
  }

  found
}

// Whether these are all the questions that have this status, each once, and no others.
pub spec fn is_listing(ids: [QuestionId], questions: [Question], status: Status) -> Bool {
  (every id in ids { id < questions.size and questions[id].status == status })
    and (every id in 0..questions.size {
      if questions[id].status == status { ids.has(id) }
    })
    and every a in 0..ids.size {
      every b in a + 1..ids.size { ids[a] < ids[b] }
    }
}

// The turns that are still to be called, from the front.
pub fn Office.line(self) -> List<Turn> {
  claim is_line_of(result, @questions)

  var turns = List.filled(@questions.size, List<QuestionId>())
  for id, question in @questions {
    invariant every place in 0..turns.size {
      is_listing(turns[place], @questions[..id], :waiting(place))
    }

    if question.status is :waiting(place) { turns[place].push(id) }
  }

  turns.retain(turn => not turn.is_empty())
  prove every id, question in @questions {
    if question.status is :waiting(_) {
      any turn in turns { turn.has(id) }
    }
  }

  turns
}

// Whether each turn is all that waits at one place, the places are in order, and nobody is left
// out.
pub spec fn is_line_of(line: [Turn], questions: [Question]) -> Bool {
  (every turn in line {
    turn.size > 0
      and turn[0] < questions.size
      and questions[turn[0]].status is :waiting(_)
      and is_listing(turn, questions, questions[turn[0]].status)
  })
    and (every a in 0..line.size {
      every b in a + 1..line.size { place_of(line[a], questions) < place_of(line[b], questions) }
    })
    and every id, question in questions {
      if question.status is :waiting(_) {
        any turn in line { turn.has(id) }
      }
    }
}

// The place of a turn's first question, or -1 if it has no question that's waiting.
spec fn place_of(turn: [QuestionId], questions: [Question]) -> Int {
  if turn.size > 0 and questions.get(turn[0])?.status is some(:waiting(place)) { place } else { -1 }
}
