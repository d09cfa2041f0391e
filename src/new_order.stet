// Works out the new order that each way of moving asks for. That's called a plan, since the office
// may still refuse it.
import ./office { QuestionId, Turn }

// Takes the questions out of their turns, and leaves any empty turns so that positions stay valid.
fn without(line: [Turn], questions: [QuestionId]) -> List<Turn> {
  line.map(turn => turn.filter(id => not questions.has(id)))
}

fn closed_up(take line: List<Turn>) -> List<Turn> {
  line.retain(turn => not turn.is_empty())
  line
}

// Puts the questions in a huddle with the turn at this position.
pub fn nest(line: [Turn], questions: [QuestionId], position: Size) -> List<Turn> {
  var plan = without(line, questions)
  plan[position].extend(questions)
  plan[position].sort()
  closed_up(plan)
}

// Gives the questions a turn of their own, just ahead of the one at this position. The line's size
// stands for its back.
pub fn put_before(line: [Turn], questions: [QuestionId], position: Size) -> List<Turn> {
  // Nobody else is brought together.
  claim every turn in result {
    turn == questions or any was in line {
      every id in turn { was.has(id) }
    }
  }

  var plan = without(line, questions)
  plan.insert(position, copy questions)
  closed_up(plan)
}

// Moves a whole turn to an earlier position.
pub fn move_up(line: [Turn], from: Size, to: Size) -> List<Turn> {
  require to < from < line.size
  claim is_moved_up(line, from, to, result)

  var plan = copy line
  turn = plan.remove(from)
  plan.insert(to, turn)
  plan
}

// Whether the plan has the line's turns, each once, with the one at `from` moved up to `to`.
pub spec fn is_moved_up(line: [Turn], from: Int, to: Int, plan: [Turn]) -> Bool {
  0 <= to < from < line.size
    and plan.size == line.size
    and plan[to] == line[from]
    and every at in 0..plan.size {
      at == to or plan[at] == line[if to < at <= from { at - 1 } else { at }]
    }
}

// Gives each question a turn of its own, where its arrival puts it: ahead of the first turn whose
// questions all came later. That turn may have been moved forward, so the search begins at the last
// earlier question that was ahead of this one, or with it.
pub fn separate(line: [Turn], questions: [QuestionId]) -> List<Turn> {
  var plan = closed_up(without(line, questions))
  for id in questions {
    huddle = line.find_where(turn => turn.has(id)) else panic("the question is in the line")
    earlier = line[..huddle + 1].flat_map(turn => turn).filter(other => other < id)
    start = plan.find_last_where(turn => turn.any(other => earlier.has(other))) else 0
    rest = plan[start..]
    position = start + (rest.find_where(turn => turn.all(other => other > id)) else rest.size)
    plan.insert(position, [id])
  }

  plan
}
