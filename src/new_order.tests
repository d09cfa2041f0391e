const sample: List<Turn> = [[0], [1, 3], [2], [4]]

test "a question or a whole huddle can be nested" {
  expect nest(sample, [2], 1) == [[0], [1, 2, 3], [4]]
  expect nest(sample, [1, 3], 3) == [[0], [2], [1, 3, 4]]
  expect nest(sample, [3], 0) == [[0, 3], [1], [2], [4]]
  expect nest(sample, [3], 1) == sample
}

test "a turn can go to the front or the back" {
  expect put_before(sample, [4], 0) == [[4], [0], [1, 3], [2]]
  expect put_before(sample, [1, 3], 4) == [[0], [2], [4], [1, 3]]
  expect put_before(sample, [3], 1) == [[0], [3], [1], [2], [4]]
}

test "a question that leaves a huddle goes back to where it arrived" {
  expect separate(sample, [3]) == [[0], [1], [2], [3], [4]]
  expect separate(sample, [1]) == [[0], [1], [3], [2], [4]]  // The rest of the huddle stays put.
  expect separate([[0, 2, 3], [1]], [0, 2, 3]) == [[0], [1], [2], [3]]
}

// Every way for four questions to wait, in huddles or alone, in any order.
fn every_line() -> List<List<Turn>> {
  var lines = List<List<Turn>>()
  for code in 0..256 {
    var line = List.filled(4, List<QuestionId>())
    for id in 0..4 { line[(code >> (2 * id)) % 4].push(id) }
    lines.push_unique(line.filter(turn => not turn.is_empty()))
  }

  lines
}

// The order of everyone else, and who sits with whom.
fn others(line: [Turn], moved: Turn) -> List<Turn> {
  line.map(turn => turn.filter(id => not moved.has(id))).filter(turn => not turn.is_empty())
}

fn position_of(id: QuestionId, line: [Turn]) -> Size {
  line.find_where(turn => turn.has(id)) else panic("{id} was dropped from {line}")
}

fn check_separated(line: [Turn], id: QuestionId, plan: [Turn]) {
  position = position_of(id, plan)
  expect plan[position] == [id]

  // It overtakes nobody who came earlier, and stops just ahead of those who came later.
  for earlier in 0..id {
    if position_of(earlier, line) <= position_of(id, line) {
      expect position_of(earlier, plan) < position
    }
  }

  if plan.get(position + 1) is some(behind) { expect behind.all(other => other > id) }
  if position > 0 { expect plan[position - 1].any(other => other < id) }
}

fn check_moves(line: [Turn], moved: Turn) {
  rest = others(line, moved).flat_map(turn => turn)
  var plans: List<List<Turn>> = [separate(line, moved)]
  for id in moved { check_separated(line, id, plans[0]) }
  for target, turn in line {
    nested = nest(line, moved, target)
    expect nested.has(Set.of(turn + moved).keys().sorted())

    ahead = put_before(line, moved, target)
    expect ahead.has(moved)
    for id in rest {
      expect (position_of(id, ahead) < position_of(moved[0], ahead))
        == (position_of(id, line) < target)
    }

    plans.extend([nested, ahead])
  }

  for plan in plans {
    expect others(plan, moved) == others(line, moved)
    expect plan.flat_map(turn => turn).sorted() == [0, 1, 2, 3]
    expect plan.all(turn => not turn.is_empty() and turn.is_sorted())
  }
}

test "in any line of four, a move puts its questions where asked and disturbs no others" {
  lines = every_line()
  expect lines.size == 75
  for line in lines {
    for turn in line {
      check_moves(line, turn)
      for id in turn { check_moves(line, [id]) }
    }
  }
}
