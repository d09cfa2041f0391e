const sample: List<Turn> = [[0], [1, 3], [2], [4]]

test "a question or a whole huddle can be nested" {
  expect nest(sample, [2], 1) == [[0], [1, 2, 3], [4]]
  expect nest(sample, [1, 3], 3) == [[0], [2], [1, 3, 4]]
  expect nest(sample, [3], 0) == [[0, 3], [1], [2], [4]]
  expect nest(sample, [3], 1) == sample
}

test "a turn can go to the front or the back" {
  expect put_before(sample, [4], 0) == [[4], [0], [1, 3], [2]]
  expect put_before(sample, [1, 3], 4) == [[0], [2], [4], [1, 3]]
  expect put_before(sample, [3], 1) == [[0], [3], [1], [2], [4]]
}

test "a question that leaves a huddle goes back to where it arrived" {
  expect separate(sample, [3]) == [[0], [1], [2], [3], [4]]
  expect separate(sample, [1]) == [[0], [1], [3], [2], [4]]  // The rest of the huddle stays put.
  expect separate([[0, 2, 3], [1]], [0, 2, 3]) == [[0], [1], [2], [3]]
}
