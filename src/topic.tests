fn are_alike(a: Str, b: Str) -> Bool { Topic.of(a).is_like(Topic.of(b)) }

test "questions are alike if they share most of the shorter one's keywords" {
  expect are_alike("Recursion?", "the base case in my recursion")
  expect are_alike("segfault in linked lists", "Linked-list insert")
  expect are_alike("Q3", "question 3") and are_alike("ÉQUATION", "équations")
}

test "filler, or one word of two, isn't enough" {
  expect not are_alike("merge sort", "merge conflict")
  expect not are_alike("help with problem 3", "help with problem 4")
  expect not are_alike("how do I", "how do I") and not are_alike("?", "heaps")
}
