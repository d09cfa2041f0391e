fn are_alike(a: Str, b: Str) -> Bool { Topic.of(a).is_like(Topic.of(b)) }

test "questions are alike if they share most of the shorter one's keywords" {
  expect are_alike("Recursion?", "the base case in my recursion")
  expect are_alike("segfault in linked lists", "Linked-list insert")
  expect are_alike("Q3", "question 3") and are_alike("ÉQUATION", "équations")
}

test "filler, or one word of two, isn't enough" {
  expect not are_alike("merge sort", "merge conflict")
  expect not are_alike("help with problem 3", "help with problem 4")
  expect not are_alike("how do I", "how do I") and not are_alike("?", "heaps")
}

// README.md warns of these.
test "likeness can be wrong both ways" {
  expect are_alike("I'm stuck on heaps", "I'm stuck on git")
  expect not are_alike("heaps", "priority queues")
}

test "a problem number follows one of four words, in any case, with or without a space" {
  word = each("q", "Q", "question", "QUESTION", "Problem", "exercise")
  gap = each("", " ", "  ", "\u{a0}")
  (before, after) = each(("", ""), ("stuck on ", "b"), ("(", ".1)"), ("hw3", " returns 0"))
  expect problem_numbers("{before}{word}{gap}12{after}") == ["12"]
}

test "a question may name several problems, with numbers of any length" {
  expect problem_numbers("Q2 and problem 03, q0") == ["2", "3", "0"]
  expect problem_numbers("Q{"9".repeat(30)}") == ["9".repeat(30)]
}

test "other digits name nothing" {
  text = each("", "q", "2", "returns 0", "seq2seq", "FAQ 2", "éq2", "subproblem 2", "question: 2")
  expect problem_numbers(text).is_empty()
}
