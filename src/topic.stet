// Guesses from their words whether two questions are the same.
import unicode

const filler = Set.of(
  """
    a about an and are assignment at be can do does doesn don exercise for from get help homework how
    i in is isn it me my not of on or part problem question s should t the this to use what when why
    with won work
    """.words()
    .map(word => "{word}")
)

pub type Topic { keywords: Set<Text>, pub readonly problems: List<Text> }

pub fn Topic.of(question: Str) -> Topic {
  claim result.problems == problem_numbers(question)

  folded = unicode.fold_full(question)
  words =
    unicode.split_where(folded, char => char.is_space() or unicode.is_punctuation_or_symbol(char))
  Topic {
    keywords: Set.of(words.filter(word => not word.is_empty() and not filler.has(word)).map(stem)),
    problems: problem_numbers(question),
  }
}

// "lists" is "list", and "q3" is the "3" in "question 3".
fn stem(word: Str) -> Text {
  if word.strip_prefix("q") is some(number) and number.to_u64() is not none { return number }
  if word.size > 3 { word.trim_suffix("s") } else { word }
}

// Whether more than half of the shorter question's keywords are in the other. Just half would
// match "merge sort" with "merge conflict".
pub fn Topic.is_like(self, other: Topic) -> Bool {
  shared = @keywords.count(word => other.keywords.has(word))
  2 * shared > min(@keywords.size, other.keywords.size)
}

const problem_words = ["q", "question", "problem", "exercise"]

// The digits that follow each of those words. They stay text, since there may be any number of
// them.
pub fn problem_numbers(question: Str) -> List<Text> {
  folded = unicode.fold_full(question)
  var numbers = List<Text>(), rest = folded[..]
  while not rest.is_empty() {
    (_, from_word) = unicode.split_prefix_where(rest, char => not unicode.is_letter(char))
    (word, after) = unicode.split_prefix_where(from_word, unicode.is_letter)
    (digits, _) = unicode.split_prefix_where(unicode.trim(after), char => char.is_digit())
    if problem_words.has(word) and not digits.is_empty() {
      // "Q02" is "Q2".
      numbers.push(digits[min(digits.skip(0, "0"), digits.size - 1)..])
    }

    rest = after
  }

  numbers
}

// Whether each question names a problem, and they have none in common.
pub fn Topic.clashes_with(self, other: Topic) -> Bool {
  not @problems.is_empty()
    and not other.problems.is_empty()
    and not @problems.any(number => other.problems.has(number))
}

// The same rule, about the questions' own words.
pub spec fn clash(a: Str, b: Str) -> Bool {
  problem_numbers(a).size > 0
    and problem_numbers(b).size > 0
    and every number in problem_numbers(a) { not problem_numbers(b).has(number) }
}
