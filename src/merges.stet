// Finds huddles that would save time and hurt nobody.
import ./forecast { Forecast }
import ./office { Office, Overrun, QuestionId, StudentId, Turn, is_rearranged }
import ./new_order
import ./topic { Topic }
import ./trial

pub data Merge {
  huddle: Turn,
  // The whole line, with the huddle in it.
  plan: List<Turn>,
  // How much sooner the line would clear.
  saved: Duration,
  // The most that any of the huddle's own questions would be put back.
  delay: Delay? = none,
}

pub data Delay { question: QuestionId, span: Duration }

// **A proposal saves the time that it says, needs no override, hurts nobody, and says so if one of
// its own questions would wait longer.**
pub spec fn is_fair(office: Office, merge: Merge, now: Moment) -> Bool {
  opaque
  merge.saved > 0s
    and trial.saves(office, :reorder(merge.plan), now, merge.saved)
    and trial.is_harmless(office, :reorder(merge.plan), now)
    and every after: Office {
      if is_rearranged(office, merge.plan, after) {
        is_longest(merge.delay, merge.huddle, forecast.of(office, now), forecast.of(after, now))
      }
    }
}

// Whether the delay is a real one of the huddle's, and every other is shorter or was entered later.
// If there's none, nobody in the huddle waits longer.
spec fn is_longest(delay: Delay?, huddle: [QuestionId], before: Forecast, after: Forecast) -> Bool {
  match delay {
    none => every id in huddle { put_back(before, after, id) <= 0s }
    some(Delay { question, span }) => huddle.has(question)
      and span == put_back(before, after, question)
      and span > 0s
      and every id in huddle {
        put_back(before, after, id) < span
          or (put_back(before, after, id) == span and id >= question)
      }
  }
}

spec fn put_back(before: Forecast, after: Forecast, id: QuestionId) -> Duration {
  was = before.slots.get(id) else return 0s
  slot = after.slots.get(id) else return 0s
  slot.starts - was.starts
}

// **A proposal brings no two problems together.** Any that share a turn did so already.
pub spec fn keeps_problems_apart(office: Office, plan: [Turn]) -> Bool {
  every turn in plan { can_mix(office, turn, turn) }
}

spec fn can_mix(office: Office, these: [QuestionId], those: [QuestionId]) -> Bool {
  every a in these {
    every b in those {
      if office.questions.get(a) is some(one)
          and office.questions.get(b) is some(other)
          and topic.clash(one.text, other.text) {
        one.status == other.status
      }
    }
  }
}

// Returns the merges with the best first. Each is for the line as it stands, and no two share a
// question.
pub fn propose(office: Office, now: Moment) -> List<Merge> {
  claim every merge in result { is_fair(office, merge, now) }
  claim every merge in result { keeps_problems_apart(office, merge.plan) }

  line = office.line()
  topics = office.questions.map(question => Topic.of(question.text))
  prove are_topics_of(office, topics)
  var unclaimed = line.filter(turn => turn.all(id => not office.questions[id].is_private))
  var found = List<Merge>()
  while not unclaimed.is_empty() {
    // Each merge is for the line as it stands, so those that were found earlier stay good.
    invariant every merge in found { is_fair(office, merge, now) }
    invariant every merge in found { keeps_problems_apart(office, merge.plan) }

    seed = unclaimed.remove(0)
    var merge = Merge { huddle: copy seed, plan: copy line, saved: 0s }
    for turn in unclaimed {
      invariant if merge.saved > 0s { is_fair(office, merge, now) }
      invariant keeps_problems_apart(office, merge.plan)

      // Being like the seed is enough, but it mustn't clash with anyone who has been gathered.
      if are_alike(topics, seed, turn)
          and not any_clash(topics, merge.huddle, turn)
          and grown(office, merge, turn, now) is some(larger) {
        merge = larger
      }
    }

    unclaimed.retain(turn => not merge.huddle.has(turn[0]))
    if merge.saved > 0s { found.push(merge) }
  }

  found.sorted_by(merge => -merge.saved.ms())
}

fn are_alike(topics: [Topic], a: [QuestionId], b: [QuestionId]) -> Bool {
  a.any(one => b.any(other => topics[one].is_like(topics[other])))
}

spec fn are_topics_of(office: Office, topics: [Topic]) -> Bool {
  every id, question in office.questions {
    id < topics.size and topics[id].problems == topic.problem_numbers(question.text)
  }
}

fn any_clash(topics: [Topic], a: [QuestionId], b: [QuestionId]) -> Bool {
  claim every office: Office {
    if are_topics_of(office, topics) and not result {
      can_mix(office, a, b) and can_mix(office, b, a)
    }
  }

  a.any(one => b.any(other => topics[one].clashes_with(topics[other])))
}

// Adds a turn from further back to the merge's huddle, if that saves time. The huddle stays where
// it is if it can, and otherwise drops back behind those whom it would hurt.
fn grown(office: Office, merge: Merge, turn: Turn, now: Moment) -> Merge? {
  claim if result is some(larger) and larger.saved > 0s { is_fair(office, larger, now) }
  claim if result is some(larger)
      and keeps_problems_apart(office, merge.plan)
      and can_mix(office, merge.huddle, turn)
      and can_mix(office, turn, merge.huddle) {
    keeps_problems_apart(office, larger.plan)
  }

  huddle = (merge.huddle + turn).sorted()
  apart = forecast.length(office, merge.huddle) + forecast.length(office, turn)
  if forecast.length(office, huddle) >= apart { return none }

  first = merge.plan.find(merge.huddle) else panic("a merge's plan holds its huddle")
  last = merge.plan.find(turn) else panic("an unclaimed turn is still in the plan")
  var position = first + 1
  while position <= last {
    plan = new_order.put_before(merge.plan, huddle, position)
    prove if keeps_problems_apart(office, merge.plan)
        and can_mix(office, merge.huddle, turn)
        and can_mix(office, turn, merge.huddle) {
      keeps_problems_apart(office, plan)
    }

    tried = trial.of(office, :reorder(plan), now) catch _ {
      panic("private questions were left out")
    }

    if tried.hurts_nobody() {
      delay = longest_delay(huddle, forecast.of(office, now), tried.estimates)
      return Merge { huddle, plan, saved: tried.saved, delay }
    }

    // Further back would only take more time from those who are in the huddle already.
    is_too_far = merge.huddle.any(
      id => tried.stranded.has(id) or tried.shortened.has(id) or tried.past_stop.has(id)
    )
    if is_too_far { break }
    position += try turns_to_drop(office, huddle, merge.plan[position..], tried.overruns)
  }

  none
}

// How many of these turns a huddle has to drop behind before it's worth trying again, or none if it
// never is. Dropping back only takes a pass away once the huddle no longer passes that student.
fn turns_to_drop(office: Office, huddle: Turn, behind: [Turn], overruns: [Overrun]) -> Size? {
  var to_clear = Map<StudentId, Size>()
  for at, turn in behind {
    for own in turn {
      student = office.questions[own].student
      is_passed = huddle.any(id => id > own and office.questions[id].student != student)
      if is_passed and not huddle.has(own) { to_clear[student] = at + 1 }
    }
  }

  var count = 1
  for overrun in overruns { count = max(count, try to_clear.get(overrun.student)) }
  count
}

// A tie goes to the question that was entered first.
fn longest_delay(huddle: [QuestionId], before: Forecast, after: Forecast) -> Delay? {
  claim is_longest(result, huddle, before, after)

  huddle
    .map(id => Delay { question: id, span: after.slots[id].starts - before.slots[id].starts })
    .filter(delay => delay.span > 0s)
    .min_by(delay => (-delay.span.micros(), delay.question))
}
