// What the screen offers, to be accepted by a number.
import ./merges { Merge }
import ./office { Office, Turn }
import ./rescues { Rescue }

pub type Proposal = rescue(Rescue) | merge(Merge)

pub spec fn Proposal.plan(self) -> List<Turn> {
  match self {
    :rescue(rescue) => rescue.plan
    :merge(merge) => merge.plan
  }
}

pub spec fn Proposal.is_fair(self, office: Office, now: Moment) -> Bool {
  match self {
    :rescue(rescue) => rescues.is_fair(office, rescue, now)
    :merge(merge) =>
      merges.is_fair(office, merge, now) and merges.keeps_problems_apart(office, merge.plan)
  }
}

// **If any question has a rescue that hurts nobody and needs no override, a rescue is proposed.**
pub spec fn overlooks_no_rescue(shown: [Proposal], office: Office, now: Moment) -> Bool {
  every id in 0..office.questions.size {
    if rescues.has_harmless_rescue(office, id, now) { shown.size > 0 and shown[0] is :rescue(_) }
  }
}

// Each is accepted by a digit, so this can be at most 9.
const most_rows = 3

// Rescues come first, since merges can use up the passes that they need. But the best merge keeps a
// row.
pub fn of(office: Office, now: Moment) -> List<Proposal> {
  claim every proposal in result { proposal.is_fair(office, now) }
  claim overlooks_no_rescue(result, office, now) and result.size <= 3

  found = merges.propose(office, now)
  room = if found.is_empty() { most_rows } else { most_rows - 1 }
  var shown = rescues.propose(office, now, room).map(rescue => Proposal.rescue(rescue))
  for merge in found.first_items(most_rows - shown.size) { shown.push(:merge(merge)) }
  shown
}
