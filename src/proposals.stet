// What the screen offers, to be accepted by a number.
import ./merges { Merge }
import ./office { Office, Turn }
import ./rescues { Rescue }
import ./trial

pub type Proposal = rescue(Rescue) | merge(Merge)

pub spec fn Proposal.plan(self) -> [Turn] {
  match self {
    :rescue(rescue) => rescue.plan
    :merge(merge) => merge.plan
  }
}

pub spec fn Proposal.is_fair(self, office: Office, now: Moment) -> Bool {
  match self {
    :rescue(rescue) => trial.is_harmless(office, rescue.plan, now)
    :merge(merge) =>
      merges.is_fair(office, merge, now) and merges.keeps_problems_apart(office, merge.plan)
  }
}

const most_rows = 3

// Rescues come first, since merges can use up the passes that they need. But the best merge keeps a
// row.
pub fn of(office: Office, now: Moment) -> List<Proposal> {
  claim every proposal in result { proposal.is_fair(office, now) }

  found = merges.propose(office, now)
  room = if found.is_empty() { most_rows } else { most_rows - 1 }
  var shown = rescues.propose(office, now, room).map(rescue => Proposal.rescue(rescue))
  for merge in found.first_items(most_rows - shown.size) { shown.push(:merge(merge)) }
  shown
}
