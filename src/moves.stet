// The two kinds of change that the professor may be asked about, since they can hurt a student.
import ./office { Office, Turn, is_joined, is_rearranged }
import ./trial { Trial }

pub type Move =
  | reorder(List<Turn>)  // the new line
  | join(Turn)           // the questions that join the turn that's in

pub fn Move.changes(self, office: Office) -> Bool {
  match self {
    :reorder(plan) => plan != office.line()
    :join(_) => true
  }
}

pub fn Move.trial(self, office: Office, now: Moment) -> Trial {
  match self {
    :reorder(plan) => trial.of(office, plan, now)
    :join(joining) => trial.of_joining(office, joining, now)
  }
}

pub fn Move.make(self, edit office: Office) {
  match self {
    :reorder(plan) => office.rearrange(plan)
    :join(joining) => office.join(joining)
  }
}

pub fn Move.make_over_limit(self, edit office: Office) {
  match self {
    :reorder(plan) => office.override_limit(plan)
    :join(joining) => office.join_over_limit(joining)
  }
}

pub spec fn Move.is_made(self, before: Office, after: Office) -> Bool {
  match self {
    :reorder(plan) => is_rearranged(before, plan, after)
    :join(joining) => is_joined(before, joining, after)
  }
}

pub spec fn Move.is_harmless(self, office: Office, now: Moment) -> Bool {
  match self {
    :reorder(plan) => trial.is_harmless(office, plan, now)
    :join(joining) => trial.is_harmless_to_join(office, joining, now)
  }
}
