// The professor's actions that make a move. Any that would hurt a student asks first.
part of app

// A change that's waiting for the professor's word.
pub data Pending { move: Move, moved: Turn, message: Text }

// Whom the change would hurt if it were made now. This isn't kept, since it changes with the clock.
pub fn App.trial_of(self, pending: Pending) -> Trial {
  trial.of(@office, pending.move, @clock.now) catch _ { panic("the move was tried on this line") }
}

fn App.attempt(edit self, take move: Move, moved: Turn, message: Str) {
  // A move that hurts nobody is made at once, and no other is.
  claim if move.changes(old @office) and trial.is_harmless(old @office, move, old @clock.now) {
    move.is_made(old @office, @office) and @mode is :browsing
  } else {
    @office == old @office
      and (@mode == old @mode or (@mode is :confirming(pending) and pending.move == move))
  }

  // Every move begins here, so this is how each keeps App's rules on harm, undo and the clock.
  claim trial.takes_no_minutes(old @office, @office, (old @clock).now)
    and trial.puts_none_past_stop(old @office, @office, (old @clock).now)
  claim (@history == old @history and @office == old @office)
    or is_pushed(old @history, old @office, @history)
  claim @clock.now == (old @clock).now

  if not move.changes(@office) { return @refuse("That wouldn't change the line.") }
  tried = trial.of(@office, move, @clock.now) catch refusal {
    return @refuse(
      "{@names([refusal.question])}'s question is private, so it can't be in a huddle."
    )
  }

  pending = Pending { move, moved, message }
  if tried.hurts_nobody() { @apply(pending) } else { @mode = :confirming(pending) }
}

fn App.apply(edit self, take pending: Pending, is_override: Bool = false) {
  claim pending.move.is_made(old @office, @office) and @mode is :browsing

  var next = copy @office
  {
    if is_override { next.make_over_limit(pending.move) } else { next.make(pending.move) }
  } catch _ {
    panic("the move was tried on this line")
  }

  @commit(next, pending.message + if is_override { " The limit was overridden." } else { "" })
  @select(pending.moved)
}

// Makes the pending change, unless it takes an override.
pub fn App.go_ahead(edit self) {
  claim @office == old @office
    or (old @mode is :confirming(pending) and pending.move.is_made(old @office, @office))

  if copy @mode is :confirming(pending) and @trial_of(pending).overruns.is_empty() {
    @apply(pending)
  }
}

// Makes the pending change, whomever it takes over the limit.
pub fn App.override_limit(edit self) {
  // An override covers the change that was asked about, and then the question is closed.
  claim if old @mode is :confirming(pending) {
    pending.move.is_made(old @office, @office) and @mode is :browsing
  } else {
    @office == old @office
  }

  if copy @mode is :confirming(pending) { @apply(pending, is_override: true) }
}

// Returns the selected row and its turn's position, unless that has been called in.
fn App.waiting_row(edit self) -> (Row, Size)? {
  row = try @selected_row()
  if row.position is some(position) { return (row, position) }
  @refuse("That turn has already been called in.")
  none
}

pub fn App.pick_up(edit self) {
  claim if (old self).selected_row() is some(row) and row.position is not none {
    @mode == :carrying(row.questions)
  } else {
    @mode == old @mode
  }

  (row, _) = @waiting_row() else return
  @mode = :carrying(row.questions)
}

// Nests the questions in the selected turn, even if that has been called in.
pub fn App.nest(edit self, carried: Turn) {
  // Those who join are the ones that were carried, at once if that's harmless, or else after
  // asking.
  claim if (old self).selected_row() is some(row) and row.position is none {
    if trial.is_harmless(old @office, :join(carried), old @clock.now) {
      Move.join(carried).is_made(old @office, @office)
    } else {
      @office == old @office
        and (@mode == old @mode
          or (@mode is :confirming(pending) and pending.move == :join(carried)))
    }
  } else {
    office.adds_none(:being_helped, (old @office).questions, @office.questions)
  }

  row = @selected_row() else return
  position =
    row.position else return @attempt(:join(carried), carried, "{@names(carried)} joined the turn.")

  line = @office.line()
  message = "Huddled {@names(line[position] + carried)}."
  @attempt(:reorder(new_order.nest(line, carried, position)), carried, message)
}

// Puts the questions ahead of the selected turn.
pub fn App.put_before(edit self, carried: Turn) {
  (_, position) = @waiting_row() else return
  plan = new_order.put_before(@office.line(), carried, position)
  @attempt(:reorder(plan), carried, "Moved {@names(carried)}.")
}

pub fn App.accept(edit self, rank: Size) {
  require rank < @proposals.size

  // The line becomes the one that was proposed, with no question to answer.
  claim if (old @proposals)[rank].plan() != (old @office).line() {
    office.is_rearranged(old @office, (old @proposals)[rank].plan(), @office) and @mode is :browsing
  }

  prove trial.is_harmless(@office, :reorder(@proposals[rank].plan()), @clock.now)
  match copy @proposals[rank] {
    :rescue(rescue) => @attempt_rescue(rescue)
    :merge(merge) => @attempt(:reorder(merge.plan), merge.huddle, "Huddled {@names(merge.huddle)}.")
  }
}

pub type Direction = earlier | later

// Moves the selected row's whole turn by one.
pub fn App.shift(edit self, direction: Direction) {
  (row, position) = @waiting_row() else return
  var plan = @office.line()
  neighbor = if direction is :earlier { position - 1 } else { position + 1 }
  if not 0 <= neighbor < plan.size { return @refuse("That turn can't go any {direction.name}.") }
  message = "Moved {@names(plan[position])} {direction.name}."
  plan.swap(position, neighbor)
  @attempt(:reorder(plan), row.questions, message)
}

// Makes the selected question's rescue, as an ordinary move.
pub fn App.rescue(edit self) {
  _ = @waiting_row() else return
  id = @one_question() else return
  if not @forecast.is_at_risk(@office, id) {
    return @refuse("{@names([id])}'s question isn't at risk.")
  }

  rescue = rescues.of(@office, id, @clock.now) else return @refuse(
    "{@names([id])}'s question has no rescue. Even the next turn would be too late."
  )

  @attempt_rescue(rescue)
}

fn App.attempt_rescue(edit self, rescue: Rescue) {
  @attempt(:reorder(rescue.plan), [rescue.question], "Moved {@names([rescue.question])}'s turn up.")
}

// Takes the selected question out of its huddle, or breaks up the selected huddle.
pub fn App.separate(edit self) {
  (row, _) = @waiting_row() else return
  if row.kind is :alone { return @refuse("That question isn't in a huddle.") }
  message = "Took {@names(row.questions)} out of the huddle."
  @attempt(:reorder(new_order.separate(@office.line(), row.questions)), row.questions, message)
}
