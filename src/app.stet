// The state of the interface, and what the professor can do to it. There are no ports here.
part move_actions

import unicode
import ./clock { WallClock }
import ./forecast { Forecast }
import ./form { Form, why_not_private }
import ./office { Move, Office, QuestionId, Turn, Unanswered }
import ./new_order
import ./proposals { Proposal }
import ./rescues { Rescue }
import ./rows { Row }
import ./trial { Trial }

// What the keys act on.
pub type Mode =
  | browsing
  | filling(Form)
  | setting_stop(StopBox)
  | carrying(Turn)
  | confirming(Pending)
  | quitting

// What's been typed for the stop, and why it wasn't accepted.
pub data StopBox { typed: Text = "", mistake: Text? = none }

// What the last key did, or why it did nothing.
pub type Notice = done(Text) | refused(Text)

// The office as it was before a change, and what the screen said about that change.
type Step { before: Office, selected: Size, message: Text }

pub type App {
  pub readonly office: Office,
  pub readonly clock: WallClock,
  // These follow from the office and the clock. They're kept because the view runs very often.
  pub readonly rows: List<Row>,
  pub readonly forecast: Forecast,
  pub readonly proposals: List<Proposal>,
  history: List<Frozen<Step>> = [],
  pub selected: Size = 0,
  pub mode: Mode = :browsing,
  pub notice: Notice? = none,
  // Whether an Esc is waiting to see if another key came with it.
  pub is_escape_held: Bool = false,
}
  // What's on the screen is never left over from an earlier line, or an earlier minute.
  claim every proposal in @proposals { proposal.is_fair(@office, @clock.now) }
  claim proposals.overlooks_no_rescue(@proposals, @office, @clock.now)
  claim @rows == rows.of(@office)
  claim identical(@forecast, forecast.of(@office, @clock.now))

  // Office's rules are about its own methods, which also run on copies. The rest of these are about
  // the real line, which other modules can only change by App's pub methods. view.stet claims that
  // the methods that override, confirm, undo, answer, withdraw or unmark each take their own key.

  // **Undo is no way around a rule.** Each change is kept, and `undo` takes back just that one. It
  // can only return to a line that the rules allowed, which is why those below let it off.
  claim every pub method except [undo] {
    (@history == old @history and @office == old @office)
      or is_pushed(old @history, old @office, @history)
  }

  // **No question is lost.** Not even undo removes one, since it couldn't be brought back.
  claim every pub method { @office.questions.size >= (old @office).questions.size }
  claim every pub method except [undo] {
    office.loses_no_question((old @office).questions, @office.questions)
  }

  // **The limit holds.** `override_limit` is the professor's word, for the one move that's pending.
  claim every pub method except [override_limit, undo] {
    office.keeps_limit(
      @office.pass_limit,
      (old @office).students,
      (old @office).questions,
      @office.students,
      @office.questions,
    )
  }

  // **The limit isn't raised, and no pass is forgotten,** even by an override.
  claim every pub method except [undo] {
    @office.pass_limit == (old @office).pass_limit
      and office.forgets_no_pass((old @office).students, @office.students)
  }

  // **No move or proposal takes a student's minutes, or puts their turn past the stop, unasked.**
  // `go_ahead` and `override_limit` answer the dialog that has named them.
  claim every pub method except [go_ahead, override_limit, undo] {
    if moves_someone(old @office, @office) {
      trial.takes_no_minutes(old @office, @office, (old @clock).now)
        and trial.puts_none_past_stop(old @office, @office, (old @clock).now)
    }
  }

  // **Joining is never proposed.** `advance` calls in just the front turn, and `nest` brings in
  // just what was picked up. `go_ahead` and `override_limit` make just the move that's pending.
  claim every pub method except [advance, nest, go_ahead, override_limit, undo] {
    office.adds_none(:being_helped, (old @office).questions, @office.questions)
  }

  // **Only Enter starts or answers a turn.** `advance` answers just the questions that were in.
  claim every pub method except [advance, undo] {
    @office.called_at == (old @office).called_at
      and office.adds_none(:answered, (old @office).questions, @office.questions)
  }

  // **Only `w` withdraws a question.** `set_aside` changes just those that are selected.
  claim every pub method except [set_aside, undo] {
    office.adds_none(:withdrawn, (old @office).questions, @office.questions)
  }

  // **Only a form adds or rewords anything.** `submit_form` changes no question but its own.
  claim every pub method except [submit_form, undo] {
    @office.questions.size == (old @office).questions.size
      and office.keeps_words((old @office).questions, @office.questions)
      and office.keeps_students((old @office).students, @office.students)
  }

  // **A private mark stays.** `submit_form` and `toggle_private` change just their own question's.
  claim every pub method except [submit_form, toggle_private, undo] {
    office.keeps_marks((old @office).questions, @office.questions)
  }

  // **Only its box changes the stop.** `submit_stop` changes no question or student.
  claim every pub method except [submit_stop, undo] { @office.stops_at == (old @office).stops_at }

  // **A key acts on the minute that was drawn.** Only the timer calls `set_time`.
  claim every pub method except [set_time] { @clock.now == (old @clock).now }

// Whether a question that was waiting has changed its place, or joined a turn that was already in.
spec fn moves_someone(before: Office, after: Office) -> Bool {
  any id, was in before.questions {
    was.status is :waiting(place) and match after.questions.get(id)?.status {
      some(:waiting(new_place)) => new_place != place
      some(:being_helped) => before.is_helping()
      else => false
    }
  }
}

// Whether the history has one more step, which keeps this office.
spec fn is_pushed(before: [Frozen<Step>], kept: Office, after: [Frozen<Step>]) -> Bool {
  after.size == before.size + 1 and before.is_prefix_of(after) and after[before.size].before == kept
}

pub fn App.new(take office: Office, take clock: WallClock) -> App {
  App {
    rows: rows.of(office),
    forecast: forecast.of(office, clock.now),
    proposals: proposals.of(office, clock.now),
    office,
    clock,
  }
}

// The office and the clock only change here, together with all that follows from them.
fn App.refresh(edit self, take current: Office, take time: WallClock) {
  claim @office == current and @clock.now == time.now
  claim @history == old @history and @mode == old @mode

  (@office, @clock) = (current, time)
  @rows = rows.of(@office)
  @forecast = forecast.of(@office, @clock.now)
  @proposals = proposals.of(@office, @clock.now)
  @selected = min(@selected, max(@rows.size - 1, 0))
}

pub fn App.set_time(edit self, now: Moment) {
  var time = copy @clock
  time.set(now)
  if time.now != @clock.now { @refresh(@office, time) }
}

pub fn App.selected_row(self) -> Row? { @rows.get(@selected) }

spec fn App.is_selected(self, id: Int) -> Bool {
  @rows.get(@selected) is some(row) and any selected in row.questions { selected == id }
}

// Selects the row for just these questions, or else the row for the first of them.
fn App.select(edit self, questions: Turn) {
  exact = @rows.find_where(row => row.questions == questions)
  @selected =
    exact else @rows.find_where(row => row.questions == questions.first_items(1)) else @selected
}

// Every change to the office ends here.
fn App.commit(edit self, take next: Office, message: Str) {
  claim @office == next and @mode is :browsing and is_pushed(old @history, old @office, @history)
  claim @clock.now == (old @clock).now

  @history.push(Frozen.of(Step { before: @office, selected: @selected, message }))
  @refresh(next, @clock)
  @mode = :browsing
  @notice = :done(message)
}

pub fn App.undo(edit self) {
  claim if (old @history).last() is some(latest)
      and latest.before.questions.size == (old @office).questions.size {
    is_pushed(@history, @office, old @history)
  } else {
    @history == old @history and @office == old @office
  }

  step = copy (@history.last() else return @refuse("There's nothing to undo."))
  if step.before.questions.size != @office.questions.size {
    return @refuse("Entering a question can't be undone. Edit it with e, or withdraw it with w.")
  }

  _ = @history.pop()
  @selected = step.selected
  @refresh(step.before, @clock)
  @notice = :done("Undone: {step.message}")
}

fn App.refuse(edit self, reason: Str) { @notice = :refused(reason) }

// The students who asked these questions, each once.
pub fn App.names(self, questions: [QuestionId]) -> Text {
  students = Set.of(questions.map(id => @office.questions[id].student))
  students.map(student => @office.students[student].name).join(", ")
}

pub fn App.submit_form(edit self) {
  // Only the question that's being corrected can change.
  claim every id, was in (old @office).questions {
    @office.questions[id] == was
      or (old @mode is :filling(form) and form.purpose == :correction(id))
  }

  // A form closes only once its question is on record, and is private if its box was ticked.
  claim if old @mode is :filling(form) {
    form.is_entered(old @office, @office)
      or (@office == old @office and @mode is :filling(kept) and kept.mistake is not none)
  }

  :filling(form) = copy @mode else return
  var next = copy @office
  id = form.submit(edit next, @clock) catch mistake {
    @mode = :filling(Form { ..form, mistake })
    return
  }

  verb = if form.purpose is :correction(_) { "Corrected" } else { "Entered" }
  @commit(copy next, "{verb} a question from {next.asker(id).name}.")
  @select([id])
  if form.purpose is not :correction(_) and @forecast.is_past_stop(@office, id) {
    // A long name would push the warning off the screen.
    name = unicode.fit(@office.asker(id).name, 34)
    @notice = :done("Entered a question from {name.trim_end()}. It's past the stop.")
  }
}

// This never asks first, whomever it leaves past the stop.
pub fn App.submit_stop(edit self) {
  claim @office.questions == (old @office).questions and @office.students == (old @office).students

  :setting_stop(box) = copy @mode else return
  stops_at = @clock.read_field(box.typed) catch e {
    @mode = :setting_stop(StopBox { ..box, mistake: e.advice })
    return
  }

  @mode = :browsing
  if stops_at == @office.stops_at { return @refuse("That wouldn't change the stop.") }
  var next = copy @office
  next.set_stop(stops_at)
  message = match stops_at {
    some(time) => "Set the stop to {@clock.format(time)}."
    none => "Removed the stop."
  }

  @commit(next, message)
}

// Finishes the turn that has been called in, or else calls the next.
pub fn App.advance(edit self) {
  claim every id, was in (old @office).questions {
    @office.questions[id].status
      == if was.status is :being_helped {
        :answered
      } else if not (old @office).is_helping() and office.is_at_front((old @office).questions, id) {
        :being_helped
      } else {
        was.status
      }
  }

  var next = copy @office
  if next.is_helping() {
    next.finish_turn()
    @commit(next, "Answered {@names(@office.questions_that_are(:being_helped))}.")
  } else {
    if not next.call_next(@clock.now) { return @refuse("Nobody is waiting.") }
    message = "Calling {@names(next.questions_that_are(:being_helped))}."
    @commit(next, message)
  }

  @selected = 0
}

pub fn App.set_aside(edit self, outcome: Unanswered) {
  // The selected questions go where they were sent, and no others change.
  claim @office.questions.size == (old @office).questions.size
    and every id, was in (old @office).questions {
      if (old self).is_selected(id) {
        @office.questions[id].status == if outcome is :withdrawn { :withdrawn } else { :follow_up }
      } else {
        @office.questions[id] == was
      }
    }

  row = @selected_row() else return
  var next = copy @office
  for id in row.questions { next.set_aside(id, outcome) }
  verb = match outcome {
    :withdrawn => "Withdrawn by"
    :follow_up => "To follow up with"
  }

  @commit(next, "{verb} {@names(row.questions)}.")
}

// Returns the selected question, unless a whole huddle is selected.
fn App.one_question(edit self) -> QuestionId? {
  row = try @selected_row()
  if row.kind is not :heading { return row.first() }
  @refuse("Select one of the huddle's questions first.")
  none
}

pub fn App.add_question(edit self) {
  id = @one_question() else return
  @mode = :filling(Form { purpose: :new_question(@office.questions[id].student) })
}

pub fn App.correct(edit self) {
  id = @one_question() else return
  @mode = :filling(Form.to_correct(@office, id, @clock))
}

pub fn App.toggle_private(edit self) {
  claim every id, was in (old @office).questions {
    @office.questions[id] == was or (old self).is_selected(id)
  }

  // The mark really changes, unless the question is in a huddle.
  claim if (old self).selected_row() is some(row) and row.kind is not :heading {
    office.is_in_huddle((old @office).questions, row.first())
      or @office.questions[row.first()].is_private
        != (old @office).questions[row.first()].is_private
  }

  id = @one_question() else return
  var next = copy @office
  is_private = not @office.questions[id].is_private
  next.set_private(id, is_private) catch _ {
    return @refuse(why_not_private(@office, id, "Take it out with x first."))
  }

  @commit(
    next,
    "{@names([id])}'s question is {if is_private { "now" } else { "no longer" }} private.",
  )
}

pub fn App.student_left(edit self) {
  id = @one_question() else return
  var next = copy @office
  next.leave(@office.questions[id].student)
  @commit(next, "{@names([id])} left. Their questions are on the follow-up list.")
}

pub fn App.end(edit self) {
  claim @office.is_over

  var next = copy @office
  next.end()
  @commit(next, "Ended office hours.")
}
