// Plays generated afternoons in front of an observer, who notes what each action ought to do.
import io
import system { FakeDisk }
import ./merges
import ./observer { Fate, Note, Observer, Visitor }
import ./report
import ./samples { afternoon, office_of, two_pm }
import ./storage { Storage }

type Subject = heaps | tries | git
type Few = Int where 0 <= it <= 11

// What's typed in a form. Patience is how long the student can stay, in steps of six minutes.
data Entry { subject: Subject, minutes: Few, patience: Few?, is_private: Bool }

type Action =
  | arrive(Entry)
  | ask_again(Entry)
  | correct(Entry)
  | toggle_private
  | set_aside(Unanswered)
  | leave
  | advance
  | wait(minutes: Few)
  | set_stop(Few?)
  | undo
  | restart
  | nest(target: Few)
  | put_before(target: Few)
  | shift(Direction)
  | separate
  | rescue
  | accept(rank: Few)

// The row is selected first. If the action asks for their word, the professor thinks for some
// minutes, and then may insist.
data Play { row: Few, action: Action, thinks: Few, insists: Bool }

type Room {
  app: App,
  observer: Observer,
  // The observer's notes from before each change that can be undone.
  earlier: List<Observer> = [],
}

fn Room.of(office: Office) -> Room {
  Room { app: App.new(office, afternoon()), observer: Observer(office) }
}

fn App.go_to(edit self, row: Few) { @selected = row % max(@rows.size, 1) }

fn App.fill_in(edit self, name: Str, entry: Entry) {
  :filling(form) = copy @mode else return
  @mode = :filling(Form {
    purpose: form.purpose,
    name,
    leaves_at: if entry.patience is some(steps) { "+{steps * 6}" } else { "" },
    question: entry.subject.name,
    minutes: "{entry.minutes + 1}",
    is_private: entry.is_private,
  })

  @submit_form()
}

fn Entry.note(self, student: Size) -> Note {
  Note { student, text: @subject.name, minutes: @minutes + 1, is_private: @is_private }
}

fn Entry.leaves_at(self, now: Moment) -> Moment? { now + 6m * try @patience }

fn Room.play(edit self, step: Play) {
  @app.mode = :browsing
  @app.notice = none
  @app.go_to(step.row)
  before = copy @observer
  match step.action {
    :undo => {
      @app.undo()
      @observer = @earlier.pop() else before
    }
    :restart => @restart()
    :wait(minutes) => @app.set_time(@app.clock.now + 1m * minutes)
    :set_stop(steps) => @set_stop(steps.map(count => 3 * count))
    :arrive(entry) => @arrive(entry)
    :advance => @advance()
    :ask_again(_) | :correct(_) | :toggle_private | :set_aside(_) | :leave =>
      @act_on_selection(step.action)
    else => @move(step)
  }

  if step.action is not :undo and @app.notice is some(:done(_)) { @earlier.push(before) }
  if @observer.notes.size > before.notes.size { @earlier.clear() }
  @observer.judge(@app.office)
}

fn Room.act(edit self, action: Action, row: Few = 0) {
  @play(Play { row, action, thinks: 0, insists: true })
}

fn Room.restart(edit self) {
  var file = Storage.new("thursday", Office.new(99))
  file.save(@app.office)
  loaded = storage.load("thursday") catch e { panic("it can't be read back: {e}") }
  @app = App.new(loaded else panic("it wasn't saved"), @app.clock)
  @earlier.clear()
}

fn Room.arrive(edit self, entry: Entry) {
  student = @observer.visitors.size
  name = "Student {student}"
  @app.mode = :filling(Form { purpose: :new_student })
  @app.fill_in(name, entry)
  leaves_at = entry.leaves_at(@app.clock.now)
  @observer.visitors.push(Visitor { name, leaves_at, allowed: @observer.limit })
  @observer.ask(entry.note(student))
}

fn Room.set_stop(edit self, in_minutes: Int?) {
  typed = if in_minutes is some(minutes) { "+{minutes}" } else { "" }
  @app.mode = :setting_stop(StopBox { typed })
  @app.submit_stop()
  expect @app.mode is :browsing
  now = @app.clock.now
  @observer.stop = in_minutes.map(minutes => now + 1m * minutes)
}

fn Room.advance(edit self) {
  @app.advance()
  called = @observer.whose_fate_is(:called)
  if not called.is_empty() {
    @observer.settle(called, :answered)
  } else if not @observer.line.is_empty() {
    @observer.call_next()
    @observer.called_at = @app.clock.now
  }
}

fn Room.act_on_selection(edit self, action: Action) {
  selected = (@app.selected_row() else return).questions
  id = selected[0]
  was = @observer.notes[id]
  new_name = "Renamed {was.student}"
  match action {
    :ask_again(entry) => {
      @app.add_question()
      @app.fill_in("", entry)
    }
    :correct(entry) => {
      @app.correct()
      @app.fill_in(new_name, entry)
    }
    :toggle_private => @app.toggle_private()
    :set_aside(outcome) => @app.set_aside(outcome)
    else => @app.student_left()
  }

  can_be_private = not @observer.has_company(id)
  match action {
    :set_aside(:withdrawn) => @observer.settle(selected, :withdrawn)
    :set_aside(:follow_up) => @observer.settle(selected, :follow_up)
    _ if selected.size > 1 => expect @app.notice is some(:refused(_))
    :ask_again(entry) => @observer.ask(entry.note(was.student))
    :correct(entry) => if can_be_private or not entry.is_private {
      @observer.notes[id] = Note { ..entry.note(was.student), fate: was.fate }
      @observer.visitors[was.student].name = new_name
      @observer.visitors[was.student].leaves_at = entry.leaves_at(@app.clock.now)
    }
    :toggle_private => if can_be_private { @observer.notes[id].is_private = not was.is_private }
    else => for other, note in copy @observer.notes {
      if note.student == was.student { @observer.settle([other], :follow_up) }
    }
  }
}

fn App.make(edit self, move: Action) {
  match move {
    :nest(target) | :put_before(target) => {
      @pick_up()
      :carrying(carried) = copy @mode else return
      @go_to(target)
      if move is :nest(_) { @nest(carried) } else { @put_before(carried) }
    }
    :shift(direction) => @shift(direction)
    :separate => @separate()
    :rescue => @rescue()
    :accept(rank) if not @proposals.is_empty() => @accept(rank % @proposals.size)
    else => {}
  }
}

// Returns what the observer's notes would be if this step joins the turn that's in.
fn Room.joining(self, step: Play) -> Observer? {
  :nest(target) = step.action else return none
  carried = (try @app.selected_row()).questions
  onto = @app.rows[target % @app.rows.size].first()
  if @observer.notes[carried[0]].fate is :called or @observer.notes[onto].fate is :waiting {
    return none
  }

  var joined = copy @observer
  joined.join(carried)
  if joined.whose_fate_is(:called).any(id => joined.notes[id].is_private) { none } else { joined }
}

// The observer works out a join for itself, but takes a new order from the screen.
// src/new_order.tests checks that it's the right one.
fn Room.move(edit self, step: Play) {
  selected = @app.selected_row()?.questions
  joined = @joining(step)
  @app.make(step.action)
  if step.action is :rescue {
    wanted = if selected is some([id]) { @observer.rescue_of(id, @app.clock.now) } else { none }
    made = if @app.mode is :confirming(Pending { move: :reorder(plan), .. }) {
      plan
    } else {
      @app.office.line()
    }

    expect made == (wanted else @observer.line)
    expect (@app.notice is some(:refused(_))) == (selected is not none and wanted is none)
  }

  :confirming(pending) = copy @app.mode else {
    after = joined else @observer.with_line(@app.office.line())
    expect @hurt_by(after).is_empty()
    @observer = after
    return
  }

  after = match pending.move {
    :reorder(plan) => joined else @observer.with_line(plan)
    :join(_) => joined else panic("nothing should join the turn")
  }

  // The question names just those who would be hurt, and nothing changes until it's answered.
  overruns = after.overruns()
  expect not overruns.is_empty() or not @hurt_by(after).is_empty()
  for _ in 0..=step.thinks {
    shown = @app.trial_of(pending)
    expect shown.overruns == overruns and Set.of(shown.stranded) == @stranded_by(after)
    expect Set.of(shown.shortened) == @shortened_by(after)
    expect Set.of(shown.past_stop) == @put_past_stop_by(after)
    @app.set_time(@app.clock.now + 1m)
  }

  if not step.insists { return }

  @app.go_ahead()
  if not overruns.is_empty() {
    @observer.judge(@app.office)
    @app.override_limit()
  }

  @observer = after
  for overrun in overruns { @observer.visitors[overrun.student].allowed = overrun.passes }
}

fn Room.stranded_by(self, after: Observer) -> Set<Size> {
  (_, late_now) = @observer.walk_through(@observer.line, @app.clock.now)
  (_, late_then) = after.walk_through(after.line, @app.clock.now)
  Set.of(late_then.keys().filter(id => not late_now.has(id)))
}

fn Room.shortened_by(self, after: Observer) -> Set<Size> {
  (_, late_now) = @observer.walk_through(@observer.line, @app.clock.now)
  (_, late_then) = after.walk_through(after.line, @app.clock.now)
  Set.of(late_then.keys().filter(id => late_now.get(id) is some(had) and late_then[id] < had))
}

fn Room.put_past_stop_by(self, after: Observer) -> Set<Size> {
  now = @app.clock.now
  (_, late_now) = @observer.walk_through(@observer.line, now)
  Set.of(
    @observer.whose_fate_is(:waiting).filter(
      id => after.is_past_stop(after.line, id, now)
        and not @observer.is_past_stop(@observer.line, id, now)
        and late_now.get(id) != 0
    )
  )
}

fn Room.hurt_by(self, after: Observer) -> Set<Size> {
  @stranded_by(after).union(@shortened_by(after)).union(@put_past_stop_by(after))
}

fn Room.is_harmless(self, line: [Turn]) -> Bool {
  after = @observer.with_line(line)
  @hurt_by(after).is_empty() and after.overruns().is_empty()
}

fn Room.check_estimates_and_proposals(self) {
  now = @app.clock.now
  (minutes, too_late) = @observer.walk_through(@observer.line, now)
  expect @app.forecast.clears == now + 1m * minutes
  for id in @observer.whose_fate_is(:waiting) {
    expect @app.forecast.is_too_late(@app.office, id) == too_late.has(id)
  }

  for id in 0..@observer.notes.size {
    expect @app.forecast.is_past_stop(@app.office, id)
      == @observer.is_past_stop(@observer.line, id, now)
  }

  // This tries even the merges that have no row.
  found = merges.propose(@app.office, now)
  for merge in found {
    var merged = copy @app
    merged.attempt(:reorder(merge.plan), merge.huddle, "")
    line = merged.office.line()
    expect merged.mode is not :confirming(_) and line.has(merge.huddle)
    (fewer_minutes, _) = @observer.walk_through(line, now)
    expect fewer_minutes < minutes and merge.saved == 1m * (minutes - fewer_minutes)
    expect @is_harmless(line)
  }

  if found.is_empty() { expect not @has_harmless_merge() }

  var wanted = @harmless_rescues().map(rescue => Proposal.rescue(rescue))
  if not found.is_empty() { wanted.truncate(2) }
  wanted.extend(found.map(merge => Proposal.merge(merge)))
  expect @app.proposals == wanted.first_items(3)
  for rank, proposal in @app.proposals {
    var accepted = copy @app
    accepted.accept(rank)
    expect accepted.mode is not :confirming(_)
      and accepted.office.line() == match proposal {
        :rescue(rescue) => rescue.plan
        :merge(merge) => merge.plan
      }
  }
}

// Whether two alike turns could be huddled to save time, at the place of either or anywhere
// between. The questions here are alike just if they're the same word.
fn Room.has_harmless_merge(self) -> Bool {
  Observer { line, notes, .. } = @observer
  (minutes, _) = @observer.walk_through(line, @app.clock.now)
  for last, turn in line {
    for first, earlier in line[..last] {
      huddle = earlier + turn
      is_alike = earlier.any(one => turn.any(other => notes[one].text == notes[other].text))
      if not is_alike or huddle.any(id => notes[id].is_private) { continue }
      for position in first..last {
        var merged = line.filter(other => other != earlier and other != turn)
        merged.insert(position, huddle)
        (merged_minutes, _) = @observer.walk_through(merged, @app.clock.now)
        if merged_minutes < minutes and @is_harmless(merged) { return true }
      }
    }
  }

  false
}

// All of them, in the order that they should be listed.
fn Room.harmless_rescues(self) -> List<Rescue> {
  now = @app.clock.now
  by_leaving = @observer.whose_fate_is(:waiting).sorted_by(
    id => (@observer.visitors[@observer.notes[id].student].leaves_at else now + 9000h).ms()
  )
  var harmless = List<Rescue>()
  for id in by_leaving {
    plan = @observer.rescue_of(id, now) else continue
    if @is_harmless(plan) and harmless.all(other => other.plan != plan) {
      harmless.push(Rescue { question: id, plan, starts: @observer.begins(plan, id, now) })
    }
  }

  harmless
}

fn try_every_move(start: Office) {
  room = Room.of(start)
  room.check_estimates_and_proposals()
  for row in 0..4 {
    var rescued = copy room
    rescued.play(Play { row, action: :rescue, thinks: 2, insists: true })
    for target in 0..4 {
      for action in [Action.nest(target), Action.put_before(target)] {
        var moved = copy room
        moved.play(Play { row, action, thinks: 2, insists: true })
        moved.play(Play { row: target, action: :separate, thinks: 0, insists: true })
      }
    }
  }
}

// Two pairs who ask the same thing, with each pair split by the other. Cy's question is the
// longest.
fn two_pairs() -> Office {
  var office = office_of(["Ann: heaps", "Bo: tries", "Cy: heaps", "Di: tries"])
  office.correct_question(2, "heaps", 8)
  office
}

type SmallLimit = Int where 0 <= it <= 2

// Every proposal is tried after every step, so a longer list is too slow. test/crowd.py has a large
// line.
type Plays = List<Play> where it.size <= 60

with Fs, Disk, FileInfo, FileControl = FakeDisk.new()

test "the rules hold all afternoon" (limit: SmallLimit, steps: Plays) {
  io.make_folders("thursday")
  start =
    office_of(["Ann: heaps", "Ann: git", "Bo: tries", "Cy: git", "Di: heaps", "Ed: tries"], limit)
  var room = Room.of(start)
  for step in steps {
    room.play(step)
    room.check_estimates_and_proposals()
  }

  // Ending now would list just the questions that weren't answered or withdrawn.
  var ended = copy room.app
  ended.end()
  expect report.follow_up_lines(ended.office) == room.observer.follow_up_list()

  // What's printed goes on with the withdrawn ones.
  expect report.lines(ended.office)[1..]
    == room.observer.follow_up_list() + room.observer.withdrawn_list()

  // Serving the rest instead gives each student just the passes that the screen showed.
  shown = List.filled_by(room.observer.visitors.size, student => room.app.office.passes(student))
  while not room.app.rows.is_empty() {
    room.play(Play { row: 0, action: :advance, thinks: 0, insists: false })
  }

  expect room.observer.visitors.map(visitor => visitor.passes) == shown
}

// An afternoon seldom has someone leave in the middle of a turn, so this tries every minute.
test "whenever a student leaves, no merge takes their minutes, and a move asks just if it would" {
  student = each(0..4)
  for patience in 0..=24 {
    var start = two_pairs()
    start.correct_student(student, "Hurried", two_pm + 1m * patience)
    try_every_move(start)
  }
}

test "wherever the stop is, no merge puts anyone past it, and a move asks just if it would" {
  // Cy's turn begins at 10 minutes, so she has all of it, one minute or none.
  patience = each(60m, 11m, 10m)
  for stop in 0..=24 {
    var start = two_pairs()
    start.correct_student(2, "Cy", two_pm + patience)
    start.set_stop(two_pm + 1m * stop)
    try_every_move(start)
  }
}

test "whenever a student leaves or the stop is, a join asks just if it would hurt someone" {
  // The last choice stands for the stop.
  (who, turn_has_run) = (each(0..=4), each(0, 3, 7))
  for minutes in 0..=24 {
    var start = two_pairs()
    time = two_pm + 1m * minutes
    if who == 4 { start.set_stop(time) } else { start.correct_student(who, "Hurried", time) }
    var room = Room.of(start)
    room.act(:advance)
    room.act(:wait(turn_has_run))
    for row in 1..4 {
      var joined = copy room
      joined.act(:nest(0), row)
      expect joined.observer.whose_fate_is(:called) == [0, row]
      joined.check_estimates_and_proposals()
    }
  }
}

// An afternoon seldom has one turn joined twice.
test "a turn is one pass, whoever joins it or leaves it, and across a restart" {
  io.make_folders("thursday")
  start = office_of(["Ann: a", "Bo: b", "Cy: c", "Bo: d", "Di: e"], each(0, 1))
  var room = Room.of(start)
  room.act(each(Action.put_before(0), Action.nest(0), Action.nest(1)), each(1..5))
  room.act(:advance)
  for first in 1..6 {
    var once = copy room
    once.act(:nest(0), first)
    for leaver in 0..4 {
      var left = copy once
      left.act(:set_aside(:follow_up), leaver)
      left.act(:restart)
      for second in 1..5 {
        var twice = copy left
        twice.act(:nest(0), second)
      }
    }
  }
}

// An afternoon seldom has just one merge, with a student in it who is at the limit.
test "whoever asked each of five questions, a merge is proposed if one is harmless" {
  (limit, pair) = (each(0, 1), each([0, 2], [0, 3], [0, 4], [1, 4]))
  for code in 0..243 {
    entries = List.filled_by(
      5,
      id => "S{code / 3.pow(id) % 3}: {if pair.has(id) { "heaps" } else { "topic{id}" }}",
    )

    start = office_of(entries.map(entry => entry[..]), limit)
    for hurried in 0..=start.students.size {
      var office = copy start
      if hurried < start.students.size { office.correct_student(hurried, "Hurried", two_pm + 15m) }

      Room.of(office).check_estimates_and_proposals()
    }
  }
}
