// Takes notes on an afternoon, and judges it as a student in the room would. This is written from
// README.md and NOTES.md, and uses none of the code's counting, estimating or listing.
import ./office { Office, Overrun, Status, Turn }

pub type Fate = waiting | called | answered | withdrawn | follow_up

pub data Note { student: Size, text: Text, minutes: Int, is_private: Bool, fate: Fate = :waiting }

pub data Visitor {
  name: Text,
  leaves_at: Moment?,
  passes: Int = 0,
  // The limit, or more for as long as an override needs it.
  allowed: Int,
}

pub data Observer {
  limit: Int,
  visitors: List<Visitor>,
  notes: List<Note>,
  line: List<Turn>,
  called_at: Moment? = none,
  // The students whom the latest turn has passed.
  passed: Set<Size> = Set(),
  stop: Moment?,
}

// The office has to be one where nothing has been moved or called.
pub fn Observer.new(office: Office) -> Observer {
  Observer {
    limit: office.pass_limit,
    visitors: office.students.map(student => Visitor {
      name: student.name,
      leaves_at: student.leaves_at,
      allowed: office.pass_limit,
    }),
    notes: office.questions.map(question => Note {
      student: question.student,
      text: question.text,
      minutes: question.minutes,
      is_private: question.is_private,
    }),
    line: List.filled_by(office.questions.size, id => [id]),
    stop: office.stops_at,
  }
}

pub fn Observer.whose_fate_is(self, fate: Fate) -> Turn {
  var ids = List<Size>()
  for id, note in @notes {
    if note.fate == fate { ids.push(id) }
  }

  ids
}

pub fn Observer.ask(edit self, note: Note) {
  @line.push([@notes.size])
  @notes.push(note)
}

pub fn Observer.settle(edit self, ids: Turn, fate: Fate) {
  for id in ids {
    if @notes[id].fate is :waiting | :called { @notes[id].fate = fate }
  }

  @line = @line.map(turn => turn.filter(id => not ids.has(id))).filter(turn => not turn.is_empty())
}

pub fn Observer.has_company(self, id: Size) -> Bool {
  (@line + [@whose_fate_is(:called)]).any(turn => turn.has(id) and turn.size > 1)
}

pub fn Observer.call_next(edit self) {
  @passed = Set()
  @join(@line[0])
}

pub fn Observer.join(edit self, ids: Turn) {
  @settle(ids, :called)
  for id in @line.flat_map(behind => behind) {
    student = @notes[id].student
    if not @passed.has(student)
        and ids.any(other => other > id and @notes[other].student != student) {
      @passed.add(student)
      @visitors[student].passes += 1
    }
  }
}

pub fn Observer.with_line(self, line: [Turn]) -> Observer { Observer { ..self, line } }

// How often each student will have been passed once the whole line has been served.
fn Observer.final_passes(self) -> List<Int> {
  var served = copy self
  while not served.line.is_empty() { served.call_next() }
  served.visitors.map(visitor => visitor.passes)
}

// Whom the line would take beyond what they're allowed.
pub fn Observer.overruns(self) -> List<Overrun> {
  passes = @final_passes()
  List
    .filled_by(passes.size, student => Overrun { student, passes: passes[student] })
    .filter(overrun => overrun.passes > @visitors[overrun.student].allowed)
}

// Returns how many minutes the line takes, and the questions that end after their students leave,
// each with the minutes of its turn that its student is there for.
pub fn Observer.walk_through(self, line: [Turn], now: Moment) -> (Int, Map<Size, Int>) {
  var minutes = 0, too_late = Map<Size, Int>()
  current = @whose_fate_is(:called)
  if not current.is_empty() and @called_at is some(called_at) {
    minutes = max(@minutes_for(current) - (now - called_at).seconds() / 60, 0)
    for id in current {
      leaves_at = @visitors[@notes[id].student].leaves_at else continue
      if now + 1m * minutes > leaves_at { too_late[id] = max((leaves_at - now).seconds() / 60, 0) }
    }
  }

  for turn in line {
    for sat in 0..@minutes_for(turn) {
      minutes += 1
      for id in turn {
        leaves_at = @visitors[@notes[id].student].leaves_at else continue
        if now + 1m * minutes > leaves_at and not too_late.has(id) { too_late[id] = sat }
      }
    }
  }

  (minutes, too_late)
}

// When this question's turn would begin.
pub fn Observer.begins(self, line: [Turn], id: Size, now: Moment) -> Moment {
  position = line.find_where(turn => turn.has(id)) else panic("{id} isn't in {line}")
  (minutes, _) = @walk_through(line[..position], now)
  now + 1m * minutes
}

pub fn Observer.is_past_stop(self, line: [Turn], id: Size, now: Moment) -> Bool {
  @stop is some(stop) and @notes[id].fate is :waiting and @begins(line, id, now) >= stop
}

fn Observer.is_at_risk(self, line: [Turn], id: Size, now: Moment) -> Bool {
  (_, too_late) = @walk_through(line, now)
  too_late.has(id) or @is_past_stop(line, id, now)
}

// Walks the question's turn forward a step at a time, until it's out of risk.
pub fn Observer.rescue_of(self, id: Size, now: Moment) -> List<Turn>? {
  var line = copy @line, position = try @line.find_where(turn => turn.has(id))
  while @is_at_risk(line, id, now) {
    if position == 0 { return none }
    line.swap(position, position - 1)
    position -= 1
  }

  if line == @line { none } else { line }
}

fn Observer.minutes_for(self, turn: Turn) -> Int {
  var longest = 0
  for id in turn { longest = max(longest, @notes[id].minutes) }
  longest + turn.size - 1
}

pub fn Observer.follow_up_list(self) -> List<Text> {
  var list = List<Text>()
  for student in 0..@visitors.size {
    for note in @notes {
      if note.student != student or note.fate is :answered | :withdrawn { continue }
      list.push(@entry(note))
    }
  }

  list
}

pub fn Observer.withdrawn_list(self) -> List<Text> {
  entries = @whose_fate_is(:withdrawn).map(id => @entry(@notes[id]))
  if entries.is_empty() { [] } else { ["Withdrawn:"] + entries }
}

fn Observer.entry(self, note: Note) -> Text {
  "- {@visitors[note.student].name}: {if note.is_private { "[private] " } else { "" }}{note.text}"
}

table fate_of(status: Status) -> Fate {
  :waiting(_)   => :waiting
  :being_helped => :called
  :answered     => :answered
  :withdrawn    => :withdrawn
  :follow_up    => :follow_up
}

// Expects the office to match the notes, and the notes to show that nobody was wronged.
pub fn Observer.judge(edit self, office: Office) {
  expect office.line() == @line and office.pass_limit == @limit and office.stops_at == @stop
  expect @notes == office.questions.map(question => Note {
    student: question.student,
    text: question.text,
    minutes: question.minutes,
    is_private: question.is_private,
    fate: fate_of(question.status),
  })

  expect office.students.map(student => (student.name, student.leaves_at))
    == @visitors.map(visitor => (visitor.name, visitor.leaves_at))
  for id, note in @notes { expect not (note.is_private and @has_company(id)) }
  for student, passes in @final_passes() {
    expect passes <= @visitors[student].allowed and passes == office.passes(student)

    // What an override allowed and the line no longer needs can't be spent later.
    @visitors[student].allowed = max(@limit, passes)
  }
}
