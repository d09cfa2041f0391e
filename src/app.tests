// Plays generated afternoons, and judges them as a student in the room would. The observer is
// written from NOTES.md, and uses none of the code's counting or estimating.
import ./report
import ./samples { afternoon, office_of }

type Subject = heaps | tries | git
type Few = Int where 0 <= it <= 11

type Action =
  | arrive(Subject, minutes: Few, patience: Few?)
  | ask_again(row: Few, Subject)
  | nest(row: Few, target: Few)
  | put_before(row: Few, target: Few)
  | shift(row: Few, Direction)
  | separate(row: Few)
  | toggle_private(row: Few)
  | set_aside(row: Few, Unanswered)
  | leave(row: Few)
  | accept_merge
  | advance
  | wait(minutes: Few)

fn App.go_to(edit self, row: Few) { @selected = row % max(@rows.size, 1) }

fn App.fill_in(edit self, subject: Subject) {
  if edit @mode is :filling(form) { form.question = subject.name }
  @submit_form()
}

fn App.play(edit self, action: Action) {
  @mode = :browsing
  match action {
    :arrive(subject, minutes, patience) => {
      @mode = :filling(Form {
        purpose: :new_student,
        name: "Student {@office.students.size}",
        leaves_at: if patience is some(steps) { "+{steps * 6}" } else { "" },
        minutes: "{minutes + 1}",
      })

      @fill_in(subject)
    }
    :ask_again(row, subject) => {
      @go_to(row)
      @add_question()
      @fill_in(subject)
    }
    :nest(row, target) | :put_before(row, target) => {
      @go_to(row)
      @pick_up()
      :carrying(carried) = copy @mode else return
      @go_to(target)
      if action is :nest(_, _) { @nest(carried) } else { @put_before(carried) }
    }
    :shift(row, direction) => {
      @go_to(row)
      @shift(direction)
    }
    :separate(row) => {
      @go_to(row)
      @separate()
    }
    :toggle_private(row) => {
      @go_to(row)
      @toggle_private()
    }
    :set_aside(row, outcome) => {
      @go_to(row)
      @set_aside(outcome)
    }
    :leave(row) => {
      @go_to(row)
      @student_left()
    }
    :accept_merge => if not @merges.is_empty() { @accept_merge(0) }
    :advance => @advance()
    :wait(minutes) => @set_time(@clock.now + 1m * minutes)
  }
}

type Observer {
  passes: Map<Int, Int> = Map(),
  overridden: Set<Int> = Set(),
  called: Set<Int> = Set(),
}

fn Observer.watch(edit self, office: Office) {
  turn = office.questions_that_are(:being_helped).filter(id => not @called.has(id))
  @called.extend(turn)
  expect turn.size <= 1 or turn.all(id => not office.questions[id].is_private)

  var passed = Set<Int>()
  for id, question in office.questions {
    if question.status is :answered { expect @called.has(id) }
    is_jumped =
      turn.any(other => other > id and office.questions[other].student != question.student)
    if question.status is :waiting(_) and is_jumped { passed.add(question.student) }
  }

  for student in passed { @passes.increment(student) }
  for student, count in @passes {
    expect count <= office.pass_limit or @overridden.has(student)
  }
}

// Returns how long the line takes, and which questions are finished before their students leave.
fn walk_through(app: App, line: [Turn]) -> (Int, Set<Int>) {
  office = app.office
  var minutes = 0, in_time = Set<Int>()
  current = office.questions_that_are(:being_helped)
  if not current.is_empty() and office.called_at is some(called_at) {
    minutes = max(minutes_for(office, current) - (app.clock.now - called_at).seconds() / 60, 0)
  }

  for turn in line {
    minutes += minutes_for(office, turn)
    for id in turn {
      if office.asker(id).leaves_at is some(leaves_at)
          and app.clock.now + 1m * minutes > leaves_at {
        continue
      }

      in_time.add(id)
    }
  }

  (minutes, in_time)
}

fn minutes_for(office: Office, turn: Turn) -> Int {
  var longest = 0
  for id in turn { longest = max(longest, office.questions[id].minutes) }
  longest + turn.size - 1
}

fn check_estimates_and_merges(app: App) {
  (minutes, in_time) = walk_through(app, app.office.line())
  expect app.forecast.clears == app.clock.now + 1m * minutes
  for rank, merge in app.merges {
    var merged = copy app
    merged.accept_merge(rank)
    expect merged.mode is not :confirming(_) and merged.office.line().has(merge.huddle)
    (fewer_minutes, still_in_time) = walk_through(merged, merged.office.line())
    expect fewer_minutes < minutes and merge.saved == 1m * (minutes - fewer_minutes)
    expect still_in_time.has_all(in_time)
  }
}

type SmallLimit = Int where 0 <= it <= 2

// Each step is an action, and whether the professor insists on it. Every proposal is tried after
// every step, so a longer list is too slow. test/crowd.py has a large line.
type Steps = List<(Action, Bool)> where it.size <= 60

test "the rules hold all afternoon" (limit: SmallLimit, steps: Steps) {
  start =
    office_of(["Ann: heaps", "Ann: git", "Bo: tries", "Cy: git", "Di: heaps", "Ed: tries"], limit)
  var app = App.new(start, afternoon()), observer = Observer {}
  for (action, is_confirmed) in steps {
    app.play(action)
    if is_confirmed and app.mode is :confirming(pending) {
      for overrun in pending.trial.overruns { observer.overridden.add(overrun.student) }
      if pending.trial.overruns.is_empty() { app.go_ahead() } else { app.override_limit() }
    }

    observer.watch(app.office)
    check_estimates_and_merges(app)
  }

  // Serving the rest gives each student just the passes that the screen showed.
  var served = copy app
  while not served.rows.is_empty() {
    served.advance()
    observer.watch(served.office)
  }

  for student in 0..app.office.students.size {
    expect app.office.passes(student) == (observer.passes.get(student) else 0)
  }

  // Ending now instead lists every question that wasn't answered or withdrawn.
  settled = app.office.questions.count(question => question.status is :answered | :withdrawn)
  app.end()
  expect report.follow_up_lines(app.office).size == app.office.questions.size - settled
}
