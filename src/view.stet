// What the screen shows, and what each key does.
import extra/term_ui as ui
import extra/tui { Run, Style }
import ./app { App, StopBox }
import ./board
import ./clock
import ./dialogs
import ./form { Form }
import ./office { Turn }
import ./proposal_panel
import ./report

// This runs again after every key or timer, so it changes the state only inside a handler.
pub fn show(edit app: App, now: Moment) {
  // Each run of the view sees one key. The limit is overridden only if that's `o`, and just once.
  claim before App.override_limit(_) { ui.is_pressed(:char('o')) returned true }
  claim App.override_limit.calls.size <= 1
  claim before App.go_ahead(_) { ui.is_pressed(:char('y')) returned true }
  claim before App.undo(_) { ui.is_pressed(:char('u')) returned true }

  // Only these keys keep a question off the follow-up list, or unmark it outside a form.
  claim before App.advance(_) { ui.is_pressed(:enter) returned true }
  claim before App.set_aside(_, outcome) {
    outcome is :follow_up or ui.is_pressed(:char('w')) returned true
  }

  claim before App.toggle_private(_) { ui.is_pressed(:char('p')) returned true }

  // What's put in a turn is what was picked up.
  claim before App.nest(state, carried) { state.mode == :carrying(carried) }

  // Only the timer moves the clock, so a key acts on the estimates and proposals that were drawn.
  claim before App.set_time(_, _) { ui.every("clock", _) returned true }

  if ui.every("clock", 1s) { app.set_time(now) }

  ui.intercept_keys(event => hold_escape(edit app, event) or is_stray_alt(app, event))
  release_escape(edit app)

  // A notice lasts until the next key.
  ui.intercept_keys(_ => {
    app.notice = none
    false
  })

  if app.office.is_over { return follow_up_screen(edit app) }
  summary_line(app)
  stop_line(app)
  ui.panel("Line · {report.tally(app.office)}", height: :fill, () => board.show(edit app))
  proposal_panel.show(app)
  proposal_keys(edit app)
  notice_line(app)
  if copy app.mode is :carrying(carried) {
    carrying_keys(edit app, carried)
  } else {
    browsing_keys(edit app)
  }

  dialogs.show(edit app)
}

// The library reports Alt+Esc as two presses of Esc. So an Esc is held for an instant, and is
// dropped along with any key that comes in that time. Returns true if it takes the event.
fn hold_escape(edit app: App, event: tui.Event) -> Bool {
  was_held = app.is_escape_held
  app.is_escape_held = not was_held and event is :key(:escape, :plain)
  was_held or app.is_escape_held
}

// Esc alone closes whatever is open.
fn release_escape(edit app: App) {
  if app.is_escape_held and ui.every("escape", 1ms) {
    (app.is_escape_held, app.mode, app.notice) = (false, :browsing, none)
  }
}

// A key with Alt is never a command. It only reaches a field, to work on a word.
fn is_stray_alt(app: App, event: tui.Event) -> Bool {
  is_typing = app.mode is :filling(_) | :setting_stop(_)
  match event {
    :key(:char('b' | 'f' | 'd') | :backspace | :left | :right, :alt) => not is_typing
    :key(_, mods) => mods.has_alt
    else => false
  }
}

fn summary_line(app: App) {
  ui.row(gap: 3, padding: (1, 0), () => {
    ui.label(app.clock.format(app.clock.now), style: Style { bold: true })
    if not app.rows.is_empty() {
      clears = app.forecast.clears
      ui.label("clears at {app.clock.format(clears)} ({clock.format_span(clears - app.clock.now)})")
    }

    ui.label("pass limit {app.office.pass_limit}")
    short = app.forecast.students_short_of_time(app.office).size
    if short > 0 {
      ui.label("{short} short of time (!)", style: Style { color: :red })
    }
  })
}

// At 80 columns, the summary has no room for this.
fn stop_line(app: App) {
  stops_at = app.office.stops_at else return
  ui.row(gap: 3, padding: (1, 0), () => {
    ui.label("stop at {app.clock.format(stops_at)}")
    past = app.forecast.students_past_stop(app.office).size
    if past > 0 {
      ui.label("{past} past the stop (*)", style: Style { color: :red })
    }
  })
}

fn notice_line(app: App) {
  match app.notice {
    some(:done(message)) => ui.label(message)
    some(:refused(reason)) => ui.label(reason, style: Style { color: :red, bold: true })
    none if app.mode is :carrying(carried) =>
      ui.label("Picked up {app.names(carried)}. Select another turn.")
    none => ui.label("")
  }
}

fn proposal_keys(edit app: App) {
  if app.mode is not :browsing { return }
  for rank in 0..app.proposals.size {
    if ui.is_pressed(:char(proposal_panel.key_for(rank))) { return app.accept(rank) }
  }
}

fn browsing_keys(edit app: App) {
  if ui.is_pressed(:enter) { app.advance() }
  if ui.is_pressed(:char('a')) { app.mode = :filling(Form { purpose: :new_student }) }
  if ui.is_pressed(:char('c')) { app.add_question() }
  if ui.is_pressed(:char('e')) { app.correct() }
  if ui.is_pressed(:char('t')) { app.mode = :setting_stop(StopBox {}) }
  if ui.is_pressed(:char('u')) { app.undo() }
  if ui.is_pressed(:char('q')) { app.mode = :quitting }
  help_row(
    [
      ("enter", if app.office.is_helping() { "answered" } else { "call next" }),
      ("a", "add student"),
      ("c", "add question"),
      ("e", "edit"),
      ("t", "stop"),
      ("u", "undo"),
      ("q", "quit"),
    ],
    gap: 1,
  )

  if ui.is_pressed(:char(' ')) { app.pick_up() }
  if ui.is_pressed(:char('x')) { app.separate() }
  if ui.is_pressed(:char('[')) { app.shift(:earlier) }
  if ui.is_pressed(:char(']')) { app.shift(:later) }
  if ui.is_pressed(:char('r')) { app.rescue() }
  if ui.is_pressed(:char('p')) { app.toggle_private() }
  if ui.is_pressed(:char('w')) { app.set_aside(:withdrawn) }
  if ui.is_pressed(:char('f')) { app.set_aside(:follow_up) }
  if ui.is_pressed(:char('l')) { app.student_left() }
  help_row(
    [
      ("space", "huddle"),
      ("x", "split"),
      ("[ ]", "move"),
      ("r", "rescue"),
      ("p", "private"),
      ("w", "withdraw"),
      ("f", "follow up"),
      ("l", "left"),
    ],
    gap: 1,
  )
}

// There are too many keys for `ui.key_help`, which would wrap between a key and its meaning. The
// fullest row only fits in 80 columns with a gap of 1.
fn help_row(keys: [(Str, Str)], gap: Size = 2) {
  runs = keys.flat_map(((key, meaning)) => [
    Run { text: " {key} ", style: Style { bold: true } },
    Run { text: "{meaning}{" ".repeat(gap - 1)}", style: Style { dim: true } },
  ])
  ui.styled_text(runs)
}

fn carrying_keys(edit app: App, carried: Turn) {
  if ui.is_pressed(:char(' ')) { app.nest(carried) }
  if ui.is_pressed(:char('b')) { app.put_before(carried) }
  help_row([("↑ ↓", "select a turn"), ("esc", "put down")])
  help_row([("space", "huddle with that turn"), ("b", "put before that turn")])
}

fn follow_up_screen(edit app: App) {
  lines = report.follow_up_lines(app.office)
  ui.label(" Office hours are over: {report.tally(app.office)}.", style: Style { bold: true })
  ui.panel("Follow up", height: :fill, padding: (1, 0), () => {
    if lines.is_empty() { return ui.text("There's nothing to follow up.") }
    ui.scroll_list("follow-ups", lines.size, at => ui.text(lines[at]))
  })

  if ui.is_pressed(:char('u')) { app.undo() }
  if ui.is_pressed(:char('q')) { ui.quit() }
  notice_line(app)
  help_row([("q", "quit and print this list"), ("u", "undo")])
}

pub fn unsaved_warning(problem: Str) {
  ui.label(" Not saved: {problem}", style: Style { color: :red, bold: true })
}
