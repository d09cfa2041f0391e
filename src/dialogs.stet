// The boxes that open over the line.
import extra/term_ui as ui
import extra/tui { Style }
import ./app { App }
import ./form { Field, Form, Purpose, usual_minutes }
import ./trial { Trial }

const width: ui.Length = :fixed(70)

pub fn show(edit app: App) {
  match copy app.mode {
    :browsing | :carrying(_) => {}
    :confirming(pending) => confirm_dialog(edit app, app.trial_of(pending))
    :filling(form) => form_dialog(edit app, form.purpose)
    :setting_stop(_) => stop_dialog(edit app)
    :quitting => quit_dialog(edit app)
  }
}

fn form_dialog(edit app: App, purpose: Purpose) {
  title = match purpose {
    :new_student => "A student arrives"
    :new_question(student) => "Another question from {app.office.students[student].name}"
    :correction(_) => "Edit"
  }

  ui.dialog("form", title, width: width, () => {
    var is_finished = false
    if edit app.mode is :filling(draft) { is_finished = form_fields(edit draft) }
    if is_finished {
      app.submit_form()
      if app.mode is :filling(form) and form.mistake is some(mistake) {
        ui.focus(mistake.field.name)
      }
    }

    goes_on = ui.has_focus(Field.name.name) or ui.has_focus(Field.leaves_at.name)
    enter = if goes_on { "Enter goes on" } else { "Enter saves" }
    ui.label("{enter} · Tab next field · Space ticks the box · Esc cancel", style: Style {
      dim: true,
    })
  })
}

// Returns true when the professor has finished the form.
fn form_fields(edit form: Form) -> Bool {
  if form.purpose is not :new_question(_) {
    if input(:name, "Name", edit form.name) { ui.focus(Field.leaves_at.name) }
    hint = "3:30, or +45, or nothing if they can stay"
    if input(:leaves_at, "Leaves at", edit form.leaves_at, hint) { ui.focus(Field.question.name) }
  }

  var is_finished = input(:question, "Question", edit form.question)
  if input(:minutes, "Minutes", edit form.minutes, "{usual_minutes}") { is_finished = true }
  ui.checkbox(Field.private.name, "Private, so never in a huddle", edit form.is_private)
  ui.text(form.mistake?.message else " ", style: Style { color: :red })

  // The inputs keep Enter for themselves, so this is for the checkbox.
  ui.is_pressed(:enter) or is_finished
}

fn input(field: Field, title: Str, edit value: Text, hint: Str = "") -> Bool {
  labeled_input(field.name, title, edit value, hint)
}

// Returns true at Enter.
fn labeled_input(id: Str, title: Str, edit value: Text, hint: Str) -> Bool {
  var is_entered = false
  ui.row(() => {
    ui.label(title, style: Style { bold: ui.has_focus(id) }, width: :fixed(11))
    is_entered = ui.text_input(id, edit value, placeholder: hint)
  })

  is_entered
}

fn stop_dialog(edit app: App) {
  ui.dialog("stop", "When must you stop?", width: width, () => {
    var is_entered = false
    if edit app.mode is :setting_stop(box) {
      is_entered =
        labeled_input("stop_at", "Stop at", edit box.typed, "3:30, or +45, or nothing for no stop")
      ui.text(box.mistake else " ", style: Style { color: :red })
    }

    if is_entered { app.submit_stop() }
    ui.label("Enter saves · An empty box removes the stop · Esc cancel", style: Style { dim: true })
  })
}

// An override has a key of its own, so that it isn't given out of habit.
fn confirm_dialog(edit app: App, trial: Trial) {
  ui.dialog("confirm", "This pushes students back", width: width, gap: 1, () => {
    // These come first, since a long list of overruns runs off the screen.
    already_in = trial.stranded.filter(id => app.office.questions[id].status is :being_helped)
    if not already_in.is_empty() {
      ui.text("Already in, but must leave before the turn ends: {app.names(already_in)}.")
    }

    waiting = trial.stranded.filter(id => not already_in.has(id))
    if not waiting.is_empty() {
      ui.text("No longer reached before they must leave: {app.names(waiting)}.")
    }

    if not trial.shortened.is_empty() {
      ui.text("Would have less of their turn before they must leave: {app.names(trial.shortened)}.")
    }

    if not trial.past_stop.is_empty() {
      ui.text("Would be past the stop: {app.names(trial.past_stop)}.")
    }

    if not trial.overruns.is_empty() {
      counts = trial.overruns.map(
        overrun => "{app.office.students[overrun.student].name} ({overrun.passes})"
      )
      ui.text("Passed more often than the limit of {app.office.pass_limit}: {counts.join(", ")}.")
    }

    // The clock can bring this about while the dialog is open.
    if trial.hurts_nobody() {
      ui.text("By now, it makes no difference to who is reached in time.")
    }

    if trial.overruns.is_empty() {
      if ui.is_pressed(:char('y'), help: "go ahead") { app.go_ahead() }
    } else if ui.is_pressed(:char('o'), help: "override the limit") {
      app.override_limit()
    }

    key_help(escape: "leave the line as it is")
  })
}

fn quit_dialog(edit app: App) {
  ui.dialog("quit", "End office hours?", width: width, gap: 1, () => {
    open = app.office.questions.count(question => question.status.is_open())
    ui.text(
      "Ending puts {open.with_noun("open question", "open questions")} on the follow-up list."
    )
    if ui.is_pressed(:char('e'), help: "end") { app.end() }
    if ui.is_pressed(:char('q'), help: "quit, and carry on later") { ui.quit() }
    key_help(escape: "go back")
  })
}

// Lists the dialog's keys, and then Esc, which view.stet handles.
fn key_help(escape: Str) {
  _ = ui.is_pressed(:escape, help: escape)
  ui.key_help()
}
