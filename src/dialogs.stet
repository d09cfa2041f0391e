// The boxes that open over the line.
import extra/term_ui as ui
import extra/tui { Style }
import ./app { App, Pending }
import ./form { Field, usual_minutes }

const width: ui.Length = :fixed(70)

pub fn show(edit app: App) {
  match app.mode {
    :browsing | :carrying(_) => {}
    :confirming(_) => confirm_dialog(edit app)
    :filling(_) => form_dialog(edit app)
    :quitting => quit_dialog(edit app)
  }
}

fn form_dialog(edit app: App) {
  ui.dialog("form", "A student arrives", width: width, () => {
    if form_fields(edit app) {
      app.submit_form()
      if app.mode is :filling(form) and form.mistake is some(mistake) {
        ui.focus(mistake.field.name)
      }
    }

    if ui.is_pressed(:escape) { app.mode = :browsing }
    ui.label("Enter goes on · Tab next field · Esc cancel", style: Style { dim: true })
  })
}

// Returns true when the professor has finished the form.
fn form_fields(edit app: App) -> Bool {
  if edit app.mode is :filling(form) {
    if input(:name, "Name", edit form.name) { ui.focus(Field.leaves_at.name) }
    if input(
      :leaves_at,
      "Leaves at",
      edit form.leaves_at,
      "3:30, or +45, or nothing if they can stay",
    ) {
      ui.focus(Field.question.name)
    }

    var is_finished = input(:question, "Question", edit form.question)
    if input(:minutes, "Minutes", edit form.minutes, "{usual_minutes}") { is_finished = true }
    ui.text(form.mistake?.message else " ", style: Style { color: :red })
    return is_finished
  }

  false
}

// Returns true at Enter.
fn input(field: Field, title: Str, edit value: Text, hint: Str = "") -> Bool {
  var is_entered = false
  ui.row(() => {
    ui.label(title, style: Style { bold: ui.has_focus(field.name) }, width: :fixed(11))
    is_entered = ui.text_input(field.name, edit value, placeholder: hint)
  })

  is_entered
}

// An override has a key of its own, so that it isn't given out of habit.
fn confirm_dialog(edit app: App) {
  :confirming(Pending { trial, .. }) = copy app.mode else return
  ui.dialog("confirm", "This pushes students back", width: width, gap: 1, () => {
    if not trial.overruns.is_empty() {
      counts = trial.overruns.map(
        overrun => "{app.office.students[overrun.student].name} ({overrun.passes})"
      )
      ui.text("Passed more often than the limit of {app.office.pass_limit}: {counts.join(", ")}.")
    }

    if not trial.stranded.is_empty() {
      ui.text("No longer reached before they must leave: {app.names(trial.stranded)}.")
    }

    (key, help) = if trial.overruns.is_empty() {
      ('y', "go ahead")
    } else {
      ('o', "override the limit")
    }

    if ui.is_pressed(:char(key), help: help) { app.confirm() }
    if ui.is_pressed(:escape, help: "leave the line as it is") { app.mode = :browsing }
    ui.key_help()
  })
}

fn quit_dialog(edit app: App) {
  ui.dialog("quit", "End office hours?", width: width, gap: 1, () => {
    open = app.office.questions.count(question => question.status.is_open())
    ui.text(
      "Ending puts {open.with_noun("open question", "open questions")} on the follow-up list."
    )
    if ui.is_pressed(:char('e'), help: "end") { app.end() }
    if ui.is_pressed(:escape, help: "go back") { app.mode = :browsing }
    ui.key_help()
  })
}
