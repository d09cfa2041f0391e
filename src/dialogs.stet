// The boxes that open over the line.
import extra/term_ui as ui
import extra/tui { Style }
import ./app { App }
import ./form { Field, usual_minutes }

const width: ui.Length = :fixed(70)

pub fn show(edit app: App) {
  match app.mode {
    :browsing => {}
    :filling(_) => form_dialog(edit app)
    :quitting => quit_dialog(edit app)
  }
}

fn form_dialog(edit app: App) {
  ui.dialog("form", "A student arrives", width: width, () => {
    if form_fields(edit app) {
      app.submit_form()
      if app.mode is :filling(form) and form.mistake is some(mistake) {
        ui.focus(mistake.field.name)
      }
    }

    if ui.is_pressed(:escape) { app.mode = :browsing }
    ui.label("Enter goes on · Tab next field · Esc cancel", style: Style { dim: true })
  })
}

// Returns true when the professor has finished the form.
fn form_fields(edit app: App) -> Bool {
  if edit app.mode is :filling(form) {
    if input(:name, "Name", edit form.name) { ui.focus(Field.leaves_at.name) }
    if input(
      :leaves_at,
      "Leaves at",
      edit form.leaves_at,
      "3:30, or +45, or nothing if they can stay",
    ) {
      ui.focus(Field.question.name)
    }

    var is_finished = input(:question, "Question", edit form.question)
    if input(:minutes, "Minutes", edit form.minutes, "{usual_minutes}") { is_finished = true }
    ui.text(form.mistake?.message else " ", style: Style { color: :red })
    return is_finished
  }

  false
}

// Returns true at Enter.
fn input(field: Field, title: Str, edit value: Text, hint: Str = "") -> Bool {
  var is_entered = false
  ui.row(() => {
    ui.label(title, style: Style { bold: ui.has_focus(field.name) }, width: :fixed(11))
    is_entered = ui.text_input(field.name, edit value, placeholder: hint)
  })

  is_entered
}

fn quit_dialog(edit app: App) {
  ui.dialog("quit", "End office hours?", width: width, gap: 1, () => {
    open = app.office.questions.count(question => question.status.is_open())
    ui.text(
      "Ending puts {open.with_noun("open question", "open questions")} on the follow-up list."
    )
    if ui.is_pressed(:char('e'), help: "end") { app.end() }
    if ui.is_pressed(:escape, help: "go back") { app.mode = :browsing }
    ui.key_help()
  })
}
