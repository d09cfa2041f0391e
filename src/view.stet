// What the screen shows, and what each key does.
import extra/term_ui as ui
import ./app { App }
import ./dialogs
import ./form { Form }

// This runs again after every key or timer, so it changes the state only inside a handler.
pub fn show(edit app: App) {
  ui.panel("Line", height: :fill, () => line_list(edit app))
  if ui.is_pressed(:char('a'), help: "add a student") { app.mode = :filling(Form {}) }
  if ui.is_pressed(:char('q'), help: "quit") { ui.quit() }
  ui.key_help()
  dialogs.show(edit app)
}

fn line_list(edit app: App) {
  if app.office.questions.is_empty() {
    return ui.text("Nobody is waiting. Press a to add a student.")
  }

  app.selected = ui.list("line", app.office.questions.size, app.selected, id => {
    ui.label("{id + 1} {app.office.asker(id).name}: {app.office.questions[id].text}")
  })
}
