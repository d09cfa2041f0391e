// Draws the line as a table.
import extra/term_ui as ui
import extra/tui { Style }
import ./app { App }
import ./rows { Row }

table Column | title: Str | width: ui.Length | align: ui.Align {
  turn       | "#"        | :fixed(3)        | :right
  student    | "Student"  | :fixed(15)       | :left
  question   | "Question" | :fill            | :left
}

data Cell { text: Text = "", style: Style = Style {} }

pub fn show(edit app: App) {
  if app.rows.is_empty() {
    return ui.text("Nobody is waiting. Press a to add a student.")
  }

  columns = Column.all.map(column => ui.TableColumn {
    title: column.title,
    width: column.width,
    align: column.align,
  })

  app.selected = ui.table_list("line", columns, app.rows.size, app.selected, (row, at) => {
    column = Column.all[at]
    Cell { text, style } = cell(app, app.rows[row], column)
    ui.label(text, style: style, align: column.align)
  })
}

fn cell(app: App, row: Row, column: Column) -> Cell {
  style = Style { color: if row.position is none { :green } else { :usual } }
  match column {
    :turn => Cell {
      text: if row.position is some(position) { "{position + 1}" } else { "now" },
      style,
    }
    :student => Cell { text: app.office.asker(row.first()).name, style }
    :question => Cell { text: app.office.questions[row.first()].text, style }
  }
}
