// Draws the line as a table.
import extra/term_ui as ui
import extra/tui { Style }
import ./app { App }
import ./clock
import ./forecast
import ./rows { Row }

table Column | title: Str | width: ui.Length | align: ui.Align {
  turn       | "#"        | :fixed(3)        | :right
  student    | "Student"  | :fixed(15)       | :left
  question   | "Question" | :fill            | :left
  minutes    | "Min"      | :fixed(4)        | :right
  wait       | "Wait"     | :fixed(5)        | :right
  leaves     | "Leaves"   | :fixed(8)        | :right
}

data Cell { text: Text = "", style: Style = Style {} }

pub fn show(edit app: App) {
  if app.rows.is_empty() {
    return ui.text("Nobody is waiting. Press a to add a student.")
  }

  columns = Column.all.map(column => ui.TableColumn {
    title: column.title,
    width: column.width,
    align: column.align,
  })

  app.selected = ui.table_list("line", columns, app.rows.size, app.selected, (row, at) => {
    column = Column.all[at]
    Cell { text, style } = cell(app, app.rows[row], column)
    ui.label(text, style: style, align: column.align)
  })
}

fn cell(app: App, row: Row, column: Column) -> Cell {
  style = Style { color: if row.position is none { :green } else { :usual } }
  match column {
    :turn => Cell {
      text: if row.position is some(position) { "{position + 1}" } else { "now" },
      style,
    }
    :student => Cell { text: app.office.asker(row.first()).name, style }
    :question => Cell { text: app.office.questions[row.first()].text, style }
    :minutes => Cell { text: "{forecast.length(app.office, row.questions).ms() / 60_000}", style }
    :wait => Cell { text: wait_text(app, row), style }
    :leaves => leaves_cell(app, row)
  }
}

fn wait_text(app: App, row: Row) -> Text {
  if row.position is none { return "" }
  slot = app.forecast.slots.get(row.first()) else panic("each row is an open question")
  clock.format_span(slot.starts - app.clock.now)
}

fn leaves_cell(app: App, row: Row) -> Cell {
  time = app.clock.format(app.office.asker(row.first()).leaves_at else return Cell {})
  if not app.forecast.is_too_late(app.office, row.first()) { return Cell { text: time } }
  Cell { text: "!{time}", style: Style { color: :red, bold: true } }
}
