// Draws the line as a table.
import extra/term_ui as ui
import extra/tui { Run, Style }
import ./app { App }
import ./clock
import ./forecast
import ./rows { Row }

table Column | title: Str | width: ui.Length | align: ui.Align {
  turn       | "#"        | :fixed(3)        | :right
  student    | "Student"  | :fixed(15)       | :left
  question   | "Question" | :fill            | :left
  minutes    | "Min"      | :fixed(4)        | :right
  wait       | "Wait"     | :fixed(5)        | :right
  leaves     | "Leaves"   | :fixed(8)        | :right
  passed     | "Passed"   | :fixed(6)        | :right
}

data Cell { text: Text = "", style: Style = Style {} }

// The titles and the selected row always stay in view.
const least_table_rows = 2

pub fn show(edit app: App) {
  if app.rows.is_empty() {
    return ui.text("Nobody is waiting. Press a to add a student.")
  }

  ui.with_size((_, height) => {
    is_cut = show_table(edit app)
    spare = height - least_table_rows
    if is_cut and spare > 0 and app.selected_row() is some(row) and row.kind is not :heading {
      ui.column(height: :at_most(spare), padding: (1, 0), () => show_in_full(app, row))
    }
  })
}

// Returns true if the selected row cuts its name or its question.
fn show_table(edit app: App) -> Bool {
  var is_cut = false
  columns = Column.all.map(column => ui.TableColumn {
    title: column.title,
    width: if column is :wait and has_long_marks(app) { :fixed(6) } else { column.width },
    align: column.align,
  })

  app.selected = ui.table_list("line", columns, app.rows.size, app.selected, (row, at) => {
    column = Column.all[at]
    Cell { text, style } = cell(app, app.rows[row], column)
    if row == app.selected and column is :student | :question {
      // Only the layout knows how wide a cell is.
      ui.with_size(height: :fixed(1), (width, _) => {
        if tui.display_width(text) > width { is_cut = true }
        ui.label(text, style: style, align: column.align)
      })
    } else {
      ui.label(text, style: style, align: column.align)
    }
  })

  is_cut
}

// Whether a wait such as "*10h05" may need one more column than usual.
fn has_long_marks(app: App) -> Bool {
  app.office.stops_at is not none and app.forecast.clears > app.clock.now + 10h
}

fn show_in_full(app: App, row: Row) {
  Cell { text, style } = question_cell(app, row, Style {})
  ui.separator()
  ui.styled_text([
    Run { text: "{app.office.asker(row.first()).name}: ", style: Style { bold: true } },
    Run { text, style },
  ])
}

fn cell(app: App, row: Row, column: Column) -> Cell {
  style = row_style(app, row)
  match column {
    // A huddle's heading has what its questions share, and their own rows have the rest.
    :turn if row.kind is :member => Cell {}
    :leaves | :passed if row.kind is :heading => Cell {}
    :turn => Cell {
      text: if row.position is some(position) { "{position + 1}" } else { "now" },
      style,
    }
    :student => Cell { text: student_text(app, row), style }
    :question => question_cell(app, row, style)
    :minutes => Cell {
      text: "{forecast.length(app.office, row.questions).ms() / 60_000}",
      style: Style { ..style, dim: row.kind is :member },
    }
    :wait => wait_cell(app, row, style)
    :leaves => leaves_cell(app, row)
    :passed => passed_cell(app, row)
  }
}

fn row_style(app: App, row: Row) -> Style {
  is_carried = app.mode is :carrying(carried) and row.questions.all(id => carried.has(id))
  Style {
    color: if is_carried {
      :yellow
    } else if row.position is none {
      :green
    } else if row.kind is :heading {
      :cyan
    } else {
      :usual
    },
    bold: row.kind is :heading,
    underline: is_carried,
  }
}

fn student_text(app: App, row: Row) -> Text {
  match row.kind {
    :alone => app.office.asker(row.first()).name
    :heading => "Huddle of {row.questions.size}"
    :member => "· {app.office.asker(row.first()).name}"
  }
}

fn question_cell(app: App, row: Row, style: Style) -> Cell {
  if row.kind is :heading { return Cell {} }
  question = app.office.questions[row.first()]
  color: tui.Color = if question.is_private { :magenta } else { style.color }
  Cell { text: question.marked_text(), style: Style { ..style, color } }
}

// Every row that's past the stop is marked, even one whose wait is shown by its heading.
fn wait_cell(app: App, row: Row, style: Style) -> Cell {
  text = wait_text(app, row)
  if not app.forecast.is_past_stop(app.office, row.first()) { return Cell { text, style } }
  Cell { text: "*{text}", style: Style { ..style, color: :red, bold: true } }
}

fn wait_text(app: App, row: Row) -> Text {
  if row.position is none or row.kind is :member { return "" }
  slot = app.forecast.slots.get(row.first()) else panic("each row is an open question")
  clock.format_span(slot.starts - app.clock.now)
}

fn leaves_cell(app: App, row: Row) -> Cell {
  time = app.clock.format(app.office.asker(row.first()).leaves_at else return Cell {})
  if not app.forecast.is_too_late(app.office, row.first()) { return Cell { text: time } }
  Cell { text: "!{time}", style: Style { color: :red, bold: true } }
}

fn passed_cell(app: App, row: Row) -> Cell {
  passes = app.office.passes(app.office.questions[row.first()].student)
  limit = app.office.pass_limit
  text = "{passes}/{limit}"
  if passes > limit {
    return Cell { text: "!{text}", style: Style { color: :red, bold: true } }
  }

  if passes == 0 { return Cell { text, style: Style { dim: true } } }
  Cell { text, style: Style { color: if passes == limit { :yellow } else { :usual } } }
}
