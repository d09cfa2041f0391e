// Fitting the help and the selection's full text in the window.
import extra/term_ui as ui
import extra/tui
import ../samples { three_students }
import ./desk { Desk, down, end, escape, up }

type Seat = alone | private | huddled | carried

// Selects this student's row, at the back of a line that's either short, or so long that it scrolls
// and has three merges below it.
fn Desk.selecting(name: Str, question: Str, seat: Seat, is_crowded: Bool) -> Desk {
  ahead = List.filled_by(if is_crowded { 18 } else { 1 }, n => "S{n}: t{n / 2}")
  entries = ahead + ["{name}: {question}"]
  var desk = Desk.new(entries.map(entry => entry[..]))
  _ = desk.press(end)
  _ = desk.press(match seat {
    :alone => ""
    :private => "p"
    :huddled => " {up} "
    :carried => " "
  })

  desk
}

// The selected row is in view, and its name and question are on the screen in full, just once.
fn Desk.check_selection(edit self, name: Str, question: Str, seat: Seat) {
  frame = @frame()
  expect ui.highlighted_text(frame).contains(name.first_bytes(3))

  whole = if seat is :private { "[private]{question}" } else { question }
  unwrapped = frame.text().replace(" ", "").replace("│", "").replace("\n", "")
  expect unwrapped.count("{name}:{whole}".replace(" ", ""))
    == Int(ui.highlighted_text(frame).contains("…"))
}

test "every key is in two rows of help at 80 by 24" {
  var desk = Desk.new(three_students)
  expect desk.press("").ends_with(
    "╯\n\nenter call next a add student c add question e edit t stop u undo q quit\n"
      + "space huddle x split [ ] move r rescue p private w withdraw f follow up l left"
  )
}

test "two long names that begin alike can be told apart, each with its whole question" {
  first = "why does my recursive insert lose the left subtree"
  second = "why does my recursive insert loop for ever on duplicates"
  var desk = Desk.new(["Alexander Johnson: {first}", "Alexander Johnston: {second}"])
  screen = desk.press("{down}p{up}{each("", " ")}")
  expect screen.contains("Alexander Johnson: {first}") and not screen.contains("Johnston")

  next = desk.press(down).replace(" │\n│ ", " ")
  expect next.contains("Alexander Johnston: [private] {second}") and not next.contains("subtree")
}

test "the selection is shown in full just when its row cuts it, even by a column" {
  (seat, is_crowded, letter) = (each(Seat.all), each(false, true), each("x", "語"))
  for width in 0..36 {
    filler = letter.repeat(width / tui.display_width(letter)) + "y".repeat(width % 2)
    for (name, question) in [("Ann{filler}", "why"), ("Ann", "why{filler}")] {
      var desk = Desk.selecting(name, question, seat, is_crowded)
      desk.check_selection(name, question, seat)
    }
  }
}

test "140 columns are shown in full under a warning, however badly the words wrap" {
  (seat, name_width) = (each(Seat.all), each(3, 38, 77, 130))
  name = "N".repeat(name_width)
  for word_width in [1, 12, 25, 38, 39, 40, 60, 76, 77, 78, 140] {
    question = "{"w".repeat(word_width)} ".repeat(70).first_bytes(139 - name_width) + "?"
    var desk = Desk.selecting(name, question, seat, true)
    desk.session.resize((80, 23))  // The warning of a failed save takes a row.
    desk.check_selection(name, question, seat)

    // So does the stop.
    _ = desk.press(escape)
    _ = desk.press("t+900\r")
    desk.check_selection(name, question, seat)
  }
}

test "a question of any length leaves its row in view, wherever a short one's would be" {
  var short = Desk.selecting("Ann", "why", :alone, true)
  var long = Desk.selecting("Ann", "why ".repeat(each(12, 35, 2000)), :alone, true)
  for rows in reverse 1..=24 {
    short.session.resize((80, rows))
    long.session.resize((80, rows))
    expect ui.highlighted_text(long.frame()).contains("Ann")
      == ui.highlighted_text(short.frame()).contains("Ann")
  }
}

test "the selected row stays in view as the full text comes, goes and changes height" {
  names = List.filled_by(24, n => "S{n.zero_pad(2)}")
  questions = List.filled_by(24, n => "t{n / 2}{" and so on".repeat([0, 12, 0, 50, 4][n % 5])}")
  entries = List.filled_by(24, n => "{names[n]}: {questions[n]}")
  var desk = Desk.new(entries.map(entry => entry[..]))
  _ = desk.press(each("", " "))
  for key in List.filled(23, down) + List.filled(23, up) + ["\x1b[6~", end, "\x1b[5~"] {
    _ = desk.press(key)
    desk.check_selection(names[desk.app.selected], questions[desk.app.selected], :alone)
  }
}

type Choices = List<u8> where it.size <= 100

test "any keys and clicks can be used, on a screen of any size" (
  columns: u8,
  rows: u8,
  choices: Choices,
) {
  var desk = Desk.new(["Ann: heaps", "Bo: tries", "Cy Alexander Johnston: heaps", "Ann: tries"], 1)
  desk.session.resize((Int(columns), Int(rows) / 4))
  _ = desk.press("")
  for choice in choices {
    events = desk.session.active_events() + [:key(:escape, :plain)]
    desk.session.send_event(events[choice % events.size])
    _ = desk.press("")
    expect desk.app.selected < max(desk.app.rows.size, 1)
  }
}
