// These tests run the real main on a simulated machine, so waiting takes no time. Those that need
// no disk or terminal are in src/features.
import tasks
import extra/tui
import server/scenarios {
  HostProcess, becomes_true, main_host, read_file, run_command, start_command, write_file,
}

const ann_and_bo = "aAnn\r\rheaps\raBo\r+30\rtries\r"

fn frame(program: HostProcess) -> tui.Frame {
  var pane = tui.Pane.new(80, 24, 0)
  _ = pane.push(program.terminal_output().bytes)
  pane.frame(0)
}

fn screen(program: HostProcess) -> Text { frame(program).text() }

// The line and the merges, without the clock above them or the notice below.
fn boxes(program: HostProcess) -> Text {
  screen(program).lines().filter(line => line.starts_with("│") or line.starts_with("╭")).join("\n")
}

fn shows(program: HostProcess, text: Str) -> Bool {
  becomes_true(5s, () => screen(program).contains(text))
}

fn press(program: HostProcess, keys: Str, expected: Str) {
  program.type_text(keys)
  expect shows(program, expected)
}

fn open(arguments: Str = "thursday") -> HostProcess {
  program = start_command(arguments, has_terminal: true)
  expect shows(program, "quit")
  program
}

fn listed() -> Text { run_command("thursday --list").stdout }

// **Starting, running and quitting**

const readme: [u8] = embed "../README.md"

// README.md indents each screen, and leaves out its empty rows and its two rows of help.
fn is_in_readme(program: HostProcess) -> Bool {
  rows = screen(program).lines().first_items(22).filter(row => not row.replace("│", "").is_blank())
  readme.contains("\n\n{rows.map(row => "    {row}\n").join("")}\n")
}

test "README.md's example runs as shown" with scenarios {
  scenarios.run(main, autostart: false, () => {
    _ = tasks.sleep(5h)  // The simulated day begins at 9:00am.
    program = open("thursday --limit 2")
    program.type_text("aAnn\r\rrecursion base case\raBo\r\rsegfault in insert\rcmy grade\rp")
    press(program, "aCy\r+15\rbase case\r", "from Cy")
    expect is_in_readme(program)
    press(program, "2", "Huddled Ann, Cy.")
    expect is_in_readme(program)
    program.type_text("\r\r\r\rqeq")
    expect program.wait_for_exit(5s) == 0
    expect screen(program).contains("1 to follow up.") and is_in_readme(program)
  })
}

test "it says so if there's no terminal, or nothing to list" with scenarios {
  scenarios.run(main, autostart: false, () => {
    unattended = run_command("thursday")
    expect unattended.exit_code == 1 and unattended.stderr.contains("can't use the terminal")
    empty = run_command("thursday --list")
    expect empty.exit_code == 1 and empty.stderr.contains("no saved line")
  })
}

test "of two windows that open one line at once, only one gets it" with scenarios {
  scenarios.run(main, autostart: false, () => {
    windows = List.filled_by(2, _ => start_command("thursday", has_terminal: true))
    expect windows.count(window => shows(window, "already open in another window")) == 1
    expect windows.count(window => shows(window, "Nobody is waiting")) == 1
  })
}

test "the agreed limit can't be changed by starting again" with scenarios {
  scenarios.run(main, autostart: false, () => {
    program = open()
    program.type_text("{ann_and_bo}qq")
    expect program.wait_for_exit(5s) == 0
    refused = run_command("thursday --limit 9")
    expect refused.exit_code == 1 and refused.stderr.contains("began with a limit of 3")
  })
}

test "the clock goes on with no key pressed" with scenarios {
  scenarios.run(main, autostart: false, () => {
    program = open()
    press(program, "aAnn\r+6\rheaps\r", "from Ann")
    expect not screen(program).contains("short of time")
    expect becomes_true(3m, () => screen(program).contains("1 short of time"))
  })
}

test "the terminal is put back after a quit or SIGTERM" with scenarios {
  scenarios.run(main, autostart: false, () => {
    program = open()
    is_signaled = each(false, true)
    if is_signaled { program.signal(:term) } else { program.type_text("qq") }
    expect program.wait_for_exit(10s) == if is_signaled { 143 } else { 0 }
    expect not screen(program).contains("Nobody is waiting")
  })
}

// **What's printed**

test "the follow-up list is printed at the end, and can be listed later" with scenarios {
  scenarios.run(main, autostart: false, () => {
    program = open()
    program.type_text("{ann_and_bo}p\r\rqeq")
    expect program.wait_for_exit(5s) == 0
    expect screen(program).contains("- Bo: [private] tries")
    expect listed()
      == "Office hours: 1 answered, 0 withdrawn, 1 to follow up.\n- Bo: [private] tries\n"
  })
}

test "open questions are listed as they were entered, and follow-ups by student" with scenarios {
  scenarios.run(main, autostart: false, () => {
    first = open()
    first.type_text("aAnn\r\rheaps\raBo\r\rgit\r\x1b[Actries\rqq")
    expect first.wait_for_exit(5s) == 0
    expect screen(first).contains("Office hours aren't over. Run the same command to carry on.")
    expect listed().ends_with("\nStill open:\n- Ann: heaps\n- Bo: git\n- Ann: tries\n")

    second = open()
    second.type_text("qeq")
    expect second.wait_for_exit(5s) == 0
    expect screen(second).trim()
      == "Office hours: 0 answered, 0 withdrawn, 3 to follow up.\n"
        + "- Ann: heaps\n- Ann: tries\n- Bo: git"
  })
}

test "a question that's withdrawn by a slip is printed at the end" with scenarios {
  scenarios.run(main, autostart: false, () => {
    program = open()
    program.type_text("aAnn\r\rheaps\raBo\r\rgit\rEdward\r\rgit rebase\rqeq")
    expect program.wait_for_exit(5s) == 0
    expect screen(program).contains("Withdrawn:\n- Bo: git")
    expect listed()
      == "Office hours: 0 answered, 1 withdrawn, 2 to follow up.\n- Ann: heaps\n- rd: git rebase\n"
        + "Withdrawn:\n- Bo: git\n"
  })
}

test "withdrawn questions are listed last, in the order that they were entered" with scenarios {
  scenarios.run(main, autostart: false, () => {
    program = open()
    press(program, "aAnn\r\rheaps\raBo\r\rmy grade\rpaCy\r\rgit\rww", "Withdrawn by Bo.")
    expect listed()
      == "Office hours: 0 answered, 2 withdrawn, 0 to follow up.\nStill open:\n- Ann: heaps\n"
        + "Withdrawn:\n- Bo: [private] my grade\n- Cy: git\n"
    press(program, "uu", "Undone: Withdrawn by Cy.")
    expect listed()
      == "Office hours: 0 answered, 0 withdrawn, 0 to follow up.\nStill open:\n- Ann: heaps\n"
        + "- Bo: [private] my grade\n- Cy: git\n"
  })
}

// **Carrying on from a saved line**

test "however it's stopped, the line carries on with its passes and its limit" with scenarios {
  scenarios.run(main, autostart: false, () => {
    first = open("thursday --limit 1")
    press(first, "{ann_and_bo}[\r", "Calling Bo.")
    match each("quit", "Ctrl-C", "term", "kill") {
      "quit" => {
        first.type_text("qq")
        expect first.wait_for_exit(5s) == 0
      }
      "Ctrl-C" => {
        first.type_text("\x03")
        expect first.wait_for_exit(5s) == 130
      }
      "term" => first.signal(:term)
      else => first.signal(:kill)
    }

    expect first.wait_for_exit(10s) is not none
    expect listed().ends_with("Still open:\n- Ann: heaps\n- Bo: tries\n")
    second = open()
    expect shows(second, "now Bo") and shows(second, "1/1")
    press(second, "aCy\r\rsets\r[", "limit of 1: Ann (2)")
  })
}

test "each kind of change outlasts a kill" with scenarios {
  scenarios.run(main, autostart: false, () => {
    first = open("thursday --limit 0")
    press(first, "{ann_and_bo}aCy\r\rtries\r", "from Cy")
    (keys, notice) = each(
      ("cgit\t9\t \r", "[private] git"),
      ("ed\r4pm\r again\t7\r", "Corrected"),
      ("1", "Huddled"),
      ("1x", "out of the huddle"),
      ("[o", "overridden"),
      ("[o[o\r", "Calling Cy"),
      ("\r\x1b[F \x1b[A\x1b[A o", "Cy joined"),
      ("\r\r", "Answered"),
      ("p", "now private"),
      ("w", "Withdrawn"),
      ("f", "To follow up with"),
      ("l", "Cy left"),
      ("wwu", "Undone"),
      ("qe", "Ended"),
    )

    press(first, keys, notice)
    shown = boxes(first)
    first.signal(:kill)
    expect first.wait_for_exit(10s) is not none
    expect shown.contains("Bo") and boxes(open()) == shown
  })
}

test "the stop is the same time after a restart" with scenarios {
  scenarios.run(main, autostart: false, () => {
    first = open()
    press(first, "{ann_and_bo}aCy\r\rgit\rt+10\r", "stop at")
    shown = screen(first).lines()[1].trim()
    first.type_text("qq")
    expect first.wait_for_exit(5s) == 0
    _ = tasks.sleep(2m)
    reopened = screen(open())
    expect shown.ends_with("1 past the stop (*)") and reopened.contains(shown)
    expect reopened.lines().any(line => line.contains("Cy") and line.contains("*10m"))
  })
}

test "those who joined are still in after a restart, and can be followed up" with scenarios {
  scenarios.run(main, autostart: false, () => {
    first = open()
    press(first, "aAnn\r\rheaps\raBo\r\rheaps\r\r\x1b[B \x1b[A ", "Bo joined")
    first.type_text("qq")
    expect first.wait_for_exit(5s) == 0
    second = open()
    expect shows(second, "now Huddle of 2")
    press(second, "\x1b[Ff\r", "Answered Ann.")
    expect listed() == "Office hours: 1 answered, 0 withdrawn, 1 to follow up.\n- Bo: heaps\n"
  })
}

test "a folder from before there was a stop opens with none" with scenarios {
  scenarios.run(main, autostart: false, () => {
    write_file(
      "thursday/office.json",
      `{"pass_limit":3,"students":[{"name":"Ann","times_passed":0}],"questions":[{"student":0,`
        + `"text":"heaps","minutes":5,"is_private":false,"status":{"waiting":0}}],"is_over":false}`,
    )

    program = open()
    expect shows(program, "Ann") and not screen(program).contains("stop at")
    press(program, "t+10\r", "stop at")
  })
}

test "a file that's damaged, or that breaks a rule, is refused and left alone" with scenarios {
  scenarios.run(main, autostart: false, () => {
    program = open()
    program.type_text("{ann_and_bo}pqq")
    expect program.wait_for_exit(5s) == 0
    saved = read_file("thursday/office.json") else panic("it wasn't saved")
    damaged = each(
      "shopping list",
      saved.replace(`"waiting":1`, `"waiting":0`),
      saved.replace(`"student":1`, `"student":2`),
      saved.replace(`"is_over":false`, `"is_over":true`),
    )

    write_file("thursday/office.json", damaged)
    refused = run_command("thursday")
    expect refused.exit_code == 1 and refused.stderr.contains("can't read the saved line")
    expect read_file("thursday/office.json") == damaged
  })
}

// **When saving fails**

test "with a full disk the line goes on, and is saved once there's room" with scenarios {
  scenarios.run(main, autostart: false, () => {
    program = open()
    main_host().edit_disk(disk => disk.free_bytes = 0)
    press(program, ann_and_bo, "Not saved")
    main_host().edit_disk(disk => disk.free_bytes = 1 << 20)
    expect becomes_true(5s, () => not screen(program).contains("Not saved"))
    expect listed().contains("- Bo: tries")
  })
}

test "a short window with merges to show still warns that the line isn't saved" with scenarios {
  scenarios.run(main, autostart: false, () => {
    program = open()
    program.resize(80, 10)
    press(program, "{ann_and_bo}aCy\r\rheaps\raDi\r\rtries\r", "from Di")
    main_host().edit_disk(disk => disk.free_bytes = 0)
    press(program, "aEd\r\rgit\r", "Not saved")
  })
}

test "the warning of a failed save is on every screen, in a window of any height" with scenarios {
  scenarios.run(main, autostart: false, () => {
    program = open()
    main_host().edit_disk(disk => disk.free_bytes = 0)
    press(program, "{ann_and_bo}aCy\r\rheaps\r{each("", " ", "qe")}", "Not saved")
    columns = each(30, 80)
    for rows in reverse 1..=24 {
      program.resize(columns, rows)
      _ = tasks.sleep(1s)
      expect screen(program).contains("Not saved")
    }
  })
}

test "a line that can't be saved at the end is printed" with scenarios {
  scenarios.run(main, autostart: false, () => {
    program = open()
    main_host().edit_disk(disk => disk.free_bytes = 0)
    program.type_text("{ann_and_bo}wqq")
    expect program.wait_for_exit(5s) == 1
    expect screen(program).contains("- Ann: heaps") and screen(program).contains("can't save")
    expect screen(program).contains("Withdrawn:\n- Bo: tries")
  })
}

test "whatever fails, a question that was shown as saved is still there" with scenarios {
  scenarios.run(main, autostart: false, () => {
    program = open()
    press(program, "aAnn\r\rheaps\r", "from Ann")
    was_saved = simulate(() => {
      program.type_text("aBo\r\rtries\r")
      becomes_true(5s, () => screen(program).contains("from Bo"))
        and not screen(program).contains("Not saved")
    })

    expect listed().contains("- Ann: heaps")
    if was_saved { expect listed().contains("- Bo: tries") }
  })
}

// **Keys with Alt**

// A terminal sends Alt and a key as Esc and that key, together.
fn press_with_alt(program: HostProcess, key: Str) {
  program.type_text("\x1b{key}")
  _ = tasks.sleep(100ms)
}

// The text below the clock, the selected row and the cursor.
fn appearance(program: HostProcess) -> (Text, Text, (Int, Int)?) {
  drawn = frame(program)
  (drawn.text().lines()[1..].join("\n"), ui.highlighted_text(drawn), drawn.cursor)
}

const both_waiting =
  "Office hours: 0 answered, 0 withdrawn, 0 to follow up.\nStill open:\n- Ann: heaps\n- Bo: git\n"

table Scene | keys: Str        | sign: Str               | is_typing: Bool {
  line      | "\r"             | "Calling Ann"           | false
  carrying  | " "              | "Picked up"             | false
  form      | "aDi\r\rteh one" | "teh one"               | true
  checkbox  | "cteh one\t\t"   | "teh one"               | false
  stop_box  | "t3 pm"          | "3 pm"                  | true
  going_on  | "["              | "go ahead"              | false
  override  | "["              | "override the limit"    | false
  quitting  | "q"              | "End office hours?"     | false
  ended     | "qe"             | "Office hours are over" | false
}

test "Alt and a key leaves a form open, and Esc alone closes it" with scenarios {
  scenarios.run(main, autostart: false, () => {
    program = open()
    press(program, "aAnn\r\rheaps\raBo\r\rgit\raCy\r\rteh", "teh")
    for key in ["f", "b", "\x7f", "\r"] {
      press_with_alt(program, key)
      expect screen(program).contains("Name       Cy")
    }

    program.type_text("\x1b")
    expect becomes_true(100ms, () => not screen(program).contains("Cy"))
    expect listed() == both_waiting
  })
}

test "with no form open, Alt and a key isn't a command" with scenarios {
  scenarios.run(main, autostart: false, () => {
    program = open()
    press(program, "aAnn\r\rheaps\raBo\r\rgit\r", "from Bo")
    for key in ["w", "f", "\r", "a"] { press_with_alt(program, key) }
    expect listed() == both_waiting and not screen(program).contains("A student arrives")
    expect not screen(program).contains("now Ann")
  })
}

test "on every screen, a key with Alt does nothing but move over or rub out a word" with scenarios {
  scenarios.run(main, autostart: false, () => {
    scene = each(Scene.all)
    program = open("thursday --limit {if scene is :override { 0 } else { 3 }}")
    press(program, "aAnn\r\rheaps\raBo\r+10\rgit\raCy\r\rheaps\r{scene.keys}", scene.sign)
    (before, saved) = (appearance(program), read_file("thursday/office.json"))

    // Terminals have two ways to send Alt with a key such as an arrow.
    var keys = List.filled_by(128, byte => "{Char(u8(byte))}") + ["é", "\x1b[Z"]
    for last in ["A", "B", "C", "D", "F", "H"] { keys.extend(["\x1b[{last}", "[1;3{last}"]) }
    for number in 2..=6 { keys.extend(["\x1b[{number}~", "[{number};3~"]) }
    word_keys = keys.filter(
      key => scene.is_typing
        and ["b", "f", "d", "\x7f", "\x1b[C", "\x1b[D", "[1;3C", "[1;3D"].has(key)
    )

    for key in keys.filter(key => not word_keys.has(key)) {
      press_with_alt(program, key)
      expect (key, appearance(program)) == (key, before)
    }

    for key in word_keys {
      press_with_alt(program, key)
      expect screen(program).contains("Esc cancel")
    }

    expect read_file("thursday/office.json") == saved and program.wait_for_exit(1s) is none
  })
}
