# Office Hours Huddles

This program runs the waiting line for a professor's office hours, and fills the terminal. You enter
each student's questions and the time they must leave, and gather those with the same question into
huddles. It estimates every wait, proposes ways to save time, and asks before you push anyone back
too far. It ends with a list of the questions to follow up.

## An example

Build the program, and start it in a window of at least 80 columns and 24 rows. It saves each change
in the folder that you name, so use a new one for each afternoon.

    stet build
    tmp/main thursday --limit 2

Press these keys, and type the words in quotes.

| Keys | What they do |
|-|-|
| `a` "Ann" Enter Enter "recursion base case" Enter | Ann arrives, with no time to leave. |
| `a` "Bo" Enter Enter "segfault in insert" Enter | So does Bo. |
| `c` "my grade" Enter `p` | Bo has a second question, which is private. |
| `a` "Cy" Enter "+15" Enter "base case" Enter | Cy must leave in 15 minutes. |

At 2:00pm the screen looks like this, without its empty rows and its help.

     2:00pm   clears at 2:20pm (20m)   pass limit 2   1 short of time (!)
    ╭ Line · 0 answered, 0 withdrawn, 0 to follow up ──────────────────────────────╮
    │  # Student         Question                        Min  Wait   Leaves Passed │
    │  1 Ann             recursion base case               5    0m             0/2 │
    │  2 Bo              segfault in insert                5    5m             0/2 │
    │  3 Bo              [private] my grade                5   10m             0/2 │
    │  4 Cy              base case                         5   15m  !2:15pm    0/2 │
    ╰──────────────────────────────────────────────────────────────────────────────╯
    ╭ Rescues, and merges that save time · press a number ─────────────────────────╮
    │ 1 rescue, to wait 10m  Cy: base case                                         │
    │ 2 saves 4m   recursion base case        Ann, Cy                              │
    ╰──────────────────────────────────────────────────────────────────────────────╯
    Entered a question from Cy.

The `!` says that Cy won't be reached in time. The program proposes to move her up, or to answer her
together with Ann. Press `2` to do the second.

     2:00pm   clears at 2:16pm (16m)   pass limit 2
    ╭ Line · 0 answered, 0 withdrawn, 0 to follow up ──────────────────────────────╮
    │  # Student         Question                        Min  Wait   Leaves Passed │
    │  1 Huddle of 2                                       6    0m                 │
    │    · Ann           recursion base case               5                   0/2 │
    │    · Cy            base case                         5         2:15pm    0/2 │
    │  2 Bo              segfault in insert                5    6m             1/2 │
    │  3 Bo              [private] my grade                5   11m             1/2 │
    ╰──────────────────────────────────────────────────────────────────────────────╯
    Huddled Ann, Cy.

Press Enter to call Ann and Cy in, and again when they've been answered. Press it twice more for Bo's
first question. Then press `q` and `e` to end office hours, and `q` to quit. The program prints this:

    Office hours: 3 answered, 0 withdrawn, 1 to follow up.
    - Bo: [private] my grade

## How the line works

**Turns and huddles.** You answer one turn at a time, which is either a single question or a huddle
of several. A question takes 5 minutes unless you say otherwise. A huddle takes as long as its longest
question, and a minute more for each of the others. A private question is never in a huddle.

**Passes.** A turn passes a student when it goes ahead of one of their questions and holds someone
else's later question. That's one pass, however many sit in the turn or join it. Above, Cy came after
Bo, so her huddle passes him once. The Passed column counts the passes that a student has had and
those that the line has in store, out of the limit. The limit is 3 unless `--limit` sets it, and a `!`
in that column marks someone who is over it.

**Running out of time.** A `!` in the Leaves column marks a student who must leave before their turn
ends. You can also set a stop, which is when you mean to begin no more turns. A `*` marks a waiting
question that's past the stop, because its turn would begin at or after that time. A waiting question
is at risk if it's short of time in either way.

**Being hurt.** A move is any change to the order or the huddles. It hurts a student in three cases:
- Their turn would have ended before they must leave, and now it won't.
- They already had to leave before it ended, and now they get fewer of its minutes.
- It puts their question past the stop, and they would have had some of that turn.

A move that hurts someone names them, and waits for `y`. One that takes someone over the limit waits
for `o` instead, to override. Any other move is made at once.

**Proposals.** The screen offers up to three moves that hurt nobody and need no override. A rescue
moves a whole turn earlier, to the last place where a question in it is no longer at risk. A merge
huddles questions that are alike, to save time. It drops back behind anyone whom it would hurt, and
if one of its own questions would then wait longer, its row says so, as in "15m later for Ann".

## Running an afternoon

Add students as they arrive, and press Enter as each turn begins and ends. In between, accept
proposals or arrange the line by hand.

| Key | What it does |
|-|-|
| ↑ ↓ | Select a question, or a huddle's heading. |
| Enter | Call the next turn in, or mark the turn that's in as answered. |
| `a` | Add a student. They may leave at `3:30`, `3pm` or `15:30`, or in `+45` minutes. |
| `c`, `e` | Add another question for the selected student, or edit the selected one. |
| `1` `2` `3` | Accept a proposal. |
| Space | Pick up a question or a huddle, and then select another turn. Space huddles them, and `b` puts it before that turn. |
| `x` | Take a question out of its huddle, or break up the huddle. |
| `[` `]` | Move a turn earlier or later. |
| `r` | Rescue the selected question, even if that has to ask first, or say why it can't be done. |
| `t` | Set the stop, which is typed as a time to leave is. An empty box removes it. |
| `p` | Mark a question as private, or unmark it. |
| `w`, `f` | Withdraw the selection, or put it on the follow-up list. |
| `l` | Follow up all the open questions of a student who has left. |
| `u` | Undo a change, as far back as the latest question that was entered. |
| Esc | Close a form or a dialog, or put down what's been picked up. |
| `q` | Then press `e` to end office hours, or `q` to quit for now. |

A latecomer can join the turn that's in, and be answered with it. Pick up their question or huddle,
and press Space on any row of that turn. That's a move like any other, but it's never proposed.

If you quit before the end, the same command carries on where you left off. Ending puts every open
question on the follow-up list. At any time, `tmp/main thursday --list` prints that list, then any
questions that are still open, and last any that were withdrawn.

## Take care

- **One Enter too many marks a turn as answered.** Press `u` at once, since it can't be undone after
  another question is entered. The same goes for a letter that you type with no form open.
- **A proposal's number can change each minute.** Read its row again before you press the number.
- **Likeness is a guess from the words, and can be wrong both ways.** "I'm stuck on heaps" is proposed
  with "I'm stuck on git", and "heaps" isn't proposed with "priority queues". Questions that name
  different problems, such as "Q2" and "Problem 3", clash and are kept apart, but "Problem #3" and
  "ex. 3" aren't understood. You can huddle any of them by hand.
- **A notice or a proposal's row with many long names is cut, with no count.** A merge may gather more
  students than it shows. The line's own rows have them all.
- **Joining a turn that has run over can clear a `!` without asking.** The turn still runs from when
  it was called in, so it may be expected to end at once.
- **Joins can keep delaying a student who can stay.** The turn is one pass, and waiting doesn't count
  as being hurt, so nothing asks unless it puts them past the stop.
- **Two students of one name can both be on the follow-up list,** since a name is free again once its
  student is out of the line. Add an initial to the second.
- **Anyone at your screen can read a private question.** It's printed too, even if it was withdrawn.
- **A very long line is slow.** A change takes about 3 ms with 20 students who have two questions
  each, up to 0.5 s with 100, and 1 to 6 s with 200. It can take 15 s if 100 students have five
  questions each and are all at the limit.

NOTES.md has the finer rules.

## What's proved

These hold for every change except undo, which is proved to bring back just the line from before the
last change, and never to remove a question. Where a key is named, it's proved what its action does,
and that no other key sets that off.

- **Privacy.** A private question is never in a huddle. Only `p` or its own form changes its mark.
- **The limit.** A student goes over the limit, or further over it, only by `o`, and one press makes
  one move. Calling or joining a turn records a pass for just those whom it passes and hadn't yet.
- **No question is lost.** Saving a new question's form puts it in the line, or says what's wrong. Only
  `w` withdraws it, only Enter after a call or a join answers it, and only its own form rewords it.
  Once it's settled it stays so, and ending puts every open question on the follow-up list.
- **What's printed** has every question that wasn't answered exactly once, with its student's name and
  any private mark.
- **Moves.** A new order puts each question in the turn that it was given. A call brings in just the
  front turn. A join brings in just what was picked up, and everyone else keeps their place.
- **Asking first.** If a student would have had some of their turn, no move puts it past the stop, or
  delays it so that they must leave before it ends, until `y` or `o` is pressed. A join that hurts
  nobody and breaks no rule is made at once, and no other is. Accepting a proposal never makes a join.
- **The estimates.** Each waiting turn begins when those ahead of it end, and being at risk is worked
  out from that as described above. No estimate or proposal is left over from an earlier line or
  minute, and only its own box changes the stop.
- **Proposals** hurt nobody, need no override, and bring no clashing questions together. A merge saves
  the time that it says, and knows which of its questions it delays most, and by how much. A rescue
  takes its question out of risk at the last place that will do, has the wait that it says, and changes
  no huddle. If any question has such a rescue, the first proposal is a rescue.
- **Saving.** Whenever the program saves, the latest change has been written or the screen is given a
  warning. What's written reads back as the same line, if nothing else touches the file.

The program checks every move against privacy and the limit, and tries every proposal to see whom it
would hurt. It's proved that those checks refuse just what breaks a rule, and that a refused move
changes nothing. The proofs are about calls that finish, so they don't rule out a panic, which undoes
that key. Most of the claims are in src/office.stet, src/office/, src/app.stet and src/view.stet.

## What's only tested

- **The screen.** Tests check what's drawn, including the marks, the warnings and the names in a
  dialog, and that the clock keeps time.
- **The keys.** Tests check that each key does its action, on the row that's shown as selected, that
  what's typed is what's entered, and that no key with Alt changes the line or closes a form. What `l`
  and `r` do is only tested, and so is working out the new order that a key asks for.
- **Finding proposals.** Tests check likeness, reading problem numbers, the order of the proposals, and
  that a merge is proposed whenever two alike turns could be huddled harmlessly to save time.
- **The saved file.** Tests check when the program saves and prints, and that the file outlasts kills,
  power cuts and a full disk.

Generated afternoons are also played in front of an observer, which keeps its own notes of every
question, pass and minute, and the example above is run as it's shown. To check it all, run
`stet prove --thorough` and `stet test --thorough --scripts`.
