# Office Hours Huddles

A waiting line for office hours that fills the terminal. Enter each student's questions and the time
they must leave, gather the same questions into huddles, and reorder the line. The screen estimates
every wait, proposes rescues for those who won't be reached and merges that save time, asks before a
move hurts anyone, and ends with the questions to follow up.

     2:21pm   clears at 2:42pm (21m)   pass limit 2   1 short of time (!)
     stop at 2:35pm   1 past the stop (*)
    ╭ Line · 0 answered, 0 withdrawn, 0 to follow up ──────────────────────────────╮
    │  # Student         Question                        Min  Wait   Leaves Passed │
    │  1 Huddle of 2                                       6    0m                 │
    │    · Ann           recursion base case               5         3:30pm    0/2 │
    │    · Cy            base case                         5         2:41pm    0/2 │
    │  2 Bo              segfault in insert                5    6m             1/2 │
    │  3 Bo              [private] my grade                5   11m             1/2 │
    │  4 Di              insert segfaults                  5  *16m  !2:41pm    0/2 │
    ╰──────────────────────────────────────────────────────────────────────────────╯
    ╭ Merges that save time · press a number ──────────────────────────────────────╮
    │ 1 saves 4m   segfault in insert         Bo, Di                               │
    ╰──────────────────────────────────────────────────────────────────────────────╯

**Passed** is how often later arrivals will have gone ahead of that student, out of the limit. A `!`
marks a student who must leave before their turn ends, or who is over the limit by an override. A `*`
marks a question that's past the stop.

If the selected row cuts its name or its question, both are shown in full below the line, with any
private mark. At 80 by 24 there's always room for 140 columns of them, and usually for much more.

## Running it

    stet build
    tmp/main thursday --limit 2    # begins office hours, or carries on with them
    tmp/main thursday --list       # prints the unanswered questions

Each change is saved in the folder `thursday`, and nothing is saved before the first. Use a new folder
for each session. The screen is laid out for at least 80 columns and 24 rows.

What's printed at the end, by `--list` or after a failed save has the follow-up list, then any
questions that are "Still open:", and last any that were "Withdrawn:", in the order that they were
entered.

| Key | What it does |
|-|-|
| ↑ ↓ | Select a question, or a huddle's heading |
| Enter | Call the next turn in. Press it again when that turn is answered |
| `a` | Add a student. They may leave at `3:30`, `3pm` or `15:30`, or in `+45` minutes |
| `c`, `e` | Add another question for the selected student, or edit the selected one |
| Space | Pick up a question or a huddle. Then Space nests it in another turn, even the one that's in, or `b` puts it before a waiting one |
| `1` `2` `3` | Accept a proposed rescue or merge |
| `x` | Take a question out of its huddle, or break up the huddle |
| `[` `]` | Move a turn earlier or later |
| `r` | Rescue the selected question |
| `t` | Set the time when you must stop, typed as a time to leave is. An empty box removes it |
| `p` | Mark a question private, or unmark it |
| `w`, `f` | Withdraw the selection, or put it on the follow-up list |
| `l` | The student has left, so follow up all their open questions |
| `u` | Undo, back to the latest question that was entered. Edit or withdraw one that was a mistake |
| `q` | Then `e` ends office hours and shows the follow-up list, or `q` quits for now |

Esc cancels a form, a box or a dialog, or puts down what's been picked up. A key with Alt is never a
command. Where you're typing, Alt+B and Alt+F move over a word, and Alt+Backspace and Alt+D rub one
out. A terminal can't always tell Alt from Esc with another key an instant later, so a key that comes
within about 50 ms of Esc is taken as Alt and that key, and the Esc cancels nothing.

A change hurts a question if its turn would then end after its student leaves, and either it would
have ended in time, or they would now get fewer of its minutes. It also hurts a question if it puts
it past the stop, unless its student would have got no minutes of that turn anyway. No proposal does
any of that. A move that does names the students and waits for `y`, and one that breaks the limit
waits for `o`, to override. NOTES.md says just what counts as a pass, and has the smaller rules.

**Latecomers.** Pick up a waiting question or a whole huddle, and press Space on any row of the turn
that's in. They join it, and are answered with it. The turn is as long as any such huddle, counted
from when it was called in. Joining is a move, so it asks first if it would hurt anyone or break the
limit, and a private question can't join or be joined. It's never proposed.

**The stop.** A waiting question is past the stop if its turn would begin at or after that time,
since you finish any turn that you begin. You're told if a question is past it as it's entered.
Nothing happens by itself at the stop. You may stay late, so the waits, the `!` and the first two
kinds of hurt take no account of it.

**Rescues.** A waiting question is at risk if it's past the stop, or its student must leave before
its turn ends. Its rescue moves its whole turn earlier, to the last place where it wouldn't be at
risk. `r` makes that move like any other, or says why it can't. A rescue that hurts nobody and needs
no override is proposed, above the merges. The student who leaves soonest comes first, those who can
stay come last, and ties go to the question that was entered first. Two that make the same move are
shown once. There are three proposals at most, and the best merge always keeps a row.

**Merges.** A proposed huddle drops back behind anyone whom it would hurt. If one of its own questions
would then wait longer, the row says so, as in "15m later for Ann". That's the question whose wait
grows most, and a tie goes to the one that was entered first. Whenever two waiting turns are alike and
don't clash, and putting either into the other by hand would save time with no dialog, at least one
merge is proposed.

**Problem numbers** keep different problems out of one proposal. A problem number is the digits that
follow the word Q, question, problem or exercise, in any case, with or without a space. So "Q2", "q2b"
and "Problem 2" all name 2, and "returns 0" and "seq2seq" name nothing. Two questions clash if each
names a problem number and they have none in common. No proposal brings clashing questions together,
even by way of a third, but you can huddle them by hand.

That rule is all that the program knows about problems. "Q2a" and "Q2b" don't clash, nor do "Q2.1" and
"Q2.3", or the Q2s of two assignments. "Problem #3", "ex. 3" and "question three" name nothing, and
"Q2 and 3" names only 2. So different problems that are worded in those ways can still be proposed.

## Take care
- **A proposal's number can change with the clock.** The proposals are worked out again each minute, so
  if you've looked away, read the row again before you press its number.
- **Joins can keep delaying a student who can stay.** A turn is one pass however many join it, and
  someone with no time to leave isn't hurt by waiting, so nothing asks unless it puts them past the
  stop.
- **Anyone at your screen can read a private question.** The mark keeps it out of huddles, but its
  words and its student's name are shown like any others, and are printed even if it's withdrawn.

## What's proved
These rules hold for every change to the line except undo. Undo takes `u`, and is proved to bring back
just the line as it was before the last change, even if that line was overridden. It never removes a
question.

Where a rule names a key, it's proved what the key's action does, and that no other key sets it off.
That the key itself does is only tested. Most of the claims are in src/office.stet, src/app.stet and
src/view.stet.

- **Privacy.** A private question is never in a huddle, whether it's waiting or has been called in.
  Its mark changes only by `p` while it's selected, or by its own form. Outside a huddle `p` does
  change it, and a form that's saved gives its question the mark that was ticked.
- **The limit.** A student goes over the limit, or further over it, only when `o` is pressed, and one
  press makes one change. That counts the passes they've had and those that the line has in store.
  A turn is one pass, however many later arrivals sit in it or join it. A call or a join records a
  pass for just the students whom that turn passes, and hadn't passed already.
- **No question is lost.** Saving a form for a new one puts it in the line, or says what's wrong.
  None is dropped, and one that's settled stays so. Only `w` while it's selected withdraws it, only
  Enter after a call answers it, and only its own form rewords it. Ending puts every open question
  on the follow-up list.
- **The follow-up list** has each of its questions once, with the student's name, the words and any
  private mark, and has no others. What's printed at the end, or by `--list`, has every question that
  wasn't answered, exactly once: that whole list, the open ones, and then the withdrawn ones in the
  order that they were entered.
- **The order.** A new order puts each question in the turn that it was given, with or without an
  override. A call brings in the whole front turn, and nobody else.
- **Joining** brings in just the questions that were picked up, and sends nobody out. Every other
  question keeps its place, and so its order and its huddle. A join that breaks no rule and hurts
  nobody is made at once, and no other is made without `y` or `o`. The turn still runs from when it
  was called in. Accepting a proposal never brings a question in.
- **The estimates.** A waiting question starts when the turns ahead of it end, and is too late just
  if its student leaves before its own turn ends. It's past the stop just if it starts at or after
  that time. No estimate is left over from an earlier line.
- **Part of a turn.** No proposal delays a student's turn if, by those estimates, they'd have had some
  of it and would then have to leave before it ends. Nor does a move, until `y` or `o` is pressed.
- **The stop.** If a turn would begin before the stop, and before its student must leave, no proposal
  puts it past the stop, and no move does until `y` or `o` is pressed. That the dialog names the
  student is only tested. The stop changes only by its own box, which changes no question.
- **Merges.** By those estimates, each proposed merge saves the time that it says, needs no override,
  and makes nobody miss a turn. It comes with a warning just if one of its own questions would wait
  longer, and that gives the one whose wait grows most, and by how much. Drawing the warning is only
  tested. All that is for the line as it stands, in the minute that it's shown. Only the timer moves
  the clock, so a key doesn't change the proposals before it accepts one.
- **Rescues.** In the same way, each proposed rescue takes its question out of risk, by moving its
  turn to the last place that will do. The turn then begins when the proposal says. It hurts nobody,
  needs no override and changes no huddle. If any question has such a rescue, the first proposal is
  a rescue.
- **Different problems.** No proposal puts two clashing questions in one turn, unless they were in
  one already. Reading the problem numbers from their words is only tested.
- **Saving.** Whenever the program saves, the latest change has been written or the screen is given a
  warning. What's written reads back as the same line. That supposes that nothing else touches the
  file: the program doesn't notice if it's removed or replaced while the line is open.

The program checks every new order and every join against privacy and the limit, and tries every
proposal to see whom it would hurt. It's proved that those checks refuse just what breaks a rule, and
that a refused order or join changes nothing. A saved file is checked as it's read, for a private
question in a huddle and for an open question after the end. It can't be checked against the limit,
since it doesn't record overrides.

The proofs are about calls that finish. They don't rule out a panic, which undoes that key.

## What's only tested
- Drawing the screen, including the follow-up list, the dialog's list of who would be hurt and the
  selection's full text, and that a key acts on the row that's shown as selected.
- That no key with Alt changes the line or closes a form. Every ASCII key and each that moves the
  cursor is tried, on every screen.
- That a move doesn't ask about someone who would lose no minutes.
- Working out the new order from a move's keys. That's tried for every line of four questions.
- That a merge is proposed whenever one could be made by hand, that its questions are alike, and that
  the huddle shown is the one made. Not every harmless merge is shown.
- That the screen's clock keeps time.
- The order of the proposals, that no move is shown twice, and that the best merge keeps a row.
- That `r` makes the selected question's rescue, or says why it can't.
- The words that the dialog and the refusals use for the turn that's in.
- That a join which would hurt someone opens the dialog, that the screen says who joined, and that
  the selection follows them.
- The stop's marks and count, and the notice about a new question.
- That the words and numbers typed in a form or the stop's box are what's entered, and reading
  times.
- That `l` follows up the selected student's questions.
- When the program saves and prints, that it reads the file that it wrote, that the warning fits on
  the screen, and that the file outlasts kills, power cuts and a full disk.

src/app.tests plays generated afternoons, with edits, stops, rescues, joins, overrides, undos and
restarts, in front of an observer that keeps its own notes of every question, pass and minute, and
finds the rescues for itself (src/observer.tests).

A change takes about 3 ms with 20 students and two questions each, 0.15 s with 100 students, and
about 1 s with 200. If nobody has a minute to spare, those last two are 0.5 s and 6 s. Most of that
is the search for merges, which is slowest when everyone has several questions and is at the limit:
100 such students take 0.5 s with two questions each, and up to 15 s with five.
