# Office Hours Huddles

A waiting line for office hours that fills the terminal. Enter each student's questions and the time
they must leave, gather the same questions into huddles, and reorder the line. The screen estimates
every wait, proposes merges that save time, asks before a change hurts anyone, and ends with the
questions to follow up.

     2:21pm   clears at 2:42pm (21m)   pass limit 2   1 short of time (!)
    ╭ Line · 0 answered, 0 withdrawn, 0 to follow up ──────────────────────────────╮
    │  # Student         Question                        Min  Wait   Leaves Passed │
    │  1 Huddle of 2                                       6    0m                 │
    │    · Ann           recursion base case               5         3:30pm    0/2 │
    │    · Cy            base case                         5         2:41pm    0/2 │
    │  2 Bo              segfault in insert                5    6m             1/2 │
    │  3 Bo              [private] my grade                5   11m             1/2 │
    │  4 Di              insert segfaults                  5   16m  !2:41pm    0/2 │
    ╰──────────────────────────────────────────────────────────────────────────────╯
    ╭ Merges that save time · press a number ──────────────────────────────────────╮
    │ 1 saves 4m   segfault in insert         Bo, Di                               │
    ╰──────────────────────────────────────────────────────────────────────────────╯

**Passed** is how often later arrivals will have gone ahead of that student, out of the limit. A `!`
marks a student who must leave before their turn ends, or who is over the limit by an override.

## Running it

    stet build
    tmp/main thursday --limit 2    # begins office hours, or carries on with them
    tmp/main thursday --list       # prints the unanswered questions

Each change is saved in the folder `thursday`. Use a new folder for each session.

| Key | What it does |
|-|-|
| ↑ ↓ | Select a question, or a huddle's heading |
| Enter | Call the next turn in. Press it again when that turn is answered |
| `a` | Add a student. They may leave at `3:30`, `3pm` or `15:30`, or in `+45` minutes |
| `c`, `e` | Add another question for the selected student, or edit the selected one |
| Space | Pick up a question or a huddle. Then Space nests it in another turn, or `b` puts it before one |
| `1` `2` `3` | Accept a proposed merge |
| `x` | Take a question out of its huddle, or break up the huddle |
| `[` `]` | Move a turn earlier or later |
| `p` | Mark a question private, or unmark it |
| `w`, `f` | Withdraw the selection, or put it on the follow-up list |
| `l` | The student has left, so follow up all their open questions |
| `u` | Undo |
| `q` | Then `e` ends office hours and shows the follow-up list, or `q` quits for now |

A change that breaks the limit waits for `o`, to override. One that only makes someone miss their
turn waits for `y`. NOTES.md says just what counts as a pass, and has the smaller rules.

## What's proved
These are proved of every change in src/office.stet, which the whole program has to go through.
Undo only goes back to an earlier state.

- A private question is never in a huddle, whether it's waiting or has been called in.
- No change but an override takes a student over the limit, or further over it. That counts the
  passes they've had and those that the line has in store, and each call records just whom it passes.
- For both of those, each new order of the line is checked at run time. It's proved that the check
  refuses exactly the orders that break a rule, and that a refusal changes nothing.
- No question is dropped, none is marked answered without being called in, and one that's settled
  stays so. Ending puts every open question on the follow-up list.

## What's only tested
The screen and its keys, including that only `o` overrides and that a move gives the order you asked
for; showing and printing the follow-up list; the estimates; the proposed merges; reading times;
undo; and saving, through kills, power cuts and a full disk. src/app.tests plays generated afternoons
in front of an observer that counts passes and minutes for itself.

A change takes about 2 ms with 20 students and two questions each, 0.1 s with 100 students, and 2 s
with 200. Nearly all of that is the search for merges.
