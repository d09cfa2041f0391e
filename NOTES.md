# Notes

## Open questions about the spec
None.

## Rules that must always hold
They're in a student's words. README.md says what a pass, a move and being hurt are.

1. My private question is never in a huddle.
2. Later arrivals don't pass me more often than the agreed limit, unless the professor overrides it.
   An override covers that one move, and not the next.
3. My question is never lost. When office hours end, it's answered, withdrawn or on the follow-up
   list, and unless it was answered, it's printed exactly once.
4. My question isn't marked answered unless I was called in for it, or joined a turn that was in.
5. If the program stops, I still have my place when it starts again.
6. No proposal hurts me or needs an override. No other move hurts me until the professor has been
   shown my name and has agreed. Undo is the one exception.
7. A proposed merge saves time, and says so if one of its own questions would wait longer. It never
   puts my question about one numbered problem with one that's only about another.
8. If two waiting turns are alike and don't clash, and putting either into the other by hand would
   save time with no dialog, at least one merge is proposed.
9. A proposed rescue takes its question out of risk, and changes no huddle. If my question has such a
   rescue that hurts nobody and needs no override, at least one rescue is proposed.
10. Joining the turn that's in brings in just the questions that were picked up, and sends nobody out.
    If I'm still waiting, I keep my order, and stay with the rest of my huddle.
11. No key pressed with Alt changes the line or closes a form.

## Other rules

### Entering questions
- Two students in the line can't have the same name. A question takes from 1 to 1440 minutes.
- A second question arrives when it's entered, and goes to the back of the line.
- A typed time means its next occurrence, unless it went by in the last 3 hours, or the last 6 if it
  can't be both am and pm.
- A question has to leave its huddle before it can be made private. It can't leave one that's been
  called in, and the refusal then doesn't tell it to.

### Passes
- A student's passes add up over all their questions. One who comes back after those are all settled
  is a new arrival, and starts from none.
- A huddle can pass a student who sits in it with another question.
- A turn passes people when it's called in, however it ends, and a question that joins it passes them
  at once. It doesn't pass a student again, even if whoever passed them has left it. A student who
  joins a turn that has passed them keeps that pass.
- The limit can't change once anything has been saved.

### Estimates and the stop
- Estimates suppose that everyone stays, and that a turn which has run over is about to end.
- Nobody is removed when their time to leave goes by. They're flagged until the professor presses `l`.
- Nothing happens by itself at the stop. The professor may stay late, so the waits, the `!` and the
  first two ways of being hurt take no account of it.
- A stop that has gone by stays until it's removed. Every waiting question is then past it, so none
  has a rescue.
- A new question is announced if it's past the stop. An edit just changes the marks and the count.
- The stop's box opens empty. Giving the stop that's already set leaves nothing to undo.

### Moves
- Huddles don't nest inside huddles: they merge.
- A question that leaves a huddle goes back to where its arrival puts it, but never overtakes an
  earlier one. The rest of the huddle stays put.
- The turn that's in can't be picked up, moved or split, and nothing can be put before it.
- A join can hurt someone who's already in the turn. When a whole huddle joins, the selection goes to
  the first of its questions.
- A question isn't hurt if its turn would end in time, even if it had more minutes in a long huddle.
  One that's already past the stop isn't put past it by going further back.
- Editing an estimate, a time to leave or the stop never asks first.
- A move's dialog stays open until it's answered. Its names keep up with the clock, but the move
  stays the same, even if it's a rescue that's too late by then.
- The dialog names those who would be hurt under each reason that applies, and then those who would
  go over the limit. A question that's already in has a reason of its own. If the dialog is taller
  than the window, Page Down shows the rest.

### Proposals
- Rescues come above merges, but the best merge always keeps a row. Not every harmless merge is shown.
- The student who leaves soonest is rescued first, those who can stay come last, and a tie goes to the
  question that was entered first. Two rescues that make the same move are shown once.
- If a question's rescue would hurt someone, no earlier place is proposed for it.
- A merge's row names the question whose wait grows most, and a tie goes to the one that was entered
  first. That takes up to a third of the row, and 65 minutes is written "1h05 later".
- Two questions are alike if more than half of the shorter one's keywords are in the other. The filler
  words that are ignored are English.
- A problem number is the digits 0 to 9 that follow the word Q, question, problem or exercise, in any
  case. A word is a run of letters, and spaces may follow it, but no punctuation. So "q2b", "Q02",
  "hw3q2" and "Q2 and 3" all name just 2, and "seq2seq" and "question three" name nothing.
- Two questions clash if each names a problem number and they have none in common. So "Q2a" and "Q2b"
  don't, and nor do "Q2.1" and "Q2.3", or the Q2s of two assignments.
- No proposal brings clashing questions together by way of a third. If they were huddled by hand, it
  may add one that clashes with none of them.

### Undo
- Undo doesn't ask first, even if the order that it brings back was overridden, or would by now hurt
  someone.
- It doesn't reach back past a restart, so ending can't be undone after quitting.

### The screen and the keys
- If the selected row cuts its name or its question, both are shown in full below the line. They take
  any rows but the selected one, and at 80 by 24 there's always room for 140 columns of them.
- A private question has its mark wherever its words are shown, including in a proposed rescue.
- In a field, Alt+B, Alt+F and Alt with a side arrow move over a word, and Alt+Backspace and Alt+D
  rub one out. No other key with Alt does anything, not even Alt+Esc, and none clears a notice.
- A key that comes within about 50 ms of Esc is taken as Alt and that key, and the Esc cancels nothing.

### Saving and printing
- Nothing is saved before the first change. Only the professor's account can read the file, and only
  one window can have a line open.
- The follow-up list has each student's questions together. Open and withdrawn questions are printed
  in the order that they were entered.
- A file that's damaged is refused and left alone, unless it only lacks a field that has a default, or
  has another valid value. So is one with a private question in a huddle, or an open question after
  the end. It can't be checked against the limit, since it doesn't record overrides.
- The program doesn't notice if the file is removed or replaced while the line is open.
- If a file doesn't say whom the turn that's in has passed, as older ones don't, that's worked out
  from who's still in it. A join may then count a pass twice.
- If saving fails, the line goes on under a warning. If it still fails on quitting, the unanswered
  questions are printed and the exit code is 1.
