# Notes

## Open questions about the spec
None.

## Rules that must always hold
1. My private question is never in a huddle.
2. Later arrivals don't pass me more often than the agreed limit, unless the professor overrides it.
   An override covers that one change, and not the next.
3. My question is never lost. When office hours end, it's answered, withdrawn or on the follow-up list.
4. My question isn't marked answered unless I was called in for it, or joined a turn that was in.
5. A merge that the screen proposes saves time, needs no override, and doesn't make me miss a turn
   that I would have had before I must leave.
6. If the program stops, I still have my place when it starts again.
7. If I must leave before my turn would end, no proposal takes any of my minutes away, and no move
   does until the professor has been shown my name and has agreed. Undo is the one exception.
8. A proposal never puts my question about one numbered problem with a question that's only about
   another.
9. A rescue that the screen proposes takes its question out of risk, hurts nobody, needs no override
   and changes no huddle.
10. If my question has such a rescue, the screen proposes at least one rescue.
11. If I'd have had some of my turn, no proposal puts it past the stop, and no move does until the
    professor has been shown my name and has agreed. Undo is the one exception.
12. Joining the turn that's in brings in just the questions that were picked up, and sends nobody out.
13. If I'm still waiting after others join it, I keep my order, and stay with the rest of my huddle.
14. No key pressed with Alt changes the line or closes a form.
15. If my question wasn't answered, it's in what's printed, exactly once, even if it was withdrawn.
16. No proposed merge makes one of its own questions wait longer without saying so.
17. If two waiting turns are alike and don't clash, and putting either into the other by hand would
    save time with no dialog, the screen proposes at least one merge.

## Other rules
- A question takes 5 minutes unless the professor says otherwise. A huddle takes as long as its longest
  question, and a minute more for each of the others. Huddles don't nest inside huddles: they merge.
- Estimates suppose that everyone stays, and that a turn which has run over is about to end.
- Only moves and merges ask before they hurt someone. Editing an estimate, a time to leave or the
  stop doesn't.
- Nobody is removed when their time to leave goes by. They're flagged until the professor presses `l`.
- A typed time means its next occurrence, unless it went by in the last 3 hours, or the last 6 if it
  can't be both am and pm.
- A pass is one turn that goes ahead of one of a student's questions while holding someone else's
  later question. So a huddle is one pass however many sit in it, even if the student sits in it too,
  with another question.
- A second question arrives when it's entered. It joins the back of the line, and those who were
  entered before it aren't passing it.
- A turn passes people when it's called in, however it ends. From then on it can be joined, but not
  picked up, moved or split, and nothing can be put before it.
- Joining the turn that's in is a move, so rules 1, 2, 7 and 11 cover it. The longer turn can hurt
  someone who's already in it, as well as those who wait.
- A question that joins passes those who came before it and are still waiting, at once. But the turn
  is one pass in all, so it doesn't pass a student again, even if whoever passed them has left it.
  A student who joins a turn that has passed them keeps that pass.
- A folder from before joining doesn't say whom the turn that's in has passed, so that's worked out
  from who's still in it.
- A turn that's joined still runs from when it was called in, so one that has run over may get no
  more time.
- When a whole huddle joins, the selection goes to the first of its questions.
- A student's passes add up over all their questions. One who comes back after those are all settled
  is a new arrival, and starts from none.
- Two students in the line can't have the same name.
- The limit is 3 unless `--limit` sets it at the start. It can't change once anything has been saved.
- A question has to leave its huddle before it can be made private. No override changes that. It
  can't leave one that's been called in, and the refusal then doesn't tell it to.
- A dialog that asks about a move keeps up with the clock, and stays open until it's answered.
  It names those who would lose time or be put past the stop first, under each reason that applies.
  A question that's already in has a reason of its own, so a student with another that's waiting
  may be named twice. If the dialog is taller than the window, Page Down shows the rest.
- A question whose turn would end in time after a move loses no minutes, even if it had more before,
  as part of a long huddle.
- Alt+Esc is a key with Alt like any other, so it cancels nothing. None of them clears a notice.
- The box for the stop opens empty, so Enter alone removes the stop. Giving the stop that's already
  set isn't a change, and leaves nothing to undo.
- A stop that has gone by stays until it's removed. Every waiting question is then past it, so none
  has a rescue.
- A question that's already past the stop isn't put past it by going further back.
- Only a new question is announced as past the stop. An edit just changes the marks and the count.
- A rescue that waits in a dialog stays the same move, even if by then the clock has made it too late.
- A question's only rescue is to the last place that will do. If that hurts someone, no earlier place
  is proposed.
- A proposed rescue shows its question's words too, with any private mark.
- A question that leaves a huddle goes back to where its arrival puts it, but never overtakes an
  earlier one. The rest of the huddle stays put. That's a move like any other, so it may need an
  override.
- The selection's full text takes as many rows from the line as it needs, but never the selected one.
- Private questions are shown on the screen and in the follow-up list, marked as private. Only the
  professor's account can read the saved file.
- Merges are proposed between questions where more than half of the shorter one's keywords are in the
  other. The filler words that are ignored are English. The professor can huddle any others by hand.
- A merge's delay is written as a wait is, so 65 minutes is "1h05 later". It takes up to a third of
  the row, from the huddle's names.
- For problem numbers, a word is a run of letters, so "hw3q2" names 2. Any spaces may follow it, but no
  punctuation. The digits are 0 to 9, and "Q02" is "Q2".
- If clashing questions were huddled by hand, a proposal may add one that clashes with none of them.
- Undo doesn't ask first, even if the order that it brings back was overridden, or would by now hurt
  someone.
- Undo never removes a question, so a slip from before the latest entry can't be undone.
- Undo doesn't reach back past a restart, so ending can't be undone after quitting.
- Only one window can have a line open. A saved file that's damaged is refused and left alone, unless
  it only lacks a field that has a default.
- If saving fails, the line goes on under a warning. If it still fails on quitting, the unanswered
  questions are printed and the exit code is 1.
