# Reviews

## 2027-01-07, at a80e5f9
Three small bugs. None loses a question, breaks privacy or goes over the limit.

I read all the code, and ran the built program in a terminal:
- About 4,000 random steps at limits 0 to 3, with joins, overrides, rescues, stops and undos. After
  each, a separate model worked out every row's length, wait, marks and passes from the saved file,
  and the screen always agreed. The model also looked for harmless merges, and found bug 1.
- Pasted lines and control characters, wide and invisible names, odd times and time zones, a window
  of 1 by 1, and a hangup in the middle of a joined turn.
- Files that were cut short, doubled, against the rules, linked, removed or replaced, and a second
  window through a link.
- Lines of 20 to 100 students. The slowest change took 1.2 s, with 100 who had no minute to spare.

### Bugs, worst first
1. **A harmless merge isn't proposed when a student at the limit has a second question.**
   - Input: `--limit 0`. Enter Ann ("heaps"), add "git rebase" for her with `c`, and enter Bo
     ("heaps"). It's the same at the limit of 3, once Ann has been passed three times.
   - Right: "saves 4m, heaps, Ann, Bo", with the huddle behind Ann's other question. The words are the
     same, and SPEC.md has the screen propose merges that save time, for students with several
     questions too. This one hurts nobody and needs no override: Space on Ann's "heaps" and Space on
     Bo makes it with no dialog, and the line clears in 11m and not 15m. A proposed huddle does drop
     back like that to spare anyone else.
   - Seen: nothing is proposed. After `]` on Ann's "heaps", the merge is.
2. **The notice of a join can leave out who joined, and that anyone did.**
   - Input, at 80 by 24: enter Alexandra Petrovich, Mohammed Al-Rashid, Christopher Nguyen, Priyanka
     Subramanian, Oluwaseun Adeyemi and Maria Fernandez, each with "recursion base case". Call the
     first in, accept the merge with `1`, and have that huddle join her.
   - Right: "The screen says who joined" (TICKET.md), by name or at least with a count of the rest.
   - Seen: "Mohammed Al-Rashid, Christopher Nguyen, Priyanka Subramanian, Oluwaseun Adeyemi…", with
     no Maria and no "joined". The rows are right.
3. **`p` in the turn that's in gives advice that can't be followed.**
   - Input: Ann is called in, and Bo joins her. Press `p` on Bo, and then `x`.
   - Right: a refusal that doesn't send the professor to `x`, since that turn can't be split.
   - Seen: "A question in a huddle can't be private. Take it out with x first.", and then "That turn
     has already been called in."

### For the owner to decide
These follow README.md or NOTES.md, or neither covers them. I saw each, and each could hurt someone.
- **Should joins be able to hold a student back without end?** With a limit of 1, Ann is in and Bo
  waits 5m. Eight latecomers join her, one with a 30-minute question. Bo waits 38m at 1/1, and nothing
  asks, since a turn is one pass and he gave no time to leave.
- **Should a turn that has run over get time for someone who joins it?** Ann's 5 minutes began 20
  minutes ago. Bo needs 10 and leaves in 3, so he has a `!`. He joins with no dialog, his `!` goes,
  and Cy's wait falls from 10m to 0m. By the estimates Bo went from 3 minutes to none, which
  NOTES.md's rule 7 would ask about if a turn that ends in time weren't exempt.
- **Should a removed or replaced file be noticed?** Remove office.json while the line is open, and
  quit with no further change. The program says "Run the same command to carry on" and exits with 0,
  but the line is gone. And if the folder is renamed, a second window can open the old name, and the
  first then overwrites its questions with no warning.
- **Should more ways of naming a problem be understood?** "Problem #3 base case" is proposed with
  "Problem #4 base case", against the plain sense of NOTES.md's rule 8. "Q5" is proposed with "fork
  returns 5".
- **Should a proposal say how many it gathers?** The merge in bug 2 takes five students, but its row
  shows "Mohammed Al-Rashid, Christopher Ngu…" and no count.
- **Should a name on the follow-up list stay taken?** Sam leaves with `l`, and another Sam arrives
  and isn't reached. The list has both as "Sam", so an answer could go to the wrong one.
- **Should the dialog have other words for someone who's already in?** Ann is in and leaves in 5
  minutes. When Bo joins, it says "No longer reached before they must leave: Ann."

The gap that NOTES.md names for a folder from before joining is real: a pass can be counted twice.
That only asks for an `o` that isn't needed.

## 2027-01-07, a second look, at 1139a79
One more bug, which loses what's typed and can take another student out of the line. The code is as it
was for the review above, so its three bugs still stand.

I read the code again, and ran the built program in a terminal where that review hadn't been:
- Editing keys in forms, stray control and function keys, and typing with no form open.
- The mouse: the wheel, clicks outside a form, and 40 clicks while the full text came and went. The
  next key always acted on the row that was clicked.
- A form that's open during a resize, Ctrl-Z, the turn of a minute, or a failed save that recovers.
- A file size limit, a folder in the saved file's place, redirected output and odd values of `--limit`.
- Every one-bit change to a saved file, read by `--list`. None panicked, and no damaged field name was
  accepted. A changed letter or digit in a value can be, if it's still a valid value.
- Questions of 400 words, on the line and on the follow-up screen.
- 96 lines of 20 to 100 students, with up to five questions each or 300 already answered, at limits of
  0, 3 and 100. The slowest opened in 0.6 s.

### Bug
1. **A word-editing key in a form throws the form away, and then acts on someone else's question.**
   - Input: enter Ann ("heaps") and Bo ("git"). Press `a`, and type Cy, Enter, Enter and "teh". Then
     press Alt+F, which moves forward a word in a shell. A terminal sends it as the bytes `1b 66`.
   - Right: the cursor moves, or nothing happens. The form says that Esc cancels, and README.md says
     that `f` follows up, but neither was pressed. Ctrl+Left and Ctrl+W do work on words there.
   - Seen: the form closes, Cy's entry is gone, and Bo is out of the line: "To follow up with Bo."
     It's the same in the form for `e`. Alt+B and Alt+Backspace (`1b 7f`) also close the form, with no
     notice, so whatever is typed next is taken as commands.
   - At worst: press Alt+Backspace to rub out "teh", and go on with "why does malloc crash". Its `w`
     withdraws Bo, and its `h` clears the notice of that. Press Esc and enter Cy again, and `u` is
     refused. The list that's printed at the end has Ann and Cy, and Bo is only "1 withdrawn".

### For the owner to decide
These follow README.md or NOTES.md, or neither covers them. I saw each, and each could hurt someone.
- **Should there be a way to see and bring back a question that was settled by a slip?** With Ann and
  Bo waiting, forget the `a` and type "Edward", Enter, Enter, "git rebase", Enter. The `w` withdraws Bo,
  the `a` opens the form, and a student called "rd" is entered. Undo stops at that entry, and no screen
  or list names Bo again. Likewise, one Enter too many after a form marks the turn that's in as
  answered, and that's for good once the next student is entered.
- **Should office hours that have ended be able to reopen?** Forget the `a` and type "Monique", Enter,
  Enter, "quicksort". The "que" ends office hours, and the next `q` quits. Every question is on the
  follow-up list, but after a restart "There's nothing to undo", so the line must be entered again.
- **Should a proposed merge say that it sends someone back?** Enter Ann ("heaps"), Bo, Cy, Di (who
  leaves at +20) and Ed ("heaps"). The row says only "saves 4m, heaps, Ann, Ed". After `1`, Ann has gone
  from next to last, from 0m to 15m, and from 0/3 to 3/3. The notice is "Huddled Ann, Ed."
- **Should a proposal keep its number when the minute turns?** Ann is first, Bo is second and leaves
  at +10, and Cy and Di both ask "sets". `1` is their merge, but a minute later it's Bo's rescue. So a
  professor who looks up to ask Cy and Di, and then presses `1`, passes Ann and merges nobody.
- **Should a private question's words be hidden until it's selected?** "[private] my failing grade" is
  always on the screen beside its student's name, and again in a proposed rescue. A huddle that
  gathers at the professor's screen can read it.
- **Should "I'm" be filler, and should a problem's number match however it's written?** "I'm stuck on
  heaps" is proposed with "I'm stuck on git". But "Q2" isn't proposed with "Q02", nor "Q2b" with
  "Problem 2b", though each pair names the same problem.
