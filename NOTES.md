# Notes

## Open questions about the spec
- **What counts as being passed once?** Here it's one turn that goes ahead of one of a student's
  questions while holding someone else's later question. So a huddle is one pass however many sit in
  it, and it counts even if the student sits in it too, with another question. Counting heads would
  use up a small limit with the first huddle.
- **When does a second question arrive?** When it's entered. It joins the back of the line, and those
  who were entered before it aren't passing it.
- **What's the agreed limit?** The spec gives no number. It's 3 unless `--limit` sets it at the start.

## Rules that must always hold
1. My private question is never in a huddle.
2. Later arrivals don't pass me more often than the agreed limit, unless the professor overrides it.
   An override covers that one change, and not the next.
3. My question is never lost. When office hours end, it's answered, withdrawn or on the follow-up list.
4. My question isn't marked answered unless I was called in for it.
5. A merge that the screen proposes saves time, needs no override, and doesn't make me miss a turn
   that I would have had before I must leave.
6. If the program stops, I still have my place when it starts again.
