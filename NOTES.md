# Notes

## Open questions
None.

## Rules that must always hold
1. A branch that several workers reached is one discovery.
2. A report that arrives again changes nothing.
3. Counts from different builds are never mixed.
4. However long it has been quiet, and however the workers come and go, I'm never shown a chance of
   zero, or told that nothing remains. That covers the verdict, the time left and the what-if page.
5. If I stop every worker that I'm told to stop, each branch that they reached has also been reached
   by a worker that's still running. That includes following the advice again as it changes, while
   the monitor stays open. So the one report that a stopped worker then sends never makes it stand in
   for another, whatever its date or build.
6. No report is dropped without my being told. That covers the reports that are still at the given
   paths when the monitor looks. One that's refused for its date is always listed, and changes nothing
   else on any page.
7. While a running worker has a branch that was seen once, starting, stopping or speeding up a worker
   that reaches only branches which the others have seen three times or more changes neither wait,
   nor the chance for the next hour, day or week. Nor does it change the verdict or the time left,
   or another worker's wait, or any of these on the what-if page.
8. Each chance is for the time that its label names.
9. A wait or time left that's shown for the unticked workers is the one that the overview would give
   if the ticked ones were silent. Ticking another never shortens that wait, or leaves fewer branches
   behind.
10. Neither ticks nor the limit change any count, chance or advice on the other pages.
11. Only I retire a worker, so one that I haven't marked is never shown as "Retired". Retiring it
    changes no count of branches or inputs, and no wait, chance or verdict.
12. From 60 by 16 up, the overview and the what-if page show the selected worker's row with its advice,
    and the whole line that more may remain. No count, chance or time is cut, there or on the page of
    branches. From 80 columns up, no count in the workers' table is cut, at any height.
13. A name that's shortened in a table shows its own start and its own end.

## Other rules
### Reading logs
- Blank lines and unknown fields are skipped. Hits are taken as given, even if they outnumber the inputs,
  and a count of 0 isn't a hit.
- Of two different reports for one batch, the first one read is kept, and the other is listed as a
  problem.
- A date is judged each time that its line is read. So a report that was too far ahead is counted if
  it's read again within the bound, and its problem stays listed. A repeat of a counted report is never
  refused, even if the clock has been put back (rule 2).
- A report that breaks both bounds on dates is called too old. One with a wrong date for a batch that's
  already counted is listed for its date, and not as a conflict.
- Reports stay counted until the monitor is restarted, even if their lines are gone.
- A compressed log, such as ann.jsonl.2.gz, is listed as a problem, even if its reports were counted
  before it was compressed.
- A last line that's still unfinished at the next poll is listed as a problem until it's finished.
- A rewrite of a log of over 256 KiB is missed only if it's in place and also gains a report between two
  polls, with the last report that was read still where it was. Any other rewritten log is read again.
- A path that's missing at the start is an error. One that goes missing later is listed as a problem.
- While a backlog is being read, the figures stay as they were and the build can't be changed.
  The key r still works, and the advice then goes by the figures that are shown. A mark that a report
  in the backlog takes off is shown until the backlog has been read.
- During a backlog in many files, the paths are looked at again less often, so a new problem may be
  listed late. The backlog ends only with a look that leaves nothing unread.

### The forecast
- If no worker is running, the pace, the forecast and the advice are those of the moment that the run
  ended, which is when work was last reported. The forecast is for the workers that worked until
  then, even those that have since sent a batch with no inputs. If they all have, its waits are in
  inputs, and it gives no chance for the next hour, day or week.
- One worker's inputs never earn another's finds. The next input is any running worker's, in proportion
  to their paces.
- A guess is made as if the running workers had one branch that was seen once between them, and its time
  left looks ahead by the longest Time of them all. It says that no branch was seen once only if no
  silent worker has one either.
- A branch is dated by the end of the earliest batch that reached it.

### Stopping and retiring
- Of workers that repeat each other, the one that has reached least is stopped first, then the one
  that started first, and then the last by name.
- A "Stop" counts as shown from the moment that it's advised for the build in the header, whichever
  page is open. It's gone when the advice changes or another build is shown.
- A repeat, or a report that's refused, never shows that its worker carries on. Nor does one that was
  read before the "Stop" was gone or you pressed r, whatever its date. A batch that began at that very
  moment didn't begin after it.
- A retired worker that's seen to carry on in other builds stands in there. In the build that has its
  mark, it's still "Retired" and stands in for nobody.
- Taking a mark off with r undoes only that mark. An earlier "Stop", or a mark in another build, still
  keeps the worker from standing in.

### The screen
- The limit is shown in the largest of days, hours and minutes that gives a whole number, so 24h is
  "1 day" and 90m is "90 minutes". It's shown even if there's no verdict.
- The what-if page has its own selection, which stays on its worker. If no worker is running, it gives
  no wait or verdict, and Space, s and Enter do nothing.
- The key s takes off even a silent worker's tick, in that build. It ticks a retired worker only while
  that's listed.
- In the workers' table, Reached and Alone are rounded from 1,000,000 and Once from 100,000, as in 1.2M
  or 123k, however wide the screen is. A time that doesn't fit there says "yrs" for "years".
- A name is shortened between whole characters, so a cell of under five columns may have no room for
  both of its ends.
- The reason under the workers' table has two rows, and drops the clauses that don't fit. At 80 columns
  it cuts a name that's longer than about 150 characters.
- With too few rows, the overview leaves out the reason. If that isn't enough, it leaves out the chances
  and the counts instead, and then shortens a guess. The what-if page gives each wait and verdict in one
  line, with the limit in its title and no time left, and then just the waits.
- With too few columns, "Seen once" rounds the inputs beside it and then leaves them out, a time in the
  future says "ahead" for "from now", and the workers' title drops its first counts.
