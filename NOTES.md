# Notes

## Open questions
- **Whose is a branch that two workers each reached once?** It has been seen twice, and it counts as
  half of such a branch in each one's record, even if the other is silent.
- **Does rule 6 cover a report that's taken away before it's read?** If a log is emptied, is removed
  from a folder, or is named by itself and rotated, the reports since the last poll are lost and
  nothing is listed. Rule 6 is taken to be about the reports that are still at the paths given. The
  monitor could list each such event, but it can't tell whether anything was lost, so routine
  clearing up would raise problems too.
- **Should the monitor save who it has told to stop?** It saves nothing, so a new one trusts a worker
  that you stopped until that one falls silent. If the overlaps change in that time, it can mark the
  worker that was standing in, against rule 5.
- **What should one wrong date do?** Dates are taken as given. A report that's dated next year stays
  its worker's latest, so the worker is silent and out of the forecast until then, whatever else it
  sends. One from 1970 makes its build the oldest. Such reports could be listed as problems instead,
  but then a machine with a wrong clock would have none of its hits counted.
- **Should one very short batch be able to change the wait tenfold?** If each of a worker's batches
  has branches that were seen once, every such branch is a find. Once any batch has none, most are
  taken to have come together. After ten half-hour batches with 100 each, a one-second batch with none
  takes the wait from 12 s to 2 min. The alternative is to assume that they came together only when
  the batches clearly show it, which would err toward short waits.
- **Should a link that leads out of a folder be followed?** It's listed as "access is denied", and
  naming the link itself works. Following it would let whoever writes there choose what's read.

## Rules that must always hold
1. A branch that several workers reached is one discovery.
2. A report that arrives again changes nothing.
3. Counts from different builds are never mixed.
4. However long it has been quiet, and however the workers come and go, I'm never shown a chance of
   zero, or told that nothing remains.
5. If I stop every worker that I'm told to stop, each branch that they reached has also been reached
   by a worker that's still running. That includes following the advice again as it changes, while
   the monitor stays open.
6. No report is dropped without my being told.
7. While a running worker has a branch that was seen once, starting, stopping or speeding up a worker
   that reaches only branches which the others have seen three times or more changes neither wait,
   nor the chance for the next hour, day or week.

## Other rules
- Of two different reports for one batch, the first one read is kept, and the other is listed as a
  problem.
- The monitor only recommends. It stops no worker, and changes no file.
- A worker is running if its latest batch tried some inputs, and is dated within three times its
  longest batch, plus a minute, of now. Any other is shown as silent, even if you stopped it.
- If no worker is running, the pace, the forecast and the advice are those of the moment that the run
  ended, which is when work was last reported. The forecast is for the workers that worked until
  then, even those that have since sent a batch with no inputs. If they all have, its waits are in
  inputs, and it gives no chance for the next hour, day or week.
- The waits and all the chances describe the running workers, each by its own record and at its own
  pace. One worker's inputs never earn another's finds. The next input is any running worker's, in
  proportion to their paces.
- "Seen once" and "seen twice" mean in the whole build, so a silent worker's hits count there.
- The pace comes from each running worker's latest batch.
- A worker gets more time if it has branches that were seen once, and has as many for its time as
  the running workers do on average.
- It also gets more time until it has run for five minutes, and for a tenth as long as any running
  worker.
- Of workers that repeat each other, the one that has reached least is stopped first, then the one
  that started first, and then the last by name.
- A worker that has been marked "Stop" stands in for no other until it reports a batch that began
  after the mark was gone, since it may have been stopped.
- If no running worker has a branch that was seen once, the forecast is made as if they had one
  between them, from their inputs and pace alone, and is called a guess. It says that no branch was
  seen once only if no silent worker has one either.
- The build that started last is shown, unless the user has gone back to an older one.
- While a backlog is being read, the figures stay as they were and the build can't be changed.
- A branch is dated by the end of the earliest batch that reached it. A count of 0 isn't a hit.
- Hits are taken as given, even if they outnumber the inputs. Unknown fields are skipped.
- A folder's rotated logs are read too, if just a number or a date follows `.jsonl`, as in
  ann.jsonl.1 or ann.jsonl-20270108. Its subfolders aren't.
- A compressed log, such as ann.jsonl.2.gz, is listed as a problem, even if its reports were counted
  before it was compressed.
- A last line that's still unfinished at the next poll is listed as a problem until it's finished.
- A file that's replaced or rewritten is read again. That's missed if it's rewritten in place and
  also grows between two polls, and the last line that was read is still where it was.
- Reports stay counted, and bad lines stay listed, until the monitor is restarted. It saves nothing.
- A path that's missing at the start is an error. One that goes missing later is listed as a problem.
