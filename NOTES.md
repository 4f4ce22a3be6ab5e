# Notes

## Open questions
- **What does a report look like?** SPEC.md gives no format. Here it's a line of JSON in a file.
  Besides the counts, it has a batch number, to tell a repeat from a new batch that happens to be
  alike, and says when the batch ended and how long it took, to turn inputs into time.
- **What if two reports for one batch differ?** The first one read is kept, and the other is listed
  as a problem. A worker that restarts has to carry on its numbering, or take a new name.
- **Should the monitor stop workers itself?** It only recommends, and changes no file or process.

## Rules that must always hold
1. A branch that several workers reached is one discovery.
2. A report that arrives again changes nothing.
3. Counts from different builds are never mixed.
4. However long it has been quiet, I'm never told that nothing remains.
5. If I stop every worker that I'm told to stop, each branch that they reached has also been reached
   by a worker that's still running.
6. No report is dropped without my being told.
