# Reviews

## 2027-01-09, at 9303495
I ran the built program on a terminal, and tried:
- Retiring, undoing it, restarts, two builds and the what-if page, and every page at sizes from 1 by 1.
- Logs that were repeated, rotated, replaced, rewritten or cut short, and folders and links that were
  swapped while in use.
- Bad and extreme reports, a million bad lines, and names with control, wide or combining characters.
- Wrong clocks, ended runs, 10,000 workers and 80,640 files.
- A simulated program with a known chance. It was 1 in 324, and the monitor said 1 in 318.

Nothing panicked, and I saw no wrong count. Unless an input below says otherwise, batches are of 60
seconds and 60,000 inputs, back to back until now, and every input reaches "common".

### Bugs, worst first
1. **If a stopped worker's clock is a little ahead, I'm told to stop the only one left.**
   - Input: ann has 600 batches and bob has 610. Bob's clock is 10 seconds ahead, and his last batch
     ended 5 real seconds ago. The monitor shows ann as "Keep: needed" and bob as "Stop: repeats". Stop
     bob, and leave the monitor open. He sends the batch that he was in: 5 seconds and 5,000 inputs,
     ending now by his clock, which also reaches b1 once.
   - Right: ann stays "Keep: needed", as she does if the clocks agree. Rule 5 in NOTES.md covers
     following the advice again as it changes, and makes no exception for clocks. README.md asks for
     clocks in step, but doesn't warn of this, and nothing on the screen shows that one is ahead.
   - Seen: bob is "More time" and ann is "Stop: repeats", so following the advice leaves nobody testing.
     The same happens with a whole last batch and a clock that's 90 seconds ahead.
2. **A folder with a file for each batch takes minutes to open, where seconds would do.**
   - Input: a week of 8 workers, with 1,000 branches in each report. That's 80,640 reports and 2 GB,
     each in its own file, such as run/w3-517.jsonl.
   - Right: README.md allows "any number of files", and the same reports in 8 files are shown in 5 s.
   - Seen: "Reading reports" for 119 s before any figure. Three days' worth took 22 s, so the time
     grows with the square of the run's length. The monitor saves nothing, so each start pays it.
   - Likewise, 10,000 reports of the same 2,000 branches took 44 s if each was from a different worker,
     4 s from 1,000 workers, and 1.3 s from 10.
3. **While the first backlog is read, the what-if page says "No worker is running."** This one is minor.
   - Input: 860 MB of reports from 8 workers that are all running. Press w as the monitor starts.
   - Right: it doesn't know yet, so it should say nothing about them, as the overview does.
   - Seen: "No worker is running.", under the header's "Reading reports", until the backlog was read.

### For the owner to decide
README.md or NOTES.md allows each of these. I saw each happen, and each could hurt a user.
- **A clock that's ahead takes a "Retired" mark off, and that worker then stands in for others.** Bob
  has reached all that ann has and more, and his clock is 10 seconds ahead. I retired him, and he sent
  a last batch of 5 seconds. He became "Keep", and ann, the only one running, "Stop: repeats".
- **One long batch keeps a dead worker running for a day.** Bob once reported a batch of 8 hours, as
  after a machine's sleep, and has sent nothing for 10 hours. He's "Keep", he adds to the pace, and ann,
  the only one running, is "Stop: repeats".
- **The what-if page counts on a retired worker unless it's ticked.** Only bob and cy reach x. With bob
  retired, cy is "Keep: needed", yet ticking cy alone leaves "0 branches" behind.
- **The last worker to crash is never "Check: silent".** With bob retired and ann dead for an hour, the
  header says "No worker is running", but ann is "More time" and the title has nobody to check.
- **Restarting the monitor forgets who was stopped.** After bug 1's reports, with the clocks in step, a
  new monitor marks ann "Stop: repeats".
- **Reports can be left out with no problem listed.** That happened to logs in a subfolder, and to logs
  named a.jsonl.old, a.jsonl.1.br, a.jsonl.2027-Jan-08, a.JSONL or a.ndjson. It also happened to the
  unread line of a log that was named by itself and then rotated.
- **After going back to an older build, the monitor stays on the abandoned one.** It says "No worker is
  running" while the workers report on the older build.
- **Two workers with the same seed hide each other's finds.** Ann finds a branch every minute, for even
  odds within 42 s. Add bob with the same hits, and it's a guess of "10 h or more", with 9% for the hour.
- **One short batch lengthens the wait tenfold.** Ten batches of an hour, each with 100 branches seen
  once, give 25 s. One more batch, of a second, makes that 4 min.

## 2027-01-09, at 8058957
The code is the same as in the review above, so I looked elsewhere, and didn't try its bugs again. I ran
the built program on a terminal, and tried:
- Following the advice as a new build arrives, and workers that test two builds in turn.
- JSON as other tools write it: repeated keys, exponents, nulls, other date formats, a byte order mark,
  CRLF, UTF-16 and deep nesting. Also `seconds` in the wrong unit, adding up to over 36,000 years.
- Logs with blank lines, and logs that are overwritten at each batch, or truncated under their writer.
- Odd names for files and folders, one log named three ways, and 20,000 paths with 1,024 descriptors.
- Pipes, Ctrl-Z, a hang-up, resizing, bursts of keys and long scrolling pages.
- A million branches with reports arriving, 5,000 builds, and 3 million reports. Each opened in under
  5 s, in one run.

Nothing panicked. The inputs below have the same defaults as those above, and all clocks are in step.

### Bugs, worst first
1. **If a stopped worker's last batch is for a new build, I'm told to stop the only one left.**
   - Input: ann and bob each have 60 batches of 10 minutes and 600,000 inputs in build b1, the last of
     which ended almost 10 minutes ago. Both have moved on to b2, but haven't yet reported on it. The
     monitor shows ann as "Keep: needed" and bob as "Stop: repeats". Stop bob, and leave the monitor
     open. Ann reports her batch for b2. A second later, bob reports the one that he was in, also for
     b2, which reaches x once.
   - Right: ann isn't marked "Stop". She stays "Keep: needed" if those two reports are for b1. Rule 5
     in NOTES.md makes no exception for builds. Nor does its rule that a worker which has been marked
     "Stop" stands in for no other until it reports a batch that began after the mark was gone.
   - Seen: the screen moves to b2 by itself, where bob is "More time" and ann is "Stop: repeats". So
     following the advice leaves nobody testing. It's the same if I pressed r on bob as I stopped him,
     and ann also gets "Stop" if he doesn't reach x.
   - With batches of 60 seconds, it takes longer. Ann has 600 in b1 and bob has 601, and bob is "Stop:
     repeats". Her first for b2 ends 5 s after I stop him, and his only one 40 s after. At her fifth,
     she's "Stop: repeats" and he's "More time: new".
2. **A report can be dropped, with no problem listed, if a log that ends in a blank line is rewritten.**
   This one is narrow.
   - Input: ann writes each report over the last in run/ann.jsonl, followed by an empty line. Batch 9
     reaches a1 once. Three seconds later she writes batch 10, which reaches a2 once, and so is one
     byte longer.
   - Right: 120k inputs and 3 branches, which is what's shown without the empty line. The report is at
     the given path, so rule 6 covers it. NOTES.md allows a rewrite to be missed only if the last line
     that was read is still where it was, and both of this file's lines have changed or moved.
   - Seen: 60k inputs, 2 branches and "There are no problems.", still so 15 s later. The report is also
     lost if she deletes the file and makes a new one, where the disk reuses the inode, as ext4 did.

### For the owner to decide
README.md or NOTES.md allows each of these, or says nothing. I saw each happen, and each could hurt a user.
- **Workers that test two builds in turn can all be told to stop.** Only ann reaches x in "asan", and
  only bob does in "release". Bob is "Stop: repeats" in the first, and ann in the second. Neither page
  says that the other build needs that worker.
- **One slow batch turns the verdict.** Ann has 600 batches and two branches that were seen once, for
  even odds within 3.5 h. After one batch of only 3,000 inputs, as when an input hangs, it's 2.9 days and
  "Past your limit of 1 day".
- **Processes that share a worker's name count at the pace of one.** Eight of them, numbering their
  batches by the time as README.md suggests, give 1k inputs/s, 28 h and "Past your limit", with no
  problem listed. With a name each, the same work gives 8k inputs/s, 3.5 h and "Within your limit".
- **Time between batches is left out of the waits.** Ann's batches end 230 s apart, and she has 12
  branches that were seen once. The monitor says 35 min, "Within your limit of 1 hour" and 70% for the
  next hour. By the clock, the same estimate is over 2 h, and about 27%.
- **A date that was refused and sent again comes back at a restart.** Ann dated batch 599 just over 24
  hours ahead, and sent it again with the right date, as README.md says she can. She was "More time". A
  monitor that was started once the wrong date was within the bound counted that one, and listed the
  right one as a conflict. She was then "Check: silent", and the wait went from 38 min to a guess of 10 h.
- **A worker that's too new to judge still stands in for others.** Ann has run for 10 days at 1k
  inputs/s, and bob for a minute at 1 input/s. Both reach only "common", and it's ann who is "Stop:
  repeats". Once she has stopped, the guess goes from 10 days and "Past your limit" to 60 s and "Within".
- **A bad line is listed again at each rotation.** One bad line and three rotations gave "4 problems".
  Three of them point to lines that are good reports now.
