# Reviews

## 2027-01-09, at 9303495
I ran the built program on a terminal, and tried:
- Retiring, undoing it, restarts, two builds and the what-if page, and every page at sizes from 1 by 1.
- Logs that were repeated, rotated, replaced, rewritten or cut short, and folders and links that were
  swapped while in use.
- Bad and extreme reports, a million bad lines, and names with control, wide or combining characters.
- Wrong clocks, ended runs, 10,000 workers and 80,640 files.
- A simulated program with a known chance. It was 1 in 324, and the monitor said 1 in 318.

Nothing panicked, and I saw no wrong count. Unless an input below says otherwise, batches are of 60
seconds and 60,000 inputs, back to back until now, and every input reaches "common".

### Bugs, worst first
1. **If a stopped worker's clock is a little ahead, I'm told to stop the only one left.**
   - Input: ann has 600 batches and bob has 610. Bob's clock is 10 seconds ahead, and his last batch
     ended 5 real seconds ago. The monitor shows ann as "Keep: needed" and bob as "Stop: repeats". Stop
     bob, and leave the monitor open. He sends the batch that he was in: 5 seconds and 5,000 inputs,
     ending now by his clock, which also reaches b1 once.
   - Right: ann stays "Keep: needed", as she does if the clocks agree. Rule 5 in NOTES.md covers
     following the advice again as it changes, and makes no exception for clocks. README.md asks for
     clocks in step, but doesn't warn of this, and nothing on the screen shows that one is ahead.
   - Seen: bob is "More time" and ann is "Stop: repeats", so following the advice leaves nobody testing.
     The same happens with a whole last batch and a clock that's 90 seconds ahead.
2. **A folder with a file for each batch takes minutes to open, where seconds would do.**
   - Input: a week of 8 workers, with 1,000 branches in each report. That's 80,640 reports and 2 GB,
     each in its own file, such as run/w3-517.jsonl.
   - Right: README.md allows "any number of files", and the same reports in 8 files are shown in 5 s.
   - Seen: "Reading reports" for 119 s before any figure. Three days' worth took 22 s, so the time
     grows with the square of the run's length. The monitor saves nothing, so each start pays it.
   - Likewise, 10,000 reports of the same 2,000 branches took 44 s if each was from a different worker,
     4 s from 1,000 workers, and 1.3 s from 10.
3. **While the first backlog is read, the what-if page says "No worker is running."** This one is minor.
   - Input: 860 MB of reports from 8 workers that are all running. Press w as the monitor starts.
   - Right: it doesn't know yet, so it should say nothing about them, as the overview does.
   - Seen: "No worker is running.", under the header's "Reading reports", until the backlog was read.

### For the owner to decide
README.md or NOTES.md allows each of these. I saw each happen, and each could hurt a user.
- **A clock that's ahead takes a "Retired" mark off, and that worker then stands in for others.** Bob
  has reached all that ann has and more, and his clock is 10 seconds ahead. I retired him, and he sent
  a last batch of 5 seconds. He became "Keep", and ann, the only one running, "Stop: repeats".
- **One long batch keeps a dead worker running for a day.** Bob once reported a batch of 8 hours, as
  after a machine's sleep, and has sent nothing for 10 hours. He's "Keep", he adds to the pace, and ann,
  the only one running, is "Stop: repeats".
- **The what-if page counts on a retired worker unless it's ticked.** Only bob and cy reach x. With bob
  retired, cy is "Keep: needed", yet ticking cy alone leaves "0 branches" behind.
- **The last worker to crash is never "Check: silent".** With bob retired and ann dead for an hour, the
  header says "No worker is running", but ann is "More time" and the title has nobody to check.
- **Restarting the monitor forgets who was stopped.** After bug 1's reports, with the clocks in step, a
  new monitor marks ann "Stop: repeats".
- **Reports can be left out with no problem listed.** That happened to logs in a subfolder, and to logs
  named a.jsonl.old, a.jsonl.1.br, a.jsonl.2027-Jan-08, a.JSONL or a.ndjson. It also happened to the
  unread line of a log that was named by itself and then rotated.
- **After going back to an older build, the monitor stays on the abandoned one.** It says "No worker is
  running" while the workers report on the older build.
- **Two workers with the same seed hide each other's finds.** Ann finds a branch every minute, for even
  odds within 42 s. Add bob with the same hits, and it's a guess of "10 h or more", with 9% for the hour.
- **One short batch lengthens the wait tenfold.** Ten batches of an hour, each with 100 branches seen
  once, give 25 s. One more batch, of a second, makes that 4 min.
