#!/usr/bin/env python3
"""Ticks and retires some of 1,000 running workers that each find something, and share 3,000 branches."""
from reports import encode_hits, now, report_line
from terminal import Monitor

WORKERS, SHARED = 1000, 3000

ended = now()
shared = {f"src/parser.c:{line}": 7 for line in range(SHARED)}
with open("run.jsonl", "w") as log:
    for worker in range(WORKERS):
        hits = encode_hits(shared | {f"once {worker}": 1, f"twice {worker}": 2})
        log.write(report_line(f"w{worker:03}", 1, ended, hits, seconds=3_600_000, inputs=1_000_000))

# Each found one in 1,000 hours. Between them that's one an hour, and even odds in 41.6 minutes.
with Monitor("--limit", "42m", "run.jsonl", columns=80, rows=24) as monitor:
    monitor.wait_for(r"Within your limit of 42 minutes, for about 9\.\d h", seconds=120)
    monitor.press("w" + " \x1b[B" * 20)
    monitor.wait_for(
        r"\[x\] w019 More time 42 days.* Unticked only .* Past your limit of 42 minutes.* 40 branches"
    )
    monitor.press("\r")
    monitor.wait_for(r"40 branches that would be left behind.* once 0 ")
    monitor.press("ww" + "r\x1b[H" * 3)
    monitor.wait_for(r"Within your limit of 42 minutes, for about 9\.\d h.* 997 to give more time, 0 to stop, 3 retired")
    monitor.press("ws")
    monitor.wait_for("Left behind 6 branches")
    monitor.quit()
