#!/usr/bin/env python3
"""Gives the built program 64 workers that each reach 50,000 branches, and 200,000 small reports."""
import os
from datetime import datetime, timezone

from reports import encode_hits, report_line
from terminal import Monitor

WORKERS, BRANCHES, SMALL_BATCHES = 64, 50_000, 3125
ENDED = datetime(2020, 1, 1, tzinfo=timezone.utc)

os.mkdir("run")
everything = encode_hits({f"src/parser.c:{line}": 7 for line in range(BRANCHES)})
one_branch = encode_hits({"src/parser.c:0": 9})
for worker in range(WORKERS):
    with open(f"run/{worker}.jsonl", "w") as log:
        log.write(report_line(f"w{worker}", 0, ENDED, everything))
        for batch in range(SMALL_BATCHES):
            log.write(report_line(f"w{worker}", 1 + batch, ENDED, one_branch))

with Monitor("run") as monitor:
    monitor.wait_for(r"Inputs tried +200M.*Branches reached +50,000.*63 to stop", seconds=120)
    monitor.press("b")
    monitor.wait_for("50,000 branches, newest first")
    monitor.quit()
