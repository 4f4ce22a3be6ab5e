#!/usr/bin/env python3
"""Gives the built program 1,000 workers that each find something, of which half stopped early."""
from datetime import datetime, timezone

from reports import encode_hits, report_line
from terminal import Monitor

WORKERS, BATCHES = 1000, 100

with open("run.jsonl", "w") as log:
    for worker in range(WORKERS):
        ended = datetime(2020, 1, 1 + worker % 2, tzinfo=timezone.utc)
        for batch in range(BATCHES):
            rare = {f"once {worker}": 1, f"twice {worker}": 2} if batch == 0 else {}
            hits = encode_hits({"main": 1000} | rare)
            log.write(report_line(f"w{worker}", batch, ended, hits, seconds=3600))

# The 500 that ran to the end each found one in 100 hours, which makes one every 12 minutes.
with Monitor("run.jsonl") as monitor:
    monitor.wait_for(r"within 8 min, and 9 in 10 within 28 min.*Seen once +1,000", seconds=120)
    monitor.quit()
