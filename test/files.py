#!/usr/bin/env python3
"""Gives the built program three days of 8 workers' reports, in 8 files and then in one for each batch."""
import os
import shutil
from datetime import timedelta

from reports import encode_hits, now, report_line
from terminal import Monitor

WORKERS, BATCHES, BRANCHES = 8, 4320, 1000
OVERVIEW = (
    r"Inputs tried 2\.1G .* Branches reached 1,001 .* Seen once 0 .* Seen twice 0 "
    r".* 8 workers: 0 to give more time, 7 to stop .* w0 3 days 1k 1,001 0 0 Keep: needed "
    r".* w1 3 days 1k 1,001 0 0 Stop: repeats "
)

hits = encode_hits({"common": 60_000} | {f"parser.c:{line}": 9 for line in range(BRANCHES)})


def processor_seconds():
    """Unlike the clock, this doesn't count the time that the other scripts take from the program."""
    times = os.times()
    return times.children_user + times.children_system


def open_run(file_name):
    """Returns how long the program worked to show the overview."""
    os.mkdir("run")
    last_ended = now()
    for worker in range(WORKERS):
        for batch in range(BATCHES):
            ended = last_ended - timedelta(minutes=BATCHES - 1 - batch)
            with open(f"run/{file_name(worker, batch)}.jsonl", "a") as log:
                log.write(report_line(f"w{worker}", batch, ended, hits, inputs=60_000))

    before = processor_seconds()
    with Monitor("run", columns=80, rows=24) as monitor:
        monitor.wait_for(OVERVIEW, seconds=120)
        monitor.quit()
    shutil.rmtree("run")
    return processor_seconds() - before


quick = open_run(lambda worker, batch: f"w{worker}")
slow = open_run(lambda worker, batch: f"w{worker}-{batch}")
assert slow <= 2 * quick, f"it took {slow:.1f} s, against {quick:.1f} s from {WORKERS} files"
