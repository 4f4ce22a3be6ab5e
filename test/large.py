#!/usr/bin/env python3
"""Gives the built program 64 workers that each reach 50,000 branches, and 200,000 small reports."""
import os

from terminal import Monitor

WORKERS, BRANCHES, SMALL_BATCHES = 64, 50_000, 3125


def report(worker, batch, hits):
    return (
        f'{{"build":"b1","worker":"w{worker}","batch":{batch},"ended":"2020-01-01T00:00:00Z",'
        f'"seconds":60,"inputs":1000,"hits":{{{hits}}}}}\n'
    )


os.mkdir("run")
everything = ",".join(f'"src/parser.c:{line}":7' for line in range(BRANCHES))
for worker in range(WORKERS):
    with open(f"run/{worker}.jsonl", "w") as log:
        log.write(report(worker, 0, everything))
        log.writelines(report(worker, 1 + batch, '"src/parser.c:0":9') for batch in range(SMALL_BATCHES))

with Monitor("run") as monitor:
    monitor.wait_for(r"Inputs tried +200M.*Branches reached +50,000.*63 to stop", seconds=120)
    monitor.press("b")
    monitor.wait_for("50,000 branches, newest first")
    monitor.quit()
