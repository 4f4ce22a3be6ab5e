#!/usr/bin/env python3
"""Has several workers report to the built program at once, and checks what it draws."""
import os
import threading
import time

from reports import encode_hits, now, report_line
from terminal import Monitor

WORKERS, BATCHES = 4, 50


def work(number):
    """Writes each report twice: in halves to the worker's own log, and whole to a shared one."""
    with open(f"run/{number}.jsonl", "ab", 0) as own, open("run/all.jsonl", "ab", 0) as shared:
        for batch in range(BATCHES):
            hits = encode_hits({"main": 1000, f"rare {number} {batch}": 1})
            line = report_line(f"w{number}", batch, now(), hits).encode()
            own.write(line[:40])
            time.sleep(0.05)
            own.write(line[40:])
            shared.write(line)


os.mkdir("run")
with Monitor("run") as monitor:
    monitor.wait_for("Waiting for the first report")
    workers = [threading.Thread(target=work, args=[number]) for number in range(WORKERS)]
    for worker in workers:
        worker.start()
    for worker in workers:
        worker.join()

    monitor.wait_for(r"Inputs tried +200k.*Branches reached +201.*Seen once +200.*Seen twice +0")
    monitor.press("p")
    monitor.wait_for("There are no problems")

    os.mkfifo("run/pipe.jsonl")
    monitor.wait_for("run/pipe.jsonl: ")
    monitor.quit()
