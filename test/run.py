#!/usr/bin/env python3
"""Gives the built program reports as it runs, and checks what it draws."""
import json

from terminal import Monitor

report = dict(
    build="b1", worker="ann", batch=1, ended="2027-01-08T12:00:00Z", seconds=60, inputs=500, hits={}
)
with open("run.jsonl", "w") as log:
    print(json.dumps(report), file=log)

with Monitor("run.jsonl") as monitor:
    monitor.wait_for("Build b1")
    with open("run.jsonl", "a") as log:
        print(json.dumps(dict(report, batch=2, hits={"a": 1, "b": 2})), file=log)
    monitor.wait_for("1 in 1k")
    monitor.quit()
