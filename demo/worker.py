#!/usr/bin/env python3
"""A small worker to copy from. It tests Python's reader of shell lines for five minutes."""
import json
import os
import random
import shlex
import sys
import time
from collections import Counter
from datetime import datetime, timezone

BUILD = "shlex-1"  # Change this whenever the code under test changes. A commit's hash will do.
BATCHES, BATCH_SECONDS = 60, 5


def try_one_input():
    """Returns the branches that one random input reached. Put your own generator here."""
    reached = set()

    def note_line(frame, _event, _argument):
        reached.add(f"{os.path.basename(frame.f_code.co_filename)}:{frame.f_lineno}")
        return note_line

    text = "".join(chr(random.randrange(128)) for _ in range(4))
    sys.settrace(note_line)
    try:
        shlex.split(text, comments=True)
    except ValueError:
        pass  # A random line may well have an unclosed quote.
    sys.settrace(None)
    return reached


folder, name = sys.argv[1:]
for _ in range(BATCHES):
    began, inputs, hits = time.monotonic(), 0, Counter()
    while time.monotonic() < began + BATCH_SECONDS:
        hits.update(try_one_input())
        inputs += 1

    report = {
        "build": BUILD,
        "worker": name,
        "batch": int(time.time()),
        "ended": datetime.now(timezone.utc).isoformat(),
        "seconds": round(time.monotonic() - began, 3),
        "inputs": inputs,
        "hits": hits,
    }
    with open(os.path.join(folder, f"{name}.jsonl"), "a") as log:
        print(json.dumps(report), file=log)
