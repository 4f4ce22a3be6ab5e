#!/usr/bin/env python3
"""Writes the reports of a made-up run that began three days ago, to try the monitor on."""
import argparse
import json
import math
import os
import random
import time
from datetime import datetime, timezone

HOUR = 3600
BATCH = HOUR // 2


def area(file, size, steepness):
    """Gives each branch of a file the chance that one input reaches it. Deep ones are rare."""
    return {f"{file}:{10 + 3 * n}": (1 + n / 20) ** -steepness for n in range(size)}


SHALLOW = area("lexer.c", 120, 3)
PARSER = SHALLOW | area("parser.c", 900, 6.5)

# Each has its inputs a second, the branches it can reach, and how many hours ago it began and ended.
WORKERS = {
    "grammar": (300, PARSER | area("eval.c", 1500, 5.6), 72, 0),
    "unicode": (900, SHALLOW | area("utf8.c", 150, 6), 72, 0),
    "mutate-1": (2500, PARSER, 72, 0),
    "mutate-2": (2400, PARSER, 72, 0),
    "bytes": (9000, SHALLOW, 72, 0),
    "numbers": (700, SHALLOW | area("float.c", 60, 4), 72, 20),
    "nesting": (400, SHALLOW, 1, 0),
}


def poisson(mean):
    if mean > 30:
        return max(0, round(random.gauss(mean, math.sqrt(mean))))
    count, left = 0, mean - random.expovariate(1)
    while left > 0:
        count, left = count + 1, left - random.expovariate(1)
    return count


def write_report(folder, build, worker, ended, seconds):
    pace, chances, _, _ = WORKERS[worker]
    inputs = round(pace * seconds * random.uniform(0.95, 1.05))
    hits = {branch: min(inputs, poisson(chance * inputs)) for branch, chance in chances.items()}
    report = {
        "build": build,
        "worker": worker,
        "batch": int(ended),
        "ended": datetime.fromtimestamp(ended, timezone.utc).isoformat(),
        "seconds": seconds,
        "inputs": inputs,
        "hits": {branch: count for branch, count in hits.items() if count},
    }
    with open(os.path.join(folder, f"{worker}.jsonl"), "a") as log:
        print(json.dumps(report), file=log)


def main():
    parser = argparse.ArgumentParser(description=__doc__)
    parser.add_argument("folder")
    parser.add_argument("--live", action="store_true", help="go on reporting for ten minutes")
    options = parser.parse_args()
    os.makedirs(options.folder, exist_ok=True)
    if os.listdir(options.folder):
        parser.error("the folder has to be new or empty")
    random.seed(1)

    now = time.time()
    for worker, (_, _, began, ended) in WORKERS.items():
        for ago in range(began * HOUR - BATCH, ended * HOUR - 1, -BATCH):
            build = "4be1d07" if ago >= 60 * HOUR else "9f3c2e1"
            write_report(options.folder, build, worker, now - ago, BATCH)

    for _ in range(300 if options.live else 0):
        time.sleep(2)
        for worker, (_, _, _, ended) in WORKERS.items():
            if ended == 0:
                write_report(options.folder, "9f3c2e1", worker, time.time(), 2)


if __name__ == "__main__":
    main()
