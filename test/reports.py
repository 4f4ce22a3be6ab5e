"""Writes reports of the build b1, for the scripts beside this file."""
import json
from datetime import datetime, timezone


def now():
    return datetime.now(timezone.utc)


def encode_hits(counts):
    """This is a step of its own, so that many reports can share one long list of branches."""
    return json.dumps(counts, separators=(",", ":"))


def report_line(worker, batch, ended, hits, seconds=60, inputs=1000):
    """Returns a line of a log. `hits` comes from encode_hits."""
    return (
        f'{{"build": "b1", "worker": "{worker}", "batch": {batch}, "ended": "{ended.isoformat()}", '
        f'"seconds": {seconds}, "inputs": {inputs}, "hits": {hits}}}\n'
    )
