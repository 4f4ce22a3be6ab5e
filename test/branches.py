#!/usr/bin/env python3
"""Gives the built program a worker that has reached 1,234,567 branches with long names, at 80 columns."""
from reports import encode_hits, now, report_line
from terminal import Monitor

BRANCHES, SEEN_ONCE = 1_234_567, 123_456

hits = encode_hits({
    f"third_party/libjson/src/parser/expression.c:{line}": 1 if line < SEEN_ONCE else 9
    for line in range(BRANCHES)
})
with open("run.jsonl", "w") as log:
    log.write(report_line("fuzz-parser-grammar-02", 1, now(), hits, inputs=1_000_000))

with Monitor("run.jsonl", columns=80, rows=24) as monitor:
    monitor.wait_for(r"fuzz-par…ammar-02 60 s 17k 1\.2M 1\.2M 123k More time", seconds=120)
    monitor.press("b")
    monitor.wait_for(r"1,234,567 branches.* third_party/libjs…\S*\.c:1000000 .* fuzz-\S*…\S*-02 ", seconds=120)
    monitor.press("w ")
    monitor.wait_for(r"\[x\] fuzz-parser-grammar-02 .* Left behind 1,234,567 branches")
    monitor.press("\r")
    monitor.wait_for("1,234,567 branches that would be left behind")
    monitor.press("wwr")
    monitor.wait_for(r"1 retired.* 1\.2M 1\.2M 123k Retired")
    monitor.quit()
