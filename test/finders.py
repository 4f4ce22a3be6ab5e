#!/usr/bin/env python3
"""Gives the built program 1,000 workers that each find something, of which half stopped early."""
from terminal import Monitor

WORKERS, BATCHES = 1000, 100

with open("run.jsonl", "w") as log:
    for worker in range(WORKERS):
        day = 1 + worker % 2
        for batch in range(BATCHES):
            rare = f',"once {worker}":1,"twice {worker}":2' if batch == 0 else ""
            log.write(
                f'{{"build":"b1","worker":"w{worker}","batch":{batch},"ended":"2020-01-0{day}T00:00:00Z",'
                f'"seconds":3600,"inputs":1000,"hits":{{"main":1000{rare}}}}}\n'
            )

# The 500 that ran to the end each found one in 100 hours, which makes one every 12 minutes.
with Monitor("run.jsonl") as monitor:
    monitor.wait_for(r"within 8 min, and 9 in 10 within 28 min.*Seen once +1,000", seconds=120)
    monitor.quit()
