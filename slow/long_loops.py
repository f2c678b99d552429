#!/usr/bin/env python3
"""Watches running totals of 1,000 rounds with the built program, $PROGRAM. It takes three minutes,
and leaves its files in the working folder."""
import os
import re
import sys
import time
from concurrent.futures import ThreadPoolExecutor

sys.path.append(os.path.join(os.path.dirname(os.path.abspath(__file__)), "..", "test"))
from support import MISMATCH
from watching import MERGED, TOTAL, running_total

MAX_BYTES, MAX_SECONDS = 300_000_000, 10


def peak_bytes(process):
    """Returns None once it has exited."""
    with open(f"/proc/{process.pid}/status") as status:
        found = re.search(r"VmHWM:\s*(\d+) kB", status.read())
    return found and int(found[1]) * 1024


def check(body, code, *findings):
    watch = running_total(1000, body)
    watch.job.wait()
    ended, peak = time.monotonic(), 0
    with ThreadPoolExecutor(1) as pool:
        report = pool.submit(watch.ends_with, code, *findings)
        while not report.done() and peak < MAX_BYTES:
            try:
                peak = peak_bytes(watch.watcher) or peak
            except (FileNotFoundError, ProcessLookupError):
                break
            time.sleep(0.002)
        seconds = time.monotonic() - ended
        if peak >= MAX_BYTES:
            watch.watcher.kill()  # It might take all of the machine's memory.
    print(f"{body}: {peak // 1_000_000} MB, and {seconds:.1f} s after the job's end")
    assert peak < MAX_BYTES and seconds < MAX_SECONDS
    print(report.result().splitlines()[-1])


with ThreadPoolExecutor(2) as pool:
    for result in [pool.submit(check, TOTAL, 1, MISMATCH), pool.submit(check, MERGED, 0)]:
        result.result()
