#!/usr/bin/env python3
"""Runs the built program with a standard error that nobody reads."""
import os
import pty
import signal
import subprocess
import termios
import time
from concurrent.futures import ThreadPoolExecutor
from pathlib import Path

STALL_FOR_LONG = ["--timeout=200ms", "--stall=entry=d1/f1", "--retries=1000"]


class PausedTerminal:
    def __init__(self):
        self.reader, self.writer = pty.openpty()
        termios.tcflow(self.writer, termios.TCOOFF)  # This is what Ctrl-S does.


def start(name, *options, stderr, stdout=subprocess.PIPE):
    command = [os.environ["PROGRAM"], "top", f"--record={name}.rec", f"--unsurveyed={name}.left", *options]
    return subprocess.Popen(command, stdout=stdout, stderr=stderr, text=True)


def finish(surveyor, within):
    try:
        return surveyor.communicate(timeout=within)[0], surveyor.returncode
    finally:
        surveyor.kill()


def expect_saved(name):
    report, exit_code = finish(start(name, stderr=None), within=60)
    assert exit_code == 0 and "Resumed with 5,099 entries" in report, (name, report)


def a_kill_loses_nothing_that_was_found_in_good_time(name, stream):
    surveyor = start(name, *STALL_FOR_LONG, stderr=stream.writer)
    time.sleep(12)
    surveyor.kill()
    surveyor.communicate()
    expect_saved(name)


def sigterm_saves_reports_lists_and_ends(name, stream):
    surveyor = start(name, *STALL_FOR_LONG, stderr=stream.writer)
    time.sleep(12)
    surveyor.terminate()
    report, exit_code = finish(surveyor, within=10)
    assert exit_code == -signal.SIGTERM and "Incomplete: 5,099 entries counted" in report, (name, report)
    assert Path(f"{name}.left").read_bytes() == b"top/d1/f1\0"
    expect_saved(name)


for folder in range(100):
    os.makedirs(f"top/d{folder}")
    for number in range(50):
        Path(f"top/d{folder}/f{number}").touch()

CASES = [a_kill_loses_nothing_that_was_found_in_good_time, sigterm_saves_reports_lists_and_ends]
STREAMS = [PausedTerminal]
with ThreadPoolExecutor(len(CASES) * len(STREAMS)) as threads:
    runs = [threads.submit(case, f"{case.__name__}-{kind.__name__}", kind()) for case in CASES for kind in STREAMS]
for run in runs:
    run.result()
