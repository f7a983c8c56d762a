#!/usr/bin/env python3
"""Runs the built program with a standard error that nobody reads."""
import contextlib
import os
import pty
import resource
import signal
import socket
import termios
import time
from concurrent.futures import ThreadPoolExecutor
from pathlib import Path

from surveyor import finish, start

STALL_FOR_LONG = ["--timeout=200ms", "--stall=entry=d1/f1", "--retries=1000"]
STALL_BRIEFLY = ["--timeout=2s", "--stall=entry=d1/f1", "--retries=1"]
NOTICE = "survey: top/d1/f1: entry stalled\n"


class Stream:
    def read_to_end(self):
        os.close(self.writer)
        chunks = []
        with contextlib.suppress(OSError):  # A terminal ends with an error.
            while chunk := os.read(self.reader, 65536):
                chunks.append(chunk)
        return b"".join(chunks).decode().lstrip("\0").replace("\r", "")

    def fill(self):
        os.set_blocking(self.writer, False)
        with contextlib.suppress(BlockingIOError):
            while True:
                os.write(self.writer, bytes(4096))
        os.set_blocking(self.writer, True)


class FullPipe(Stream):
    def __init__(self):
        self.reader, self.writer = os.pipe()
        self.fill()


class FullSocket(Stream):
    def __init__(self):
        self.reader, self.writer = (end.detach() for end in socket.socketpair())
        self.fill()


class PausedTerminal(Stream):
    def __init__(self):
        self.reader, self.writer = pty.openpty()
        termios.tcflow(self.writer, termios.TCOOFF)  # This is what Ctrl-S does.

    def read_to_end(self):
        termios.tcflow(self.writer, termios.TCOON)
        return super().read_to_end()


def start_kept(name, *options, **streams):
    return start("top", f"--record={name}.rec", f"--unsurveyed={name}.left", *options, **streams)


def expect_saved(name):
    finish(start_kept(name, stderr=None), 0, "Resumed with 5,099 entries", within=60)


def a_kill_loses_nothing_that_was_found_in_good_time(name, stream):
    surveyor = start_kept(name, *STALL_FOR_LONG, stderr=stream.writer)
    time.sleep(12)
    surveyor.kill()
    surveyor.communicate()
    expect_saved(name)


def sigterm_saves_reports_lists_and_ends(name, stream):
    surveyor = start_kept(name, *STALL_FOR_LONG, stderr=stream.writer)
    time.sleep(12)
    surveyor.terminate()
    finish(surveyor, -signal.SIGTERM, "Incomplete: 5,099 entries counted", within=10)
    assert Path(f"{name}.left").read_bytes() == b"top/d1/f1\0"
    expect_saved(name)


def a_survey_ends_by_itself(name, stream):
    surveyor = start_kept(name, *STALL_BRIEFLY, stderr=stream.writer)
    finish(surveyor, 1, "Incomplete: 5,099 entries counted", within=60)
    assert os.get_blocking(stream.writer)


def a_reader_who_comes_back_gets_every_notice(name, stream):
    surveyor = start_kept(name, *STALL_BRIEFLY, "--retries=5", stderr=stream.writer)
    time.sleep(6)
    assert stream.read_to_end() == NOTICE * 6, name
    finish(surveyor, 1, within=10)


def notices_come_before_the_report_on_a_stream_that_has_both(name, stream):
    surveyor = start_kept(name, *STALL_BRIEFLY, stderr=stream.writer, stdout=stream.writer)
    time.sleep(12)
    output = stream.read_to_end()
    assert output.startswith(NOTICE * 2 + "Trouble spots\n") and output.endswith("unsurveyed.\n"), (name, output)
    finish(surveyor, 1, within=10)


def a_save_that_fails_holds_nothing_up(name, stream):
    surveyor = start_kept(name, *STALL_FOR_LONG, stderr=stream.writer)
    while not os.path.exists(f"{name}.rec") or os.path.getsize(f"{name}.rec") < 10_000:
        time.sleep(0.1)
    resource.prlimit(surveyor.pid, resource.RLIMIT_FSIZE, (1000, resource.RLIM_INFINITY))
    time.sleep(3)
    resource.prlimit(surveyor.pid, resource.RLIMIT_FSIZE, (resource.RLIM_INFINITY,) * 2)
    size = os.path.getsize(f"{name}.rec")
    time.sleep(5)
    is_saving = os.path.getsize(f"{name}.rec") > size
    surveyor.terminate()
    finish(surveyor, -signal.SIGTERM, "Incomplete: 5,099 entries", within=10)
    assert is_saving, name


for folder in range(100):
    os.makedirs(f"top/d{folder}")
    for number in range(50):
        Path(f"top/d{folder}/f{number}").touch()

CASES = [
    a_kill_loses_nothing_that_was_found_in_good_time,
    sigterm_saves_reports_lists_and_ends,
    a_survey_ends_by_itself,
    a_reader_who_comes_back_gets_every_notice,
    notices_come_before_the_report_on_a_stream_that_has_both,
    a_save_that_fails_holds_nothing_up,
]
STREAMS = [PausedTerminal, FullPipe, FullSocket]
with ThreadPoolExecutor(len(CASES) * len(STREAMS)) as threads:
    runs = [threads.submit(case, f"{case.__name__}-{kind.__name__}", kind()) for case in CASES for kind in STREAMS]
for run in runs:
    run.result()
