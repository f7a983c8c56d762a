#!/usr/bin/env python3
"""Has the built program list what's unsurveyed in real trees."""
import os
import resource
import signal
import subprocess
from pathlib import Path

STALL_SUB = ["--timeout=2s", "--retries=0", "--stall=opening=sub"]


def start(*arguments, limits=None, stdout=subprocess.PIPE, **settings):
    def set_limits():
        for kind, most in (limits or {}).items():
            resource.setrlimit(kind, (most, most))

    command = [os.environ["PROGRAM"], *arguments]
    return subprocess.Popen(command, stdout=stdout, stderr=subprocess.PIPE, preexec_fn=set_limits, **settings)


def finish(surveyor, exit_code, *phrases):
    try:
        output = b"".join(filter(None, surveyor.communicate(timeout=120))).decode()
    finally:
        surveyor.kill()
    assert surveyor.returncode == exit_code, (surveyor.returncode, output)
    assert all(phrase in output for phrase in phrases), output


def expect_list(paths):
    written = Path("list").read_bytes()
    assert written == b"".join(path + b"\0" for path in sorted(paths)), written[:1000]


def the_helpers_leave_descriptors_for_the_list():
    for descriptors in range(24, 28):
        Path("list").write_bytes(b"old\0")
        limits = {resource.RLIMIT_NOFILE: descriptors}
        finish(start("top", "--unsurveyed=list", "--helpers=20", *STALL_SUB, limits=limits), 1, "didn't start")
        expect_list([b"top/sub/"])


os.makedirs("top/sub")

the_helpers_leave_descriptors_for_the_list()
