#!/usr/bin/env python3
"""Keeps, kills and resumes the built program's surveys of real trees."""
import os
import signal
import subprocess
import time
from functools import partial
from pathlib import Path

from surveyor import finish, start, totals

start = partial(start, stderr=subprocess.STDOUT)


def any_name_survives():
    top, folder = b"odd\xfe\n", b"\xff\n"
    names = [b"\xc3", b'"\\', b" ", b"x" * 255, "\U0010fe80".encode(), b"\x80"]
    os.makedirs(top + b"/" + folder)
    for name in names:
        Path(os.fsdecode(b"/".join([top, folder, name]))).write_bytes(name)
    kept = [top, b"--record=odd\xfd"]
    finish(start(*kept, "--timeout=1s", "--retries=0", "--branch-after=2", b"--stall=branch=" + folder), 1)
    resumed = finish(start(*kept), 0, "Resumed with 1 entry", "Complete: 7 entries")
    assert totals(resumed) == totals(finish(start(top), 0))
    finish(start(".", b"--record=../odd\xfd", cwd=top), 0, "Resumed with 7 entries")


def a_record_is_free_as_soon_as_its_surveyor_is_killed():
    surveyor = start("top", "--record=killed", "--timeout=1m", "--stall=opening=sub")
    time.sleep(5)
    finish(start("top", "--record=killed"), 2, "in use")

    # A helper that's stuck in the kernel would outlive the surveyor, along with all it has open.
    holders = set()
    for folder in Path("/proc").glob("[0-9]*"):
        try:
            holders |= {int(folder.name) for fd in (folder / "fd").iterdir() if os.readlink(fd) == os.path.realpath("killed")}
        except OSError:
            pass
    surveyor.kill()
    assert holders == {surveyor.pid}, holders
    finish(surveyor, -signal.SIGKILL)
    finish(start("top", "--record=killed"), 0, "Resumed with 1 entry", "Complete: 101 entries")


def a_record_that_cannot_grow_costs_no_report():
    assert "Totals" not in finish(start("top", "--record=cramped", file_size=0), 2, "can't keep")
    assert not os.path.exists("cramped")
    os.symlink("cramped", "link")
    finish(start("top", "--record=link", file_size=0), 2, "can't keep")
    assert os.path.islink("link")
    finish(start("top", "--record=cramped", file_size=1000), 2, "can't keep", "Complete: 101 entries")

    before = Path("cramped").read_bytes()
    assert "Totals" not in finish(start("top", "--record=cramped", file_size=0), 2, "can't keep")
    assert Path("cramped").read_bytes() == before
    finish(start("top", "--record=cramped"), 0, "Complete: 101 entries")


def a_record_that_is_removed_midway_is_missed():
    surveyor = start("top", "--record=removed", "--timeout=2s", "--stall=opening:2=sub")
    assert "opening stalled" in surveyor.stdout.readline()
    os.remove("removed")
    finish(surveyor, 2, "can't keep", "Complete: 101 entries")


def only_a_regular_file_can_be_a_record():
    os.mkfifo("pipe")
    os.mkdir("folder")
    for name in ["pipe", "folder", os.devnull, "nowhere/kept"]:
        assert "Totals" not in finish(start("top", "--record", name), 2, "can't keep")


def a_million_entries_add_seconds():
    for folder in range(1000):
        os.makedirs(f"large/{folder}")
        Path(f"large/{folder}/0").write_bytes(bytes(folder))
        for number in range(1, 999):
            os.link(f"large/{folder}/0", f"large/{folder}/{number}")

    def timed(*options):
        began = time.monotonic()
        output = finish(start("large", *options), 0, "Complete: 1,000,000 entries")
        return totals(output), time.monotonic() - began

    expected, plain = timed()
    for _ in ["keeping", "resuming"]:
        found, taken = timed("--record=whole")
        assert found == expected and taken < plain + 20, (found, plain, taken)

    for ending, delay in [(signal.SIGTERM, 0.2), (signal.SIGKILL, 0.3), (signal.SIGKILL, 1.05), (signal.SIGKILL, 1.3)]:
        surveyor = start("large", "--record=pieces", "--helpers=1")
        time.sleep(delay)
        surveyor.send_signal(ending)
        surveyor.communicate(timeout=120)
    assert timed("--record=pieces")[0] == expected


os.makedirs("top/sub")
for number in range(100):
    Path(f"top/sub/{number}").touch()

any_name_survives()
a_record_is_free_as_soon_as_its_surveyor_is_killed()
a_record_that_cannot_grow_costs_no_report()
a_record_that_is_removed_midway_is_missed()
only_a_regular_file_can_be_a_record()
a_million_entries_add_seconds()
