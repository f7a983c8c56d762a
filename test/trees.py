#!/usr/bin/env python3
"""Surveys real trees with the built program, and compares its totals with find's."""
import os
import subprocess

from surveyor import finish, start, totals


def totals_by_find(top):
    listing = subprocess.check_output(["find", "-H", top, "-mindepth", "1", "-printf", "%y %s\n"], text=True)
    rows = [line.split() for line in listing.splitlines()]
    counts = [sum(kind == wanted for kind, _ in rows) for wanted in "fdl"]
    return [*counts, len(rows) - sum(counts), sum(int(size) for kind, size in rows if kind == "f")]


def expect_complete(top, *options):
    report = finish(start(*options, "--", top), 0)
    assert totals(report) == totals_by_find(b"./" + os.fsencode(top)), report


def make_file(path, size=0):
    with open(path, "wb") as file:
        file.truncate(size)


# Odd names, every kind of entry, and links that lead out of the tree or round in a circle.
os.makedirs(b"-odd\xfe/\xff\n/empty")
for name in [b"\xff\n/\xc3", b'"\\', b"-n", b" ", b"x" * 255, "\U0010fe80".encode(), b"\x80"]:
    make_file(b"-odd\xfe/" + name, len(name))
make_file(b"-odd\xfe/sparse", 1 << 33)
os.mkfifo(b"-odd\xfe/pipe")
os.link(b"-odd\xfe/-n", b"-odd\xfe/second name")
for name, target in [(b"out", b"/"), (b"loop", b"."), (b"dangling", b"nowhere")]:
    os.symlink(target, b"-odd\xfe/" + name)
os.symlink(b"-odd\xfe", "odd")
expect_complete(b"-odd\xfe")
expect_complete("odd")

surveyor = start("odd", "--timeout=2s", "--retries=0", b"--stall=entry=\xff\n", stderr=subprocess.DEVNULL)
finish(surveyor, 1, "\n  odd/\\xff\\x0a  this entry")

# A folder that takes many batches to list, whose first batch is reported by three helpers.
os.mkdir("wide")
for number in range(50_000):
    make_file(f"wide/{number}", number % 7)
expect_complete("wide", "--timeout=1s", "--retries=5", "--stall=listing:2=.", "--stall=entry:1=777")

# Paths that are longer than the system accepts.
subprocess.check_call(["mkdir", "-p", "deep" + "/twenty-letters-a-level" * 300])
expect_complete("deep")
subprocess.check_call(["rm", "-r", "deep"])
