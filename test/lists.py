#!/usr/bin/env python3
"""Has the built program list what's unsurveyed in real trees."""
import os
import signal
import subprocess
from pathlib import Path

from surveyor import finish, start

STALL_SUB = ["--timeout=2s", "--retries=0", "--stall=opening=sub"]


def expect_list(paths):
    written = Path("list").read_bytes()
    assert written == b"".join(path + b"\0" for path in sorted(paths)), written[:1000]


def any_name_is_listed_exactly():
    top = b"odd\xfe\n"
    names = [b"\xc3", b'"\\', b" ", b"\n", b"x" * 255, "é".encode(), "\U0010fe80".encode(), b"\x80", b"\xff"]
    paths = [top + b"/" + name for name in names]
    os.mkdir(top)
    for path in paths:
        Path(os.fsdecode(path)).touch()
    options = ["--timeout=2s", "--retries=0", "--branch-after=2", "--stall=branch=."]
    finish(start(top, "--unsurveyed=list", *options), 1, "never tried")
    expect_list(paths)
    subprocess.run(["xargs", "-0", "-a", "list", "ls", "-d", "--"], check=True, stdout=subprocess.DEVNULL)


def a_list_that_does_not_fit_leaves_the_old_one():
    Path("list").write_bytes(b"old\0")
    before = sorted(os.listdir())
    surveyor = start("top", "--unsurveyed=list", *STALL_SUB, file_size=5)
    finish(surveyor, 2, "can't write", "Incomplete")
    expect_list([b"old"])
    assert sorted(os.listdir()) == before


def only_a_file_that_can_be_replaced_whole_is_written():
    os.mkfifo("pipe")
    os.mkdir("folder")
    for name in ["pipe", "folder", "/dev/full", "nowhere/list"]:
        finish(start("top", "--unsurveyed", name), 2, "can't write", "Complete")
    finish(start("top", "--unsurveyed", os.devnull), 0)

    os.symlink("list", "link")
    finish(start("top", "--unsurveyed=link"), 0)
    expect_list([])


def the_tree_and_the_record_are_left_alone():
    finish(start(".", "--unsurveyed=list", cwd="top"), 2, "can't write", "inside")
    finish(start(os.path.abspath("top"), "--unsurveyed=list", cwd="top"), 2, "can't write", "inside")
    assert os.listdir("top") == ["sub"]
    finish(start(".", "--unsurveyed=../list", *STALL_SUB, cwd="top"), 1)
    expect_list([b"./sub/"])

    os.symlink("kept", "alias")
    finish(start("top", "--record=kept", "--unsurveyed=alias"), 2, "can't write", "Complete")
    finish(start("top", "--record=kept"), 0, "Resumed with 1 entry")


def a_report_that_is_lost_leaves_the_old_list_unless_its_reader_left():
    Path("list").write_bytes(b"old\0")
    with open("/dev/full", "w") as full:
        finish(start("top", "--unsurveyed=list", *STALL_SUB, stdout=full), 2)
    expect_list([b"old"])

    reader, writer = os.pipe()
    os.close(reader)
    finish(start("top", "--unsurveyed=list", *STALL_SUB, stdout=writer), 2)
    expect_list([b"top/sub/"])


def a_dead_folder_of_a_million_entries_is_listed_after_a_signal():
    os.mkdir("large")
    paths = [b"large/%d" % number for number in range(1_000_000)]
    for number, path in enumerate(paths):
        if number % 1000 == 0:
            Path(path.decode()).touch()
        else:
            os.link(paths[number - number % 1000], path)

    # The listing's helper is the only one, so it's over before the first stall.
    surveyor = start("large", "--unsurveyed=list", "--helpers=1", "--timeout=5s", "--stall=branch=.")
    assert "entry stalled" in surveyor.stderr.readline()
    surveyor.terminate()
    finish(surveyor, -signal.SIGTERM, "listed entries, never tried")
    expect_list(paths)


def the_helpers_leave_descriptors_for_the_list():
    for descriptors in range(24, 28):
        Path("list").write_bytes(b"old\0")
        finish(start("top", "--unsurveyed=list", "--helpers=20", *STALL_SUB, descriptors=descriptors), 1, "didn't start")
        expect_list([b"top/sub/"])


os.makedirs("top/sub")

any_name_is_listed_exactly()
a_list_that_does_not_fit_leaves_the_old_one()
only_a_file_that_can_be_replaced_whole_is_written()
the_tree_and_the_record_are_left_alone()
a_report_that_is_lost_leaves_the_old_list_unless_its_reader_left()
a_dead_folder_of_a_million_entries_is_listed_after_a_signal()
the_helpers_leave_descriptors_for_the_list()
