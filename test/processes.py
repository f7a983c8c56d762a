#!/usr/bin/env python3
"""Mistreats the built program's real processes."""
import ctypes
import os
import signal
import subprocess
import time
from concurrent.futures import ThreadPoolExecutor
from functools import partial
from pathlib import Path

from surveyor import finish, start

PTRACE_SEIZE = 0x4206
DESCRIPTORS_FOR_ONE_HELPER = 15  # This includes the surveyor's own.
DESCRIPTORS_FOR_EACH_MORE = 4  # These are three pipes and a pidfd.

start = partial(start, "top", stderr=subprocess.STDOUT)
finish = partial(finish, within=30)


def wait_for(condition):
    deadline = time.monotonic() + 30
    while not (result := condition()):
        assert time.monotonic() < deadline
        time.sleep(0.01)
    return result


def status(pid):
    """Returns a process's state and its parent, or None if it's gone."""
    try:
        state, parent = Path(f"/proc/{pid}/stat").read_bytes().rsplit(b")", 1)[1].split()[:2]
    except OSError:
        return None
    return state.decode(), int(parent)


def helpers_of(surveyor):
    pids = [int(name) for name in os.listdir("/proc") if name.isdigit()]
    return [pid for pid in pids if (found := status(pid)) and found[1] == surveyor.pid]


def is_in_subfolder(pid):
    try:
        return any(os.readlink(fd).endswith("top/sub") for fd in Path(f"/proc/{pid}/fd").iterdir())
    except OSError:
        return False


def stalled_helper(surveyor):
    return wait_for(lambda: next(filter(is_in_subfolder, helpers_of(surveyor)), None))


def is_dead(pid):
    return (status(pid) or "Z")[0] == "Z"


def a_killed_helper_is_replaced_at_once():
    surveyor = start("--timeout=1h", "--helpers=1", "--stall=listing:1=sub")
    os.kill(stalled_helper(surveyor), signal.SIGKILL)
    finish(surveyor, 0, "lost its helper; recovered", "Complete: 21 entries")


def no_helper_outlives_the_surveyor():
    for ending, phrases in [(signal.SIGTERM, ["Incomplete"]), (signal.SIGKILL, [])]:
        surveyor = start("--timeout=1h", "--helpers=1", "--stall=listing=sub")
        helper = stalled_helper(surveyor)
        surveyor.send_signal(ending)
        finish(surveyor, -ending, *phrases)
        wait_for(lambda: is_dead(helper))


def suspending_the_surveyor_is_not_blamed_on_the_tree():
    for number in range(5000):
        os.makedirs(f"busy/top/{number}/sub")
    surveyor = start("--timeout=1s", "--retries=0", cwd="busy")
    for _ in range(8):
        time.sleep(0.02)
        surveyor.send_signal(signal.SIGSTOP)
        time.sleep(1.1)
        surveyor.send_signal(signal.SIGCONT)
    assert "stalled" not in finish(surveyor, 0, "Complete: 10,000 entries")


def abandoned_helpers_leak_no_descriptors():
    surveyor = start("--timeout=100ms", "--retries=50", "--stall=branch:5=sub", descriptors=128)
    finish(surveyor, 0, "slow branch", "Complete: 21 entries")


def a_survey_makes_do_with_the_helpers_that_start():
    surveyor = start("--helpers=100", descriptors=128)
    finish(surveyor, 0, "a helper didn't start", "Complete: 21 entries")


def replacing_stalled_helpers_does_not_use_up_the_pool():
    surveyor = start("--helpers=1", "--timeout=500ms", "--stall=entry:1=sub", descriptors=16)
    finish(surveyor, 0, "Complete: 21 entries")


def under_any_limit_stalls_leave_as_many_helpers_as_fit():
    def falls_short(case):
        descriptors, helpers = case
        room = 1 + (descriptors - DESCRIPTORS_FOR_ONE_HELPER) // DESCRIPTORS_FOR_EACH_MORE
        stalls = [f"--stall=entry:1=sub/{number}" for number in range(6)]
        surveyor = start(f"--helpers={helpers}", "--timeout=200ms", "--retries=50", *stalls, descriptors=descriptors)
        left = helpers - surveyor.communicate(timeout=60)[0].count("a helper didn't start")
        return surveyor.returncode != 0 or left < min(helpers, room)

    cases = [(DESCRIPTORS_FOR_ONE_HELPER + spare, helpers) for spare in range(20) for helpers in (1, 2, 5)]
    with ThreadPoolExecutor(16) as threads:
        mistakes = [case for case, is_wrong in zip(cases, threads.map(falls_short, cases)) if is_wrong]
    assert not mistakes, (f"{len(mistakes)} of {len(cases)} cases", mistakes)


def a_helper_that_never_ends_is_not_waited_for():
    # A parent doesn't see a traced process end until the tracer has collected it. To the surveyor,
    # that's just like one that's stuck in the kernel.
    surveyor = start("--timeout=3s", "--helpers=1", "--stall=listing:1=sub", "--stall=entry:1=sub/7")
    helper = stalled_helper(surveyor)
    is_traced = ctypes.CDLL(None).ptrace(PTRACE_SEIZE, helper, None, None) == 0
    finish(surveyor, 0, "Complete: 21 entries")
    if is_traced:
        assert os.waitpid(helper, 0)[1] == signal.SIGKILL
    else:
        Path(os.environ["SKIP_FILE"]).write_text("the last case needs ptrace")


os.makedirs("top/sub")
for number in range(20):
    Path(f"top/sub/{number}").touch()

a_killed_helper_is_replaced_at_once()
no_helper_outlives_the_surveyor()
suspending_the_surveyor_is_not_blamed_on_the_tree()
abandoned_helpers_leak_no_descriptors()
a_survey_makes_do_with_the_helpers_that_start()
under_any_limit_stalls_leave_as_many_helpers_as_fit()
replacing_stalled_helpers_does_not_use_up_the_pool()
a_helper_that_never_ends_is_not_waited_for()
