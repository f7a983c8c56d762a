#!/usr/bin/env python3
"""Makes the built program's real system calls hang, crawl and fail, by way of strace."""
import os
import re
import shutil
import signal
import subprocess
import sys
from collections import Counter
from concurrent.futures import ThreadPoolExecutor
from pathlib import Path

ASK, OPEN, LIST, CLOSE = "%%stat", "openat2", "getdents64", "close"
HANG = "delay_enter=3600s"


def strace(*options, survey, tag=""):
    """Runs a survey under strace, and returns its exit code, report and notices.

    Runs that overlap each need a tag, which keeps their files apart.
    """
    # With -D the surveyor is our own child, so it's seen to end while its helpers still hang.
    command = ["strace", "-D", "-f", "-qq", "-o", f"trace{tag}", *options, os.environ["PROGRAM"], *survey.split()]
    with open(f"report{tag}", "w") as report, open(f"notices{tag}", "w") as notices:
        surveyor = subprocess.Popen(command, stdout=report, stderr=notices, start_new_session=True)
    try:
        exit_code = surveyor.wait(timeout=60)
    finally:
        try:
            os.killpg(surveyor.pid, signal.SIGKILL)  # This ends strace, which lets the helpers die.
        except ProcessLookupError:
            pass
    lines = Path(f"notices{tag}").read_text().splitlines()
    rows = [" ".join(line.split()) for line in Path(f"report{tag}").read_text().splitlines()]
    return exit_code, rows, [line for line in lines if not line.startswith("strace: ")]


def survey_with(call, fault, *names, survey="top"):
    """Injects the fault wherever the call is given one of these names, or a folder open at one."""
    return strace(*(f"--trace-path={name}" for name in names), f"--inject={call}:{fault}", survey=survey)


def expect(run, exit_code, notices, *rows):
    assert run[0] == exit_code and run[2] == notices and all(row in run[1] for row in rows), run


def an_entry_that_hangs_costs_only_itself():
    expect(
        survey_with(ASK, HANG, "e3", survey="top --timeout=2s --retries=1 --branch-after=2"),
        1,
        ["survey: top/sub/e3: entry stalled"] * 2,
        "e3 entry stalled 2 times; given up",
        "top/sub/e3 this entry, and anything below it",
        "bytes in files 247 247 B",
        "Incomplete: 8 entries counted, 1 part unsurveyed.",
    )


def an_entry_that_fails_is_named_and_not_counted():
    for error, words in [("EIO", "input/output error"), ("ENOENT", "no such file or directory")]:
        expect(
            survey_with(ASK, f"error={error}", "e3"),
            1,
            [],
            f"e3 entry failed ({words}); given up",
            "top/sub/e3 this entry, and anything below it",
            "bytes in files 247 247 B",
            "Incomplete: 8 entries counted, 1 part unsurveyed.",
        )


def a_job_may_outlast_the_timeout_if_each_call_returns():
    run = survey_with(ASK, "delay_enter=500ms", *ENTRIES, survey="top --timeout=3s --retries=0")
    expect(run, 0, [], "Complete: 9 entries counted.")
    assert Path("trace").read_text().count("DELAYED") == len(ENTRIES)


def a_folder_that_will_not_open_is_given_up_after_its_retries():
    for fault, words in [(HANG, "stalled"), ("error=EIO", "failed (input/output error)")]:
        expect(
            survey_with(OPEN, fault, "sub", survey="top --timeout=2s --retries=1"),
            1,
            ["survey: top/sub: opening stalled"] * 2 if fault == HANG else [],
            f"sub opening {words} 2 times; given up",
            "top/sub whatever wasn't listed in this folder",
            "Incomplete: 1 entry counted, 1 part unsurveyed.",
        )


def names_that_each_replacement_lists_again_count_once():
    # Each helper gets the folder's names, and hangs when it asks for more.
    expect(
        survey_with(LIST, HANG + ":when=2+", "top/sub", survey="top --timeout=2s --retries=1 --helpers=1"),
        1,
        ["survey: top/sub: listing stalled"] * 2,
        "top/sub whatever wasn't listed in this folder",
        "bytes in files 255 255 B",
        "Incomplete: 9 entries counted, 1 part unsurveyed.",
    )


def whichever_call_hangs_the_blame_goes_to_what_it_was_about():
    # The calls are taken from a trace, so this covers any that the helper or its runtime makes.
    os.makedirs("small/a/b")
    for name in ["small/a/x", "small/a/b/y"]:
        Path(name).touch()
    paths = [f"--trace-path={name}" for name in ["small/.", "small/a", "small/a/b"]]
    survey = "small --helpers=1 --timeout=2s --retries=0"
    expect(strace("--decode-fds=path", *paths, survey=survey), 0, [], "Complete: 4 entries counted.")

    calls, counts = [], Counter()
    pattern = r'^\d+ +(\w+)\(\w+<([^>]*)>(?:, "([^"]*)")?'
    for call, folder, name in re.findall(pattern, Path("trace").read_text(), re.M):
        counts[call] += 1
        calls.append((call, counts[call], os.path.relpath(Path(folder, name))))
    assert {subject for _, _, subject in calls} == {"small", *map(str, Path("small").rglob("*"))}, calls

    def first_blamed(call, number):
        notices = strace(*paths, f"--inject={call}:{HANG}:when={number}", survey=survey, tag=f"-{call}-{number}")[2]
        return notices[0].split(": ")[1] if notices else None

    with ThreadPoolExecutor(16) as threads:
        blamed = list(threads.map(lambda case: first_blamed(*case[:2]), calls))
    mistakes = [(*case, culprit) for case, culprit in zip(calls, blamed) if culprit != case[2]]
    assert not mistakes, (f"{len(mistakes)} of {len(calls)} calls", mistakes)


def a_close_that_hangs_is_blamed_on_its_folder_and_loses_no_answer():
    expect(
        survey_with(CLOSE, HANG, "top/sub", survey="top --timeout=2s --retries=1"),
        0,
        ["survey: top/sub: closing stalled"] * 2,
        "sub closing stalled 2 times; nothing lost",
        "Complete: 9 entries counted.",
    )


def what_failed_in_an_earlier_run_has_recovered_once_it_answers():
    for call, fault, name, row in [
        (ASK, "error=EIO", "e3", "e3 entry failed (input/output error); recovered"),
        (LIST, "error=EIO", "top/sub", "sub listing failed (input/output error); recovered"),
    ]:
        survey = "top --record=failed --retries=0"
        assert survey_with(call, fault, name, survey=survey)[0] == 1
        expect(strace(survey=survey), 0, [], row, "bytes in files 255 255 B", "Complete: 9 entries counted.")
        os.remove("failed")


def a_folder_that_contains_itself_counts_once():
    os.makedirs("damaged/loop")
    Path("damaged/f").touch()
    expect(
        survey_with(OPEN, "poke_enter=@arg2=2e00", "loop", survey="damaged --unsurveyed=loops"),  # It opens ".".
        1,
        [],
        "loop opening failed (it contains itself) 3 times; given up",
        "files 1",
        "folders 1",
        "Incomplete: 2 entries counted, 1 part unsurveyed.",
    )
    assert Path("loops").read_bytes() == b"damaged/loop/\0"


def a_working_folder_that_hangs_is_not_waited_for():
    run = survey_with(OPEN, HANG, ".", survey="top --record=unplaced")
    expect(run, 2, ["survey: can't keep the survey in unplaced: no helper could find the working folder"])


def a_file_that_hangs_is_refused_and_a_folder_that_hangs_goes_by_its_spelling():
    os.symlink("top/sub", "to-sub")

    def hanging(name, survey):
        return strace(f"--trace-path={name}", f"--inject=%file:{HANG}", survey=survey, tag=f"-{name}")

    with ThreadPoolExecutor(3) as threads:
        record = threads.submit(hanging, "hung-record", "top --record=hung-record")
        paths = threads.submit(hanging, "hung-list", "top --record=unstarted --unsurveyed=hung-list")
        folder = threads.submit(hanging, "to-sub", "to-sub --timeout=1s --retries=0 --record=spelled --unsurveyed=left")
    assert record.result() == (2, [], ["survey: can't keep the survey in hung-record: looking it up hangs"])
    assert paths.result() == (2, [], ["survey: can't write what's unsurveyed to hung-list: looking it up hangs"])
    assert not os.path.exists("unstarted")
    assert folder.result()[0] == 1 and os.path.exists("spelled") and os.path.exists("left"), folder.result()


def a_complete_record_only_looks_the_folder_up():
    for _ in range(2):
        expect(strace("--trace=%file", survey="top --record=complete"), 0, [], "Complete: 9 entries counted.")
    visits = [line for line in Path("trace").read_text().splitlines() if '"top' in line and "execve(" not in line]
    assert all("O_PATH" in line for line in visits), visits


def only_helpers_touch_the_tree(survey):
    # The compiler checks our own code for this, but not the runtime that starts it.
    expect(strace("--trace=%file", survey=survey), 0, [], "Complete: 9 entries counted.")
    calls = [line.split(maxsplit=1) for line in Path("trace").read_text().splitlines()]
    surveyor = calls[0][0]
    helpers = {pid for pid, call in calls if "--as-helper" in call}
    visitors = {pid for pid, call in calls if '"top' in call and not call.startswith("execve(")}
    assert visitors and visitors <= helpers - {surveyor}, calls


if not shutil.which("strace") or subprocess.run(["strace", "-o", "trace", "true"]).returncode != 0:
    Path(os.environ["SKIP_FILE"]).write_text("this needs strace, and the right to use it")
    sys.exit()

# Each size is a power of two, so the total says exactly which entries were counted.
ENTRIES = [f"e{number}" for number in range(8)]
os.makedirs("top/sub")
for number, name in enumerate(ENTRIES):
    Path("top/sub", name).write_bytes(bytes(1 << number))

an_entry_that_hangs_costs_only_itself()
an_entry_that_fails_is_named_and_not_counted()
a_job_may_outlast_the_timeout_if_each_call_returns()
a_folder_that_will_not_open_is_given_up_after_its_retries()
names_that_each_replacement_lists_again_count_once()
whichever_call_hangs_the_blame_goes_to_what_it_was_about()
a_close_that_hangs_is_blamed_on_its_folder_and_loses_no_answer()
what_failed_in_an_earlier_run_has_recovered_once_it_answers()
a_folder_that_contains_itself_counts_once()
only_helpers_touch_the_tree("top")
only_helpers_touch_the_tree("top --record=kept")
os.mkdir("records")
os.symlink("records", "linked")
only_helpers_touch_the_tree("top --record=linked/kept")
only_helpers_touch_the_tree("top --record=linked/other --unsurveyed=linked/list")
a_working_folder_that_hangs_is_not_waited_for()
a_file_that_hangs_is_refused_and_a_folder_that_hangs_goes_by_its_spelling()
a_complete_record_only_looks_the_folder_up()
