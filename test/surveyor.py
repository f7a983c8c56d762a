"""What the scripts share: starting the built program, waiting for it, and reading its totals."""
import os
import re
import resource
import subprocess


def start(*arguments, descriptors=None, file_size=None, **settings):
    """Starts a survey under these limits. Each of its streams is a pipe, unless settings has another."""
    command = [os.environ["PROGRAM"], *arguments]
    if descriptors is not None:  # A shell sets this one, since preexec_fn isn't safe beside threads.
        command = ["sh", "-c", f'ulimit -n {descriptors} && exec "$@"', "sh", *command]
    if file_size is not None:
        settings["preexec_fn"] = lambda: resource.setrlimit(resource.RLIMIT_FSIZE, (file_size, file_size))
    pipes = {"stdout": subprocess.PIPE, "stderr": subprocess.PIPE}
    return subprocess.Popen(command, encoding="utf-8", **{**pipes, **settings})


def finish(surveyor, exit_code, *phrases, within=120):
    """Expects a survey to end with this code, having said these phrases. Returns what its pipes had."""
    try:
        output = "".join(filter(None, surveyor.communicate(timeout=within)))
    finally:
        surveyor.kill()
    assert surveyor.returncode == exit_code, (surveyor.args, surveyor.returncode, output)
    assert all(phrase in output for phrase in phrases), (surveyor.args, output)
    return output


def totals(output):
    """Returns a report's counts of files, folders, links, others and bytes."""
    section = re.search(r"Totals\n(  .*\n){5}", output)[0]
    return [int(re.search(r"[\d,]+", row)[0].replace(",", "")) for row in section.splitlines()[1:]]
