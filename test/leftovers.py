#!/usr/bin/env python3
"""Runs the built program, $PROGRAM, on jobs and tests that leave something running."""
import itertools
import json
import os
import signal
import subprocess
import tempfile
import time
from concurrent.futures import ThreadPoolExecutor


def shell(script, **settings):
    return {"run": ["bash", "-c", script], **settings}


class Run:
    def __init__(self, test, jobs={}):
        self.folder = tempfile.mkdtemp(dir=".")
        with open(f"{self.folder}/stack.json", "w") as file:
            tests = {"t": {**test, "needs": list(jobs)}}
            json.dump({"services": {}, "jobs": jobs, "tests": tests}, file)
        self.program = subprocess.Popen(
            [os.environ["PROGRAM"], "t"], cwd=self.folder, stdout=subprocess.PIPE, text=True
        )

    def read_pid(self, name):
        path, deadline = f"{self.folder}/{name}", time.monotonic() + 60
        while not (os.path.exists(path) and os.path.getsize(path)):
            assert time.monotonic() < deadline, f"{name} wasn't written"
            time.sleep(0.01)
        return int(open(path).read())

    def finish(self, code=0):
        report = self.program.communicate(timeout=120)[0]
        assert self.program.returncode == code, report
        return report

    def delay_the_killing(self, seconds):
        """The command has paused its parent, which does the killing, by way of SLOW_TO_KILL."""
        parent = self.read_pid("parent")
        time.sleep(seconds)
        os.kill(parent, signal.SIGCONT)


# It stands in for a child that takes long to die, as one with gigabytes of memory does.
SLOW_TO_KILL = "sleep 30 & sleep 0.2; kill -STOP $PPID; echo $PPID > parent"


def test_a_try_that_passed_in_time():
    run = Run(shell(f"mkdir tried || exit 1; {SLOW_TO_KILL}", timeout="3s", retries=1))
    run.delay_the_killing(3.5)
    assert run.finish().endswith("PASSED: the test t exited with code 0 on try 1 of 2\n")


# How a command ends, and what the report says of it.
ENDINGS = [
    ("exit 0", "exited with code 0"),
    ("exit 7", "exited with code 7"),
    ("kill -9 $$", "was killed by SIGKILL"),
    ("sleep 30", "ran out of time"),
]


def run_as(subject, script):
    command = shell(script, timeout="3s")
    return Run(command) if subject == "try" else Run(shell("true"), {"seed": command})


def expect_result(run, subject, ending):
    if ending == "exited with code 0":
        code, last_line = 0, "PASSED: the test t exited with code 0"
    elif subject == "try":
        code, last_line = 1, f"FAILED: the test t {ending}"
    else:
        code, last_line = 3, f"SETUP FAILED: seed {ending}"
    report = run.finish(code)
    assert report.endswith(last_line + "\n"), report
    return report


def check_slow_killing(subject, ending):
    """The result is the command's own, though its leftovers last until after its timeout."""
    run = run_as(subject, f"{SLOW_TO_KILL}; {ending[0]}")
    run.delay_the_killing(3.5)
    expect_result(run, subject, ending[1])


def check_each(check, *choices):
    with ThreadPoolExecutor(16) as pool:
        list(pool.map(lambda case: check(*case), itertools.product(*choices)))


test_a_try_that_passed_in_time()
check_each(check_slow_killing, ["job", "try"], ENDINGS)
