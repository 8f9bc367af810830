#!/usr/bin/env python3
"""Runs the built program, $PROGRAM, on each way that SIGKILL can end a command that's being stopped.

The timeline has to say "had to be killed" exactly if the command was still there to be killed.
"""
import itertools
import json
import os
import signal
import subprocess
import tempfile
import time
from concurrent.futures import ThreadPoolExecutor

# What the command does on SIGTERM, and what the timeline should say of it.
REACTIONS = [
    ("kill -9 $$", "stopped, by SIGKILL"),
    ("sleep 0.3; kill -9 $$", "stopped, by SIGKILL"),
    ("", "had to be killed"),
]

# A child that ignores SIGTERM, or an outsider that holds the output, delays the news of the death.
COMPANY = ["alone", "child", "outsider"]


def read_pid(path):
    deadline = time.monotonic() + 60
    while not (os.path.exists(path) and os.path.getsize(path)):
        assert time.monotonic() < deadline, f"{path} wasn't written"
        time.sleep(0.01)
    return int(open(path).read())


def check(subject, reaction, company, is_hurried):
    trap, expected = reaction
    child = "trap '' TERM; sleep 60 & " if company == "child" else ""
    script = f"{child}trap '{trap}' TERM; echo up; echo $$ > pid; sleep 60 & wait"
    command = {"run": ["sh", "-c", script], "stop_timeout": "5s"}
    stack = {"services": {}, "tests": {"t": command}}
    if subject == "db":
        stack = {
            "services": {"db": {**command, "ready": [{"log": "up"}]}},
            "tests": {"t": {"run": ["sleep", "60"], "needs": ["db"]}},
        }

    folder = tempfile.mkdtemp(dir=".")
    with open(f"{folder}/stack.json", "w") as file:
        json.dump(stack, file)
    program = subprocess.Popen(
        [os.environ["PROGRAM"], "t"], cwd=folder, stdout=subprocess.PIPE, text=True
    )
    pid = read_pid(f"{folder}/pid")
    with open(f"/proc/{pid}/fd/1" if company == "outsider" else os.devnull, "w"):
        program.send_signal(signal.SIGINT)
        if is_hurried:
            time.sleep(3)
            program.send_signal(signal.SIGINT)
        code = program.wait(timeout=60)

    report = program.stdout.read()
    timeline = report.split("Timeline\n")[1].split("\n\n")[0]
    rows = [line.split(maxsplit=2) for line in timeline.splitlines()]
    ending = [event for _, name, event in rows if name == subject][-1]
    assert (code, ending) == (-signal.SIGINT, expected), (subject, trap, company, is_hurried, report)


cases = list(itertools.product(["db", "(test)"], REACTIONS, COMPANY, [False, True]))
with ThreadPoolExecutor(18) as pool:
    list(pool.map(lambda case: check(*case), cases))
