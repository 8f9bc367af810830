#!/usr/bin/env python3
"""Runs the built program, $PROGRAM, on jobs and tests that leave something running."""
import itertools
import json
import os
import signal
import subprocess
import tempfile
import time
from concurrent.futures import ThreadPoolExecutor

KILLED = "killed what it left running"


def shell(script, **settings):
    return {"run": ["bash", "-c", script], **settings}


class Run:
    def __init__(self, test, jobs={}, services={}):
        self.folder = tempfile.mkdtemp(dir=".")
        with open(f"{self.folder}/stack.json", "w") as file:
            tests = {"t": {**test, "needs": [*jobs, *services]}}
            json.dump({"services": services, "jobs": jobs, "tests": tests}, file)
        self.program = subprocess.Popen(
            [os.environ["PROGRAM"], "t"], cwd=self.folder, stdout=subprocess.PIPE, text=True
        )

    def read_pid(self, name):
        path, deadline = f"{self.folder}/{name}", time.monotonic() + 60
        while not (os.path.exists(path) and os.path.getsize(path)):
            assert time.monotonic() < deadline, f"{name} wasn't written"
            time.sleep(0.01)
        return int(open(path).read())

    def has(self, name):
        return os.path.exists(f"{self.folder}/{name}")

    def finish(self, code=0):
        report = self.program.communicate(timeout=120)[0]
        assert self.program.returncode == code, report
        return report

    def delay_the_killing(self, seconds):
        """The command has paused its parent, which does the killing, by way of SLOW_TO_KILL."""
        parent = self.read_pid("parent")
        time.sleep(seconds)
        os.kill(parent, signal.SIGCONT)


# It stands in for a child that takes long to die, as one with gigabytes of memory does.
SLOW_TO_KILL = "sleep 30 & sleep 0.2; kill -STOP $PPID; echo $PPID > parent"


def test_a_try_that_passed_in_time():
    run = Run(shell(f"mkdir tried || exit 1; {SLOW_TO_KILL}", timeout="3s", retries=1))
    run.delay_the_killing(3.5)
    assert run.finish().endswith("PASSED: the test t exited with code 0 on try 1 of 2\n")


def test_a_job_that_compresses_its_output():
    dump = shell("seq 100000 > >(gzip > {{dump.dir}}/rows.gz)")
    test = shell("set -o pipefail; gzip -dc {{dump.dir}}/rows.gz | cmp - <(seq 100000)")
    assert KILLED not in Run(test, {"dump": dump}).finish()


def test_a_test_that_prints_through_tee():
    run = Run(shell("exec > >(sleep 0.1; tee log); echo the sums differ; exit 1"))
    assert run.finish(1).startswith("the sums differ\n")


def test_the_next_try_begins_once_all_has_gone():
    first = "(sleep 0.2; touch flushed) & sleep 30 & echo $! > pid; exit 1"
    second = "test -e flushed && ! kill -0 $(cat pid) 2>/dev/null"
    script = f"if mkdir tried 2>/dev/null; then {first}; fi; {second}"
    assert Run(shell(script, retries=1, settle_time="1ms")).finish().count(KILLED) == 1


def test_the_second_is_no_part_of_a_timeout():
    seed = shell("sleep 30 & sleep 2.2", timeout="3s")
    test = shell("mkdir tried || exit 1; sleep 30 & sleep 2.2", timeout="3s", retries=1)
    assert Run(test, {"seed": seed}).finish().count(KILLED) == 2


# How a command ends, and what the report says of it.
ENDINGS = [
    ("exit 0", "exited with code 0"),
    ("exit 7", "exited with code 7"),
    ("kill -9 $$", "was killed by SIGKILL"),
    ("sleep 30", "ran out of time"),
]


def run_as(subject, script):
    command = shell(script, timeout="3s")
    return Run(command) if subject == "try" else Run(shell("true"), {"seed": command})


def expect_result(run, subject, ending):
    if ending == "exited with code 0":
        code, last_line = 0, "PASSED: the test t exited with code 0"
    elif subject == "try":
        code, last_line = 1, f"FAILED: the test t {ending}"
    else:
        code, last_line = 3, f"SETUP FAILED: seed {ending}"
    report = run.finish(code)
    assert report.endswith(last_line + "\n"), report
    return report


def check_slow_killing(subject, ending):
    """The result is the command's own, though its leftovers last until after its timeout."""
    run = run_as(subject, f"{SLOW_TO_KILL}; {ending[0]}")
    run.delay_the_killing(3.5)
    expect_result(run, subject, ending[1])


def time_of(event, report):
    return next(float(line.split("s")[0]) for line in report.splitlines() if event in line)


def has_gone(pid):
    return not os.path.exists(f"/proc/{pid}")


def has_exited(pid):
    try:
        with open(f"/proc/{pid}/stat") as file:
            return file.read().rpartition(")")[2].split()[0] == "Z"
    except (FileNotFoundError, ProcessLookupError):
        return True


# What's left, and whether it has to be killed. Each has work to finish, which SIGTERM would spoil.
FINISH = "sleep 0.3; echo last words; touch finished"
LEFTOVERS = [
    (f"({FINISH})", False),
    (f"({FINISH}; exit 1)", False),
    (f"({FINISH}; kill -9 0)", False),
    (f"setsid sh -c '{FINISH}'", False),
    (f"({FINISH}; sleep 3; touch survived)", True),
    (f"setsid sh -c '{FINISH}; trap \"\" TERM; sleep 3; touch survived'", True),
]


def check_leftover(subject, ending, leftover, is_output_held):
    """It gets its second and no more, the timeline says just what's so, and the result stands."""
    script, has_to_be_killed = leftover
    start = "echo $$ > pid; until test -e go; do sleep 0.01; done"
    run = run_as(subject, f"{start}; {script} & echo $! > left; {ending[0]}")
    pid = run.read_pid("pid")
    with open(f"/proc/{pid}/fd/1" if is_output_held else os.devnull, "w"):
        open(f"{run.folder}/go", "w").close()
        report = expect_result(run, subject, ending[1])
    assert run.has("finished") and not run.has("survived"), report
    assert has_gone(run.read_pid("left")), report
    assert report.count(KILLED) == has_to_be_killed, report
    assert not has_to_be_killed or time_of(KILLED, report) >= 1, report
    assert ("last words" in report) == (subject == "try" or ending[0] != "exit 0"), report


def check_takedown(subject, presses):
    """The leftovers of a command that has exited don't get its stop_timeout as well."""
    command = shell("trap '' TERM; sleep 50 & echo $! > left; echo $$ > pid", stop_timeout="40s")
    if subject == "try":
        run = Run({**command, "settle_time": "1m"})
    else:
        run = Run(shell("sleep 60"), {"seed": command})
    while not has_exited(run.read_pid("pid")):
        time.sleep(0.01)
    for _ in range(presses):
        run.program.send_signal(signal.SIGINT)
        time.sleep(0.3)
    report = run.finish(-signal.SIGINT)
    assert time_of(KILLED, report) < 20 and has_gone(run.read_pid("left")), report
    assert "exited with code 0" in report, report


def test_a_pause_while_an_outsider_holds_the_output():
    """The program can't run for a moment, as on a busy machine, and still knows what it killed."""
    run = run_as("job", "echo $$ > pid; until test -e go; do sleep 0.01; done")
    with open(f"/proc/{run.read_pid('pid')}/fd/1", "w"):
        open(f"{run.folder}/go", "w").close()
        for kind, pause in [(signal.SIGSTOP, 0.05), (signal.SIGCONT, 0.3)]:
            time.sleep(pause)
            run.program.send_signal(kind)
        assert KILLED not in run.finish()


def test_nothing_is_delayed_for_nothing():
    """Ten seconds would be lost if each of these jobs or tries waited, or each service's stop."""
    jobs = {f"j{n}": shell("true", needs=[f"j{n - 1}"] if n else []) for n in range(10)}
    test = shell("echo >> tries; test $(wc -l < tries) = 10", retries=9, settle_time="1ms")
    db = shell("sleep 30 & echo up; wait", ready=[{"log": "up"}])
    began = time.monotonic()
    report = Run(test, jobs, {f"db{n}": db for n in range(10)}).finish()
    assert time.monotonic() - began < 9 and KILLED not in report, report


def test_a_services_leftovers_get_no_time():
    db = shell("(sleep 0.7; touch finished) & exit 1", ready=[{"log": "up"}])
    run = Run(shell("true"), services={"db": db})
    assert KILLED not in run.finish(3) and not run.has("finished")


def check_each(check, *choices):
    with ThreadPoolExecutor(16) as pool:
        list(pool.map(lambda case: check(*case), itertools.product(*choices)))


test_a_try_that_passed_in_time()
test_a_job_that_compresses_its_output()
test_a_test_that_prints_through_tee()
test_the_next_try_begins_once_all_has_gone()
test_the_second_is_no_part_of_a_timeout()
check_each(check_slow_killing, ["job", "try"], ENDINGS)
check_each(check_leftover, ["job"], ENDINGS[:3], LEFTOVERS, [False, True])
check_each(check_leftover, ["try"], ENDINGS[:3], LEFTOVERS, [False])
check_each(check_takedown, ["job", "try"], [1, 2])
test_a_pause_while_an_outsider_holds_the_output()
test_nothing_is_delayed_for_nothing()
test_a_services_leftovers_get_no_time()
