#!/usr/bin/env python3
"""Runs the built program, $PROGRAM, on jobs and tests that leave something running."""
import os
import signal
import time

from harness import (
    Run, check_each, has_exited, has_gone, hold_output_of, main, timeline, until_written,
    wait_until,
)

KILLED = "killed what it left running"


def bash(script, **settings):
    return {"run": ["bash", "-c", script], **settings}


def report_of(run, code=0):
    return run.finish(code, kills_leftovers=True)


# It stands in for a child that takes long to die, as one with gigabytes of memory does.
SLOW_TO_KILL = "sleep 30 & sleep 0.2; kill -STOP $PPID; echo $PPID > parent"


def delay_the_killing(run, seconds):
    """The command has paused its parent, which does the killing, by way of SLOW_TO_KILL."""
    parent = int(run.wait_for("parent"))
    time.sleep(seconds)
    os.kill(parent, signal.SIGCONT)


def test_a_try_that_passed_in_time():
    run = Run(bash(f"mkdir tried || exit 1; {SLOW_TO_KILL}", timeout="3s", retries=1))
    delay_the_killing(run, 3.5)
    assert report_of(run).endswith("PASSED: the test t exited with code 0 on try 1 of 2\n")


def test_a_job_that_compresses_its_output():
    dump = bash("seq 100000 > >(gzip > {{dump.dir}}/rows.gz)")
    test = bash("set -o pipefail; gzip -dc {{dump.dir}}/rows.gz | cmp - <(seq 100000)")
    assert KILLED not in Run(test, jobs={"dump": dump}).finish()


def test_a_test_that_prints_through_tee():
    run = Run(bash("exec > >(sleep 0.1; tee log); echo the sums differ; exit 1"))
    assert run.finish(1).startswith("the sums differ\n")


def test_the_next_try_begins_once_all_has_gone():
    first = "(sleep 0.2; touch flushed) & sleep 30 & echo $! > pid; exit 1"
    second = "test -e flushed && ! kill -0 $(cat pid) 2>/dev/null"
    script = f"if mkdir tried 2>/dev/null; then {first}; fi; {second}"
    assert report_of(Run(bash(script, retries=1, settle_time="1ms"))).count(KILLED) == 1


def test_the_second_is_no_part_of_a_timeout():
    seed = bash("sleep 30 & sleep 2.2", timeout="3s")
    test = bash("mkdir tried || exit 1; sleep 30 & sleep 2.2", timeout="3s", retries=1)
    assert report_of(Run(test, jobs={"seed": seed})).count(KILLED) == 2


# How a command ends, and what the report says of it.
ENDINGS = [
    ("exit 0", "exited with code 0"),
    ("exit 7", "exited with code 7"),
    ("kill -9 $$", "was killed by SIGKILL"),
    ("sleep 30", "ran out of time"),
]


def run_as(subject, script):
    command = bash(script, timeout="3s")
    return Run(command) if subject == "try" else Run(bash("true"), jobs={"seed": command})


def expect_result(run, subject, ending):
    if ending == "exited with code 0":
        code, last_line = 0, "PASSED: the test t exited with code 0"
    elif subject == "try":
        code, last_line = 1, f"FAILED: the test t {ending}"
    else:
        code, last_line = 3, f"SETUP FAILED: seed {ending}"
    report = report_of(run, code)
    assert report.endswith(last_line + "\n"), report
    return report


def check_slow_killing(subject, ending):
    """The result is the command's own, though its leftovers last until after its timeout."""
    run = run_as(subject, f"{SLOW_TO_KILL}; {ending[0]}")
    delay_the_killing(run, 3.5)
    expect_result(run, subject, ending[1])


def test_leftovers_that_are_slow_to_die():
    check_each(check_slow_killing, ["job", "try"], ENDINGS)


def time_of(text, report):
    return next(event.seconds for event in timeline(report) if event.text == text)


WAIT_TO_GO = f"echo $$ > pid; {until_written('go')}"

# What's left, and whether it has to be killed. Each has work to finish, which SIGTERM would spoil.
FINISH = "sleep 0.3; echo last words; touch finished"
LEFTOVERS = [
    (f"({FINISH})", False),
    (f"({FINISH}; exit 1)", False),
    (f"({FINISH}; kill -9 0)", False),
    (f"setsid sh -c '{FINISH}'", False),
    (f"({FINISH}; sleep 3; touch survived)", True),
    (f"setsid sh -c '{FINISH}; trap \"\" TERM; sleep 3; touch survived'", True),
]


def check_leftover(subject, ending, leftover, is_output_held):
    """It gets its second and no more, the timeline says just what's so, and the result stands."""
    script, has_to_be_killed = leftover
    run = run_as(subject, f"{WAIT_TO_GO}; {script} & echo $! > left; {ending[0]}")
    with hold_output_of(run.wait_for("pid"), is_output_held):
        run.write("go")
        report = expect_result(run, subject, ending[1])
    assert run.has("finished") and not run.has("survived"), report
    assert has_gone(run.wait_for("left")), report
    assert report.count(KILLED) == has_to_be_killed, report
    assert not has_to_be_killed or time_of(KILLED, report) >= 1, report
    assert ("last words" in report) == (subject == "try" or ending[0] != "exit 0"), report


def test_each_kind_of_leftover():
    check_each(check_leftover, ["job"], ENDINGS[:3], LEFTOVERS, [False, True])
    check_each(check_leftover, ["try"], ENDINGS[:3], LEFTOVERS, [False])


def check_takedown(subject, presses):
    """The leftovers of a command that has exited don't get its stop_timeout as well."""
    command = bash("trap '' TERM; sleep 50 & echo $! > left; echo $$ > pid", stop_timeout="40s")
    if subject == "try":
        run = Run({**command, "settle_time": "1m"})
    else:
        run = Run(bash("sleep 60"), jobs={"seed": command})
    wait_until(lambda: has_exited(run.wait_for("pid")), "the command has exited")
    for _ in range(presses):
        run.signal(signal.SIGINT)
        time.sleep(0.3)
    report = report_of(run, -signal.SIGINT)
    assert time_of(KILLED, report) < 20 and has_gone(run.wait_for("left")), report
    assert "exited with code 0" in report, report


def test_leftovers_in_a_takedown():
    check_each(check_takedown, ["job", "try"], [1, 2])


def test_a_pause_while_an_outsider_holds_the_output():
    """The program can't run for a moment, as on a busy machine, and still knows what it killed."""
    run = run_as("job", WAIT_TO_GO)
    with hold_output_of(run.wait_for("pid")):
        run.write("go")
        for kind, pause in [(signal.SIGSTOP, 0.05), (signal.SIGCONT, 0.3)]:
            time.sleep(pause)
            run.signal(kind)
        assert KILLED not in run.finish()


def test_nothing_is_delayed_for_nothing():
    """Ten seconds would be lost if each of these jobs or tries waited, or each service's stop."""
    jobs = {f"j{n}": bash("true", needs=[f"j{n - 1}"] if n else []) for n in range(10)}
    test = bash("echo >> tries; test $(wc -l < tries) = 10", retries=9, settle_time="1ms")
    db = bash("sleep 30 & echo up; wait", ready=[{"log": "up"}])
    began = time.monotonic()
    report = Run(test, {f"db{n}": db for n in range(10)}, jobs).finish()
    assert time.monotonic() - began < 9 and KILLED not in report, report


def test_a_services_leftovers_get_no_time():
    db = bash("(sleep 0.7; touch finished) & exit 1", ready=[{"log": "up"}])
    run = Run(bash("true"), {"db": db})
    assert KILLED not in report_of(run, 3) and not run.has("finished")


main()
