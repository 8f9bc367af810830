#!/usr/bin/env python3
"""Runs the built program, $PROGRAM, on commands whose children leave their process group.

This file also plays those commands. One that leaves strays shares a lock with them, which is held
for as long as any of them lives.
"""
import fcntl
import os
import signal
import sys
import time

from harness import (
    Run, has_exited, has_gone, hold_output_of, main, read, role, wait_for, wait_until, write,
)


def is_gone(name):
    with open(f"{name}.lock") as file:
        try:
            fcntl.flock(file, fcntl.LOCK_EX | fcntl.LOCK_NB)
        except BlockingIOError:
            return False
    return True


def leave_strays(name, chatter=b""):
    """Leaves one orphan in a new group and one in a new session, and both ignore SIGTERM."""
    lock = os.open(f"{name}.lock", os.O_CREAT | os.O_WRONLY)
    fcntl.flock(lock, fcntl.LOCK_EX)
    for leave in [os.setpgrp, os.setsid]:
        if os.fork() == 0:
            leave()
            signal.signal(signal.SIGTERM, signal.SIG_IGN)
            if os.fork() == 0:
                for _ in range(1200):
                    os.write(1, chatter)
                    time.sleep(0.05)
            os._exit(0)
        os.wait()
    write(f"{name}.started")


def stay(name):
    leave_strays(name)
    print("up", flush=True)
    time.sleep(60)


def quit_with(name, code):
    leave_strays(name)
    sys.exit(int(code))


def crash_in_test(name):
    leave_strays(name)
    print("up", flush=True)
    wait_for("test.started")
    sys.exit(1)


def clash_and_leave_strays():
    """The first launch leaves strays that keep printing the text. The second takes its time."""
    if not os.path.exists("first.started"):
        print("address already in use", flush=True)
        leave_strays("first", chatter=b"up\n")
        sys.exit(1)
    assert is_gone("first")
    write("second.started")
    time.sleep(0.5)
    write("second.ready")
    print("up", flush=True)
    time.sleep(60)


def tell_pids():
    write("pids", f"{os.getpid()} {os.getppid()}")
    print("up", flush=True)
    time.sleep(60)


def kill_db():
    """Passes once db has ended, along with its parent, which watches its tree for the program."""
    wait_for("held")
    pids = read("pids").split()
    os.kill(int(pids[0]), signal.SIGKILL)
    wait_until(lambda: all(has_exited(pid) for pid in pids), "db has ended")


def fail_twice(how):
    """Each try notes whether the last one's strays have gone, and leaves some of its own."""
    with open("tries", "a") as file:
        is_clear = not os.path.exists("test.lock") or is_gone("test")
        print("clear" if is_clear else "overlap", file=file)
    leave_strays("test")
    if len(open("tries").readlines()) == 3:
        return
    if how == "crash":
        os.kill(os.getpid(), signal.SIGKILL)
    if how == "stubborn":
        signal.signal(signal.SIGTERM, signal.SIG_IGN)
    if how != "exit":
        time.sleep(60)
    sys.exit(1)


def escape():
    """Kills the process that watches its tree, so that nothing ends its child."""
    lock = os.open("test.lock", os.O_CREAT | os.O_WRONLY)
    fcntl.flock(lock, fcntl.LOCK_EX)
    if os.fork() == 0:
        return wait_for("released")
    os.kill(os.getppid(), signal.SIGKILL)
    sys.exit(1)


def break_out():
    """Leaves strays, and a chain of processes each waiting for the next. Then kills its watcher."""
    if os.path.exists("escaped.started"):
        return
    leave_strays("escaped")
    if os.fork() == 0:
        os.setsid()
        for _ in range(20):
            if os.fork() != 0:
                os._exit(os.wait()[1] != 0)
        write("chained")
        time.sleep(60)
        os._exit(0)
    wait_for("chained")
    os.kill(os.getppid(), signal.SIGKILL)
    time.sleep(60)


def start(db, test, ready=({"log": "up"},), stop_timeout="300ms", job=None, wrapper=(), **settings):
    limit = {"stop_timeout": stop_timeout}
    services = {"db": {"run": db, "ports": ["p"], "ready": ready, **limit}}
    jobs = {"seed": {"run": job}} if job else {}

    # Reading from a pipe would wait for any stray that holds it, and so hide that stray.
    return Run({"run": test, **settings, **limit}, services, jobs, wrapper=wrapper, piped=False)


def finish(run, code, names):
    """Nothing that these commands started outlives the program."""
    report = run.finish(code, seconds=30, kills_leftovers=True)
    for name in names:
        assert is_gone(run.path(name)), f"{name} left a process behind:\n{report}"
    return report


def test_passing_run():
    """The strays are a service's, a probe's and the test's."""
    ready = [{"log": "up"}, {"command": {"run": role(quit_with, "probe", "0"), "times": 1}}]
    run = start(role(stay, "db"), role(quit_with, "test", "0"), ready)
    finish(run, 0, ["db", "probe", "test"])


def test_death_during_the_test():
    """The strays still hold the service's output open, which mustn't hide its death."""
    report = finish(start(role(crash_in_test, "db"), role(stay, "test")), 3, ["db", "test"])
    assert "SETUP FAILED: db exited with code 1 during the test" in report, report


def finish_while_holding_output(run, code):
    with hold_output_of(run.wait_for("pids").split()[0]):
        run.write("held")
        return finish(run, code, [])


def test_death_reported_late():
    """An outsider holds the service's output open, so its exit is reported after the test's."""
    run = start(role(tell_pids), role(kill_db), settle_time="1ms")
    report = finish_while_holding_output(run, 3)
    assert "SETUP FAILED: db was killed by SIGKILL during the test" in report, report


def test_takedown_with_output_held():
    """The service's stop takes its whole stop_timeout, but it does end."""
    finish_while_holding_output(start(role(tell_pids), role(wait_for, "held")), 0)


def test_signal_during_a_probe():
    run = start(role(stay, "db"), ["true"], [{"command": {"run": role(stay, "probe")}}])
    run.wait_for("db.started")
    run.wait_for("probe.started")
    run.signal(signal.SIGTERM)
    finish(run, -signal.SIGTERM, ["db", "probe"])


def test_second_ctrl_c():
    """Without the second, the strays would be given 50 seconds to exit."""
    run = start(role(stay, "db"), role(stay, "test"), stop_timeout="50s")
    run.wait_for("test.started")
    for _ in range(2):
        run.signal(signal.SIGINT)
        time.sleep(1)
    finish(run, -signal.SIGINT, ["db", "test"])


def test_program_is_killed():
    run = start(role(stay, "db"), role(stay, "test"))
    run.wait_for("test.started")
    locks = [run.path("db"), run.path("test")]
    assert not any(map(is_gone, locks))
    run.program.kill()
    run.program.wait()
    wait_until(lambda: all(map(is_gone, locks)), "the strays are gone")


def test_restart():
    """An old launch's strays are gone before the new launch, and can't make it ready."""
    ready = [{"file": "second.started"}, {"log": "up"}]
    run = start(role(clash_and_leave_strays), ["test", "-e", "second.ready"], ready)
    finish(run, 0, ["first"])


def test_retries():
    """However a try fails, its strays are gone before the next one, even with no time to settle."""
    for how, timeout in [("exit", "1m"), ("crash", "1m"), ("hang", "3s"), ("stubborn", "3s")]:
        settings = {"retries": 5, "timeout": timeout, "settle_time": "1ms"}
        run = start(role(stay, "db"), role(fail_twice, how), **settings)
        report = finish(run, 0, ["test"])
        assert run.read("tries").split() == ["clear"] * 3, report


def test_no_retry_beside_an_escaped_process():
    run = start(role(stay, "db"), role(escape), retries=1)
    try:
        report = finish(run, 1, ["db"])
    finally:
        run.write("released")
    assert "won't be tried again, since part of try 1 may still be running" in report, report
    assert report.endswith(" on try 1 of 2\n"), report
    wait_until(lambda: is_gone(run.path("test")), "the escaped process has ended")


def test_a_child_whose_parent_killed_its_own():
    """If the watcher is killed before it has reported the start, the test "couldn't be started"."""
    script = "sleep 23 & echo $! > pid; kill -9 $PPID; wait"
    at_once, later = ["sh", "-c", script], ["sh", "-c", f"sleep 1; {script}"]
    for db, test, code in [(role(stay, "db"), later, 1), (at_once, ["true"], 3)]:
        run = start(db, test)
        report = finish(run, code, [])
        assert has_gone(run.wait_for("pid")), report


def test_nothing_escapes():
    """Whichever command kills its watcher, and whether the run then passes, fails or is stopped."""
    db, escaping = role(stay, "db"), role(break_out)
    probe = [{"command": {"run": escaping, "times": 1}}]
    finish(start(escaping, ["true"]), 3, ["escaped"])
    finish(start(db, ["true"], job=escaping), 3, ["escaped"])
    finish(start(db, ["true"], probe), 0, ["escaped"])
    for retries in [0, 1]:
        finish(start(db, escaping, retries=retries), 1, ["escaped"])
    run = start(db, role(stay, "test"), probe)
    run.wait_for("test.started")
    run.signal(signal.SIGTERM)
    finish(run, -signal.SIGTERM, ["escaped"])


def test_what_the_program_did_not_start_is_spared():
    """It inherits one child from a shell, and another falls to it when that one's parent exits."""
    helper = "timeout --foreground 30 sh -c 'until test -e released; do sleep 0.05; done; echo >$0'"
    parent = f"{helper} orphan & until test -e escaped.started; do sleep 0.01; done"
    wrapper = ["sh", "-c", f'{helper} child & ({parent}) & exec "$0" "$@"']
    run = start(role(stay, "db"), role(break_out), wrapper=wrapper)
    try:
        finish(run, 1, ["escaped"])
    finally:
        run.write("released")
    run.wait_for("child")
    run.wait_for("orphan")


main()
