#!/usr/bin/env python3
"""Runs the built program, $PROGRAM, on commands whose children leave their process group.

This file also plays those commands. One that leaves strays shares a lock with them, which is held
for as long as any of them lives.
"""
import fcntl
import json
import os
import signal
import subprocess
import sys
import tempfile
import time


def wait_until(condition, what):
    deadline = time.monotonic() + 30
    while not condition():
        assert time.monotonic() < deadline, f"still not true: {what}"
        time.sleep(0.01)


def wait_for(path):
    wait_until(lambda: os.path.exists(path), f"{path} exists")


def touch(path):
    open(path, "w").close()


def is_gone(name):
    with open(f"{name}.lock") as file:
        try:
            fcntl.flock(file, fcntl.LOCK_EX | fcntl.LOCK_NB)
        except BlockingIOError:
            return False
    return True


def leave_strays(name, chatter=b""):
    """Leaves one orphan in a new group and one in a new session, and both ignore SIGTERM."""
    lock = os.open(f"{name}.lock", os.O_CREAT | os.O_WRONLY)
    fcntl.flock(lock, fcntl.LOCK_EX)
    for leave in [os.setpgrp, os.setsid]:
        if os.fork() == 0:
            leave()
            signal.signal(signal.SIGTERM, signal.SIG_IGN)
            if os.fork() == 0:
                for _ in range(1200):
                    os.write(1, chatter)
                    time.sleep(0.05)
            os._exit(0)
        os.wait()
    touch(f"{name}.started")


def stay(name):
    leave_strays(name)
    print("up", flush=True)
    time.sleep(60)


def quit_with(name, code):
    leave_strays(name)
    sys.exit(int(code))


def crash_in_test(name):
    leave_strays(name)
    print("up", flush=True)
    wait_for("test.started")
    sys.exit(1)


def clash_once():
    """The first launch leaves strays that keep printing the text. The second takes its time."""
    if not os.path.exists("first.started"):
        print("address already in use", flush=True)
        leave_strays("first", chatter=b"up\n")
        sys.exit(1)
    assert is_gone("first")
    touch("second.started")
    time.sleep(0.5)
    touch("second.ready")
    print("up", flush=True)
    time.sleep(60)


def tell_pids():
    with open("pids", "w") as file:
        file.write(f"{os.getpid()} {os.getppid()}")
    print("up", flush=True)
    time.sleep(60)


def has_ended(pid):
    try:
        with open(f"/proc/{pid}/stat") as file:
            return file.read().rpartition(")")[2].split()[0] == "Z"
    except (FileNotFoundError, ProcessLookupError):
        return True


def kill_db():
    """Passes once db has ended, along with its parent, which watches its tree for the program."""
    wait_for("held")
    pids = open("pids").read().split()
    os.kill(int(pids[0]), signal.SIGKILL)
    wait_until(lambda: all(has_ended(pid) for pid in pids), "db has ended")


def fail_twice(how):
    """Each try notes whether the last one's strays have gone, and leaves some of its own."""
    with open("tries", "a") as file:
        is_clear = not os.path.exists("test.lock") or is_gone("test")
        print("clear" if is_clear else "overlap", file=file)
    leave_strays("test")
    if len(open("tries").readlines()) == 3:
        return
    if how == "crash":
        os.kill(os.getpid(), signal.SIGKILL)
    if how == "stubborn":
        signal.signal(signal.SIGTERM, signal.SIG_IGN)
    if how != "exit":
        time.sleep(60)
    sys.exit(1)


def escape():
    """Kills the process that watches its tree, so that nothing ends its child."""
    lock = os.open("test.lock", os.O_CREAT | os.O_WRONLY)
    fcntl.flock(lock, fcntl.LOCK_EX)
    if os.fork() == 0:
        return wait_for("released")
    os.kill(os.getppid(), signal.SIGKILL)
    sys.exit(1)


def break_out():
    """Leaves strays, and a chain of processes that each wait for the next. Then kills its watcher."""
    if os.path.exists("escaped.started"):
        return
    leave_strays("escaped")
    if os.fork() == 0:
        os.setsid()
        for _ in range(20):
            if os.fork() != 0:
                os._exit(os.wait()[1] != 0)
        touch("chained")
        time.sleep(60)
        os._exit(0)
    wait_for("chained")
    os.kill(os.getppid(), signal.SIGKILL)
    time.sleep(60)


def role(*words):
    return [sys.executable, os.path.abspath(__file__), *words]


def start(db, test, ready=({"log": "up"},), stop_timeout="300ms", job=None, shell=(), **settings):
    os.chdir(tempfile.mkdtemp(dir=TOP))
    limit = {"stop_timeout": stop_timeout}
    stack = {
        "services": {"db": {"run": db, "ports": ["p"], "ready": ready, **limit}},
        "tests": {"t": {"run": test, "needs": ["db"], **settings, **limit}},
    }
    if job:
        stack["jobs"] = {"seed": {"run": job}}
        stack["tests"]["t"]["needs"].append("seed")
    with open("stack.json", "w") as file:
        json.dump(stack, file)

    # Reading from a pipe would wait for any stray that holds it, and so hide that stray.
    with open("report", "w") as report:
        return subprocess.Popen(
            [*shell, os.environ["PROGRAM"], "t"],
            stdout=report,
            stderr=report,
            env={**os.environ, "TMPDIR": os.getcwd()},
        )


def finish(program, code, names):
    """Nothing that these commands started outlives the program."""
    assert program.wait(timeout=30) == code, open("report").read()
    for name in names:
        assert is_gone(name), f"{name} left a process behind:\n" + open("report").read()
    return open("report").read()


def test_passing_run():
    """The strays are a service's, a probe's and the test's."""
    ready = [{"log": "up"}, {"command": {"run": role("quit_with", "probe", "0"), "times": 1}}]
    program = start(role("stay", "db"), role("quit_with", "test", "0"), ready)
    finish(program, 0, ["db", "probe", "test"])


def test_death_during_the_test():
    """The strays still hold the service's output open, which mustn't hide its death."""
    report = finish(start(role("crash_in_test", "db"), role("stay", "test")), 3, ["db", "test"])
    assert "SETUP FAILED: db exited with code 1 during the test" in report, report


def finish_while_holding_output(program, code):
    """This process isn't one of the service's, so nothing will make it let go."""
    wait_until(lambda: os.path.exists("pids") and os.path.getsize("pids"), "db has started")
    with open(f"/proc/{open('pids').read().split()[0]}/fd/1", "w"):
        touch("held")
        return finish(program, code, [])


def test_death_reported_late():
    """An outsider holds the service's output open, so its exit is reported after the test's."""
    program = start(role("tell_pids"), role("kill_db"), settle_time="1ms")
    report = finish_while_holding_output(program, 3)
    assert "SETUP FAILED: db was killed by SIGKILL during the test" in report, report


def test_takedown_with_output_held():
    """The service's stop takes its whole stop_timeout, but it does end."""
    finish_while_holding_output(start(role("tell_pids"), role("wait_for", "held")), 0)


def test_signal_during_a_probe():
    program = start(role("stay", "db"), ["true"], [{"command": {"run": role("stay", "probe")}}])
    wait_for("db.started")
    wait_for("probe.started")
    program.terminate()
    finish(program, -signal.SIGTERM, ["db", "probe"])


def test_second_ctrl_c():
    """Without the second, the strays would be given 50 seconds to exit."""
    program = start(role("stay", "db"), role("stay", "test"), stop_timeout="50s")
    wait_for("test.started")
    for _ in range(2):
        program.send_signal(signal.SIGINT)
        time.sleep(1)
    finish(program, -signal.SIGINT, ["db", "test"])


def test_program_is_killed():
    program = start(role("stay", "db"), role("stay", "test"))
    wait_for("test.started")
    assert not is_gone("db") and not is_gone("test")
    program.kill()
    program.wait()
    wait_until(lambda: is_gone("db") and is_gone("test"), "the strays are gone")


def test_restart():
    """An old launch's strays are gone before the new launch, and can't make it ready."""
    ready = [{"file": "second.started"}, {"log": "up"}]
    finish(start(role("clash_once"), ["test", "-e", "second.ready"], ready), 0, ["first"])


def test_retries():
    """However a try fails, its strays are gone before the next one, even with no time to settle."""
    for how, timeout in [("exit", "1m"), ("crash", "1m"), ("hang", "3s"), ("stubborn", "3s")]:
        settings = {"retries": 5, "timeout": timeout, "settle_time": "1ms"}
        report = finish(start(role("stay", "db"), role("fail_twice", how), **settings), 0, ["test"])
        assert open("tries").read().split() == ["clear"] * 3, report


def test_no_retry_beside_an_escaped_process():
    program = start(role("stay", "db"), role("escape"), retries=1)
    try:
        report = finish(program, 1, ["db"])
    finally:
        touch("released")
    assert "won't be tried again, since part of try 1 may still be running" in report, report
    assert report.endswith(" on try 1 of 2\n"), report
    wait_until(lambda: is_gone("test"), "the escaped process has ended")


def test_a_child_whose_parent_killed_its_own():
    """If the watcher is killed before it has reported the start, the test "couldn't be started"."""
    script = "sleep 23 & echo $! > pid; kill -9 $PPID; wait"
    at_once, later = ["sh", "-c", script], ["sh", "-c", f"sleep 1; {script}"]
    for db, test, code in [(role("stay", "db"), later, 1), (at_once, ["true"], 3)]:
        finish(start(db, test), code, [])
        assert not os.path.exists(f"/proc/{open('pid').read().strip()}"), open("report").read()


def test_nothing_escapes():
    """Whichever command kills its watcher, and whether the run then passes, fails or is stopped."""
    db, escaping = role("stay", "db"), role("break_out")
    probe = [{"command": {"run": escaping, "times": 1}}]
    finish(start(escaping, ["true"]), 3, ["escaped"])
    finish(start(db, ["true"], job=escaping), 3, ["escaped"])
    finish(start(db, ["true"], probe), 0, ["escaped"])
    for retries in [0, 1]:
        finish(start(db, escaping, retries=retries), 1, ["escaped"])
    program = start(db, role("stay", "test"), probe)
    wait_for("test.started")
    program.terminate()
    finish(program, -signal.SIGTERM, ["escaped"])


def test_what_the_program_did_not_start_is_spared():
    """It inherits one child from a shell, and another falls to it when that one's parent exits."""
    helper = "timeout --foreground 30 sh -c 'until test -e released; do sleep 0.05; done; touch $0'"
    parent = f"{helper} orphan & until test -e escaped.started; do sleep 0.01; done"
    shell = ["sh", "-c", f'{helper} child & ({parent}) & exec "$0" "$@"']
    try:
        finish(start(role("stay", "db"), role("break_out"), shell=shell), 1, ["escaped"])
    finally:
        touch("released")
    wait_for("child")
    wait_for("orphan")


if len(sys.argv) > 1:
    globals()[sys.argv[1]](*sys.argv[2:])
else:
    TOP = os.getcwd()
    test_passing_run()
    test_death_during_the_test()
    test_death_reported_late()
    test_takedown_with_output_held()
    test_signal_during_a_probe()
    test_second_ctrl_c()
    test_program_is_killed()
    test_restart()
    test_retries()
    test_no_retry_beside_an_escaped_process()
    test_a_child_whose_parent_killed_its_own()
    test_nothing_escapes()
    test_what_the_program_did_not_start_is_spared()
