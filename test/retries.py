#!/usr/bin/env python3
"""Runs the built program, $PROGRAM, on tests that have retries, and are shell scripts."""
import signal

from harness import STAY, Run, main, service, shell

DB = service("echo x >> launches; echo $$ > pid; " + STAY, ports=["sql"])
SEED = shell("echo x >> seedings", needs=["db"])


def counting(script, retries, **settings):
    """The script has the number of its try in $n."""
    count = "echo x >> tries; n=$(wc -l < tries); "
    return shell(count + script, needs=["seed"], retries=retries, **settings)


def start(test, *options, db=DB, prelude=""):
    """The program takes the place of a shell, so the test has its process ID in $TESTSTACK."""
    wrapper = ["sh", "-c", prelude + 'TESTSTACK=$$ exec "$0" "$@"']
    return Run(test, {"db": db}, {"seed": SEED}, options, wrapper)


def test_the_last_try_gives_the_result():
    hangs_then_dies = "case $n in 1) exec sleep 30;; 2) kill -KILL $$;; esac; sleep 0.1"
    cases = [
        (counting("test $n -eq 2", 1), 0, 2),
        (counting("test $n -ge 3", 1), 1, 2),
        (counting("test $n -eq 1", 3), 0, 1),
        (counting(hangs_then_dies, 2, timeout="2s"), 0, 3),
    ]
    for test, code, tries in cases:
        run = start(test)
        report = run.finish(code)
        assert report.endswith(f"code {code} on try {tries} of {test['retries'] + 1}\n"), report
        assert run.count_lines("tries") == tries, report


def test_the_stack_is_as_the_last_try_left_it():
    script = (
        "if ! test -e {{db.dir}}/seen; then echo $DB > {{db.dir}}/seen; exit 1; fi; "
        "test $(cat {{db.dir}}/seen) = $DB"
    )
    run = start(counting(script, 1, env={"DB": "{{db.sql}}"}))
    run.finish()
    assert [run.count_lines(name) for name in ["tries", "launches", "seedings"]] == [2, 1, 1]


def test_a_test_that_cannot_be_started():
    report = start({"run": ["./no-such-test"], "needs": ["db"], "retries": 2}).finish(3)
    assert report.count("(test)") == 1, report


def test_the_plan_and_a_mistake():
    plan = "start db\nrun the job seed after db\nrun the test t, up to 3 times\n"
    assert start(counting("true", 2), "--plan").finish() == plan
    assert start(counting("true", 101)).refusal().endswith("tests.t.retries: must be 0 to 100\n")


def test_a_try_that_kills_a_service_is_the_last():
    run = start(counting("kill -KILL $(cat pid); exit 1", 2, settle_time="5s"))
    report = run.finish(3)
    assert report.endswith("db was killed by SIGKILL during the test\n"), report
    assert run.count_lines("tries") == 1


def test_a_signal_just_before_a_try_ends():
    """There's no time to settle, and db's flood keeps the program busy."""
    flood = {**DB, "run": ["yes", "up"]}
    for kind in [signal.SIGINT, signal.SIGTERM, signal.SIGHUP]:
        test = counting(f"kill -{kind.value} $TESTSTACK; exit 1", 2, settle_time="1ms")
        assert "try 2" not in start(test, db=flood).finish(-kind)


def test_an_inherited_child_is_no_leftover():
    """A shell leaves the program such a child when it's run as `teststack t > >(tee log)`."""
    prelude = "(while kill -0 $$; do sleep 0.05; done) > /dev/null 2>&1 & "
    start(counting("test $n -eq 2", 1), prelude=prelude).finish()


def test_the_most_tries():
    """Each leaves a child and has db print more than its pipes hold. Two of them hang.

    A child that has to be killed costs a second, so only every tenth stays that long. Nothing may
    be printed on standard error even then, so this only passes with --thorough.
    """
    talker = {**DB, "run": ["sh", "-c", "mkfifo queries; echo up; exec cat 0<> queries"]}
    script = (
        "seq 50000 > queries; case $n in *0 | 1 | 101) s=30;; *) s=0.02;; esac; setsid sleep $s & "
        "case $n in 101) exit 0;; 50 | 100) wait;; esac; exit 1"
    )
    test = counting(script, 100, timeout="3s", stop_timeout="1ms", settle_time="1ms")
    run = start(test, db=talker)
    report = run.finish()
    assert report.endswith("on try 101 of 101\n"), report[-2000:]
    assert run.count_lines("tries") == 101
    titles = [line for line in report.splitlines() if line.startswith("Log of")]
    assert titles == [f"Log of db during try {n}" for n in range(1, 101)], titles


main()
