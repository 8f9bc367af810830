#!/usr/bin/env python3
"""Runs the built program, $PROGRAM, to see what its report says of how commands ended."""
import signal
import time

from harness import (
    STAY, Run, check_each, events, hold_output_of, main, service, shell, timeline, until_written,
)

# What the command does on SIGTERM, and what the timeline should say of it.
REACTIONS = [
    ("kill -9 $$", "stopped, by SIGKILL"),
    ("sleep 0.3; kill -9 $$", "stopped, by SIGKILL"),
    ("", "had to be killed"),
]

# A child that ignores SIGTERM, or an outsider that holds the output, delays the news of the death.
COMPANY = ["alone", "child", "outsider"]


def check_sigkill(subject, reaction, company, is_hurried):
    trap, expected = reaction
    child = "trap '' TERM; sleep 60 & " if company == "child" else ""
    script = f"{child}trap '{trap}' TERM; echo up; echo $$ > pid; sleep 60 & wait"
    if subject == "db":
        run = Run({"run": ["sleep", "60"]}, {"db": service(script, stop_timeout="5s")})
    else:
        run = Run(shell(script, stop_timeout="5s"))

    with hold_output_of(run.wait_for("pid"), is_held=company == "outsider"):
        run.signal(signal.SIGINT)
        if is_hurried:
            time.sleep(3)
            run.signal(signal.SIGINT)
        run.program.wait(timeout=60)

    report = run.finish(-signal.SIGINT, kills_leftovers=True)
    ending = [event.text for event in timeline(report) if event.subject == subject][-1]
    assert ending == expected, (subject, trap, company, is_hurried, report)


def test_each_way_that_sigkill_ends_a_stop():
    """The timeline says "had to be killed" exactly if the command was still there to be killed."""
    check_each(check_sigkill, ["db", "(test)"], REACTIONS, COMPANY, [False, True])


def test_only_what_outstays_its_stop_timeout_had_to_be_killed():
    services = {
        "a": service("trap 'kill -9 $$' TERM; echo up; sleep 30 & wait"),
        "b": service("trap '' TERM; " + STAY, stop_timeout="200ms"),
    }
    report = Run(shell("true"), services).finish()
    assert events(report)[-2:] == ["b had to be killed", "a stopped, by SIGKILL"], report


def test_a_crash_that_takes_another_service_down():
    """db is still exiting when api has died of the crash."""
    crash = "echo fatal: the index is corrupt; echo > closed; sleep 20; exit 1"
    loss = "echo lost the database; exit 1"
    services = {
        "db": service(f"echo up; {until_written('go')}; {crash}"),
        "api": service(f"echo up; {until_written('closed')}; {loss}", needs=["db"]),
    }
    _, api, db, last = Run(shell("echo > go; sleep 30"), services).finish(3).split("\n\n")
    assert api.startswith("Log of api\n") and api.endswith("lost the database"), api
    assert db.startswith("Log of db\n") and db.endswith("fatal: the index is corrupt"), db
    assert last == "SETUP FAILED: api exited with code 1 during the test\n", last


main()
