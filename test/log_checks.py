#!/usr/bin/env python3
"""Runs the built program, $PROGRAM, on services that are ready by what they print."""
from harness import Run, main, service, shell


def logs(*texts):
    return [{"log": text} for text in texts]


def test_log_checks_pass_in_order():
    script = "echo ready; echo init done; sleep 0.5; touch loaded; echo ready; exec sleep 30"
    Run(shell("test -e loaded"), {"db": service(script, logs("init done", "ready"))}).finish()


def test_log_checks_around_a_probe():
    """db has to say it twice, and queue's texts share a line that comes before its file."""
    services = {
        "db": service(
            "echo ready; touch db.pid; sleep 0.8; touch loaded; echo ready; exec sleep 30",
            [{"log": "ready"}, {"file": "db.pid"}, {"log": "ready"}],
        ),
        "queue": service(
            "echo 'open:ready, open'; sleep 0.2; touch queue.pid; exec sleep 30",
            [{"log": "open"}, {"file": "queue.pid"}, {"log": ":ready"}],
        ),
    }
    Run(shell("test -e loaded"), services).finish()


def test_a_text_begins_no_word_where_the_last_one_ends():
    script = "echo ready; echo db already; exec sleep 30"
    db = service(script, logs("db al", "ready"), start_timeout="1s")
    Run(shell("true"), {"db": db}).finish(3)


def test_colors_with_colons_and_tput_sgr0():
    services = {
        "a": service(r"printf '\033[38:5:2mready\033[0m\n'; exec sleep 30", logs("ready")),
        "b": service(
            r"printf '\033[32mserver\033('; sleep 0.2; printf 'B\033[m ready\n'; exec sleep 30",
            logs("server ready"),
        ),
        "c": service(r"printf 'loading\033(Bready\n'; exec sleep 30", logs("loading", "ready")),
    }
    Run(shell("true"), services).finish()


main()
