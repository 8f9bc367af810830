#!/usr/bin/env python3
"""Runs the built program, $PROGRAM, on small stacks whose services are shell scripts."""
import json
import os
import subprocess
import tempfile

STAY = "echo up; exec sleep 30"


def service(script, ready=({"log": "up"},), **settings):
    return {"run": ["sh", "-c", script], "ready": ready, "start_timeout": "30s", **settings}


def logs(*texts):
    return [{"log": text} for text in texts]


def report_of(services, test, code):
    """Runs a test that needs every service, in a new folder."""
    folder = tempfile.mkdtemp(dir=".")
    tests = {"t": {"run": ["sh", "-c", test], "needs": list(services)}}
    with open(f"{folder}/stack.json", "w") as file:
        json.dump({"services": services, "tests": tests}, file)
    result = subprocess.run(
        [os.environ["PROGRAM"], "t"], cwd=folder, capture_output=True, text=True, timeout=120
    )
    assert (result.returncode, result.stderr) == (code, ""), result.stdout + result.stderr
    return result.stdout


def run(services, test="true", code=0):
    """Returns the timeline's events."""
    timeline = report_of(services, test, code).split("\n\n")[0]
    return [" ".join(line.split()[1:]) for line in timeline.splitlines() if line.startswith(" ")]


def wait_for(*files):
    return "; ".join(f"until test -s {file}; do sleep 0.01; done" for file in files)


def clash_once_after(*files):
    complain = "echo 'bind: Address already in use'; exit 1"
    return f"if mkdir first 2>/dev/null; then {wait_for(*files)}; {complain}; fi; {STAY}"


def have_run(**counts):
    return " && ".join(f"test $(wc -l < {name}.runs) = {count}" for name, count in counts.items())


def test_holders_of_a_folder_restart():
    """api reads db's address from db's folder, and certs writes a key there."""
    services = {
        "db": service(
            "echo {{db.sql}} > {{db.dir}}/address; " + clash_once_after("seen", "certs.runs"),
            ports=["sql"],
        ),
        "api": service(
            wait_for("$DATA/address") + "; cp $DATA/address seen; " + STAY,
            env={"DATA": "{{db.dir}}"},
        ),
        "certs": service("echo secret > {{db.dir}}/key; echo run >> certs.runs; " + STAY),
    }
    events = run(services, "test $(cat seen) = {{db.sql}} && test -s {{db.dir}}/key")
    assert "api will restart, since it was given the folder of db" in events, events


def test_restarts_carry_on():
    """They go from db to proxy, agent and web, but not back to store, whose folder proxy has."""
    services = {
        "agent": service(
            "echo run >> agent.runs; touch {{proxy.dir}}/plugin; " + STAY,
            ports=["web"],
            port_retries=0,
        ),
        "db": service(
            "echo run >> db.runs; " + clash_once_after("web.runs", "proxy.runs", "store.runs"),
            ports=["sql"],
        ),
        "proxy": service("ls {{db.dir}} {{store.dir}}; echo run >> proxy.runs; " + STAY),
        "store": service("touch {{store.dir}}/kept; echo run >> store.runs; " + STAY),
        "web": service("echo run >> web.runs; " + STAY, needs=["agent"]),
    }
    kept = " && test -e {{proxy.dir}}/plugin && test -e {{store.dir}}/kept"
    run(services, have_run(db=2, proxy=2, agent=2, web=2, store=1) + kept)


def test_a_circle_of_folders_restarts_once():
    services = {
        "a": service(
            "touch {{b.dir}}/from-a; echo run >> a.runs; " + clash_once_after("b.runs"), ports=["p"]
        ),
        "b": service("touch {{a.dir}}/from-b; echo run >> b.runs; " + STAY),
    }
    kept = " && test -e {{a.dir}}/from-b && test -e {{b.dir}}/from-a"
    run(services, have_run(a=2, b=2) + kept)


def test_log_checks_pass_in_order():
    script = "echo ready; echo init done; sleep 0.5; touch loaded; echo ready; exec sleep 30"
    run({"db": service(script, logs("init done", "ready"))}, "test -e loaded")


def test_log_checks_around_a_probe():
    """db has to say it twice, and queue's texts share a line that comes before its file."""
    services = {
        "db": service(
            "echo ready; touch db.pid; sleep 0.8; touch loaded; echo ready; exec sleep 30",
            [{"log": "ready"}, {"file": "db.pid"}, {"log": "ready"}],
        ),
        "queue": service(
            "echo 'open:ready, open'; sleep 0.2; touch queue.pid; exec sleep 30",
            [{"log": "open"}, {"file": "queue.pid"}, {"log": ":ready"}],
        ),
    }
    run(services, "test -e loaded")


def test_a_text_begins_no_word_where_the_last_one_ends():
    script = "echo ready; echo db already; exec sleep 30"
    run({"db": service(script, logs("db al", "ready"), start_timeout="1s")}, code=3)


def test_colors_with_colons_and_tput_sgr0():
    services = {
        "a": service(r"printf '\033[38:5:2mready\033[0m\n'; exec sleep 30", logs("ready")),
        "b": service(
            r"printf '\033[32mserver\033('; sleep 0.2; printf 'B\033[m ready\n'; exec sleep 30",
            logs("server ready"),
        ),
        "c": service(r"printf 'loading\033(Bready\n'; exec sleep 30", logs("loading", "ready")),
    }
    run(services)


def test_only_what_outstays_its_stop_timeout_had_to_be_killed():
    services = {
        "a": service("trap 'kill -9 $$' TERM; echo up; sleep 30 & wait"),
        "b": service("trap '' TERM; " + STAY, stop_timeout="200ms"),
    }
    events = run(services)
    assert events[-2:] == ["b had to be killed", "a stopped, by SIGKILL"], events


def test_a_crash_that_takes_another_service_down():
    """db is still exiting when api has died of the crash."""
    crash = "echo fatal: the index is corrupt; echo > closed; sleep 20; exit 1"
    services = {
        "db": service(f"echo up; {wait_for('go')}; {crash}"),
        "api": service(f"echo up; {wait_for('closed')}; echo lost the database; exit 1", needs=["db"]),
    }
    _, api, db, last = report_of(services, "echo > go; sleep 30", 3).split("\n\n")
    assert api.startswith("Log of api\n") and api.endswith("lost the database"), api
    assert db.startswith("Log of db\n") and db.endswith("fatal: the index is corrupt"), db
    assert last == "SETUP FAILED: api exited with code 1 during the test\n", last


test_holders_of_a_folder_restart()
test_restarts_carry_on()
test_a_circle_of_folders_restarts_once()
test_log_checks_pass_in_order()
test_log_checks_around_a_probe()
test_a_text_begins_no_word_where_the_last_one_ends()
test_colors_with_colons_and_tput_sgr0()
test_only_what_outstays_its_stop_timeout_had_to_be_killed()
test_a_crash_that_takes_another_service_down()
