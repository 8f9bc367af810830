#!/usr/bin/env python3
"""Runs the built program, $PROGRAM, on one small stack for each of its main promises."""
from harness import CLASH, STAY, Run, main, service, shell, until_written


def after(script):
    """A wrapper that runs this script first."""
    return ["sh", "-c", script + ' && exec "$0" "$@"']


def test_just_what_is_needed_starts_in_the_files_folder_and_stops_in_reverse():
    script = "trap 'echo {0} >> stopped; exit' TERM; sleep 30 & touch {0}.started; echo up; wait"
    needs = {"api": ["queue"], "db": [], "mail": [], "queue": ["db"]}
    services = {name: service(script.format(name), needs=needs[name]) for name in needs}
    run = Run(
        shell("test -e stack.json", needs=["api"]),
        services,
        options=["-f", "project/stack.json"],
        wrapper=after("mkdir project && mv stack.json project"),
    )
    run.finish()
    assert run.read("project/stopped").split() == ["api", "queue", "db"]
    assert run.has("project/db.started") and not run.has("project/mail.started")


def test_an_old_file_makes_nothing_ready():
    db = service("exec sleep 30", [{"file": "db.pid"}], start_timeout="700ms")
    Run(shell("true"), {"db": db}, wrapper=after("echo 7 > db.pid")).finish(3)


def test_a_failed_probe_starts_the_count_again():
    probe = shell("echo x >> probes; test $(wc -l < probes) -ne 3", every="20ms")
    db = service("exec sleep 30", [{"command": probe}], start_timeout="5s")
    Run(shell("test $(wc -l < probes) -eq 6"), {"db": db}).finish()


def test_a_service_gets_only_its_port_retries():
    script = f"echo x >> launches; if test $(wc -l < launches) -le 3; then {CLASH}; fi; {STAY}"
    Run(shell("true"), {"db": service(script, ports=["sql"], port_retries=2)}).finish(3)


def test_a_death_while_the_tests_leftovers_run_fails_the_setup():
    db = service(f"echo up; {until_written('go')}; sleep 0.3")
    test = shell("sleep 30 & echo > go", settle_time="1ms")
    Run(test, {"db": db}).finish(3, kills_leftovers=True)


def test_a_mention_brings_a_service_in_but_a_literal_does_not():
    web = {"ports": ["web"], "ready": [{"log": "up"}]}
    services = {
        "api": {"run": ["api", "{{hooks.web}}", "{{{{mail.smtp}}"], **web},
        "hooks": {"run": ["hooks"], "needs": ["api"], "env": {"API": "{{api.web}}"}, **web},
        "mail": {"run": ["mail"], "ports": ["smtp"], "ready": [{"log": "up"}]},
    }
    run = Run({"run": ["check", "{{api.web}}"], "needs": []}, services, options=["--plan"])
    assert run.finish() == "start api\nstart hooks after api\nrun the test t\n"


def test_a_circle_of_needs_is_refused_even_if_the_test_is_outside_it():
    services = {"ledger": service(needs=["migrate"])}
    jobs = {"migrate": shell("true", needs=["ledger"])}
    assert "ledger" in Run(shell("true", needs=[]), services, jobs).refusal()


main()
