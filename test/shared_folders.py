#!/usr/bin/env python3
"""Runs the built program, $PROGRAM, on services that use each other's folders through a clash."""
from harness import STAY, Run, clash_once, events, main, service, shell, until_written


def clash_once_after(*files):
    return f"{clash_once(*files)}; {STAY}"


def have_run(**counts):
    return " && ".join(f"test $(wc -l < {name}.runs) = {count}" for name, count in counts.items())


def test_holders_of_a_folder_restart():
    """api reads db's address from db's folder, and certs writes a key there."""
    services = {
        "db": service(
            "echo {{db.sql}} > {{db.dir}}/address; " + clash_once_after("seen", "certs.runs"),
            ports=["sql"],
        ),
        "api": service(
            until_written("$DATA/address") + "; cp $DATA/address seen; " + STAY,
            env={"DATA": "{{db.dir}}"},
        ),
        "certs": service("echo secret > {{db.dir}}/key; echo run >> certs.runs; " + STAY),
    }
    test = shell("test $(cat seen) = {{db.sql}} && test -s {{db.dir}}/key")
    report = Run(test, services).finish()
    assert "api will restart, since it was given the folder of db" in events(report), report


def test_restarts_carry_on():
    """They go from db to proxy, agent and web, but not back to store, whose folder proxy has."""
    services = {
        "agent": service(
            "echo run >> agent.runs; touch {{proxy.dir}}/plugin; " + STAY,
            ports=["web"],
            port_retries=0,
        ),
        "db": service(
            "echo run >> db.runs; " + clash_once_after("web.runs", "proxy.runs", "store.runs"),
            ports=["sql"],
        ),
        "proxy": service("ls {{db.dir}} {{store.dir}}; echo run >> proxy.runs; " + STAY),
        "store": service("touch {{store.dir}}/kept; echo run >> store.runs; " + STAY),
        "web": service("echo run >> web.runs; " + STAY, needs=["agent"]),
    }
    kept = " && test -e {{proxy.dir}}/plugin && test -e {{store.dir}}/kept"
    Run(shell(have_run(db=2, proxy=2, agent=2, web=2, store=1) + kept), services).finish()


def test_a_circle_of_folders_restarts_once():
    services = {
        "a": service(
            "touch {{b.dir}}/from-a; echo run >> a.runs; " + clash_once_after("b.runs"), ports=["p"]
        ),
        "b": service("touch {{a.dir}}/from-b; echo run >> b.runs; " + STAY),
    }
    kept = " && test -e {{a.dir}}/from-b && test -e {{b.dir}}/from-a"
    Run(shell(have_run(a=2, b=2) + kept), services).finish()


main()
