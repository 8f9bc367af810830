#!/usr/bin/env python3
"""Runs the built program, $PROGRAM, on small stacks whose jobs are shell scripts."""
import signal

from harness import (
    STAY, Run, clash_once, events, hold_output_of, main, service, shell, until_written,
)


def test_create_and_migrate():
    jobs = {
        "create": shell("sleep 0.2; touch {{db.dir}}/data; echo create >> order"),
        "migrate": shell(
            "sleep 0.2; cp {{migrate.dir}}/schema {{db.dir}}/schema && echo $STEP >> order",
            needs=["db"],
            env={"STEP": "migrate"},
            files={"schema": "orders at {{db.sql}}"},
        ),
        "unused": shell("echo unused >> order"),
    }
    services = {
        "db": service(
            "test -e {{db.dir}}/data || exit 1; echo db >> order; " + STAY,
            needs=["create"],
            ports=["sql"],
        ),
        "api": service("echo api >> order; " + STAY, needs=["migrate"]),
    }
    test = shell("test \"$(cat {{db.dir}}/schema)\" = 'orders at {{db.sql}}'", needs=["api"])
    run = Run(test, services, jobs)
    run.finish()
    assert run.read("order").split() == ["create", "db", "migrate", "api"]
    assert Run(test, services, jobs, ["--plan"]).finish().splitlines() == [
        "run the job create",
        "start db after create",
        "run the job migrate after db",
        "start api after migrate",
        "run the test t",
    ]


def test_side_by_side_and_nothing_left_running():
    """a and b wait for each other, and c finds b's children gone, even one that left its group."""
    strays = "sleep 30 & echo $! > {{b.dir}}/pid; trap '' TERM; setsid sleep 30 & echo $! > pid"
    is_gone = "test -s {0} && ! kill -0 $(cat {0})".format
    jobs = {
        "a": shell(f"echo > a; {until_written('b')}; " + "echo key > {{a.dir}}/key"),
        "b": shell(f"echo > b; {until_written('a')}; {strays}", timeout="20s"),
        "c": shell(is_gone("{{b.dir}}/pid") + " && " + is_gone("pid"), needs=["a", "b"]),
    }
    test = shell("test -s {{a.dir}}/key && test -d {{c.dir}}", needs=[])
    Run(test, jobs=jobs).finish(kills_leftovers=True)


def test_failures():
    """A job's complaint about a port is no clash, so it gets no second try."""
    cases = [
        (shell(clash_once()), "exited with code 1"),
        (shell("kill -9 $$"), "was killed by SIGKILL"),
        ({"run": ["./missing"]}, "couldn't be started (no such file or folder)"),
        (shell("trap 'exit 0' TERM; sleep 30 & wait", timeout="500ms"), "ran out of time"),
    ]
    for migrate, problem in cases:
        jobs = {"migrate": {**migrate, "needs": ["db"]}}
        test = shell("touch tested", needs=["migrate"])
        run = Run(test, {"db": service(ports=["sql"])}, jobs)
        report = run.finish(3)
        assert report.endswith(f"SETUP FAILED: migrate {problem}\n"), report
        assert "Log of migrate\n" in report and not run.has("tested"), report


def test_what_db_printed_just_before_the_job_failed():
    answer = "echo no such table; echo > answer"
    db = service(f"echo up; {until_written('query')}; {answer}; exec sleep 30")
    migrate = shell(f"echo > query; {until_written('answer')}; exit 1", needs=["db"])
    report = Run(shell("true", needs=["migrate"]), {"db": db}, {"migrate": migrate}).finish(3)
    [line] = report.split("Log of db during migrate\n")[1].split("\n\n")[0].splitlines()
    assert line.endswith("s  no such table"), report


def test_a_clash_runs_done_jobs_again():
    jobs = {
        "create": shell("echo >> creates; mkdir {{db.dir}}/data"),
        "migrate": shell("echo >> migrates; mkdir {{db.dir}}/data/schema", needs=["db"]),
        "certs": shell("echo >> certs; echo key > {{certs.dir}}/key"),
    }
    services = {
        "db": service(
            "test -d {{db.dir}}/data || exit 1; echo up; "
            f"{clash_once('apis')}; echo > moved; exec sleep 30",
            needs=["create"],
            ports=["sql"],
        ),
        "api": service(
            "test -s {{certs.dir}}/key || exit 1; echo >> apis; " + STAY, needs=["migrate", "certs"]
        ),
        "slow": service(f"{until_written('moved')}; {STAY}"),
    }
    run = Run(shell("test -d {{db.dir}}/data/schema", needs=["api", "slow"]), services, jobs)
    run.finish()
    runs = [run.count_lines(name) for name in ["creates", "migrates", "apis", "certs"]]
    assert runs == [2, 2, 2, 1], runs


def test_a_clash_stops_a_running_job():
    """The first run exits with 0 when it's told to stop, and that doesn't make it done."""
    render = shell(
        "mkdir {{render.dir}}/out || exit 1; "
        "if mkdir first; then trap 'exit 0' TERM; sleep 30 & echo > running; wait; exit 1; fi; "
        "cp {{render.dir}}/in {{render.dir}}/out/address",
        files={"in": "{{db.sql}}"},
    )
    db = service(f"{clash_once('running')}; {STAY}", ports=["sql"])
    test = shell('test "$(cat {{render.dir}}/out/address)" = {{db.sql}}', needs=["render"])
    Run(test, {"db": db}, {"render": render}).finish()


def test_a_job_with_a_services_name():
    output = Run(shell("true"), {"ledger": service()}, {"ledger": shell("true")}).refusal()
    assert output == "teststack: stack.json: ledger is both a service and a job\n", output


def test_ctrl_c():
    script = "trap 'echo rolled back; exit' TERM; sleep 30 & echo $$ > pid; wait"
    seed = shell(script, needs=["db"])
    run = Run(shell("true", needs=["seed"]), {"db": service()}, {"seed": seed})
    run.wait_for("pid")
    run.signal(signal.SIGINT)
    report = run.finish(-signal.SIGINT)
    assert events(report)[-2:] == ["seed stopped", "db stopped"], report
    _, log, _ = report.split("\n\n")
    assert log.startswith("Log of seed\n") and log.endswith("rolled back"), log


def test_output_held_by_an_outsider():
    """The job is still done."""
    run = Run(shell("true"), jobs={"seed": shell(f"echo $$ > pid; {until_written('held')}")})
    with hold_output_of(run.wait_for("pid")):
        run.write("held")
        run.finish()


main()
