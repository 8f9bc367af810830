#!/usr/bin/env python3
"""Runs the built program, $PROGRAM, on small stacks whose jobs are shell scripts."""
import json
import os
import signal
import subprocess
import tempfile
import time

STAY = "echo up; exec sleep 30"
CLASH = "echo address already in use; exit 1"


def job(script, **settings):
    return {"run": ["sh", "-c", script], **settings}


def service(script=STAY, **settings):
    return job(script, ready=[{"log": "up"}], **settings)


def wait_for(file):
    return f"until test -e {file}; do sleep 0.02; done"


def start(services, jobs, test, *options):
    os.chdir(tempfile.mkdtemp(dir=TOP))
    with open("stack.json", "w") as file:
        json.dump({"services": services, "jobs": jobs, "tests": {"t": test}}, file)
    command = [os.environ["PROGRAM"], "t", *options]
    return subprocess.Popen(command, stdout=subprocess.PIPE, stderr=subprocess.STDOUT, text=True)


def finish(program, code=0):
    output, _ = program.communicate(timeout=120)
    assert program.returncode == code, output
    return output


def read_when_written(path):
    deadline = time.monotonic() + 60
    while not (os.path.exists(path) and os.path.getsize(path)):
        assert time.monotonic() < deadline, f"{path} wasn't written"
        time.sleep(0.01)
    return open(path).read().strip()


def test_create_and_migrate():
    jobs = {
        "create": job("sleep 0.2; touch {{db.dir}}/data; echo create >> order"),
        "migrate": job(
            "sleep 0.2; cp {{migrate.dir}}/schema {{db.dir}}/schema && echo $STEP >> order",
            needs=["db"],
            env={"STEP": "migrate"},
            files={"schema": "orders at {{db.sql}}"},
        ),
        "unused": job("echo unused >> order"),
    }
    services = {
        "db": service(
            "test -e {{db.dir}}/data || exit 1; echo db >> order; " + STAY,
            needs=["create"],
            ports=["sql"],
        ),
        "api": service("echo api >> order; " + STAY, needs=["migrate"]),
    }
    test = job("test \"$(cat {{db.dir}}/schema)\" = 'orders at {{db.sql}}'", needs=["api"])
    finish(start(services, jobs, test))
    assert open("order").read().split() == ["create", "db", "migrate", "api"]
    assert finish(start(services, jobs, test, "--plan")).splitlines() == [
        "run the job create",
        "start db after create",
        "run the job migrate after db",
        "start api after migrate",
        "run the test t",
    ]


def test_side_by_side_and_nothing_left_running():
    """a and b wait for each other, and c finds b's children gone, even one that left its group."""
    strays = "sleep 30 & echo $! > {{b.dir}}/pid; trap '' TERM; setsid sleep 30 & echo $! > pid"
    is_gone = "test -s {0} && ! kill -0 $(cat {0})".format
    jobs = {
        "a": job(f"touch a; {wait_for('b')}; " + "echo key > {{a.dir}}/key"),
        "b": job(f"touch b; {wait_for('a')}; {strays}", timeout="20s"),
        "c": job(is_gone("{{b.dir}}/pid") + " && " + is_gone("pid"), needs=["a", "b"]),
    }
    finish(start({}, jobs, job("test -s {{a.dir}}/key && test -d {{c.dir}}")))


def test_failures():
    """A job's complaint about a port is no clash, so it gets no second try."""
    cases = [
        (job(f"if mkdir first; then {CLASH}; fi"), "exited with code 1"),
        (job("kill -9 $$"), "was killed by SIGKILL"),
        ({"run": ["./missing"]}, "couldn't be started (no such file or folder)"),
        (job("trap 'exit 0' TERM; sleep 30 & wait", timeout="500ms"), "ran out of time"),
    ]
    for migrate, problem in cases:
        jobs = {"migrate": {**migrate, "needs": ["db"]}}
        test = job("touch tested", needs=["migrate"])
        report = finish(start({"db": service(ports=["sql"])}, jobs, test), 3)
        assert report.endswith(f"SETUP FAILED: migrate {problem}\n"), report
        assert "Log of migrate\n" in report and not os.path.exists("tested"), report


def test_what_db_printed_just_before_the_job_failed():
    db = service(f"echo up; {wait_for('query')}; echo no such table; touch answer; exec sleep 30")
    migrate = job(f"touch query; {wait_for('answer')}; exit 1", needs=["db"])
    report = finish(start({"db": db}, {"migrate": migrate}, job("true", needs=["migrate"])), 3)
    [line] = report.split("Log of db during migrate\n")[1].split("\n\n")[0].splitlines()
    assert line.endswith("s  no such table"), report


def test_a_clash_runs_done_jobs_again():
    jobs = {
        "create": job("echo >> creates; mkdir {{db.dir}}/data"),
        "migrate": job("echo >> migrates; mkdir {{db.dir}}/data/schema", needs=["db"]),
        "certs": job("echo >> certs; echo key > {{certs.dir}}/key"),
    }
    services = {
        "db": service(
            "test -d {{db.dir}}/data || exit 1; echo up; "
            f"if mkdir first; then {wait_for('apis')}; {CLASH}; fi; touch moved; exec sleep 30",
            needs=["create"],
            ports=["sql"],
        ),
        "api": service(
            "test -s {{certs.dir}}/key || exit 1; echo >> apis; " + STAY, needs=["migrate", "certs"]
        ),
        "slow": service(f"{wait_for('moved')}; {STAY}"),
    }
    finish(start(services, jobs, job("test -d {{db.dir}}/data/schema", needs=["api", "slow"])))
    runs = [len(open(name).readlines()) for name in ["creates", "migrates", "apis", "certs"]]
    assert runs == [2, 2, 2, 1], runs


def test_a_clash_stops_a_running_job():
    """The first run exits with 0 when it's told to stop, and that doesn't make it done."""
    render = job(
        "mkdir {{render.dir}}/out || exit 1; "
        "if mkdir first; then trap 'exit 0' TERM; sleep 30 & touch running; wait; exit 1; fi; "
        "cp {{render.dir}}/in {{render.dir}}/out/address",
        files={"in": "{{db.sql}}"},
    )
    db = service(f"{wait_for('running')}; if mkdir clashed; then {CLASH}; fi; {STAY}", ports=["sql"])
    test = job('test "$(cat {{render.dir}}/out/address)" = {{db.sql}}', needs=["render"])
    finish(start({"db": db}, {"render": render}, test))


def test_a_job_with_a_services_name():
    output = finish(start({"ledger": service()}, {"ledger": job("true")}, job("true")), 2)
    assert output == "teststack: stack.json: ledger is both a service and a job\n", output


def test_ctrl_c():
    seed = job("trap 'echo rolled back; exit' TERM; sleep 30 & echo $$ > pid; wait", needs=["db"])
    program = start({"db": service()}, {"seed": seed}, job("true", needs=["seed"]))
    read_when_written("pid")
    program.send_signal(signal.SIGINT)
    timeline, log, _ = finish(program, -signal.SIGINT).split("\n\n")
    assert [line.split()[1:] for line in timeline.splitlines()[-2:]] == [
        ["seed", "stopped"],
        ["db", "stopped"],
    ], timeline
    assert log.startswith("Log of seed\n") and log.endswith("rolled back"), log


def test_output_held_by_an_outsider():
    """Nothing will make this process let go of the job's output, and the job is still done."""
    seed = job(f"echo $$ > pid; {wait_for('held')}")
    program = start({}, {"seed": seed}, job("true", needs=["seed"]))
    with open(f"/proc/{read_when_written('pid')}/fd/1", "w"):
        open("held", "w").close()
        finish(program)


TOP = os.getcwd()
test_create_and_migrate()
test_side_by_side_and_nothing_left_running()
test_failures()
test_what_db_printed_just_before_the_job_failed()
test_a_clash_runs_done_jobs_again()
test_a_clash_stops_a_running_job()
test_a_job_with_a_services_name()
test_ctrl_c()
test_output_held_by_an_outsider()
