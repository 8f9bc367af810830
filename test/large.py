#!/usr/bin/env python3
"""Runs the built program, $PROGRAM, on many services and jobs, and on a great deal of output."""
import os
import resource

from harness import Run, clash_once, main, service, shell, timeline, until_written

COUNT = int(os.environ.get("SERVICES", 200))

# Other words for a clash, and then an exit with 0.
COMPLAINT = "echo address in use; exit"


def report_of(test, services, jobs={}, code=0):
    return Run(test, services, jobs).finish(code, seconds=240)


def expect_little_memory():
    """This is the peak of all the runs so far, so the tests that call it come first."""
    assert resource.getrusage(resource.RUSAGE_CHILDREN).ru_maxrss < 100_000  # kilobytes


def test_flood():
    """One service never stops printing, and the other's log line ends 200 MB with no newline."""
    services = {
        "lines": {"run": ["yes", "a line of the log"], "ready": [{"log": "line"}]},
        "blob": {
            "run": ["sh", "-c", "head -c 200000000 /dev/zero; echo up; exec sleep 300"],
            "ready": [{"log": "up"}],
            "start_timeout": "3m",
        },
    }
    report_of(shell("true"), services)
    expect_little_memory()


def test_flood_from_a_job():
    """The job fails after 200 MB, and the service that it needs never stops printing."""
    db = {"run": ["yes", "a line of the log"], "ready": [{"log": "line"}]}
    script = "head -c 200000000 /dev/zero; echo; echo the end; exit 1"
    jobs = {"blob": shell(script, needs=["db"], timeout="3m")}
    report = report_of(shell("true", needs=["blob"]), {"db": db}, jobs, code=3)
    assert ["the", "end"] in [line.split()[1:] for line in report.splitlines()]
    expect_little_memory()


def test_long_lines():
    """Each log check passes at the end of one long line, and not before."""
    digits = r"printf '\033['; head -c 120000000 /dev/zero | tr '\0' 1"
    lines = {
        # The text is inside a word a million times.
        "words": ("ready", r"yes already, | head -n 1000000 | tr -d '\n'", "ready"),
        # It spans a code that's too long to hold in memory.
        "code": ("server ready", f"printf server; {digits}", "m ready"),
        # It begins in what only looked like such a code.
        "no-code": ("1 ready", f"{digits}; printf ';1'", " ready"),
    }
    services = {
        name: service(
            f"{start}; sleep 0.5; touch {name}; printf '{end}'; exec sleep 300",
            [{"log": text}, {"command": shell(f"test -e {name} || touch early")}],
            start_timeout="3m",
        )
        for name, (text, start, end) in lines.items()
    }
    report_of(shell("test ! -e early"), services)
    expect_little_memory()


def test_many_log_checks():
    """The texts come backward, and only then in order."""
    backward, forward = "seq -f 'step %g.' 10000 -1 1", "seq -f 'step %g.' 10000"
    db = {
        "run": ["sh", "-c", f"{backward}; sleep 0.5; touch loaded; {forward}; exec sleep 300"],
        "ready": [{"log": f"step {n}."} for n in range(1, 10001)],
    }
    report_of(shell("test -e loaded"), {"db": db})


def test_ring_of_folders():
    """Each service is given the next one's folder, so the last one's clash restarts them all."""
    last = f"s{COUNT - 1}"
    services = {
        f"s{n}": {
            "run": ["sh", "-c", "echo up; exec sleep 300", "{{s%d.dir}}" % ((n + 1) % COUNT)],
            "ready": [{"log": "up"}],
        }
        for n in range(COUNT)
    }
    services[last]["run"][2] = clash_once(ending=COMPLAINT) + "; echo up; sleep 300"
    services[last].update(ports=["p"], needs=list(services)[:-1])
    report = report_of(shell("true", needs=[last]), services)

    # Another program may really take the port, which is one more clash.
    kinds = [(event.subject, event.kind) for event in timeline(report)]
    clashes = kinds.count((last, "port"))
    assert clashes >= 1
    for name in services[last]["needs"]:
        assert kinds.count((name, "started")) == 1 + clashes, name


def test_many_services():
    """The services form a binary tree, so many start side by side."""
    services = {
        f"s{n}": {
            "run": ["sh", "-c", "echo up; exec sleep 300", "{{s%d.p}}" % (COUNT - 1 - n)],
            "needs": [f"s{(n - 1) // 2}"] if n else [],
            "ports": ["p"],
            "ready": [{"log": "up"}, {"command": {"run": ["true"], "times": 2}}],
        }
        for n in range(COUNT)
    }
    report = report_of(shell("true"), services)

    up, ready, has_tested = [], set(), False
    for _, name, event, _ in timeline(report):
        if name in services and event == "started":
            assert ready.issuperset(services[name]["needs"]), name
            up.append(name)
        elif (name, event) == ("(test)", "started"):
            assert ready == set(services)
            has_tested = True
        elif event == "ready":
            ready.add(name)
        elif event == "stopped":
            # Before the test, a real clash with another program may restart any service.
            assert name == up[-1] or not has_tested
            up.remove(name)
            ready.discard(name)
    assert has_tested and not up


def test_many_jobs():
    """Each job needs the two before it, and db's clash after the last one runs them all again."""
    jobs = {
        f"j{n}": {
            "run": ["sh", "-c", "mkdir $0/work && echo > j%d.done" % n, "{{j%d.dir}}" % n],
            "needs": [f"j{m}" for m in [n - 1, n - 2] if m >= 0] or ["db"],
        }
        for n in range(COUNT)
    }
    last = f"j{COUNT - 1}"
    clash = clash_once(f"{last}.done", ending=COMPLAINT)
    db = service(f"echo up; {clash}; echo > moved; exec sleep 300", ports=["p"])
    jobs["gate"] = shell(until_written("moved"), timeout="3m")
    report = report_of(shell("true", needs=[last, "gate"]), {"db": db}, jobs)
    starts = [name for _, name, _, text in timeline(report) if text == "started" and name[0] == "j"]
    assert starts == [f"j{n}" for n in range(COUNT)] * 2


main()
