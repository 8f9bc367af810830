#!/usr/bin/env python3
"""Runs the built program, $PROGRAM, on many services and jobs, and on a great deal of output."""
import json
import os
import resource
import subprocess


def run(services, test, jobs=None, code=0):
    with open("stack.json", "w") as file:
        json.dump({"services": services, "jobs": jobs or {}, "tests": {"t": test}}, file)
    result = subprocess.run([os.environ["PROGRAM"], "t"], capture_output=True, text=True, timeout=240)
    assert (result.returncode, result.stderr) == (code, ""), result.stdout[-2000:] + result.stderr
    return [line.split() for line in result.stdout.splitlines() if line.startswith(" ")]


def test_many_services(count):
    """The services form a binary tree, so many start side by side."""
    services = {
        f"s{n}": {
            "run": ["sh", "-c", "echo up; exec sleep 300", "{{s%d.p}}" % (count - 1 - n)],
            "needs": [f"s{(n - 1) // 2}"] if n else [],
            "ports": ["p"],
            "ready": [{"log": "up"}, {"command": {"run": ["true"], "times": 2}}],
        }
        for n in range(count)
    }
    timeline = run(services, {"run": ["true"], "needs": list(services)})

    up, ready, has_tested = [], set(), False
    for _, name, event, *_ in timeline:
        if name in services and event == "started":
            assert ready.issuperset(services[name]["needs"]), name
            up.append(name)
        elif (name, event) == ("(test)", "started"):
            assert ready == set(services)
            has_tested = True
        elif event == "ready":
            ready.add(name)
        elif event == "stopped":
            # Before the test, a real clash with another program may restart any service.
            assert name == up[-1] or not has_tested
            up.remove(name)
            ready.discard(name)
    assert has_tested and not up


def test_ring_of_folders(count):
    """Each service is given the next one's folder, so the last one's clash restarts them all."""
    last = f"s{count - 1}"
    services = {
        f"s{n}": {
            "run": ["sh", "-c", "echo up; exec sleep 300", "{{s%d.dir}}" % ((n + 1) % count)],
            "ready": [{"log": "up"}],
        }
        for n in range(count)
    }
    services[last]["run"][2] = "mkdir clashed && echo address in use && exit; echo up; sleep 300"
    services[last].update(ports=["p"], needs=list(services)[:-1])
    timeline = run(services, {"run": ["true"], "needs": [last]})

    # Another program may really take the port, which is one more clash.
    events = [(name, event) for _, name, event, *_ in timeline]
    clashes = events.count((last, "port"))
    assert clashes >= 1
    for name in services[last]["needs"]:
        assert events.count((name, "started")) == 1 + clashes, name


def test_many_jobs(count):
    """Each job needs the two before it, and db's clash after the last one runs them all again."""
    jobs = {
        f"j{n}": {
            "run": ["sh", "-c", "mkdir $0/work && touch j%d.done" % n, "{{j%d.dir}}" % n],
            "needs": [f"j{m}" for m in [n - 1, n - 2] if m >= 0] or ["db"],
        }
        for n in range(count)
    }
    last = f"j{count - 1}"
    wait = "until test -e {}; do sleep 0.05; done".format
    clash = f"if mkdir first; then {wait(last + '.done')}; echo address in use; exit; fi"
    services = {
        "db": {
            "run": ["sh", "-c", f"echo up; {clash}; touch moved; exec sleep 300"],
            "ports": ["p"],
            "ready": [{"log": "up"}],
        }
    }
    jobs["gate"] = {"run": ["sh", "-c", wait("moved")], "timeout": "3m"}
    timeline = run(services, {"run": ["true"], "needs": [last, "gate"]}, jobs)
    starts = [name for _, name, *event in timeline if event == ["started"] and name[0] == "j"]
    assert starts == [f"j{n}" for n in range(count)] * 2


def test_flood_from_a_job():
    """The job fails after 200 MB, and the service that it needs never stops printing."""
    db = {"run": ["yes", "a line of the log"], "ready": [{"log": "line"}]}
    script = "head -c 200000000 /dev/zero; echo; echo the end; exit 1"
    jobs = {"blob": {"run": ["sh", "-c", script], "needs": ["db"], "timeout": "3m"}}
    lines = run({"db": db}, {"run": ["true"], "needs": ["blob"]}, jobs, code=3)
    assert ["the", "end"] in [words[1:] for words in lines]
    assert resource.getrusage(resource.RUSAGE_CHILDREN).ru_maxrss < 100_000  # kilobytes


def test_many_log_checks():
    """The texts come backward, and only then in order."""
    backward, forward = "seq -f 'step %g.' 10000 -1 1", "seq -f 'step %g.' 10000"
    db = {
        "run": ["sh", "-c", f"{backward}; sleep 0.5; touch loaded; {forward}; exec sleep 300"],
        "ready": [{"log": f"step {n}."} for n in range(1, 10001)],
    }
    run({"db": db}, {"run": ["test", "-e", "loaded"], "needs": ["db"]})


def test_flood():
    """One service never stops printing, and the other's log line ends 200 MB with no newline."""
    services = {
        "lines": {"run": ["yes", "a line of the log"], "ready": [{"log": "line"}]},
        "blob": {
            "run": ["sh", "-c", "head -c 200000000 /dev/zero; echo up; exec sleep 300"],
            "ready": [{"log": "up"}],
            "start_timeout": "3m",
        },
    }
    run(services, {"run": ["true"], "needs": list(services)})
    assert resource.getrusage(resource.RUSAGE_CHILDREN).ru_maxrss < 100_000  # kilobytes


def test_long_lines():
    """Each log check passes at the end of one long line, and not before."""
    digits = r"printf '\033['; head -c 120000000 /dev/zero | tr '\0' 1"
    lines = {
        # The text is inside a word a million times.
        "words": ("ready", r"yes already, | head -n 1000000 | tr -d '\n'", "ready"),
        # It spans a code that's too long to hold in memory.
        "code": ("server ready", f"printf server; {digits}", "m ready"),
        # It begins in what only looked like such a code.
        "no-code": ("1 ready", f"{digits}; printf ';1'", " ready"),
    }
    services = {
        name: {
            "run": ["sh", "-c", f"{start}; sleep 0.5; touch {name}; printf '{end}'; exec sleep 300"],
            "ready": [
                {"log": text},
                {"command": {"run": ["sh", "-c", f"test -e {name} || touch early"]}},
            ],
            "start_timeout": "3m",
        }
        for name, (text, start, end) in lines.items()
    }
    run(services, {"run": ["test", "!", "-e", "early"], "needs": list(services)})
    assert resource.getrusage(resource.RUSAGE_CHILDREN).ru_maxrss < 100_000  # kilobytes


test_flood()
test_flood_from_a_job()
test_long_lines()
test_many_log_checks()
test_ring_of_folders(int(os.environ.get("SERVICES", 200)))
test_many_services(int(os.environ.get("SERVICES", 200)))
test_many_jobs(int(os.environ.get("SERVICES", 200)))
