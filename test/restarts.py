#!/usr/bin/env python3
"""Runs the built program, $PROGRAM, on servers whose connections linger after a restart."""
import socket
import sys

from harness import STAY, Run, clash_once, main, service, shell

# This server doesn't set SO_REUSEADDR.
STUB = """
import http.server as h, socketserver as s, sys
open("launches", "a").write(sys.argv[2] + "\\n")
s.TCPServer(("127.0.0.1", int(sys.argv[1])), h.SimpleHTTPRequestHandler).serve_forever()
"""


def stub(name, **settings):
    run = [sys.executable, "-c", STUB, "{{%s.p.port}}" % name, name]
    return {"run": run, "ports": ["p"], "ready": [{"http": {"port": "p"}}], **settings}


def clashing_after(*needs):
    return service(f"{clash_once()}; {STAY}", ports=["p"], needs=needs)


def launches_in(run):
    """The names of the servers that were launched, sorted."""
    return " ".join(sorted(run.read("launches").split()))


def test_a_server_without_retries():
    services = {
        "web": stub("web", env={"DB": "{{db.p}}"}, port_retries=0),
        "db": clashing_after("web"),
    }
    connect = "import socket; socket.create_connection(('127.0.0.1', {{web.p.port}}))"
    report = Run({"run": [sys.executable, "-c", connect]}, services).finish()
    assert "since its earlier launch left it unusable" in report, report


def test_four_servers_restart_once_each():
    peers = "{{a.p}} {{b.p}} {{c.p}} {{last.p}}"
    services = {
        "gate": stub("gate", files={"peers": peers}),
        **{name: stub(name, needs=["gate"]) for name in "abc"},
        "last": clashing_after("a", "b", "c"),
    }
    run = Run({"run": ["grep", "-qxF", peers, "{{gate.dir}}/peers"]}, services)
    report = run.finish()
    assert launches_in(run) == "a a b b c c gate gate" and report.count("port clash:") == 1, report


# Its arguments are its name, its port, its host, the option that it sets and its manner. A `wary`
# one first tries the port with no option, and one that `hangs` does that too and doesn't exit.
SERVER = """
import socket, sys, time
name, port, host, option, manner = sys.argv[1:6]
open("launches", "a").write(name + "\\n")
family = socket.AF_INET6 if ":" in host else socket.AF_INET
try:
    if manner != "plain":
        with socket.socket(family) as trial:
            trial.bind((host, int(port)))
    server = socket.socket(family)
    if option:
        server.setsockopt(socket.SOL_SOCKET, getattr(socket, option), 1)
    server.bind((host, int(port)))
except OSError as error:
    print(error, flush=True)
    time.sleep(60 if manner == "hangs" else 0)
    sys.exit(1)
server.listen()
with socket.create_connection((host, int(port))) as client:
    server.accept()[0].close()
    client.recv(1)
open(name + ".had", "w").write(" ".join([port, *sys.argv[6:]]))
print("up", flush=True)
time.sleep(60)
"""


def server(name, kind, *given, **settings):
    run = [sys.executable, "-c", SERVER, name, "{{%s.p.port}}" % name, *kind, *given]
    return {"run": run, "ports": ["p"], "ready": [{"log": "up"}], "port_retries": 0, **settings}


def has_ipv6():
    try:
        socket.create_server(("::1", 0), family=socket.AF_INET6).close()
    except OSError:
        return False
    return True


def check_pair(kind, moves, is_seen_in_time):
    """a and b have each other's addresses and no retries, and just a is given db's."""
    limit = {"start_timeout": "4s"} if "hangs" in kind else {}
    services = {
        "a": server("a", kind, "{{b.p.port}}", env={"DB": "{{db.p}}"}, **limit),
        "b": server("b", kind, "{{a.p.port}}", **limit),
        "db": clashing_after("a", "b"),
    }
    are_current = "grep -qx '{{a.p.port}} {{b.p.port}}' a.had"
    are_current += " && grep -qx '{{b.p.port}} {{a.p.port}}' b.had"
    run = Run(shell(are_current), services)
    report = run.finish()
    assert report.count("port clash:") == 1 and ("unusable" in report) == moves, (kind, report)
    if is_seen_in_time:
        assert launches_in(run) == ("a a b b" if moves else "a a b"), (kind, report)


def test_each_way_to_bind():
    check_pair(["127.0.0.1", "SO_REUSEADDR", "plain"], moves=False, is_seen_in_time=True)
    check_pair(["127.0.0.1", "", "plain"], moves=True, is_seen_in_time=True)
    check_pair(["0.0.0.0", "", "plain"], moves=True, is_seen_in_time=True)
    check_pair(["127.0.0.1", "SO_REUSEADDR", "wary"], moves=True, is_seen_in_time=False)
    check_pair(["127.0.0.1", "SO_REUSEADDR", "hangs"], moves=True, is_seen_in_time=False)
    for host in ["127.0.0.2"] + ["::1"] * has_ipv6():
        check_pair([host, "", "plain"], moves=True, is_seen_in_time=False)


def test_a_stranger_on_the_old_port_is_a_clash():
    """The stranger takes web's port between its launches, beside its lingering connection."""
    stranger = (
        "import socket, sys, time; server = socket.create_server(('127.0.0.1', int(sys.argv[1])));"
        "print('up', flush=True); time.sleep(60)"
    )
    gate = 'test -e web.had || { echo up; exec sleep 60; }; exec "$@" $(cat web.had)'
    services = {
        "gate": {
            "run": ["sh", "-c", gate, "{{db.p}}", sys.executable, "-c", stranger],
            "ready": [{"log": "up"}],
        },
        "web": server("web", ["127.0.0.1", "SO_REUSEADDR", "plain"], needs=["gate"]),
        "db": clashing_after("web"),
    }
    report = Run(shell("true"), services).finish(3)
    assert report.endswith("SETUP FAILED: web gave up after 1 port clash\n"), report


main()
