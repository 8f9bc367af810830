#!/usr/bin/env python3
"""Runs the built program, $PROGRAM, on servers whose connections linger after a restart."""
import json
import os
import subprocess
import sys
import tempfile

# This server doesn't set SO_REUSEADDR.
STUB = """
import http.server as h, socketserver as s, sys
open("launches", "a").write(sys.argv[2] + "\\n")
s.TCPServer(("127.0.0.1", int(sys.argv[1])), h.SimpleHTTPRequestHandler).serve_forever()
"""


def stub(name, **settings):
    run = [sys.executable, "-c", STUB, "{{%s.p.port}}" % name, name]
    return {"run": run, "ports": ["p"], "ready": [{"http": {"port": "p"}}], **settings}


def clashing_once(needs, first="true"):
    complain = f"{first}; echo Address already in use; exit 1"
    script = f"if mkdir once 2>/dev/null; then {complain}; fi; echo up; exec sleep 30"
    return {"run": ["sh", "-c", script], "ports": ["p"], "needs": needs, "ready": [{"log": "up"}]}


def run(services, test, code=0):
    """Returns the report, and the names of the servers that were launched, sorted."""
    folder = tempfile.mkdtemp(dir=".")
    with open(f"{folder}/stack.json", "w") as file:
        json.dump({"services": services, "tests": {"t": {"run": test, "needs": [*services]}}}, file)
    result = subprocess.run(
        [os.environ["PROGRAM"], "t"], cwd=folder, capture_output=True, text=True, timeout=120
    )
    assert (result.returncode, result.stderr) == (code, ""), result.stdout + result.stderr
    return result.stdout, " ".join(sorted(open(f"{folder}/launches").read().split()))


def test_a_server_without_retries():
    services = {
        "web": stub("web", env={"DB": "{{db.p}}"}, port_retries=0),
        "db": clashing_once(["web"]),
    }
    connect = "import socket; socket.create_connection(('127.0.0.1', {{web.p.port}}))"
    report, _ = run(services, [sys.executable, "-c", connect])
    assert "since its earlier launch left it unusable" in report, report


def test_four_servers_restart_once_each():
    peers = "{{a.p}} {{b.p}} {{c.p}} {{last.p}}"
    services = {
        "gate": stub("gate", files={"peers": peers}),
        **{name: stub(name, needs=["gate"]) for name in "abc"},
        "last": clashing_once(["a", "b", "c"]),
    }
    report, launches = run(services, ["grep", "-qxF", peers, "{{gate.dir}}/peers"])
    assert launches == "a a b b c c gate gate" and report.count("port clash:") == 1, report


test_a_server_without_retries()
test_four_servers_restart_once_each()
