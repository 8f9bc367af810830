#!/usr/bin/env python3
"""Tests the built program, $PROGRAM, with real sockets. This file also plays the services."""
import json
import os
import socket
import subprocess
import sys
import time


def wait_for(path):
    deadline = time.monotonic() + 30
    while not os.path.exists(path):
        assert time.monotonic() < deadline, f"{path} never appeared"
        time.sleep(0.01)


def publish(path, text):
    with open(path + ".new", "w") as file:
        file.write(text)
    os.rename(path + ".new", path)


def slow_db(port):
    """Only listens once its dependent has started, if this is its first launch."""
    if not os.path.exists("first-port"):
        publish("first-port", port)
        wait_for("api")
    server = socket.create_server(("127.0.0.1", int(port)))
    while True:
        server.accept()[0].close()


def holder(name, address):
    publish(name, address)
    print("up", flush=True)
    time.sleep(300)


def flaky_web(port):
    """Never closes a connection, whatever the request asks for."""
    server = socket.create_server(("127.0.0.1", int(port)))
    connections = []
    for count, status in enumerate([503, 200, 200, 503] + [200] * 99, 1):
        connections.append(server.accept()[0])
        assert connections[-1].recv(999).startswith(b"GET /health?deep HTTP/1.1\r\n")
        publish("requests", str(count))
        connections[-1].sendall(b"HTTP/1.1 %d X\r\nContent-Length: 0\r\n\r\n" % status)


def two_port_db(web_port, sql_port):
    """Answers on one port, whose connection then lingers, before it binds the other."""
    with socket.socket() as web:  # Without SO_REUSEADDR, a lingering connection keeps it taken.
        web.bind(("127.0.0.1", int(web_port)))
        web.listen()
        with web.accept()[0] as connection:
            connection.recv(999)
            connection.sendall(b"HTTP/1.1 200 OK\r\n\r\n")
    publish("sql-port", sql_port)
    wait_for("taken")
    with socket.create_server(("127.0.0.2", int(sql_port))):
        print("up", flush=True)
        time.sleep(300)


def role(*words):
    return [sys.executable, os.path.abspath(__file__), *words]


def start(services, test):
    publish("stack.json", json.dumps({"services": services, "tests": {"t": test}}))
    return subprocess.Popen(
        [os.environ["PROGRAM"], "t"], stdout=subprocess.PIPE, stderr=subprocess.PIPE, text=True
    )


def finish(program):
    report, errors = program.communicate(timeout=60)
    assert (program.returncode, errors) == (0, ""), report + errors
    return report


def test_stranger_answers_the_probes():
    """db seems ready, since a stranger is on its port. The clash only shows when it tries to bind."""
    is_not_first_port = 'test {{db.sql.port}} != "$(cat first-port)"'
    program = start(
        {
            "db": {
                "run": role("slow_db", "{{db.sql.port}}"),
                "ports": ["sql"],
                "ready": [{"tcp": {"port": "sql"}}],
            },
            "api": {
                "run": role("holder", "api", "{{db.sql}}"),
                "needs": ["db"],
                "ready": [{"log": "up"}, {"command": {"run": ["sh", "-c", is_not_first_port]}}],
            },
        },
        {"run": ["sh", "-c", 'test "$(cat api)" = {{db.sql}}'], "needs": ["api"]},
    )
    wait_for("first-port")
    with socket.create_server(("127.0.0.1", int(open("first-port").read()))):
        report = finish(program)
    assert "will restart, since it was given the old address of db.sql" in report, report
    assert "Address already in use" in report, report


def test_lingering_connection_is_not_the_clash():
    """The stranger is on another of this machine's addresses, where the program can't see it."""
    db = {
        "run": role("two_port_db", "{{db.web.port}}", "{{db.sql.port}}"),
        "ports": ["web", "sql"],
        "ready": [{"http": {"port": "web", "times": 1}}, {"log": "up"}],
    }
    program = start({"db": db}, {"run": ["true"], "needs": ["db"]})
    wait_for("sql-port")
    with socket.create_server(("127.0.0.2", int(open("sql-port").read()))):
        publish("taken", "")
        finish(program)


def test_http_probes_in_a_row():
    web = {
        "run": role("flaky_web", "{{web.http.port}}"),
        "ports": ["http"],
        "ready": [{"http": {"port": "http", "path": "/health?deep"}}],
    }
    finish(start({"web": web}, {"run": ["grep", "-qx", "7", "requests"], "needs": ["web"]}))


if len(sys.argv) > 1:
    globals()[sys.argv[1]](*sys.argv[2:])
else:
    test_stranger_answers_the_probes()
    test_lingering_connection_is_not_the_clash()
    test_http_probes_in_a_row()
