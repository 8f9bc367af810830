#!/usr/bin/env python3
"""Tests the built program, $PROGRAM, with real sockets. This file also plays the services."""
import os
import socket
import time

from harness import Run, main, role, shell, wait_for, write


def slow_db(port):
    """Only listens once its dependent has started, if this is its first launch."""
    if not os.path.exists("first-port"):
        write("first-port", port)
        wait_for("api")
    server = socket.create_server(("127.0.0.1", int(port)))
    while True:
        server.accept()[0].close()


def holder(name, address):
    write(name, address)
    print("up", flush=True)
    time.sleep(300)


def flaky_web(port):
    """Never closes a connection, whatever the request asks for."""
    server = socket.create_server(("127.0.0.1", int(port)))
    connections = []
    for count, status in enumerate([503, 200, 200, 503] + [200] * 99, 1):
        connections.append(server.accept()[0])
        assert connections[-1].recv(999).startswith(b"GET /health?deep HTTP/1.1\r\n")
        write("requests", str(count))
        connections[-1].sendall(b"HTTP/1.1 %d X\r\nContent-Length: 0\r\n\r\n" % status)


def two_port_db(web_port, sql_port):
    """Answers on one port, whose connection then lingers, before it binds the other."""
    with socket.socket() as web:  # Without SO_REUSEADDR, a lingering connection keeps it taken.
        web.bind(("127.0.0.1", int(web_port)))
        web.listen()
        with web.accept()[0] as connection:
            connection.recv(999)
            connection.sendall(b"HTTP/1.1 200 OK\r\n\r\n")
    write("sql-port", sql_port)
    wait_for("taken")
    with socket.create_server(("127.0.0.2", int(sql_port))):
        print("up", flush=True)
        time.sleep(300)


def test_stranger_answers_the_probes():
    """db seems ready, since a stranger is on its port. The clash only shows when it binds."""
    is_not_first_port = 'test {{db.sql.port}} != "$(cat first-port)"'
    services = {
        "db": {
            "run": role(slow_db, "{{db.sql.port}}"),
            "ports": ["sql"],
            "ready": [{"tcp": {"port": "sql"}}],
        },
        "api": {
            "run": role(holder, "api", "{{db.sql}}"),
            "needs": ["db"],
            "ready": [{"log": "up"}, {"command": shell(is_not_first_port)}],
        },
    }
    run = Run(shell('test "$(cat api)" = {{db.sql}}', needs=["api"]), services)
    with socket.create_server(("127.0.0.1", int(run.wait_for("first-port")))):
        report = run.finish(seconds=60)
    assert "will restart, since it was given the old address of db.sql" in report, report
    assert "Address already in use" in report, report


def test_lingering_connection_is_not_the_clash():
    """The stranger is on another of this machine's addresses, where the program can't see it."""
    db = {
        "run": role(two_port_db, "{{db.web.port}}", "{{db.sql.port}}"),
        "ports": ["web", "sql"],
        "ready": [{"http": {"port": "web", "times": 1}}, {"log": "up"}],
    }
    run = Run(shell("true"), {"db": db})
    with socket.create_server(("127.0.0.2", int(run.wait_for("sql-port")))):
        run.write("taken")
        run.finish(seconds=60)


def test_http_probes_in_a_row():
    web = {
        "run": role(flaky_web, "{{web.http.port}}"),
        "ports": ["http"],
        "ready": [{"http": {"port": "http", "path": "/health?deep"}}],
    }
    Run(shell("grep -qx 7 requests"), {"web": web}).finish(seconds=60)


main()
