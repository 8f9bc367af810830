#!/usr/bin/env python3
"""Runs several copies of the built program, $PROGRAM, at once."""
import sys

from harness import Run, main

RUNS = 8

# Binds late, and would share its port with another run's server without a word.
SERVER = """
import select, socket, sys, time
time.sleep(1)
servers = [socket.create_server(("127.0.0.1", int(p)), reuse_port=True) for p in sys.argv[2:]]
print("up", flush=True)
while True:
    for server in select.select(servers, [], [])[0]:
        with server.accept()[0] as client:
            client.sendall(sys.argv[1].encode())
"""

# Waits for every run's test to begin, and at the end for every one to have had its answers.
CLIENT = f"""
import glob, socket, sys, time
def meet(name):
    open(name, "w").write(" ".join(sys.argv[2:]))
    while len(glob.glob("../*/" + name)) < {RUNS}:
        time.sleep(0.05)
meet("ports")
answers = set()
for port in sys.argv[2:]:
    with socket.create_connection(("127.0.0.1", int(port))) as server:
        answers.add(server.recv(999).decode())
meet("answered")
assert answers == set(sys.argv[1:2]), answers
"""


def start(count):
    """Each run has a TMPDIR of its own, so they share no files."""
    names = [f"p{n}" for n in range(count)]
    given = ["{{db.dir}}"] + ["{{db.%s.port}}" % name for name in names]
    db = {"run": [sys.executable, "-c", SERVER, *given], "ports": names, "ready": [{"log": "up"}]}
    test = {"run": [sys.executable, "-c", CLIENT, *given], "timeout": "2m"}
    return Run(test, {"db": {**db, "port_retries": 20}}, piped=False)


def test_each_test_reaches_only_its_own_services():
    runs = [start(50) for _ in range(RUNS)]
    for run in runs:
        run.program.wait(timeout=200)
    ports = [port for run in runs for port in run.read("ports").split()]
    assert len(set(ports)) == RUNS * 50, f"{len(ports) - len(set(ports))} ports went out twice"
    for run in runs:
        run.finish()


main()
