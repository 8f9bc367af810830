# Reviews
Bugs 1, 2 and 4 have since been fixed, and so have three of the gaps: a crash that's blamed on the
service that it took down, a job's lost output, and a try that kills its parent. Bugs 3, 5 and 6,
and the other gaps, are as the reviews found them.

## 2027-01-07, of e48dae7
A second look at the same code, so the review below still stands. On real processes I tried many runs
at once, services that die of each other's deaths, and read-only, deep and oddly named things in a
scratch folder. These showed no fault: odd folder names, TMPDIR and PATH, repeated or misplaced keys,
few file descriptors, endless HTTP answers, `kill 0`, frozen services, redirected or non-blocking
output, and SIGKILL for teststack's whole group. I didn't try another user, or an unkillable process.

### Bugs, worst first
They're numbered on from the review below, since README.md refers to its numbers.

**4. Two runs at once can give out the same port, and then each test uses the other's service.** It
goes unnoticed with servers that set SO_REUSEPORT, even with a log check before the probe.

    # db.py
    import socket, sys, time
    time.sleep(1)
    s = socket.create_server(("127.0.0.1", int(sys.argv[1])), reuse_port=True)
    print("up", flush=True)
    while True: s.accept()[0].send(sys.argv[2].encode())

Have ten services, s0 to s9, like this one. The test connects six times to each, prints any answer
that isn't that service's `dir`, and exits with 0. Start eight runs at once, in separate folders.

    "s0": {"run": ["python3", "db.py", "{{s0.p.port}}", "{{s0.dir}}"], "ports": ["p"],
           "ready": [{"log": "up"}, {"tcp": {"port": "p"}}]}

- Right: each test reaches only its own services, as it did in 80 runs of 80 without `reuse_port`.
  Nothing but teststack chose these ports, and the stack follows README.md's advice on strangers.
- Seen: in 8 runs of 80, the test got answers from another run's service. Each said `PASSED`, with no
  clash or warning. Among 480 runs, 16 at a time and without a pause, it was over half.

**5. A port clash fails the setup if a holder of the old address dies just after it.** Here api loses
its link to db only once db has complained and exited. Run `mkfifo f` in a fresh folder, and have a
test that runs `true` and needs both:

    "db": {"ports": ["p"], "ready": [{"log": "up"}], "run": ["sh", "-c",
      "mkdir d || { echo up; exec sleep 30; }; for i in $(seq 100); do sleep 30 & done; exec 3>f; sleep 0.1; echo Address already in use; exit 1"]},
    "api": {"ready": [{"log": "up"}], "run": ["sh", "-c",
      "mkdir a || { echo up; exec sleep 30; }; cat f; echo lost {{db.p}}; exit 1"]}

- Right: db moves, api restarts, and `PASSED`, as in 20 runs of 20 if db has no children. db had a
  clash by README.md's rule, before api died, and "the log of a launch that met a port clash is
  always shown". The owner's ruling on what fails before a clash is noticed is only about jobs.
- Seen: `SETUP FAILED: api exited with code 1 before it was ready` in 15 runs of 20, or 8 with four
  children. db is `stopped, with exit code 1`, and the report has neither its log nor the clash.
- It also fails if db died 200 ms before api while teststack was suspended, but only with api first
  in the file. And it failed 20 times of 20 where a Python db had complained and called `sys.exit(1)`.

**6. A read-only folder in a scratch folder fails the restart after a clash, and is never removed.**
Root's right to ignore permissions hides this, so I ran teststack without capabilities 1 to 3.

    "db": {"ports": ["p"], "ready": [{"log": "up"}], "run": ["sh", "-c",
      "mkdir {{db.dir}}/d; touch {{db.dir}}/d/f; chmod a-w {{db.dir}}/d; mkdir once && { echo Address already in use; exit 1; }; echo up; sleep 30"]}

- Right: `PASSED`, and nothing left in TMPDIR. The user owns all of it, and README.md says that the
  folder is "emptied" after a clash and "removed at the end".
- Seen: `SETUP FAILED: db couldn't be started (…/db/d: access is denied)` and exit code 3. Without the
  clash it passes, but prints `couldn't remove the scratch folder` and leaves d behind.

### For the owner to decide
I saw each of these. The first three aren't in README.md or NOTES.md.
- **A crash can be blamed on the service that it took down.** In a test, a Python db printed `fatal:
  the index is corrupt` and called `sys.exit(1)`, and api exited on losing its connection. All 20 runs
  said `SETUP FAILED: api exited with code 1`, showed only api's log, and called db just `stopped`.
- **A stack file from a pipe runs its commands in an odd place.** With `-f <(cat stack.json)` that's
  /proc/PID/fd, and with `-f /dev/stdin` it's /dev. There's no warning.
- **Ctrl-\ (SIGQUIT) kills the services with no SIGTERM,** leaves the scratch folders, and prints a
  dump of tasks in place of the report.
- **A job's last output can be lost, and the job is still done.** In bash,
  `seq 100000 > >(gzip > {{j.dir}}/rows.gz)` left an unreadable file in 20 runs of 20, since gzip is
  killed as a leftover. Nothing says that anything was killed. A short test that began with
  `exec > >(tee log)` lost its output in the same way.
- **A job that's given db's address, but doesn't need db, isn't run again when db restarts** for
  another's clash. A seed job that waited for db by itself was done, db came back empty on the same
  port, and the test `FAILED` for lack of the rows.
- **Any "address in use" in the log turns a later failure into a clash.** A service that printed
  `IP address in use: 10.0.0.5` and then crashed was restarted, and the run passed. One that printed
  it and never got ready took four times its `start_timeout`, and "gave up after 4 port clashes".
- **A placeholder in a log check or an HTTP `path` is accepted, but isn't filled in.**
  `{"log": "listening on {{db.p}}"}` runs out of time beside a log that has that very line.

## 2027-01-07, of 17f4fb5
I read all the code and ran the built program on real processes: odd, cut and linked stack files,
extreme times and `retries`, floods, hanging probes, odd HTTP, links and 100,000 files in a scratch
folder, 400 services, a chain of 3,000 jobs, signals, a terminal, and teststack inside itself. 1,500
random stacks with jobs, shared folders, clashes, retries and signals showed no fault. I didn't try
a process that can't be killed, or running as anyone but root.

### Bugs, worst first
**1. A try that exits with 0 in time is called out of time, and is run again.** It happens when the
try ends shortly before its `timeout`, and leaves something that takes a moment to die.

    {"services": {}, "tests": {"t": {"timeout": "6s", "retries": 1, "run": [
      "sh", "-c", "\"$@\" & sleep 5.9; echo passed", "sh",
      "python3", "-c", "import time; x = b'x' * (4 << 30); time.sleep(60)"]}}}

- Right: one try, and `PASSED`. The command exited with 0 by itself after 5.9 s, and the test never
  runs "again after it has passed" (rule 15). It passes without the child, and a job with the same
  command and `timeout` is done.
- Seen: `passed` twice, then `FAILED: the test t ran out of time on try 2 of 2` and exit code 1. It
  also fails without `retries`, and with 2,000 leftover `sleep`s and 50 ms to spare.

**2. One port clash fails the setup, since restarted services "clash" with their own old ports.** It
happens to servers that don't set SO_REUSEADDR, such as Python's `socketserver.TCPServer`:

    # stub.py
    import http.server as h, socketserver as s, sys
    s.TCPServer(("127.0.0.1", int(sys.argv[1])), h.SimpleHTTPRequestHandler).serve_forever()

Four services, gate, a, b and c, each run stub.py on their port `p`, and are ready by
`{"http": {"port": "p"}}`. a, b and c need gate, and gate has
`"env": {"PEERS": "{{a.p}} {{b.p}} {{c.p}} {{last.p}}"}`. The test runs `true`, and needs a fifth
service that clashes once:

    "last": {"ports": ["p"], "needs": ["a", "b", "c"], "ready": [{"log": "up"}], "run": ["sh", "-c",
      "test -e once || { touch once; echo Address already in use; exit 1; }; echo up; sleep 30"]}

- Right: `PASSED`, as it is when stub.py sets SO_REUSEADDR. Only last clashed, and no other program
  ever had any of the others' ports. README.md says "each restarts once for one clash", and that
  "only a service's own clashes use up its `port_retries`".
- Seen: a, b and c have a "port clash" each, and gate is launched four times. The run ends with
  `SETUP FAILED: gate gave up after 4 port clashes` and exit code 3. One such service with
  `"port_retries": 0` is enough, if it's restarted for another's clash.

**3. A file check misses a file that's made anew with the same size and date.** With a file
`fixture` beside the stack file, run a test twice that needs this service:

    "db": {"run": ["sh", "-c", "rm -f conf; sleep 0.1; cp -p fixture conf; sleep 30"],
           "ready": [{"file": "conf"}], "start_timeout": "2s"}

- Right: `PASSED` both times, since the file "has been created or changed since this launch".
- Seen: the second run gives `SETUP FAILED: db wasn't ready within 2s (waiting for file conf, last
  failure: it's left over from before the launch)`. So it does without the `rm`.

### For the owner to decide
I saw each of these, and each could hurt a user. The first two aren't in README.md or NOTES.md.
- **A test that sets the terminal's modes fails at a terminal,** as one that runs `stty -echo <&1`
  does. Every try "tried to use the terminal", and a line of advice about `group: :inherit` is
  printed that a user can't follow. A test that runs `bash -ic 'echo ok'` hangs instead.
- **A stop sends SIGTERM to all that a command started at once,** even in other sessions. So a
  supervisor can't stop its workers in its own order. When a test that was itself teststack ran out
  of time, the inner db "was killed by SIGTERM" along with the inner test.
- **An old launch's command probe runs on, into the test.** One that wrote `{{db.p}}` to
  `{{db.dir}}/addr` did so after the clash had emptied the folder. The test read the old address
  there, and the run passed.
- **A try that kills its parent leaves its children running for good,** despite rule 7. After
  `sleep 23 & kill -9 $PPID; wait` there's rightly no second try, but `sleep` outlives teststack.
- **A job that's run again can fail on its own earlier work.** One that runs `mkdir {{db.dir}}/data`
  and mentions another service's address failed after that service's clash, as db hadn't started
  and so kept its folder. README.md warns of this, but its `initdb` example is such a command.
- **A 6 GB service that the test kills still gives `PASSED`,** with the default `settle_time`.
  You've settled that. But it also happens when what's killed is a small shell around the large
  process, so that the service's own command is dead at once.
- **A service that complains of its port and then gets ready leaves the test with the stranger.**
  The run passed on the stranger's answers, with no warning. You've settled that too.
