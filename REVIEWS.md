# Reviews

## 2027-01-07, of 17f4fb5
I read all the code and ran the built program on real processes: odd, cut and linked stack files,
extreme times and `retries`, floods, hanging probes, odd HTTP, links and 100,000 files in a scratch
folder, 400 services, a chain of 3,000 jobs, signals, a terminal, and teststack inside itself. 1,500
random stacks with jobs, shared folders, clashes, retries and signals showed no fault. I didn't try
a process that can't be killed, or running as anyone but root.

### Bugs, worst first
**1. A try that exits with 0 in time is called out of time, and is run again.** It happens when the
try ends shortly before its `timeout`, and leaves something that takes a moment to die.

    {"services": {}, "tests": {"t": {"timeout": "6s", "retries": 1, "run": [
      "sh", "-c", "\"$@\" & sleep 5.9; echo passed", "sh",
      "python3", "-c", "import time; x = b'x' * (4 << 30); time.sleep(60)"]}}}

- Right: one try, and `PASSED`. The command exited with 0 by itself after 5.9 s, and the test never
  runs "again after it has passed" (rule 15). It passes without the child, and a job with the same
  command and `timeout` is done.
- Seen: `passed` twice, then `FAILED: the test t ran out of time on try 2 of 2` and exit code 1. It
  also fails without `retries`, and with 2,000 leftover `sleep`s and 50 ms to spare.

**2. One port clash fails the setup, since restarted services "clash" with their own old ports.** It
happens to servers that don't set SO_REUSEADDR, such as Python's `socketserver.TCPServer`:

    # stub.py
    import http.server as h, socketserver as s, sys
    s.TCPServer(("127.0.0.1", int(sys.argv[1])), h.SimpleHTTPRequestHandler).serve_forever()

Four services, gate, a, b and c, each run stub.py on their port `p`, and are ready by
`{"http": {"port": "p"}}`. a, b and c need gate, and gate has
`"env": {"PEERS": "{{a.p}} {{b.p}} {{c.p}} {{last.p}}"}`. The test runs `true`, and needs a fifth
service that clashes once:

    "last": {"ports": ["p"], "needs": ["a", "b", "c"], "ready": [{"log": "up"}], "run": ["sh", "-c",
      "test -e once || { touch once; echo Address already in use; exit 1; }; echo up; sleep 30"]}

- Right: `PASSED`, as it is when stub.py sets SO_REUSEADDR. Only last clashed, and no other program
  ever had any of the others' ports. README.md says "each restarts once for one clash", and that
  "only a service's own clashes use up its `port_retries`".
- Seen: a, b and c have a "port clash" each, and gate is launched four times. The run ends with
  `SETUP FAILED: gate gave up after 4 port clashes` and exit code 3. One such service with
  `"port_retries": 0` is enough, if it's restarted for another's clash.

**3. A file check misses a file that's made anew with the same size and date.** With a file
`fixture` beside the stack file, run a test twice that needs this service:

    "db": {"run": ["sh", "-c", "rm -f conf; sleep 0.1; cp -p fixture conf; sleep 30"],
           "ready": [{"file": "conf"}], "start_timeout": "2s"}

- Right: `PASSED` both times, since the file "has been created or changed since this launch".
- Seen: the second run gives `SETUP FAILED: db wasn't ready within 2s (waiting for file conf, last
  failure: it's left over from before the launch)`. So it does without the `rm`.

### For the owner to decide
I saw each of these, and each could hurt a user. The first two aren't in README.md or NOTES.md.
- **A test that sets the terminal's modes fails at a terminal,** as one that runs `stty -echo <&1`
  does. Every try "tried to use the terminal", and a line of advice about `group: :inherit` is
  printed that a user can't follow. A test that runs `bash -ic 'echo ok'` hangs instead.
- **A stop sends SIGTERM to all that a command started at once,** even in other sessions. So a
  supervisor can't stop its workers in its own order. When a test that was itself teststack ran out
  of time, the inner db "was killed by SIGTERM" along with the inner test.
- **An old launch's command probe runs on, into the test.** One that wrote `{{db.p}}` to
  `{{db.dir}}/addr` did so after the clash had emptied the folder. The test read the old address
  there, and the run passed.
- **A try that kills its parent leaves its children running for good,** despite rule 7. After
  `sleep 23 & kill -9 $PPID; wait` there's rightly no second try, but `sleep` outlives teststack.
- **A job that's run again can fail on its own earlier work.** One that runs `mkdir {{db.dir}}/data`
  and mentions another service's address failed after that service's clash, as db hadn't started
  and so kept its folder. README.md warns of this, but its `initdb` example is such a command.
- **A 6 GB service that the test kills still gives `PASSED`,** with the default `settle_time`.
  You've settled that. But it also happens when what's killed is a small shell around the large
  process, so that the service's own command is dead at once.
- **A service that complains of its port and then gets ready leaves the test with the stranger.**
  The run passed on the stranger's answers, with no warning. You've settled that too.
