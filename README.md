# teststack
An integration test often needs a database, a queue and some helpers to be running first. teststack
starts just the ones that your test needs, gives them free ports and each other's addresses, and
waits until they're really ready. On the way it runs any jobs, such as migrations. Then it runs the
test, stops the services in reverse order, and prints a timeline with the logs that matter.

It runs on Linux, and its examples need python3.

## Running a test
You describe your services and tests in a stack file. This one is
[example/hello.json](example/hello.json):

    {
      "services": {
        "web": {
          "run": [
            "python3", "-m", "http.server",
            "--bind", "127.0.0.1", "--directory", "{{web.dir}}", "{{web.http.port}}"
          ],
          "ports": ["http"],
          "files": {"hello.txt": "Hello from the stack"},
          "ready": [{"http": {"port": "http", "path": "/hello.txt"}}]
        }
      },
      "tests": {
        "hello": {
          "run": [
            "python3", "-c",
            "import sys, urllib.request as r; print(r.urlopen(sys.argv[1]).read().decode())",
            "http://{{web.http}}/hello.txt"
          ],
          "needs": ["web"]
        }
      }
    }

Its one service is a web server. teststack chooses a port and makes a scratch folder for it, writes
hello.txt there, and fills in each `{{placeholder}}`. The service is ready once it has served that
file three times in a row. The test then fetches the file, and passes if it exits with 0.

Run these commands in this folder. The build prints [one warning](#the-builds-warning), which is
harmless.

    stet build
    tmp/main hello -f example/hello.json

The test's own output comes first, and then the report. Your times and port will differ.

    Hello from the stack

    Timeline
       0.001s  web     started with http=41283
       0.517s  web     ready after 0.517s: GET /hello.txt (3 in a row)
       0.518s  (test)  started
       0.728s  (test)  exited with code 0
       0.932s  web     stopped

    PASSED: the test hello exited with code 0

[example/stack.json](example/stack.json) is a larger stack, with three services and a job. It also
shows how failures are reported:

    tmp/main orders -f example/stack.json          # passes
    tmp/main sold-out -f example/stack.json        # fails, and shows what was logged meanwhile
    tmp/main crash -f example/stack.json           # the database dies, so the setup fails
    tmp/main orders -f example/stack.json --plan   # only lists what would start

## What's proved, in short
The compiler proves that teststack decides rightly from what it has noticed, whatever the stack and
the order of events:
- It picks exactly the services and jobs that the test needs.
- No service or job starts until all that it needs is ready, and the test doesn't start while any of
  them has an old address.
- It counts a log check or a probe as passed only by the rules under [Checks](#checks).
- If it notices a service's death during the test, the setup fails, whatever the test says.
- It takes the services down in reverse order, unless a second Ctrl-C kills them all at once.
- It runs the test at most once plus its `retries`, and never again after a pass.

Everything that touches the real machine is only tested. That includes reading the stack file,
starting and killing processes, noticing a death or a port clash, running probes, emptying folders,
keeping runs off each other's ports and writing the report.
[The details](#whats-proved-in-detail) come after the reference.

## The build's warning
`stet build` warns that "the program uses a path that check can't trace". The path is the stack
file's folder, where the commands run. The compiler can't tell that the code which makes and removes
the scratch folders never writes there too. It doesn't, and package.stet only lets teststack itself
write in `$TMPDIR` and /tmp, which is enforced as it runs. Allowing the other folder, as the warning
suggests, would give teststack access that it doesn't need.

## Known limits
These three are bugs:
- **A file check misses a file that's made anew with the same size and date,** as by `cp -p`. Your
  first run passes, and the next says that the file is "left over from before the launch".
- **A port clash can fail the setup** if a service that has the old address dies just after it. The
  report then blames that service, and shows no clash.
- **A read-only folder inside a scratch folder can't be emptied,** unless you're root. It's left
  behind at the end, and a restart after a clash fails with "access is denied".

These may also surprise you:
- A placeholder in a log check or an HTTP `path` is accepted but isn't filled in, so the check runs
  out of time.
- If the stack file comes from a pipe, as with `-f <(…)` or `-f /dev/stdin`, its commands run in
  /proc or /dev, with no warning.
- If a service prints "address in use" for any reason, and then dies or isn't ready in time, that's
  taken for a port clash. It's restarted, which can hide a crash or multiply the wait.
- If a service complains of its port and then gets ready anyway, your test may talk to the stranger
  on that port.
- A job that's given a service's address, but doesn't list it in `needs`, isn't run again when that
  service restarts on the same port. So a database can come back without its seed data.
- A job that's run again may fail on its own earlier work, as `initdb` or `mkdir` does in another's
  folder that hasn't been emptied.
- A command probe isn't stopped with its service. It runs until it exits, its `timeout` is up or the
  run ends, so it can still write an old address to a file after a restart.
- If your test kills a very large service, or the shell around one, the run may still pass. Give the
  test a longer `settle_time`.
- A test can't set the terminal's modes. One that runs `stty` fails, having "tried to use the
  terminal", and `bash -i` hangs. Ignore the advice about `group: :inherit` that's printed.
- A stop sends SIGTERM to all that a command has started at once, so a supervisor can't stop its
  workers in its own order.
- Ctrl-\ (SIGQUIT) kills the services with no SIGTERM, leaves the scratch folders behind, and prints
  a dump of tasks in place of the report.

## The report and the exit code
| Exit code | Meaning | Logs shown, up to `--log-lines` (20) of each |
|-|-|-|
| 0 | The test passed | None |
| 1 | The test failed, or ran out of time | What each service printed during the test |
| 2 | The command line or the stack file is wrong | None |
| 3 | The setup failed: something didn't start, wasn't ready in time or died, or a job failed | That service's and those behind it, or [that job's](#jobs) |

The log of the service that's blamed is shown even if it printed nothing. Who died first can't
always be told, so that service may only have lost another. If it died or wasn't ready in time, and
only then, its log is followed by that of each service that it needs or mentions, however
indirectly, in the order that they started. Each is of the latest launch, up to its end, and the
silent ones among them are left out.

The log of a launch that met a port clash is always shown, and so are the logs from each
[try](#retries) that failed. Ctrl-C, SIGTERM or SIGHUP takes the stack down in order, prints the
report and ends the program by that signal. A second Ctrl-C kills everything at once.

The timeline says `had to be killed` of a command that was still there when its `stop_timeout` ran
out, or at a second Ctrl-C. Any other that SIGKILL ends while it's being stopped shows
`stopped, by SIGKILL`, which may be a late death. Neither changes the exit code.

## The stack file
It's `stack.json` unless `-f` names another, and has `services`, `tests` and optionally `jobs`, each
by name ([example](example/stack.json)). It runs any command, so trust it as you would a Makefile.
Commands run in the file's folder, with no shell and no input. A service has to stay in the
foreground, and whatever it starts is stopped with it. An empty program name is a mistake in the
file, and so is a NUL in `run`, an `env` value or a check's file or command.

| Setting | Of | Meaning |
|-|-|-|
| `run` | all | The program and its arguments. Required |
| `needs` | all | Services that have to be ready first, and jobs that have to be done |
| `env` | all | Variables to add to the environment |
| `stop_timeout` | all | The time between SIGTERM and SIGKILL (`"10s"`). A process that outlives the command itself, as under a shell, gets at most 60s |
| `ready` | service | Its checks, which have to pass in order. Required |
| `ports` | service | Names of the TCP ports to assign it, on 127.0.0.1 |
| `files` | service, job | Files to write in its scratch folder, as names and contents |
| `start_timeout` | service | The time that each launch has to get ready (`"60s"`) |
| `port_retries` | service | How many port clashes to recover from (3) |
| `timeout` | job | The time limit of each run (`"60s"`) |
| `timeout` | test | The time limit of each try (none) |
| `retries` | test | How many more times to [try it](#retries) if it fails, from 0 to 100 (0) |
| `settle_time` | test | How long after its exit a service's death still counts (`"200ms"`) |

A death after the test's `settle_time` is shown, but the takedown never overturns a result, since it
may have caused the death. A large service can take longer than 200 ms to die, as one with 6 GB of
memory does, so it may need a longer `settle_time`.

### Placeholders
These are filled in in `run`, the values of `env` and `files`, and a check's file or command. Write
`{{{{` for a literal `{{`.

| Placeholder | Becomes |
|-|-|
| `{{db.sql}}` | The address of db's port `sql`, such as `127.0.0.1:41234` |
| `{{db.sql.port}}` | Just the number |
| `{{db.dir}}` | db's scratch folder, which is removed at the end. If db clashes or restarts, it's emptied once all that were given it have stopped, and before anything is launched again. A job has one too |

The stack is what the test needs or mentions, what those need or mention, and so on. Only `needs`
makes a service or a job wait, so two services can have each other's addresses. The test waits for
them all.

Only placeholders count as giving a service an address or a folder. One that it learns in another
way, such as from a file beside the stack file, isn't tracked, so list the owner in its `needs`.

### Jobs
A job is a command that runs to its end, as one that creates, migrates or seeds a database does. It
has no ports or checks, and can't have a service's name.

    "jobs": {
      "create": {"run": ["initdb", "{{db.dir}}/data"]},
      "migrate": {"run": ["./migrate", "{{db.sql}}"], "needs": ["db"], "timeout": "2m"}
    }

Here db would have `create` in its `needs`, and the API would have `migrate`.
- A job starts once the services that it needs are ready and the jobs that it needs are done.
- It's done when it has exited with 0 by itself, and its [leftovers](#leftovers) have gone. One that
  was told to stop isn't done, whatever its exit code. Its folder's contents outlast its exit.
- If it can't start, ends in any other way or outlasts its `timeout`, the setup fails, with no
  retry. The report shows its log, and then what each service that it needs, directly or through
  other jobs, printed while it ran.
- The takedown stops a running job in its place among the services, newest first. After Ctrl-C,
  SIGTERM or SIGHUP, the report shows that job's log. A job's output isn't shown anywhere else.

**A job may run more than once, and may find its earlier work.** A [port clash](#port-clashes) that
reaches it runs it again, with its own folder emptied and fresh `files`. Nothing else undoes what it
did, such as rows in a database that wasn't restarted, or files in another's folder. So write it to
be safe to repeat, even after it was stopped half way.

### Retries
A test with `retries` is tried again if it fails or runs out of time. The first try that passes is
the last, and the result is the last try's, as in
`PASSED: the test orders exited with code 0 on try 2 of 3`.
- Each try has the same command and variables, and the whole `timeout`. It finds the stack as the
  try before left it: nothing is restarted, run again or emptied.
- The next try begins after the `settle_time`. There's none after a service's death, Ctrl-C, SIGTERM
  or SIGHUP, or a try that couldn't be started.
- A try's [leftovers](#leftovers) go first. If something survives, as it may under sudo, there are
  no more tries, and the timeline says so. What another program runs for a try, such as a Docker
  container, can't be seen.
- For each try that failed, the report has what each service printed during it, as
  `Log of db during try 1`, even if a later try passes.

### Leftovers
When a job's or a try's command exits by itself, whatever it left running gets one second to end, so
`> >(gzip > rows.gz)` or `exec > >(tee log)` can finish. What remains is then killed, and the
timeline says `killed what it left running`.
- Only once all has gone is the job done, or does the try's `settle_time` begin. A command that
  leaves nothing isn't delayed.
- The result is the command's own, and time spent on its leftovers is no part of its `timeout`.
- A service's or a probe's leftovers are killed as soon as it exits.

### Checks
| Check | Passes when |
|-|-|
| `{"log": "ready"}` | The service has printed this text, at the start of a word (see below). Its output is a pipe, so it may need to be told not to buffer, as by `python3 -u` |
| `{"file": "db.pid"}` | The file has been created or changed since this launch |
| `{"tcp": {"port": "sql"}}` | That port accepts a connection |
| `{"http": {"port": "web", "path": "/health"}}` | A GET's final status is 2xx |
| `{"command": {"run": ["pg_isready"]}}` | The command, which gets the service's `env`, exits with 0 |

The last three are probes, and take three more settings beside those. A probe has to succeed `times`
in a row (3), with a pause of `every` (`"100ms"`) after each try, and each try has a `timeout`
(`"5s"`).

A log check follows these rules, however the output is split into writes and however long the line:
- The text doesn't count where it begins inside a word, which is where its first character and the
  one just before are both ASCII letters or digits. So `ready` isn't found in `already`. A later
  place still counts, even on the same line.
- Terminal codes, such as colors, are skipped. A code is ESC, `[`, any run of digits, `:`, `;` and
  `?`, and one ASCII letter. So is the `ESC(B` that `tput sgr0` prints, but no other sequence. The
  text may span codes, and may always begin right after one, even in the middle of a word. A text
  that has an ESC is a mistake in the stack file.
- Nothing is asked of what follows the text. `listen` is found in `listening`, and the check doesn't
  wait for a newline.
- Case matters.
- The text only counts if it begins at or after the end of the previous log check's text, and each
  check takes the earliest place that counts. So two checks for `ready` need it twice. Two texts may
  share a line, but the end of one doesn't begin a word: `db al` and `ready` fail on `db already`.
- Output that came before a check's turn still counts, as when a probe stands between two of them.

No rule can tell what a line means: `not ready` still passes a check for `ready`. So choose a text
that only a ready service prints.

### Runs at once
A port that one run has given out goes to no other until that run has ended, however it ends, and no
run waits for another. Each port is reserved by an abstract Unix socket, `@teststack-port-NUMBER`,
which takes one file descriptor and leaves nothing on disk.
- That covers all runs that share 127.0.0.1, whatever their user or TMPDIR, and so containers that
  use the host's network. A container with a network of its own has ports of its own, but if it
  forwards them to the host, those aren't reserved there.
- Other programs, and older versions of teststack, know nothing of it. One may still take a port,
  which is a clash. If it and your service both set SO_REUSEPORT, that can go unnoticed.

### Port clashes
Before the test begins, a service has had a clash if:
- one of its ports is taken just before its launch,
- it dies or runs out of time, and has printed something like "address already in use", or
- it exits with an error or is killed, and something else is listening on one of its ports.

It's then moved to a new port. Every running service that was given the old address is restarted. So
is each that needs a service that has clashed or is restarted, or was given its folder in any
setting, and so on, even round a circle. Each restarts once for one clash, and the timeline says
why. A folder's owner isn't restarted for its holder, and only a service's own clashes use up its
`port_retries`.

A server without SO_REUSEADDR can't bind a port where its closed connections still linger. So a
restarted service is moved if its earlier launch left a port unusable and nothing is listening
there. The timeline says so, and it uses none of its `port_retries`. Those that were given the old
address restart in the same round. If only the service's complaint shows that the port is unusable,
as when it binds another address, that takes one more launch.

A job that's running or done runs again whenever a service with its settings would be restarted, and
that carries on to whatever needs the job or was given its folder. A running one is stopped first,
and however it then ends, that's no failure. So a job that fills `{{db.dir}}` before db starts fills
it again after db's clash, and db finds that work intact.

A service that complains of its port and then gets ready isn't moved, so the test may reach the
stranger on that port. Nor is one that waits for its port silently, which just runs out of time.

A probe can't tell who answers, so put a log or file check before it if the service is slow to bind.
Otherwise a stranger on the port could pass for the service.

## What's proved, in detail
The proofs are about what teststack decides from what it has noticed. Noticing what real processes
do, and carrying a decision out, are only tested, and the end of this section lists those parts.

**What's in the stack** (src/plan.stet, src/template.stet), for any stack file that's accepted:
- It has every service and job that the test needs or mentions, however indirectly, and no other.
- The rules below go by each one's `needs`, its own ports, and exactly the addresses and folders
  that it mentions in `run`, `env`, `files` or a check.
- Moving a port can't change a setting that doesn't mention it.

**Starting and stopping** (src/schedule.stet, src/runner.stet), for any order of events. Here, and
for clashes, a job counts as a service that's ready once it's done.
- A service starts only when all that it needs is ready, and the test only when every service is.
- Nothing that could start is kept waiting, except while something is being stopped.
- A death that's noticed after the test has begun, and before the result is settled, fails the
  setup. Nothing changes a settled result.
- The takedown stops the test, and then the services, newest first and one at a time. The run ends
  only when all are down.
- No service is stopped while one that needs it is up. A second Ctrl-C overrides this rule and the
  order of the takedown, since it kills everything at once.

**Port clashes** (src/schedule.stet, src/runner_ports.stet, src/ports.stet):
- The test starts only when every service has the current port for each address that it mentions,
  and was launched after the latest launch of all that it needs.
- A clash restarts another service only if that has an old address, or needs or holds the folder of
  one that has clashed or is restarted.
- If a service goes down and the run carries on, every running service that holds its folder is
  already due for a restart.
- All that a clash restarts are stopped before anything is launched again.
- Nothing is launched more than once, plus once for each clash that has reached it. Here the move
  of a port that a restarted service left unusable counts as a clash too.
- Moving such a port before the next launch uses none of the service's `port_retries`. Telling it
  from a real clash is only tested.
- The pool of ports never gives one out twice.

**Jobs** (src/runner_jobs.stet):
- A job's exit makes it done only if the code is 0, and it hasn't been reached by a clash, told to
  stop or found to be out of time.
- Any exit but one with 0 fails the setup, unless the result was already settled or a clash had
  reached the job. The exit of a job that a clash has reached never does.

**Retries** (src/schedule.stet, src/runner.stet, src/runner_tries.stet):
- The test starts at most once plus its `retries`.
- A try passes exactly if teststack sees it exit with 0 in time, and no try follows a pass. Seeing
  that is only tested.
- A try begins only after the one before has ended. None begins once a signal, a service's death
  during the test or a survivor of the last try has been noticed.
- A failed try makes the test fail only if no retry is left, or part of it may still be running.

**Checks** (src/readiness.stet, src/log_rules.stet, src/log_promises.stet):
- Each launch starts its checks afresh, and drops the answer to a probe of another launch.
- Once its turn has come, a log check passes exactly when the output meets the rules under
  [Checks](#checks), however that was split into writes.
- A service is never ready until its output has all its log checks' texts in order.
- In output without terminal codes, texts count exactly when they're in order and none begins inside
  a word.
- The next text always counts at the start of a line, or right after a terminal code. After a code,
  it counts even with a second code partway through it.
- A probe passes exactly when its latest `times` results are successes.

One rule is checked on every run, before anything starts: the plan puts each service and job after
those that it needs.

**The rest is only tested:**
- reading the file and its placeholders, that a valid file is accepted, that nothing is in the
  stack twice, and what a placeholder becomes
- giving each launch its own settings, checks and output
- telling how a process ended, and noticing a death, a signal or a `timeout` in time
- the probes themselves, including which port, file or command each one tries, and telling an old
  file from a new one
- recognizing a clash, choosing which ports to move, and taking every port from that one pool
- that runs at once never share a port. Runs by different users or in containers aren't tested
- emptying a scratch folder at the right time, and at no other. So it's only tested that no service
  or job is left with a folder that was emptied after it began
- that a job which exits with 0 is done, and that nothing else makes it so
- that each try has the same settings and stack, and that one that couldn't be started is the last
- that a try's processes have all gone before the next try, or else are noticed. A process that
  can't be killed is only simulated
- that leftovers get their second, and never change a result
- stopping processes and leaving none behind, and the report, with its logs and who had to be killed

## Working on it
A change has to pass `stet prove --thorough`, and then `stet test --thorough --scripts`.
[NOTES.md](NOTES.md) has the rules that must always hold, and the smaller ones that aren't here.
- The code calls a service or a job a *member*. src/plan.stet picks the members, src/schedule.stet
  decides what starts or stops next, and src/runner.stet and its parts carry that out.
- The tests in src/scenes run the whole program on a simulated machine, with a file for each
  subject. Some draw their stacks at random, and hold the run to a slow model.
- The scripts in test/ use real processes, sockets and signals. The Python ones share
  test/harness.py, which runs each of their functions whose name begins with `test_`.
