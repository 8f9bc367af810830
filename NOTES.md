# Notes

## Rules that must always hold
1. Nothing starts until each service that it needs is ready, and each job that it needs is done. My
   test waits for every service and job in its stack.
2. Only the services and jobs that my test needs are started.
3. My test never meets anything stale. Each service's latest launch, and each job's latest run, had
   the current addresses. It also began after the latest launch of all that it needs, and after the
   latest emptying of each folder that it was given.
4. If a service dies during my test, I'm told that the setup failed, whatever the test says.
5. Services and running jobs stop in the reverse of the order that they started in, so none loses
   something that it needs while it's running.
6. "Ready" is about this launch: an old file, an old log line or one lucky probe doesn't count.
7. Nothing is left running afterward, however the run ends.
8. A service passes my log checks exactly when it has printed their texts in their order, none of
   them beginning inside another word, with or without colors. It's never ready before that.
9. No job runs twice unless a port clash reached it, if only by moving a restarted service.
10. My test runs at most once plus its `retries`. No try begins after a pass, after Ctrl-C, SIGTERM
    or SIGHUP, or while anything from the try before is still running.
11. Two runs at once never give out the same port.
12. Leftovers never make a job or a try fail, or run out of time. The one exception is a leftover
    that kills the process watching its command, which makes that command count as killed.
13. A service never uses up `port_retries` on a port that only its own earlier launch has had.

## Other rules
### The stack file and checks
- A mistake anywhere in the stack file is refused, even in a part that the test doesn't use.
- A placeholder can't come right after a literal `{`.
- While the output ends in what may still become a terminal code, such as `ESC[12` or `ESC(`, a log
  check doesn't count that part. It does once a later byte shows that it wasn't one.

### Port clashes
- A service without ports never counts as having had a port clash.
- A complaint about a port is looked for in the raw output, terminal codes and all, and may begin
  inside a word.
- A clash moves just the ports that are taken if it's found before the launch, or if the service
  has died and something else is listening on one. Otherwise all of the service's ports move.
- If a restarted service complains while its earlier launch's connections linger on a port where
  nothing listens, those are taken to be the cause. All its ports move, and at later restarts it
  leaves any such port before its launch.
- A service that dies while it's waiting to be restarted is just restarted.

### Jobs
- A job's first run finds whatever others have already put in its folder.
- A job fails the moment that its `timeout` is up, and is then stopped in its turn in the takedown.
  Its log, and those of the services that it needs, go on until it has ended.
- A job's run that a clash has reached is never called done, and can't fail or run out of time, even
  while it waits for its turn to stop.
- A job that fails before a clash is noticed has failed, even if the clash was the cause. If both
  are noticed at once, the clash comes first, and so does a service's death.
- A job that ends by itself during the takedown is shown in the timeline, and changes no outcome.

### Tries
- Any try that can't be started fails the setup.
- A failed try is the last if something from it has escaped, or if there's no way to tell.

### Leftovers, and processes that escape
- A job's or a try's leftovers get their second whatever its exit code, and if it crashed. They get
  no SIGTERM, even in a takedown or after a clash. Only a second Ctrl-C cuts their time short.
- A job's or a try's exit is noticed, and has its time in the timeline, once its leftovers have
  gone. A service's death before then is during the test.
- A command that kills its parent, which watches over it for teststack, counts as killed by SIGKILL.
  What it started has then escaped, and is killed after the takedown, with no SIGTERM first. That
  can't be done if teststack is itself killed.
- A child that teststack inherited from a shell is left alone. So is an orphan of that child's,
  unless it has left teststack's process group, since it then can't be told from one that escaped.
- If a process that a service didn't start holds its output open, the service's death is reported
  200 ms late, and stopping it takes its whole `stop_timeout`.

### The report
- A log has no colors, `ESC(B` or control characters, and shows 2,000 bytes of each line.
- The logs from during a failed test, try or job include a line that began before it, if the line
  was added to during it. A try's also include what's printed in its `settle_time`.
- A failed try's logs are shown even if the run then ends in a setup failure or by a signal. A try
  that was stopped for one of those hasn't failed.
- If a service was given several folders that are to be emptied, the timeline names the one that the
  clash reached first.
- "Had to be killed" is about the command itself, and not its children. It's also said of a service
  that a second Ctrl-C kills before its turn to stop. A test that's past its `timeout` just "ran out
  of time".
- A command that dies of SIGKILL in the last 20 ms of its `stop_timeout` may be said to have had to
  be killed, if a child or an outsider delays the news.
