# Notes

## Open questions about the spec
- Is a silent service left out of the report even if it's the one that's blamed? For now its log is
  still shown, as "(it printed nothing)", and only the silent ones after it are left out.
- May a leftover fail its job or try by `kill -9 $PPID` during its second, despite rule 19? That
  kills the only process that knows the command's exit code, so for now it counts as killed.

## Rules that must always hold
1. No service starts until everything it needs is ready, and the test doesn't start until every
   service is.
2. Only the services and jobs that my test needs are started.
3. My test never runs while a service holds an address that has since changed.
4. If a service dies during my test, I'm told that the setup failed, whatever the test says.
5. Services and running jobs stop in the reverse of the order that they started in, so none loses
   something that it needs while it's running.
6. "Ready" is about this launch: an old file, an old log line or one lucky probe doesn't count.
7. Nothing is left running afterward, however the run ends.
8. A service is never counted as ready because my text begins inside another word.
9. A service that prints my log checks' texts in their order, each at the start of a word, passes
   those checks, with or without colors.
10. My test never runs while a service holds a folder that has been emptied since its launch.
11. A service is never ready until it has printed my log checks' texts in their order.
12. Neither my test nor anything that needs a job starts until that job is done.
13. My test never runs unless each job's latest run had the current addresses, and began after the
    latest launch of all that it needs and the latest emptying of each folder that it was given.
14. No job runs twice unless a port clash reached it, if only by moving a restarted service.
15. My test never runs more than once plus its `retries`, nor again after it has passed.
16. A try never begins while anything from the try before is still running.
17. No try begins after Ctrl-C, SIGTERM or SIGHUP.
18. Two runs at once never give out the same port.
19. Leftovers never make a job or a try fail, or run out of time.
20. A service never uses up `port_retries` on a port that only its own earlier launch has had.

## Other rules
- Being given a service's address doesn't mean waiting for it. A mention brings it into the stack,
  and only `needs` makes another service wait.
- A clash that's found before the launch empties the service's folder too, and restarts its holders.
- If a service was given several folders that are to be emptied, the timeline names the one that the
  clash reached first.
- A service without ports never counts as having had a port clash. Nor does one that exits with 0
  and doesn't complain, even if something is listening on its port.
- A clash moves just the ports that are taken if it's found before the launch, or if the service
  has died and something else is listening on one. Otherwise all of the service's ports move.
- If a restarted service complains while its earlier launch's connections linger on a port where
  nothing listens, those are taken to be the cause. All its ports move, at no cost in
  `port_retries`, and at later restarts it leaves any such port before its launch.
- A port stays a run's own until the run ends, even after its service has left it. So it's never
  given out twice in one run either.
- A service that dies while it's waiting to be restarted is just restarted.
- A command probe that's running when its service stops isn't stopped with it. It runs on until it
  exits, its `timeout` is up or the run ends, and its answer is ignored.
- A placeholder can't come right after a literal `{`.
- A mistake anywhere in the stack file is refused, even in a part that the test doesn't use.
- While the output ends in what may still become a terminal code, such as `ESC[12` or `ESC(`, a log
  check doesn't count that part. It does once a later byte shows that it wasn't one.
- A complaint about a port counts even inside a word, and terminal codes in it aren't skipped.
- The logs from during a failed test, try or job include a line that began before it, if the line
  was added to during it.
- No other service's log follows that of one that couldn't be started, or gave up after its clashes.
- A log in the report has no colors, `ESC(B` or control characters, and shows 2,000 bytes of each
  line.
- "Had to be killed" is about the command itself, and not its children. It's also said of a service
  that a second Ctrl-C kills before its turn to stop. A test that's past its `timeout` just "ran out
  of time".
- A command that dies of SIGKILL in the last 20 ms of its `stop_timeout` may be said to have had to
  be killed, if a child or an outsider delays the news.
- If a process that a service didn't start holds its output open, the service's death is reported
  200 ms late, and stopping it takes its whole `stop_timeout`.
- A job's or a try's leftovers get their second whatever its exit code, and if it crashed. They get
  no SIGTERM, even in a takedown or after a clash. Only a second Ctrl-C cuts their time short.
- A job's or a try's exit is noticed, and has its time in the timeline, once its leftovers have
  gone. A service's death before then is during the test.
- A job fails the moment that its `timeout` is up, and is then stopped in its turn in the takedown.
  Its log, and those of the services that it needs, go on until it has ended.
- A job's run that a clash has reached is never called done, and can't fail or run out of time, even
  while it waits for its turn to stop.
- A job that fails before a clash is noticed has failed, even if the clash was the cause. If both
  are noticed at once, the clash comes first, and so does a service's death.
- A job that ends by itself during the takedown is shown in the timeline, and changes no outcome.
- SIGTERM and SIGHUP show the running jobs' logs, as Ctrl-C does.
- A job's first run finds whatever others have already put in its folder.
- Each try is followed by the test's `settle_time`. What a service prints in that time belongs to
  that try, and a death or a signal in it ends the run with no more tries.
- A later try that can't be started fails the setup, as a first one does.
- A failed try's logs are shown even if the run then ends in a setup failure or by a signal. A try
  that was stopped for one of those hasn't failed.
- If something from a failed try couldn't be killed, or has escaped, that try is the last. So it is
  if there's no way to tell.
- A command that kills its parent, which watches over it for teststack, counts as killed by SIGKILL.
  What it started has then escaped, and is killed after the takedown, with no SIGTERM first. That
  can't be done if teststack is itself killed.
- A child that teststack inherited from a shell is left alone. So is an orphan of that child's,
  unless it has left teststack's process group, since it then can't be told from one that escaped.
