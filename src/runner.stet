// The event loop. It carries out the schedule's steps, and tells the schedule what comes of them.
part runner_jobs, runner_ports, runner_report, runner_stops, runner_tries

import children
import exec
import io
import sockets { SignalQueue }
import tasks
import unix { SignalKind }
import ./config
import ./logs
import ./plan { Plan }
import ./ports
import ./probes
import ./processes { Invocation }
import ./readiness { Readiness }
import ./report { Report }
import ./schedule { Outcome, Schedule }
import ./scratch { Scratch }
import ./template { Endpoint, Template, Values }

// `folder` is where commands run, and `log_lines` is how much of each log is shown.
pub data Options { folder: Path, log_lines: Int }

// `signal` is the first that was received, if any.
pub data Result { outcome: Outcome, report: Text, signal: SignalKind? }

// A wrapper such as npm passes on a Ctrl-C that the terminal has already sent. That isn't a second.
const echo_time = 200ms

// A process that isn't ours, such as ssh's shared connection, may hold a service's output open for
// good. So once the service has exited, its output is only read for this long.
const last_output_time = 200ms

data Interruption { signal: SignalKind, time: Duration }

type Process = service(Size) | job(Size) | test

// One launch of a service. All times are counted from the start of the run.
type Launch {
  began: Duration,
  readiness: Readiness,
  complaint: ports.ComplaintSearch = ports.ComplaintSearch.new(),
}

// When the `timeout` of a job's run or a try is up. That's about the command itself, so one whose
// command has ended by then is in time, even if its leftovers still hold back the news of its exit.
type Deadline { time: Duration }

// Returns true just once, the first time that it's found to have passed.
fn Deadline.expire(edit self, now: Duration) -> Bool {
  if now < @time { return false }
  @time = forever
  true
}

// `launches` has the services that are up, and `runs` the jobs that are running. `tails` has the
// end of each member's latest output, even once it has exited. `started` has the services in the
// order of their latest launches. `kill_times` says when each process that's being stopped is
// killed, unless it has ended by then. `lingering` has the ports where a launch left sockets
// behind, and `wary` the services that have then refused one.
type Runner {
  plan: Plan,
  options: Options,
  began: MonotonicTime,
  scratch: Scratch,
  pool: ports.Pool,
  schedule: Schedule,
  children: children.Children<Process>,
  launches: Map<Size, Launch> = Map(),
  runs: Map<Size, Run> = Map(),
  current_try: Try? = none,
  tails: Map<Size, logs.Tail> = Map(),
  started: List<Size> = [],
  clashes: Map<Size, Int> = Map(),
  lingering: Set<Int> = Set(),
  wary: Set<Size> = Set(),
  kill_times: Map<Process, Duration> = Map(),
  interruption: Interruption? = none,
  report: Report = Report.new(),
  cause: Cause? = none,
}

// Fails only before anything has been started.
pub fn run(chosen: Plan, options: Options, signals: SignalQueue) -> Result {
  io.with_temp_folder(top => {
    var runner = Runner.new(chosen, options, top)
    inherited = processes.orphans()
    outcome = sockets.receive_signals([:chld], endings => {
      probes.with_prober((ask, answers) => runner.run_to_end(ask, answers, signals, endings))
    })

    if inherited is some(pids) { processes.kill_escaped(pids) }
    runner.attach_logs(:takedown_over)
    Result {
      outcome,
      report: runner.report.render(outcome, runner.describe_cause()),
      signal: runner.interruption?.signal,
    }
  })
}

fn Runner.new(chosen: Plan, options: Options, scratch_folder: Path) -> Runner {
  var pool = ports.Pool.new(), assigned = Map<Endpoint, Int>()
  for member in chosen.members {
    for endpoint in member.own_endpoints() { assigned[endpoint] = pool.next() }
  }

  Runner {
    scratch: Scratch.create(scratch_folder, chosen.members.map(member => member.name)),
    pool,
    schedule: chosen.to_schedule(assigned),
    plan: chosen,
    options,
    began: Clock.monotonic(),
    children: children.Children<Process>.new(0),
  }
}

fn Runner.run_to_end(
  edit self,
  ask: fn(take probes.Request),
  answers: concurrent fn() -> List<probes.Answer>,
  signals: SignalQueue,
  endings: SignalQueue,
) -> Outcome {
  // Only the schedule starts a member or the test, and ends the run.
  claim before Runner.launch(_, at) { last Schedule.next returned :launch(named) and named == at }
  claim before processes.start_service(_) { last Schedule.next returned :launch(_) }
  claim before processes.start_job(_) { last Schedule.next returned :launch(_) }
  claim before processes.start_test(_) { last Schedule.next returned :run_test }
  claim processes.start_test.calls.size <= 1 + (old @schedule).retries
  claim if succeeds {
    last Schedule.next returned :done(outcome) and outcome == result
  }

  loop {
    invariant processes.start_test.calls.size <= @schedule.tries

    step = @schedule.next()
    match step {
      :launch(at) => @launch(at)
      :stop(at) => @stop_member(at)
      :run_test => @run_try()
      :stop_test => @stop(:test, @plan.test.stop_timeout.length)
      :wait => {}
      :done(outcome) => return outcome
    }

    // The news is read between any two steps, so that neither acts on a service that has died.
    patience = if step is :wait { @time_to_next_deadline() } else { 0s }
    @read_news(patience, answers, signals, endings)
    @review_stops()
    @review_starting_services()
    @review_running_jobs()
    @review_ended_jobs()
    @review_running_try()
    @begin_due_probes(ask)
    @review_ended_try()

    // No try begins after a signal, even one that has come since the news was read.
    if @schedule.test is :retrying and signals.next(wait: 0s) is some(signal) {
      @signal_received(signal)
    }
  }
}

fn Runner.now(self) -> Duration { Clock.monotonic() - @began }

fn Runner.process_of(self, at: Size) -> Process {
  if @plan.members[at].is_job() { :job(at) } else { :service(at) }
}

fn Runner.note(edit self, process: Process, event: Str) {
  subject = if process is :service(at) | :job(at) { @plan.members[at].name } else { "(test)" }
  @report.note(@now(), subject, event)
}

// It gets no time limit here, since that would count the time that its leftovers take to go.
fn Runner.adopt(edit self, process: Process, take started: exec.StartResult, grace: Duration) {
  if started is :started(_) { @note(process, "started{@describe_start(process)}") }
  stop = exec.StopOptions { grace, read_after: last_output_time }
  if not @children.add(process, started, forever, stop) {
    panic("the schedule never starts what's already running")
  }
}

fn Runner.describe_start(self, process: Process) -> Text {
  if process is :test { return @mention_try(" ") }
  :service(at) = process else return ""
  own = @plan.members[at].own_endpoints()
    .map(endpoint => "{endpoint.port}={@schedule.ports[endpoint]}")
  if own.is_empty() { "" } else { " with {own.join(" ")}" }
}

fn Runner.values(self, known: schedule.Ports) -> Values {
  Values { ports: known, scratch: @scratch.real_path }
}

fn Runner.launch(edit self, at: Size) {
  match @plan.members[at].definition {
    :service(service) => @launch_service(at, service)
    :job(job) => @run_job(at, job)
  }
}

fn Runner.launch_service(edit self, at: Size, definition: config.Service) {
  taken = @taken_ports(at)
  if not taken.is_empty() {
    @launch_lacks_ports(at, taken)
    return @retire(at)
  }

  values = @values(@schedule.members[at].given)
  @prepare_folder(at, definition.files, values) catch e {
    return @abandon_launch(at, "{e.unquoted()}")
  }

  checks = Readiness.new(@plan.members[at].name, definition, values, @options.folder) catch e {
    return @abandon_launch(at, "{e.unquoted()}")
  }

  @launches[at] = Launch { began: @now(), readiness: checks }
  @tails[at] = logs.Tail.new(@options.log_lines)
  @started.retain(other => other != at)
  @started.push(at)
  invocation = Invocation.new(definition.run, definition.env, values, @options.folder)
  @adopt(:service(at), processes.start_service(invocation), definition.stop_timeout.length)
}

fn Runner.prepare_folder(
  edit self,
  at: Size,
  files: Map<config.FileName, Template>,
  values: Values,
) {
  filled = files.map((file, contents) => ("{file}", contents.fill(values)))
  @scratch.prepare(@plan.members[at].name, filled)
}

fn Runner.abandon_launch(edit self, at: Size, cause: Str) {
  @give_up_on(at, :not_started, "couldn't be started ({cause})")
  @schedule.member_exited(at)
}

fn Runner.is_command_running(self, process: Process) -> Bool {
  @children.child(process) is some(child) and not processes.has_command_ended(child)
}

fn Runner.is_starting(self, at: Size) -> Bool {
  @schedule.outcome is none and @schedule.members[at].phase is :starting
}

fn Runner.starting_services(self) -> List<Size> { @launches.keys().filter(at => @is_starting(at)) }

fn Runner.start_deadline(self, at: Size) -> Duration {
  @launches[at].began + @plan.members[at].service().start_timeout.length
}

fn Runner.time_to_next_deadline(self) -> Duration {
  var deadline = @current_try?.next_review_time() else forever
  for at, launch in @launches {
    if not @is_starting(at) { continue }
    deadline = min(deadline, @start_deadline(at))
    if launch.readiness.next_probe_time() is some(due) { deadline = min(deadline, due) }
  }

  for _, run in @runs { deadline = min(deadline, run.deadline.time) }
  if @kill_times.any((_, time) => @now() < time) {
    deadline = min(deadline, @now() + stop_review_time)
  }

  max(deadline - @now(), 0s)
}

// `endings` wakes the loop when a tree has ended, even if its exit is only reported later.
fn Runner.read_news(
  edit self,
  patience: Duration,
  answers: concurrent fn() -> List<probes.Answer>,
  signals: SignalQueue,
  endings: SignalQueue,
) {
  (_, _, answered, received, _) = tasks.race(
    () => @children.wait(),
    () => endings.next(),
    answers,
    () => signals.next(),
    () => tasks.sleep(patience),
  )
  for answer in answered { @probe_answered(answer) }
  var job_exits = List<(Size, exec.RunResult)>()
  while @children.next() is some(event) {
    match event {
      :output(:service(at), chunk) => @service_printed(at, chunk)
      :exited(:service(at), result) => @service_exited(at, result)
      :output(:job(at), chunk) => @tails[at].add(chunk, @now())
      :exited(:job(at), result) => job_exits.push((at, result))
      :exited(:test, result) => @try_exited(result)
      :output(:test, _) | :error(_, _) | :writable(_) => panic("there's no such pipe")
    }
  }

  // These come last, since what a service has just printed, or its clash, may explain them.
  for (at, result) in job_exits { @job_exited(at, result) }
  if received is some(signal) { @signal_received(signal) }
}

fn Runner.signal_received(edit self, signal: SignalKind) {
  @report.note(@now(), "(teststack)", describe_signal(signal))
  if @interruption is some(first) {
    if signal is :int and @now() >= first.time + echo_time { @kill_everything() }
    return
  }

  @interruption = Interruption { signal, time: @now() }
  if @schedule.outcome is none {
    @cause = :signal(signal)
    @attach_logs(:interrupted)
  }

  @schedule.interrupt()
}

fn Runner.service_printed(edit self, at: Size, chunk: [u8]) {
  @tails[at].add(chunk, @now())
  edit launch = @launches[at]
  launch.readiness.saw_output(chunk)
  if @schedule.test is :waiting { launch.complaint.add(chunk) }
}

fn Runner.begin_due_probes(edit self, ask: fn(take probes.Request)) {
  now = @now()
  for at in @starting_services() {
    (probe, timeout) = @launches[at].readiness.begin_probe(now) else continue
    ask(probes.Request { service: at, launch: @schedule.members[at].launch, probe, timeout })
  }
}

fn Runner.probe_answered(edit self, answer: probes.Answer) {
  // An answer counts for no launch but the one that asked.
  claim before Readiness.probe_ended(_, _, _) {
    answer.service < (old @schedule).members.size
      and (old @schedule).members[answer.service].launch == answer.launch
  }

  at = answer.service
  if @is_starting(at) and @schedule.members[at].launch == answer.launch {
    @launches[at].readiness.probe_ended(answer.result, @now())
  }
}

fn Runner.review_starting_services(edit self) {
  claim before Schedule.member_ready(_, _) { last Readiness.is_ready returned true }

  for at in @launches.keys() {
    // This is asked each time, since one service's fate can change another's.
    if not @is_starting(at) { continue }
    launch = @launches[at]
    if launch.readiness.is_ready() {
      event = "ready after {report.seconds(@now() - launch.began)}: {launch.readiness.evidence()}"
      @note(:service(at), event)
      @schedule.member_ready(at)
    } else if @now() >= @start_deadline(at) {
      @start_timed_out(at)
    }
  }
}

fn Runner.start_timed_out(edit self, at: Size) {
  // The service is still running, so its own listeners can't be told from a stranger's.
  if @has_complained(at) {
    return @launch_lacks_ports(at, @plan.members[at].own_endpoints())
  }

  limit = @plan.members[at].service().start_timeout
  obstacle = @launches[at].readiness.obstacle()
  @give_up_on(at, :out_of_time, "wasn't ready within {limit} ({obstacle})")
}

fn Runner.give_up_on(edit self, at: Size, fault: Fault, problem: Str) {
  @note(@process_of(at), problem)
  @blame(at, fault, problem)
  @schedule.fail_setup()
}

fn Runner.service_exited(edit self, at: Size, result: exec.RunResult) {
  ending = @note_end(:service(at), result)
  if @has_died_of_clash(at, result) { @launch_lacks_ports(at, @suspects_after_death(at)) }

  stage = if processes.could_not_start(result) { "" } else { @describe_stage(at) }
  was_undecided = @schedule.outcome is none
  @retire(at)
  if was_undecided and @schedule.outcome is not none {
    @blame(at, fault_of(result), ending + stage)
  }

  _ = @launches.swap_remove(at)
  if @schedule.outcome is none { @leave_unusable_ports(at) }
}

// The service has gone, or the job's work no longer counts. So its folder is to be emptied.
fn Runner.retire(edit self, at: Size) {
  @schedule.member_exited(at)
  @scratch.mark_stale(@plan.members[at].name)
}

fn Runner.describe_stage(self, at: Size) -> Text {
  if @is_starting(at) { return " before it was ready" }
  if @schedule.test is :waiting { " before the test began" } else { " during the test" }
}
