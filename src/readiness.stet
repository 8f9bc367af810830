// Takes one launch of a service through its checks, in order. It says when a probe is due, and the
// caller runs it. All times are counted from the start of the run.
import ./config { Pace }
import ./log_check { LogCheck }
import ./probes { Probe }
import ./processes { Invocation }
import ./progress { Progress }
import ./template { Endpoint, Values }

// A search sees the output from the launch on, even while earlier checks are being waited for.
type Method = log(LogCheck) | poll(Probe, Pace)

data Check { title: Text, method: Method }

// `probe_due` is none while a probe is running.
pub type Readiness {
  checks: List<Check>,
  progress: Progress,
  probe_due: Duration? = 0s,
  last_failure: Text? = none,
}

const file_pace = Pace { times: 1, every: config.Span { length: 20ms } }

// Call this just before the launch, since it notes which files are there already.
pub fn Readiness.new(
  name: Str,
  service: config.Service,
  values: Values,
  folder: Path,
) -> Readiness {
  checks = service.ready.map(check => match check {
    :log(text) => Check { title: "log line \"{text}\"", method: :log(LogCheck.new(text)) }
    :file(path) => Check {
      title: "file {path}",
      method: :poll(probes.watch_file(path.fill(values), folder), file_pace),
    }
    :tcp(tcp) => {
      port = values.ports[Endpoint { service: name, port: tcp.port }]
      Check { title: "TCP probe of {tcp.port}", method: :poll(:tcp(port), tcp.pace.value) }
    }
    :http(http) => {
      port = values.ports[Endpoint { service: name, port: http.port }]
      Check { title: "GET {http.path}", method: :poll(:http(port, http.path), http.pace.value) }
    }
    :command(command) => {
      probe = Probe.command(Invocation.new(command.run, service.env, values, folder))
      Check { title: "command {command.run[0]}", method: :poll(probe, command.pace.value) }
    }
  })

  Readiness { progress: Progress.new(checks.map(check => check.times())), checks }
}

fn Check.times(self) -> progress.Times {
  if @method is :poll(_, pace) { pace.times } else { 1 }
}

pub fn Readiness.is_ready(self) -> Bool { @progress.is_complete() }

fn Readiness.current(self) -> read Check? { @checks.get(@progress.passed_checks) }

pub fn Readiness.saw_output(edit self, chunk: [u8]) {
  for edit check in @checks {
    if edit check.method is :log(search) { search.add(chunk) }
  }

  @pass_found_lines()
}

fn Readiness.pass_found_lines(edit self) {
  while @current()?.method is some(:log(search)) and search.is_found() { @progress.record(true) }
}

pub fn Readiness.next_probe_time(self) -> Duration? {
  if @current()?.method is some(:poll(_, _)) { @probe_due } else { none }
}

// Returns a probe and its time limit, if one is due. No other is until `probe_ended` is called.
pub fn Readiness.begin_probe(edit self, now: Duration) -> (Probe, Duration)? {
  if now < try @probe_due { return none }
  :poll(probe, pace) = copy (try @current()).method else return none
  @probe_due = none
  (probe, pace.timeout.length)
}

pub fn Readiness.probe_ended(edit self, result: probes.Result, now: Duration) {
  some(:poll(_, pace)) = @current()?.method else panic("a check waits for its probe")
  before = @progress.passed_checks
  @progress.record(result is :success)
  if result is :failure(why) { @last_failure = why }
  if @progress.passed_checks == before {
    @probe_due = now + pace.every.length
  } else {
    @probe_due = now
    @last_failure = none
    @pass_found_lines()
  }
}

// Says what has been seen, in order.
pub fn Readiness.evidence(self) -> Text {
  passed = @checks[..@progress.passed_checks].map(check => {
    if check.times() == 1 { check.title } else { "{check.title} ({check.times()} in a row)" }
  })

  passed.join(", then ")
}

// Says what's still being waited for.
pub fn Readiness.obstacle(self) -> Text {
  require not @is_ready()

  check = @checks[@progress.passed_checks]
  var text = "waiting for {check.title}"
  if check.times() > 1 { text.add(", {@progress.streak} of {check.times()} in a row") }
  if @last_failure is some(why) { text.add(", last failure: {why}") }
  text
}
