// Takes one launch of a service through its checks, in order. It says when a probe is due, and the
// caller runs it. All times are counted from the start of the run.
import ./config { Pace }
import ./log_check { LogCheck }
import ./log_rules { passes }
import ./probes { Probe }
import ./processes { Invocation }
import ./progress { Progress, ends_with_successes }
import ./template { Endpoint, Values }

// A search sees the output from the launch on, even while earlier checks are being waited for.
type Method = log(LogCheck) | poll(Probe, Pace)

data Check { title: Text, method: Method }

// `probe_due` is none while a probe is running, and `output` has all that this launch has printed.
pub type Readiness {
  checks: List<Check>,
  progress: Progress,
  probe_due: Duration? = 0s,
  last_failure: Text? = none,
  output: ProofOnly<List<u8>> = proof_only([]),
}
  claim @progress.required.size == @checks.size and every at, check in @checks {
    @progress.required[at] == if check.method is :poll(_, pace) { pace.times } else { 1 }
  }

  // A log check that has had its turn has passed exactly if this launch's output has its text.
  claim every at, check in @checks {
    if check.method is :log(search) {
      search.output == @output
        and if at <= @progress.passed_checks {
          (at < @progress.passed_checks) == passes(@output, search.text())
        }
    }
  }

  claim every pub method {
    @checks.size == (old @checks).size
      and every at, check in old @checks { is_same_check(check.method, @checks[at].method) }
  }

spec fn is_same_check(before: Method, after: Method) -> Bool {
  match before {
    :log(search) => after is :log(later) and later.text() == search.text()
    :poll(_, _) => identical(after, before)
  }
}

// The check is for the text, or for as many successes in a row, as the stack file asks.
spec fn is_as_asked(method: Method, asked: config.Check) -> Bool {
  match asked {
    :log(text) => method is :log(search) and search.text() == text.bytes
    :file(_) => method is :poll(:file(_, _), _)
    :tcp(tcp) => method is :poll(:tcp(_), pace) and pace == tcp.pace.value
    :http(http) => method is :poll(:http(_, _), pace) and pace == http.pace.value
    :command(command) => method is :poll(:command(_), pace) and pace == command.pace.value
  }
}

const file_pace = Pace { times: 1, every: config.Span { length: 20ms } }

// Call this just before the launch, since it notes which files are there already.
pub fn Readiness.new(
  name: Str,
  service: config.Service,
  values: Values,
  folder: Path,
) -> Readiness {
  // Nothing is carried over from an earlier launch.
  claim if succeeds {
    result.output.is_empty()
      and result.progress.passed_checks == 0
      and result.progress.results.is_empty()
  }

  claim if succeeds {
    result.checks.size == service.ready.size
      and every at, asked in service.ready { is_as_asked(result.checks[at].method, asked) }
  }

  checks = service.ready.map(check => match check {
    :log(text) => Check { title: "log line \"{text}\"", method: :log(LogCheck.new(text)) }
    :file(path) => Check {
      title: "file {path}",
      method: :poll(probes.watch_file(path.fill(values), folder), file_pace),
    }
    :tcp(tcp) => {
      port = values.ports[Endpoint { service: name, port: tcp.port }]
      Check { title: "TCP probe of {tcp.port}", method: :poll(:tcp(port), tcp.pace.value) }
    }
    :http(http) => {
      port = values.ports[Endpoint { service: name, port: http.port }]
      Check { title: "GET {http.path}", method: :poll(:http(port, http.path), http.pace.value) }
    }
    :command(command) => {
      probe = Probe.command(Invocation.new(command.run, service.env, values, folder))
      Check { title: "command {command.run[0]}", method: :poll(probe, command.pace.value) }
    }
  })

  Readiness { progress: Progress.new(checks.map(check => check.times())), checks }
}

fn Check.times(self) -> progress.Times {
  if @method is :poll(_, pace) { pace.times } else { 1 }
}

pub fn Readiness.is_ready(self) -> Bool {
  claim result == (@progress.passed_checks == @checks.size)

  @progress.is_complete()
}

fn Readiness.current(self) -> read Check? { @checks.get(@progress.passed_checks) }

pub fn Readiness.saw_output(edit self, chunk: [u8]) {
  claim @output == old @output + chunk
  claim passes_only_logs(@checks, old @progress.passed_checks, @progress.passed_checks)
  claim @progress.results.is_empty() or @progress.results == old @progress.results

  @output = proof_only(@output + chunk)
  for edit check in @checks { check.method.see(chunk) }

  pass_found_lines(edit @progress, @checks)
}

// Without `inline`, colored output is read a fifth more slowly.
inline fn Method.see(edit self, chunk: [u8]) {
  claim has_seen(old self, self, chunk)

  if edit self is :log(search) { search.add(chunk) }
}

spec fn has_seen(before: Method, after: Method, chunk: [u8]) -> Bool {
  is_same_check(before, after)
    and if before is :log(search) and after is :log(later) {
      later.output == search.output + chunk and (later.is_found() or not search.is_found())
    }
}

spec fn passes_only_logs(checks: [Check], from: Int, to: Int) -> Bool {
  0 <= from <= to <= checks.size
    and every at in from..to { checks[at].method is :log(search) and search.is_found() }
}

fn pass_found_lines(edit progress: Progress, checks: [Check]) {
  proved require progress.required.size == checks.size and every at, check in checks {
    if check.method is :log(_) { progress.required[at] == 1 }
  }

  claim progress.required == old progress.required
  claim progress.results.is_empty() or progress.results == old progress.results
  claim passes_only_logs(checks, old progress.passed_checks, progress.passed_checks)
  claim if checks.get(progress.passed_checks)?.method is some(:log(search)) {
    not search.is_found()
  }

  while checks.get(progress.passed_checks)?.method is some(:log(search)) and search.is_found() {
    progress.record(true)
  }
}

pub fn Readiness.next_probe_time(self) -> Duration? {
  if @current()?.method is some(:poll(_, _)) { @probe_due } else { none }
}

// Returns a probe and its time limit, if one is due. No other is until `probe_ended` is called.
pub fn Readiness.begin_probe(edit self, now: Duration) -> (Probe, Duration)? {
  claim identical(self, Readiness { ..old self, probe_due: @probe_due })

  if now < try @probe_due { return none }
  :poll(probe, pace) = copy (try @current()).method else return none
  @probe_due = none
  (probe, pace.timeout.length)
}

pub fn Readiness.probe_ended(edit self, answer: probes.Result, now: Duration) {
  // An answer passes its own check exactly if it completes a run of successes, and no other
  // probe's.
  spec at = old @progress.passed_checks
  spec results = old @progress.results + [answer is :success]
  claim at < @checks.size
    and if ends_with_successes(results, @progress.required[at]) {
      passes_only_logs(@checks, at + 1, @progress.passed_checks) and @progress.results.is_empty()
    } else {
      @progress.passed_checks == at and @progress.results == results
    }

  claim @output == old @output

  some(:poll(_, pace)) = @current()?.method else panic("a check waits for its probe")
  before = @progress.passed_checks
  @progress.record(answer is :success)
  if answer is :failure(why) { @last_failure = why }
  if @progress.passed_checks == before {
    @probe_due = now + pace.every.length
  } else {
    @probe_due = now
    @last_failure = none
    pass_found_lines(edit @progress, @checks)
  }
}

// Says what has been seen, in order.
pub fn Readiness.evidence(self) -> Text {
  passed = @checks[..@progress.passed_checks].map(check => {
    if check.times() == 1 { check.title } else { "{check.title} ({check.times()} in a row)" }
  })

  passed.join(", then ")
}

// Says what's still being waited for.
pub fn Readiness.obstacle(self) -> Text {
  require not @is_ready()

  check = @checks[@progress.passed_checks]
  var text = "waiting for {check.title}"
  if check.times() > 1 { text.add(", {@progress.streak} of {check.times()} in a row") }
  if @last_failure is some(why) { text.add(", last failure: {why}") }
  text
}
