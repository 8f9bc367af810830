// Takes one launch of a service through its checks, in order. It says when a probe is due, and the
// caller runs it. All times are counted from the start of the run.
import ./config { Pace }
import ./log_check { LogCheck }
import ./log_rules { passes }
import ./probes { Probe }
import ./processes { Invocation }
import ./progress { Progress, ends_with_successes }
import ./template { Endpoint, Values }
import ./word_search { Wanted }

// A log check has its place among the service's log checks, counted from 0.
type Method = log(number: Size) | poll(Probe, Pace)

data Check { title: Text, method: Method }

// `log` sees the output from the launch on, even while a probe is being waited for. `probe_due` is
// none while a probe is running.
pub type Readiness {
  checks: List<Check>,
  progress: Progress,
  log: LogCheck,
  probe_due: Duration? = 0s,
  last_failure: Text? = none,
}
  claim @progress.required.size == @checks.size and every at, check in @checks {
    @progress.required[at] == if check.method is :poll(_, pace) { pace.times } else { 1 }
  }

  // A log check that has had its turn has passed exactly if this launch's output has its text,
  // after those of the log checks before it.
  claim every at, check in @checks {
    if check.method is :log(number) {
      number < @log.texts().size
        and if at <= @progress.passed_checks {
          (at < @progress.passed_checks) == passes(@log.output, @log.texts(), number + 1)
        }
    }
  }

  // The last text has a check, so none is left unasked for.
  claim @log.texts().is_empty() or any check in @checks {
    check.method is :log(number) and number + 1 == @log.texts().size
  }

  claim every pub method {
    identical(@checks, old @checks) and @log.texts() == (old @log).texts()
  }

spec fn log_texts(checks: [config.Check]) -> [Wanted] {
  last = checks.last() else return []
  log_texts(checks[..checks.size - 1]) + if last is :log(text) { [text] } else { [] }
}

// The check is for the next text, or for as many successes in a row, as the stack file asks.
spec fn is_as_asked(method: Method, asked: config.Check, earlier: [config.Check]) -> Bool {
  match asked {
    :log(_) => method is :log(number) and number == log_texts(earlier).size
    :file(_) => method is :poll(:file(_, _), _)
    :tcp(tcp) => method is :poll(:tcp(_), pace) and pace == tcp.pace.value
    :http(http) => method is :poll(:http(_, _), pace) and pace == http.pace.value
    :command(command) => method is :poll(:command(_), pace) and pace == command.pace.value
  }
}

const file_pace = Pace { times: 1, every: config.Span { length: 20ms } }

// Call this just before the launch, since it notes which files are there already.
pub fn Readiness.new(
  name: Str,
  service: config.Service,
  values: Values,
  folder: Path,
) -> Readiness {
  // Nothing is carried over from an earlier launch.
  claim if succeeds {
    result.log.output.is_empty()
      and result.progress.passed_checks == 0
      and result.progress.results.is_empty()
  }

  claim if succeeds {
    result.checks.size == service.ready.size
      and result.log.texts() == log_texts(service.ready)
      and every at, asked in service.ready {
        is_as_asked(result.checks[at].method, asked, service.ready[..at])
      }
  }

  var checks = List<Check>(), texts = List<Wanted>()
  for check in service.ready {
    checks.push(match check {
      :log(text) => {
        texts.push(text)
        Check { title: "log line \"{text}\"", method: :log(texts.size - 1) }
      }
      :file(path) => Check {
        title: "file {path}",
        method: :poll(probes.watch_file(path.fill(values), folder), file_pace),
      }
      :tcp(tcp) => {
        port = values.ports[Endpoint { service: name, port: tcp.port }]
        Check { title: "TCP probe of {tcp.port}", method: :poll(:tcp(port), tcp.pace.value) }
      }
      :http(http) => {
        port = values.ports[Endpoint { service: name, port: http.port }]
        Check { title: "GET {http.path}", method: :poll(:http(port, http.path), http.pace.value) }
      }
      :command(command) => {
        probe = Probe.command(Invocation.new(command.run, service.env, values, folder))
        Check { title: "command {command.run[0]}", method: :poll(probe, command.pace.value) }
      }
    })
  }

  times = checks.map(check => check.times())
  Readiness { checks, progress: Progress.new(times), log: LogCheck.new(texts) }
}

fn Check.times(self) -> progress.Times {
  if @method is :poll(_, pace) { pace.times } else { 1 }
}

pub fn Readiness.is_ready(self) -> Bool {
  claim result == (@progress.passed_checks == @checks.size)

  // A service is never ready until it has printed all its log checks' texts in their order.
  claim if result { passes(@log.output, @log.texts(), @log.texts().size) }

  @progress.is_complete()
}

fn Readiness.current(self) -> read Check? { @checks.get(@progress.passed_checks) }

pub fn Readiness.saw_output(edit self, chunk: [u8]) {
  claim @log.output == old @log.output + chunk
  claim passes_only_logs(
    @checks,
    @log.found(),
    old @progress.passed_checks,
    @progress.passed_checks,
  )
  claim @progress.results.is_empty() or @progress.results == old @progress.results

  @log.add(chunk)
  pass_found_lines(edit @progress, @checks, @log.found())
}

spec fn passes_only_logs(checks: [Check], found: Int, from: Int, to: Int) -> Bool {
  0 <= from <= to <= checks.size
    and every at in from..to { checks[at].method is :log(number) and number < found }
}

// `found` counts the texts that have been found.
fn pass_found_lines(edit progress: Progress, checks: [Check], found: Size) {
  proved require progress.required.size == checks.size and every at, check in checks {
    if check.method is :log(_) { progress.required[at] == 1 }
  }

  claim progress.required == old progress.required
  claim progress.results.is_empty() or progress.results == old progress.results
  claim passes_only_logs(checks, found, old progress.passed_checks, progress.passed_checks)
  claim if checks.get(progress.passed_checks)?.method is some(:log(number)) { number >= found }

  while checks.get(progress.passed_checks)?.method is some(:log(number)) and number < found {
    progress.record(true)
  }
}

pub fn Readiness.next_probe_time(self) -> Duration? {
  if @current()?.method is some(:poll(_, _)) { @probe_due } else { none }
}

// Returns a probe and its time limit, if one is due. No other is until `probe_ended` is called.
pub fn Readiness.begin_probe(edit self, now: Duration) -> (Probe, Duration)? {
  claim identical(self, Readiness { ..old self, probe_due: @probe_due })

  if now < try @probe_due { return none }
  :poll(probe, pace) = copy (try @current()).method else return none
  @probe_due = none
  (probe, pace.timeout.length)
}

pub fn Readiness.probe_ended(edit self, answer: probes.Result, now: Duration) {
  // An answer passes its own check exactly if it completes a run of successes, and no other
  // probe's.
  spec at = old @progress.passed_checks
  spec results = old @progress.results + [answer is :success]
  claim at < @checks.size
    and if ends_with_successes(results, @progress.required[at]) {
      passes_only_logs(@checks, @log.found(), at + 1, @progress.passed_checks)
        and @progress.results.is_empty()
    } else {
      @progress.passed_checks == at and @progress.results == results
    }

  claim @log.output == old @log.output

  some(:poll(_, pace)) = @current()?.method else panic("a check waits for its probe")
  before = @progress.passed_checks
  @progress.record(answer is :success)
  if answer is :failure(why) { @last_failure = why }
  if @progress.passed_checks == before {
    @probe_due = now + pace.every.length
  } else {
    @probe_due = now
    @last_failure = none
    pass_found_lines(edit @progress, @checks, @log.found())
  }
}

// Says what has been seen, in order.
pub fn Readiness.evidence(self) -> Text {
  passed = @checks[..@progress.passed_checks].map(check => {
    if check.times() == 1 { check.title } else { "{check.title} ({check.times()} in a row)" }
  })

  passed.join(", then ")
}

// Says what's still being waited for.
pub fn Readiness.obstacle(self) -> Text {
  require not @is_ready()

  check = @checks[@progress.passed_checks]
  var text = "waiting for {check.title}"
  if check.times() > 1 { text.add(", {@progress.streak} of {check.times()} in a row") }
  if @last_failure is some(why) { text.add(", last failure: {why}") }
  text
}
