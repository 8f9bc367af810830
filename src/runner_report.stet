// Decides what the report says besides its timeline: the cause of the outcome, and which logs are
// shown. The rest of the runner only says who's to blame, and when an occasion for logs has come.
part of runner

// A member that has `ended` has died, if it's a service, or has failed, if it's a job.
type Fault = not_started | out_of_ports | out_of_time | ended

// The member that has failed the setup. `problem` completes a sentence about it.
data Culprit { at: Size, fault: Fault, problem: Text }

// Why the run has its outcome. The test's ending gives way to any cause that comes before it has
// settled.
type Cause = culprit(Culprit) | test(ending: Text) | signal(SignalKind)

// A log is taken at its occasion, so it has what was printed up to then.
type Occasion =
  | ports_moved(service: Size)
  | blamed(Culprit)
  | interrupted
  | job_exited(job: Size, marks: Marks)
  | try_over(Try)
  | takedown_over

// Where some services' logs stood at one moment.
type Marks = List<(Size, logs.Mark)>

// Every log in the report is chosen here.
fn Runner.attach_logs(edit self, occasion: Occasion) {
  match occasion {
    :ports_moved(at) => if @launches.has(at) { @attach_log(at, " before its port clash") }

    // No other service can explain these faults. One that had no launch under way has no log.
    :blamed(Culprit { at, fault, .. }) => {
      if fault is :not_started | :out_of_ports and @launches.has(at) { @attach_log(at) }
    }

    // Someone who interrupts a slow start wants to know what it was waiting for.
    :interrupted => for at in @starting_services().sorted() {
      checks = @launches[at].readiness
      if not checks.is_ready() { @attach_log(at, " ({checks.obstacle()})") }
    }

    // A job's logs are taken this late so that they have what it prints as it's stopped.
    :job_exited(at, marks) => {
      if @is_blamed(at) or @interruption is not none { @attach_log(at) }
      if @is_blamed(at) { @attach_logs_since(marks, @plan.members[at].name) }
    }

    :try_over(over) if @schedule.retries > 0 => {
      if over.has_failed { @attach_logs_since(over.marks, "try {@schedule.tries}") }
    }
    :try_over(over) => if @schedule.outcome == :failed {
      @attach_logs_since(over.marks, "the test")
    }

    // Who died first can't always be told, so the cause may be in the log of any service that the
    // culprit uses. One that's dying may go on printing until the takedown is over.
    :takedown_over => {
      some(:culprit(Culprit { at, fault: :out_of_time | :ended, .. })) = @cause else return
      if @plan.members[at].is_job() { return }
      @attach_log(at)
      for used in @services_used_by(at) {
        if not @tails[used].excerpt().lines.is_empty() { @attach_log(used) }
      }
    }
  }
}

// Returns the others that it needs or mentions, however indirectly, in the order that they started.
fn Runner.services_used_by(self, user: Size) -> List<Size> {
  used = @plan.names_used_by(user)
  @started.filter(at => at != user and used.has(@plan.members[at].name))
}

fn Runner.attach_log(edit self, at: Size, remark: Str = "") {
  @report.attach("Log of {@plan.members[at].name}{remark}", @tails[at].excerpt())
}

fn Runner.mark_logs(self, services: [Size]) -> Marks {
  services.sorted().map(at => (at, @tails[at].mark()))
}

// A service that has printed nothing since its mark is left out.
fn Runner.attach_logs_since(edit self, marks: Marks, period: Str) {
  for (at, mark) in marks {
    excerpt = @tails[at].excerpt_since(mark)
    if not excerpt.lines.is_empty() {
      @report.attach("Log of {@plan.members[at].name} during {period}", excerpt)
    }
  }
}

fn Runner.blame(edit self, at: Size, fault: Fault, problem: Str) {
  culprit = Culprit { at, fault, problem }
  @cause = :culprit(culprit)
  @attach_logs(:blamed(culprit))
}

fn Runner.is_blamed(self, at: Size) -> Bool {
  @cause is some(:culprit(culprit)) and culprit.at == at
}

fn fault_of(exit: exec.RunResult) -> Fault {
  if processes.could_not_start(exit) { :not_started } else { :ended }
}

// The words that follow the outcome on the report's last line.
fn Runner.describe_cause(self) -> Text {
  match @cause else panic("every outcome has a cause") {
    :culprit(culprit) => "{@plan.members[culprit.at].name} {culprit.problem}"
    :test(ending) => "the test {@plan.test_name} {ending}{@mention_try(" on ")}"
    :signal(signal) => describe_signal(signal)
  }
}

fn describe_signal(signal: SignalKind) -> Text { "received {processes.signal_name(signal.number)}" }
