// Decides what to start or stop next, and what the run's outcome is. It knows nothing about
// processes or time, so its rules can be proved. A service is named by its position in the plan.

pub type Phase = down | starting | ready | stopping

pub type TestPhase = waiting | running | stopping | ended(has_passed: Bool)

pub type Outcome = passed | failed | setup_failed

// `wait` means that there's nothing to do until some news arrives.
pub type Step = launch(Size) | stop(Size) | run_test | stop_test | wait | done(Outcome)

// `launch` counts the launches of all services, up to this one's latest.
pub data Service { needs: List<Size>, phase: Phase = :down, launch: Size = 0 }

// The takedown begins once there's an outcome.
pub type Schedule {
  pub readonly services: List<Service>,
  pub readonly test: TestPhase = :waiting,
  pub readonly outcome: Outcome? = none,
  launches: Size = 0,
}
  claim every at, service in @services {
    service.launch <= @launches and every need in service.needs { need < at }
  }

  // A service that's up was launched after those that it needs.
  claim every service in @services {
    every need in service.needs {
      if service.is_up() and @services[need].is_up() { @services[need].launch < service.launch }
    }
  }

  // Until the takedown, nothing is up without its needs, and that includes the test.
  claim if @outcome is none {
    every service in @services {
      if service.is_up() {
        every need in service.needs { @services[need].phase is :ready }
      }
    }
  }
  claim if @outcome is none and @test is not :waiting {
    every service in @services { service.phase is :ready }
  }

  // Nothing that happens later changes the outcome.
  claim every pub method {
    if old @outcome is not none { @outcome == old @outcome }
  }

pub fn Service.is_up(self) -> Bool { @phase is not :down }

// `needs` has a list for each service, of positions before its own.
pub fn Schedule.new(needs: [List<Size>]) -> Schedule {
  require every at, list in needs {
    every need in list { need < at }
  }

  Schedule { services: needs.map(list => Service { needs: list }) }
}

// Returns the next thing to do, and counts it as begun.
pub fn Schedule.next(edit self) -> Step {
  claim if result is :launch(at) {
    at < @services.size
      and (old @services)[at].phase is :down
      and @outcome is none
      and every need in @services[at].needs { @services[need].phase is :ready }
  }

  claim if result is :run_test {
    old @test is :waiting
      and @outcome is none
      and every service in @services { service.phase is :ready }
  }

  // The newest service stops first, one at a time, and only after the test.
  claim if result is :stop(at) {
    at < @services.size and @test is :waiting | :ended(_) and every service in old @services {
      service.phase is not :stopping
        and if service.is_up() { service.launch <= @services[at].launch }
    }
  }

  // No service is taken away from one that needs it.
  claim if result is :stop(at) {
    every service in @services {
      if service.is_up() { not service.needs.has(at) }
    }
  }

  // Nothing is left running.
  claim if result is :done(outcome) {
    @outcome == outcome
      and @test is :waiting | :ended(_)
      and every service in @services { service.phase is :down }
  }

  if @services.any(service => service.phase is :stopping) { return :wait }
  if @outcome is some(outcome) { @next_in_takedown(outcome) } else { @next_in_setup() }
}

fn Schedule.next_in_setup(edit self) -> Step {
  proved require @outcome is none

  if @services.find_where(service => @can_launch(service)) is some(at) {
    @launches += 1
    @services[at].phase = :starting
    @services[at].launch = @launches
    return :launch(at)
  }

  if @test is :waiting and @services.all(service => service.phase is :ready) {
    @test = :running
    return :run_test
  }

  :wait
}

fn Schedule.can_launch(self, service: Service) -> Bool {
  service.phase is :down and service.needs.all(need => @services[need].phase is :ready)
}

fn Schedule.next_in_takedown(edit self, outcome: Outcome) -> Step {
  proved require @outcome is not none

  match @test {
    :running => {
      @test = :stopping
      :stop_test
    }
    :stopping => :wait
    :waiting | :ended(_) => {
      at = newest(@services, @services.map(service => service.is_up())) else return :done(outcome)
      @services[at].phase = :stopping
      :stop(at)
    }
  }
}

// Returns the last to be launched of the services that are marked.
fn newest(services: [Service], is_marked: [Bool]) -> Size? {
  require is_marked.size == services.size
  claim is_newest(services, is_marked, services.size, result)

  var found: Size? = none
  for at, service in services {
    invariant is_newest(services, is_marked, at, found)

    if not is_marked[at] { continue }
    if found is some(best) and services[best].launch > service.launch { continue }
    found = at
  }

  found
}

spec fn is_newest(services: [Service], is_marked: [Bool], count: Int, found: Size?) -> Bool {
  if found is some(best) {
    best < count and is_marked[best] and every at in 0..count {
      if is_marked[at] { services[at].launch <= services[best].launch }
    }
  } else {
    every at in 0..count { not is_marked[at] }
  }
}

pub fn Schedule.service_ready(edit self, at: Size) {
  require at < @services.size and @services[at].phase is :starting

  @services[at].phase = :ready
}

pub fn Schedule.service_exited(edit self, at: Size) {
  require at < @services.size and @services[at].is_up()

  // A death counts even if the test has already passed, for as long as the outcome is open.
  claim if old @outcome is none and old @test is not :waiting { @outcome == :setup_failed }

  if @outcome is none { @outcome = :setup_failed }
  @services[at].phase = :down
}

// This leaves the outcome open, since news of a service's death may be just behind the test's.
pub fn Schedule.test_exited(edit self, has_passed: Bool) {
  require @test is :running | :stopping
  claim @outcome == old @outcome and @test == :ended(has_passed)

  @test = :ended(has_passed)
}

// Takes the test's word for the outcome, unless there already is one.
pub fn Schedule.accept_test_result(edit self) {
  claim if old @outcome is none {
    (@outcome == :passed) == (@test == :ended(true))
      and (@outcome == :failed) == (@test == :ended(false))
  }

  // The test's word is only taken if every service is still there.
  claim if @outcome != old @outcome {
    every service in @services { service.phase is :ready }
  }

  if @outcome is none and @test is :ended(has_passed) {
    @outcome = if has_passed { :passed } else { :failed }
  }
}

pub fn Schedule.fail_setup(edit self) {
  claim if old @outcome is none { @outcome == :setup_failed }

  if @outcome is none { @outcome = :setup_failed }
}
