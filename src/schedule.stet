// Decides what to start or stop next, and what the run's outcome is. It knows nothing about
// processes or time, so its rules can be proved. A service is named by its position in the plan.
//
// A job counts as a service that has no ports. It's `starting` while it runs and `ready` once it's
// done, and it stays up until its work is no longer wanted.
import ./template { Endpoint }

pub type Ports = Map<Endpoint, Int>

// An `outdated` service is still running, but a port clash means that it has to be restarted.
pub type Phase = down | starting | ready | outdated | stopping

// The test is only `waiting` during the setup. It's `retrying` while another try is due.
pub type TestPhase = waiting | running | stopping | ended(has_passed: Bool) | retrying

pub type Outcome = passed | failed | setup_failed | interrupted

// `wait` means that there's nothing to do until some news arrives.
pub type Step = launch(Size) | stop(Size) | run_test | stop_test | wait | done(Outcome)

// `launch` counts the launches of all services, up to this one's latest. `given` has the ports that
// its `mentions` had then, and its settings are filled in from those alone. `folders` has the
// services whose scratch folders it's given.
pub data Service {
  needs: List<Size>,
  mentions: List<Endpoint> = [],
  folders: List<Size> = [],
  phase: Phase = :down,
  launch: Size = 0,
  given: Ports = Map(),
}

// The takedown begins once there's an outcome. `launched` has the service of every launch so far,
// and `reached` has those that each clash outdated. `tries` counts the test's starts.
pub type Schedule {
  pub readonly services: List<Service>,
  pub readonly ports: Ports,
  pub readonly retries: Size,
  pub readonly tries: Size = 0,
  pub readonly test: TestPhase = :waiting,
  pub readonly outcome: Outcome? = none,
  launches: Size = 0,
  launched: ProofOnly<List<Size>> = proof_only([]),
  reached: ProofOnly<List<Size>> = proof_only([]),
}
  claim every at, service in @services {
    service.launch <= @launches
      and (every need in service.needs { need < at })
      and every owner in service.folders { owner < @services.size }
  }

  // A service that's up was launched after those that it needs.
  claim every service in @services {
    every need in service.needs {
      if service.is_up() and @services[need].is_up() { @services[need].launch < service.launch }
    }
  }

  // A service that's in use has the current port for every address that it mentions.
  claim every service in @services {
    if service.is_in_use() { service.has_current(@ports) }
  }

  // Until the takedown, nothing is in use without its needs, and that includes the test.
  claim if @outcome is none {
    every service in @services {
      if service.is_in_use() {
        every need in service.needs { @services[need].phase is :ready }
      }
    }
  }
  claim if @outcome is none and @test is not :waiting {
    every service in @services { service.phase is :ready }
  }

  // Until the takedown, nothing is in use beside a folder whose owner is on its way down.
  claim if @outcome is none {
    every service in @services {
      if service.is_in_use() {
        every owner in service.folders { @services[owner].phase is not :outdated | :stopping }
      }
    }
  }

  // Nothing is launched a second time, or a third, unless that many clashes have reached it.
  claim every at, service in @services {
    times_in(@launched, at)
      <= times_in(@reached, at) + if service.is_in_use() or @outcome is not none { 1 } else { 0 }
  }

  // The test never runs more than once plus its retries.
  claim @tries <= 1 + @retries
  claim (@test is :waiting) == (@tries == 0)
  claim if @test is :retrying { @tries <= @retries }

  // The limit never changes, no try is forgotten, and one that has passed is the last.
  claim every pub method {
    @retries == old @retries
      and @tries >= old @tries
      and if old @test == :ended(true) { @test == :ended(true) and @tries == old @tries }
  }

  // No need or mention is forgotten, and nor is it that the test has begun.
  claim every pub method {
    @services.size == (old @services).size
      and (old @test is :waiting or @test is not :waiting)
      and every at, service in old @services {
        @services[at].needs == service.needs
          and @services[at].mentions == service.mentions
          and @services[at].folders == service.folders
      }
  }

  // What a service was given, and its place in the order, can't be rewritten while it's up.
  claim every pub method {
    @services.size == (old @services).size and every at, service in old @services {
      if service.is_up() {
        identical(@services[at].given, service.given) and @services[at].launch == service.launch
      }
    }
  }

  // Nothing that happens later changes the outcome.
  claim every pub method {
    if old @outcome is not none { @outcome == old @outcome }
  }

spec fn times_in(history: [Size], at: Int) -> Int { history.count(each => each == at) }

// The service at `at` is now in `phase`, and nothing else about any service has changed.
spec fn changes_only(before: [Service], after: [Service], at: Int, phase: Phase) -> Bool {
  0 <= at < before.size
    and keeps_others(before, after, at)
    and identical(after[at], Service { ..before[at], phase })
}

spec fn keeps_others(before: [Service], after: [Service], at: Int) -> Bool {
  after.size == before.size
    and every other in 0..before.size { other == at or identical(after[other], before[other]) }
}

pub fn Service.is_up(self) -> Bool {
  claim result == (@phase is :starting | :ready | :outdated | :stopping)

  @phase is not :down
}

pub fn Service.is_in_use(self) -> Bool {
  claim result == (@phase is not :down | :outdated | :stopping)

  @phase is :starting | :ready
}

fn Service.has_current(self, ports: Ports) -> Bool {
  claim result == every endpoint in @mentions { @given.get(endpoint) == ports.get(endpoint) }

  @mentions.all(endpoint => @given.get(endpoint) == ports.get(endpoint))
}

// Each service has to come after those that it needs.
pub fn Schedule.new(
  take services: List<Service>,
  take ports: Ports,
  retries: Size = 0,
) -> Schedule {
  require every at, service in services {
    service.phase is :down
      and service.launch == 0
      and (every need in service.needs { need < at })
      and every owner in service.folders { owner < services.size }
  }

  claim identical(result.services, services) and identical(result.ports, ports)
  claim result.test is :waiting and result.outcome is none and result.retries == retries

  Schedule { services, ports, retries }
}

// Returns the next thing to do, and counts it as begun.
pub fn Schedule.next(edit self) -> Step {
  claim if result is :launch(at) {
    at < @services.size
      and (old @services)[at].phase is :down
      and @outcome is none
      and every need in @services[at].needs { @services[need].phase is :ready }
  }

  claim if result is :run_test {
    old @test is :waiting | :retrying
      and @outcome is none
      and every service in @services { service.phase is :ready }
  }

  // The test never meets a service, or a job's work, that's older than an address or a need.
  claim if result is :run_test {
    every service in @services {
      service.has_current(@ports)
        and every need in service.needs { @services[need].launch < service.launch }
    }
  }

  claim @reached == old @reached
  claim @launched == if result is :launch(at) { old @launched + [at] } else { old @launched }

  // What's begun is recorded, and a step decides nothing and makes nothing ready.
  claim if result is :run_test { @test is :running }
  claim @tries == old @tries + if result is :run_test { 1 } else { 0 }
  claim if result is :launch(at) {
    at < @services.size
      and @services[at].phase is :starting
      and every service in old @services { service.launch < @services[at].launch }
  }

  claim @outcome == old @outcome and @services.size == (old @services).size
  claim every at, service in @services {
    if service.phase is :ready { (old @services)[at].phase is :ready }
  }

  // A step changes only what it names, so nothing counts as started or stopped without one.
  claim identical(@ports, old @ports)
  claim match result {
    :launch(at) => keeps_others(old @services, @services, at) and @test == old @test
    :stop(at) => changes_only(old @services, @services, at, :stopping) and @test == old @test
    :run_test | :stop_test => identical(@services, old @services)
    :wait | :done(_) => identical(self, old self)
  }

  // Only what's running is stopped, and the test only once there's an outcome.
  claim if result is :stop(at) { at < @services.size and (old @services)[at].is_up() }
  claim if result is :stop_test {
    @outcome is not none and old @test is :running and @test is :stopping
  }

  // Unless something is stopping, nothing that could start is kept waiting, nor is the takedown.
  claim if result is :wait and every service in @services { service.phase is not :stopping } {
    if @outcome is none {
      (every service in @services {
        service.phase is not :down
          or any need in service.needs { @services[need].phase is not :ready }
      })
        and (@test is not :waiting or any service in @services { service.phase is not :ready })
        and @test is not :retrying
    } else {
      @test is :stopping
    }
  }

  // An outdated service is never left running, and all have gone before anything is launched.
  claim if result is :wait and every service in @services { service.phase is not :stopping } {
    @outcome is not none or every service in @services { service.phase is not :outdated }
  }

  claim if result is :launch(_) {
    every service in @services { service.phase is not :outdated | :stopping }
  }

  // Services stop one at a time, and never under a running test. The takedown stops the newest
  // first, and before it, only an outdated service is stopped.
  claim if result is :stop(at) {
    at < @services.size
      and @test is :waiting | :ended(_) | :retrying
      and (@outcome is not none or (old @services)[at].phase is :outdated)
      and every service in old @services {
        service.phase is not :stopping
          and if @outcome is not none and service.is_up() { service.launch <= @services[at].launch }
      }
  }

  // No service is taken away from one that needs it.
  claim if result is :stop(at) {
    every service in @services {
      if service.is_up() { not service.needs.has(at) }
    }
  }

  // Nothing is left running.
  claim if result is :done(outcome) {
    @outcome == outcome
      and @test is :waiting | :ended(_) | :retrying
      and every service in @services { service.phase is :down }
  }

  if @services.any(service => service.phase is :stopping) { return :wait }
  if @outcome is some(outcome) { @next_in_takedown(outcome) } else { @next_in_setup() }
}

fn Schedule.next_in_setup(edit self) -> Step {
  proved require @outcome is none and every service in @services { service.phase is not :stopping }

  // Nothing is launched until all that's outdated has gone.
  if newest(@services, @services.map(service => service.phase is :outdated)) is some(at) {
    @services[at].phase = :stopping
    return :stop(at)
  }

  if @services.find_where(service => @can_launch(service)) is some(at) {
    @launches += 1
    @launched = proof_only(@launched + [at])
    @services[at].given = ports_of(@services[at].mentions, @ports)
    @services[at].phase = :starting
    @services[at].launch = @launches
    return :launch(at)
  }

  if @test is :waiting | :retrying and @services.all(service => service.phase is :ready) {
    @test = :running
    @tries += 1
    return :run_test
  }

  :wait
}

fn ports_of(endpoints: [Endpoint], ports: Ports) -> Ports {
  claim every endpoint in endpoints { result.get(endpoint) == ports.get(endpoint) }

  var found = Map<Endpoint, Int>()
  for endpoint in endpoints {
    if ports.get(endpoint) is some(number) { found[endpoint] = number }
  }

  found
}

fn Schedule.can_launch(self, service: Service) -> Bool {
  service.phase is :down and service.needs.all(need => @services[need].phase is :ready)
}

fn Schedule.next_in_takedown(edit self, outcome: Outcome) -> Step {
  proved require @outcome is not none

  match @test {
    :running => {
      @test = :stopping
      :stop_test
    }
    :stopping => :wait
    :waiting | :ended(_) | :retrying => {
      at = newest(@services, @services.map(service => service.is_up())) else return :done(outcome)
      @services[at].phase = :stopping
      :stop(at)
    }
  }
}

// Returns the last to be launched of the services that are marked.
fn newest(services: [Service], is_marked: [Bool]) -> Size? {
  require is_marked.size == services.size
  claim is_newest(services, is_marked, result)

  var found: Size? = none
  for at, service in services {
    if not is_marked[at] { continue }
    if found is some(best) and services[best].launch > service.launch { continue }
    found = at
  }

  found
}

spec fn is_newest(services: [Service], is_marked: [Bool], found: Size?) -> Bool {
  if found is some(best) {
    best < services.size and is_marked[best] and every at in 0..services.size {
      if is_marked[at] { services[at].launch <= services[best].launch }
    }
  } else {
    every at in 0..services.size { not is_marked[at] }
  }
}

pub fn Schedule.service_ready(edit self, at: Size) {
  require at < @services.size and @services[at].phase is :starting
  claim changes_only(old @services, @services, at, :ready)
  claim identical(self, Schedule { ..old self, services: @services })

  @services[at].phase = :ready
}

pub fn Schedule.service_exited(edit self, at: Size) {
  require at < @services.size and @services[at].is_up()
  claim changes_only(old @services, @services, at, :down)
  claim identical(self, Schedule { ..old self, services: @services, outcome: @outcome })

  // Before the test, a death fails the setup unless the service was to be restarted anyway.
  claim if old @outcome is none and @test is :waiting {
    if (old @services)[at].is_in_use() { @outcome == :setup_failed } else { @outcome is none }
  }

  // A death counts even if the test has already passed, for as long as the outcome is open.
  claim if old @outcome is none and old @test is not :waiting { @outcome == :setup_failed }

  // The service's folder will be emptied. So unless the run is over, all that hold it are to be
  // restarted, or haven't been launched yet.
  claim if @outcome is none {
    every service in @services {
      if service.folders.has(at) { service.phase is :down | :outdated | :stopping }
    }
  }

  // An outdated service was to be launched again anyway, and may have died of its old address.
  if @outcome is none and @services[at].is_in_use() { @outcome = :setup_failed }
  @services[at].phase = :down
}

// A port of this service's was taken, so it has to be launched again. `moved` has its new ports.
// Returns the services that are now outdated, with this one first and each after its cause.
pub fn Schedule.service_clashed(edit self, at: Size, moved: Ports) -> List<Size> {
  require at < @services.size and @services[at].is_in_use()
  require @outcome is none and @test is :waiting
  claim @services.size == (old @services).size and @services[at].phase is :outdated
  claim every endpoint, number in moved { @ports.get(endpoint) == number }
  claim every endpoint: Endpoint {
    moved.has(endpoint) or @ports.get(endpoint) == (old @ports).get(endpoint)
  }

  claim @outcome is none and @test is :waiting

  // No other service is restarted without a cause, and a circle of services isn't its own cause.
  claim result.first() == at and outdates_only(old @services, @services, result)
  claim has_causes(old @services, result, @ports)
  claim @reached == old @reached + result and @launched == old @launched

  for endpoint, number in moved { @ports[endpoint] = number }
  outdated = mark_outdated(edit @services, at, @ports)
  @reached = proof_only(@reached + outdated)
  outdated
}

// These ports have moved while their service is down between two launches. Returns the services
// that are now outdated, each after its cause.
pub fn Schedule.ports_moved(edit self, moved: Ports) -> List<Size> {
  require @outcome is none and @test is :waiting
  claim every endpoint, number in moved { @ports.get(endpoint) == number }
  claim every endpoint: Endpoint {
    moved.has(endpoint) or @ports.get(endpoint) == (old @ports).get(endpoint)
  }

  claim @outcome is none and @test is :waiting

  // No service is restarted without a cause, and the first one's is an old address.
  claim outdates_only(old @services, @services, result)
  claim has_causes(old @services, result, @ports)
  claim if result.first() is some(at) { not (old @services)[at].has_current(@ports) }
  claim @reached == old @reached + result and @launched == old @launched

  for endpoint, number in moved { @ports[endpoint] = number }
  first = @services.find_where(service => service.is_in_use() and not service.has_current(@ports))
    else return []
  outdated = mark_outdated(edit @services, first, @ports)
  @reached = proof_only(@reached + outdated)
  outdated
}

// A folder can lead to any service, earlier or later, so the search starts again after each find.
fn mark_outdated(edit services: [Service], clashed: Size, ports: Ports) -> List<Size> {
  proved require clashed < services.size and services[clashed].is_in_use()
  proved require every service in services {
    if service.is_in_use() { has_support(service, services) }
  }

  claim result.first() == clashed and outdates_only(old services, services, result)
  claim has_causes(old services, result, ports)
  claim every service in services {
    if service.is_in_use() {
      service.has_current(ports) and has_support(service, services)
    }
  }

  services[clashed].phase = :outdated
  var outdated: List<Size> = [clashed]
  while services.find_where(service => must_restart(service, services, ports)) is some(at) {
    invariant outdated.first() == clashed and outdates_only(old services, services, outdated)
    invariant has_causes(old services, outdated, ports)

    services[at].phase = :outdated
    outdated.push(at)
  }

  outdated
}

fn must_restart(service: Service, services: [Service], ports: Ports) -> Bool {
  if not service.is_in_use() { return false }
  has_needs = service.needs.all(need => services[need].phase is :ready)
  keeps_folders = service.folders.all(owner => services[owner].phase is not :outdated | :stopping)
  not (has_needs and keeps_folders and service.has_current(ports))
}

// All that the service needs is ready, and no folder that it holds is about to be emptied.
spec fn has_support(service: Service, services: [Service]) -> Bool {
  (every need in service.needs { need < services.size and services[need].phase is :ready })
    and every owner in service.folders {
      owner < services.size and services[owner].phase is not :outdated | :stopping
    }
}

// These services were in use and are now outdated, and nothing else has changed.
spec fn outdates_only(before: [Service], after: [Service], outdated: [Size]) -> Bool {
  after.size == before.size
    and (every at in outdated { at < before.size and before[at].is_in_use() })
    and every at, service in before {
      identical(
        after[at],
        if outdated.has(at) { Service { ..service, phase: :outdated } } else { service },
      )
    }
}

// After the first, each has an old address, or needs an earlier one, or holds an earlier one's
// folder.
spec fn has_causes(services: [Service], outdated: [Size], ports: Ports) -> Bool {
  every place, at in outdated {
    place == 0 or (at < services.size and has_cause(services[at], outdated[..place], ports))
  }
}

spec fn has_cause(service: Service, earlier: [Size], ports: Ports) -> Bool {
  (any endpoint in service.mentions { service.given.get(endpoint) != ports.get(endpoint) })
    or any other in earlier { service.needs.has(other) or service.folders.has(other) }
}

// This leaves the outcome open, since news of a service's death may be just behind the test's.
pub fn Schedule.test_exited(edit self, has_passed: Bool) {
  require @test is :running | :stopping
  claim identical(self, Schedule { ..old self, test: :ended(has_passed) })

  @test = :ended(has_passed)
}

pub fn Schedule.has_retry_left(self) -> Bool { @tries <= @retries }

// Takes the test's word for the outcome, unless there already is one, or it gets another try.
// `has_survivors` says that something from its latest try may still be running.
pub fn Schedule.accept_test_result(edit self, has_survivors: Bool = false) {
  claim identical(self, Schedule { ..old self, outcome: @outcome, test: @test })
  claim if old @outcome is none {
    (@outcome == :passed) == (@test == :ended(true))
      and (@outcome == :failed) == (@test == :ended(false))
  }

  // There's another try exactly if this one failed and has gone, and a retry is left.
  claim if old @outcome is none
      and old @test == :ended(false)
      and not has_survivors
      and @tries < 1 + @retries {
    @test is :retrying and @outcome is none
  } else {
    @test == old @test
  }

  // The test's word is only taken if every service is still there.
  claim if @outcome != old @outcome {
    every service in @services { service.phase is :ready }
  }

  if @outcome is not none { return }
  match @test {
    :ended(true) => @outcome = :passed
    :ended(false) if @has_retry_left() and not has_survivors => @test = :retrying
    :ended(false) => @outcome = :failed
    :waiting | :running | :stopping | :retrying => {}
  }
}

pub fn Schedule.fail_setup(edit self) {
  claim identical(self, Schedule { ..old self, outcome: @outcome })
  claim if old @outcome is none { @outcome == :setup_failed }

  if @outcome is none { @outcome = :setup_failed }
}

pub fn Schedule.interrupt(edit self) {
  claim identical(self, Schedule { ..old self, outcome: @outcome })
  claim if old @outcome is none { @outcome == :interrupted }

  if @outcome is none { @outcome = :interrupted }
}
