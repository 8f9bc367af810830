// Decides what to start or stop next, and what the run's outcome is. It knows nothing about
// processes or time, so its rules can be proved. A member is a service or a job, and is named by
// its position in the plan.
//
// A job has no ports. It's `starting` while it runs and `ready` once it's done, and it stays up
// until its work is no longer wanted.
import ./template { Endpoint }

pub type Ports = Map<Endpoint, Int>

// An `outdated` member is still running, but has to be restarted since a port has moved.
pub type Phase = down | starting | ready | outdated | stopping

// The test is only `waiting` during the setup. It's `retrying` while another try is due.
pub type TestPhase = waiting | running | stopping | ended(has_passed: Bool) | retrying

pub type Outcome = passed | failed | setup_failed | interrupted

// `wait` means that there's nothing to do until some news arrives.
pub type Step = launch(Size) | stop(Size) | run_test | stop_test | wait | done(Outcome)

// `launch` counts the launches of all members, up to this one's latest. `given` has the ports that
// its `mentions` had then, and its settings are filled in from those alone. `folders` has the
// members whose scratch folders it's given.
pub data Member {
  needs: List<Size>,
  mentions: List<Endpoint> = [],
  folders: List<Size> = [],
  phase: Phase = :down,
  launch: Size = 0,
  given: Ports = Map(),
}

// The takedown begins once there's an outcome. `launched` has the member of every launch so far,
// and `reached` has those that each move of ports outdated. `tries` counts the test's starts.
pub type Schedule {
  pub readonly members: List<Member>,
  pub readonly ports: Ports,
  pub readonly retries: Size,
  pub readonly tries: Size = 0,
  pub readonly test: TestPhase = :waiting,
  pub readonly outcome: Outcome? = none,
  launches: Size = 0,
  launched: ProofOnly<List<Size>> = proof_only([]),
  reached: ProofOnly<List<Size>> = proof_only([]),
}
  claim every at, member in @members {
    member.launch <= @launches
      and (every need in member.needs { need < at })
      and every owner in member.folders { owner < @members.size }
  }

  // A member that's up was launched after those that it needs.
  claim every member in @members {
    every need in member.needs {
      if member.is_up() and @members[need].is_up() { @members[need].launch < member.launch }
    }
  }

  // A member that's in use has the current port for every address that it mentions.
  claim every member in @members {
    if member.is_in_use() { member.has_current(@ports) }
  }

  // Until the takedown, nothing is in use without its needs, and that includes the test.
  claim if @outcome is none {
    every member in @members {
      if member.is_in_use() {
        every need in member.needs { @members[need].phase is :ready }
      }
    }
  }
  claim if @outcome is none and @test is not :waiting {
    every member in @members { member.phase is :ready }
  }

  // Until the takedown, nothing is in use beside a folder whose owner is on its way down.
  claim if @outcome is none {
    every member in @members {
      if member.is_in_use() {
        every owner in member.folders { @members[owner].phase is not :outdated | :stopping }
      }
    }
  }

  // Nothing is launched a second time, or a third, unless that many moves have reached it.
  claim every at, member in @members {
    times_in(@launched, at)
      <= times_in(@reached, at) + if member.is_in_use() or @outcome is not none { 1 } else { 0 }
  }

  // The test never runs more than once plus its retries.
  claim @tries <= 1 + @retries
  claim (@test is :waiting) == (@tries == 0)
  claim if @test is :retrying { @tries <= @retries }

  // The limit never changes, no try is forgotten, and one that has passed is the last.
  claim every pub method {
    @retries == old @retries
      and @tries >= old @tries
      and if old @test == :ended(true) { @test == :ended(true) and @tries == old @tries }
  }

  // No need or mention is forgotten, and nor is it that the test has begun.
  claim every pub method {
    @members.size == (old @members).size
      and (old @test is :waiting or @test is not :waiting)
      and every at, member in old @members {
        @members[at].needs == member.needs
          and @members[at].mentions == member.mentions
          and @members[at].folders == member.folders
      }
  }

  // What a member was given, and its place in the order, can't be rewritten while it's up.
  claim every pub method {
    @members.size == (old @members).size and every at, member in old @members {
      if member.is_up() {
        identical(@members[at].given, member.given) and @members[at].launch == member.launch
      }
    }
  }

  // Nothing that happens later changes the outcome.
  claim every pub method {
    if old @outcome is not none { @outcome == old @outcome }
  }

spec fn times_in(history: [Size], at: Int) -> Int { history.count(each => each == at) }

// The member at `at` is now in `phase`, and nothing else about any member has changed.
spec fn changes_only(before: [Member], after: [Member], at: Int, phase: Phase) -> Bool {
  0 <= at < before.size
    and keeps_others(before, after, at)
    and identical(after[at], Member { ..before[at], phase })
}

spec fn keeps_others(before: [Member], after: [Member], at: Int) -> Bool {
  after.size == before.size
    and every other in 0..before.size { other == at or identical(after[other], before[other]) }
}

pub fn Member.is_up(self) -> Bool {
  claim result == (@phase is :starting | :ready | :outdated | :stopping)

  @phase is not :down
}

pub fn Member.is_in_use(self) -> Bool {
  claim result == (@phase is not :down | :outdated | :stopping)

  @phase is :starting | :ready
}

fn Member.has_current(self, ports: Ports) -> Bool {
  claim result == every endpoint in @mentions { @given.get(endpoint) == ports.get(endpoint) }

  @mentions.all(endpoint => @given.get(endpoint) == ports.get(endpoint))
}

// Each member has to come after those that it needs.
pub fn Schedule.new(take members: List<Member>, take ports: Ports, retries: Size = 0) -> Schedule {
  require every at, member in members {
    member.phase is :down
      and member.launch == 0
      and (every need in member.needs { need < at })
      and every owner in member.folders { owner < members.size }
  }

  claim identical(result.members, members) and identical(result.ports, ports)
  claim result.test is :waiting and result.outcome is none and result.retries == retries

  Schedule { members, ports, retries }
}

// Returns the next thing to do, and counts it as begun.
pub fn Schedule.next(edit self) -> Step {
  claim if result is :launch(at) {
    at < @members.size
      and (old @members)[at].phase is :down
      and @outcome is none
      and every need in @members[at].needs { @members[need].phase is :ready }
  }

  claim if result is :run_test {
    old @test is :waiting | :retrying
      and @outcome is none
      and every member in @members { member.phase is :ready }
  }

  // The test never meets a service, or a job's work, that's older than an address or a need.
  claim if result is :run_test {
    every member in @members {
      member.has_current(@ports)
        and every need in member.needs { @members[need].launch < member.launch }
    }
  }

  claim @reached == old @reached
  claim @launched == if result is :launch(at) { old @launched + [at] } else { old @launched }

  // What's begun is recorded, and a step decides nothing and makes nothing ready.
  claim if result is :run_test { @test is :running }
  claim @tries == old @tries + if result is :run_test { 1 } else { 0 }
  claim if result is :launch(at) {
    at < @members.size
      and @members[at].phase is :starting
      and every member in old @members { member.launch < @members[at].launch }
  }

  claim @outcome == old @outcome and @members.size == (old @members).size
  claim every at, member in @members {
    if member.phase is :ready { (old @members)[at].phase is :ready }
  }

  // A step changes only what it names, so nothing counts as started or stopped without one.
  claim identical(@ports, old @ports)
  claim match result {
    :launch(at) => keeps_others(old @members, @members, at) and @test == old @test
    :stop(at) => changes_only(old @members, @members, at, :stopping) and @test == old @test
    :run_test | :stop_test => identical(@members, old @members)
    :wait | :done(_) => identical(self, old self)
  }

  // Only what's running is stopped, and the test only once there's an outcome.
  claim if result is :stop(at) { at < @members.size and (old @members)[at].is_up() }
  claim if result is :stop_test {
    @outcome is not none and old @test is :running and @test is :stopping
  }

  // Unless something is stopping, nothing that could start is kept waiting, nor is the takedown.
  claim if result is :wait and every member in @members { member.phase is not :stopping } {
    if @outcome is none {
      (every member in @members {
        member.phase is not :down or any need in member.needs { @members[need].phase is not :ready }
      })
        and (@test is not :waiting or any member in @members { member.phase is not :ready })
        and @test is not :retrying
    } else {
      @test is :stopping
    }
  }

  // An outdated member is never left running, and all have gone before anything is launched.
  claim if result is :wait and every member in @members { member.phase is not :stopping } {
    @outcome is not none or every member in @members { member.phase is not :outdated }
  }

  claim if result is :launch(_) {
    every member in @members { member.phase is not :outdated | :stopping }
  }

  // Members stop one at a time, and never under a running test. The takedown stops the newest
  // first, and before it, only an outdated member is stopped.
  claim if result is :stop(at) {
    at < @members.size
      and @test is :waiting | :ended(_) | :retrying
      and (@outcome is not none or (old @members)[at].phase is :outdated)
      and every member in old @members {
        member.phase is not :stopping
          and if @outcome is not none and member.is_up() { member.launch <= @members[at].launch }
      }
  }

  // No member is taken away from one that needs it.
  claim if result is :stop(at) {
    every member in @members {
      if member.is_up() { not member.needs.has(at) }
    }
  }

  // Nothing is left running.
  claim if result is :done(outcome) {
    @outcome == outcome
      and @test is :waiting | :ended(_) | :retrying
      and every member in @members { member.phase is :down }
  }

  if @members.any(member => member.phase is :stopping) { return :wait }
  if @outcome is some(outcome) { @next_in_takedown(outcome) } else { @next_in_setup() }
}

fn Schedule.next_in_setup(edit self) -> Step {
  proved require @outcome is none and every member in @members { member.phase is not :stopping }

  // Nothing is launched until all that's outdated has gone.
  if newest(@members, @members.map(member => member.phase is :outdated)) is some(at) {
    @members[at].phase = :stopping
    return :stop(at)
  }

  if @members.find_where(member => @can_launch(member)) is some(at) {
    @launches += 1
    @launched = proof_only(@launched + [at])
    @members[at].given = ports_of(@members[at].mentions, @ports)
    @members[at].phase = :starting
    @members[at].launch = @launches
    return :launch(at)
  }

  if @test is :waiting | :retrying and @members.all(member => member.phase is :ready) {
    @test = :running
    @tries += 1
    return :run_test
  }

  :wait
}

fn ports_of(endpoints: [Endpoint], ports: Ports) -> Ports {
  claim every endpoint in endpoints { result.get(endpoint) == ports.get(endpoint) }

  var found = Map<Endpoint, Int>()
  for endpoint in endpoints {
    if ports.get(endpoint) is some(number) { found[endpoint] = number }
  }

  found
}

fn Schedule.can_launch(self, member: Member) -> Bool {
  member.phase is :down and member.needs.all(need => @members[need].phase is :ready)
}

fn Schedule.next_in_takedown(edit self, outcome: Outcome) -> Step {
  proved require @outcome is not none

  match @test {
    :running => {
      @test = :stopping
      :stop_test
    }
    :stopping => :wait
    :waiting | :ended(_) | :retrying => {
      at = newest(@members, @members.map(member => member.is_up())) else return :done(outcome)
      @members[at].phase = :stopping
      :stop(at)
    }
  }
}

// Returns the last to be launched of the members that are marked.
fn newest(members: [Member], is_marked: [Bool]) -> Size? {
  require is_marked.size == members.size
  claim is_newest(members, is_marked, result)

  var found: Size? = none
  for at, member in members {
    if not is_marked[at] { continue }
    if found is some(best) and members[best].launch > member.launch { continue }
    found = at
  }

  found
}

spec fn is_newest(members: [Member], is_marked: [Bool], found: Size?) -> Bool {
  if found is some(best) {
    best < members.size and is_marked[best] and every at in 0..members.size {
      if is_marked[at] { members[at].launch <= members[best].launch }
    }
  } else {
    every at in 0..members.size { not is_marked[at] }
  }
}

pub fn Schedule.member_ready(edit self, at: Size) {
  require at < @members.size and @members[at].phase is :starting
  claim changes_only(old @members, @members, at, :ready)
  claim identical(self, Schedule { ..old self, members: @members })

  @members[at].phase = :ready
}

pub fn Schedule.member_exited(edit self, at: Size) {
  require at < @members.size and @members[at].is_up()
  claim changes_only(old @members, @members, at, :down)
  claim identical(self, Schedule { ..old self, members: @members, outcome: @outcome })

  // Before the test, a death fails the setup unless the member was to be restarted anyway.
  claim if old @outcome is none and @test is :waiting {
    if (old @members)[at].is_in_use() { @outcome == :setup_failed } else { @outcome is none }
  }

  // A death counts even if the test has already passed, for as long as the outcome is open.
  claim if old @outcome is none and old @test is not :waiting { @outcome == :setup_failed }

  // The member's folder will be emptied. So unless the run is over, all that hold it are to be
  // restarted, or haven't been launched yet.
  claim if @outcome is none {
    every member in @members {
      if member.folders.has(at) { member.phase is :down | :outdated | :stopping }
    }
  }

  // An outdated member was to be launched again anyway, and may have died of its old address.
  if @outcome is none and @members[at].is_in_use() { @outcome = :setup_failed }
  @members[at].phase = :down
}

// `moved` has new ports for the service at `at`, which is in use or is down between two launches.
// Returns the members that are now outdated, each after its cause.
pub fn Schedule.ports_moved(edit self, at: Size, moved: Ports) -> List<Size> {
  require at < @members.size and @members[at].phase is :down | :starting | :ready
  require @outcome is none and @test is :waiting
  claim every endpoint, number in moved { @ports.get(endpoint) == number }
  claim every endpoint: Endpoint {
    moved.has(endpoint) or @ports.get(endpoint) == (old @ports).get(endpoint)
  }

  claim @outcome is none and @test is :waiting

  // If the service is in use, it has to be launched again. Otherwise it all starts from an old
  // address.
  claim @members.size == (old @members).size
    and if (old @members)[at].is_in_use() {
      result.first() == at and @members[at].phase is :outdated
    } else {
      if result.first() is some(first) { not (old @members)[first].has_current(@ports) }
    }

  // No other member is restarted without a cause, and a circle of members isn't its own cause.
  claim outdates_only(old @members, @members, result)
  claim has_causes(old @members, result, @ports)
  claim @reached == old @reached + result and @launched == old @launched

  for endpoint, number in moved { @ports[endpoint] = number }
  first = if @members[at].is_in_use() {
    at
  } else {
    @members.find_where(member => member.is_in_use() and not member.has_current(@ports))
      else return []
  }

  outdated = mark_outdated(edit @members, first, @ports)
  @reached = proof_only(@reached + outdated)
  outdated
}

// Outdates `first`, and then each that has an old address or has lost a need or a folder. A folder
// can lead to any member, earlier or later, so the search starts again after each find.
fn mark_outdated(edit members: [Member], first: Size, ports: Ports) -> List<Size> {
  proved require first < members.size and members[first].is_in_use()
  proved require every member in members {
    if member.is_in_use() { has_support(member, members) }
  }

  claim result.first() == first and outdates_only(old members, members, result)
  claim has_causes(old members, result, ports)
  claim every member in members {
    if member.is_in_use() { member.has_current(ports) and has_support(member, members) }
  }

  members[first].phase = :outdated
  var outdated: List<Size> = [first]
  while members.find_where(member => must_restart(member, members, ports)) is some(at) {
    invariant outdated.first() == first and outdates_only(old members, members, outdated)
    invariant has_causes(old members, outdated, ports)

    members[at].phase = :outdated
    outdated.push(at)
  }

  outdated
}

fn must_restart(member: Member, members: [Member], ports: Ports) -> Bool {
  if not member.is_in_use() { return false }
  has_needs = member.needs.all(need => members[need].phase is :ready)
  keeps_folders = member.folders.all(owner => members[owner].phase is not :outdated | :stopping)
  not (has_needs and keeps_folders and member.has_current(ports))
}

// All that the member needs is ready, and no folder that it holds is about to be emptied.
spec fn has_support(member: Member, members: [Member]) -> Bool {
  (every need in member.needs { need < members.size and members[need].phase is :ready })
    and every owner in member.folders {
      owner < members.size and members[owner].phase is not :outdated | :stopping
    }
}

// These members were in use and are now outdated, and nothing else has changed.
spec fn outdates_only(before: [Member], after: [Member], outdated: [Size]) -> Bool {
  after.size == before.size
    and (every at in outdated { at < before.size and before[at].is_in_use() })
    and every at, member in before {
      identical(
        after[at],
        if outdated.has(at) { Member { ..member, phase: :outdated } } else { member },
      )
    }
}

// After the first, each has an old address, or needs an earlier one, or holds an earlier one's
// folder.
spec fn has_causes(members: [Member], outdated: [Size], ports: Ports) -> Bool {
  every place, at in outdated {
    place == 0 or (at < members.size and has_cause(members[at], outdated[..place], ports))
  }
}

spec fn has_cause(member: Member, earlier: [Size], ports: Ports) -> Bool {
  (any endpoint in member.mentions { member.given.get(endpoint) != ports.get(endpoint) })
    or any other in earlier { member.needs.has(other) or member.folders.has(other) }
}

// This leaves the outcome open, since news of a service's death may be just behind the test's.
pub fn Schedule.test_exited(edit self, has_passed: Bool) {
  require @test is :running | :stopping
  claim identical(self, Schedule { ..old self, test: :ended(has_passed) })

  @test = :ended(has_passed)
}

pub fn Schedule.has_retry_left(self) -> Bool { @tries <= @retries }

// Takes the test's word for the outcome, unless there already is one, or it gets another try.
// `has_survivors` says that something from its latest try may still be running.
pub fn Schedule.accept_test_result(edit self, has_survivors: Bool = false) {
  claim identical(self, Schedule { ..old self, outcome: @outcome, test: @test })
  claim if old @outcome is none {
    (@outcome == :passed) == (@test == :ended(true))
      and (@outcome == :failed) == (@test == :ended(false))
  }

  // There's another try exactly if this one failed and has gone, and a retry is left.
  claim if old @outcome is none
      and old @test == :ended(false)
      and not has_survivors
      and @tries < 1 + @retries {
    @test is :retrying and @outcome is none
  } else {
    @test == old @test
  }

  // The test's word is only taken if every member is still there.
  claim if @outcome != old @outcome {
    every member in @members { member.phase is :ready }
  }

  if @outcome is not none { return }
  match @test {
    :ended(true) => @outcome = :passed
    :ended(false) if @has_retry_left() and not has_survivors => @test = :retrying
    :ended(false) => @outcome = :failed
    :waiting | :running | :stopping | :retrying => {}
  }
}

pub fn Schedule.fail_setup(edit self) {
  claim identical(self, Schedule { ..old self, outcome: @outcome })
  claim if old @outcome is none { @outcome == :setup_failed }

  if @outcome is none { @outcome = :setup_failed }
}

pub fn Schedule.interrupt(edit self) {
  claim identical(self, Schedule { ..old self, outcome: @outcome })
  claim if old @outcome is none { @outcome == :interrupted }

  if @outcome is none { @outcome = :interrupted }
}
