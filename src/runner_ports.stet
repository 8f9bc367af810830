// Moves a service to other ports, after a clash or because its earlier launch left one unusable.
part of runner

// Only a clash uses up `port_retries`.
type MoveReason = clash | left_unusable

fn Runner.taken_ports(self, at: Size) -> List<Endpoint> {
  @plan.members[at].own_endpoints().filter(endpoint => ports.is_taken(@schedule.ports[endpoint]))
}

fn Runner.has_complained(self, at: Size) -> Bool {
  @launches[at].complaint.is_found() and not @plan.members[at].service().ports.is_empty()
}

// Even a service that seemed ready may die of a clash, if its probes reached the port's other user.
// But once the test has begun, a death is a failure whatever its cause.
fn Runner.has_died_of_clash(self, at: Size, result: exec.RunResult) -> Bool {
  is_setting_up = @schedule.outcome is none and @schedule.test is :waiting
  if not (is_setting_up and @schedule.members[at].is_in_use()) { return false }
  if @has_complained(at) { return true }

  // A command that succeeds and leaves a listener, as `docker run -d` does, hasn't met a clash.
  result.status is not :exited(0) and @has_listener_on(@taken_ports(at))
}

fn Runner.has_listener_on(self, endpoints: [Endpoint]) -> Bool {
  endpoints.any(endpoint => ports.has_listener(@schedule.ports[endpoint]))
}

// A port may be taken by the dead service's own connections. So unless a stranger is listening,
// there's no telling which port clashed.
fn Runner.suspects_after_death(self, at: Size) -> List<Endpoint> {
  taken = @taken_ports(at)
  if @has_listener_on(taken) { taken } else { @plan.members[at].own_endpoints() }
}

// The service's current launch can't have one of `suspects`, so they all move.
fn Runner.launch_lacks_ports(edit self, at: Size, suspects: [Endpoint]) {
  // Its own lingering connections excuse it only once, since from then on it leaves such a port
  // before its launch.
  if suspects.any(endpoint => @is_only_lingering(endpoint)) and not @wary.has(at) {
    _ = @wary.add(at)
    @move_ports(at, suspects, :left_unusable)
  } else {
    @handle_clash(at, suspects)
  }
}

fn Runner.is_only_lingering(self, endpoint: Endpoint) -> Bool {
  @lingering.has(@schedule.ports[endpoint]) and not @has_listener_on([endpoint])
}

fn Runner.handle_clash(edit self, at: Size, suspects: [Endpoint]) {
  @clashes.increment(at)
  if @clashes[at] > @plan.members[at].service().port_retries {
    clashes = @clashes[at].with_noun("port clash", "port clashes")
    @give_up_on(at, :out_of_ports, "gave up after {clashes}")
  } else {
    @move_ports(at, suspects, :clash)
  }
}

// The service has just gone, and is to be launched again. Nothing is launched until all that's
// outdated has gone too, so a move that's made now restarts nothing twice.
fn Runner.leave_unusable_ports(edit self, at: Size) {
  claim @clashes == old @clashes

  given = @schedule.members[at].given
  kept = @plan.members[at].own_endpoints().filter(own => given[own] == @schedule.ports[own])
  if kept.is_empty() { return }
  @lingering.add_all(ports.with_sockets().intersection(Set.of(kept.map(own => given[own]))))

  unusable = kept.filter(own => {
    is_blocked = ports.is_taken(given[own]) or (@wary.has(at) and @lingering.has(given[own]))
    is_blocked and not ports.has_listener(given[own])
  })

  if not unusable.is_empty() { @move_ports(at, unusable, :left_unusable) }
}

// Gives up on the service if there aren't enough new ports.
fn Runner.move_ports(edit self, at: Size, endpoints: [Endpoint], reason: MoveReason) {
  var moved = Map<Endpoint, Int>()
  for endpoint in endpoints {
    moved[endpoint] = @pool.next() catch e {
      return @give_up_on(at, :out_of_ports, "can't get another port ({e})")
    }
  }

  @note(:service(at), @describe_move(moved, reason))
  @attach_logs(:ports_moved(at))
  outdated = @schedule.ports_moved(at, moved)
  for other in outdated.filter(other => other != at).sorted() {
    fate = if @plan.members[other].is_job() { "will run again" } else { "will restart" }
    @note(@process_of(other), "{fate}, since {@why_outdated(other, moved, outdated)}")
  }
}

// The schedule has to have the old ports still.
fn Runner.describe_move(self, moved: schedule.Ports, reason: MoveReason) -> Text {
  moves = moved
    .map((endpoint, port) => "{endpoint.port} from {@schedule.ports[endpoint]} to {port}")
    .join(", ")
  which = if moved.size == 1 { "it" } else { "one" }
  match reason {
    :clash => "port clash: moving {moves}"
    :left_unusable => "moving {moves}, since its earlier launch left {which} unusable"
  }
}

// `outdated` has each member after its cause, so the folder that's named is never the member's
// own.
fn Runner.why_outdated(self, at: Size, moved: schedule.Ports, outdated: [Size]) -> Text {
  member = @schedule.members[at]
  if member.mentions.first_where(endpoint => moved.has(endpoint)) is some(endpoint) {
    return "it was given the old address of {endpoint.service}.{endpoint.port}"
  }

  if member.needs.first_where(need => outdated.has(need)) is some(lost) {
    return "it needs {@plan.members[lost].name}"
  }

  owner = outdated.first_where(other => member.folders.has(other))
    else panic("a member is only outdated by an address, a need or a folder")
  "it was given the folder of {@plan.members[owner].name}"
}
