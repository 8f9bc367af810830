// Recognizes a port clash, or a port that a service has left unusable, and moves it to other ports.
part of runner

fn Runner.taken_ports(self, at: Size) -> List<Endpoint> {
  @plan.members[at].own_endpoints().filter(endpoint => ports.is_taken(@schedule.ports[endpoint]))
}

fn Runner.has_complained(self, at: Size) -> Bool {
  @launches[at].complaint.is_found() and not @plan.members[at].service().ports.is_empty()
}

// Even a service that seemed ready may die of a clash, if its probes reached the port's other user.
// But once the test has begun, a death is a failure whatever its cause.
fn Runner.has_died_of_clash(self, at: Size, result: exec.RunResult) -> Bool {
  is_setting_up = @schedule.outcome is none and @schedule.test is :waiting
  if not (is_setting_up and @schedule.services[at].is_in_use()) { return false }
  if @has_complained(at) { return true }

  // A command that succeeds and leaves a listener, as `docker run -d` does, hasn't met a clash.
  result.status is not :exited(0) and @has_listener_on(@taken_ports(at))
}

fn Runner.has_listener_on(self, endpoints: [Endpoint]) -> Bool {
  endpoints.any(endpoint => ports.has_listener(@schedule.ports[endpoint]))
}

// A port may be taken by the dead service's own connections. So unless a stranger is listening,
// there's no telling which port clashed.
fn Runner.suspects_after_death(self, at: Size) -> List<Endpoint> {
  taken = @taken_ports(at)
  if @has_listener_on(taken) { taken } else { @plan.members[at].own_endpoints() }
}

// `suspects` has each port that may be the one that clashed, and they all move.
fn Runner.handle_clash(edit self, at: Size, suspects: [Endpoint]) {
  // This excuse is good only once, since from then on the service leaves such a port beforehand.
  is_excused = suspects.any(endpoint => @is_only_lingering(endpoint)) and @wary.add(at)
  if not is_excused {
    @clashes.increment(at)
    if @clashes[at] > @plan.members[at].service().port_retries {
      clashes = @clashes[at].with_noun("port clash", "port clashes")
      return @give_up_on(at, :out_of_ports, "gave up after {clashes}")
    }
  }

  moved = @find_new_ports(at, suspects) else return
  @note_move(at, moved, is_clash: not is_excused)
  @attach_logs(:ports_moved(at))
  outdated = @schedule.service_clashed(at, moved)
  @note_restarts(outdated[1..], moved, outdated)
}

fn Runner.is_only_lingering(self, endpoint: Endpoint) -> Bool {
  @lingering.has(@schedule.ports[endpoint]) and not @has_listener_on([endpoint])
}

// The service has just gone, and is to be launched again. Nothing is launched until all that's
// outdated has gone too, so a move that's made now restarts nothing twice.
fn Runner.leave_unusable_ports(edit self, at: Size) {
  claim @clashes == old @clashes

  given = @schedule.services[at].given
  kept = @plan.members[at].own_endpoints().filter(own => given[own] == @schedule.ports[own])
  if kept.is_empty() { return }
  @lingering.add_all(ports.with_sockets().intersection(Set.of(kept.map(own => given[own]))))

  unusable = kept.filter(own => {
    is_blocked = ports.is_taken(given[own]) or (@wary.has(at) and @lingering.has(given[own]))
    is_blocked and not ports.has_listener(given[own])
  })

  if unusable.is_empty() { return }
  moved = @find_new_ports(at, unusable) else return
  @note_move(at, moved, is_clash: false)
  outdated = @schedule.ports_moved(moved)
  @note_restarts(outdated, moved, outdated)
}

fn Runner.note_move(edit self, at: Size, moved: schedule.Ports, is_clash: Bool) {
  moves = moved
    .map((endpoint, port) => "{endpoint.port} from {@schedule.ports[endpoint]} to {port}")
    .join(", ")
  if is_clash { return @note(:service(at), "port clash: moving {moves}") }
  which = if moved.size == 1 { "it" } else { "one" }
  @note(:service(at), "moving {moves}, since its earlier launch left {which} unusable")
}

fn Runner.note_restarts(edit self, others: [Size], moved: schedule.Ports, outdated: [Size]) {
  for other in others.sorted() {
    fate = if @plan.members[other].is_job() { "will run again" } else { "will restart" }
    @note(@process_of(other), "{fate}, since {@why_outdated(other, moved, outdated)}")
  }
}

// Gives up on the service if there aren't enough.
fn Runner.find_new_ports(edit self, at: Size, endpoints: [Endpoint]) -> schedule.Ports? {
  var moved = Map<Endpoint, Int>()
  for endpoint in endpoints {
    moved[endpoint] = @pool.next() catch e {
      @give_up_on(at, :out_of_ports, "can't get another port ({e})")
      return none
    }
  }

  moved
}

// `outdated` has each service after its cause, so the folder that's named is never the service's
// own.
fn Runner.why_outdated(self, at: Size, moved: schedule.Ports, outdated: [Size]) -> Text {
  service = @schedule.services[at]
  if service.mentions.first_where(endpoint => moved.has(endpoint)) is some(endpoint) {
    return "it was given the old address of {endpoint.service}.{endpoint.port}"
  }

  if service.needs.first_where(need => outdated.has(need)) is some(lost) {
    return "it needs {@plan.members[lost].name}"
  }

  owner = outdated.first_where(other => service.folders.has(other))
    else panic("a service is only outdated by an address, a need or a folder")
  "it was given the folder of {@plan.members[owner].name}"
}
