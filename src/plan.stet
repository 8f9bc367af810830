// Checks that a stack file's parts fit together, and picks the services and jobs that one test
// needs.
import graph
import ./config { Definition, Definitions, Mistake, Stack }
import ./reach
import ./schedule { Schedule }
import ./template { Endpoint, Template }

// A service or a job. `needs` has positions in the plan's list of members.
pub data Member { name: Text, needs: List<Size>, definition: Definition }

// Each member comes after all those that it needs.
pub data Plan { members: List<Member>, test_name: Text, test: config.Test }

// To use a member is to need it, or to mention its address or its folder.
spec fn test_uses(test: config.Test, name: Text) -> Bool {
  test.needs.any(need => need == name)
    or any each: Template { test.has_template(each) and each.names(name) }
}

spec fn member_uses(definition: Definition, name: Text) -> Bool {
  definition.needs().any(need => need == name)
    or any each: Template { definition.has_template(each) and each.names(name) }
}

// These names include all that the test uses, and all that they use themselves.
spec fn is_enough(definitions: Definitions, test: config.Test, names: Set<Text>) -> Bool {
  (every name: Text {
    if test_uses(test, name) { names.has(name) }
  })
    and every user, definition in definitions {
      every name: Text {
        if names.has(user) and member_uses(definition, name) { names.has(name) }
      }
    }
}

spec fn Plan.has_needs_of(self, member: Member) -> Bool {
  member.needs.size == member.definition.needs().size and every at, need in member.needs {
    need < @members.size and @members[need].name == member.definition.needs()[at]
  }
}

// The whole file is checked, so that a mistake doesn't wait for the one test that meets it.
pub fn for_test(stack: Stack, test_name: Str) -> Plan {
  // The test and the members are the file's, and each need leads to the member of that name.
  claim if succeeds {
    stack.tests.get(test_name) is some(test) and identical(result.test, test)
  }

  claim if succeeds {
    every member in result.members { stack.defines(member.name, member.definition) }
  }

  claim if succeeds {
    every member in result.members { result.has_needs_of(member) }
  }

  // Nothing that the test uses is left out, however indirectly it's used.
  claim if succeeds {
    every name: Text {
      if test_uses(result.test, name)
          or any user in result.members { member_uses(user.definition, name) } {
        any member in result.members { member.name == name }
      }
    }
  }

  // Only what's needed is in the plan: any set of names that's enough has all of these.
  claim if succeeds {
    every names: Set<Text> {
      if is_enough(stack.definitions(), result.test, names) {
        every member in result.members { names.has(member.name) }
      }
    }
  }

  definitions = stack.definitions()
  check_names(definitions, stack.tests)
  order = dependency_order(definitions)
  test = stack.tests.get(test_name) else {
    known = if stack.tests.is_empty() { "none" } else { stack.tests.keys().join(", ") }
    fail Mistake { message: "there's no test named {test_name} (the file has {known})" }
  }

  picked = pick(definitions, test)
  names = order.filter(name => picked.has(name))
  positions = positions_of(names)
  members = names.map(name => {
    definition = definitions[name]
    Member { name, needs: definition.needs().map(need => positions[need]), definition }
  })

  prove every name in names {
    any member in members { member.name == name }
  }

  prove every name: Text {
    if picked.has(name) and definitions.has(name) { names.has(name) }
  }

  Plan { members, test_name, test }
}

// An address or a folder is of no use without its owner, so a mention brings that in too.
fn pick(definitions: Definitions, test: config.Test) -> Set<Text> {
  claim is_enough(definitions, test, result)
  claim every names: Set<Text> {
    if is_enough(definitions, test, names) {
      every name in result { names.has(name) }
    }
  }

  var links = Map<Text, List<Text>>()
  for name, definition in definitions { links[name] = used_by_member(definition) }
  prove every user: Text { links.has(user) == definitions.has(user) }
  prove every user, definition in definitions {
    every name: Text { links[user].has(name) == member_uses(definition, name) }
  }

  reach.follow(used_by_test(test), links)
}

fn used_by_test(test: config.Test) -> List<Text> {
  claim every name: Text { result.has(name) == test_uses(test, name) }

  test.needs + mentioned_members(test.templates())
}

fn used_by_member(definition: Definition) -> List<Text> {
  claim every name: Text { result.has(name) == member_uses(definition, name) }

  definition.needs() + mentioned_members(definition.templates())
}

fn mentioned_members(templates: [Template]) -> List<Text> {
  claim every name: Text {
    result.has(name) == any each in templates { each.names(name) }
  }

  templates.flat_map(each => each.parts.filter_map(part => part.member()))
}

fn mentioned_endpoints(templates: [Template]) -> List<Endpoint> {
  claim every endpoint: Endpoint {
    result.has(endpoint) == any each in templates { each.mentions(endpoint) }
  }

  templates.flat_map(each => each.parts.filter_map(part => part.endpoint()))
}

fn mentioned_folders(templates: [Template]) -> List<Text> {
  claim every owner: Text {
    result.has(owner) == any each in templates { each.gives_folder_of(owner) }
  }

  templates.flat_map(each => each.parts.filter_map(part => part.folder_owner()))
}

spec fn Member.holds_folder_of(self, owner: Text) -> Bool {
  any each: Template {
    @definition.has_template(each) and each.gives_folder_of(owner)
  }
}

spec fn Member.depends_on(self, endpoint: Endpoint) -> Bool {
  (endpoint.service == @name and any port in @definition.ports() { port == endpoint.port })
    or any each: Template { @definition.has_template(each) and each.mentions(endpoint) }
}

pub fn Plan.to_schedule(self, take ports: schedule.Ports) -> Schedule {
  // The schedule is told of every need, and of exactly the ports that each member depends on.
  claim result.members.size == @members.size and every at, member in @members {
    result.members[at].needs == member.needs and every endpoint: Endpoint {
      result.members[at].mentions.has(endpoint) == member.depends_on(endpoint)
    }
  }

  // It's also told of exactly the folders that each member is given.
  claim result.members.size == @members.size and every at, member in @members {
    every place, owner in @members {
      result.members[at].folders.has(place) == member.holds_folder_of(owner.name)
    }
  }

  claim identical(result.ports, ports) and result.retries == @test.retries

  members = @members.map(each => schedule.Member {
    needs: each.needs,
    mentions: each.mentions(),
    folders: @folders_given_to(each),
  })

  Schedule.new(members, ports, @test.retries)
}

// Returns the owners' positions.
fn Plan.folders_given_to(self, member: Member) -> List<Size> {
  claim every at, owner in @members { result.has(at) == member.holds_folder_of(owner.name) }

  owners = mentioned_folders(member.definition.templates())
  var positions = List<Size>()
  for at, other in @members {
    if owners.has(other.name) { positions.push(at) }
  }

  positions
}

// All the ports that the member's settings and checks depend on.
fn Member.mentions(self) -> List<Endpoint> {
  claim every endpoint: Endpoint { result.has(endpoint) == @depends_on(endpoint) }

  @own_endpoints() + mentioned_endpoints(@definition.templates())
}

pub fn Member.is_job(self) -> Bool { @definition is :job(_) }

pub fn Member.service(self) -> read config.Service {
  :service(service) = @definition else panic("only a service is asked for a service's settings")
  service
}

pub fn Member.own_endpoints(self) -> List<Endpoint> {
  @definition.ports().map(port => Endpoint { service: @name, port })
}

fn check_names(definitions: Definitions, tests: Map<config.Name, config.Test>) {
  claim if succeeds {
    every _, definition in definitions {
      every name: Text {
        if member_uses(definition, name) { definitions.has(name) }
      }
    }
  }

  claim if succeeds {
    every _, test in tests {
      every name: Text {
        if test_uses(test, name) { definitions.has(name) }
      }
    }
  }

  for name, definition in definitions {
    owner = if definition is :job(_) { "job {name}" } else { "service {name}" }
    check_references(definitions, owner, definition.needs(), definition.templates())
    if definition is :service(service) { check_ports(name, service) }
  }

  for name, test in tests {
    check_references(definitions, "test {name}", test.needs, test.templates())
  }
}

fn check_ports(name: Str, service: config.Service) {
  if Set.of(service.ports).size < service.ports.size {
    fail Mistake { message: "service {name} has two ports of the same name" }
  }

  for port in service.ready.filter_map(check => check.port()) {
    if not service.ports.has(port) {
      fail Mistake { message: "service {name} probes {port}, which isn't one of its ports" }
    }
  }
}

fn check_references(
  definitions: Definitions,
  owner: Str,
  needs: [config.Name],
  templates: [Template],
) {
  claim if succeeds {
    every name: Text {
      if needs.any(need => need == name) or any each in templates { each.names(name) } {
        definitions.has(name)
      }
    }
  }

  for need in needs {
    if not definitions.has(need) {
      fail Mistake { message: "{owner} needs {need}, which isn't {kinds_in(definitions)}" }
    }
  }

  for name in mentioned_members(templates) {
    if not definitions.has(name) {
      fail Mistake { message: "{owner} mentions {name}, which isn't {kinds_in(definitions)}" }
    }
  }

  for endpoint in mentioned_endpoints(templates) {
    Endpoint { service, port } = endpoint
    if not definitions[service].ports().any(name => name == port) {
      fail Mistake { message: "{owner} mentions {service}.{port}, which isn't a port of {service}" }
    }
  }
}

fn kinds_in(definitions: Definitions) -> Str {
  if definitions.any((_, each) => each is :job(_)) { "a service or a job" } else { "a service" }
}

fn dependency_order(definitions: Definitions) -> List<Text> {
  claim if succeeds {
    every name, _ in definitions { result.has(name) }
  }

  names = definitions.keys()
  positions = positions_of(names)
  needs = graph.Graph.of(names, (edges, name) => {
    for need in definitions[name].needs() { edges.add(positions[need]) }
  })

  order = needs.reverse_toposort() catch cycle {
    circle = (cycle.nodes + [cycle.nodes[0]]).map(at => names[Int(at)])
    has_job = circle.any(name => definitions[name] is :job(_))
    kinds = if has_job { "services and jobs" } else { "services" }
    fail Mistake { message: "{kinds} can't wait for each other: {circle.join(" needs ")}" }
  }

  order.map(at => names[Int(at)])
}

fn positions_of(names: [Text]) -> Map<Text, Size> {
  claim every name, at in result { at < names.size and names[at] == name }

  var positions = Map<Text, Size>()
  for at, name in names { positions[name] = at }
  positions
}

// Returns the positions of the services that a job needs, directly or through other jobs.
pub fn Plan.services_needed_by(self, job: Size) -> List<Size> {
  found =
    graph.reachable<Size>([job], at => if @members[at].is_job() { @members[at].needs } else { [] })
  found.keys().filter(at => not @members[at].is_job())
}

// Returns this member's name, and those of all that it needs or mentions, however indirectly.
pub fn Plan.names_used_by(self, at: Size) -> Set<Text> {
  links = Map.of(@members, member => (member.name, used_by_member(member.definition)))
  reach.follow([@members[at].name], links)
}

// One line for each member, and then one for the test.
pub fn Plan.describe(self) -> Text {
  var text = ""
  for member in @members {
    needs = member.definition.needs()
    after = if needs.is_empty() { "" } else { " after {needs.join(", ")}" }
    action = if member.is_job() { "run the job" } else { "start" }
    text.add("{action} {member.name}{after}\n")
  }

  times = if @test.retries == 0 { "" } else { ", up to {1 + @test.retries} times" }
  text + "run the test {@test_name}{times}\n"
}
