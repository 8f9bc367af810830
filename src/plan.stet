// Checks that a stack file's parts fit together, and picks the services that one test needs.
import graph
import ./config { Mistake, Stack }
import ./schedule { Schedule }
import ./template { Endpoint, Template }

// `needs` has positions in the plan's list of services.
pub data Service { name: Text, needs: List<Size>, definition: config.Service }

// Each service comes after all those that it needs.
pub data Plan { services: List<Service>, test_name: Text, test: config.Test }

// The whole file is checked, so that a mistake doesn't wait for the one test that meets it.
pub fn for_test(stack: Stack, test_name: Str) -> Plan {
  check_names(stack)
  order = dependency_order(stack)
  test = stack.tests.get(test_name) else {
    known = if stack.tests.is_empty() { "none" } else { stack.tests.keys().join(", ") }
    fail Mistake { message: "there's no test named {test_name} (the file has {known})" }
  }

  picked = pick(stack, test)
  names = order.filter(name => picked.has(name))
  var positions = Map<Text, Size>()
  for position, name in names { positions[name] = position }

  services = names.map(name => {
    definition = stack.services[name]
    Service { name, needs: definition.needs.map(need => positions[need]), definition }
  })

  Plan { services, test_name, test }
}

// An address or a folder is of no use without its service, so a mention brings that in too.
fn pick(stack: Stack, test: config.Test) -> Set<Text> {
  graph.reachable<Text>(test.needs + mentioned_services(test.templates()), name => {
    service = stack.services[name]
    service.needs + mentioned_services(service.templates())
  })
}

fn mentioned_services(templates: [Template]) -> List<Text> {
  templates.flat_map(each => each.parts.filter_map(part => part.service()))
}

fn mentioned_endpoints(templates: [Template]) -> List<Endpoint> {
  claim every endpoint: Endpoint {
    result.has(endpoint) == any each in templates { each.mentions(endpoint) }
  }

  templates.flat_map(each => each.parts.filter_map(part => part.endpoint()))
}

spec fn Service.depends_on(self, endpoint: Endpoint) -> Bool {
  (endpoint.service == @name and any port in @definition.ports { port == endpoint.port })
    or any each: Template { @definition.has_template(each) and each.mentions(endpoint) }
}

pub fn Plan.to_schedule(self, take ports: schedule.Ports) -> Schedule {
  // The schedule is told of every need, and of exactly the ports that each service depends on.
  claim result.services.size == @services.size and every at, service in @services {
    result.services[at].needs == service.needs and every endpoint: Endpoint {
      result.services[at].mentions.has(endpoint) == service.depends_on(endpoint)
    }
  }

  claim identical(result.ports, ports)

  services =
    @services.map(each => schedule.Service { needs: each.needs, mentions: each.mentions() })
  Schedule.new(services, ports)
}

// All the ports that the service's settings and checks depend on.
fn Service.mentions(self) -> List<Endpoint> {
  claim every endpoint: Endpoint { result.has(endpoint) == @depends_on(endpoint) }

  @own_endpoints() + mentioned_endpoints(@definition.templates())
}

pub fn Service.own_endpoints(self) -> List<Endpoint> {
  @definition.ports.map(port => Endpoint { service: @name, port })
}

fn check_names(stack: Stack) {
  for name, service in stack.services {
    check_references(stack, "service {name}", service.needs, service.templates())
    check_ports(name, service)
  }

  for name, test in stack.tests {
    check_references(stack, "test {name}", test.needs, test.templates())
  }
}

fn check_ports(name: Str, service: config.Service) {
  if Set.of(service.ports).size < service.ports.size {
    fail Mistake { message: "service {name} has two ports of the same name" }
  }

  for port in service.ready.filter_map(check => check.port()) {
    if not service.ports.has(port) {
      fail Mistake { message: "service {name} probes {port}, which isn't one of its ports" }
    }
  }
}

fn check_references(stack: Stack, owner: Str, needs: [config.Name], templates: [Template]) {
  for need in needs {
    if not stack.services.has(need) {
      fail Mistake { message: "{owner} needs {need}, which isn't a service" }
    }
  }

  for name in mentioned_services(templates) {
    if not stack.services.has(name) {
      fail Mistake { message: "{owner} mentions {name}, which isn't a service" }
    }
  }

  for endpoint in mentioned_endpoints(templates) {
    Endpoint { service, port } = endpoint
    if not stack.services[service].ports.any(name => name == port) {
      fail Mistake { message: "{owner} mentions {service}.{port}, which isn't a port of {service}" }
    }
  }
}

fn dependency_order(stack: Stack) -> List<Text> {
  var edges = List<(Text, Text)>()
  for name, service in stack.services {
    for need in service.needs { edges.push((name, need)) }
  }

  match graph.dependency_order<Text>(stack.services.keys(), edges) {
    :sorted(names) => names
    :cycle(names) => {
      circle = (names + [names[0]]).join(" needs ")
      fail Mistake { message: "services can't wait for each other: {circle}" }
    }
  }
}

// One line for each service, and then one for the test.
pub fn Plan.describe(self) -> Text {
  var text = ""
  for service in @services {
    needs = service.definition.needs
    after = if needs.is_empty() { "" } else { " after {needs.join(", ")}" }
    text.add("start {service.name}{after}\n")
  }

  text + "run the test {@test_name}\n"
}
