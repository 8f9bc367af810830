// Text with placeholders, which is how a stack file wires members together:
//
//   {{db.sql}}       the address of db's port named sql, such as 127.0.0.1:41234
//   {{db.sql.port}}  just that port's number
//   {{db.dir}}       db's scratch folder
//   {{{{             a literal {{

// One of a service's named ports.
pub data Endpoint { service: Text, port: Text }

pub type Part = literal(Text) | address(Endpoint) | port(Endpoint) | folder(member: Text)

pub type Template { pub readonly source: Text, pub readonly parts: List<Part> }

// What placeholders stand for. Each member has a folder of its own name in `scratch`.
pub data Values { ports: Map<Endpoint, Int>, scratch: Text }

pub Template is Shown {
  fn text(self) -> Text { @source }
}

pub Template is FromText {
  misfit = `has a {{ that doesn't begin {{SERVICE.PORT}}, {{SERVICE.PORT.port}} or {{SERVICE.dir}} (write {{{{ for a literal one)`

  fn read(text: Str) -> Template? { parse(text) }
}

pub fn parse(source: Str) -> Template? {
  var parts = List<Part>(), rest = source
  while rest.cut_text(`{{`) is (before, some(after)) {
    parts.push(:literal(before))
    if after.strip_prefix(`{{`) is some(following) {
      parts.push(:literal(`{{`))
      rest = following
    } else {
      (inside, following) = after.cut_text(`}}`)
      rest = try following
      parts.push(try parse_placeholder(inside))
    }
  }

  parts.push(:literal(rest))
  Template { source, parts }
}

fn parse_placeholder(inside: Str) -> Part? {
  match inside.trim().split('.').list() {
    [member, "dir"] => :folder(member)
    [service, port] => :address(Endpoint { service, port })
    [service, port, "port"] => :port(Endpoint { service, port })
    else => none
  }
}

pub fn Part.endpoint(self) -> Endpoint? {
  match self {
    :address(endpoint) | :port(endpoint) => endpoint
    :literal(_) | :folder(_) => none
  }
}

pub fn Part.folder_owner(self) -> Text? {
  if self is :folder(owner) { owner } else { none }
}

pub fn Part.member(self) -> Text? {
  match self {
    :address(endpoint) | :port(endpoint) => endpoint.service
    :folder(member) => member
    :literal(_) => none
  }
}

pub spec fn Template.mentions(self, endpoint: Endpoint) -> Bool {
  any part in @parts { part is :address(named) | :port(named) and named == endpoint }
}

pub spec fn Template.gives_folder_of(self, member: Text) -> Bool {
  any part in @parts { part is :folder(owner) and owner == member }
}

pub spec fn Template.names(self, member: Text) -> Bool {
  any part in @parts {
    (part is :address(endpoint) | :port(endpoint) and endpoint.service == member)
      or (part is :folder(owner) and owner == member)
  }
}

// A port that a template doesn't mention can move without changing what it's filled in as.
pub proof fn only_mentions_matter(template: Template, before: Values, after: Values) {
  require before.scratch == after.scratch
  require every endpoint: Endpoint {
    if template.mentions(endpoint) { before.ports.get(endpoint) == after.ports.get(endpoint) }
  }

  claim template.fill(before) == template.fill(after)
}

// `values` has to have every port that the template mentions.
pub fn Template.fill(self, values: Values) -> Text {
  var text = ""
  for part in @parts {
    match part {
      :literal(literal) => text.add(literal)
      :address(endpoint) => text.add("127.0.0.1:{values.ports[endpoint]}")
      :port(endpoint) => text.add_int(values.ports[endpoint])
      :folder(member) => text.add("{values.scratch}/{member}")
    }
  }

  text
}
