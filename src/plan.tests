fn planned(source: Str, test_name: Str = "t") -> Text {
  for_test(config.parse(source), test_name).describe() catch e { e.message }
}

// Makes a stack file from each service's needs, and the needs of its one test.
fn stack_file(services: [(Str, Str)], test_needs: Str) -> Text {
  entries =
    services.map(((name, needs)) => "\"{name}\": {entry(needs, `"ready": [{"log": "up"}], `)}")
  `{"services": {` + entries.join(", ") + `}, "tests": {"t": ` + entry(test_needs) + "}}"
}

fn entry(needs: Str, more: Str = "") -> Text {
  `{`
    + more
    + `"run": ["x"], "needs": [`
    + needs.words().map(need => "\"{need}\"").join(", ")
    + "]}"
}

test "a service comes after what it needs, and one that isn't needed is left out" {
  source = stack_file([("api", "db queue"), ("mail", "db"), ("queue", "db"), ("db", "")], "api")
  expect planned(source)
    == "start db\nstart queue after db\nstart api after db, queue\nrun the test t\n"
}

test "a test may need nothing" {
  expect planned(stack_file([("db", "")], "")) == "run the test t\n"
}

test "a mistake is reported even in a service that the test doesn't need" {
  expect planned(stack_file([("a", "b")], "")) == "service a needs b, which isn't a service"
  expect planned(stack_file([], "db")) == "test t needs db, which isn't a service"
  expect planned(stack_file([("a", "a")], "")) == "services can't wait for each other: a needs a"
  expect planned(stack_file([("a", "b"), ("b", "a")], ""))
    == "services can't wait for each other: a needs b needs a"
}

fn with_argument(argument: Str) -> Text {
  `
    {"services": {
      "a": {"run": ["a", "ARGUMENT"], "ports": ["web"], "ready": [{"log": "up"}]},
      "b": {"run": ["b", "{{a.web}}"], "ports": ["web"], "ready": [{"log": "up"}]}
    }, "tests": {"t": {"run": ["t"], "env": {"A": "{{a.web}}"}}}}
    `.replace("ARGUMENT", argument)
}

test "a mention brings a service in, but nothing waits for it" {
  expect planned(with_argument("")) == "start a\nrun the test t\n"
  expect planned(with_argument(each(`{{b.web}}`, `{{b.web.port}}`, `{{b.dir}}`)))
    == "start a\nstart b\nrun the test t\n"
}

test "a mention has to name something that exists" {
  expect planned(with_argument(`{{c.dir}}`)) == "service a mentions c, which isn't a service"
  expect planned(with_argument(`{{b.sql}}`)) == "service a mentions b.sql, which isn't a port of b"
  expect planned(with_argument("").replace(`["web"]`, `["web", "web"]`))
    == "service a has two ports of the same name"
  expect planned(with_argument("").replace(`{"log": "up"}`, `{"tcp": {"port": "sql"}}`))
    == "service a probes sql, which isn't one of its ports"
}

test "a misspelled setting is refused, with its place" {
  expect planned(with_argument("").replace(`"env"`, `"envs"`))
    == "line 4: tests.t.envs: envs isn't allowed here. Did you mean env?"
}

test "an unknown test is reported with the known ones" {
  expect planned(stack_file([], ""), "u") == "there's no test named u (the file has t)"
}

type Node = Int where 0 <= it < 6

test "the plan has just what the test leads to" (links: List<(Node, Node)>, wanted: List<Node>) {
  // A link only leads to a higher number, so there's no cycle.
  edges = links.filter(((from, to)) => from < to)
  needs = List.filled_by(6, n => edges.filter(e => e.0 == n).map(e => "s{e.1}").join(" "))
  names = List.filled_by(6, n => "s{n}")
  services = List.filled_by(6, n => (names[n][..], needs[n][..]))
  plan = for_test(config.parse(stack_file(services, wanted.map(n => "s{n}").join(" "))), "t")

  var is_needed = List.filled_by(6, n => wanted.any(w => w == n))
  for n in 0..6 {
    if edges.any(((from, to)) => to == n and is_needed[from]) { is_needed[n] = true }
    expect plan.members.count(member => member.name == names[n]) == Int(is_needed[n])
  }

  for position, member in plan.members {
    expect member.needs.all(need => need < position)
    expect member.needs.map(need => plan.members[need].name) == member.definition.needs()
  }
}

// Each way to mention the service OTHER, as a service's settings.
table Mention | settings: Str {
  argument    | `"run": ["x", "{{OTHER.p}}"], "ready": [{"log": "up"}]`
  variable    | `"run": ["x"], "env": {"A": "{{OTHER.p.port}}"}, "ready": [{"log": "up"}]`
  file        | `"run": ["x"], "files": {"a": "{{OTHER.dir}}"}, "ready": [{"log": "up"}]`
  file_check  | `"run": ["x"], "ready": [{"log": "up"}, {"file": "{{OTHER.dir}}/pid"}]`
  command     | `"run": ["x"], "ready": [{"command": {"run": ["x", "{{OTHER.p}}"]}}]`
  escaped     | `"run": ["x", "{{{{OTHER.p}}"], "ready": [{"log": "up"}]`
  log_text    | `"run": ["x"], "ready": [{"log": "{{OTHER.p}}"}]`
}

test "mentions are followed from any setting, round any circle, but not from literal text" {
  mention = each(Mention.all)
  entries = [("a", "b"), ("b", "c"), ("c", "b"), ("d", "a")].map(((name, other)) => {
    "\"{name}\": " + `{"ports": ["p"], ` + mention.settings.replace("OTHER", other) + "}"
  })

  source = `{"services": {` + entries.join(", ") + `}, "tests": {"t": ` + entry("a") + "}}"
  others = if mention is :escaped | :log_text { "" } else { "start b\nstart c\n" }
  expect planned(source) == "start a\n{others}run the test t\n"
}

// create fills db's folder, and migrate is given certs's.
const with_jobs = `
  {
    "jobs": {
      "migrate": {"run": ["x", "{{certs.dir}}"], "needs": ["db"]},
      "create": {"run": ["x", "{{db.dir}}"]},
      "certs": {"run": ["x"]},
      "unused": {"run": ["x"]}
    },
    "services": {
      "api": {"run": ["x"], "needs": ["migrate"], "ready": [{"log": "up"}]},
      "db": {"run": ["x"], "needs": ["create"], "ports": ["sql"], "ready": [{"log": "up"}]}
    },
    "tests": {"t": {"run": ["x"], "needs": ["api"]}}
  }
  `

test "a job comes after what it needs, and is only picked by a need or a mention" {
  expect planned(with_jobs) == """
    run the job create
    start db after create
    run the job migrate after db
    start api after migrate
    run the job certs
    run the test t

    """
}

test "a mention in any of a job's settings brings a service in, but the job doesn't wait for it" {
  settings = each(
    `"run": ["x", "{{db.dir}}"]`,
    `"run": ["x"], "env": {"A": "{{db.sql}}"}`,
    `"run": ["x"], "files": {"a": "{{db.sql.port}}"}`,
  )
  source =
    with_jobs.replace(`"run": ["x", "{{db.dir}}"]`, settings).replace(`["api"]`, `["create"]`)
  expect planned(source) == "run the job create\nstart db after create\nrun the test t\n"
}

test "a mistake is reported even in a job that the test doesn't need" {
  (job, message) = each(
    (`"db": {"run": ["x"]}`, "db is both a service and a job"),
    (`"a": {"run": ["x"], "needs": ["b"]}`, "job a needs b, which isn't a service or a job"),
    (`"a": {"run": ["{{b.dir}}"]}`, "job a mentions b, which isn't a service or a job"),
    (`"a": {"run": ["{{certs.p}}"]}`, "job a mentions certs.p, which isn't a port of certs"),
    (
      `"a": {"run": ["x"], "needs": ["a"]}`,
      "services and jobs can't wait for each other: a needs a",
    ),
    (`"a": {"run": []}`, "line 6: jobs.a.run: must name a program"),
  )
  expect planned(with_jobs.replace(`"unused": {"run": ["x"]}`, job)) == message
}

test "a circle through jobs is reported with its names" {
  expect planned(with_jobs.replace(`"create": {`, `"create": {"needs": ["migrate"], `))
    == "services and jobs can't wait for each other: migrate needs db needs create needs migrate"
}

test "a job has no ports or checks" {
  (name, value) = each(
    ("ports", `["p"]`),
    ("port_retries", "1"),
    ("ready", `[{"log": "up"}]`),
    ("start_timeout", `"1s"`),
  )
  source = with_jobs.replace(`"certs": {`, `"certs": {` + "\"{name}\": {value}, ")
  refusal = "line 5: jobs.certs.{name}: the name at column 15 isn't allowed here"
  expect planned(source).starts_with(refusal)
}

fn with_retries(value: Str) -> Text {
  `{"services": {}, "tests": {"t": {"run": ["x"]}, "u": {"run": ["x"], "retries": VALUE}}}`.replace(
    "VALUE",
    value,
  )
}

test "the plan says how often a test with retries may run" {
  (retries, times) = each(("0", ""), ("1", ", up to 2 times"), ("100", ", up to 101 times"))
  expect planned(with_retries(retries), "u") == "run the test u{times}\n"
  expect planned(with_retries(retries), "t") == "run the test t\n"
}

test "retries has to be a whole number from 0 to 100, even in another test" {
  value = each("-1", "101", "99999999999999999999", "1.5", `"2"`, "true", "null", "[1]")
  expect planned(with_retries(value)).starts_with("line 1: tests.u.retries: ")
}

// Each place for a text that's filled in. Only a file's contents never reach the system as a word.
table Place        | path: Str                            | is_program: Bool {
  service_program  | "services.s.run"                     | true
  service_argument | "services.s.run[1]"                  | false
  service_variable | "services.s.env.A"                   | false
  service_file     | ""                                   | false
  file_check       | "services.s.ready[0].file"           | false
  check_program    | "services.s.ready[1].command.run"    | true
  check_argument   | "services.s.ready[1].command.run[1]" | false
  job_program      | "jobs.j.run"                         | true
  job_argument     | "jobs.j.run[1]"                      | false
  job_variable     | "jobs.j.env.A"                       | false
  job_file         | ""                                   | false
  test_program     | "tests.u.run"                        | true
  test_argument    | "tests.u.run[1]"                     | false
  test_variable    | "tests.u.env.A"                      | false
}

const with_every_place = `
  {
    "services": {"s": {
      "run": ["service_program", "service_argument"],
      "env": {"A": "service_variable"},
      "files": {"a": "service_file"},
      "ready": [{"file": "file_check"}, {"command": {"run": ["check_program", "check_argument"]}}]
    }},
    "jobs": {"j": {
      "run": ["job_program", "job_argument"], "env": {"A": "job_variable"}, "files": {"a": "job_file"}
    }},
    "tests": {
      "t": {"run": ["x"]},
      "u": {"run": ["test_program", "test_argument"], "env": {"A": "test_variable"}}
    }
  }
  `

table Piece | json: Str {
  letter    | "a"
  space     | " "
  control   | `\u0001`
  folder    | `{{s.dir}}`
  nul       | `\u0000`
}

test "a text is refused, with its place, exactly if the system can't be given it" (
  pieces: List<Piece>,
) {
  for place in Place.all {
    answer = planned(with_every_place.replace(place.name, pieces.map(piece => piece.json).join("")))
    if pieces.has(:nul) and place.path != "" {
      item = if place.is_program { "[0]" } else { "" }
      expect answer.ends_with(": {place.path}{item}: can't have a NUL")
    } else if pieces.is_empty() and place.is_program {
      expect answer.ends_with(": {place.path}: must name a program")
    } else {
      expect answer == "run the test t\n"
    }
  }
}
