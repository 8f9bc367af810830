// Stacks of four members that are drawn at random.
import exec { Script }
import server/scenarios
import ./programs { complaining, ready_after }

with scenarios

pub type Node = Size where it < 4

pub type Seconds = Int where 0 <= it <= 4

// What a service's first launch does, some seconds after it's ready or instead of getting ready.
// Any later launch lives.
pub type Fate = lives | clashes | clashes_when_ready | dies | dies_when_ready

// It's given the address of each service in `mentions`, and the folder of each in `folders`.
pub data Member {
  needs: List<Node>,
  mentions: List<Node>,
  folders: List<Node>,
  fate: Fate,
  pause: Seconds,
}

// Member n is named sn. A service's first argument is its own port. The rest, and all of a job's,
// are those that it mentions.
pub fn drawn_stack(members: [Member], wanted: [Node], jobs: [Node] = []) -> Text {
  var service_entries = List<Text>(), job_entries = List<Text>()
  for at, member in members {
    is_job = jobs.has(at)
    given: List<Node> = if is_job { member.mentions } else { [at] + member.mentions }
    ports = given.map(n => `, "{{sN.p.port}}"`.replace("N", "{n}"))
    folders = member.folders.map(n => `{{sN.dir}}`.replace("N", "{n}"))
    more = if is_job {
      ""
    } else {
      `, "ports": ["p"], "port_retries": 1, "ready": [{"log": "up"}]`
    }

    entry = `"NAME": {"run": ["NAME"PORTS], "env": {"DATA": "FOLDERS"}, "needs": [NEEDS]MORE}`
      .replace("FOLDERS", folders.join(":"))
      .replace("NAME", "s{at}")
      .replace("PORTS", ports.join(""))
      .replace("NEEDS", quoted_names(member.needs))
      .replace("MORE", more)
    if is_job { job_entries.push(entry) } else { service_entries.push(entry) }
  }

  `{"services": {SERVICES}, "jobs": {JOBS}, "tests": {"t": {"run": ["check"], "needs": [NEEDS]}}}`
    .replace("NEEDS", quoted_names(wanted))
    .replace("SERVICES", service_entries.join(", "))
    .replace("JOBS", job_entries.join(", "))
}

fn quoted_names(nodes: [Node]) -> Text { nodes.map(n => "\"s{n}\"").join(", ") }

pub fn Member.first_launch(self) -> Script {
  pause = Duration.from_seconds(@pause)
  match @fate {
    :lives => ready_after(pause)
    :clashes => Script { ..complaining, steps: [:sleep(pause)] + complaining.steps }
    :clashes_when_ready => {
      Script { ..complaining, steps: [:stdout("up\n"), :sleep(pause)] + complaining.steps }
    }
    :dies => Script { steps: [:sleep(pause)], code: 1 }
    :dies_when_ready => Script { steps: [:stdout("up\n"), :sleep(pause)], code: 1 }
  }
}

pub fn node_named(name: Str) -> Node {
  Node.of(name[1..].to_int() else panic("it's a number")) else panic("it's a service")
}

// A service only needs earlier ones, so there's no circle of needs.
pub fn without_circles(drawn: [Member; 4]) -> List<Member> {
  List.filled_by(4, at => Member { ..drawn[at], needs: drawn[at].needs.filter(need => need < at) })
}

// None dies but of a clash. Few are linked, or a clash would nearly always restart them all.
pub fn clashing_members(drawn: [Member; 4]) -> List<Member> {
  without_circles(drawn).map(member => Member {
    ..member,
    mentions: member.mentions.first_items(member.mentions.size % 2),
    folders: member.folders.first_items(member.folders.size % 4),
    fate: if member.fate is :lives | :dies { :lives } else { :clashes },
  })
}

// A job has no address to mention.
pub fn without_addresses_of(jobs: [Node], members: [Member]) -> List<Member> {
  members.map(member => Member { ..member, mentions: member.mentions.filter(n => not jobs.has(n)) })
}

pub fn nodes_marked(marks: [Bool; 4]) -> List<Node> {
  all: List<Node> = [0, 1, 2, 3]
  all.filter(node => marks[node])
}

pub fn register_members(members: [Member]) {
  for at, member in members {
    Exec.register_once("s{at}", member.first_launch())
    Exec.register("s{at}", ready_after(1s))
  }
}
