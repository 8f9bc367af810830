// Stacks of four members that are drawn at random. Member n is named sn.
import exec { Script }
import server/scenarios
import ./programs { calls_of, complaining, ready_after, working_for }

with scenarios

pub type Node = Size where it < 4
type Seconds = Int where 0 <= it <= 4

pub const all_nodes: List<Node> = [0, 1, 2, 3]

// What a service's first launch does, some seconds after it's ready or instead of getting ready.
// Any later launch lives. A job fails every time if it `dies`, and otherwise succeeds.
pub type Fate = lives | clashes | clashes_when_ready | dies | dies_when_ready

// It's given the address of each service in `mentions`, and the folder of each member in `folders`.
pub data Member {
  is_job: Bool,
  needs: List<Node>,
  mentions: List<Node>,
  folders: List<Node>,
  fate: Fate,
  pause: Seconds,
}

pub fn node_named(name: Str) -> Node {
  Node.of(name[1..].to_int() else panic("it's a number")) else panic("it's a member")
}

// These members are services, whatever was drawn.
pub fn as_services(drawn: [Member], services: [Node] = all_nodes) -> List<Member> {
  all_nodes.map(at => Member { ..drawn[at], is_job: drawn[at].is_job and not services.has(at) })
}

// A member only needs earlier ones, so there's no circle of needs. A job has no address to mention.
pub fn valid_members(drawn: [Member]) -> List<Member> {
  all_nodes.map(at => Member {
    ..drawn[at],
    needs: drawn[at].needs.filter(need => need < at),
    mentions: drawn[at].mentions.filter(other => not drawn[other].is_job),
  })
}

// None fails but by a clash.
pub fn only_clashing(drawn: [Member]) -> List<Member> {
  drawn.map(each => Member {
    ..each,
    fate: if each.fate is :lives | :dies { :lives } else { :clashes },
  })
}

// None fails but by a clash, and few are linked, or a clash would nearly always restart them all.
pub fn clashing_members(drawn: [Member]) -> List<Member> {
  thinned = only_clashing(drawn).map(member => Member {
    ..member,
    mentions: member.mentions.first_items(member.mentions.size % 2),
    folders: member.folders.first_items(member.folders.size % 4),
  })

  valid_members(thinned)
}

// Each setting's value is JSON.
pub type Settings = Map<Text, Text>

// A stack file whose one test is t. A scene may change its settings before it takes the text.
pub data StackFile { services: Map<Text, Settings>, jobs: Map<Text, Settings>, test: Settings }

// A service's first argument is its own port. The rest, and all of a job's, are those that it
// mentions.
pub fn drawn_stack(members: [Member], wanted: [Node] = all_nodes) -> StackFile {
  test: Settings = Map.of_pairs([("run", `["check"]`), ("needs", json_names(wanted))])
  var file = StackFile { services: Map(), jobs: Map(), test }
  for at, member in members {
    given: List<Node> = if member.is_job { member.mentions } else { [at] + member.mentions }
    folders = member.folders.map(owner => placeholder("s{owner}.dir")).join(":")
    var settings = Settings()
    settings["run"] = json_list(["s{at}"] + given.map(other => placeholder("s{other}.p.port")))
    settings["env"] = `{"DATA": "` + folders + `"}`
    settings["needs"] = json_names(member.needs)
    if member.is_job {
      file.jobs["s{at}"] = settings
    } else {
      settings["ports"] = `["p"]`
      settings["port_retries"] = "1"
      settings["ready"] = `[{"log": "up"}]`
      file.services["s{at}"] = settings
    }
  }

  file
}

pub fn StackFile.source(self) -> Text {
  var parts = Settings()
  parts["services"] = json_entries(@services)
  parts["jobs"] = json_entries(@jobs)
  parts["tests"] = `{"t": ` + json_object(@test) + `}`
  json_object(parts)
}

fn placeholder(inside: Str) -> Text { `{{` + inside + `}}` }

fn json_list(texts: [Text]) -> Text { "[{texts.map(text => "\"{text}\"").join(", ")}]" }

fn json_names(nodes: [Node]) -> Text { json_list(nodes.map(node => "s{node}")) }

fn json_object(settings: Settings) -> Text {
  `{` + settings.map((name, value) => "\"{name}\": {value}").join(", ") + `}`
}

fn json_entries(entries: Map<Text, Settings>) -> Text {
  json_object(Map.of_pairs(entries.map((name, settings) => (name, json_object(settings)))))
}

// Each service clashes at most once, so no member is launched more often than this.
const most_launches = 5

// `script` is given a member's node, and the number of its launch, counted from 1.
pub fn register_launches(script: fn(Node, Int) -> Script) {
  for node in all_nodes {
    for launch in 1..most_launches { Exec.register_once("s{node}", script(node, launch)) }
    Exec.register("s{node}", script(node, most_launches))
  }
}

// What its fate has it do.
pub fn Member.script(self, launch: Int) -> Script {
  pause = Duration.from_seconds(@pause)
  if @is_job { return working_for(pause, code: Int(@fate is :dies)) }
  if launch > 1 { return ready_after(1s) }
  match @fate {
    :lives => ready_after(pause)
    :clashes => Script { ..complaining, steps: [:sleep(pause)] + complaining.steps }
    :clashes_when_ready => {
      Script { ..complaining, steps: [:stdout("up\n"), :sleep(pause)] + complaining.steps }
    }
    :dies => Script { steps: [:sleep(pause)], code: 1 }
    :dies_when_ready => Script { steps: [:stdout("up\n"), :sleep(pause)], code: 1 }
  }
}

// Its latest launch was given the ports that those it mentions had in their own latest launches.
pub fn Member.expect_current_ports(self, node: Node) {
  ports = @mentions.map(other => calls_of("s{other}").last()?.get(1))
  first = if @is_job { 1 } else { 2 }
  expect calls_of("s{node}").last() is some(words)
    and words[first..].map(word => some(word)) == ports
}
