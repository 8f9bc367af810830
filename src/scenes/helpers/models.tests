// Slow models of the rules, to hold the run of a drawn stack to. They share no code with the
// program.
import server/scenarios { CommandResult }
import ./drawn { Member, Node, node_named }
import ./reports { Event, timeline }

pub fn leads_to(members: [Member], wanted: [Node]) -> Set<Node> {
  var found = Set.of(wanted)
  for _ in members {
    for node in found.keys() {
      found.extend(members[node].needs + members[node].mentions + members[node].folders)
    }
  }

  found
}

// Holds a run's timeline to the rules in NOTES.md, and returns whether the test began.
pub fn expect_rules_kept(result: CommandResult, members: [Member], needed: Set<Node>) -> Bool {
  var up = List<Node>(), ready = Set<Node>(), has_begun = false, is_testing = false
  for event in timeline(result.stdout) {
    if event.subject == "(test)" {
      is_testing = event.kind == "started"
      if is_testing { expect ready == needed }
      has_begun = true
      continue
    }

    node = node_named(event.subject)
    match event.kind {
      "started" => {
        expect needed.has(node) and not up.has(node) and not has_begun
        expect members[node].needs.all(need => ready.has(need))
        up.push(node)
      }
      "ready" => { _ = ready.add(node) }
      "done" => {
        expect up.has(node) and ready.add(node)
        up.retain(other => other != node)
      }
      "will" => { _ = ready.swap_remove(node) }
      "stopped" | "had" => {
        expect not is_testing and up.all(other => not members[other].needs.has(node))
        if has_begun { expect up.last() == node }
      }
      "exited" => if is_testing { expect result.exit_code == 3 }
      else => {}
    }

    if event.kind is "stopped" | "had" | "exited" {
      up.retain(other => other != node)
      _ = ready.swap_remove(node)
    }
  }

  expect up.is_empty() and not is_testing
  has_begun
}

// The slow model of a clash: the service, and those of the members in use that restart with it.
fn restarted_with(clashed: Node, running: Set<Node>, members: [Member]) -> Set<Node> {
  var found = Set.of([clashed])
  for _ in members {
    for node in running {
      Member { needs, mentions, folders, .. } = members[node]
      if mentions.has(clashed) or (needs + folders).any(other => found.has(other)) {
        _ = found.add(node)
      }
    }
  }

  found
}

// Each reason that the timeline may give for this member's restart.
fn fair_reasons(node: Node, clashed: Node, restarted: Set<Node>, members: [Member]) -> List<Text> {
  Member { needs, mentions, folders, .. } = members[node]
  if mentions.has(clashed) { return ["it was given the old address of s{clashed}.p"] }
  lost = needs.filter(need => restarted.has(need))
  if not lost.is_empty() { return lost.map(need => "it needs s{need}") }
  owners = folders.filter(owner => owner != node and restarted.has(owner))
  owners.map(owner => "it was given the folder of s{owner}")
}

// The slow model of a setup, which follows the timeline. `in_use` has the services that
// are running and the jobs that are running or done, unless a clash has reached them since. A start
// is counted in lines of the timeline, and an emptying in seconds.
pub data SetupModel {
  members: List<Member>,
  in_use: Set<Node> = Set(),
  ready: Set<Node> = Set(),
  launches: [Int; 4] = [1; 4],
  starts: [Int; 4] = [0; 4],
  emptyings: [Int; 4] = [0; 4],
  announcements: Map<Node, List<Text>> = Map(),
}

pub fn SetupModel.follow(edit self, setup: [Event]) {
  for place, event in setup {
    node = node_named(event.subject)
    match event.kind {
      "started" => {
        expect @in_use.add(node) and @members[node].needs.all(need => @ready.has(need))
        @starts[node] = place
      }
      "ready" | "done" => {
        expect @in_use.has(node)
          and @ready.add(node)
          and (event.kind == "done") == @members[node].is_job
      }
      "port" => @clash(node, event.time.seconds())
      "will" => expect (@announcements.swap_remove(node) else []).has(event.text)
      else => {}
    }
  }
}

fn SetupModel.clash(edit self, clashed: Node, second: Int) {
  reached = restarted_with(clashed, @in_use, @members)
  @in_use = @in_use.difference(reached)
  @ready = @ready.difference(reached)
  for node in reached {
    @launches[node] += 1
    @emptyings[node] = second
    if node == clashed { continue }
    fate = if @members[node].is_job { "will run again" } else { "will restart" }
    reasons = fair_reasons(node, clashed, reached, @members)
    @announcements[node] = reasons.map(reason => "{fate}, since {reason}")
  }
}
