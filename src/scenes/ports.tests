// Ports that runs keep from each other, and ports that a launch leaves unusable.
import exec { Script }
import net
import sockets
import server/scenarios { CommandResult, start_command }
import /src/main { with_stack }
import ./helpers/drawn {
  Member, all_nodes, as_services, clashing_members, drawn_stack, node_named, register_launches,
}
import ./helpers/models { expect_rules_kept }
import ./helpers/programs { calls_of, complaining, ready_after, working_for }
import ./helpers/reports { timeline }
import ./helpers/stacks { change_stack, wired }

with scenarios

type FewPorts = Int where 5000 <= it < 5004

// A run is offered these ports first, and may have a clash. Or the oldest run is ended.
type Happening = run(offers: List<FewPorts>, clashes: Bool) | sigterm | sigkill

// Has the system offer these ports until one isn't held, and then `spare`. Returns that one.
fn offer_ports(offers: [FewPorts], held: [Int], spare: Int) -> Int {
  for number in offers {
    net.LocalPort.of_conn.answer_next(number)
    if not held.has(number) { return number }
  }

  net.LocalPort.of_conn.answer_next(spare)
  spare
}

test "a port goes to another run exactly once its own has ended, and no run waits for that" (
  happenings: [Happening; 6],
) {
  with_stack(wired, () => {
    change_stack(`"{{api.web}}"]`, `"{{db.sql}}"]`)
    Exec.register("db", ready_after(0s))
    Exec.register("check", Script { steps: [:sleep(1h)] })
    var runs = List<(scenarios.HostProcess, List<Int>)>()
    for at, happening in happenings {
      if happening is :run(offers, clashes) {
        if clashes { Exec.register_once("db", complaining) }
        var given = List<Int>()
        for launch in 0..=Int(clashes) {
          held = given + runs.flat_map(run => run.1)
          given.push(offer_ports(offers, held, spare: 6000 + 2 * at + launch))
        }

        earlier = Exec.calls.size
        runs.push((start_command("t"), given))
        scenarios.wait(1s)
        expect Exec.calls[earlier..].map(words => words.join(" "))
          == given.map(port => "db {port}") + ["check 127.0.0.1:{given[given.size - 1]}"]
      } else if not runs.is_empty() {
        (oldest, _) = runs.remove(0)
        oldest.signal(if happening is :sigkill { :kill } else { :term })
        expect oldest.wait_for_exit(1s) is not none
      }
    }
  })
}

// Makes the port unusable, with nothing listening there, as a lingering connection does.
fn linger_on(port: Str) -> net.Conn {
  number = net.Port.of(port.to_int() else panic("it's a number")) else panic("it's a port")
  :ok(socket) = Sockets.open(:ipv4) else panic("there's a socket to spare")
  expect Sockets.bind(socket, "127.0.0.1", number) is :done
  socket
}

// Each launch lasts for at least a second, even if it's told to stop.
fn slow_to_go(member: Member, launch: Int) -> Script {
  pause = Duration.from_seconds(1 + member.pause)
  script = if member.is_job {
    working_for(pause)
  } else if member.fate is :clashes and launch == 1 {
    Script { ..complaining, steps: [:sleep(pause)] + complaining.steps }
  } else {
    ready_after(pause)
  }

  Script { ..script, ignores_signals: true }
}

test "ports that launches leave unusable cost no retry, and no more than one restart for a clash" (
  drawn: [Member; 4],
  lingers: [Bool; 4],
) {
  lingering = all_nodes.filter(node => lingers[node])
  members = clashing_members(as_services(drawn, lingering))

  // Each service has just the retries that its real clash takes.
  var file = drawn_stack(members)
  for _, edit job in file.jobs { job["stop_timeout"] = `"1s"` }
  for name, edit service in file.services {
    service["stop_timeout"] = `"1s"`
    service["port_retries"] = "{Int(members[node_named(name)].fate is :clashes)}"
  }

  with_stack(file.source(), () => {
    register_launches((node, launch) => slow_to_go(members[node], launch))
    Exec.register("check", Script {})
    run = start_command("t")
    var unusable = Map<Text, net.Conn>()
    while run.wait_for_exit(500ms) is none {
      for node in lingering {
        [_, port, ..] = calls_of("s{node}").last() else continue
        if not unusable.has(port) { unusable[port] = linger_on(port) }
      }
    }

    report = run.stdout()
    expect run.exit_code() == 0
    expect expect_rules_kept(CommandResult { stdout: report }, members, Set.of(all_nodes))
    for at, member in members {
      launches = calls_of("s{at}")
      expect launches.size <= 1 + report.count("port clash:")
      member.expect_current_ports(at)

      // Only a port that's unusable is left, and the timeline tells of each move.
      if member.is_job { continue }
      moves = Set.of(launches.map(words => words[1])).size - 1
      told = timeline(report)
        .filter(event => event.subject == "s{at}" and event.text.contains("moving p "))
      expect told.size == moves
      if lingers[at] {
        expect moves == launches.size - 1
      } else {
        expect told.all(event => event.text.starts_with("port clash:"))
      }
    }
  })
}
