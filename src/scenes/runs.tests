// A run from its start to its outcome, and what a service's death does to that.
import exec { Script }
import server/scenarios { CommandResult, read_file, run_command, start_command }
import /src/main { with_stack }
import ./helpers/drawn { Member, Node, as_services, drawn_stack, register_launches, valid_members }
import ./helpers/models { expect_rules_kept, leads_to }
import ./helpers/programs { ready_after, started }
import ./helpers/reports { verdict }
import ./helpers/stacks { change_stack, wired, with_shop }

with scenarios

test "the needed services start side by side, and stop in reverse" {
  with_shop(() => {
    expect run_command("orders") == CommandResult {
      stdout: """

        Timeline
           0.000s  db      started
           0.000s  queue   started
           1.000s  queue   ready after 1.000s: log line "up"
           2.000s  db      ready after 2.000s: log line "up"
           2.000s  api     started
           3.000s  api     ready after 1.000s: log line "up"
           3.000s  (test)  started
          13.000s  (test)  exited with code 0
          13.200s  api     stopped
          13.200s  queue   stopped
          13.200s  db      stopped

        PASSED: the test orders exited with code 0

        """,
    }
  })
}

test "arguments, variables and files are filled in, and the files are removed afterward" {
  with_stack(wired, () => {
    for program in ["db", "api"] { Exec.register(program, ready_after(1s)) }
    Exec.register("check", Script { steps: [:sleep(10s)] })
    run = start_command("t")
    scenarios.wait(5s)
    [[_, db_port], [_, settings_file], [_, api_address]] = copy Exec.calls else panic("three calls")
    expect Exec.start_settings[1].settings.map(each => "{each.name}={each.value}")
      == ["DB=127.0.0.1:{db_port}"]
    expect read_file(settings_file) == "listen {api_address}"
    expect api_address != "127.0.0.1:{db_port}"
    expect run.wait_for_exit(1m) == 0 and read_file(settings_file) is none
  })
}

test "a test that runs out of time has failed" {
  with_shop(() => {
    Exec.register("check", Script { steps: [:sleep(1h)] })
    expect verdict(run_command("orders")) == "1 FAILED: the test orders ran out of time"
  })
}

test "a test that can't be started is a setup failure" {
  with_stack(`{"services": {}, "tests": {"t": {"run": ["missing"]}}}`, () => {
    Exec.only_scripts = true
    expect verdict(run_command("t"))
      == "3 SETUP FAILED: the test t couldn't be started (no such file or folder)"
  })
}

test "nothing that needs a service starts unless it gets ready" {
  (script, reason) = each(
    (ready_after(6s), `db wasn't ready within 5s (waiting for log line "up")`),
    (Script { code: 1 }, "db exited with code 1 before it was ready"),
    (
      Script { steps: [:stdout("up\n"), :sleep(500ms)] },
      "db exited with code 0 before the test began",
    ),
    (Script { runnable: false }, "db couldn't be started (it isn't a program, and has no #! line)"),
  )
  with_shop(() => {
    Exec.register("db", script)
    expect verdict(run_command("orders")) == "3 SETUP FAILED: {reason}"
    expect started() is "db" | "db queue"
  })
}

test "a death during the test is a setup failure, whatever the test says" {
  with_shop(() => {
    // The test runs from 3s to 13s.
    Exec.register("queue", Script { steps: [:stdout("up\n"), :sleep(each(4s, 13s, 13.1s))] })
    Exec.register("check", Script { steps: [:sleep(10s)], code: each(0, 1) })
    result = run_command("orders")
    expect verdict(result) == "3 SETUP FAILED: queue exited with code 0 during the test"
    expect result.stdout.contains("Log of queue\n   0.000s  up\n")
  })
}

test "a service that's slow to die is caught by a longer settle_time" {
  with_shop(() => {
    Exec.register("queue", Script { steps: [:stdout("up\n"), :sleep(14s)], code: 1 })
    change_stack(`"timeout": "1m"`, `"settle_time": "2s"`)
    expect verdict(run_command("orders"))
      == "3 SETUP FAILED: queue exited with code 1 during the test"
  })
}

test "a death during the takedown is shown, and the test's result stands" {
  with_shop(() => {
    Exec.register("api", Script { ..ready_after(1s), ignores_signals: true })
    Exec.register("queue", Script { steps: [:stdout("up\n"), :sleep(14s)], code: 1 })
    result = run_command("orders")
    expect result.exit_code == 0 and result.stdout.contains("14.000s  queue   exited with code 1")
  })
}

fn run_drawn_stack(members: [Member], wanted: [Node]) {
  needed = leads_to(members, wanted)
  with_stack(drawn_stack(members, wanted).source(), () => {
    register_launches((node, launch) => members[node].script(launch))
    Exec.register("check", Script { steps: [:sleep(2.5s)] })
    result = run_command("t")
    expect result.stderr == "" and result.exit_code is 0 | 3
    if needed.all(node => members[node].fate is :lives | :clashes) { expect result.exit_code == 0 }
    if expect_rules_kept(result, members, needed) {
      expect not needed.any(node => members[node].is_job and members[node].fate is :dies)
      for node in needed { members[node].expect_current_ports(node) }
    } else {
      expect result.exit_code == 3
    }
  })
}

// Few drawn stacks have no job, so those have a test of their own.
test "the rules hold for any stack, whichever services clash or die" (
  drawn: [Member; 4],
  wanted: List<Node>,
) {
  run_drawn_stack(valid_members(as_services(drawn)), wanted)
}

test "the rules hold for any stack with jobs, whichever of its members fail" (
  drawn: [Member; 4],
  wanted: List<Node>,
) {
  run_drawn_stack(valid_members(drawn), wanted)
}
