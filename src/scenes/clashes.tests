// What counts as a port clash, and which ports move.
import exec { Script }
import net
import server/scenarios { read_file, run_command, start_command, write_file }
import /src/main { with_stack, with_stack_and_delays }
import ./helpers/programs { calls_of, complaining, ready_after, started, take_port_given_to }
import ./helpers/reports { verdict }
import ./helpers/stacks {
  clashing, expect_one_new_port, take_port_of_db, with_clashing, with_log_check,
}

with scenarios

test "a service that says its port is taken is moved, and holders of the address restart" {
  with_clashing(() => {
    Exec.register_once("db", complaining)
    report = run_command("t").stdout
    [old_port, new_port] = calls_of("db").map(words => words[1]) else panic("two launches")
    expect report.replace(old_port, "OLD").replace(new_port, "NEW") == """

      Timeline
         0.000s  cache   started
         0.000s  hooks   started
         0.500s  hooks   ready after 0.500s: log line "up"
         0.500s  relay   started
         1.000s  relay   ready after 0.500s: log line "up"
         2.000s  cache   ready after 2.000s: log line "up"
         2.000s  db      started with sql=OLD
         2.000s  db      exited with code 1
         2.000s  db      port clash: moving sql from OLD to NEW
         2.000s  hooks   will restart, since it was given the old address of db.sql
         2.000s  relay   will restart, since it needs hooks
         2.000s  relay   stopped
         2.000s  hooks   stopped
         2.000s  db      started with sql=NEW
         2.000s  hooks   started
         2.500s  db      ready after 0.500s: log line "up"
         2.500s  hooks   ready after 0.500s: log line "up"
         2.500s  relay   started
         3.000s  relay   ready after 0.500s: log line "up"
         3.000s  (test)  started
        13.000s  (test)  exited with code 0
        13.200s  relay   stopped
        13.200s  hooks   stopped
        13.200s  db      stopped
        13.200s  cache   stopped

      Log of db before its port clash
         2.000s  bind: Address already in use

      PASSED: the test t exited with code 0

      """
    expect_one_new_port()
  })
}

test "a port that's taken before the launch is never given to its service" {
  with_clashing(() => {
    run = start_command("t")
    scenarios.wait(1s)
    leftover = calls_of("hooks")[0][2] + "/state"
    write_file(leftover, "has the old address")
    stranger = take_port_of_db()
    scenarios.wait(5s)
    expect read_file(leftover) is none
    expect run.wait_for_exit(1m) == 0
    expect started() == "cache hooks relay db hooks relay check"
    expect_one_new_port()
    Net.close(stranger)
  })
}

test "a silent failure is a clash only if something else is on the port" {
  is_taken = each(true, false)
  with_clashing(() => {
    Exec.register_once("db", Script { steps: [:sleep(2s)], code: 1 })
    run = start_command("t")
    scenarios.wait(3s)
    stranger = if is_taken { take_port_of_db() } else { net.listen("127.0.0.1", 9) }
    expect run.wait_for_exit(1m) == if is_taken { 0 } else { 3 }
    if is_taken { expect_one_new_port() }
    Net.close(stranger)
  })
}

test "a service that complains and then hangs is moved when its time is up" {
  with_clashing(() => {
    Exec.register_once("db", Script { steps: [:stdout("Error: EADDRINUSE\n"), :sleep(24h)] })
    expect run_command("t").exit_code == 0
    expect_one_new_port()
  })
}

test "a service that always clashes is given up on" {
  with_clashing(() => {
    Exec.register("db", complaining)
    expect verdict(run_command("t")) == "3 SETUP FAILED: db gave up after 4 port clashes"
    expect calls_of("db").size == 4 and calls_of("check").is_empty()
  })
}

test "a clash during the test is a death like any other" {
  with_clashing(() => {
    steps: List<exec.ScriptStep> = [:stdout("up\n"), :sleep(5s)]
    Exec.register_once("db", Script { ..complaining, steps: steps + complaining.steps })
    expect verdict(run_command("t")) == "3 SETUP FAILED: db exited with code 1 during the test"
  })
}

test "a service that exits with 0 and doesn't complain hasn't clashed, even if its port is taken" {
  with_clashing(() => {
    Exec.register_once("db", Script { steps: [:sleep(2s)] })
    run = start_command("t")
    scenarios.wait(3s)
    stranger = take_port_of_db()
    expect run.wait_for_exit(1m) == 3 and calls_of("db").size == 1
    Net.close(stranger)
  })
}

test "a service that has no ports never clashes" {
  with_clashing(() => {
    Exec.register_once("hooks", complaining)
    expect verdict(run_command("t"))
      == "3 SETUP FAILED: hooks exited with code 1 before it was ready"
  })
}

test "a service's complaint about its port doesn't make it ready" {
  with_log_check("ready", [:stdout("ready\n")], () => {
    Exec.register_once("db", Script { ..complaining, steps: complaining.steps + [:sleep(100ms)] })
    expect verdict(run_command("t")) == "0 PASSED: the test t exited with code 0"
    expect started() == "db db check"
  })
}

test "a complaint about a port counts even inside a word" {
  with_log_check("ready", [:stdout("ready\n")], () => {
    Exec.register_once("db", Script { steps: [:stderr("bind: WSAEADDRINUSE\n")], code: 1 })
    expect run_command("t").exit_code == 0 and started() == "db db check"
  })
}

// `reader` is given db's first port, and `monitor` its second. db is launched after 2s.
const two_ports = `
  {
    "services": {
      "cache": {"run": ["cache"], "ready": [{"log": "up"}]},
      "db": {
        "run": ["db", "{{db.sql.port}}", "{{db.admin.port}}"],
        "needs": ["cache"],
        "ports": ["sql", "admin"],
        "ready": [{"log": "up"}]
      },
      "reader": {"run": ["reader", "{{db.sql.port}}"], "ready": [{"log": "up"}]},
      "monitor": {"run": ["monitor", "{{db.admin.port}}"], "ready": [{"log": "up"}]}
    },
    "tests": {
      "t": {"run": ["check", "{{db.sql.port}}", "{{db.admin.port}}"], "needs": ["reader", "monitor"]}
    }
  }
  `

fn with_two_ports(scene: fn()) {
  with_stack(two_ports, () => {
    Exec.register("cache", ready_after(2s))
    for program in ["db", "reader", "monitor"] { Exec.register(program, ready_after(500ms)) }
    Exec.register("check", Script {})
    scene()
  })
}

// Just these holders had an old port and were restarted, and all ended up with the test's ports.
fn expect_restarts(restarted: [Str]) {
  [[_, sql, admin]] = calls_of("check") else panic("the test ran once")
  expect sql != admin and calls_of("db").last() == ["db", sql, admin]
  for (holder, port) in [("reader", sql), ("monitor", admin)] {
    expect calls_of(holder).map(words => words[1] == port)
      == if restarted.has(holder) { [false, true] } else { [true] }
  }
}

test "a clash on one of two ports moves only that one, and restarts only its holder" {
  holder = each("reader", "monitor")

  // The port is taken before db's launch, or else just before db dies, with or without a word.
  (taken_at, last_words) = each((1s, ""), (3s, ""), (3s, "Address already in use\n"))
  with_two_ports(() => {
    if taken_at > 2s {
      Exec.register_once("db", Script { steps: [:sleep(2s), :stderr(last_words)], code: 1 })
    }

    run = start_command("t")
    scenarios.wait(taken_at)
    stranger = take_port_given_to(holder)
    expect run.wait_for_exit(1m) == 0
    expect_restarts([holder])
    Net.close(stranger)
  })
}

test "both ports move if neither is taken any more" {
  with_two_ports(() => {
    Exec.register_once("db", complaining)
    expect run_command("t").exit_code == 0
    expect_restarts(["reader", "monitor"])
  })
}

test "a port that a hung service holds itself isn't taken for the one that clashed" {
  with_two_ports(() => {
    Exec.register_once("db", Script { steps: complaining.steps + [:sleep(24h)] })
    run = start_command("t")
    scenarios.wait(3s)
    own = take_port_given_to("reader")
    expect run.wait_for_exit(2m) == 0
    expect_restarts(["reader", "monitor"])
    Net.close(own)
  })
}

test "the port that a service complains of is always moved, whoever is on its ports by then" {
  (clashed, other) = each(("reader", "monitor"), ("monitor", "reader"))
  (pause, holds_other) = each((1s, false), (24h, false), (24h, true))
  has_stranger_left = each(false, true)
  with_two_ports(() => {
    Exec.register_once("db", Script { ..complaining, steps: complaining.steps + [:sleep(pause)] })
    run = start_command("t")
    scenarios.wait(2500ms)
    var listeners = List<net.Conn>()
    if holds_other { listeners.push(take_port_given_to(other)) }
    if not has_stranger_left { listeners.push(take_port_given_to(clashed)) }
    expect run.wait_for_exit(2m) == 0 and run.stdout().count("port clash: moving") == 1
    expect not calls_of("check")[0].has(calls_of(clashed)[0][1])
    for listener in listeners { Net.close(listener) }
  })
}

test "one port can clash and then the other, and each holder restarts once" {
  with_two_ports(() => {
    Exec.register_once("db", Script { steps: [:sleep(2s)], code: 1 })
    run = start_command("t")
    scenarios.wait(1s)
    first = take_port_given_to("reader")
    scenarios.wait(2s)
    second = take_port_given_to("monitor")
    expect run.wait_for_exit(1m) == 0 and run.stdout().count("port clash: moving") == 2
    expect_restarts(["reader", "monitor"])
    Net.close(first)
    Net.close(second)
  })
}

test "whatever is late or fails, the test never gets an address that a service doesn't have" {
  with_stack_and_delays(clashing, () => {
    for program in ["cache", "db", "hooks", "relay"] { Exec.register(program, ready_after(5ms)) }
    Exec.register_once("db", complaining)
    Exec.register("check", Script {})
    result = simulate(() => run_command("t"))
    if result.exit_code == 0 { expect calls_of("check").size == 1 }
    for words in calls_of("check") {
      for holder in ["db", "hooks"] { expect calls_of(holder).last()?.get(1) == words[1] }
    }

    expect not result.stderr.contains("panic")
  })
}
