// These tests run the real main on a simulated machine, where each program plays a script.
import exec { Script }
import io
import net
import sim
import sockets
import unix
import server/scenarios { CommandResult, read_file, run_command, start_command, write_file }

const shop = `
  {
    "services": {
      "api": {"run": ["api"], "needs": ["db", "queue"], "ready": [{"log": "up"}]},
      "db": {"run": ["db"], "ready": [{"log": "up"}], "start_timeout": "5s", "stop_timeout": "3s"},
      "queue": {"run": ["queue"], "ready": [{"log": "up"}]},
      "mail": {"run": ["mail"], "ready": [{"log": "up"}]}
    },
    "tests": {"orders": {"run": ["check"], "needs": ["api"], "timeout": "1m"}}
  }
  `

with scenarios

fn with_stack(source: Str, scene: fn()) {
  sim.set_max_delay(0ms)
  scenarios.run(main, autostart: false, files: [("stack.json", source)], scene)
}

fn ready_after(time: Duration) -> Script {
  Script { steps: [:stdout("loading\n"), :sleep(time), :stdout("up\n"), :sleep(24h)] }
}

fn with_shop(scene: fn()) {
  with_stack(shop, () => {
    Exec.only_scripts = true
    Exec.register("db", ready_after(2s))
    Exec.register("queue", ready_after(1s))
    Exec.register("api", ready_after(1s))
    Exec.register("check", Script { steps: [:sleep(10s)] })
    scene()
  })
}

fn started() -> Text { Exec.calls.map(words => words[0]).join(" ") }

// The exit code and the report's last line.
fn verdict(result: CommandResult) -> Text {
  "{result.exit_code} {result.stdout.lines().last() else result.stderr}"
}

test "the needed services start side by side, and stop in reverse" {
  with_shop(() => {
    expect run_command("orders") == CommandResult {
      stdout: """

        Timeline
           0.000s  db      started
           0.000s  queue   started
           1.000s  queue   ready after 1.000s: log line "up"
           2.000s  db      ready after 2.000s: log line "up"
           2.000s  api     started
           3.000s  api     ready after 1.000s: log line "up"
           3.000s  (test)  started
          13.000s  (test)  exited with code 0
          13.200s  api     stopped
          13.200s  queue   stopped
          13.200s  db      stopped

        PASSED: the test orders exited with code 0

        """,
    }
  })
}

test "--plan starts nothing" {
  with_shop(() => {
    expect run_command("orders --plan").stdout
      == "start db\nstart queue\nstart api after db, queue\nrun the test orders\n"
    expect started() == ""
  })
}

test "a failed test comes with what was logged while it ran" {
  with_shop(() => {
    steps: List<exec.ScriptStep> = [:stdout("up\n"), :sleep(5s), :stderr("a\nb\nc\n"), :sleep(1h)]
    Exec.register("api", Script { steps })
    Exec.register("check", Script { steps: [:sleep(10s)], code: 7 })
    result = run_command("orders --log-lines 2")
    expect verdict(result) == "1 FAILED: the test orders exited with code 7"
    expect result.stdout.count("Log of") == 1
    expect result.stdout.contains(
      "Log of api during the test\n  (1 earlier line not shown)\n   7.000s  b\n   7.000s  c\n"
    )
  })
}

test "a failed test's logs include a line that began before it" {
  with_shop(() => {
    steps: List<exec.ScriptStep> = [
      :stdout("up\n> "),
      :sleep(5s),
      :stdout("no table\n"),
      :sleep(1h),
    ]
    Exec.register("api", Script { steps })
    Exec.register("check", Script { steps: [:sleep(10s)], code: 1 })
    expect run_command("orders").stdout.contains("api during the test\n   2.000s  > no table\n")
  })
}

test "a failed test's logs have just the lines that were added to while it ran" (
  before: List<Bool>,
  during: List<Bool>,
) {
  earlier = "up" + before.map(ends_line => if ends_line { "\n" } else { "b" }).join("")
  later = during.map(ends_line => if ends_line { "\n" } else { "d" }).join("")
  unfinished = earlier.cut_last('\n').1 else earlier
  expected = if later.is_empty() { "" } else { unfinished + later }
  with_shop(() => {
    Exec.register("api", Script {
      steps: [:stdout(earlier), :sleep(5s), :stdout(later), :sleep(1h)],
    })

    Exec.register("check", Script { steps: [:sleep(10s)], code: 1 })
    report = run_command("orders --log-lines {during.size + 1}").stdout
    (log, _) = (report.cut_text("Log of api during the test\n").1 else "").cut_text("\n\n")
    expect log.lines().map(line => line.words().get(1) else "") == expected.lines()
  })
}

test "a test that runs out of time has failed" {
  with_shop(() => {
    Exec.register("check", Script { steps: [:sleep(1h)] })
    expect verdict(run_command("orders")) == "1 FAILED: the test orders ran out of time"
  })
}

test "a death during the test is a setup failure, whatever the test says" {
  with_shop(() => {
    // The test runs from 3s to 13s.
    Exec.register("queue", Script { steps: [:stdout("up\n"), :sleep(each(4s, 13s, 13.1s))] })
    Exec.register("check", Script { steps: [:sleep(10s)], code: each(0, 1) })
    result = run_command("orders")
    expect verdict(result) == "3 SETUP FAILED: queue exited with code 0 during the test"
    expect result.stdout.contains("Log of queue\n   0.000s  up\n")
  })
}

test "a service that's slow to die is caught by a longer settle_time" {
  with_shop(() => {
    Exec.register("queue", Script { steps: [:stdout("up\n"), :sleep(14s)], code: 1 })
    write_file("stack.json", shop.replace(`"timeout": "1m"`, `"settle_time": "2s"`))
    expect verdict(run_command("orders"))
      == "3 SETUP FAILED: queue exited with code 1 during the test"
  })
}

test "a death during the takedown is shown, and the test's result stands" {
  with_shop(() => {
    Exec.register("api", Script { ..ready_after(1s), ignores_signals: true })
    Exec.register("queue", Script { steps: [:stdout("up\n"), :sleep(14s)], code: 1 })
    result = run_command("orders")
    expect result.exit_code == 0 and result.stdout.contains("14.000s  queue   exited with code 1")
  })
}

test "nothing that needs a service starts unless it gets ready" {
  (script, reason) = each(
    (ready_after(6s), `db wasn't ready within 5s (waiting for log line "up")`),
    (Script { code: 1 }, "db exited with code 1 before it was ready"),
    (
      Script { steps: [:stdout("up\n"), :sleep(500ms)] },
      "db exited with code 0 before the test began",
    ),
    (Script { runnable: false }, "db couldn't be started (it isn't a program, and has no #! line)"),
  )
  with_shop(() => {
    Exec.register("db", script)
    expect verdict(run_command("orders")) == "3 SETUP FAILED: {reason}"
    expect started() is "db" | "db queue"
  })
}

test "a test that can't be started is a setup failure" {
  with_stack(`{"services": {}, "tests": {"t": {"run": ["missing"]}}}`, () => {
    Exec.only_scripts = true
    expect verdict(run_command("t"))
      == "3 SETUP FAILED: the test t couldn't be started (no such file or folder)"
  })
}

test "a service that won't stop is killed, and the test's result stands" {
  with_shop(() => {
    Exec.register("db", Script { ..ready_after(2s), ignores_signals: true })
    result = run_command("orders")
    expect result.exit_code == 0 and result.stdout.contains("16.201s  db      had to be killed")
  })
}

test "a stack file that's missing or wrong exits with 2" {
  with_stack(`{"services": {"db": {"run": []}}, "tests": {}}`, () => {
    expect run_command("t") == CommandResult {
      exit_code: 2,
      stderr: "teststack: stack.json: line 1: services.db.run: must name a program\n",
    }

    expect run_command("t -f other.json")
      == CommandResult { exit_code: 2, stderr: "teststack: other.json: no such file or folder\n" }
  })
}

const wired = `
  {
    "services": {
      "db": {"run": ["db", "{{db.sql.port}}"], "ports": ["sql"], "ready": [{"log": "up"}]},
      "api": {
        "run": ["api", "{{api.dir}}/api.conf"],
        "ports": ["web"],
        "env": {"DB": "{{db.sql}}"},
        "files": {"api.conf": "listen {{api.web}}"},
        "ready": [{"log": "up"}]
      }
    },
    "tests": {"t": {"run": ["check", "{{api.web}}"]}}
  }
  `

test "arguments, variables and files are filled in, and the files are removed afterward" {
  with_stack(wired, () => {
    for program in ["db", "api"] { Exec.register(program, ready_after(1s)) }
    Exec.register("check", Script { steps: [:sleep(10s)] })
    run = start_command("t")
    scenarios.wait(5s)
    [[_, db_port], [_, settings_file], [_, api_address]] = copy Exec.calls else panic("three calls")
    expect Exec.start_settings[1].settings.map(each => "{each.name}={each.value}")
      == ["DB=127.0.0.1:{db_port}"]
    expect read_file(settings_file) == "listen {api_address}"
    expect api_address != "127.0.0.1:{db_port}"
    expect run.wait_for_exit(1m) == 0 and read_file(settings_file) is none
  })
}

const probed = `
  {
    "services": {
      "db": {
        "run": ["db"],
        "ready": [{"file": "db.pid"}, {"command": {"run": ["ping"], "every": "1s"}}],
        "start_timeout": "20s"
      }
    },
    "tests": {"t": {"run": ["check"], "needs": ["db"]}}
  }
  `

// db.pid is there from an earlier run, and is written again after 5s.
fn run_probed() -> Text {
  Exec.register("db", ready_after(0s))
  Exec.register("check", Script {})
  write_file("db.pid", "7")
  run = start_command("t")
  scenarios.wait(5s)
  expect started() == "db"
  write_file("db.pid", "81")
  _ = run.wait_for_exit(1m)
  run.stdout()
}

test "a new file and then three good probes in a row make a service ready" {
  with_stack(probed, () => {
    for code in [0, 0, 1] { Exec.register_once("ping", Script { code }) }
    Exec.register("ping", Script {})
    expect run_probed().contains("file db.pid, then command ping (3 in a row)")
    expect started() == "db ping ping ping ping ping ping check"
  })
}

test "a service that never answers is reported with its last failure" {
  (script, why) = each(
    (Script { steps: [:stderr("no route\n")], code: 2 }, "it exited with code 2: no route"),
    (Script { steps: [:sleep(1h)] }, "it ran out of time"),
  )
  with_stack(probed, () => {
    Exec.register("ping", script)
    expect run_probed().ends_with(
      "db wasn't ready within 20s (waiting for command ping, 0 of 3 in a row, last failure: {why})\n"
    )
  })
}

// `hooks` is given db's address but doesn't wait for it, and `relay` needs `hooks`.
const clashing = `
  {
    "services": {
      "cache": {"run": ["cache"], "ready": [{"log": "up"}]},
      "db": {
        "run": ["db", "{{db.sql.port}}"],
        "needs": ["cache"],
        "ports": ["sql"],
        "ready": [{"log": "up"}]
      },
      "hooks": {"run": ["hooks", "{{db.sql.port}}", "{{hooks.dir}}"], "ready": [{"log": "up"}]},
      "relay": {"run": ["relay"], "needs": ["hooks"], "ready": [{"log": "up"}]}
    },
    "tests": {"t": {"run": ["check", "{{db.sql.port}}"], "needs": ["relay"]}}
  }
  `

// db is launched after 2s, when all the others are ready.
fn with_clashing(scene: fn()) {
  with_stack(clashing, () => {
    Exec.register("cache", ready_after(2s))
    for program in ["db", "hooks", "relay"] { Exec.register(program, ready_after(500ms)) }
    Exec.register("check", Script { steps: [:sleep(10s)] })
    scene()
  })
}

fn calls_of(program: Str) -> List<List<Text>> { Exec.calls.filter(words => words[0] == program) }

// Listens on the port that this program's first launch was given as its first argument.
fn take_port_given_to(program: Str) -> net.Conn {
  number = calls_of(program)[0][1].to_int() else panic("it's a port")
  net.listen("127.0.0.1", net.Port.of(number) else panic("it's a port"))
}

fn take_port_of_db() -> net.Conn { take_port_given_to("hooks") }

fn expect_one_new_port() {
  port = calls_of("check")[0][1]
  expect calls_of("hooks").map(words => words[1] == port) == [false, true]
  expect calls_of("db").last()?.get(1) == port
}

const complaining = Script { steps: [:stderr("bind: Address already in use\n")], code: 1 }

test "a service that says its port is taken is moved, and holders of the address restart" {
  with_clashing(() => {
    Exec.register_once("db", complaining)
    report = run_command("t").stdout
    [old_port, new_port] = calls_of("db").map(words => words[1]) else panic("two launches")
    expect report.replace(old_port, "OLD").replace(new_port, "NEW") == """

      Timeline
         0.000s  cache   started
         0.000s  hooks   started
         0.500s  hooks   ready after 0.500s: log line "up"
         0.500s  relay   started
         1.000s  relay   ready after 0.500s: log line "up"
         2.000s  cache   ready after 2.000s: log line "up"
         2.000s  db      started with sql=OLD
         2.000s  db      exited with code 1
         2.000s  db      port clash: moving sql from OLD to NEW
         2.000s  hooks   will restart, since it was given the old address of db.sql
         2.000s  relay   will restart, since it needs hooks
         2.000s  relay   stopped
         2.000s  hooks   stopped
         2.000s  db      started with sql=NEW
         2.000s  hooks   started
         2.500s  db      ready after 0.500s: log line "up"
         2.500s  hooks   ready after 0.500s: log line "up"
         2.500s  relay   started
         3.000s  relay   ready after 0.500s: log line "up"
         3.000s  (test)  started
        13.000s  (test)  exited with code 0
        13.200s  relay   stopped
        13.200s  hooks   stopped
        13.200s  db      stopped
        13.200s  cache   stopped

      Log of db before its port clash
         2.000s  bind: Address already in use

      PASSED: the test t exited with code 0

      """
    expect_one_new_port()
  })
}

test "a service restarts wherever it was given the old address or the folder" {
  (setting, is_restarted) = each(
    (`"run": ["hooks", "{{db.sql}}"], "ready": [{"log": "up"}]`, true),
    (`"run": ["hooks"], "env": {"DB": "{{db.sql}}"}, "ready": [{"log": "up"}]`, true),
    (`"run": ["hooks"], "files": {"conf": "{{db.sql.port}}"}, "ready": [{"log": "up"}]`, true),
    (`"run": ["hooks"], "ready": [{"command": {"run": ["ping", "{{db.sql}}"]}}]`, true),
    (`"run": ["hooks", "{{db.dir}}"], "ready": [{"log": "up"}]`, true),
    (`"run": ["hooks"], "env": {"DB": "{{db.dir}}"}, "ready": [{"log": "up"}]`, true),
    (`"run": ["hooks"], "files": {"conf": "{{db.dir}}"}, "ready": [{"log": "up"}]`, true),
    (`"run": ["hooks"], "ready": [{"command": {"run": ["ping", "{{db.dir}}"]}}]`, true),
    (`"run": ["hooks", "{{cache.dir}}", "{{hooks.dir}}"], "ready": [{"log": "up"}]`, false),
  )
  original = `"run": ["hooks", "{{db.sql.port}}", "{{hooks.dir}}"], "ready": [{"log": "up"}]`
  with_clashing(() => {
    write_file("stack.json", clashing.replace(original, setting))
    Exec.register("ping", Script {})
    Exec.register_once("db", complaining)
    expect run_command("t").exit_code == 0
    expect calls_of("hooks").size == if is_restarted { 2 } else { 1 }
  })
}

test "a port that's taken before the launch is never given to its service" {
  with_clashing(() => {
    run = start_command("t")
    scenarios.wait(1s)
    leftover = calls_of("hooks")[0][2] + "/state"
    write_file(leftover, "has the old address")
    stranger = take_port_of_db()
    scenarios.wait(5s)
    expect read_file(leftover) is none
    expect run.wait_for_exit(1m) == 0
    expect started() == "cache hooks relay db hooks relay check"
    expect_one_new_port()
    Net.close(stranger)
  })
}

test "a clash before the launch also restarts the holders of the folder, and empties it" {
  with_clashing(() => {
    relay = `["relay", "{{hooks.dir}}", "{{db.dir}}"]`
    write_file("stack.json", clashing.replace(`["relay"], "needs": ["hooks"]`, relay))
    run = start_command("t")
    scenarios.wait(1s)
    leftover = calls_of("relay")[0][2] + "/state"
    write_file(leftover, "has the old address")
    stranger = take_port_of_db()
    scenarios.wait(5s)
    expect calls_of("relay").size == 2 and read_file(leftover) is none
    expect run.wait_for_exit(1m) == 0
    expect run.stdout().contains("relay   will restart, since it was given the folder of db\n")
    Net.close(stranger)
  })
}

test "a silent failure is a clash only if something else is on the port" {
  is_taken = each(true, false)
  with_clashing(() => {
    Exec.register_once("db", Script { steps: [:sleep(2s)], code: 1 })
    run = start_command("t")
    scenarios.wait(3s)
    stranger = if is_taken { take_port_of_db() } else { net.listen("127.0.0.1", 9) }
    expect run.wait_for_exit(1m) == if is_taken { 0 } else { 3 }
    if is_taken { expect_one_new_port() }
    Net.close(stranger)
  })
}

test "a service that complains and then hangs is moved when its time is up" {
  with_clashing(() => {
    Exec.register_once("db", Script { steps: [:stdout("Error: EADDRINUSE\n"), :sleep(24h)] })
    expect run_command("t").exit_code == 0
    expect_one_new_port()
  })
}

test "a service that always clashes is given up on" {
  with_clashing(() => {
    Exec.register("db", complaining)
    expect verdict(run_command("t")) == "3 SETUP FAILED: db gave up after 4 port clashes"
    expect calls_of("db").size == 4 and calls_of("check").is_empty()
  })
}

test "a clash during the test is a death like any other" {
  with_clashing(() => {
    steps: List<exec.ScriptStep> = [:stdout("up\n"), :sleep(5s)]
    Exec.register_once("db", Script { ..complaining, steps: steps + complaining.steps })
    expect verdict(run_command("t")) == "3 SETUP FAILED: db exited with code 1 during the test"
  })
}

test "a service that exits with 0 and doesn't complain hasn't clashed, even if its port is taken" {
  with_clashing(() => {
    Exec.register_once("db", Script { steps: [:sleep(2s)] })
    run = start_command("t")
    scenarios.wait(3s)
    stranger = take_port_of_db()
    expect run.wait_for_exit(1m) == 3 and calls_of("db").size == 1
    Net.close(stranger)
  })
}

test "a service that has no ports never clashes" {
  with_clashing(() => {
    Exec.register_once("hooks", complaining)
    expect verdict(run_command("t"))
      == "3 SETUP FAILED: hooks exited with code 1 before it was ready"
  })
}

// `reader` is given db's first port, and `monitor` its second. db is launched after 2s.
const two_ports = `
  {
    "services": {
      "cache": {"run": ["cache"], "ready": [{"log": "up"}]},
      "db": {
        "run": ["db", "{{db.sql.port}}", "{{db.admin.port}}"],
        "needs": ["cache"],
        "ports": ["sql", "admin"],
        "ready": [{"log": "up"}]
      },
      "reader": {"run": ["reader", "{{db.sql.port}}"], "ready": [{"log": "up"}]},
      "monitor": {"run": ["monitor", "{{db.admin.port}}"], "ready": [{"log": "up"}]}
    },
    "tests": {
      "t": {"run": ["check", "{{db.sql.port}}", "{{db.admin.port}}"], "needs": ["reader", "monitor"]}
    }
  }
  `

fn with_two_ports(scene: fn()) {
  with_stack(two_ports, () => {
    Exec.register("cache", ready_after(2s))
    for program in ["db", "reader", "monitor"] { Exec.register(program, ready_after(500ms)) }
    Exec.register("check", Script {})
    scene()
  })
}

// Just these holders had an old port and were restarted, and all ended up with the test's ports.
fn expect_restarts(restarted: [Str]) {
  [[_, sql, admin]] = calls_of("check") else panic("the test ran once")
  expect sql != admin and calls_of("db").last() == ["db", sql, admin]
  for (holder, port) in [("reader", sql), ("monitor", admin)] {
    expect calls_of(holder).map(words => words[1] == port)
      == if restarted.has(holder) { [false, true] } else { [true] }
  }
}

test "a clash on one of two ports moves only that one, and restarts only its holder" {
  holder = each("reader", "monitor")

  // The port is taken before db's launch, or else just before db dies, with or without a word.
  (taken_at, last_words) = each((1s, ""), (3s, ""), (3s, "Address already in use\n"))
  with_two_ports(() => {
    if taken_at > 2s {
      Exec.register_once("db", Script { steps: [:sleep(2s), :stderr(last_words)], code: 1 })
    }

    run = start_command("t")
    scenarios.wait(taken_at)
    stranger = take_port_given_to(holder)
    expect run.wait_for_exit(1m) == 0
    expect_restarts([holder])
    Net.close(stranger)
  })
}

test "both ports move if neither is taken any more" {
  with_two_ports(() => {
    Exec.register_once("db", complaining)
    expect run_command("t").exit_code == 0
    expect_restarts(["reader", "monitor"])
  })
}

test "a port that a hung service holds itself isn't taken for the one that clashed" {
  with_two_ports(() => {
    Exec.register_once("db", Script { steps: complaining.steps + [:sleep(24h)] })
    run = start_command("t")
    scenarios.wait(3s)
    own = take_port_given_to("reader")
    expect run.wait_for_exit(2m) == 0
    expect_restarts(["reader", "monitor"])
    Net.close(own)
  })
}

test "the port that a service complains of is always moved, whoever is on its ports by then" {
  (clashed, other) = each(("reader", "monitor"), ("monitor", "reader"))
  (pause, holds_other) = each((1s, false), (24h, false), (24h, true))
  has_stranger_left = each(false, true)
  with_two_ports(() => {
    Exec.register_once("db", Script { ..complaining, steps: complaining.steps + [:sleep(pause)] })
    run = start_command("t")
    scenarios.wait(2500ms)
    var listeners = List<net.Conn>()
    if holds_other { listeners.push(take_port_given_to(other)) }
    if not has_stranger_left { listeners.push(take_port_given_to(clashed)) }
    expect run.wait_for_exit(2m) == 0 and run.stdout().count("port clash: moving") == 1
    expect not calls_of("check")[0].has(calls_of(clashed)[0][1])
    for listener in listeners { Net.close(listener) }
  })
}

test "one port can clash and then the other, and each holder restarts once" {
  with_two_ports(() => {
    Exec.register_once("db", Script { steps: [:sleep(2s)], code: 1 })
    run = start_command("t")
    scenarios.wait(1s)
    first = take_port_given_to("reader")
    scenarios.wait(2s)
    second = take_port_given_to("monitor")
    expect run.wait_for_exit(1m) == 0 and run.stdout().count("port clash: moving") == 2
    expect_restarts(["reader", "monitor"])
    Net.close(first)
    Net.close(second)
  })
}

// db clashes after 2s, and so hooks is restarted. `checks` replaces its log check.
fn with_restart(checks: Str, scene: fn()) {
  with_clashing(() => {
    original = `{{hooks.dir}}"], "ready": [{"log": "up"}]`
    write_file("stack.json", clashing.replace(original, `{{hooks.dir}}"], "ready": ` + checks))
    Exec.register_once("db", complaining)
    scene()
  })
}

// The times in the timeline at which a service became ready.
fn ready_times(report: Str, service: Str) -> List<Text> {
  report.lines().filter_map(line => match line.words().list() {
    [time, name, "ready", ..] if name == service => "{time}"
    else => none
  })
}

test "an old launch's probe answer doesn't count for the new launch, or against it" {
  // The old launch's answer comes at 3.5s, between the new one's first and second.
  old_code = each(0, 1)
  with_restart(`[{"command": {"run": ["ping"], "times": 2}}]`, () => {
    Exec.register_once("ping", Script { steps: [:sleep(3.5s)], code: old_code })
    Exec.register("ping", Script { steps: [:sleep(1s)] })
    result = run_command("t")
    expect result.exit_code == 0 and ready_times(result.stdout, "hooks") == ["4.100s"]
    expect calls_of("ping").size == 3
  })
}

test "an old launch's probe answer is ignored while the new launch waits for its log line" {
  with_restart(`[{"log": "up"}, {"command": {"run": ["ping"], "times": 1}}]`, () => {
    Exec.register_once("hooks", ready_after(0s))
    Exec.register("hooks", ready_after(3s))
    Exec.register("ping", Script { steps: [:sleep(3s)] })
    result = run_command("t")
    expect result.exit_code == 0 and ready_times(result.stdout, "hooks") == ["8.000s"]
  })
}

test "what an old launch prints as it stops doesn't count for the new launch" {
  (last_words, first_words) = each(("up\n", "loading\n"), ("u", "p\n"))
  with_restart(`[{"log": "up"}]`, () => {
    // It's told to stop at 2s, and is gone at 4s.
    steps: List<exec.ScriptStep> = [:sleep(3s), :stdout(last_words), :sleep(1s)]
    Exec.register_once("hooks", Script { steps, ignores_signals: true })
    Exec.register("hooks", Script { steps: [:stdout(first_words)] + ready_after(5s).steps })
    result = run_command("t")
    expect result.exit_code == 0 and ready_times(result.stdout, "hooks") == ["9.000s"]
  })
}

test "a file that an old launch writes as it stops doesn't count for the new launch" {
  with_restart(`[{"file": "hooks.pid"}]`, () => {
    Exec.register_once("hooks", Script { steps: [:sleep(4s)], ignores_signals: true })
    run = start_command("t")
    scenarios.wait(3s)
    write_file("hooks.pid", "7")
    scenarios.wait(5s)
    expect calls_of("hooks").size == 2 and calls_of("relay").is_empty()
    write_file("hooks.pid", "81")
    expect run.wait_for_exit(1m) == 0
  })
}

test "an old launch's complaint doesn't make the new launch's death a clash" {
  with_restart(`[{"log": "up"}]`, () => {
    Exec.register("db", Script { code: 1 })
    expect verdict(run_command("t")) == "3 SETUP FAILED: db exited with code 1 before it was ready"
    expect calls_of("db").size == 2
  })
}

test "a service that dies while it waits to be restarted is just restarted" {
  with_restart(`[{"log": "up"}]`, () => {
    // relay is stopped first, from 2s to 5s, and hooks dies meanwhile.
    Exec.register_once("relay", Script {
      steps: [:stdout("up\n"), :sleep(5s)],
      ignores_signals: true,
    })

    Exec.register_once("hooks", Script { steps: [:stdout("up\n"), :sleep(3s)], code: 1 })
    result = run_command("t")
    expect result.exit_code == 0 and result.stdout.contains("3.000s  hooks   exited with code 1")
    expect_one_new_port()
  })
}

// `setup` writes db's settings, with db's address in them, into db's folder.
const configured = `
  {
    "services": {
      "setup": {"run": ["setup", "{{db.dir}}/db.conf", "{{db.sql}}"], "ready": [{"log": "up"}]},
      "db": {"run": ["db"], "needs": ["setup"], "ports": ["sql"], "ready": [{"log": "up"}]}
    },
    "tests": {"t": {"run": ["check"], "needs": ["db"]}}
  }
  `

test "what a restarted service writes in the folder of one that needs it is kept" {
  with_stack(configured, () => {
    for program in ["setup", "db"] { Exec.register(program, ready_after(1s)) }
    Exec.register_once("db", complaining)
    Exec.register("check", Script { steps: [:sleep(10s)] })
    run = start_command("t")
    scenarios.wait(1500ms)
    [_, [_, file, address]] = calls_of("setup") else panic("two launches")
    write_file(file, address)
    scenarios.wait(5s)
    expect started() == "setup db setup db check" and read_file(file) == address
    expect run.wait_for_exit(1m) == 0
  })
}

// The subject and event of each line of the timeline, after the one for the signal.
fn events_after_signal(report: Str) -> List<Text> {
  (timeline, _) = (report.cut_text("received SIG").1 else "").cut_text("\n\n")
  timeline.lines()[1..].map(line => line.words().list()[1..].join(" "))
}

test "a signal stops the test and then the services, in reverse" {
  signal = each(unix.SignalKind.int, :term, :hup)
  with_shop(() => {
    run = start_command("orders")
    scenarios.wait(5s)
    run.signal(signal)
    expect run.wait_for_exit(1s) == Int(signal.exit_code())
    expect events_after_signal(run.stdout())
      == ["(test) stopped", "api stopped", "queue stopped", "db stopped"]
    expect run.stdout().ends_with("INTERRUPTED: received SIG{signal.name.upper_ascii()}\n")
  })
}

test "a signal during the setup starts nothing more, and shows what was being waited for" {
  with_shop(() => {
    run = start_command("orders")
    scenarios.wait(1500ms)
    run.signal(:int)
    expect run.wait_for_exit(1s) == 130 and started() == "db queue"
    expect run.stdout().contains("Log of db (waiting for log line \"up\")\n   0.000s  loading\n")
  })
}

test "a second Ctrl-C kills what won't stop, but an echo of the first doesn't" {
  with_shop(() => {
    Exec.register("api", Script { ..ready_after(1s), ignores_signals: true })
    run = start_command("orders")
    scenarios.wait(5s)
    for pause in [10ms, 2s] {
      run.signal(:int)
      scenarios.wait(pause)
    }

    expect run.exit_code() is none
    run.signal(:int)
    expect run.wait_for_exit(1s) == 130
  })
}

test "all that are still there at a second Ctrl-C had to be killed, whoever's turn it was" {
  stubborn = each(0..4)
  programs = ["check", "api", "queue", "db"]
  with_shop(() => {
    Exec.register(programs[stubborn], Script { ..ready_after(1s), ignores_signals: true })
    run = start_command("orders")
    scenarios.wait(5s)
    for _ in 0..2 {
      run.signal(:int)
      scenarios.wait(1s)
    }

    expect run.wait_for_exit(1s) == 130
    for at, subject in ["(test)", "api", "queue", "db"] {
      ending = if at < stubborn { "stopped" } else { "had to be killed" }
      expect events_after_signal(run.stdout()).has("{subject} {ending}")
    }
  })
}

test "whatever is late or fails, the test never gets an address that a service doesn't have" {
  scenarios.run(main, autostart: false, files: [("stack.json", clashing)], () => {
    for program in ["cache", "db", "hooks", "relay"] { Exec.register(program, ready_after(5ms)) }
    Exec.register_once("db", complaining)
    Exec.register("check", Script {})
    result = simulate(() => run_command("t"))
    if result.exit_code == 0 { expect calls_of("check").size == 1 }
    for words in calls_of("check") {
      for holder in ["db", "hooks"] { expect calls_of(holder).last()?.get(1) == words[1] }
    }

    expect not result.stderr.contains("panic")
  })
}

// Runs a stack whose one service has a check for `text`, as it's written in JSON.
fn with_log_check(text: Str, steps: List<exec.ScriptStep>, scene: fn()) {
  source = `
    {
      "services": {
        "db": {"run": ["db"], "ports": ["sql"], "ready": [{"log": "TEXT"}], "start_timeout": "3s"}
      },
      "tests": {"t": {"run": ["check"], "needs": ["db"]}}
    }
    `
  with_stack(source.replace("TEXT", text), () => {
    Exec.register("db", Script { steps: steps + [:sleep(24h)] })
    Exec.register("check", Script {})
    scene()
  })
}

test "a log check finds a line that has colors in it" {
  with_log_check("server ready", [:stdout("\u{1b}[32mserver\u{1b}[0m ready\n")], () => {
    expect verdict(run_command("t")) == "0 PASSED: the test t exited with code 0"
  })
}

test "a log check skips a color with colons and the ESC(B of tput sgr0, but no other such sequence" {
  (text, output, exit_code) = each(
    ("ready", "\u{1b}[38:5:2mready\u{1b}[0m\n", 0),
    ("server ready", "\u{1b}[32mserver\u{1b}(B\u{1b}[m ready\n", 0),
    ("ready", "loading\u{1b}(Bready\n", 0),
    ("Bready", "loading\u{1b}(Bready\n", 3),
    ("server ready", "server\u{1b}(A ready\nserver\u{1b})B ready\nserver\u{1b}(1B ready\n", 3),
  )
  with_log_check(text, [:stdout(output)], () => { expect run_command("t").exit_code == exit_code })
}

test "a log check skips a terminal code that's split between writes" {
  steps: List<exec.ScriptStep> = [
    :stdout("server\u{1b}[1;"),
    :sleep(200ms),
    :stdout("32m\u{1b}[?25h rea"),
    :sleep(200ms),
    :stdout("dy\n"),
  ]
  with_log_check("server ready", steps, () => {
    expect run_command("t").stdout.contains("db      ready after 0.400s")
  })
}

test "a log check's text can't be empty, or have a newline or an ESC" {
  (text, why) = each(
    (`\u001b[32mready`, "can't have an ESC, since terminal codes are skipped"),
    (`ready\u001b`, "can't have an ESC, since terminal codes are skipped"),
    (`ready\n`, "must be part of one line"),
    ("", "must be part of one line"),
  )
  with_log_check(text, [:stdout("ready\n")], () => {
    stderr = "teststack: stack.json: line 3: services.db.ready[0].log: {why}\n"
    expect run_command("t") == CommandResult { exit_code: 2, stderr }
    expect started() == ""
  })
}

test "a service that prints \"already\" isn't ready until it prints \"ready\"" {
  steps: List<exec.ScriptStep> = [
    :stdout("data folder already exists\n"),
    :sleep(500ms),
    :stdout("ready\n"),
  ]
  with_log_check("ready", steps, () => {
    result = run_command("t")
    expect result.exit_code == 0 and result.stdout.contains("0.500s  (test)  started")
  })
}

test "a service's complaint about its port doesn't make it ready" {
  with_log_check("ready", [:stdout("ready\n")], () => {
    Exec.register_once("db", Script { ..complaining, steps: complaining.steps + [:sleep(100ms)] })
    expect verdict(run_command("t")) == "0 PASSED: the test t exited with code 0"
    expect started() == "db db check"
  })
}

test "a log check's text doesn't count inside a word, or in another case" {
  steps: List<exec.ScriptStep> = [:stdout("al"), :sleep(200ms), :stdout("ready\n2ready\nReady\n")]
  with_log_check("ready", steps, () => {
    expect verdict(run_command("t"))
      == `3 SETUP FAILED: db wasn't ready within 3s (waiting for log line "ready")`
  })
}

test "a log check's text counts anywhere else, whatever follows it" {
  (text, output) = each(
    ("ready", "already loaded, so ready"),
    ("ready", "loading\u{1b}[2Kready\n"),
    (":8080", "on localhost:8080\n"),
    ("listen", "db_listening\n"),
  )
  with_log_check(text, [:stdout(output)], () => { expect run_command("t").exit_code == 0 })
}

test "a complaint about a port counts even inside a word" {
  with_log_check("ready", [:stdout("ready\n")], () => {
    Exec.register_once("db", Script { steps: [:stderr("bind: WSAEADDRINUSE\n")], code: 1 })
    expect run_command("t").exit_code == 0 and started() == "db db check"
  })
}

type Node = Size where it < 4
type Seconds = Int where 0 <= it <= 4

// What a service's first launch does, some seconds after it's ready or instead of getting ready.
// Any later launch lives.
type Fate = lives | clashes | clashes_when_ready | dies | dies_when_ready

// It's given the address of each service in `mentions`, and the folder of each in `folders`.
data Member {
  needs: List<Node>,
  mentions: List<Node>,
  folders: List<Node>,
  fate: Fate,
  pause: Seconds,
}

// Member n is named sn. A service's first argument is its own port. The rest, and all of a job's,
// are those that it mentions.
fn drawn_stack(members: [Member], wanted: [Node], jobs: [Node] = []) -> Text {
  var service_entries = List<Text>(), job_entries = List<Text>()
  for at, member in members {
    is_job = jobs.has(at)
    given: List<Node> = if is_job { member.mentions } else { [at] + member.mentions }
    ports = given.map(n => `, "{{sN.p.port}}"`.replace("N", "{n}"))
    folders = member.folders.map(n => `{{sN.dir}}`.replace("N", "{n}"))
    more = if is_job {
      ""
    } else {
      `, "ports": ["p"], "port_retries": 1, "ready": [{"log": "up"}]`
    }

    entry = `"NAME": {"run": ["NAME"PORTS], "env": {"DATA": "FOLDERS"}, "needs": [NEEDS]MORE}`
      .replace("FOLDERS", folders.join(":"))
      .replace("NAME", "s{at}")
      .replace("PORTS", ports.join(""))
      .replace("NEEDS", quoted_names(member.needs))
      .replace("MORE", more)
    if is_job { job_entries.push(entry) } else { service_entries.push(entry) }
  }

  `{"services": {SERVICES}, "jobs": {JOBS}, "tests": {"t": {"run": ["check"], "needs": [NEEDS]}}}`
    .replace("NEEDS", quoted_names(wanted))
    .replace("SERVICES", service_entries.join(", "))
    .replace("JOBS", job_entries.join(", "))
}

fn quoted_names(nodes: [Node]) -> Text { nodes.map(n => "\"s{n}\"").join(", ") }

fn Member.first_launch(self) -> Script {
  pause = Duration.from_seconds(@pause)
  match @fate {
    :lives => ready_after(pause)
    :clashes => Script { ..complaining, steps: [:sleep(pause)] + complaining.steps }
    :clashes_when_ready => {
      Script { ..complaining, steps: [:stdout("up\n"), :sleep(pause)] + complaining.steps }
    }
    :dies => Script { steps: [:sleep(pause)], code: 1 }
    :dies_when_ready => Script { steps: [:stdout("up\n"), :sleep(pause)], code: 1 }
  }
}

fn leads_to(members: [Member], wanted: [Node]) -> Set<Node> {
  var found = Set.of(wanted)
  for _ in members {
    for node in found.keys() {
      found.extend(members[node].needs + members[node].mentions + members[node].folders)
    }
  }

  found
}

fn node_named(name: Str) -> Node {
  Node.of(name[1..].to_int() else panic("it's a number")) else panic("it's a service")
}

// Holds a run's timeline to the rules in NOTES.md, and returns whether the test began.
fn expect_rules_kept(result: CommandResult, members: [Member], needed: Set<Node>) -> Bool {
  var up = List<Node>(), ready = Set<Node>(), has_begun = false, is_testing = false
  for line in result.stdout.cut_text("\n\n").0.lines() {
    [_, subject, event, ..] = line.words().list() else continue
    if subject == "(test)" {
      is_testing = event == "started"
      if is_testing { expect ready == needed }
      has_begun = true
      continue
    }

    node = node_named(subject)
    match event {
      "started" => {
        expect needed.has(node) and not up.has(node) and not has_begun
        expect members[node].needs.all(need => ready.has(need))
        up.push(node)
      }
      "ready" => { _ = ready.add(node) }
      "done" => {
        expect up.has(node) and ready.add(node)
        up.retain(other => other != node)
      }
      "will" => { _ = ready.swap_remove(node) }
      "stopped" | "stopped," | "had" => {
        expect not is_testing and up.all(other => not members[other].needs.has(node))
        if has_begun { expect up.last() == node }
      }
      "exited" => if is_testing { expect result.exit_code == 3 }
      else => {}
    }

    if event is "stopped" | "stopped," | "had" | "exited" {
      up.retain(other => other != node)
      _ = ready.swap_remove(node)
    }
  }

  expect up.is_empty() and not is_testing
  has_begun
}

// A service only needs earlier ones, so there's no circle of needs.
fn without_circles(drawn: [Member; 4]) -> List<Member> {
  List.filled_by(4, at => Member { ..drawn[at], needs: drawn[at].needs.filter(need => need < at) })
}

fn register_members(members: [Member]) {
  for at, member in members {
    Exec.register_once("s{at}", member.first_launch())
    Exec.register("s{at}", ready_after(1s))
  }
}

test "the rules hold for any stack, whichever services clash or die" (
  drawn: [Member; 4],
  wanted: List<Node>,
) {
  members = without_circles(drawn)
  needed = leads_to(members, wanted)
  with_stack(drawn_stack(members, wanted), () => {
    register_members(members)
    Exec.register("check", Script { steps: [:sleep(2.5s)] })
    result = run_command("t")
    expect result.stderr == "" and result.exit_code is 0 | 3
    if needed.all(node => members[node].fate is :lives | :clashes) { expect result.exit_code == 0 }
    if not expect_rules_kept(result, members, needed) {
      expect result.exit_code == 3
      return
    }

    for node in needed {
      ports = members[node].mentions.map(other => calls_of("s{other}").last()?.get(1))
      expect calls_of("s{node}").last() is some(words) and words[2..].map(w => some(w)) == ports
    }
  })
}

// The second of the service's last such event before the test, or 0 if it had none.
fn last_second(report: Str, node: Node, events: [Str]) -> Int {
  times = report.cut_text("(test)").0.lines().filter_map(line => match line.words().list() {
    [time, name, event, ..] if name == "s{node}" and events.has(event) => time.cut('.').0.to_int()
    else => none
  })

  times.last() else 0
}

// None dies but of a clash. Few are linked, or a clash would nearly always restart them all.
fn clashing_members(drawn: [Member; 4]) -> List<Member> {
  without_circles(drawn).map(member => Member {
    ..member,
    mentions: member.mentions.first_items(member.mentions.size % 2),
    folders: member.folders.first_items(member.folders.size % 4),
    fate: if member.fate is :lives | :dies { :lives } else { :clashes },
  })
}

test "a folder stays in place, and is emptied at its service's restart but never under a holder" (
  drawn: [Member; 4],
) {
  members = without_circles(drawn).map(member => {
    Member { ..member, fate: if member.fate is :lives | :dies { :lives } else { :clashes } }
  })

  with_stack(drawn_stack(members, [0, 1, 2, 3]), () => {
    register_members(members)
    Exec.register("check", Script { steps: [:sleep(10s)] })
    run = start_command("t")

    // Services come and go on whole seconds, and each folder gets a note in between.
    scenarios.wait(500ms)
    [top] = io.list_names("/tmp") else panic("there's one run")
    folders = List.filled_by(4, at => io.Folder.open_to_read("/tmp/{top}/s{at}"))
    var seconds = 0
    while calls_of("check").is_empty() {
      expect run.exit_code() is none
      for at in 0..4 { write_file("/tmp/{top}/s{at}/{seconds}", "") }
      scenarios.wait(1s)
      seconds += 1
    }

    kept = folders.map(folder => folder.list_names().filter_map(name => name.to_int()).sorted())
    expect run.wait_for_exit(1m) == 0
    for at, notes in kept {
      since = last_second(run.stdout(), at, ["exited", "stopped"])
      expect notes == List.filled_by(seconds - since, n => since + n)
      for holder, member in members {
        if member.folders.has(at) {
          expect since <= last_second(run.stdout(), holder, ["started"])
        }
      }
    }
  })
}

// The slow model of a clash: the service, and those of the running ones that restart with it.
fn restarted_with(clashed: Node, running: Set<Node>, members: [Member]) -> Set<Node> {
  var found = Set.of([clashed])
  for _ in members {
    for node in running {
      Member { needs, mentions, folders, .. } = members[node]
      if mentions.has(clashed) or (needs + folders).any(other => found.has(other)) {
        _ = found.add(node)
      }
    }
  }

  found
}

// Each reason that the timeline may give for this service's restart.
fn fair_reasons(node: Node, clashed: Node, restarted: Set<Node>, members: [Member]) -> List<Text> {
  Member { needs, mentions, folders, .. } = members[node]
  if mentions.has(clashed) { return ["it was given the old address of s{clashed}.p"] }
  lost = needs.filter(need => restarted.has(need))
  if not lost.is_empty() { return lost.map(need => "it needs s{need}") }
  owners = folders.filter(owner => owner != node and restarted.has(owner))
  owners.map(owner => "it was given the folder of s{owner}")
}

test "a clash restarts just the running services that it reaches, once each, and says why" (
  drawn: [Member; 4],
) {
  members = clashing_members(drawn)
  with_stack(drawn_stack(members, [0, 1, 2, 3]), () => {
    register_members(members)
    Exec.register("check", Script {})
    result = run_command("t")
    expect result.exit_code == 0

    var running = Set<Node>(), launches = [1; 4], reasons = Map<Node, List<Text>>()
    for line in result.stdout.cut_text("(test)").0.lines() {
      [_, subject, event, ..] = line.words().list() else continue
      node = node_named(subject)
      match event {
        "started" => { _ = running.add(node) }
        "port" => {
          restarted = restarted_with(node, running, members)
          running = running.difference(restarted)
          for other in restarted {
            launches[other] += 1
            if other != node {
              reasons[other] = fair_reasons(other, node, restarted, members)
            }
          }
        }
        "will" => {
          fair = reasons.swap_remove(node) else []
          expect fair.any(reason => line.ends_with("will restart, since {reason}"))
        }
        else => {}
      }
    }

    expect reasons.is_empty()
    for at in 0..4 { expect calls_of("s{at}").size == launches[at] }
  })
}

// create fills db's folder, and nothing needs certs, whose folder api is given.
const migrated = `
  {
    "jobs": {
      "create": {"run": ["create", "{{db.dir}}"]},
      "migrate": {
        "run": ["migrate", "{{db.sql.port}}", "{{migrate.dir}}"],
        "needs": ["db"],
        "env": {"DB": "{{db.sql}}"},
        "files": {"conf": "port {{db.sql.port}}"},
        "stop_timeout": "3s"
      },
      "certs": {"run": ["certs", "{{certs.dir}}"]},
      "unused": {"run": ["unused"]}
    },
    "services": {
      "db": {
        "run": ["db", "{{db.sql.port}}"],
        "needs": ["create"],
        "ports": ["sql"],
        "ready": [{"log": "up"}]
      },
      "api": {"run": ["api", "{{certs.dir}}"], "needs": ["migrate"], "ready": [{"log": "up"}]}
    },
    "tests": {"t": {"run": ["check"], "needs": ["api"]}}
  }
  `

fn working_for(time: Duration, code: Int = 0) -> Script {
  Script { steps: [:stdout("working\n"), :sleep(time)], code }
}

// db is launched after 1s, migrate runs from 2s to 4s, and the test from 5s to 15s.
fn with_migrated(scene: fn()) {
  with_stack(migrated, () => {
    Exec.only_scripts = true
    Exec.register("create", working_for(1s))
    Exec.register("certs", working_for(1.5s))
    Exec.register("migrate", working_for(2s))
    for program in ["db", "api"] { Exec.register(program, ready_after(1s)) }
    Exec.register("check", Script { steps: [:sleep(10s)] })
    scene()
  })
}

test "jobs run side by side, each after what it needs, and the test waits for them all" {
  with_migrated(() => {
    Exec.register("certs", working_for(7.25s))
    result = run_command("t")
    expect result.exit_code == 0 and result.stdout.replace(calls_of("db")[0][1], "PORT") == """

      Timeline
         0.000s  create   started
         0.000s  certs    started
         1.000s  create   done after 1.000s
         1.000s  db       started with sql=PORT
         2.000s  db       ready after 1.000s: log line "up"
         2.000s  migrate  started
         4.000s  migrate  done after 2.000s
         4.000s  api      started
         5.000s  api      ready after 1.000s: log line "up"
         7.250s  certs    done after 7.250s
         7.250s  (test)   started
        17.250s  (test)   exited with code 0
        17.450s  api      stopped
        17.450s  db       stopped

      PASSED: the test t exited with code 0

      """
  })
}

test "a job's settings are filled in, and its folder outlasts it until the run ends" {
  with_migrated(() => {
    run = start_command("t")
    scenarios.wait(3s)
    [[_, port, folder]] = calls_of("migrate") else panic("one run")
    expect Exec.start_settings[3].settings.map(each => "{each.name}={each.value}")
      == ["DB=127.0.0.1:{calls_of("db")[0][1]}"]
    write_file(folder + "/work", "kept")
    scenarios.wait(5s)
    expect read_file(folder + "/conf") == "port {port}" and read_file(folder + "/work") == "kept"
    expect run.wait_for_exit(1m) == 0 and read_file(folder + "/work") is none
  })
}

test "a job that doesn't exit with 0 fails the setup, and isn't retried" {
  (script, problem) = each(
    (working_for(1s, code: 1), "exited with code 1"),
    (complaining, "exited with code 1"),
    (Script { runnable: false }, "couldn't be started (it isn't a program, and has no #! line)"),
  )
  with_migrated(() => {
    Exec.register_once("migrate", script)
    expect verdict(run_command("t")) == "3 SETUP FAILED: migrate {problem}"
    expect started() == "create certs db migrate"
  })
}

test "a failed test's report has no job's log" {
  with_migrated(() => {
    Exec.register("check", Script { code: 1 })
    result = run_command("t")
    expect result.exit_code == 1 and not result.stdout.contains("working")
  })
}

test "a running job is stopped in its place among the services, and then isn't done" {
  (script, ending) = each(
    (working_for(30s), "stopped"),
    (Script { ..working_for(9s), ignores_signals: true }, "stopped"),
    (Script { ..working_for(30s), ignores_signals: true }, "had to be killed"),
  )
  with_migrated(() => {
    Exec.register("certs", script)
    run = start_command("t")
    scenarios.wait(6s)
    run.signal(:int)
    expect run.wait_for_exit(1m) == 130
    expect events_after_signal(run.stdout()) == ["api stopped", "db stopped", "certs {ending}"]
  })
}

test "a job is killed at its own stop_timeout, before db stops, or by a second Ctrl-C" {
  (presses, time, db_ending) = each((1, "6.001s", "stopped"), (2, "4.000s", "had to be killed"))
  with_migrated(() => {
    Exec.register("migrate", Script { ..working_for(30s), ignores_signals: true })
    run = start_command("t")
    scenarios.wait(3s)
    for _ in 0..presses {
      run.signal(:int)
      scenarios.wait(1s)
    }

    expect run.wait_for_exit(1m) == 130
    expect run.stdout().contains("{time}  migrate      had to be killed\n")
    expect run.stdout().contains("{time}  db           {db_ending}\n")
  })
}

test "a job has its timeout, or else a minute, from its own start" {
  (setting, limit) = each((`"timeout": "5s"`, 5s), (`"stop_timeout": "3s"`, 60s))
  is_late = each(false, true)
  with_migrated(() => {
    write_file("stack.json", migrated.replace(`"stop_timeout": "3s"`, setting))
    Exec.register("migrate", working_for(limit + if is_late { 10ms } else { -10ms }))
    expect verdict(run_command("t"))
      == if is_late {
        "3 SETUP FAILED: migrate ran out of time"
      } else {
        "0 PASSED: the test t exited with code 0"
      }
  })
}

test "nothing starts once a job is out of time, and exiting with 0 doesn't make it done" {
  // certs is out of time at 1.5s, when db is launched and migrate isn't. It exits at 3s.
  (stubborn, ending) = each(("certs", "stopped"), ("db", "exited with code 0"))
  with_migrated(() => {
    write_file("stack.json", migrated.replace(`"certs": {`, `"certs": {"timeout": "1.5s", `))
    Exec.register("certs", Script { ..working_for(3s), ignores_signals: stubborn == "certs" })
    Exec.register("db", Script { ..ready_after(1s), ignores_signals: stubborn == "db" })
    result = run_command("t")
    expect verdict(result) == "3 SETUP FAILED: certs ran out of time"
    expect result.stdout.contains("1.500s  certs   ran out of time\n")
    expect result.stdout.contains("3.000s  certs   {ending}\n")
    expect started() == "create certs db"
  })
}

// seed needs db by two ways, and quiet and cache directly. It only needs disk through a service.
const seeded = `
  {
    "jobs": {
      "migrate": {"run": ["migrate"], "needs": ["db"]},
      "index": {"run": ["index"], "needs": ["migrate"]},
      "seed": {"run": ["seed"], "needs": ["cache", "quiet", "index", "migrate"], "timeout": "5s"},
      "warm": {"run": ["warm"], "needs": ["db", "pause"]},
      "pause": {"run": ["pause"]}
    },
    "services": {
      "disk": {"run": ["chatty"], "ready": [{"log": "up"}]},
      "db": {"run": ["db"], "needs": ["disk"], "ready": [{"log": "up"}]},
      "cache": {"run": ["chatty"], "ready": [{"log": "up"}]},
      "quiet": {"run": ["quiet"], "ready": [{"log": "up"}]}
    },
    "tests": {"t": {"run": ["check"], "needs": ["seed", "warm"]}}
  }
  `

// Is ready at once, and then prints a line half way through each of these seconds.
fn chatty(seconds: Int = 9) -> Script {
  var steps: List<exec.ScriptStep> = [:stdout("up\n"), :sleep(500ms)]
  for second in 0..seconds { steps.extend([:stdout("tick {second}\n"), :sleep(1s)]) }
  Script { steps: steps + [:sleep(24h)] }
}

// seed begins at 2s, and warm runs beside it from 4s.
fn with_seeded(scene: fn()) {
  with_stack(seeded, () => {
    for program in ["db", "chatty"] { Exec.register(program, chatty()) }
    for program in ["migrate", "index"] { Exec.register(program, working_for(1s)) }
    Exec.register("quiet", ready_after(0s))
    Exec.register("pause", working_for(4s))
    Exec.register("warm", working_for(30s))
    scene()
  })
}

// The report from its first log on.
fn after_timeline(report: Str) -> Text { report.cut_text("\n\n").1 else "" }

test "a failed job's log is followed by what the services that it needs printed while it ran" {
  with_seeded(() => {
    Exec.register("seed", Script { steps: [:stdout("a\nb\n"), :sleep(3s), :stderr("c")], code: 1 })
    expect after_timeline(run_command("t --log-lines 2").stdout) == """
      Log of seed
        (1 earlier line not shown)
         2.000s  b
         5.000s  c

      Log of db during seed
        (1 earlier line not shown)
         3.500s  tick 3
         4.500s  tick 4

      Log of cache during seed
        (1 earlier line not shown)
         3.500s  tick 3
         4.500s  tick 4

      SETUP FAILED: seed exited with code 1

      """
  })
}

test "the logs of a job that's out of time go on until it ends, even if a service dies first" {
  with_seeded(() => {
    steps: List<exec.ScriptStep> = [:sleep(7s), :stdout("giving up\n")]
    Exec.register("seed", Script { steps, ignores_signals: true })
    Exec.register("db", Script { steps: [:stdout("up\n"), :sleep(8s), :stdout("fatal\n")] })
    expect after_timeline(run_command("t --log-lines 1").stdout) == """
      Log of seed
         9.000s  giving up

      Log of db during seed
         8.000s  fatal

      Log of cache during seed
        (6 earlier lines not shown)
         8.500s  tick 8

      SETUP FAILED: seed ran out of time

      """
  })
}

test "a service's death under a job is the service's failure" {
  with_seeded(() => {
    Exec.register("seed", working_for(each(1s, 2s), code: 1))
    Exec.register("db", Script { steps: [:stdout("up\n"), :sleep(3s)], code: 2 })
    expect after_timeline(run_command("t --log-lines 1").stdout) == """
      Log of db
         0.000s  up

      Log of disk
        (3 earlier lines not shown)
         2.500s  tick 2

      SETUP FAILED: db exited with code 2 before the test began

      """
  })
}

test "after a signal, the report has the log of each job that was running" {
  signal = each(unix.SignalKind.int, :term)
  with_seeded(() => {
    steps: List<exec.ScriptStep> = [:stdout("seeding\n"), :sleep(4s), :stdout("rolled back\n")]
    Exec.register("seed", Script { steps, ignores_signals: true })
    run = start_command("t")
    scenarios.wait(5s)
    run.signal(signal)
    expect run.wait_for_exit(1m) == Int(signal.exit_code())
    expect after_timeline(run.stdout()) == """
      Log of warm
         4.000s  working

      Log of seed
         2.000s  seeding
         6.000s  rolled back

      INTERRUPTED: received SIG{signal.name.upper_ascii()}

      """
  })
}

// db gets ready, and dies of a clash at this time. The test waits for certs, which takes 20s.
fn with_clash_at(time: Duration, scene: fn()) {
  with_migrated(() => {
    steps = ready_after(1s).steps[..3] + [:sleep(time - 2s)] + complaining.steps
    Exec.register_once("db", Script { ..complaining, steps })
    Exec.register("certs", working_for(20s))
    scene()
  })
}

test "a clash runs again the done jobs that it reaches, and restarts what needs them" {
  with_clash_at(6s, () => {
    report = run_command("t").stdout
    [old_port, new_port] = calls_of("db").map(words => words[1]) else panic("two launches")
    expect calls_of("migrate").map(words => words[1]) == [old_port, new_port]
    expect report.replace(old_port, "OLD").replace(new_port, "NEW").contains("""
         6.000s  db       port clash: moving sql from OLD to NEW
         6.000s  create   will run again, since it was given the folder of db
         6.000s  migrate  will run again, since it was given the old address of db.sql
         6.000s  api      will restart, since it needs migrate
         6.000s  api      stopped
         6.000s  create   started
         7.000s  create   done after 1.000s
         7.000s  db       started with sql=NEW
         8.000s  db       ready after 1.000s: log line "up"
         8.000s  migrate  started
        10.000s  migrate  done after 2.000s
        10.000s  api      started
        11.000s  api      ready after 1.000s: log line "up"
        20.000s  certs    done after 20.000s
        20.000s  (test)   started
      """)
  })
}

test "a job's new run has an emptied folder and fresh files, and what it puts in db's is kept" {
  // migrate is running at the first of these times, and done at the second.
  time = each(3s, 6s)
  with_clash_at(time, () => {
    run = start_command("t")
    scenarios.wait(2.5s)
    db_folder = calls_of("create")[0][1]
    own_folder = calls_of("migrate")[0][2]
    certs_folder = calls_of("certs")[0][1]
    for folder in [db_folder, own_folder, certs_folder] { write_file(folder + "/old", "") }
    scenarios.wait(time - 2s)
    expect calls_of("create").size == 2
    write_file(db_folder + "/new", "")
    scenarios.wait(16s)
    expect read_file(db_folder + "/old") is none and read_file(db_folder + "/new") == ""
    expect read_file(own_folder + "/old") is none and read_file(certs_folder + "/old") == ""
    expect read_file(own_folder + "/conf") == "port {calls_of("db")[1][1]}"
    expect run.wait_for_exit(1m) == 0
  })
}

test "a running job that a clash reaches is stopped first, and however it ends, that's no failure" {
  // The clash is at 3s, migrate's timeout is up at 4.5s, and it would be killed at 6s.
  (script, ending) = each(
    (working_for(30s), "3.000s  migrate  stopped"),
    (Script { ..working_for(2s), ignores_signals: true }, "4.000s  migrate  stopped"),
    (
      Script { ..working_for(3s, code: 1), ignores_signals: true },
      "5.000s  migrate  stopped, with exit code 1",
    ),
    (Script { ..working_for(30s), ignores_signals: true }, "6.001s  migrate  had to be killed"),
    (working_for(1s, code: 1), "3.000s  migrate  exited with code 1"),
  )
  with_clash_at(3s, () => {
    write_file("stack.json", migrated.replace(`"migrate": {`, `"migrate": {"timeout": "2.5s", `))
    Exec.register_once("migrate", script)
    result = run_command("t")
    expect result.exit_code == 0 and result.stdout.count("migrate  done") == 1
    expect result.stdout.contains("{ending}\n   {ending.cut(' ').0}  create   started\n")
    expect started() == "create certs db migrate create db migrate api check"
  })
}

test "a job that ends while it waits for its turn to stop just runs again" {
  // migrate is stopped first, from 3s to 6s, and certs ends meanwhile.
  code = each(0, 1)
  with_clash_at(3s, () => {
    write_file("stack.json", migrated.replace(`["certs", `, `["certs", "{{db.sql}}", `))
    Exec.register_once("migrate", Script { ..working_for(30s), ignores_signals: true })
    Exec.register_once("certs", working_for(4s, code))
    result = run_command("t")
    expect result.exit_code == 0 and calls_of("certs").size == 2
    expect result.stdout.contains("4.000s  certs    exited with code {code}\n")
  })
}

test "a clash before a service's launch runs the job that filled its folder again" {
  with_migrated(() => {
    write_file("stack.json", migrated.replace(`["certs", `, `["certs", "{{db.sql.port}}", `))
    run = start_command("t")
    scenarios.wait(500ms)
    stranger = take_port_given_to("certs")
    expect run.wait_for_exit(1m) == 0
    expect started() == "create certs create certs db migrate api check"
    Net.close(stranger)
  })
}

// The slow model of a setup with jobs, which follows the timeline. `in_use` has the services that
// are running and the jobs that are running or done, unless a clash has reached them since. A start
// is counted in lines of the timeline, and an emptying in seconds.
type SetupModel {
  members: List<Member>,
  jobs: List<Node>,
  in_use: Set<Node> = Set(),
  ready: Set<Node> = Set(),
  launches: [Int; 4] = [1; 4],
  starts: [Int; 4] = [0; 4],
  emptyings: [Int; 4] = [0; 4],
  announcements: Map<Node, List<Text>> = Map(),
}

fn SetupModel.follow(edit self, setup: Str) {
  for place, line in setup.lines() {
    [time, subject, event, ..] = line.words().list() else continue
    if subject == "gate" { continue }
    node = node_named(subject)
    match event {
      "started" => {
        expect @in_use.add(node) and @members[node].needs.all(need => @ready.has(need))
        @starts[node] = place
      }
      "ready" | "done" => {
        expect @in_use.has(node) and @ready.add(node) and (event == "done") == @jobs.has(node)
      }
      "port" => @clash(node, time.cut('.').0.to_int() else panic("it's a time"))
      "will" => expect (@announcements.swap_remove(node) else []).any(text => line.ends_with(text))
      else => {}
    }
  }
}

fn SetupModel.clash(edit self, clashed: Node, second: Int) {
  reached = restarted_with(clashed, @in_use, @members)
  @in_use = @in_use.difference(reached)
  @ready = @ready.difference(reached)
  for node in reached {
    @launches[node] += 1
    @emptyings[node] = second
    if node == clashed { continue }
    fate = if @jobs.has(node) { "will run again" } else { "will restart" }
    reasons = fair_reasons(node, clashed, reached, @members)
    @announcements[node] = reasons.map(reason => "{fate}, since {reason}")
  }
}

// A job has no address to mention.
fn without_addresses_of(jobs: [Node], members: [Member]) -> List<Member> {
  members.map(member => Member { ..member, mentions: member.mentions.filter(n => not jobs.has(n)) })
}

fn nodes_marked(marks: [Bool; 4]) -> List<Node> {
  all: List<Node> = [0, 1, 2, 3]
  all.filter(node => marks[node])
}

// A service may clash after it's ready, when jobs have already used it.
fn register_clashing(members: [Member], jobs: [Node]) {
  for at, member in members {
    if jobs.has(at) {
      Exec.register("s{at}", working_for(Duration.from_seconds(member.pause)))
      continue
    }

    fate: Fate = if member.fate is :clashes and member.pause % 2 == 0 {
      :clashes_when_ready
    } else {
      member.fate
    }

    Exec.register_once("s{at}", Member { ..member, fate }.first_launch())
    Exec.register("s{at}", ready_after(1s))
  }
}

// Members come and go on whole seconds, and each folder gets a note in between, until nothing has
// started for longer than any pause. Returns how many each was given, and those that it still has.
fn leave_notes() -> (Int, List<List<Int>>) {
  scenarios.wait(500ms)
  [top] = io.list_names("/tmp") else panic("there's one run")
  var seconds = 0, last_start = 0
  while seconds < last_start + 5 {
    for at in 0..4 { write_file("/tmp/{top}/s{at}/{seconds}", "") }
    calls = Exec.calls.size
    scenarios.wait(1s)
    seconds += 1
    if Exec.calls.size > calls { last_start = seconds }
  }

  kept =
    List.filled_by(4, at => io.list_names("/tmp/{top}/s{at}").filter_map(name => name.to_int()))
  (seconds, kept.map(notes => notes.sorted()))
}

test "the test finds each job's work current, and a job only runs again for a clash" (
  drawn: [Member; 4],
  is_job: [Bool; 4],
) {
  set_time_limit(120s)
  jobs = nodes_marked(is_job)
  members = without_addresses_of(jobs, clashing_members(drawn))

  // The gate keeps the test waiting until the clashes are over.
  gate = `"gate": {"run": ["gate"], "timeout": "1h"}` + if jobs.is_empty() { "" } else { ", " }
  source = drawn_stack(members, [0, 1, 2, 3], jobs)
    .replace(`"jobs": {`, `"jobs": {` + gate)
    .replace(`["check"], "needs": [`, `["check"], "needs": ["gate", `)
  with_stack(source, () => {
    register_clashing(members, jobs)
    Exec.register("gate", working_for(3m))
    Exec.register("check", Script {})
    run = start_command("t")
    (seconds, kept) = leave_notes()
    expect run.wait_for_exit(1h) == 0

    var model = SetupModel { members, jobs }
    model.follow(run.stdout().cut_text("(test)").0)
    expect model.ready.size == 4 and model.announcements.is_empty()
    for at, member in members {
      expect calls_of("s{at}").size == model.launches[at]
      ports = member.mentions.map(other => calls_of("s{other}").last()?.get(1))
      expect calls_of("s{at}").last() is some(words)
        and words.last_items(ports.size).map(word => some(word)) == ports
      expect member.needs.all(need => model.starts[need] < model.starts[at])

      since = model.emptyings[at]
      expect kept[at] == List.filled_by(seconds - since, n => since + n)
      began = last_second(run.stdout(), at, ["started"])
      expect member.folders.all(owner => model.emptyings[owner] <= began)
    }
  })
}

test "the rules hold for any stack with jobs, whichever of its members fail" (
  drawn: [Member; 4],
  is_job: [Bool; 4],
  wanted: List<Node>,
) {
  jobs = nodes_marked(is_job)
  members = without_addresses_of(jobs, without_circles(drawn))
  needed = leads_to(members, wanted)
  with_stack(drawn_stack(members, wanted, jobs), () => {
    for at, member in members {
      if is_job[at] {
        pause = Duration.from_seconds(member.pause)
        Exec.register("s{at}", working_for(pause, code: Int(member.fate is :dies)))
      } else {
        Exec.register_once("s{at}", member.first_launch())
        Exec.register("s{at}", ready_after(1s))
      }
    }

    Exec.register("check", Script { steps: [:sleep(2.5s)] })
    result = run_command("t")
    expect result.stderr == "" and result.exit_code is 0 | 3
    has_begun = expect_rules_kept(result, members, needed)
    if jobs.any(job => needed.has(job) and members[job].fate is :dies) { expect not has_begun }
    if not has_begun { expect result.exit_code == 3 }
    if needed.all(node => members[node].fate is :lives | :clashes) { expect result.exit_code == 0 }
  })
}

// The first try begins at 3s, and each has a minute.
fn with_retries(retries: Int, scene: fn()) {
  with_shop(() => {
    write_file("stack.json", shop.replace(`"1m"`, `"1m", "retries": ` + "{retries}"))
    scene()
  })
}

test "a test that fails or runs out of time is tried again, until it passes" {
  with_retries(3, () => {
    Exec.register_once("check", working_for(10s, code: 7))
    Exec.register_once("check", working_for(1h))
    Exec.register("check", working_for(59s))
    result = run_command("orders")
    expect result.exit_code == 0 and result.stdout.ends_with("""
         3.000s  (test)  started try 1 of 4
        13.000s  (test)  exited with code 7
        13.200s  (test)  started try 2 of 4
        73.202s  (test)  ran out of time
        73.402s  (test)  started try 3 of 4
       132.402s  (test)  exited with code 0
       132.602s  api     stopped
       132.602s  queue   stopped
       132.602s  db      stopped

      PASSED: the test orders exited with code 0 on try 3 of 4

      """)
    expect started() == "db queue api check check check"
  })
}

test "a test that never passes has the result of its last try" {
  (retries, last_try) = each((0, ""), (2, " on try 3 of 3"), (100, " on try 101 of 101"))
  with_retries(retries, () => {
    for _ in 0..retries { Exec.register_once("check", Script { code: 1 }) }
    Exec.register_once("check", working_for(1h))
    expect verdict(run_command("orders")) == "1 FAILED: the test orders ran out of time{last_try}"
    expect calls_of("check").size == 1 + retries
  })
}

test "a try that can't be started fails the setup, and is the last" {
  failures = each(0, 1)
  with_retries(2, () => {
    for _ in 0..failures { Exec.register_once("check", Script { code: 1 }) }
    Exec.register_once("check", Script { runnable: false })
    problem = "couldn't be started (it isn't a program, and has no #! line)"
    expect verdict(run_command("orders"))
      == "3 SETUP FAILED: the test orders {problem} on try {failures + 1} of 3"
    expect calls_of("check").size == failures + 1
  })
}

test "a death during a try or just after it fails the setup, even with a complaint about a port" {
  // The tries of 10s begin at 5s and 15.2s, and db is launched at 1s.
  (time, tries) = each((6s, 1), (15s, 1), (15.1s, 1), (16s, 2), (25.3s, 2))
  with_clash_at(time, () => {
    write_file("stack.json", migrated.replace(`["check"]`, `["check"], "retries": 2`))
    Exec.register("certs", working_for(1s))
    Exec.register_once("check", working_for(10s, code: 1))
    expect verdict(run_command("t")) == "3 SETUP FAILED: db exited with code 1 during the test"
    expect started() == "create certs db migrate api" + " check".repeat(tries)
  })
}

test "no try begins after a signal" {
  signal = each(unix.SignalKind.int, :term, :hup)

  // The first try is out of time at 63s and ends at 68s, and the second begins at 68.2s.
  (time, tries) = each((5s, 1), (65s, 1), (68.1s, 1), (68.199s, 1), (69s, 2))
  with_retries(2, () => {
    Exec.register("check", Script { ..working_for(65s), ignores_signals: true })
    run = start_command("orders")
    scenarios.wait(time)
    run.signal(signal)
    expect run.wait_for_exit(1m) == Int(signal.exit_code()) and calls_of("check").size == tries
    expect run.stdout().ends_with("INTERRUPTED: received SIG{signal.name.upper_ascii()}\n")
  })
}

test "a try has the same settings as the one before, and finds the stack as that left it" {
  with_migrated(() => {
    settings = `["check", "{{db.dir}}"], "env": {"DB": "{{db.sql}}"}, "retries": 1`
    write_file("stack.json", migrated.replace(`["check"]`, settings))
    Exec.register_once("check", working_for(10s, code: 1))
    run = start_command("t")
    scenarios.wait(6s)
    files = [calls_of("check")[0][1] + "/rows", calls_of("migrate")[0][2] + "/conf"]
    for file in files { write_file(file, "from try 1") }
    scenarios.wait(10s)
    expect started() == "create certs db migrate api check check"
    expect files.all(file => read_file(file) == "from try 1") and Exec.calls[5] == Exec.calls[6]
    for start in Exec.start_settings[5..] {
      expect start.settings.map(each => "{each.name}={each.value}")
        == ["DB=127.0.0.1:{calls_of("db")[0][1]}"]
    }

    expect run.wait_for_exit(1m) == 0
  })
}

test "each failed try comes with what the services printed during it, even if a later one passes" {
  // The tries begin at 0s, 3.2s and 4.4s. api is silent in all of them, and queue in the second.
  (code, last_log, last_line) = each(
    (0, "", "PASSED: the test orders exited with code 0 on try 3 of 3"),
    (
      1,
      "Log of db during try 3\n   4.500s  tick 4\n\n",
      "FAILED: the test orders exited with code 1 on try 3 of 3",
    ),
  )
  with_retries(2, () => {
    Exec.register("db", chatty())
    Exec.register("api", ready_after(0s))
    steps: List<exec.ScriptStep> = [:stdout("up\n"), :sleep(3.1s), :stdout("late\n"), :sleep(1h)]
    Exec.register("queue", Script { steps })
    Exec.register_once("check", Script { steps: [:sleep(3s)], code: 1 })
    Exec.register_once("check", Script { steps: [:sleep(1s)], code: 1 })
    Exec.register("check", Script { steps: [:sleep(500ms)], code })
    expect after_timeline(run_command("orders --log-lines 2").stdout) == """
      Log of db during try 1
        (1 earlier line not shown)
         1.500s  tick 1
         2.500s  tick 2

      Log of queue during try 1
         3.100s  late

      Log of db during try 2
         3.500s  tick 3

      {last_log}{last_line}

      """
  })
}

fn log_titles(report: Str) -> List<Text> {
  report.lines().filter_map(line => line.strip_prefix("Log of ").map(title => "{title}"))
}

test "a failed try's logs are shown if a signal ends the run, and a stopped try's aren't" {
  // The first try is out of time at 2s and ends at 4s, and the second begins at 4.2s.
  (time, titles) =
    each((1s, ""), (3s, "db during try 1"), (4.1s, "db during try 1"), (5s, "db during try 1"))
  with_shop(() => {
    write_file("stack.json", shop.replace(`"1m"`, `"2s", "retries": 2`))
    Exec.register("db", chatty())
    for program in ["queue", "api"] { Exec.register(program, ready_after(0s)) }
    Exec.register_once("check", Script { ..working_for(4s), ignores_signals: true })
    run = start_command("orders")
    scenarios.wait(time)
    run.signal(:int)
    expect run.wait_for_exit(1m) == 130 and log_titles(run.stdout()).join(", ") == titles
  })
}

// What a try does, if nothing stops it. One that ends takes 2s, and one that hangs gets 3s.
table Attempt | seconds: Int | ending: Str {
  passes      | 2            | "exited with code 0"
  exits       | 2            | "exited with code 1"
  hangs       | 3            | "ran out of time"
  lingers     | 5            | "ran out of time"
}

fn Attempt.script(self) -> Script {
  match self {
    :passes => Script { steps: [:sleep(2s)] }
    :exits => Script { steps: [:sleep(2s)], code: 1 }
    :hangs => Script { steps: [:sleep(1h)] }
    :lingers => Script { steps: [:sleep(5s)], ignores_signals: true }
  }
}

// The slow model of a test with retries, which has a second to settle after each try. Returns how
// many tries begin, how many of those fail, and the report's last line.
fn model_of_tries(attempts: [Attempt], retries: Int, death: Duration) -> (Int, Int, Text) {
  var clock = 0s
  for earlier, attempt in attempts {
    tries = earlier + 1
    clock += Duration.from_seconds(attempt.seconds)
    has_failed = attempt is not :passes
      and death > clock - if attempt is :lingers { 2s } else { 0s }
    failures = earlier + Int(has_failed)
    clock += 1s
    if death < clock {
      return (tries, failures, "3 SETUP FAILED: queue exited with code 1 during the test")
    }

    reason = "the test orders {attempt.ending} on try {tries} of {1 + retries}"
    if attempt is :passes { return (tries, failures, "0 PASSED: {reason}") }
    if earlier == retries { return (tries, failures, "1 FAILED: {reason}") }
  }

  panic("there's an attempt for every try")
}

type FewRetries = Int where 1 <= it <= 4
type DeathSecond = Int where 0 <= it <= 40

test "any run of tries goes as the model says, whenever a service dies" (
  attempts: [Attempt; 5],
  retries: FewRetries,
  second: DeathSecond,
) {
  death = Duration.from_seconds(second) + 750ms
  (tries, failures, last_line) = model_of_tries(attempts, retries, death)
  with_shop(() => {
    settings = `"3s", "settle_time": "1s", "retries": ` + "{retries}"
    write_file("stack.json", shop.replace(`"1m"`, settings))
    Exec.register("db", chatty(seconds: 30))
    Exec.register("queue", Script { steps: [:stdout("up\n"), :sleep(death)], code: 1 })
    Exec.register("api", ready_after(0s))
    for attempt in attempts { Exec.register_once("check", attempt.script()) }
    result = run_command("orders")
    expect verdict(result) == last_line and started() == "db queue api" + " check".repeat(tries)
    expect log_titles(result.stdout).filter(title => title != "queue")
      == List.filled_by(failures, at => "db during try {at + 1}")

    // Each try has ended before the next one starts.
    events = result.stdout.lines().filter(line => line.contains("(test)"))
    expect events.map(line => line.contains("started"))
      == List.filled_by(2 * tries, at => at % 2 == 0)
  })
}

test "there's no other try while one has left a process running, but an older process is no bar" {
  (appears_at, is_running, tries) =
    each((1s, true, 3), (5s, false, 3), (5s, true, 1), (15s, true, 2))
  with_retries(2, () => {
    Exec.register("check", Script { steps: [:sleep(10s)], code: 1 })
    run = start_command("orders")
    scenarios.wait(appears_at)
    Exec.orphans.push(exec.Orphan { pid: 9999, is_running })
    expect run.wait_for_exit(1m) == 1 and calls_of("check").size == tries
    expect run.stdout().ends_with("exited with code 1 on try {tries} of 3\n")
    refusal = "(test)  won't be tried again, since part of try {tries} may still be running\n"
    expect run.stdout().contains(refusal) == (tries < 3)
  })
}

test "there's no other try if there's no telling what one has left running" {
  // The look that fails is the one before the first try, or the one after it.
  time = each(1s, 5s)
  with_retries(2, () => {
    Exec.register("check", Script { steps: [:sleep(10s)], code: 1 })
    run = start_command("orders")
    scenarios.wait(time)
    Exec.adopted.answer_next(:failed(:busy))
    expect run.wait_for_exit(1m) == 1
    expect run.stdout().ends_with("\nFAILED: the test orders exited with code 1 on try 1 of 3\n")
  })
}

type FewPorts = Int where 5000 <= it < 5004

// A run is offered these ports first, and may have a clash. Or the oldest run is ended.
type Happening = run(offers: List<FewPorts>, clashes: Bool) | sigterm | sigkill

// Has the system offer these ports until one isn't held, and then `spare`. Returns that one.
fn offer_ports(offers: [FewPorts], held: [Int], spare: Int) -> Int {
  for number in offers {
    net.LocalPort.of_conn.answer_next(number)
    if not held.has(number) { return number }
  }

  net.LocalPort.of_conn.answer_next(spare)
  spare
}

test "a port goes to another run exactly once its own has ended, and no run waits for that" (
  happenings: [Happening; 6],
) {
  with_stack(wired.replace(`"{{api.web}}"]`, `"{{db.sql}}"]`), () => {
    Exec.register("db", ready_after(0s))
    Exec.register("check", Script { steps: [:sleep(1h)] })
    var runs = List<(scenarios.HostProcess, List<Int>)>()
    for at, happening in happenings {
      if happening is :run(offers, clashes) {
        if clashes { Exec.register_once("db", complaining) }
        var given = List<Int>()
        for launch in 0..=Int(clashes) {
          held = given + runs.flat_map(run => run.1)
          given.push(offer_ports(offers, held, spare: 6000 + 2 * at + launch))
        }

        earlier = Exec.calls.size
        runs.push((start_command("t"), given))
        scenarios.wait(1s)
        expect Exec.calls[earlier..].map(words => words.join(" "))
          == given.map(port => "db {port}") + ["check 127.0.0.1:{given[given.size - 1]}"]
      } else if not runs.is_empty() {
        (oldest, _) = runs.remove(0)
        oldest.signal(if happening is :sigkill { :kill } else { :term })
        expect oldest.wait_for_exit(1s) is not none
      }
    }
  })
}

test "the report of a death has the log of the crash that caused it" {
  with_shop(() => {
    // db has closed its connections by 5s, and takes a while longer to exit.
    fatal: List<exec.ScriptStep> = [
      :sleep(5s),
      :stdout("fatal: the index is corrupt\n"),
      :sleep(1s),
    ]
    Exec.register("db", Script { steps: [:stdout("up\n")] + fatal, code: 1 })
    Exec.register("queue", ready_after(0s))
    lost: List<exec.ScriptStep> = [:stdout("up\n"), :sleep(5.1s), :stdout("lost the database\n")]
    Exec.register("api", Script { steps: lost, code: 1 })
    result = run_command("orders --log-lines 1")
    expect result.exit_code == 3 and after_timeline(result.stdout) == """
      Log of api
        (1 earlier line not shown)
         5.100s  lost the database

      Log of db
        (1 earlier line not shown)
         5.000s  fatal: the index is corrupt

      Log of queue
        (1 earlier line not shown)
         0.000s  up

      SETUP FAILED: api exited with code 1 during the test

      """
  })
}

// It's still there 9s after its launch, even if it's told to stop at once.
fn with_last_words(words: Str) -> Script {
  Script { steps: [:sleep(9s), :stdout(words), :sleep(24h)], ignores_signals: true }
}

// What a service's launch ends by printing. Launches are counted from 1.
fn Member.last_words(self, launch: Int) -> Text {
  if @fate is :clashes and launch == 1 { return "EADDRINUSE" }
  if @pause == 3 { "" } else { "launch-{launch}" }
}

fn Member.register_launches(self, name: Str, dies: Bool) {
  for launch in 1..=5 {
    words = @last_words(launch)
    pause = Duration.from_seconds(if words == "EADDRINUSE" { @pause } else { 3 * @pause }) + 250ms
    ending = Script { steps: [:sleep(pause), :stdout(words)], code: 1, ignores_signals: true }
    Exec.register_once(
      name,
      if dies or words == "EADDRINUSE" { ending } else { with_last_words(words) },
    )
  }
}

// The name and the last word of each log, but for those from before a clash.
fn log_endings(report: Str) -> List<Text> {
  after_timeline(report).split_text("\n\n").filter_map(log => match log.words().list() {
    ["Log", "of", _, "before", ..] => none
    ["Log", "of", name, ..] => "{name} {log.words().last() else ""}"
    else => none
  })
}

test "a service's failure comes with the whole latest log of each service that it leads to" (
  drawn: [Member; 4],
  is_job: [Bool; 4],
  culprit: Node,
  dies: Bool,
) {
  jobs = nodes_marked(is_job).filter(node => node != culprit)
  members = without_addresses_of(jobs, clashing_members(drawn))
  limit = if dies { "1m" } else { "500ms" }
  source = drawn_stack(members, [0, 1, 2, 3], jobs)
    .replace(`{"log": "up"}`, `{"command": {"run": ["ping"], "times": 1}}`)
    .replace("\"run\": [\"s{culprit}\"", "\"start_timeout\": \"{limit}\", \"run\": [\"s{culprit}\"")
  with_stack(source, () => {
    for at, member in members {
      if jobs.has(at) {
        Exec.register("s{at}", working_for(1s))
      } else {
        member.register_launches("s{at}", dies: dies and at == culprit)
      }
    }

    // A service is only ready after any clash of its own, which in the test would be a death.
    Exec.register("ping", working_for(5s))
    Exec.register("check", working_for(1h))
    result = run_command("t")
    expect verdict(result).starts_with("3 SETUP FAILED: s{culprit} ")

    var by_latest_start = List<Node>()
    for words in Exec.calls.filter(words => words[0].starts_with("s")) {
      node = node_named(words[0])
      by_latest_start = by_latest_start.filter(other => other != node) + [node]
    }

    used = leads_to(members, [culprit])
    others =
      by_latest_start.filter(node => used.has(node) and node != culprit and not jobs.has(node))
    expect log_endings(result.stdout) == ([culprit] + others).filter_map(node => {
      words = members[node].last_words(calls_of("s{node}").size)
      if words != "" {
        "s{node} {words}"
      } else if node == culprit {
        "s{node} nothing)"
      } else {
        none
      }
    })
  })
}

test "a service that can't be started, or gives up on its clashes, comes with no other's log" {
  (script, clash_logs) = each((Script { runnable: false }, 0), (complaining, 3))
  with_clashing(() => {
    Exec.register("db", script)
    expect log_titles(run_command("t").stdout)
      == List<Text>.filled(clash_logs, "db before its port clash") + ["db"]
  })
}

// Makes the port unusable, with nothing listening there, as a lingering connection does.
fn linger_on(port: Str) -> net.Conn {
  number = net.Port.of(port.to_int() else panic("it's a number")) else panic("it's a port")
  :ok(socket) = Sockets.open(:ipv4) else panic("there's a socket to spare")
  expect Sockets.bind(socket, "127.0.0.1", number) is :done
  socket
}

// Each launch lasts for at least a second, even if it's told to stop.
fn register_slow_to_go(members: [Member], jobs: [Node]) {
  for at, member in members {
    pause = Duration.from_seconds(1 + member.pause)
    script = if jobs.has(at) { working_for(pause) } else { ready_after(pause) }
    Exec.register("s{at}", Script { ..script, ignores_signals: true })
    if member.fate is :clashes and not jobs.has(at) {
      steps = [:sleep(pause)] + complaining.steps
      Exec.register_once("s{at}", Script { ..complaining, steps, ignores_signals: true })
    }
  }
}

test "ports that launches leave unusable cost no retry, and no more than one restart for a clash" (
  drawn: [Member; 4],
  is_job: [Bool; 4],
  lingers: [Bool; 4],
) {
  jobs = nodes_marked(is_job).filter(node => not lingers[node])
  members = without_addresses_of(jobs, clashing_members(drawn))

  // Each service has just the retries that its real clash takes.
  var source = drawn_stack(members, [0, 1, 2, 3], jobs).replace(`"port_retries": 1, `, "")
  for at in nodes_marked([true; 4]).filter(node => not jobs.has(node)) {
    run = "\"run\": [\"s{at}\""
    source = source.replace(run, "\"port_retries\": {Int(members[at].fate is :clashes)}, {run}")
  }

  with_stack(source.replace(`"run"`, `"stop_timeout": "1s", "run"`), () => {
    register_slow_to_go(members, jobs)
    Exec.register("check", Script {})
    run = start_command("t")
    var unusable = Map<Text, net.Conn>()
    while run.wait_for_exit(500ms) is none {
      for node in nodes_marked(lingers) {
        [_, port, ..] = calls_of("s{node}").last() else continue
        if not unusable.has(port) { unusable[port] = linger_on(port) }
      }
    }

    report = run.stdout()
    expect run.exit_code() == 0
    expect expect_rules_kept(CommandResult { stdout: report }, members, Set.of([0, 1, 2, 3]))
    for at, member in members {
      launches = calls_of("s{at}")
      expect launches.size <= 1 + report.count("port clash:")
      ports = member.mentions.map(other => calls_of("s{other}").last()?.get(1))
      expect launches.last() is some(words)
        and words.last_items(ports.size).map(word => some(word)) == ports

      // Only a port that's unusable is left, and the timeline tells of each move.
      if jobs.has(at) { continue }
      moves = Set.of(launches.map(words => words[1])).size - 1
      told = report.lines().filter(line => line.contains(" s{at} ") and line.contains(" moving p "))
      expect told.size == moves
      if lingers[at] {
        expect moves == launches.size - 1
      } else {
        expect told.all(line => line.contains("port clash:"))
      }
    }
  })
}

test "a NUL in a variable, or an empty program name, is a mistake in the stack file" {
  (good, bad, message) = each(
    (
      `"run": ["api"]`,
      `"run": ["api"], "env": {"KEY": "a\u0000b"}`,
      "line 3: services.api.env.KEY: can't have a NUL",
    ),
    (`["check"]`, `["", "up"]`, "line 8: tests.orders.run: must name a program"),
  )
  with_shop(() => {
    write_file("stack.json", shop.replace(good, bad))
    expect run_command("orders")
      == CommandResult { exit_code: 2, stderr: "teststack: stack.json: {message}\n" }
    expect started() == ""
  })
}
