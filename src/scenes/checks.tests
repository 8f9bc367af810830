// What makes a service ready.
import exec { Script }
import server/scenarios { CommandResult, run_command, start_command, write_file }
import /src/main { with_stack }
import ./helpers/programs { ready_after, started }
import ./helpers/reports { verdict }
import ./helpers/stacks { with_log_check }

with scenarios

const probed = `
  {
    "services": {
      "db": {
        "run": ["db"],
        "ready": [{"file": "db.pid"}, {"command": {"run": ["ping"], "every": "1s"}}],
        "start_timeout": "20s"
      }
    },
    "tests": {"t": {"run": ["check"], "needs": ["db"]}}
  }
  `

// db.pid is there from an earlier run, and is written again after 5s.
fn run_probed() -> Text {
  Exec.register("db", ready_after(0s))
  Exec.register("check", Script {})
  write_file("db.pid", "7")
  run = start_command("t")
  scenarios.wait(5s)
  expect started() == "db"
  write_file("db.pid", "81")
  _ = run.wait_for_exit(1m)
  run.stdout()
}

test "a new file and then three good probes in a row make a service ready" {
  with_stack(probed, () => {
    for code in [0, 0, 1] { Exec.register_once("ping", Script { code }) }
    Exec.register("ping", Script {})
    expect run_probed().contains("file db.pid, then command ping (3 in a row)")
    expect started() == "db ping ping ping ping ping ping check"
  })
}

test "a service that never answers is reported with its last failure" {
  (script, why) = each(
    (Script { steps: [:stderr("no route\n")], code: 2 }, "it exited with code 2: no route"),
    (Script { steps: [:sleep(1h)] }, "it ran out of time"),
  )
  with_stack(probed, () => {
    Exec.register("ping", script)
    expect run_probed().ends_with(
      "db wasn't ready within 20s (waiting for command ping, 0 of 3 in a row, last failure: {why})\n"
    )
  })
}

test "a log check finds a line that has colors in it" {
  with_log_check("server ready", [:stdout("\u{1b}[32mserver\u{1b}[0m ready\n")], () => {
    expect verdict(run_command("t")) == "0 PASSED: the test t exited with code 0"
  })
}

test "a log check skips a color with colons and the ESC(B of tput sgr0, but no other such sequence" {
  (text, output, exit_code) = each(
    ("ready", "\u{1b}[38:5:2mready\u{1b}[0m\n", 0),
    ("server ready", "\u{1b}[32mserver\u{1b}(B\u{1b}[m ready\n", 0),
    ("ready", "loading\u{1b}(Bready\n", 0),
    ("Bready", "loading\u{1b}(Bready\n", 3),
    ("server ready", "server\u{1b}(A ready\nserver\u{1b})B ready\nserver\u{1b}(1B ready\n", 3),
  )
  with_log_check(text, [:stdout(output)], () => { expect run_command("t").exit_code == exit_code })
}

test "a log check skips a terminal code that's split between writes" {
  steps: List<exec.ScriptStep> = [
    :stdout("server\u{1b}[1;"),
    :sleep(200ms),
    :stdout("32m\u{1b}[?25h rea"),
    :sleep(200ms),
    :stdout("dy\n"),
  ]
  with_log_check("server ready", steps, () => {
    expect run_command("t").stdout.contains("db      ready after 0.400s")
  })
}

test "a log check's text can't be empty, or have a newline or an ESC" {
  (text, why) = each(
    (`\u001b[32mready`, "can't have an ESC, since terminal codes are skipped"),
    (`ready\u001b`, "can't have an ESC, since terminal codes are skipped"),
    (`ready\n`, "must be part of one line"),
    ("", "must be part of one line"),
  )
  with_log_check(text, [:stdout("ready\n")], () => {
    stderr = "teststack: stack.json: line 3: services.db.ready[0].log: {why}\n"
    expect run_command("t") == CommandResult { exit_code: 2, stderr }
    expect started() == ""
  })
}

test "a service that prints \"already\" isn't ready until it prints \"ready\"" {
  steps: List<exec.ScriptStep> = [
    :stdout("data folder already exists\n"),
    :sleep(500ms),
    :stdout("ready\n"),
  ]
  with_log_check("ready", steps, () => {
    result = run_command("t")
    expect result.exit_code == 0 and result.stdout.contains("0.500s  (test)  started")
  })
}

test "a log check's text doesn't count inside a word, or in another case" {
  steps: List<exec.ScriptStep> = [:stdout("al"), :sleep(200ms), :stdout("ready\n2ready\nReady\n")]
  with_log_check("ready", steps, () => {
    expect verdict(run_command("t"))
      == `3 SETUP FAILED: db wasn't ready within 3s (waiting for log line "ready")`
  })
}

test "a log check's text counts anywhere else, whatever follows it" {
  (text, output) = each(
    ("ready", "already loaded, so ready"),
    ("ready", "loading\u{1b}[2Kready\n"),
    (":8080", "on localhost:8080\n"),
    ("listen", "db_listening\n"),
  )
  with_log_check(text, [:stdout(output)], () => { expect run_command("t").exit_code == 0 })
}
