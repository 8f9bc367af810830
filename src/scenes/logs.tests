// Which logs a report gets.
import exec { Script }
import unix
import server/scenarios { run_command, start_command }
import /src/main { with_stack }
import ./helpers/drawn {
  Member, Node, as_services, clashing_members, drawn_stack, node_named, register_launches,
}
import ./helpers/models { leads_to }
import ./helpers/programs { calls_of, chatty, complaining, ready_after, started, working_for }
import ./helpers/reports { after_timeline, log_titles, logs_in, verdict }
import ./helpers/stacks { change_stack, with_clashing, with_migrated, with_retries, with_shop }

with scenarios

test "a failed test comes with what was logged while it ran" {
  with_shop(() => {
    steps: List<exec.ScriptStep> = [:stdout("up\n"), :sleep(5s), :stderr("a\nb\nc\n"), :sleep(1h)]
    Exec.register("api", Script { steps })
    Exec.register("check", Script { steps: [:sleep(10s)], code: 7 })
    result = run_command("orders --log-lines 2")
    expect verdict(result) == "1 FAILED: the test orders exited with code 7"
    expect result.stdout.count("Log of") == 1
    expect result.stdout.contains(
      "Log of api during the test\n  (1 earlier line not shown)\n   7.000s  b\n   7.000s  c\n"
    )
  })
}

test "a failed test's logs include a line that began before it" {
  with_shop(() => {
    steps: List<exec.ScriptStep> = [
      :stdout("up\n> "),
      :sleep(5s),
      :stdout("no table\n"),
      :sleep(1h),
    ]
    Exec.register("api", Script { steps })
    Exec.register("check", Script { steps: [:sleep(10s)], code: 1 })
    expect run_command("orders").stdout.contains("api during the test\n   2.000s  > no table\n")
  })
}

test "a failed test's logs have just the lines that were added to while it ran" (
  before: List<Bool>,
  during: List<Bool>,
) {
  earlier = "up" + before.map(ends_line => if ends_line { "\n" } else { "b" }).join("")
  later = during.map(ends_line => if ends_line { "\n" } else { "d" }).join("")
  unfinished = earlier.cut_last('\n').1 else earlier
  expected = if later.is_empty() { "" } else { unfinished + later }
  with_shop(() => {
    Exec.register("api", Script {
      steps: [:stdout(earlier), :sleep(5s), :stdout(later), :sleep(1h)],
    })

    Exec.register("check", Script { steps: [:sleep(10s)], code: 1 })
    report = run_command("orders --log-lines {during.size + 1}").stdout
    lines =
      logs_in(report).filter(log => log.title == "api during the test").flat_map(log => log.lines)
    expect lines.map(line => line.words().get(1) else "") == expected.lines()
  })
}

test "a failed test's report has no job's log" {
  with_migrated(() => {
    Exec.register("check", Script { code: 1 })
    result = run_command("t")
    expect result.exit_code == 1 and not result.stdout.contains("working")
  })
}

test "each failed try comes with what the services printed during it, even if a later one passes" {
  // The tries begin at 0s, 3.2s and 4.4s. api is silent in all of them, and queue in the second.
  (code, last_log, last_line) = each(
    (0, "", "PASSED: the test orders exited with code 0 on try 3 of 3"),
    (
      1,
      "Log of db during try 3\n   4.500s  tick 4\n\n",
      "FAILED: the test orders exited with code 1 on try 3 of 3",
    ),
  )
  with_retries(2, () => {
    Exec.register("db", chatty())
    Exec.register("api", ready_after(0s))
    steps: List<exec.ScriptStep> = [:stdout("up\n"), :sleep(3.1s), :stdout("late\n"), :sleep(1h)]
    Exec.register("queue", Script { steps })
    Exec.register_once("check", Script { steps: [:sleep(3s)], code: 1 })
    Exec.register_once("check", Script { steps: [:sleep(1s)], code: 1 })
    Exec.register("check", Script { steps: [:sleep(500ms)], code })
    expect after_timeline(run_command("orders --log-lines 2").stdout) == """
      Log of db during try 1
        (1 earlier line not shown)
         1.500s  tick 1
         2.500s  tick 2

      Log of queue during try 1
         3.100s  late

      Log of db during try 2
         3.500s  tick 3

      {last_log}{last_line}

      """
  })
}

test "a failed try's logs are shown if a signal ends the run, and a stopped try's aren't" {
  // The first try is out of time at 2s and ends at 4s, and the second begins at 4.2s.
  (time, titles) =
    each((1s, ""), (3s, "db during try 1"), (4.1s, "db during try 1"), (5s, "db during try 1"))
  with_shop(() => {
    change_stack(`"1m"`, `"2s", "retries": 2`)
    Exec.register("db", chatty())
    for program in ["queue", "api"] { Exec.register(program, ready_after(0s)) }
    Exec.register_once("check", Script { ..working_for(4s), ignores_signals: true })
    run = start_command("orders")
    scenarios.wait(time)
    run.signal(:int)
    expect run.wait_for_exit(1m) == 130 and log_titles(run.stdout()).join(", ") == titles
  })
}

test "the report of a death has the log of the crash that caused it" {
  with_shop(() => {
    // db has closed its connections by 5s, and takes a while longer to exit.
    fatal: List<exec.ScriptStep> = [
      :sleep(5s),
      :stdout("fatal: the index is corrupt\n"),
      :sleep(1s),
    ]
    Exec.register("db", Script { steps: [:stdout("up\n")] + fatal, code: 1 })
    Exec.register("queue", ready_after(0s))
    lost: List<exec.ScriptStep> = [:stdout("up\n"), :sleep(5.1s), :stdout("lost the database\n")]
    Exec.register("api", Script { steps: lost, code: 1 })
    result = run_command("orders --log-lines 1")
    expect result.exit_code == 3 and after_timeline(result.stdout) == """
      Log of api
        (1 earlier line not shown)
         5.100s  lost the database

      Log of db
        (1 earlier line not shown)
         5.000s  fatal: the index is corrupt

      Log of queue
        (1 earlier line not shown)
         0.000s  up

      SETUP FAILED: api exited with code 1 during the test

      """
  })
}

// What a service's launch ends by printing. Launches are counted from 1.
fn last_words(member: Member, launch: Int) -> Text {
  if member.fate is :clashes and launch == 1 { return "EADDRINUSE" }
  if member.pause == 3 { "" } else { "launch-{launch}" }
}

// A service that neither clashes nor dies is still there 9s after its launch, even if it's told to
// stop at once.
fn with_last_words(member: Member, launch: Int, dies: Bool) -> Script {
  if member.is_job { return working_for(1s) }
  words = last_words(member, launch)
  clashes = words == "EADDRINUSE"
  if not (dies or clashes) {
    return Script { steps: [:sleep(9s), :stdout(words), :sleep(24h)], ignores_signals: true }
  }

  pause = Duration.from_seconds(if clashes { member.pause } else { 3 * member.pause }) + 250ms
  Script { steps: [:sleep(pause), :stdout(words)], code: 1, ignores_signals: true }
}

// The title and the last word of each log, but for those from before a clash.
fn log_endings(report: Str) -> List<Text> {
  logs_in(report)
    .filter(log => not log.title.ends_with(" before its port clash"))
    .map(log => "{log.title} {log.lines.join(" ").words().last() else ""}")
}

test "a service's failure comes with the whole latest log of each service that it leads to" (
  drawn: [Member; 4],
  culprit: Node,
  dies: Bool,
) {
  members = clashing_members(as_services(drawn, [culprit]))
  var file = drawn_stack(members)
  for _, edit service in file.services {
    service["ready"] = `[{"command": {"run": ["ping"], "times": 1}}]`
  }

  file.services["s{culprit}"]["start_timeout"] = if dies { `"1m"` } else { `"500ms"` }
  with_stack(file.source(), () => {
    register_launches(
      (node, launch) => with_last_words(members[node], launch, dies and node == culprit)
    )

    // A service is only ready after any clash of its own, which in the test would be a death.
    Exec.register("ping", working_for(5s))
    Exec.register("check", working_for(1h))
    result = run_command("t")
    expect verdict(result).starts_with("3 SETUP FAILED: s{culprit} ")

    var by_latest_start = List<Node>()
    for words in Exec.calls.filter(words => words[0].starts_with("s")) {
      node = node_named(words[0])
      by_latest_start = by_latest_start.filter(other => other != node) + [node]
    }

    used = leads_to(members, [culprit])
    others = by_latest_start.filter(
      node => used.has(node) and node != culprit and not members[node].is_job
    )
    expect log_endings(result.stdout) == ([culprit] + others).filter_map(node => {
      words = last_words(members[node], calls_of("s{node}").size)
      if words != "" {
        "s{node} {words}"
      } else if node == culprit {
        "s{node} nothing)"
      } else {
        none
      }
    })
  })
}

test "a service that can't be started, or gives up on its clashes, comes with no other's log" {
  (script, clash_logs) = each((Script { runnable: false }, 0), (complaining, 3))
  with_clashing(() => {
    Exec.register("db", script)
    expect log_titles(run_command("t").stdout)
      == List<Text>.filled(clash_logs, "db before its port clash") + ["db"]
  })
}

// seed needs db by two ways, and quiet and cache directly. It only needs disk through a service.
const seeded = `
  {
    "jobs": {
      "migrate": {"run": ["migrate"], "needs": ["db"]},
      "index": {"run": ["index"], "needs": ["migrate"]},
      "seed": {"run": ["seed"], "needs": ["cache", "quiet", "index", "migrate"], "timeout": "5s"},
      "warm": {"run": ["warm"], "needs": ["db", "pause"]},
      "pause": {"run": ["pause"]}
    },
    "services": {
      "disk": {"run": ["chatty"], "ready": [{"log": "up"}]},
      "db": {"run": ["db"], "needs": ["disk"], "ready": [{"log": "up"}]},
      "cache": {"run": ["chatty"], "ready": [{"log": "up"}]},
      "quiet": {"run": ["quiet"], "ready": [{"log": "up"}]}
    },
    "tests": {"t": {"run": ["check"], "needs": ["seed", "warm"]}}
  }
  `

// seed begins at 2s, and warm runs beside it from 4s.
fn with_seeded(scene: fn()) {
  with_stack(seeded, () => {
    for program in ["db", "chatty"] { Exec.register(program, chatty()) }
    for program in ["migrate", "index"] { Exec.register(program, working_for(1s)) }
    Exec.register("quiet", ready_after(0s))
    Exec.register("pause", working_for(4s))
    Exec.register("warm", working_for(30s))
    scene()
  })
}

test "a failed job's log is followed by what the services that it needs printed while it ran" {
  with_seeded(() => {
    Exec.register("seed", Script { steps: [:stdout("a\nb\n"), :sleep(3s), :stderr("c")], code: 1 })
    expect after_timeline(run_command("t --log-lines 2").stdout) == """
      Log of seed
        (1 earlier line not shown)
         2.000s  b
         5.000s  c

      Log of db during seed
        (1 earlier line not shown)
         3.500s  tick 3
         4.500s  tick 4

      Log of cache during seed
        (1 earlier line not shown)
         3.500s  tick 3
         4.500s  tick 4

      SETUP FAILED: seed exited with code 1

      """
  })
}

test "the logs of a job that's out of time go on until it ends, even if a service dies first" {
  with_seeded(() => {
    steps: List<exec.ScriptStep> = [:sleep(7s), :stdout("giving up\n")]
    Exec.register("seed", Script { steps, ignores_signals: true })
    Exec.register("db", Script { steps: [:stdout("up\n"), :sleep(8s), :stdout("fatal\n")] })
    expect after_timeline(run_command("t --log-lines 1").stdout) == """
      Log of seed
         9.000s  giving up

      Log of db during seed
         8.000s  fatal

      Log of cache during seed
        (6 earlier lines not shown)
         8.500s  tick 8

      SETUP FAILED: seed ran out of time

      """
  })
}

test "a service's death under a job is the service's failure" {
  with_seeded(() => {
    Exec.register("seed", working_for(each(1s, 2s), code: 1))
    Exec.register("db", Script { steps: [:stdout("up\n"), :sleep(3s)], code: 2 })
    expect after_timeline(run_command("t --log-lines 1").stdout) == """
      Log of db
         0.000s  up

      Log of disk
        (3 earlier lines not shown)
         2.500s  tick 2

      SETUP FAILED: db exited with code 2 before the test began

      """
  })
}

test "a signal during the setup starts nothing more, and shows what was being waited for" {
  with_shop(() => {
    run = start_command("orders")
    scenarios.wait(1500ms)
    run.signal(:int)
    expect run.wait_for_exit(1s) == 130 and started() == "db queue"
    expect run.stdout().contains("Log of db (waiting for log line \"up\")\n   0.000s  loading\n")
  })
}

test "after a signal, the report has the log of each job that was running" {
  signal = each(unix.SignalKind.int, :term)
  with_seeded(() => {
    steps: List<exec.ScriptStep> = [:stdout("seeding\n"), :sleep(4s), :stdout("rolled back\n")]
    Exec.register("seed", Script { steps, ignores_signals: true })
    run = start_command("t")
    scenarios.wait(5s)
    run.signal(signal)
    expect run.wait_for_exit(1m) == Int(signal.exit_code())
    expect after_timeline(run.stdout()) == """
      Log of warm
         4.000s  working

      Log of seed
         2.000s  seeding
         6.000s  rolled back

      INTERRUPTED: received SIG{signal.name.upper_ascii()}

      """
  })
}
