// A test that's tried again.
import exec { Script }
import unix
import server/scenarios { read_file, run_command, start_command, write_file }
import ./helpers/programs { calls_of, chatty, ready_after, started, working_for }
import ./helpers/reports { log_titles, timeline, verdict }
import ./helpers/stacks { change_stack, with_clash_at, with_migrated, with_retries, with_shop }

with scenarios

test "a test that fails or runs out of time is tried again, until it passes" {
  with_retries(3, () => {
    Exec.register_once("check", working_for(10s, code: 7))
    Exec.register_once("check", working_for(1h))
    Exec.register("check", working_for(59s))
    result = run_command("orders")
    expect result.exit_code == 0 and result.stdout.ends_with("""
         3.000s  (test)  started try 1 of 4
        13.000s  (test)  exited with code 7
        13.200s  (test)  started try 2 of 4
        73.202s  (test)  ran out of time
        73.402s  (test)  started try 3 of 4
       132.402s  (test)  exited with code 0
       132.602s  api     stopped
       132.602s  queue   stopped
       132.602s  db      stopped

      PASSED: the test orders exited with code 0 on try 3 of 4

      """)
    expect started() == "db queue api check check check"
  })
}

test "a test that never passes has the result of its last try" {
  (retries, last_try) = each((0, ""), (2, " on try 3 of 3"), (100, " on try 101 of 101"))
  with_retries(retries, () => {
    for _ in 0..retries { Exec.register_once("check", Script { code: 1 }) }
    Exec.register_once("check", working_for(1h))
    expect verdict(run_command("orders")) == "1 FAILED: the test orders ran out of time{last_try}"
    expect calls_of("check").size == 1 + retries
  })
}

test "a try that can't be started fails the setup, and is the last" {
  failures = each(0, 1)
  with_retries(2, () => {
    for _ in 0..failures { Exec.register_once("check", Script { code: 1 }) }
    Exec.register_once("check", Script { runnable: false })
    problem = "couldn't be started (it isn't a program, and has no #! line)"
    expect verdict(run_command("orders"))
      == "3 SETUP FAILED: the test orders {problem} on try {failures + 1} of 3"
    expect calls_of("check").size == failures + 1
  })
}

test "a death during a try or just after it fails the setup, even with a complaint about a port" {
  // The tries of 10s begin at 5s and 15.2s, and db is launched at 1s.
  (time, tries) = each((6s, 1), (15s, 1), (15.1s, 1), (16s, 2), (25.3s, 2))
  with_clash_at(time, () => {
    change_stack(`["check"]`, `["check"], "retries": 2`)
    Exec.register("certs", working_for(1s))
    Exec.register_once("check", working_for(10s, code: 1))
    expect verdict(run_command("t")) == "3 SETUP FAILED: db exited with code 1 during the test"
    expect started() == "create certs db migrate api" + " check".repeat(tries)
  })
}

test "no try begins after a signal" {
  signal = each(unix.SignalKind.int, :term, :hup)

  // The first try is out of time at 63s and ends at 68s, and the second begins at 68.2s.
  (time, tries) = each((5s, 1), (65s, 1), (68.1s, 1), (68.199s, 1), (69s, 2))
  with_retries(2, () => {
    Exec.register("check", Script { ..working_for(65s), ignores_signals: true })
    run = start_command("orders")
    scenarios.wait(time)
    run.signal(signal)
    expect run.wait_for_exit(1m) == Int(signal.exit_code()) and calls_of("check").size == tries
    expect run.stdout().ends_with("INTERRUPTED: received SIG{signal.name.upper_ascii()}\n")
  })
}

test "a try has the same settings as the one before, and finds the stack as that left it" {
  with_migrated(() => {
    settings = `["check", "{{db.dir}}"], "env": {"DB": "{{db.sql}}"}, "retries": 1`
    change_stack(`["check"]`, settings)
    Exec.register_once("check", working_for(10s, code: 1))
    run = start_command("t")
    scenarios.wait(6s)
    files = [calls_of("check")[0][1] + "/rows", calls_of("migrate")[0][2] + "/conf"]
    for file in files { write_file(file, "from try 1") }
    scenarios.wait(10s)
    expect started() == "create certs db migrate api check check"
    expect files.all(file => read_file(file) == "from try 1") and Exec.calls[5] == Exec.calls[6]
    for start in Exec.start_settings[5..] {
      expect start.settings.map(each => "{each.name}={each.value}")
        == ["DB=127.0.0.1:{calls_of("db")[0][1]}"]
    }

    expect run.wait_for_exit(1m) == 0
  })
}

test "there's no other try while one has left a process running, but an older process is no bar" {
  (appears_at, is_running, tries) =
    each((1s, true, 3), (5s, false, 3), (5s, true, 1), (15s, true, 2))
  with_retries(2, () => {
    Exec.register("check", Script { steps: [:sleep(10s)], code: 1 })
    run = start_command("orders")
    scenarios.wait(appears_at)
    Exec.orphans.push(exec.Orphan { pid: 9999, is_running })
    expect run.wait_for_exit(1m) == 1 and calls_of("check").size == tries
    expect run.stdout().ends_with("exited with code 1 on try {tries} of 3\n")
    refusal = "(test)  won't be tried again, since part of try {tries} may still be running\n"
    expect run.stdout().contains(refusal) == (tries < 3)
  })
}

test "there's no other try if there's no telling what one has left running" {
  // The look that fails is the one before the first try, or the one after it.
  time = each(1s, 5s)
  with_retries(2, () => {
    Exec.register("check", Script { steps: [:sleep(10s)], code: 1 })
    run = start_command("orders")
    scenarios.wait(time)
    Exec.adopted.answer_next(:failed(:busy))
    expect run.wait_for_exit(1m) == 1
    expect run.stdout().ends_with("\nFAILED: the test orders exited with code 1 on try 1 of 3\n")
  })
}

// What a try does, if nothing stops it. One that ends takes 2s, and one that hangs gets 3s.
table Attempt | seconds: Int | ending: Str {
  passes      | 2            | "exited with code 0"
  exits       | 2            | "exited with code 1"
  hangs       | 3            | "ran out of time"
  lingers     | 5            | "ran out of time"
}

fn Attempt.script(self) -> Script {
  match self {
    :passes => Script { steps: [:sleep(2s)] }
    :exits => Script { steps: [:sleep(2s)], code: 1 }
    :hangs => Script { steps: [:sleep(1h)] }
    :lingers => Script { steps: [:sleep(5s)], ignores_signals: true }
  }
}

// The slow model of a test with retries, which has a second to settle after each try. Returns how
// many tries begin, how many of those fail, and the report's last line.
fn model_of_tries(attempts: [Attempt], retries: Int, death: Duration) -> (Int, Int, Text) {
  var clock = 0s
  for earlier, attempt in attempts {
    tries = earlier + 1
    clock += Duration.from_seconds(attempt.seconds)
    has_failed = attempt is not :passes
      and death > clock - if attempt is :lingers { 2s } else { 0s }
    failures = earlier + Int(has_failed)
    clock += 1s
    if death < clock {
      return (tries, failures, "3 SETUP FAILED: queue exited with code 1 during the test")
    }

    reason = "the test orders {attempt.ending} on try {tries} of {1 + retries}"
    if attempt is :passes { return (tries, failures, "0 PASSED: {reason}") }
    if earlier == retries { return (tries, failures, "1 FAILED: {reason}") }
  }

  panic("there's an attempt for every try")
}

type FewRetries = Int where 1 <= it <= 4

type DeathSecond = Int where 0 <= it <= 40

test "any run of tries goes as the model says, whenever a service dies" (
  attempts: [Attempt; 5],
  retries: FewRetries,
  second: DeathSecond,
) {
  death = Duration.from_seconds(second) + 750ms
  (tries, failures, last_line) = model_of_tries(attempts, retries, death)
  with_shop(() => {
    settings = `"3s", "settle_time": "1s", "retries": ` + "{retries}"
    change_stack(`"1m"`, settings)
    Exec.register("db", chatty(seconds: 30))
    Exec.register("queue", Script { steps: [:stdout("up\n"), :sleep(death)], code: 1 })
    Exec.register("api", ready_after(0s))
    for attempt in attempts { Exec.register_once("check", attempt.script()) }
    result = run_command("orders")
    expect verdict(result) == last_line and started() == "db queue api" + " check".repeat(tries)
    expect log_titles(result.stdout).filter(title => title != "queue")
      == List.filled_by(failures, at => "db during try {at + 1}")

    // Each try has ended before the next one starts.
    events = timeline(result.stdout).filter(event => event.subject == "(test)")
    expect events.map(event => event.kind == "started")
      == List.filled_by(2 * tries, at => at % 2 == 0)
  })
}
