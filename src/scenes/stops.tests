// Stopping what's running, at the end or after a signal.
import exec { Script }
import unix
import server/scenarios { run_command, start_command }
import ./helpers/programs { ready_after, working_for }
import ./helpers/reports { events_after_signal }
import ./helpers/stacks { with_migrated, with_shop }

with scenarios

test "a service that won't stop is killed, and the test's result stands" {
  with_shop(() => {
    Exec.register("db", Script { ..ready_after(2s), ignores_signals: true })
    result = run_command("orders")
    expect result.exit_code == 0 and result.stdout.contains("16.201s  db      had to be killed")
  })
}

test "a signal stops the test and then the services, in reverse" {
  signal = each(unix.SignalKind.int, :term, :hup)
  with_shop(() => {
    run = start_command("orders")
    scenarios.wait(5s)
    run.signal(signal)
    expect run.wait_for_exit(1s) == Int(signal.exit_code())
    expect events_after_signal(run.stdout())
      == ["(test) stopped", "api stopped", "queue stopped", "db stopped"]
    expect run.stdout().ends_with("INTERRUPTED: received SIG{signal.name.upper_ascii()}\n")
  })
}

test "a second Ctrl-C kills what won't stop, but an echo of the first doesn't" {
  with_shop(() => {
    Exec.register("api", Script { ..ready_after(1s), ignores_signals: true })
    run = start_command("orders")
    scenarios.wait(5s)
    for pause in [10ms, 2s] {
      run.signal(:int)
      scenarios.wait(pause)
    }

    expect run.exit_code() is none
    run.signal(:int)
    expect run.wait_for_exit(1s) == 130
  })
}

test "all that are still there at a second Ctrl-C had to be killed, whoever's turn it was" {
  stubborn = each(0..4)
  programs = ["check", "api", "queue", "db"]
  with_shop(() => {
    Exec.register(programs[stubborn], Script { ..ready_after(1s), ignores_signals: true })
    run = start_command("orders")
    scenarios.wait(5s)
    for _ in 0..2 {
      run.signal(:int)
      scenarios.wait(1s)
    }

    expect run.wait_for_exit(1s) == 130
    for at, subject in ["(test)", "api", "queue", "db"] {
      ending = if at < stubborn { "stopped" } else { "had to be killed" }
      expect events_after_signal(run.stdout()).has("{subject} {ending}")
    }
  })
}

test "a running job is stopped in its place among the services, and then isn't done" {
  (script, ending) = each(
    (working_for(30s), "stopped"),
    (Script { ..working_for(9s), ignores_signals: true }, "stopped"),
    (Script { ..working_for(30s), ignores_signals: true }, "had to be killed"),
  )
  with_migrated(() => {
    Exec.register("certs", script)
    run = start_command("t")
    scenarios.wait(6s)
    run.signal(:int)
    expect run.wait_for_exit(1m) == 130
    expect events_after_signal(run.stdout()) == ["api stopped", "db stopped", "certs {ending}"]
  })
}

test "a job is killed at its own stop_timeout, before db stops, or by a second Ctrl-C" {
  (presses, time, db_ending) = each((1, "6.001s", "stopped"), (2, "4.000s", "had to be killed"))
  with_migrated(() => {
    Exec.register("migrate", Script { ..working_for(30s), ignores_signals: true })
    run = start_command("t")
    scenarios.wait(3s)
    for _ in 0..presses {
      run.signal(:int)
      scenarios.wait(1s)
    }

    expect run.wait_for_exit(1m) == 130
    expect run.stdout().contains("{time}  migrate      had to be killed\n")
    expect run.stdout().contains("{time}  db           {db_ending}\n")
  })
}

// A look at the orphans misses both a parent that exits just then, and the child that it leaves.
test "an escaped process is killed even if it's orphaned during the last look for one" {
  with_shop(() => {
    run = start_command("orders")
    scenarios.wait(5s)
    Exec.orphans.push(exec.Orphan { pid: 9998, is_running: false })
    Exec.orphans.push(exec.Orphan { pid: 9999, is_running: true })
    Exec.adopted.answer_next(:ok([]))
    expect run.wait_for_exit(1m) == 0
    expect not Exec.orphans.any(orphan => orphan.is_running)
  })
}
