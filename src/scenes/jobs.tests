// Jobs that no port clash reaches.
import exec { Script }
import server/scenarios { read_file, run_command, start_command, write_file }
import ./helpers/programs { calls_of, complaining, ready_after, started, working_for }
import ./helpers/reports { verdict }
import ./helpers/stacks { change_stack, with_migrated }

with scenarios

test "jobs run side by side, each after what it needs, and the test waits for them all" {
  with_migrated(() => {
    Exec.register("certs", working_for(7.25s))
    result = run_command("t")
    expect result.exit_code == 0 and result.stdout.replace(calls_of("db")[0][1], "PORT") == """

      Timeline
         0.000s  create   started
         0.000s  certs    started
         1.000s  create   done after 1.000s
         1.000s  db       started with sql=PORT
         2.000s  db       ready after 1.000s: log line "up"
         2.000s  migrate  started
         4.000s  migrate  done after 2.000s
         4.000s  api      started
         5.000s  api      ready after 1.000s: log line "up"
         7.250s  certs    done after 7.250s
         7.250s  (test)   started
        17.250s  (test)   exited with code 0
        17.450s  api      stopped
        17.450s  db       stopped

      PASSED: the test t exited with code 0

      """
  })
}

test "a job's settings are filled in, and its folder outlasts it until the run ends" {
  with_migrated(() => {
    run = start_command("t")
    scenarios.wait(3s)
    [[_, port, folder]] = calls_of("migrate") else panic("one run")
    expect Exec.start_settings[3].settings.map(each => "{each.name}={each.value}")
      == ["DB=127.0.0.1:{calls_of("db")[0][1]}"]
    write_file(folder + "/work", "kept")
    scenarios.wait(5s)
    expect read_file(folder + "/conf") == "port {port}" and read_file(folder + "/work") == "kept"
    expect run.wait_for_exit(1m) == 0 and read_file(folder + "/work") is none
  })
}

test "a job that doesn't exit with 0 fails the setup, and isn't retried" {
  (script, problem) = each(
    (working_for(1s, code: 1), "exited with code 1"),
    (complaining, "exited with code 1"),
    (Script { runnable: false }, "couldn't be started (it isn't a program, and has no #! line)"),
  )
  with_migrated(() => {
    Exec.register_once("migrate", script)
    expect verdict(run_command("t")) == "3 SETUP FAILED: migrate {problem}"
    expect started() == "create certs db migrate"
  })
}

test "a job has its timeout, or else a minute, from its own start" {
  (setting, limit) = each((`"timeout": "5s"`, 5s), (`"stop_timeout": "3s"`, 60s))
  is_late = each(false, true)
  with_migrated(() => {
    change_stack(`"stop_timeout": "3s"`, setting)
    Exec.register("migrate", working_for(limit + if is_late { 10ms } else { -10ms }))
    expect verdict(run_command("t"))
      == if is_late {
        "3 SETUP FAILED: migrate ran out of time"
      } else {
        "0 PASSED: the test t exited with code 0"
      }
  })
}

test "nothing starts once a job is out of time, and exiting with 0 doesn't make it done" {
  // certs is out of time at 1.5s, when db is launched and migrate isn't. It exits at 3s.
  (stubborn, ending) = each(("certs", "stopped"), ("db", "exited with code 0"))
  with_migrated(() => {
    change_stack(`"certs": {`, `"certs": {"timeout": "1.5s", `)
    Exec.register("certs", Script { ..working_for(3s), ignores_signals: stubborn == "certs" })
    Exec.register("db", Script { ..ready_after(1s), ignores_signals: stubborn == "db" })
    result = run_command("t")
    expect verdict(result) == "3 SETUP FAILED: certs ran out of time"
    expect result.stdout.contains("1.500s  certs   ran out of time\n")
    expect result.stdout.contains("3.000s  certs   {ending}\n")
    expect started() == "create certs db"
  })
}
