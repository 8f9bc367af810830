// What a port clash restarts or runs again, and what the new launch finds.
import exec { Script }
import io
import server/scenarios { read_file, run_command, start_command, write_file }
import /src/main { with_stack }
import ./helpers/drawn {
  Member, Node, as_services, clashing_members, drawn_stack, only_clashing, register_launches,
  valid_members,
}
import ./helpers/models { SetupModel }
import ./helpers/programs {
  calls_of, complaining, ready_after, started, take_port_given_to, working_for,
}
import ./helpers/reports { setup_events, times_of, verdict }
import ./helpers/stacks {
  change_stack, expect_one_new_port, take_port_of_db, with_clash_at, with_clashing, with_migrated,
}

with scenarios

test "a service restarts wherever it was given the old address or the folder" {
  (setting, is_restarted) = each(
    (`"run": ["hooks", "{{db.sql}}"], "ready": [{"log": "up"}]`, true),
    (`"run": ["hooks"], "env": {"DB": "{{db.sql}}"}, "ready": [{"log": "up"}]`, true),
    (`"run": ["hooks"], "files": {"conf": "{{db.sql.port}}"}, "ready": [{"log": "up"}]`, true),
    (`"run": ["hooks"], "ready": [{"command": {"run": ["ping", "{{db.sql}}"]}}]`, true),
    (`"run": ["hooks", "{{db.dir}}"], "ready": [{"log": "up"}]`, true),
    (`"run": ["hooks"], "env": {"DB": "{{db.dir}}"}, "ready": [{"log": "up"}]`, true),
    (`"run": ["hooks"], "files": {"conf": "{{db.dir}}"}, "ready": [{"log": "up"}]`, true),
    (`"run": ["hooks"], "ready": [{"command": {"run": ["ping", "{{db.dir}}"]}}]`, true),
    (`"run": ["hooks", "{{cache.dir}}", "{{hooks.dir}}"], "ready": [{"log": "up"}]`, false),
  )
  original = `"run": ["hooks", "{{db.sql.port}}", "{{hooks.dir}}"], "ready": [{"log": "up"}]`
  with_clashing(() => {
    change_stack(original, setting)
    Exec.register("ping", Script {})
    Exec.register_once("db", complaining)
    expect run_command("t").exit_code == 0
    expect calls_of("hooks").size == if is_restarted { 2 } else { 1 }
  })
}

test "a clash before the launch also restarts the holders of the folder, and empties it" {
  with_clashing(() => {
    relay = `["relay", "{{hooks.dir}}", "{{db.dir}}"]`
    change_stack(`["relay"], "needs": ["hooks"]`, relay)
    run = start_command("t")
    scenarios.wait(1s)
    leftover = calls_of("relay")[0][2] + "/state"
    write_file(leftover, "has the old address")
    stranger = take_port_of_db()
    scenarios.wait(5s)
    expect calls_of("relay").size == 2 and read_file(leftover) is none
    expect run.wait_for_exit(1m) == 0
    expect run.stdout().contains("relay   will restart, since it was given the folder of db\n")
    Net.close(stranger)
  })
}

test "a clash restarts just the running services that it reaches, once each, and says why" (
  drawn: [Member; 4],
) {
  members = clashing_members(as_services(drawn))
  with_stack(drawn_stack(members).source(), () => {
    register_launches((node, launch) => members[node].script(launch))
    Exec.register("check", Script {})
    result = run_command("t")
    expect result.exit_code == 0

    var model = SetupModel { members }
    model.follow(setup_events(result.stdout))
    expect model.announcements.is_empty()
    for at in 0..4 { expect calls_of("s{at}").size == model.launches[at] }
  })
}

// db clashes after 2s, and so hooks is restarted. `checks` replaces its log check.
fn with_restart(checks: Str, scene: fn()) {
  with_clashing(() => {
    original = `{{hooks.dir}}"], "ready": [{"log": "up"}]`
    change_stack(original, `{{hooks.dir}}"], "ready": ` + checks)
    Exec.register_once("db", complaining)
    scene()
  })
}

test "an old launch's probe answer doesn't count for the new launch, or against it" {
  // The old launch's answer comes at 3.5s, between the new one's first and second.
  old_code = each(0, 1)
  with_restart(`[{"command": {"run": ["ping"], "times": 2}}]`, () => {
    Exec.register_once("ping", Script { steps: [:sleep(3.5s)], code: old_code })
    Exec.register("ping", Script { steps: [:sleep(1s)] })
    result = run_command("t")
    expect result.exit_code == 0 and times_of(result.stdout, "hooks", ["ready"]) == [4.1s]
    expect calls_of("ping").size == 3
  })
}

test "an old launch's probe answer is ignored while the new launch waits for its log line" {
  with_restart(`[{"log": "up"}, {"command": {"run": ["ping"], "times": 1}}]`, () => {
    Exec.register_once("hooks", ready_after(0s))
    Exec.register("hooks", ready_after(3s))
    Exec.register("ping", Script { steps: [:sleep(3s)] })
    result = run_command("t")
    expect result.exit_code == 0 and times_of(result.stdout, "hooks", ["ready"]) == [8s]
  })
}

test "what an old launch prints as it stops doesn't count for the new launch" {
  (last_words, first_words) = each(("up\n", "loading\n"), ("u", "p\n"))
  with_restart(`[{"log": "up"}]`, () => {
    // It's told to stop at 2s, and is gone at 4s.
    steps: List<exec.ScriptStep> = [:sleep(3s), :stdout(last_words), :sleep(1s)]
    Exec.register_once("hooks", Script { steps, ignores_signals: true })
    Exec.register("hooks", Script { steps: [:stdout(first_words)] + ready_after(5s).steps })
    result = run_command("t")
    expect result.exit_code == 0 and times_of(result.stdout, "hooks", ["ready"]) == [9s]
  })
}

test "a file that an old launch writes as it stops doesn't count for the new launch" {
  with_restart(`[{"file": "hooks.pid"}]`, () => {
    Exec.register_once("hooks", Script { steps: [:sleep(4s)], ignores_signals: true })
    run = start_command("t")
    scenarios.wait(3s)
    write_file("hooks.pid", "7")
    scenarios.wait(5s)
    expect calls_of("hooks").size == 2 and calls_of("relay").is_empty()
    write_file("hooks.pid", "81")
    expect run.wait_for_exit(1m) == 0
  })
}

test "an old launch's complaint doesn't make the new launch's death a clash" {
  with_restart(`[{"log": "up"}]`, () => {
    Exec.register("db", Script { code: 1 })
    expect verdict(run_command("t")) == "3 SETUP FAILED: db exited with code 1 before it was ready"
    expect calls_of("db").size == 2
  })
}

test "a service that dies while it waits to be restarted is just restarted" {
  with_restart(`[{"log": "up"}]`, () => {
    // relay is stopped first, from 2s to 5s, and hooks dies meanwhile.
    Exec.register_once("relay", Script {
      steps: [:stdout("up\n"), :sleep(5s)],
      ignores_signals: true,
    })

    Exec.register_once("hooks", Script { steps: [:stdout("up\n"), :sleep(3s)], code: 1 })
    result = run_command("t")
    expect result.exit_code == 0 and result.stdout.contains("3.000s  hooks   exited with code 1")
    expect_one_new_port()
  })
}

// `setup` writes db's settings, with db's address in them, into db's folder.
const configured = `
  {
    "services": {
      "setup": {"run": ["setup", "{{db.dir}}/db.conf", "{{db.sql}}"], "ready": [{"log": "up"}]},
      "db": {"run": ["db"], "needs": ["setup"], "ports": ["sql"], "ready": [{"log": "up"}]}
    },
    "tests": {"t": {"run": ["check"], "needs": ["db"]}}
  }
  `

test "what a restarted service writes in the folder of one that needs it is kept" {
  with_stack(configured, () => {
    for program in ["setup", "db"] { Exec.register(program, ready_after(1s)) }
    Exec.register_once("db", complaining)
    Exec.register("check", Script { steps: [:sleep(10s)] })
    run = start_command("t")
    scenarios.wait(1500ms)
    [_, [_, file, address]] = calls_of("setup") else panic("two launches")
    write_file(file, address)
    scenarios.wait(5s)
    expect started() == "setup db setup db check" and read_file(file) == address
    expect run.wait_for_exit(1m) == 0
  })
}

// The second of the member's last such event before the test, or 0 if it had none.
fn last_second(report: Str, node: Node, kinds: [Str]) -> Int {
  times_of(report, "s{node}", kinds).last()?.seconds() else 0
}

test "a folder stays in place, and is emptied at its service's restart but never under a holder" (
  drawn: [Member; 4],
) {
  members = valid_members(only_clashing(as_services(drawn)))
  with_stack(drawn_stack(members).source(), () => {
    register_launches((node, launch) => members[node].script(launch))
    Exec.register("check", Script { steps: [:sleep(10s)] })
    run = start_command("t")

    // Services come and go on whole seconds, and each folder gets a note in between.
    scenarios.wait(500ms)
    [top] = io.list_names("/tmp") else panic("there's one run")
    folders = List.filled_by(4, at => io.Folder.open_to_read("/tmp/{top}/s{at}"))
    var seconds = 0
    while calls_of("check").is_empty() {
      expect run.exit_code() is none
      for at in 0..4 { write_file("/tmp/{top}/s{at}/{seconds}", "") }
      scenarios.wait(1s)
      seconds += 1
    }

    kept = folders.map(folder => folder.list_names().filter_map(name => name.to_int()).sorted())
    expect run.wait_for_exit(1m) == 0
    for at, notes in kept {
      since = last_second(run.stdout(), at, ["exited", "stopped"])
      expect notes == List.filled_by(seconds - since, n => since + n)
      for holder, member in members {
        if member.folders.has(at) {
          expect since <= last_second(run.stdout(), holder, ["started"])
        }
      }
    }
  })
}

test "a clash runs again the done jobs that it reaches, and restarts what needs them" {
  with_clash_at(6s, () => {
    report = run_command("t").stdout
    [old_port, new_port] = calls_of("db").map(words => words[1]) else panic("two launches")
    expect calls_of("migrate").map(words => words[1]) == [old_port, new_port]
    expect report.replace(old_port, "OLD").replace(new_port, "NEW").contains("""
         6.000s  db       port clash: moving sql from OLD to NEW
         6.000s  create   will run again, since it was given the folder of db
         6.000s  migrate  will run again, since it was given the old address of db.sql
         6.000s  api      will restart, since it needs migrate
         6.000s  api      stopped
         6.000s  create   started
         7.000s  create   done after 1.000s
         7.000s  db       started with sql=NEW
         8.000s  db       ready after 1.000s: log line "up"
         8.000s  migrate  started
        10.000s  migrate  done after 2.000s
        10.000s  api      started
        11.000s  api      ready after 1.000s: log line "up"
        20.000s  certs    done after 20.000s
        20.000s  (test)   started
      """)
  })
}

test "a job's new run has an emptied folder and fresh files, and what it puts in db's is kept" {
  // migrate is running at the first of these times, and done at the second.
  time = each(3s, 6s)
  with_clash_at(time, () => {
    run = start_command("t")
    scenarios.wait(2.5s)
    db_folder = calls_of("create")[0][1]
    own_folder = calls_of("migrate")[0][2]
    certs_folder = calls_of("certs")[0][1]
    for folder in [db_folder, own_folder, certs_folder] { write_file(folder + "/old", "") }
    scenarios.wait(time - 2s)
    expect calls_of("create").size == 2
    write_file(db_folder + "/new", "")
    scenarios.wait(16s)
    expect read_file(db_folder + "/old") is none and read_file(db_folder + "/new") == ""
    expect read_file(own_folder + "/old") is none and read_file(certs_folder + "/old") == ""
    expect read_file(own_folder + "/conf") == "port {calls_of("db")[1][1]}"
    expect run.wait_for_exit(1m) == 0
  })
}

test "a running job that a clash reaches is stopped first, and however it ends, that's no failure" {
  // The clash is at 3s, migrate's timeout is up at 4.5s, and it would be killed at 6s.
  (script, ending) = each(
    (working_for(30s), "3.000s  migrate  stopped"),
    (Script { ..working_for(2s), ignores_signals: true }, "4.000s  migrate  stopped"),
    (
      Script { ..working_for(3s, code: 1), ignores_signals: true },
      "5.000s  migrate  stopped, with exit code 1",
    ),
    (Script { ..working_for(30s), ignores_signals: true }, "6.001s  migrate  had to be killed"),
    (working_for(1s, code: 1), "3.000s  migrate  exited with code 1"),
  )
  with_clash_at(3s, () => {
    change_stack(`"migrate": {`, `"migrate": {"timeout": "2.5s", `)
    Exec.register_once("migrate", script)
    result = run_command("t")
    expect result.exit_code == 0 and result.stdout.count("migrate  done") == 1
    expect result.stdout.contains("{ending}\n   {ending.cut(' ').0}  create   started\n")
    expect started() == "create certs db migrate create db migrate api check"
  })
}

test "a job that ends while it waits for its turn to stop just runs again" {
  // migrate is stopped first, from 3s to 6s, and certs ends meanwhile.
  code = each(0, 1)
  with_clash_at(3s, () => {
    change_stack(`["certs", `, `["certs", "{{db.sql}}", `)
    Exec.register_once("migrate", Script { ..working_for(30s), ignores_signals: true })
    Exec.register_once("certs", working_for(4s, code))
    result = run_command("t")
    expect result.exit_code == 0 and calls_of("certs").size == 2
    expect result.stdout.contains("4.000s  certs    exited with code {code}\n")
  })
}

test "a clash before a service's launch runs the job that filled its folder again" {
  with_migrated(() => {
    change_stack(`["certs", `, `["certs", "{{db.sql.port}}", `)
    run = start_command("t")
    scenarios.wait(500ms)
    stranger = take_port_given_to("certs")
    expect run.wait_for_exit(1m) == 0
    expect started() == "create certs create certs db migrate api check"
    Net.close(stranger)
  })
}

// A service may clash after it's ready, when jobs have already used it.
fn sometimes_ready_first(member: Member) -> Member {
  is_late = member.fate is :clashes and member.pause % 2 == 0
  Member { ..member, fate: if is_late { :clashes_when_ready } else { member.fate } }
}

// Members come and go on whole seconds, and each folder gets a note in between, until nothing has
// started for longer than any pause. Returns how many each was given, and those that it still has.
fn leave_notes() -> (Int, List<List<Int>>) {
  scenarios.wait(500ms)
  [top] = io.list_names("/tmp") else panic("there's one run")
  var seconds = 0, last_start = 0
  while seconds < last_start + 5 {
    for at in 0..4 { write_file("/tmp/{top}/s{at}/{seconds}", "") }
    calls = Exec.calls.size
    scenarios.wait(1s)
    seconds += 1
    if Exec.calls.size > calls { last_start = seconds }
  }

  kept =
    List.filled_by(4, at => io.list_names("/tmp/{top}/s{at}").filter_map(name => name.to_int()))
  (seconds, kept.map(notes => notes.sorted()))
}

test "the test finds each job's work current, and a job only runs again for a clash" (
  drawn: [Member; 4],
) {
  set_time_limit(120s)
  members = clashing_members(drawn).map(member => sometimes_ready_first(member))

  // The gate keeps the test waiting until the clashes are over.
  var file = drawn_stack(members)
  file.jobs["gate"] = Map.of_pairs([("run", `["gate"]`), ("timeout", `"1h"`)])
  file.test["needs"] = `["gate", "s0", "s1", "s2", "s3"]`
  with_stack(file.source(), () => {
    register_launches((node, launch) => members[node].script(launch))
    Exec.register("gate", working_for(3m))
    Exec.register("check", Script {})
    run = start_command("t")
    (seconds, kept) = leave_notes()
    expect run.wait_for_exit(1h) == 0

    var model = SetupModel { members }
    model.follow(setup_events(run.stdout()).filter(event => event.subject != "gate"))
    expect model.ready.size == 4 and model.announcements.is_empty()
    for at, member in members {
      expect calls_of("s{at}").size == model.launches[at]
      member.expect_current_ports(at)
      expect member.needs.all(need => model.starts[need] < model.starts[at])

      since = model.emptyings[at]
      expect kept[at] == List.filled_by(seconds - since, n => since + n)
      began = last_second(run.stdout(), at, ["started"])
      expect member.folders.all(owner => model.emptyings[owner] <= began)
    }
  })
}
