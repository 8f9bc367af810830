// The stacks that scenes on several subjects use.
import exec { Script }
import net
import server/scenarios { read_file, write_file }
import /src/main { with_stack }
import ./programs { calls_of, complaining, ready_after, take_port_given_to, working_for }

with scenarios

// Replaces a part of the scene's stack file, which has to be there exactly once.
pub fn change_stack(part: Str, replacement: Str) {
  source = read_file("stack.json") else panic("every scene has a stack file")
  expect source.count(part) == 1
  write_file("stack.json", source.replace(part, replacement))
}

const shop = `
  {
    "services": {
      "api": {"run": ["api"], "needs": ["db", "queue"], "ready": [{"log": "up"}]},
      "db": {"run": ["db"], "ready": [{"log": "up"}], "start_timeout": "5s", "stop_timeout": "3s"},
      "queue": {"run": ["queue"], "ready": [{"log": "up"}]},
      "mail": {"run": ["mail"], "ready": [{"log": "up"}]}
    },
    "tests": {"orders": {"run": ["check"], "needs": ["api"], "timeout": "1m"}}
  }
  `

pub fn with_shop(scene: fn()) {
  with_stack(shop, () => {
    Exec.only_scripts = true
    Exec.register("db", ready_after(2s))
    Exec.register("queue", ready_after(1s))
    Exec.register("api", ready_after(1s))
    Exec.register("check", Script { steps: [:sleep(10s)] })
    scene()
  })
}

pub const wired = `
  {
    "services": {
      "db": {"run": ["db", "{{db.sql.port}}"], "ports": ["sql"], "ready": [{"log": "up"}]},
      "api": {
        "run": ["api", "{{api.dir}}/api.conf"],
        "ports": ["web"],
        "env": {"DB": "{{db.sql}}"},
        "files": {"api.conf": "listen {{api.web}}"},
        "ready": [{"log": "up"}]
      }
    },
    "tests": {"t": {"run": ["check", "{{api.web}}"]}}
  }
  `

// `hooks` is given db's address but doesn't wait for it, and `relay` needs `hooks`.
pub const clashing = `
  {
    "services": {
      "cache": {"run": ["cache"], "ready": [{"log": "up"}]},
      "db": {
        "run": ["db", "{{db.sql.port}}"],
        "needs": ["cache"],
        "ports": ["sql"],
        "ready": [{"log": "up"}]
      },
      "hooks": {"run": ["hooks", "{{db.sql.port}}", "{{hooks.dir}}"], "ready": [{"log": "up"}]},
      "relay": {"run": ["relay"], "needs": ["hooks"], "ready": [{"log": "up"}]}
    },
    "tests": {"t": {"run": ["check", "{{db.sql.port}}"], "needs": ["relay"]}}
  }
  `

// db is launched after 2s, when all the others are ready.
pub fn with_clashing(scene: fn()) {
  with_stack(clashing, () => {
    Exec.register("cache", ready_after(2s))
    for program in ["db", "hooks", "relay"] { Exec.register(program, ready_after(500ms)) }
    Exec.register("check", Script { steps: [:sleep(10s)] })
    scene()
  })
}

pub fn take_port_of_db() -> net.Conn { take_port_given_to("hooks") }

pub fn expect_one_new_port() {
  port = calls_of("check")[0][1]
  expect calls_of("hooks").map(words => words[1] == port) == [false, true]
  expect calls_of("db").last()?.get(1) == port
}

// create fills db's folder, and nothing needs certs, whose folder api is given.
const migrated = `
  {
    "jobs": {
      "create": {"run": ["create", "{{db.dir}}"]},
      "migrate": {
        "run": ["migrate", "{{db.sql.port}}", "{{migrate.dir}}"],
        "needs": ["db"],
        "env": {"DB": "{{db.sql}}"},
        "files": {"conf": "port {{db.sql.port}}"},
        "stop_timeout": "3s"
      },
      "certs": {"run": ["certs", "{{certs.dir}}"]},
      "unused": {"run": ["unused"]}
    },
    "services": {
      "db": {
        "run": ["db", "{{db.sql.port}}"],
        "needs": ["create"],
        "ports": ["sql"],
        "ready": [{"log": "up"}]
      },
      "api": {"run": ["api", "{{certs.dir}}"], "needs": ["migrate"], "ready": [{"log": "up"}]}
    },
    "tests": {"t": {"run": ["check"], "needs": ["api"]}}
  }
  `

// db is launched after 1s, migrate runs from 2s to 4s, and the test from 5s to 15s.
pub fn with_migrated(scene: fn()) {
  with_stack(migrated, () => {
    Exec.only_scripts = true
    Exec.register("create", working_for(1s))
    Exec.register("certs", working_for(1.5s))
    Exec.register("migrate", working_for(2s))
    for program in ["db", "api"] { Exec.register(program, ready_after(1s)) }
    Exec.register("check", Script { steps: [:sleep(10s)] })
    scene()
  })
}

// db gets ready, and dies of a clash at this time. The test waits for certs, which takes 20s.
pub fn with_clash_at(time: Duration, scene: fn()) {
  with_migrated(() => {
    steps = ready_after(1s).steps[..3] + [:sleep(time - 2s)] + complaining.steps
    Exec.register_once("db", Script { ..complaining, steps })
    Exec.register("certs", working_for(20s))
    scene()
  })
}

// The first try begins at 3s, and each has a minute.
pub fn with_retries(retries: Int, scene: fn()) {
  with_shop(() => {
    change_stack(`"1m"`, `"1m", "retries": ` + "{retries}")
    scene()
  })
}

// Runs a stack whose one service has a check for `text`, as it's written in JSON.
pub fn with_log_check(text: Str, steps: List<exec.ScriptStep>, scene: fn()) {
  source = `
    {
      "services": {
        "db": {"run": ["db"], "ports": ["sql"], "ready": [{"log": "TEXT"}], "start_timeout": "3s"}
      },
      "tests": {"t": {"run": ["check"], "needs": ["db"]}}
    }
    `
  with_stack(source, () => {
    change_stack("TEXT", text)
    Exec.register("db", Script { steps: steps + [:sleep(24h)] })
    Exec.register("check", Script {})
    scene()
  })
}
