fn readiness(checks: Str) -> Readiness {
  source = `{"services": {"db": {"run": ["db"], "ready": CHECKS}}, "tests": {}}`
  stack = config.parse(source.replace("CHECKS", checks))
  ports = Map.of_pairs([(Endpoint { service: "db", port: "sql" }, 5000)])
  Readiness.new("db", stack.services["db"], Values { ports, scratch: "/scratch" }, ".")
}

test "probes wait for the checks before them, and run one at a time at their pace" {
  var db = readiness(`[{"log": "up"}, {"tcp": {"port": "sql", "times": 2, "every": "1s"}}]`)
  expect db.begin_probe(0s) is none and db.obstacle() == `waiting for log line "up"`
  db.saw_output("db is up\n")
  expect db.begin_probe(0s) is some((:tcp(5000), _))
  expect db.begin_probe(9s) is none and db.next_probe_time() is none
  db.probe_ended(:success, 9s)
  expect db.begin_probe(9.9s) is none and db.next_probe_time() == 10s

  db.probe_ended(:failure("refused"), 10s)
  db.probe_ended(:success, 11s)
  expect db.obstacle() == "waiting for TCP probe of sql, 1 of 2 in a row, last failure: refused"
  db.probe_ended(:success, 12s)
  expect db.is_ready() and db.begin_probe(1h) is none
  expect db.evidence() == `log line "up", then TCP probe of sql (2 in a row)`
}

test "a log line that comes early is remembered" {
  var db = readiness(`[{"http": {"port": "sql", "times": 1}}, {"log": "up"}]`)
  db.saw_output("up\n")
  expect not db.is_ready() and db.begin_probe(0s) is some((:http(5000, "/"), _))
  db.probe_ended(:success, 0s)
  expect db.is_ready()
}
