// These tests run the real main on a simulated machine.
import server/scenarios { CommandResult, run_command }

fn with_stack(source: Str, scene: fn()) {
  scenarios.run(main, autostart: false, files: [("stack.json", source)], scene)
}

test "the plan is printed" with scenarios {
  source = `{"services": {"db": {"run": ["db"]}}, "tests": {"t": {"run": ["t"], "needs": ["db"]}}}`
  with_stack(source, () => {
    expect run_command("t") == CommandResult { stdout: "start db\nrun the test t\n" }
  })
}

test "a stack file that's missing or wrong exits with 2" with scenarios {
  with_stack(`{"services": {"db": {"run": []}}, "tests": {}}`, () => {
    expect run_command("t") == CommandResult {
      exit_code: 2,
      stderr: "teststack: stack.json: line 1: services.db.run: must name a program\n",
    }

    expect run_command("t -f other.json")
      == CommandResult { exit_code: 2, stderr: "teststack: other.json: no such file or folder\n" }
  })
}
