// What teststack does without starting anything.
import server/scenarios { CommandResult, run_command }
import /src/main { with_stack }
import ./helpers/programs { started }
import ./helpers/stacks { change_stack, with_shop }

with scenarios

test "--plan starts nothing" {
  with_shop(() => {
    expect run_command("orders --plan").stdout
      == "start db\nstart queue\nstart api after db, queue\nrun the test orders\n"
    expect started() == ""
  })
}

test "a stack file that's missing or wrong exits with 2" {
  with_stack(`{"services": {"db": {"run": []}}, "tests": {}}`, () => {
    expect run_command("t") == CommandResult {
      exit_code: 2,
      stderr: "teststack: stack.json: line 1: services.db.run: must name a program\n",
    }

    expect run_command("t -f other.json")
      == CommandResult { exit_code: 2, stderr: "teststack: other.json: no such file or folder\n" }
  })
}

test "a NUL in a variable, or an empty program name, is a mistake in the stack file" {
  (good, bad, message) = each(
    (
      `"run": ["api"]`,
      `"run": ["api"], "env": {"KEY": "a\u0000b"}`,
      "line 3: services.api.env.KEY: can't have a NUL",
    ),
    (`["check"]`, `["", "up"]`, "line 8: tests.orders.run: must name a program"),
  )
  with_shop(() => {
    change_stack(good, bad)
    expect run_command("orders")
      == CommandResult { exit_code: 2, stderr: "teststack: stack.json: {message}\n" }
    expect started() == ""
  })
}
