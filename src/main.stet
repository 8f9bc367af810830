// teststack TEST [--file FILE]
import cli
import io
import system
import ./config
import ./plan { Plan }

// Starts the services that a test needs, runs the test, and takes them down again.
data Options {
  test: Text,       // a test in the stack file
  file: cli.File?,  // the stack file, if it isn't stack.json
}

Options is cli.Cli { test as "TEST", file as "-f --file FILE" }

const usage_exit_code: u8 = 2

fn load_plan(file: Path, test: Str) -> Plan { plan.for_test(config.parse(io.read(file)), test) }

fn main() -> u8 {
  options = cli.read<Options>("teststack") catch e { return cli.report(e) }
  file: Setting = options.file?.setting() else "stack.json"
  chosen = load_plan("{file}", options.test) catch e {
    message = match e {
      config.Mistake(mistake) => "{file}: {mistake.message}"
      io.Error(error) => "{error.unquoted()}"
    }

    return io.report(usage_exit_code, "teststack: {system.unquoted_line(message)}")
  }

  io.write_stdout(chosen.describe())
  0
}
