// teststack TEST [--file FILE] [--plan] [--log-lines N]
import cli
import io
import sockets
import system
import ./config
import ./plan { Plan }
import ./runner
import ./schedule { Outcome }

// Starts the services that a test needs, runs the test, and takes them down again.
data Options {
  test: Text,                 // a test in the stack file
  file: cli.File?,            // the stack file, if it isn't stack.json
  plan: Bool,                 // print what would be started, and start nothing
  log_lines: LineCount = 20,  // how many of each relevant log's last lines to show
}

type LineCount = Int where it >= 1

Options is cli.Cli { test as "TEST", file as "-f --file FILE" }

const usage_exit_code: u8 = 2

table exit_code(outcome: Outcome) -> u8 {
  :passed       => 0
  :failed       => 1
  :setup_failed => 3
  :interrupted  => 130  // The signal itself takes this one's place.
}

fn load_plan(file: Path, test: Str) -> Plan { plan.for_test(config.parse(io.read(file)), test) }

fn main() -> u8 {
  options = cli.read<Options>("teststack") catch e { return cli.report(e) }
  file: Setting = options.file?.setting() else "stack.json"
  chosen = load_plan("{file}", options.test) catch e {
    message = match e {
      config.Mistake(mistake) => "{file}: {mistake.message}"
      io.Error(error) => "{error.unquoted()}"
    }

    return io.report(usage_exit_code, "teststack: {system.unquoted_line(message)}")
  }

  if options.plan {
    Console.print(chosen.describe().trim_end())
    return 0
  }

  folder: Path = "{file.parent_folder()}"
  result = sockets.receive_signals([:int, :term, :hup], signals => {
    runner.run(chosen, runner.Options { folder, log_lines: options.log_lines }, signals)
  }) catch e {
    return io.report(exit_code(:setup_failed), "teststack: can't set up the stack: {e}")
  }

  Console.print(result.report.trim_end())

  // Shells expect a program to end by the signal that it received.
  if result.signal is some(signal) { Signals.exit_with_signal(signal) }
  exit_code(result.outcome)
}
