// Starts the commands that a stack file names. The file is trusted, as a Makefile is.
import exec
import io
import system
import tasks
import unix
import ./config
import ./logs
import ./template { Values }

// What a job or a try leaves running has this long to end, since it may still be writing for it.
const leftover_time = 1s

// How long a process that has been killed is waited for, which is as long as a tree waits.
const dying_time = 10s

// A command with its settings filled in. `folder` is the working folder.
pub type Invocation { words: List<Text>, env: List<(Text, Text)>, folder: Path }

pub fn Invocation.new(
  run: config.CommandLine,
  env: Map<config.VariableName, config.Word>,
  values: Values,
  folder: Path,
) -> Invocation {
  Invocation {
    words: run.map(word => word.fill(values)),
    env: env.map((name, value) => ("{name}", value.fill(values))),
    folder,
  }
}

// The two streams share a pipe, so that the log is in the order that it was written.
pub fn start_service(invocation: Invocation) -> exec.StartResult {
  exec.start(invocation.command(), invocation.options(:pipe, :same_as_output))
}

pub fn start_job(invocation: Invocation) -> exec.StartResult {
  exec.start(invocation.command(), invocation.options(:pipe, :same_as_output, leftover_time))
}

pub fn start_test(invocation: Invocation) -> exec.StartResult {
  exec.start(invocation.command(), invocation.options(:inherit, :inherit, leftover_time))
}

// Returns why the command failed, or none if it succeeded.
pub fn run_probe(invocation: Invocation, timeout: Duration) -> Text? {
  var tail = logs.Tail.new(1)
  result = exec.run_streaming(
    invocation.command(),
    invocation.options(:pipe, :same_as_output),
    timeout,
    on_output: chunk => tail.add(chunk, 0s),
  ) catch e {
    e.result
  }

  if result.status is :exited(0) { return none }
  said = if tail.excerpt().lines is [(_, line)] { ": {line}" } else { "" }
  "it {describe_end(result)}{said}"
}

fn Invocation.command(self) -> Command { exec.any_program(@words[0], @words[1..]) }

fn Invocation.options(
  self,
  output: exec.Stdio,
  error: exec.Stdio,
  time_for_leftovers: Duration = 0s,
) -> exec.Start {
  settings = @env.map(((name, value)) => exec.any_env(system.any_setting(name), value))

  // As a tree, the command takes all that it started with it, even if this program is killed.
  exec.Start { output, error, settings, folder: @folder, group: :tree(time_for_leftovers) }
}

pub fn could_not_start(result: exec.RunResult) -> Bool {
  result.status is :not_runnable | :failed(_)
}

// One that couldn't be started, or was told to stop, has neither passed nor failed.
pub fn has_failed(result: exec.RunResult) -> Bool {
  not (could_not_start(result) or result.status is :exited(0) | :canceled)
}

// A child only ends with the last of its tree, but this asks about the command itself.
pub fn has_command_ended(child: exec.ChildId) -> Bool {
  pid = Exec.pid(child)
  pid <= 0 or Machine.process(pid) is :failed(:missing)
}

// Returns the running processes that have fallen out of their trees since the first call, or none
// if there's no telling. It also has any children that this program inherited from a shell.
pub fn orphans() -> List<Int>? {
  if Exec.adopt_orphans() is :done and Exec.adopted() is :ok(pids) { pids } else { none }
}

// A command can kill the process that watches its tree, and then its descendants fall to this
// program, a generation at a time. `inherited` has the orphans from before anything was started.
pub fn kill_escaped(inherited: [Int]) {
  deadline = Clock.monotonic() + dying_time
  while Clock.monotonic() < deadline and orphans() is some(pids) {
    var is_any_dying = false
    for pid in pids.filter(pid => not inherited.has(pid) and not is_in_own_group(pid)) {
      if Exec.signal_adopted(pid, :kill) is :done { is_any_dying = true }
    }

    // One that has exited during the look may have left children that the look missed.
    has_any_exited = reap_orphans()
    if not (is_any_dying or has_any_exited) { break }
    if is_any_dying { _ = tasks.sleep(1ms) }
  }

  _ = reap_orphans()
}

// Returns whether there were any that had exited.
fn reap_orphans() -> Bool {
  var has_reaped = false
  while Exec.reap() is :exited(_, _) | :killed(_, _) { has_reaped = true }
  has_reaped
}

// Every command has a group of its own, so such an orphan comes from an inherited child.
fn is_in_own_group(pid: Int) -> Bool {
  status = io.read("/proc/{pid}/stat") catch _ { return false }
  after_name = status.cut_last(')').1 else return false
  after_name.words().get(2)?.to_int() == Process.identity().process_group
}

// Completes a sentence that begins with the process's name. `has_outstayed` says that it was still
// there when its time came to be killed.
pub fn describe_end(result: exec.RunResult, has_outstayed: Bool = false) -> Text {
  match result.status {
    :killed(9) if has_outstayed => "had to be killed"
    :canceled if has_outstayed and result.stop_result is some(:killed(9)) => "had to be killed"
    :exited(code) => "exited with code {code}"
    :killed(number) => "was killed by {signal_name(number)}"
    :not_runnable => "couldn't be started (it isn't a program, and has no #! line)"
    :failed(cause) => "couldn't be started ({cause})"
    :timed_out => "ran out of time"
    :needs_terminal => "tried to use the terminal"
    :canceled => describe_stop(result.stop_result)
    :too_large => panic("no limit is set on a child's output")
  }
}

// An ending that SIGTERM doesn't explain is spelled out, since the process may have been dying.
fn describe_stop(result: exec.StopResult?) -> Text {
  match result {
    some(:exited(0 | 143) | :killed(15) | :gone) | none => "stopped"
    some(:exited(code)) => "stopped, with exit code {code}"
    some(:killed(number)) => "stopped, by {signal_name(number)}"
    some(:timed_out) => "may still be running, though it was killed"
  }
}

pub fn signal_name(number: Int) -> Text {
  kind = unix.SignalKind.of_number(number) else return "signal {number}"
  "SIG{kind.name.upper_ascii()}"
}
