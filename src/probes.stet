// Asks a service whether it's ready. Probes wait, so they run in tasks beside the event loop.
import io
import net
import queue { Queue }
import streams
import system
import tasks
import ./ports
import ./processes { Invocation }

// `before` is what was at a file's path before the launch, which doesn't count.
pub type Probe =
  | file(path: Path, before: io.Stat?)
  | tcp(port: Int)
  | http(port: Int, path: Text)
  | command(Invocation)

pub type Result = success | failure(why: Text)

// An answer can outlive the launch that it's about, so each names both service and launch.
pub data Request { service: Size, launch: Size, probe: Probe, timeout: Duration }
pub data Answer { service: Size, launch: Size, result: Result }

const max_header_line_bytes = 65_536

// Calls `body` with one function that begins a probe, and another that waits for some answers.
// Probes that are still running when it returns are canceled.
pub fn with_prober<R: Owned>(
  body: fn(fn(take Request), concurrent fn() -> List<Answer>) -> R,
) -> R {
  Queue<Request>.new(tasks.unlimited).with_handle(requests => {
    Queue<Answer>.new(tasks.unlimited).with_handle(
      answers => tasks.cancel_when(
        () => body(
          request => if not queue.try_put(requests, request) { panic("the queue has no limit") },
          () => if queue.pop_many(answers, tasks.unlimited) is :ok(batch) { batch } else { [] },
        ),
        () => tasks.workers(
          max_tasks: tasks.unlimited,
          () => queue.pop(requests),
          request => {
            result = request.probe.attempt(request.timeout)
            answer = Answer { service: request.service, launch: request.launch, result }
            if not queue.try_put(answers, answer) { panic("the queue has no limit") }
          },
        ),
      )
    )
  })
}

// A relative `name` starts from `folder`, as it does for the service.
pub fn watch_file(name: Str, folder: Path) -> Probe {
  path = system.any_path(if name.starts_with("/") { name } else { "{folder.display()}/{name}" })
  :file(path, io.stat(path))
}

fn Probe.attempt(self, timeout: Duration) -> Result {
  match self {
    :file(path, before) => look_for_file(path, before) catch e { :failure("{e.unquoted()}") }
    :tcp(port) => over_tcp(port, timeout, _ => :success)
    :http(port, path) => over_tcp(port, timeout, connection => get(connection, port, path))
    :command(invocation) => {
      if processes.run_probe(invocation, timeout) is some(why) { :failure(why) } else { :success }
    }
  }
}

fn look_for_file(path: Path, before: io.Stat?) -> Result {
  found = io.stat(path) else return :failure("it isn't there")
  if found == before { :failure("it's left over from before the launch") } else { :success }
}

fn over_tcp<E: Shown>(
  number: Int,
  timeout: Duration,
  converse: fn(net.Conn) -> Result fails E,
) -> Result {
  port = ports.as_port(number)
  tasks.limit_waits(timeout, () => {
    connection = net.connect_within("127.0.0.1", port, timeout) catch e { return failed_with(e) }
    converse(connection) catch e { failed_with(e) }
  })
}

fn failed_with<E: Shown>(error: E) -> Result {
  :failure(if tasks.is_canceled() { "no answer in time" } else { "{error}" })
}

fn get(connection: net.Conn, port: Int, path: Str) -> Result {
  connection.add("GET {path} HTTP/1.1\r\nHost: 127.0.0.1:{port}\r\nConnection: close\r\n\r\n")
  result = judge_status_line(final_status_line(connection) else return :failure("it hung up"))

  // Closing before the rest has been read would put a broken pipe in the service's log. The status
  // has decided the result, so it doesn't matter how this ends.
  tasks.limit_waits(100ms, () => {
    while connection.next() is not none {}
  }) catch _ {}

  result
}

// Skips interim responses, such as 103 Early Hints, each of which ends at an empty line.
fn final_status_line(connection: net.Conn) -> List<u8>? {
  var lines = streams.LineReader.new_fail_fast(max_header_line_bytes)
  while connection.next_line(edit lines) {
    if status_of(lines.line()) is not some(100 | 102..=199) { return copy lines.line() }
    while connection.next_line(edit lines) and not lines.line().is_empty() {}
  }

  none
}

fn judge_status_line(line: [u8]) -> Result {
  match status_of(line) {
    some(200..=299) => :success
    some(status) => :failure("status {status}")
    none => :failure("its answer isn't HTTP")
  }
}

fn status_of(line: [u8]) -> Int? {
  [version, code, ..] = line.words().list() else return none
  if version.starts_with("HTTP/") and code.size == 3 { code.parse_digits(10) } else { none }
}
