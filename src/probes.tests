import sim
import system { FakeDisk }
import server/scenarios

test "only a 2xx status is a success" {
  expect judge_status_line(each("HTTP/1.1 200 OK", "HTTP/1.0 204")) == :success
  expect judge_status_line("HTTP/1.1 302 Found") == :failure("status 302")
  expect judge_status_line("HTTP/1.1 503 Starting") == :failure("status 503")
  expect judge_status_line(each("", "220 200 mail", "HTTP/1.1 2000"))
    == :failure("its answer isn't HTTP")
}

test "a file counts once it has been written since the launch"
    with Fs, Disk, FileInfo, FileControl = FakeDisk.new() {
  io.make_folders("project")
  fresh = watch_file("ready", "project")
  expect fresh.attempt(1s) == :failure("it isn't there")
  io.save("project/ready", "")
  expect fresh.attempt(1s) == :success

  stale = watch_file("ready", "project")
  expect stale.attempt(1s) == :failure("it's left over from before the launch")
  _ = tasks.sleep(1s)
  io.save("project/ready", "")
  expect stale.attempt(1s) == :success
}

test "an open port isn't enough for an HTTP probe" with scenarios {
  sim.set_max_delay(0ms)
  expect Probe.tcp(5000).attempt(1s) is :failure(_)
  listener = net.listen("127.0.0.1", 5000)
  expect Probe.tcp(5000).attempt(1s) == :success
  expect Probe.http(5000, "/").attempt(1s) == :failure("no answer in time")
  Net.close(listener)
}

// Probes a server that sends each piece after its pause. If it stays open, it never hangs up.
fn probe_server(pieces: [(Duration, Text)], stays_open: Bool, timeout: Duration) -> Result {
  sim.set_max_delay(0ms)
  listener = net.listen("127.0.0.1", 5000)
  tasks.cancel_when(
    () => Probe.http(5000, "/").attempt(timeout),
    () => {
      answer_once(listener, pieces, stays_open) catch _ {}  // The probe may have hung up.
      _ = tasks.sleep(forever)
    },
  )
}

fn answer_once(listener: net.Conn, pieces: [(Duration, Text)], stays_open: Bool) {
  :ok(connection) = listener.next_client() else return
  _ = connection.next()
  for (pause, piece) in pieces {
    _ = tasks.sleep(pause)
    connection.add(piece)
  }

  if stays_open { _ = tasks.sleep(forever) }
}

const ok_response = "HTTP/1.1 200 OK\r\nContent-Length: 0\r\n\r\n"
const early_hints = "HTTP/1.1 103 Early Hints\r\nLink: </a.css>; rel=preload\r\n\r\n"

test "early hints aren't a GET's status" with scenarios {
  expect probe_server([(0s, early_hints), (10ms, ok_response)], false, 1s) == :success
}

test "a short timeout is met by a server that answers at once and stays open" with scenarios {
  expect probe_server([(0s, ok_response)], true, 50ms) == :success
}

type Ticks = Int where 0 <= it <= 4

table Interim | text: Str {
  go_on       | "HTTP/1.1 100 Continue\r\n\r\n"
  hints       | early_hints
  lookalike   | "HTTP/1.1 102 Processing\nHTTP/1.1 200 OK\n\n"
}

test "an HTTP probe's result is the final status, if that comes in time" (
  interims: [(Ticks, Interim)?; 3],
  pause: Ticks,
  limit: Ticks,
  stays_open: Bool,
) with scenarios {
  status = each(200, 299, 101, 300, 503)
  var pieces: List<(Duration, Text)> = [], ticks: Int = pause
  for interim in interims {
    (wait, response) = interim else continue
    pieces.push((20ms * wait, response.text))
    ticks += wait
  }

  pieces.push((20ms * pause, "HTTP/1.1 {status} X\r\n\r\n"))
  expected: Result = match status {
    _ if ticks > 3 * limit => :failure("no answer in time")
    200 | 299 => :success
    else => :failure("status {status}")
  }

  expect probe_server(pieces, stays_open, 60ms * limit + 10ms) == expected
}

test "a probe that hangs doesn't hold up another" with scenarios {
  sim.set_max_delay(0ms)
  listener = net.listen("127.0.0.1", 5000)
  order = with_prober((ask, answers) => {
    ask(Request { service: 0, launch: 1, probe: :http(5000, "/"), timeout: 5s })
    ask(Request { service: 1, launch: 2, probe: :tcp(5000), timeout: 5s })
    (answers() + answers()).map(answer => answer.service)
  })

  expect order == [1, 0]
  Net.close(listener)
}
