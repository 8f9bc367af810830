import sim
import system { FakeDisk }
import server/scenarios

test "only a 2xx status is a success" {
  expect judge_status_line(each("HTTP/1.1 200 OK", "HTTP/1.0 204")) == :success
  expect judge_status_line("HTTP/1.1 302 Found") == :failure("status 302")
  expect judge_status_line("HTTP/1.1 503 Starting") == :failure("status 503")
  expect judge_status_line(each("", "220 200 mail", "HTTP/1.1 2000"))
    == :failure("its answer isn't HTTP")
}

test "a file counts once it has been written since the launch"
    with Fs, Disk, FileInfo, FileControl = FakeDisk.new() {
  io.make_folders("project")
  fresh = watch_file("ready", "project")
  expect fresh.attempt(1s) == :failure("it isn't there")
  io.save("project/ready", "")
  expect fresh.attempt(1s) == :success

  stale = watch_file("ready", "project")
  expect stale.attempt(1s) == :failure("it's left over from before the launch")
  _ = tasks.sleep(1s)
  io.save("project/ready", "")
  expect stale.attempt(1s) == :success
}

test "an open port isn't enough for an HTTP probe" with scenarios {
  sim.set_max_delay(0ms)
  expect Probe.tcp(5000).attempt(1s) is :failure(_)
  listener = net.listen("127.0.0.1", 5000)
  expect Probe.tcp(5000).attempt(1s) == :success
  expect Probe.http(5000, "/").attempt(1s) == :failure("no answer in time")
  Net.close(listener)
}

test "a probe that hangs doesn't hold up another" with scenarios {
  sim.set_max_delay(0ms)
  listener = net.listen("127.0.0.1", 5000)
  order = with_prober((ask, answers) => {
    ask(Request { service: 0, launch: 1, probe: :http(5000, "/"), timeout: 5s })
    ask(Request { service: 1, launch: 2, probe: :tcp(5000), timeout: 5s })
    (answers() + answers()).map(answer => answer.service)
  })

  expect order == [1, 0]
  Net.close(listener)
}
