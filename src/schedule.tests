// db and queue need nothing, and api needs both.
const db = 0
const queue = 1
const api = 2

fn under_test() -> Schedule {
  var schedule = Schedule.new([[], [], [db, queue]])
  expect schedule.next() == :launch(db) and schedule.next() == :launch(queue)
  schedule.service_ready(queue)
  expect schedule.next() == :wait
  schedule.service_ready(db)
  expect schedule.next() == :launch(api) and schedule.next() == :wait
  schedule.service_ready(api)
  expect schedule.next() == :run_test and schedule.next() == :wait
  schedule
}

fn Schedule.expect_stops(edit self, services: [Size]) {
  for at in services {
    expect @next() == :stop(at) and @next() == :wait
    @service_exited(at)
  }
}

test "the test's result is the outcome, and services stop in reverse order" {
  has_passed = each(true, false)
  var schedule = under_test()
  schedule.test_exited(has_passed)
  expect schedule.next() == :wait
  schedule.accept_test_result()
  schedule.expect_stops([api, queue, db])
  expect schedule.next() == :done(if has_passed { :passed } else { :failed })
}

test "a death during the test stops the test, and fails the setup" {
  var schedule = under_test()
  schedule.service_exited(db)
  expect schedule.next() == :stop_test and schedule.next() == :wait
  schedule.test_exited(true)
  schedule.accept_test_result()
  schedule.expect_stops([api, queue])
  expect schedule.next() == :done(:setup_failed)
}

test "a death that's seen just after the test has passed fails the setup" {
  var schedule = under_test()
  schedule.test_exited(true)
  schedule.service_exited(queue)
  schedule.accept_test_result()
  expect schedule.outcome == :setup_failed
}

test "nothing more is launched once the setup has failed" {
  var schedule = Schedule.new([[], [0]])
  expect schedule.next() == :launch(0)
  schedule.service_ready(0)
  schedule.fail_setup()
  schedule.expect_stops([0])
  expect schedule.next() == :done(:setup_failed)
}
