// db and queue need nothing, and api needs both.
const db = 0
const queue = 1
const api = 2

fn unwired(needs: [List<Size>], retries: Size = 0) -> Schedule {
  Schedule.new(needs.map(list => Member { needs: list }), Map(), retries)
}

fn under_test(retries: Size = 0) -> Schedule {
  var schedule = unwired([[], [], [db, queue]], retries)
  expect schedule.next() == :launch(db) and schedule.next() == :launch(queue)
  schedule.member_ready(queue)
  expect schedule.next() == :wait
  schedule.member_ready(db)
  expect schedule.next() == :launch(api) and schedule.next() == :wait
  schedule.member_ready(api)
  expect schedule.next() == :run_test and schedule.next() == :wait
  schedule
}

fn Schedule.expect_stops(edit self, members: [Size]) {
  for at in members {
    expect @next() == :stop(at) and @next() == :wait
    @member_exited(at)
  }
}

test "the test's result is the outcome, and members stop in reverse order" {
  has_passed = each(true, false)
  var schedule = under_test()
  schedule.test_exited(has_passed)
  expect schedule.next() == :wait
  schedule.accept_test_result()
  schedule.expect_stops([api, queue, db])
  expect schedule.next() == :done(if has_passed { :passed } else { :failed })
}

test "a death during the test stops the test, and fails the setup" {
  var schedule = under_test()
  schedule.member_exited(db)
  expect schedule.next() == :stop_test and schedule.next() == :wait
  schedule.test_exited(true)
  schedule.accept_test_result()
  schedule.expect_stops([api, queue])
  expect schedule.next() == :done(:setup_failed)
}

test "a death that's seen just after the test has passed fails the setup" {
  var schedule = under_test()
  schedule.test_exited(true)
  schedule.member_exited(queue)
  schedule.accept_test_result()
  expect schedule.outcome == :setup_failed
}

test "a try that's due doesn't begin after a signal or a death" {
  is_signal = each(true, false)
  var schedule = under_test(retries: 1)
  schedule.test_exited(false)
  schedule.accept_test_result()
  expect schedule.test == :retrying
  if is_signal { schedule.interrupt() } else { schedule.member_exited(db) }
  schedule.expect_stops([api, queue])
  if is_signal { schedule.expect_stops([db]) }
  expect schedule.next() == :done(if is_signal { :interrupted } else { :setup_failed })
}

test "nothing more is launched once the setup has failed" {
  var schedule = unwired([[], [0]])
  expect schedule.next() == :launch(0)
  schedule.member_ready(0)
  schedule.fail_setup()
  schedule.expect_stops([0])
  expect schedule.next() == :done(:setup_failed)
}

fn port_of(service: Int) -> Endpoint { Endpoint { service: "s{service}", port: "p" } }

test "a clash restarts what has the old address and what needs that, and nothing else" {
  members: List<Member> = [
    Member { needs: [] },
    Member { needs: [], mentions: [port_of(0)] },
    Member { needs: [] },
    Member { needs: [1, 2] },
  ]
  var schedule = Schedule.new(members, Map.of_pairs([(port_of(0), 5000)]))
  for at in 0..3 { expect schedule.next() == :launch(at) }
  for at in 1..3 { schedule.member_ready(at) }
  expect schedule.next() == :launch(3)

  expect schedule.ports_moved(0, Map.of_pairs([(port_of(0), 5001)])) == [0, 1, 3]
  schedule.member_exited(0)
  schedule.expect_stops([3, 1])
  expect schedule.next() == :launch(0) and schedule.next() == :launch(1)
  expect schedule.members[1].given[port_of(0)] == 5001
  expect schedule.next() == :wait and schedule.members[2].phase == :ready
}

test "a clash follows folders to earlier members and round circles, but not back to an owner" {
  folders: List<List<Size>> = [[0, 1], [0, 2, 3], [], [], [4, 5], [4]]
  var schedule = Schedule.new(folders.map(list => Member { needs: [], folders: list }), Map())
  for at in 0..6 { expect schedule.next() == :launch(at) }

  expect schedule.ports_moved(2, Map()) == [2, 1, 0]
  schedule.expect_stops([2, 1, 0])
  for at in 0..3 { expect schedule.next() == :launch(at) }
  expect schedule.next() == :wait
}

type Node = Size where it < 5

// However clashes and readiness are interleaved, the setup never gets stuck.
test "the test is reached once the clashes end" (
  needs: List<(Node, Node)>,
  mentions: List<(Node, Node)>,
  folders: List<(Node, Node)>,
  news: List<(Node, Bool)>,
) {
  members = List.filled_by(5, at => Member {
    needs: needs.filter(((from, to)) => from == at and to < at).map(link => link.1),
    mentions: mentions.filter(link => link.0 == at).map(link => port_of(link.1)),
    folders: folders.filter(link => link.0 == at).map(link => link.1),
  })

  var schedule = Schedule.new(members, Map.of_pairs(List.filled_by(5, at => (port_of(at), at))))
  for round, (at, has_clashed) in news {
    if schedule.next() == :run_test { return }
    match schedule.members[at].phase {
      :down => {}
      :outdated | :stopping => schedule.member_exited(at)
      :starting if not has_clashed => schedule.member_ready(at)
      :starting | :ready => if has_clashed {
        _ = schedule.ports_moved(at, Map.of_pairs([(port_of(at), 100 + round)]))
      }
    }
  }

  // Each member stops at most once more, and is launched at most once more.
  for _ in 0..12 {
    for at in 0..5 {
      if schedule.members[at].phase is :starting { schedule.member_ready(at) }
      if schedule.members[at].phase is :stopping { schedule.member_exited(at) }
    }

    if schedule.next() == :run_test { break }
  }

  expect schedule.test == :running and schedule.outcome is none
}
