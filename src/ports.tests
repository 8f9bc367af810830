import server/scenarios

test "a port that the system offers again is passed over" with scenarios {
  var pool = Pool.new()
  for number in [5000, 5000, 5000, 5001] { net.LocalPort.of_conn.answer_next(number) }
  expect pool.next() == 5000 and pool.next() == 5001
}
