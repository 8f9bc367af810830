// Counts a service's way through its checks. Each has to succeed some number of times in a row
// before the next one begins.

pub type Times = Size where it >= 1

// `results` has all the results of the current check, which the code has no need to keep.
pub type Progress {
  pub readonly required: List<Times>,
  pub readonly passed_checks: Size = 0,
  pub readonly streak: Size = 0,
  pub readonly results: ProofOnly<List<Bool>> = proof_only([]),
}
  claim @passed_checks <= @required.size
  claim if @passed_checks < @required.size { @streak < @required[@passed_checks] }
  claim ends_with_successes(@results, @streak)
  claim @streak == @results.size or not @results[@results.size - @streak - 1]

pub spec fn ends_with_successes(results: [Bool], count: Int) -> Bool {
  0 <= count <= results.size and every at in results.size - count..results.size { results[at] }
}

pub fn Progress.new(take required: List<Times>) -> Progress {
  claim result.required == required and result.passed_checks == 0 and result.results.is_empty()

  Progress { required }
}

pub fn Progress.is_complete(self) -> Bool { @passed_checks == @required.size }

pub fn Progress.record(edit self, has_succeeded: Bool) {
  require not @is_complete()
  claim @required == old @required

  // A check passes exactly when enough of its latest results are successes, and the next one starts
  // from nothing.
  claim if ends_with_successes(old @results + [has_succeeded], @required[old @passed_checks]) {
    @passed_checks == old @passed_checks + 1 and @results.is_empty()
  } else {
    @passed_checks == old @passed_checks and @results == old @results + [has_succeeded]
  }

  @results = proof_only(@results + [has_succeeded])
  @streak = if has_succeeded { @streak + 1 } else { 0 }
  if @streak == @required[@passed_checks] {
    @passed_checks += 1
    @streak = 0
    @results = proof_only([])
  }
}

test "a failure starts the count again, and successes don't carry over to the next check" {
  var progress = Progress.new([3, 2])
  for result in [true, true, false, true, true] { progress.record(result) }
  expect progress.passed_checks == 0
  for result in [true, true] { progress.record(result) }
  expect progress.passed_checks == 1 and not progress.is_complete()
  progress.record(true)
  expect progress.is_complete()
}
