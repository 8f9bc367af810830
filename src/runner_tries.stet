// Runs each try of the test, from its start until it has settled. A test without retries has just
// one. The schedule decides whether there's another.
part of runner

// `marks` are of all the services, from when the try began. `earlier_orphans` are those that were
// there by then, if that's known. `has_failed` and `settles_at` are set at its exit.
type Try {
  deadline: Deadline,
  marks: Marks,
  earlier_orphans: List<Int>?,
  has_failed: Bool = false,
  settles_at: Duration? = none,
}

fn Try.next_review_time(self) -> Duration { @settles_at else @deadline.time }

fn Runner.run_try(edit self) {
  marks = @mark_logs(@launches.keys())
  earlier_orphans = if @schedule.has_retry_left() { processes.orphans() } else { none }
  test = @plan.test
  invocation = Invocation.new(test.run, test.env, @values(@schedule.ports), @options.folder)
  @adopt(:test, processes.start_test(invocation), test.stop_timeout.length)
  deadline = Deadline { time: test.timeout.map(limit => @now() + limit.length) else forever }
  @current_try = Try { deadline, marks, earlier_orphans }
}

// Names the latest try, as in " on try 2 of 3". A test without retries has no tries to speak of.
fn Runner.mention_try(self, lead: Str) -> Text {
  if @schedule.retries == 0 { return "" }
  "{lead}try {@schedule.tries} of {1 + @schedule.retries}"
}

// A try that's out of time is stopped, and fails once it has exited.
fn Runner.review_running_try(edit self) {
  now = @now()
  edit current = @current_try else return
  has_expired = current.deadline.expire(now)
  if has_expired and @schedule.test is :running and @is_command_running(:test) {
    @children.set_time_limit(:test, 0s)
  }
}

fn Runner.try_exited(edit self, exit: exec.RunResult) {
  // A try has passed exactly if it exited with 0 by itself.
  claim @schedule.test == :ended(exit.status is :exited(0))

  if not exit.complete { @note_killed_leftovers(:test, exit) }
  ending = @note_end(:test, exit)
  if @schedule.outcome is none { @cause = :test(ending) }
  edit current = @current_try else panic("only a try that has begun exits")
  current.has_failed = processes.has_failed(exit)
  @begin_settling()
  if processes.could_not_start(exit) { @schedule.fail_setup() }
  @schedule.test_exited(exit.status is :exited(0))
}

fn Runner.begin_settling(edit self) {
  time = @now() + @plan.test.settle_time.length
  edit current = @current_try else panic("only a try that has begun settles")
  current.settles_at = time
}

// A try that has exited is over once it has settled, or the run has an outcome for another reason.
fn Runner.review_ended_try(edit self) {
  settles_at = @current_try?.settles_at else return
  is_undecided = @schedule.outcome is none
  if is_undecided and @now() < settles_at { return }

  // A service's exit is only reported once the rest of its output has been read.
  if is_undecided and @launches.any((at, _) => @has_ended(at)) { return @begin_settling() }

  settled = @current_try.take() else panic("it has just settled")
  if is_undecided { @accept_result_of(settled) }
  @attach_logs(:try_over(settled))
}

fn Runner.has_ended(self, at: Size) -> Bool {
  Exec.has_ended(@children.child(:service(at)) else return true)
}

fn Runner.accept_result_of(edit self, settled: Try) {
  has_survivors = settled.has_failed and @schedule.has_retry_left() and settled.may_have_survivors()
  if has_survivors {
    @note(:test, "won't be tried again, since part of try {@schedule.tries} may still be running")
  }

  @schedule.accept_test_result(has_survivors)
}

// A try's exit nearly always means that all of its processes have gone. But one may be impossible
// to kill, as under sudo, or the try may have killed the process that watches over them.
fn Try.may_have_survivors(self) -> Bool {
  earlier = @earlier_orphans else return true
  orphans = processes.orphans() else return true
  orphans.any(pid => not earlier.has(pid))
}
