// What's added for a test that has retries. The schedule decides whether there's another try.
part of runner

// Names the latest try, as in " on try 2 of 3". A test without retries has no tries to speak of.
fn Runner.mention_try(self, lead: Str) -> Text {
  if @schedule.retries == 0 { return "" }
  "{lead}try {@schedule.tries} of {1 + @schedule.retries}"
}

// A failed try's logs go on until it has settled, or the run has an outcome for another reason.
fn Runner.review_failed_try(edit self) {
  if not @has_try_failed or @settles_at is not none { return }
  @has_try_failed = false
  @attach_logs_since(@test_marks, "try {@schedule.tries}")
}

// A try's exit nearly always means that all of its processes have gone. But one may be impossible
// to kill, as under sudo, or the try may have killed the process that watches over them.
fn Runner.look_for_leftovers(edit self) -> Bool {
  if not (@has_try_failed and @schedule.has_retry_left()) { return false }
  if @earlier_orphans is some(earlier) and processes.orphans() is some(orphans) {
    if orphans.all(pid => earlier.has(pid)) { return false }
  }

  @note(:test, "won't be tried again, since part of try {@schedule.tries} may still be running")
  true
}
