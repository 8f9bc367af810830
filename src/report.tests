test "a report has the timeline, the logs and then the outcome" {
  var report = Report.new()
  report.note(2ms, "db", "started")
  report.note(61.5s, "queue", "exited with code 1")
  report.attach("Log of queue", Excerpt { omitted: 1, lines: [(61s, "out of memory")] })
  report.attach("Log of db", Excerpt { omitted: 0, lines: [] })
  expect report.render(:setup_failed, "queue died") == """

    Timeline
       0.002s  db     started
      61.500s  queue  exited with code 1

    Log of queue
      (1 earlier line not shown)
      61.000s  out of memory

    Log of db
      (it printed nothing)

    SETUP FAILED: queue died

    """
}
