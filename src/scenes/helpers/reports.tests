// Reads what teststack has printed.
import server/scenarios { CommandResult }
import ./drawn { Node }

// The exit code and the report's last line.
pub fn verdict(result: CommandResult) -> Text {
  "{result.exit_code} {result.stdout.lines().last() else result.stderr}"
}

// The times in the timeline at which a service became ready.
pub fn ready_times(report: Str, service: Str) -> List<Text> {
  report.lines().filter_map(line => match line.words().list() {
    [time, name, "ready", ..] if name == service => "{time}"
    else => none
  })
}

// The subject and event of each line of the timeline, after the one for the signal.
pub fn events_after_signal(report: Str) -> List<Text> {
  (timeline, _) = (report.cut_text("received SIG").1 else "").cut_text("\n\n")
  timeline.lines()[1..].map(line => line.words().list()[1..].join(" "))
}

// The second of the service's last such event before the test, or 0 if it had none.
pub fn last_second(report: Str, node: Node, events: [Str]) -> Int {
  times = report.cut_text("(test)").0.lines().filter_map(line => match line.words().list() {
    [time, name, event, ..] if name == "s{node}" and events.has(event) => time.cut('.').0.to_int()
    else => none
  })

  times.last() else 0
}

// The report from its first log on.
pub fn after_timeline(report: Str) -> Text { report.cut_text("\n\n").1 else "" }

pub fn log_titles(report: Str) -> List<Text> {
  report.lines().filter_map(line => line.strip_prefix("Log of ").map(title => "{title}"))
}
