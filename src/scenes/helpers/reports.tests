// Reads what teststack has printed.
import server/scenarios { CommandResult }

// A line of the timeline. `kind` is the first word of `text`, such as "started" or "stopped".
pub data Event { time: Duration, subject: Text, kind: Text, text: Text }

// `title` is what follows "Log of".
pub data Attachment { title: Text, lines: List<Text> }

// The exit code and the report's last line.
pub fn verdict(result: CommandResult) -> Text {
  "{result.exit_code} {result.stdout.lines().last() else result.stderr}"
}

pub fn timeline(report: Str) -> List<Event> {
  rest = report.cut_text("Timeline\n").1 else panic("a report has a timeline")
  rest.cut_text("\n\n").0.lines().map(line => parse_event(line))
}

fn parse_event(line: Str) -> Event {
  words = line.words().list()
  [stamp, subject, first, ..] = words else panic("an event has a time, a subject and a text")
  ms = stamp.trim_suffix("s").replace(".", "").to_int() else panic("it's a time")
  kind = first.trim_suffix(",")
  Event { time: Duration.from_ms(ms), subject, kind, text: words[2..].join(" ") }
}

// The events before the test began.
pub fn setup_events(report: Str) -> List<Event> {
  events = timeline(report)
  events[..events.find_where(event => event.subject == "(test)") else events.size]
}

// The subject and text of each event after the first signal.
pub fn events_after_signal(report: Str) -> List<Text> {
  events = timeline(report)
  signal = events.find_where(event => event.kind == "received") else panic("there was a signal")
  events[signal + 1..].map(event => "{event.subject} {event.text}")
}

// When this member had an event of these kinds, before the test began.
pub fn times_of(report: Str, member: Str, kinds: [Str]) -> List<Duration> {
  setup_events(report)
    .filter(event => event.subject == member and kinds.has(event.kind))
    .map(event => event.time)
}

// The report from its first log on.
pub fn after_timeline(report: Str) -> Text { report.cut_text("\n\n").1 else "" }

pub fn logs_in(report: Str) -> List<Attachment> {
  after_timeline(report).split_text("\n\n").filter_map(paragraph => {
    lines = (try paragraph.strip_prefix("Log of ")).lines()
    Attachment { title: lines[0], lines: lines[1..].map(line => "{line}") }
  })
}

pub fn log_titles(report: Str) -> List<Text> { logs_in(report).map(log => log.title) }
