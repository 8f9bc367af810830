// What's printed at the end: the timeline, the logs that matter, and the outcome.
import printf
import unicode
import ./logs { Excerpt }
import ./schedule { Outcome }

// Times are counted from the start of the run.
data Entry { time: Duration, subject: Text, event: Text }

data Attachment { title: Text, excerpt: Excerpt }

pub type Report { entries: List<Entry> = [], attachments: List<Attachment> = [] }

pub fn Report.new() -> Report { Report {} }

pub fn Report.note(edit self, time: Duration, subject: Str, event: Str) {
  @entries.push(Entry { time, subject, event: printf.replace_control_chars(event) })
}

pub fn Report.attach(edit self, title: Str, take excerpt: Excerpt) {
  @attachments.push(Attachment { title, excerpt })
}

table headline(outcome: Outcome) -> Str {
  :passed       => "PASSED"
  :failed       => "FAILED"
  :setup_failed => "SETUP FAILED"
  :interrupted  => "INTERRUPTED"
}

pub fn seconds(time: Duration) -> Text { "{time.ms() / 1000}.{(time.ms() % 1000).zero_pad(3)}s" }

fn stamp(time: Duration) -> Text { seconds(time).pad_start(9) }

// The last line has the outcome and its reason.
pub fn Report.render(self, outcome: Outcome, reason: Str) -> Text {
  rows: List<List<Text>> = @entries.map(entry => [stamp(entry.time), entry.subject, entry.event])
  var text = "\nTimeline\n" + unicode.format_table(rows, [:right, :left, :left])
  for attachment in @attachments { text.add(attachment.render()) }
  text + "\n{headline(outcome)}: {printf.replace_control_chars(reason)}\n"
}

fn Attachment.render(self) -> Text {
  var text = "\n{@title}\n"
  if @excerpt.omitted > 0 {
    text.add("  ({@excerpt.omitted.with_noun("earlier line", "earlier lines")} not shown)\n")
  }

  if @excerpt.lines.is_empty() { text.add("  (it printed nothing)\n") }
  for (time, line) in @excerpt.lines { text.add("{stamp(time)}  {line}\n") }
  text
}
