// Keeps the end of a member's output, and searches all of it, in a bounded amount of memory.
// Output arrives in chunks that can end anywhere.
import printf

// The rest of a longer line isn't shown, though it's still searched.
const max_line_bytes = 2000

// `time` is when the line began, counted from the start of the run.
data Line { time: Duration, bytes: List<u8> = [], is_cut: Bool = false }

// Both counts include what was dropped. The last line may be unfinished.
pub type Tail {
  max_lines: Int,
  lines: Deque<Line> = Deque(),
  is_in_line: Bool = false,
  line_count: Size = 0,
  byte_count: Size = 0,
}

// A place in the output. `ended_lines` leaves out a line that was unfinished there.
pub type Mark { ended_lines: Size, byte_count: Size }

// `omitted` counts the lines before these.
pub data Excerpt { omitted: Int, lines: List<(Duration, Text)> }

pub fn Tail.new(max_lines: Int) -> Tail {
  require max_lines > 0

  Tail { max_lines }
}

pub fn Tail.add(edit self, chunk: [u8], time: Duration) {
  @byte_count += chunk.size
  var rest = chunk
  while not rest.is_empty() {
    if not @is_in_line { @begin_line(time) }
    (piece, after) = rest.cut('\n')
    @lines[@lines.size - 1].extend(piece)
    @is_in_line = after is none
    rest = after else break
  }
}

fn Tail.begin_line(edit self, time: Duration) {
  if @lines.size == @max_lines { _ = @lines.pop_front() }
  @lines.push_back(Line { time })
  @line_count += 1
}

fn Line.extend(edit self, piece: [u8]) {
  room = max_line_bytes - @bytes.size
  @bytes.extend(piece.first_items(room))
  if piece.size > room { @is_cut = true }
}

pub fn Tail.mark(self) -> Mark {
  Mark { ended_lines: @line_count - Int(@is_in_line), byte_count: @byte_count }
}

pub fn Tail.excerpt(self) -> Excerpt { @last_lines(@line_count) }

// Returns the lines that have been added to since this tail gave the mark.
pub fn Tail.excerpt_since(self, mark: Mark) -> Excerpt {
  @last_lines(if @byte_count == mark.byte_count { 0 } else { @line_count - mark.ended_lines })
}

fn Tail.last_lines(self, wanted: Size) -> Excerpt {
  shown = min(wanted, @lines.size)
  lines = List.filled_by(shown, at => {
    line = @lines[@lines.size - shown + at]
    (line.time, line.printable())
  })

  Excerpt { omitted: wanted - shown, lines }
}

// A member's output mustn't be able to control the terminal that the report is printed on.
fn Line.printable(self) -> Text {
  bytes = if @is_cut { @bytes.trim_partial_char() } else { @bytes.trim_end() }
  text = printf.replace_control_chars(without_colors(bytes.utf8_lossy()).replace("\t", "    "))
  if @is_cut { text + "..." } else { text }
}

const color_numbers = ascii_set("0123456789:;")

fn without_colors(line: Str) -> Text {
  var plain = "", rest = line
  while rest.cut('\u{1b}') is (before, some(after)) {
    plain.add(before)
    if after_color(after) is some(following) {
      rest = following
    } else {
      plain.add("\u{1b}")
      rest = after
    }
  }

  plain + rest
}

// `text` comes after an ESC. ESC(B counts as a color, since `tput sgr0` prints it to end one.
fn after_color(text: Str) -> Str? {
  numbers = text.strip_prefix("[") else return text.strip_prefix("(B")
  numbers[numbers.skip(0, color_numbers)..].strip_prefix("m")
}

// Looks for one text. `recent` is the end of the output so far, where a match may have begun.
pub type Search { wanted: Text, recent: List<u8> = [], pub readonly is_found: Bool = false }

pub fn Search.new(wanted: Str) -> Search { Search { wanted } }

pub fn Search.add(edit self, chunk: [u8]) {
  if @is_found { return }
  @recent.extend(chunk)
  @is_found = @recent.contains(@wanted)
  @recent = copy @recent.last_items(@wanted.size)
}
