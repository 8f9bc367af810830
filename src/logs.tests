fn texts(excerpt: Excerpt) -> List<Text> { excerpt.lines.map(line => line.1) }

fn shown(output: [u8]) -> List<Text> {
  var tail = Tail.new(9)
  tail.add(output, 0s)
  texts(tail.excerpt())
}

test "a line has the time when it began, and an unfinished one is kept" {
  var tail = Tail.new(2)
  tail.add("one\ntw", 1s)
  tail.add("o\n", 2s)
  mark = tail.mark()
  tail.add("three", 2s)
  expect tail.excerpt() == Excerpt { omitted: 1, lines: [(1s, "two"), (2s, "three")] }
  expect tail.excerpt_since(mark) == Excerpt { omitted: 0, lines: [(2s, "three")] }
  expect tail.excerpt_since(tail.mark()) == Excerpt { omitted: 0, lines: [] }
}

test "lines are made safe to print" {
  expect shown("\u{1b}[1;32mok\u{1b}[0m\r\n\tat main\n") == ["ok", "    at main"]
  expect shown("\u{1b}[2Jgone") == ["\u{fffd}[2Jgone"]
  expect shown("\u{1b}[38:5:2mok\u{1b}(B\u{1b}[m \u{1b}(A") == ["ok \u{fffd}(A"]
  expect shown([0xff, 'a']) == ["\u{fffd}a"]
  expect shown("a" + "é".repeat(1000) + "\nb") == ["a" + "é".repeat(999) + "...", "b"]
}

// No piece completes the one before it, so each is shown the same way wherever it stands.
table Decoration | bytes: Str            | shown_as: Str {
  word           | "word"                | "word"
  color          | "\u{1b}[1;32m"        | ""
  colons         | "\u{1b}[38:2::1:2:3m" | ""
  reset          | "\u{1b}[m"            | ""
  charset        | "\u{1b}(B"            | ""
  graphics       | "\u{1b}(0"            | "\u{fffd}(0"
  erase          | "\u{1b}[2K"           | "\u{fffd}[2K"
  escape         | "\u{1b}"              | "\u{fffd}"
  half_color     | "\u{1b}[4:"           | "\u{fffd}[4:"
  half_reset     | "\u{1b}("             | "\u{fffd}("
}

test "a line is shown without its colors, and with all else" (drawn: List<Decoration>) {
  pieces = drawn.first_items(100)
  line = pieces.map(piece => piece.bytes).join("")
  expect shown(line + "\n") == [pieces.map(piece => piece.shown_as).join("")]
}

table Piece | text: Str {
  a         | "a"
  b         | "b"
  newline   | "\n"
}

fn joined(pieces: [Piece]) -> Text { pieces.map(piece => piece.text).join("") }

test "it doesn't matter where chunks end" (chunks: List<List<Piece>>, wanted: List<Piece>) {
  needle = "a" + joined(wanted.first_items(3))
  var tail = Tail.new(3), search = Search.new(needle), whole = ""
  for pieces in chunks {
    chunk = joined(pieces)
    tail.add(chunk, 0s)
    search.add(chunk)
    whole.add(chunk)
    expect search.is_found == whole.contains(needle)
  }

  lines = whole.lines().map(line => "{line}")
  expect texts(tail.excerpt()) == lines.last_items(3) and tail.line_count == lines.size
}

test "each mark has just the lines that were added to after it" (chunks: List<List<Piece>>) {
  var tail = Tail.new(3), marks = List<Mark>()
  for pieces in chunks {
    marks.push(tail.mark())
    tail.add(joined(pieces), 0s)
  }

  for at, mark in marks {
    earlier = chunks[..at].map(pieces => joined(pieces)).join("")
    later = chunks[at..].map(pieces => joined(pieces)).join("")
    unfinished = earlier.cut_last('\n').1 else earlier
    added_to = if later.is_empty() { "" } else { unfinished + later }
    lines = added_to.lines().map(line => "{line}")
    excerpt = tail.excerpt_since(mark)
    expect texts(excerpt) == lines.last_items(3)
    expect excerpt.omitted + excerpt.lines.size == lines.size
  }
}
