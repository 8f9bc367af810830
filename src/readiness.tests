fn readiness(checks: Str) -> Readiness {
  source = `{"services": {"db": {"run": ["db"], "ready": CHECKS}}, "tests": {}}`
  stack = config.parse(source.replace("CHECKS", checks))
  ports = Map.of_pairs([(Endpoint { service: "db", port: "sql" }, 5000)])
  Readiness.new("db", stack.services["db"], Values { ports, scratch: "/scratch" }, ".")
}

test "probes wait for the checks before them, and run one at a time at their pace" {
  var db = readiness(`[{"log": "up"}, {"tcp": {"port": "sql", "times": 2, "every": "1s"}}]`)
  expect db.begin_probe(0s) is none and db.obstacle() == `waiting for log line "up"`
  db.saw_output("db is up\n")
  expect db.begin_probe(0s) is some((:tcp(5000), _))
  expect db.begin_probe(9s) is none and db.next_probe_time() is none
  db.probe_ended(:success, 9s)
  expect db.begin_probe(9.9s) is none and db.next_probe_time() == 10s

  db.probe_ended(:failure("refused"), 10s)
  db.probe_ended(:success, 11s)
  expect db.obstacle() == "waiting for TCP probe of sql, 1 of 2 in a row, last failure: refused"
  db.probe_ended(:success, 12s)
  expect db.is_ready() and db.begin_probe(1h) is none
  expect db.evidence() == `log line "up", then TCP probe of sql (2 in a row)`
}

test "a log line that comes early is remembered" {
  var db = readiness(`[{"http": {"port": "sql", "times": 1}}, {"log": "up"}]`)
  db.saw_output("up\n")
  expect not db.is_ready() and db.begin_probe(0s) is some((:http(5000, "/"), _))
  db.probe_ended(:success, 0s)
  expect db.is_ready()
}

fn log_checks(wanted: [Str]) -> Readiness {
  readiness("[" + wanted.map(text => `{"log": "TEXT"}`.replace("TEXT", text)).join(", ") + "]")
}

test "a log check's text only counts after the one before it" {
  var db = log_checks(["init done", "ready"])
  db.saw_output("ready\ninit done\n")
  expect not db.is_ready() and db.obstacle() == `waiting for log line "ready"`
  db.saw_output("ready\n")
  expect db.is_ready()
}

test "texts may share a line but no byte, and one's end doesn't begin a word" {
  (first, second, output, is_ready) = each(
    ("ready", "ready", "ready\n", false),
    ("ready", "ready", "ready ready", true),
    ("open", ":ready", "open:ready, open", true),
    ("init done", "done now", "init done now", false),
    ("db al", "ready", "ready\ndb already\n", false),
    ("db al", "ready", "db al\u{1b}[1mready\n", true),
  )
  var db = log_checks([first, second])
  db.saw_output(output)
  expect db.is_ready() == is_ready
}

// Output is drawn from these, so it has whole codes, broken ones and ones that aren't finished.
table Piece | text: Str {
  word      | "up"
  letter    | "u"
  capital   | "U"
  digit     | "1"
  space     | " "
  mark      | "_"
  accent    | "é"
  newline   | "\n"
  escape    | "\u{1b}"
  bracket   | "["
  opening   | "\u{1b}["
  separator | ";"
  question  | "?"
  color     | "\u{1b}[1;32m"
  erase     | "\u{1b}[K"
}

const texts: [Str] = [
  "up", "u", "p", "uu", "up up", "u u1", "1", "1;", " u", "_u", "[", "[1 ", "éu",
]

// The slow model of a log check, which sees the whole output at once.
fn should_pass(output: [u8], text: Str) -> Bool {
  var printed = List<u8>(), code_ends = Set<Int>(), at = 0
  while at < output.size {
    if output[at..] == "\u{1b}".bytes { break }
    if output[at..].starts_with("\u{1b}[") {
      end = output.skip(at + 2, ascii_set("0123456789;?"))
      if end == output.size { break }  // This may yet turn out to be a code.
      if output[end].is_letter() {
        code_ends.add(printed.size)
        at = end + 1
        continue
      }
    }

    printed.push(output[at])
    at += 1
  }

  for start in 0..printed.size {
    is_inside_word =
      start > 0 and printed[start - 1..start + 1].all(byte => byte.is_letter() or byte.is_digit())
    if printed[start..].starts_with(text) and (code_ends.has(start) or not is_inside_word) {
      return true
    }
  }

  false
}

type WriteSize = Int where 1 <= it <= 12

test "a log check agrees with its model after each write" (pieces: List<Piece>, size: WriteSize) {
  output = concat(pieces.map(piece => piece.text.bytes))
  for text in texts {
    var db = readiness(`[{"log": "TEXT"}]`.replace("TEXT", text)), written = 0
    for chunk in output.chunks(size) {
      db.saw_output(chunk)
      written += chunk.size
      expect db.is_ready() == should_pass(output[..written], text)
    }
  }
}

test "a log check agrees with its model on every short output, whole or a byte at a time" {
  text = each("a", "aa", "1a", "a a", "[1", "1 ")
  fresh = readiness(`[{"log": "TEXT"}]`.replace("TEXT", text))
  alphabet = "a1 \u{1b}[".bytes
  for number in 0..alphabet.size.pow(6) {
    output = List.filled_by(6, at => alphabet[number / alphabet.size.pow(at) % alphabet.size])
    var whole = copy fresh, bytewise = copy fresh
    whole.saw_output(output)
    for byte in output { bytewise.saw_output([byte]) }
    expected = should_pass(output, text)
    expect (output, whole.is_ready(), bytewise.is_ready()) == (output, expected, expected)
  }
}
