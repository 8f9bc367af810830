fn readiness(checks: Str) -> Readiness {
  source = `{"services": {"db": {"run": ["db"], "ready": CHECKS}}, "tests": {}}`
  stack = config.parse(source.replace("CHECKS", checks))
  ports = Map.of_pairs([(Endpoint { service: "db", port: "sql" }, 5000)])
  Readiness.new("db", stack.services["db"], Values { ports, scratch: "/scratch" }, ".")
}

test "probes wait for the checks before them, and run one at a time at their pace" {
  var db = readiness(`[{"log": "up"}, {"tcp": {"port": "sql", "times": 2, "every": "1s"}}]`)
  expect db.begin_probe(0s) is none and db.obstacle() == `waiting for log line "up"`
  db.saw_output("db is up\n")
  expect db.begin_probe(0s) is some((:tcp(5000), _))
  expect db.begin_probe(9s) is none and db.next_probe_time() is none
  db.probe_ended(:success, 9s)
  expect db.begin_probe(9.9s) is none and db.next_probe_time() == 10s

  db.probe_ended(:failure("refused"), 10s)
  db.probe_ended(:success, 11s)
  expect db.obstacle() == "waiting for TCP probe of sql, 1 of 2 in a row, last failure: refused"
  db.probe_ended(:success, 12s)
  expect db.is_ready() and db.begin_probe(1h) is none
  expect db.evidence() == `log line "up", then TCP probe of sql (2 in a row)`
}

test "a log line that comes early is remembered" {
  var db = readiness(`[{"http": {"port": "sql", "times": 1}}, {"log": "up"}]`)
  db.saw_output("up\n")
  expect not db.is_ready() and db.begin_probe(0s) is some((:http(5000, "/"), _))
  db.probe_ended(:success, 0s)
  expect db.is_ready()
}

fn log_checks(wanted: [Str]) -> Readiness {
  readiness("[" + wanted.map(text => `{"log": "TEXT"}`.replace("TEXT", text)).join(", ") + "]")
}

test "a log check's text only counts after the one before it" {
  var db = log_checks(["init done", "ready"])
  db.saw_output("ready\ninit done\n")
  expect not db.is_ready() and db.obstacle() == `waiting for log line "ready"`
  db.saw_output("ready\n")
  expect db.is_ready()
}

test "texts may share a line but no byte, and one's end doesn't begin a word" {
  (first, second, output, is_ready) = each(
    ("ready", "ready", "ready\n", false),
    ("ready", "ready", "ready ready", true),
    ("open", ":ready", "open:ready, open", true),
    ("init done", "done now", "init done now", false),
    ("db al", "ready", "ready\ndb already\n", false),
    ("db al", "ready", "db al\u{1b}[1mready\n", true),
  )
  var db = log_checks([first, second])
  db.saw_output(output)
  expect db.is_ready() == is_ready
}

// Output is drawn from these, so it has whole codes, broken ones and ones that aren't finished.
table Piece | text: Str {
  word      | "up"
  letter    | "u"
  capital   | "U"
  digit     | "1"
  space     | " "
  mark      | "_"
  accent    | "é"
  newline   | "\n"
  escape    | "\u{1b}"
  bracket   | "["
  opening   | "\u{1b}["
  separator | ";"
  question  | "?"
  color     | "\u{1b}[1;32m"
  erase     | "\u{1b}[K"
  colon     | ":"
  subcolor  | "\u{1b}[38:5:1m"
  paren     | "("
  charset   | "\u{1b}("
  ascii     | "B"
  reset     | "\u{1b}(B"
}

const texts: [Str] = [
  "up", "u", "p", "uu", "up up", "u u1", "1", "1;", " u", "_u", "[", "[1 ", "éu", ":", "(", "B",
  "(u",
]

// The slow model of log checks, which sees the whole output at once. Returns how many have passed.
fn count_passes(output: [u8], wanted: [Str]) -> Int {
  var printed = List<u8>(), code_ends = Set<Int>(), at = 0
  while at < output.size {
    if "\u{1b}(".bytes.starts_with(output[at..]) { break }  // This may yet turn out to be a code.
    if output[at..].starts_with("\u{1b}(B") {
      code_ends.add(printed.size)
      at += 3
      continue
    }

    if output[at..].starts_with("\u{1b}[") {
      end = output.skip(at + 2, ascii_set("0123456789:;?"))
      if end == output.size { break }  // So may this.
      if output[end].is_letter() {
        code_ends.add(printed.size)
        at = end + 1
        continue
      }
    }

    printed.push(output[at])
    at += 1
  }

  var passed = 0, previous_end = 0
  for start in 0..printed.size {
    text = wanted.get(passed) else break
    is_inside_word =
      start > 0 and printed[start - 1..start + 1].all(byte => byte.is_letter() or byte.is_digit())
    may_begin = start >= previous_end and (code_ends.has(start) or not is_inside_word)
    if may_begin and printed[start..].starts_with(text) {
      passed += 1
      previous_end = start + text.size
    }
  }

  passed
}

fn should_pass(output: [u8], text: Str) -> Bool { count_passes(output, [text]) == 1 }

type WriteSize = Int where 1 <= it <= 12

test "a log check agrees with its model after each write" (pieces: List<Piece>, size: WriteSize) {
  output = concat(pieces.map(piece => piece.text.bytes))
  for text in texts {
    var db = log_checks([text]), written = 0
    for chunk in output.chunks(size) {
      db.saw_output(chunk)
      written += chunk.size
      expect db.is_ready() == should_pass(output[..written], text)
    }
  }
}

// The checks' own texts are drawn too, in any order, or few outputs would have more than one.
type Part = piece(Piece) | wanted(u8)

test "several log checks agree with their model, with a probe anywhere among them" (
  parts: List<Part>,
  size: WriteSize,
  choices: [u8; 3],
  answers_after: u8,
) {
  wanted = choices.map(choice => texts[choice % texts.size])
  output = concat(parts.map(part => match part {
    :piece(piece) => piece.text.bytes
    :wanted(choice) => wanted[choice % wanted.size].bytes
  }))

  probe_at = each(0..=3)
  var checks = wanted.map(text => `{"log": "TEXT"}`.replace("TEXT", text))
  checks.insert(probe_at, `{"tcp": {"port": "sql", "times": 1}}`)
  var db = readiness("[{checks.join(", ")}]"), written = 0, has_answered = false
  for chunk in output.chunks(size) {
    db.saw_output(chunk)
    written += chunk.size
    if written >= answers_after % output.size and db.begin_probe(0s) is not none {
      db.probe_ended(:success, 0s)
      has_answered = true
    }

    found = count_passes(output[..written], wanted)
    expect db.progress.passed_checks == if has_answered { found + 1 } else { min(found, probe_at) }
  }
}

test "log checks agree with their model on every short output, whole or a byte at a time" {
  for text in ["a", "aa", "1a", "a a", "[1", "1 ", "a,a", "a, ", "a a,a", "[,1 "] {
    expect_agreement(text.split(',').list(), "a1 \u{1b}[")
  }
}

test "log checks agree with their model on every short output of colons and ESC(B" {
  for text in ["B", "BB", ":B", "(", "(:", "B,B"] {
    expect_agreement(text.split(',').list(), "B:\u{1b}[(")
  }

  for text in ["a", "aa", "B", "(a"] { expect_agreement([text], "aB1\u{1b}(") }
}

fn expect_agreement(wanted: [Str], alphabet: [u8]) {
  fresh = log_checks(wanted)
  for number in 0..alphabet.size.pow(6) {
    output = List.filled_by(6, at => alphabet[number / alphabet.size.pow(at) % alphabet.size])
    var whole = copy fresh, bytewise = copy fresh
    whole.saw_output(output)
    for byte in output { bytewise.saw_output([byte]) }
    expected = count_passes(output, wanted) == wanted.size
    expect (wanted, output, whole.is_ready(), bytewise.is_ready())
      == (wanted, output, expected, expected)
  }
}
