// README.md's rules for log checks, as definitions for claims. Each is about the whole output so
// far, and none shares any code with the check itself.
import ./word_search { Wanted, has_texts }

pub spec fn is_parameter(byte: u8) -> Bool { byte is '0'..='9' | ':' | ';' | '?' }

spec fn is_letter(byte: u8) -> Bool { byte is 'a'..='z' | 'A'..='Z' }

// From `start` on, the output is the beginning of a terminal code: all or part of what comes before
// its letter.
spec fn opens_code(output: [u8], start: Int) -> Bool {
  0 <= start < output.size
    and output[start] == 0x1b
    and (start + 1 == output.size
      or output[start + 1] == '['
      or (start + 2 == output.size and output[start + 1] == '('))
    and every at in start + 2..output.size { is_parameter(output[at]) }
}

// How many bytes at the end may still become a code.
pub spec fn unfinished(output: [u8]) -> Int {
  claim 0 <= result <= output.size
  claim every start in 0..output.size {
    opens_code(output, start) == (start == output.size - result)
  }

  last = output.last() else return 0
  if last == 0x1b { return 1 }
  earlier = output[..output.size - 1]
  before = unfinished(earlier)
  if before == 1 {
    return if last is '[' | '(' { 2 } else { 0 }
  }

  if before >= 2 and earlier.last() != '(' and is_parameter(last) { before + 1 } else { 0 }
}

// The output ends in ESC and `(`.
pub spec fn is_after_parenthesis(output: [u8]) -> Bool {
  unfinished(output) == 2 and output.last() == '('
}

// The output ends in ESC, `[` and any run of parameters.
pub spec fn is_in_parameters(output: [u8]) -> Bool {
  unfinished(output) >= 2 and output.last() != '('
}

// The part of the output that counts so far.
pub spec fn settled(output: [u8]) -> [u8] { output[..output.size - unfinished(output)] }

spec fn ends_with_code(output: [u8]) -> Bool {
  last = output.last() else return false
  before = output[..output.size - 1]
  (is_in_parameters(before) and is_letter(last)) or (is_after_parenthesis(before) and last == 'B')
}

// The output without its codes.
pub spec fn printed(output: [u8]) -> [u8] {
  decreases output.size

  last = output.last() else return []
  before = output[..output.size - 1]
  if ends_with_code(output) { printed(settled(before)) } else { printed(before) + [last] }
}

// Where the codes were, as positions in what's printed.
pub spec fn code_places(output: [u8]) -> [Int] {
  decreases output.size

  if output.is_empty() { return [] }
  before = output[..output.size - 1]
  if ends_with_code(output) {
    code_places(settled(before)) + [printed(output).size]
  } else {
    code_places(before)
  }
}

// The output passes the first `count` log checks, of those for `texts`.
pub spec fn passes(output: [u8], texts: [Wanted], count: Int) -> Bool {
  has_texts(printed(settled(output)), code_places(settled(output)), texts, count)
}

// A run of bytes that neither begins a code nor ends one is printed as it is.
pub proof fn run_is_printed(output: [u8], run: [u8]) {
  require (unfinished(output) == 0 and not run.has(0x1b))
    or (is_in_parameters(output) and every byte in run { is_parameter(byte) })
  claim unfinished(output + run)
    == if unfinished(output) == 0 { 0 } else { unfinished(output) + run.size }
  claim printed(output + run) == printed(output) + run
  claim code_places(output + run) == code_places(output)

  if not run.is_empty() { run_is_printed(output, run[..run.size - 1]) }
}

// No later output can undo a pass.
pub proof fn pass_stands(output: [u8], more: [u8], texts: [Wanted], count: Int) {
  require passes(output, texts, count)
  claim passes(output + more, texts, count)

  if not more.is_empty() {
    pass_stands(output, more[..more.size - 1], texts, count)
    pass_survives_byte(output + more[..more.size - 1], more[more.size - 1], texts, count)
  }
}

proof fn pass_survives_byte(output: [u8], byte: u8, texts: [Wanted], count: Int) {
  require passes(output, texts, count)
  claim passes(output + [byte], texts, count)

  settled_is_prefix(output)
  longer = output + [byte]
  prove longer[..longer.size - 1] == output
}

pub proof fn settled_is_prefix(output: [u8]) {
  claim printed(settled(output)).is_prefix_of(printed(output))
  claim code_places(settled(output)) == code_places(output)

  if unfinished(output) > 0 { settled_is_prefix(output[..output.size - 1]) }
}
