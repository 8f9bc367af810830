// What a user relies on a log check for, in terms of the bytes that a service writes. These check
// the definitions in log_rules, which a log check is proved to follow.
import ./log_rules { code_places, passes, printed, settled, unfinished }
import ./word_search

spec fn is_word_byte(byte: u8) -> Bool { byte is 'a'..='z' | 'A'..='Z' | '0'..='9' }

spec fn is_code(bytes: [u8]) -> Bool {
  bytes.size >= 3
    and bytes[0] == 0x1b
    and bytes[1] == '['
    and (every at in 2..bytes.size - 1 { bytes[at] is '0'..='9' | ';' | '?' })
    and bytes[bytes.size - 1] is 'a'..='z' | 'A'..='Z'
}

// Without codes, the text counts wherever it is, unless it begins inside a word.
pub proof fn only_a_word_start_passes(output: [u8], text: [u8]) {
  require not text.is_empty() and not output.has(0x1b)
  claim passes(output, text) == any start in 0..=output.size - text.size {
    appears_at(output, text, start)
      and not (start > 0 and is_word_byte(output[start - 1]) and is_word_byte(output[start]))
  }

  log_rules.run_is_printed([], output)
}

// A line that begins with the text passes, whatever came before it and whatever follows.
pub proof fn a_new_line_passes(before: [u8], text: [u8], after: [u8]) {
  require not text.is_empty() and not text.has(0x1b)
  claim passes(before + ['\n'] + text + after, text)

  start = before + ['\n']
  log_rules.run_is_printed(start, text)
  log_rules.pass_stands(start + text, after, text)
}

// So does a text in color, even if the color changes partway through it.
pub proof fn a_colored_text_passes(
  before: [u8],
  color: [u8],
  head: [u8],
  change: [u8],
  tail: [u8],
  after: [u8],
) {
  require is_code(color) and (change.is_empty() or is_code(change))
  require not head.is_empty() and not head.has(0x1b) and not tail.has(0x1b)
  claim passes(before + color + head + change + tail + after, head + tail)

  a_code_prints_nothing(before, color)
  log_rules.run_is_printed(before + color, head)
  if not change.is_empty() { a_code_prints_nothing(before + color + head, change) }
  log_rules.run_is_printed(before + color + head + change, tail)
  whole = before + color + head + change + tail
  prove word_search.begins_at(printed(whole), code_places(whole), head + tail, printed(before).size)
  log_rules.pass_stands(whole, after, head + tail)
}

// No part of a code is taken for text, and a word may begin right after one.
pub proof fn a_code_prints_nothing(before: [u8], code: [u8]) {
  require is_code(code)
  claim printed(before + code) == printed(before) and unfinished(before + code) == 0
  claim code_places(before + code) == code_places(before) + [printed(before).size]
}
