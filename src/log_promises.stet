// What a user relies on a log check for, in terms of the bytes that a service writes. These check
// the definitions in log_rules, which a log check is proved to follow.
import ./log_rules { code_places, passes, printed, settled, unfinished }
import ./word_search { Placing, Wanted, is_at }

spec fn is_word_byte(byte: u8) -> Bool { byte is 'a'..='z' | 'A'..='Z' | '0'..='9' }

spec fn is_code(bytes: [u8]) -> Bool { bytes == [0x1b, '(', 'B'] or is_bracket_code(bytes) }

spec fn is_bracket_code(bytes: [u8]) -> Bool {
  bytes.size >= 3
    and bytes[0] == 0x1b
    and bytes[1] == '['
    and (every at in 2..bytes.size - 1 { bytes[at] is '0'..='9' | ':' | ';' | '?' })
    and bytes[bytes.size - 1] is 'a'..='z' | 'A'..='Z'
}

// Without codes, texts count wherever they are in order, unless one begins inside a word.
pub proof fn only_word_starts_in_order_pass(output: [u8], texts: [Wanted], count: Int) {
  require not output.has(0x1b) and 0 <= count <= texts.size
  claim passes(output, texts, count) == any placing: Placing {
    placing.places.size == count and every number, start in placing.places {
      0 <= start < output.size
        and start + texts[number].size <= output.size
        and appears_at(output, texts[number].bytes, start)
        and not (start > 0 and is_word_byte(output[start - 1]) and is_word_byte(output[start]))
        and (number == 0 or placing.places[number - 1] + texts[number - 1].size <= start)
    }
  }

  log_rules.run_is_printed([], output)
}

// Once the earlier checks have passed, a line that begins with the next text passes its check,
// whatever came before it and whatever follows.
pub proof fn a_new_line_passes(before: [u8], texts: [Wanted], passed: Int, after: [u8]) {
  require 0 <= passed < texts.size and not texts[passed].has(0x1b)
  require passed == 0 or passes(before, texts, passed)
  claim passes(before + ['\n'] + texts[passed].bytes + after, texts, passed + 1)

  start = before + ['\n']
  log_rules.run_is_printed(start, texts[passed].bytes)
  next_text_passes(before, start + texts[passed].bytes, texts, passed, printed(start).size)
  log_rules.pass_stands(start + texts[passed].bytes, after, texts, passed + 1)
}

// So does a text in color, even if the color changes partway through it.
pub proof fn a_colored_text_passes(
  before: [u8],
  color: [u8],
  head: [u8],
  change: [u8],
  tail: [u8],
  after: [u8],
  texts: [Wanted],
  passed: Int,
) {
  require is_code(color) and (change.is_empty() or is_code(change))
  require not head.is_empty() and not head.has(0x1b) and not tail.has(0x1b)
  require 0 <= passed < texts.size and texts[passed].bytes == head + tail
  require passed == 0 or passes(before, texts, passed)
  claim passes(before + color + head + change + tail + after, texts, passed + 1)

  a_code_prints_nothing(before, color)
  log_rules.run_is_printed(before + color, head)
  if not change.is_empty() { a_code_prints_nothing(before + color + head, change) }
  log_rules.run_is_printed(before + color + head + change, tail)
  whole = before + color + head + change + tail
  next_text_passes(before, whole, texts, passed, printed(before).size)
  log_rules.pass_stands(whole, after, texts, passed + 1)
}

// The earlier texts keep their places as the output grows, so one that comes after them is in
// order.
proof fn next_text_passes(before: [u8], whole: [u8], texts: [Wanted], passed: Int, start: Int) {
  require 0 <= passed < texts.size and unfinished(whole) == 0
  require passed == 0 or passes(before, texts, passed)
  require printed(before).is_prefix_of(printed(whole)) and printed(before).size <= start
  require code_places(before).is_prefix_of(code_places(whole))
  require is_at(printed(whole), code_places(whole), texts[passed].bytes, start)
  claim passes(whole, texts, passed + 1)

  log_rules.settled_is_prefix(before)
  spec seen = printed(whole)
  spec breaks = code_places(whole)
  prove if passed == 0 {
    Placing { places: [start] }.has_texts(seen, breaks, texts, 1)
  }

  prove every earlier: Placing {
    if earlier.has_texts(printed(settled(before)), code_places(before), texts, passed) {
      Placing { places: earlier.places + [start] }.has_texts(seen, breaks, texts, passed + 1)
    }
  }
}

// No part of a code is taken for text, and a word may begin right after one.
pub proof fn a_code_prints_nothing(before: [u8], code: [u8]) {
  require is_code(code)
  claim printed(before + code) == printed(before) and unfinished(before + code) == 0
  claim code_places(before + code) == code_places(before) + [printed(before).size]
}
