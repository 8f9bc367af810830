// Looks for a text that doesn't begin inside a word, in bytes that arrive a piece at a time.

pub type Wanted = Text where not it.is_empty()

// `starts` has the positions where a match has begun and may still be completed. `wanted` is frozen
// since a search is copied at each terminal code. `seen` has all that has been searched, and
// `breaks` has the positions in it where `break_word` was called.
pub type WordSearch {
  pub readonly wanted: Frozen<Wanted>,
  position: Size = 0,
  starts: List<Size> = [],
  is_in_word: Bool = false,
  pub readonly is_found: Bool = false,
  pub readonly seen: ProofOnly<List<u8>> = proof_only([]),
  pub readonly breaks: ProofOnly<List<Int>> = proof_only([]),
}
  claim @is_found == has_text(@seen, @breaks, @wanted.bytes)
  claim @position == @seen.size and every at in @breaks { at <= @position }
  claim @is_in_word == follows_word(@seen, @breaks, @position)
  claim every start in @starts { start < @position }
  claim every start in 0..@position {
    @is_found or @starts.has(start) == begins_at(@seen, @breaks, @wanted.bytes, start)
  }

// The whole text is in `seen`, at a place where it may begin.
pub spec fn has_text(seen: [u8], breaks: [Int], wanted: [u8]) -> Bool {
  any start in 0..=seen.size - wanted.size { begins_at(seen, breaks, wanted, start) }
}

spec fn is_letter_or_digit(byte: u8) -> Bool { byte is 'a'..='z' | 'A'..='Z' | '0'..='9' }

spec fn follows_word(seen: [u8], breaks: [Int], at: Int) -> Bool {
  0 < at <= seen.size and is_letter_or_digit(seen[at - 1]) and not breaks.any(each => each == at)
}

// The text may begin at `start`, and is there as far as `seen` goes.
pub spec fn begins_at(seen: [u8], breaks: [Int], wanted: [u8], start: Int) -> Bool {
  0 <= start < seen.size
    and not (follows_word(seen, breaks, start) and is_letter_or_digit(seen[start]))
    and every at in start..min(start + wanted.size, seen.size) { seen[at] == wanted[at - start] }
}

pub fn WordSearch.new(take wanted: Wanted) -> WordSearch {
  claim result.wanted == wanted and result.seen.is_empty() and result.breaks.is_empty()

  WordSearch { wanted: Frozen.of(wanted) }
}

pub fn WordSearch.add(edit self, piece: [u8]) {
  claim @seen == old @seen + piece and @wanted == old @wanted and @breaks == old @breaks

  var at = 0
  while at < piece.size and not @is_found {
    // Most output can't begin a match, and is much quicker to pass over in one go.
    idle = if @starts.is_empty() { piece[at..].find_or_end(@wanted[0]) } else { 0 }
    if idle > 0 {
      @pass_over(piece[at..at + idle])
      at += idle
    } else {
      @add_byte(piece[at])
      at += 1
    }
  }

  if at < piece.size { @pass_over(piece[at..]) }
}

// Lets the text begin at the next byte. A match that has already begun carries on.
pub fn WordSearch.break_word(edit self) {
  claim @breaks == old @breaks + [@position]
  claim @wanted == old @wanted and @seen == old @seen

  @is_in_word = false
  @breaks = proof_only(@breaks + [@position])
}

fn WordSearch.pass_over(edit self, run: [u8]) {
  proved require not run.is_empty()
  proved require @is_found or (@starts.is_empty() and not run.has(@wanted[0]))
  claim @seen == old @seen + run and @wanted == old @wanted and @breaks == old @breaks

  @position += run.size
  @is_in_word = is_word_byte(run[run.size - 1])
  @seen = proof_only(@seen + run)
}

fn WordSearch.add_byte(edit self, byte: u8) {
  proved require not @is_found
  claim @seen == old @seen + [byte] and @wanted == old @wanted and @breaks == old @breaks

  if not (@is_in_word and is_word_byte(byte)) { @starts.push(@position) }
  @starts.retain(start => @wanted[@position - start] == byte)
  @position += 1
  @is_in_word = is_word_byte(byte)
  @is_found = @starts.any(start => @position - start == @wanted.size)
  @seen = proof_only(@seen + [byte])
  prove if @is_found {
    begins_at(@seen, @breaks, @wanted.bytes, @position - @wanted.size)
  }
}

fn is_word_byte(byte: u8) -> Bool { byte.is_letter() or byte.is_digit() }
