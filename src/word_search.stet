// Looks for texts one after another, in bytes that arrive a piece at a time. A text doesn't count
// where it begins inside a word.

pub type Wanted = Text where not it.is_empty()

// `found` counts the texts that have been found. `starts` has the positions where a match of the
// next has begun and may still be completed. `wanted` is frozen since a search is copied at each
// terminal code. `seen` has all that has been searched, `breaks` has the positions in it where
// `break_word` was called, and `places` has those where the texts were found.
pub type WordSearch {
  pub readonly wanted: Frozen<List<Wanted>>,
  position: Size = 0,
  starts: List<Size> = [],
  is_in_word: Bool = false,
  pub readonly found: Size = 0,
  pub readonly seen: ProofOnly<List<u8>> = proof_only([]),
  pub readonly breaks: ProofOnly<List<Int>> = proof_only([]),
  places: ProofOnly<List<Int>> = proof_only([]),
}
  claim @found == @places.size and is_in_order(@seen, @breaks, @wanted, @places)
  claim is_earliest(@seen, @breaks, @wanted, @places)
  claim @position == @seen.size and every at in @breaks { at <= @position }
  claim @is_in_word == follows_word(@seen, @breaks, @position)
  claim every start in @starts { end_of(@wanted, @places, @found) <= start < @position }
  claim every start in end_of(@wanted, @places, @found)..@position {
    @found == @wanted.size
      or @starts.has(start) == begins_at(@seen, @breaks, @wanted[@found].bytes, start)
  }

// A place for each of the first few texts.
pub spec data Placing { places: List<Int> }

// The first `count` texts are in `seen`, in order.
pub spec fn has_texts(seen: [u8], breaks: [Int], texts: [Wanted], count: Int) -> Bool {
  any placing: Placing { placing.has_texts(seen, breaks, texts, count) }
}

pub spec fn Placing.has_texts(
  self,
  seen: [u8],
  breaks: [Int],
  texts: [Wanted],
  count: Int,
) -> Bool {
  @places.size == count and is_in_order(seen, breaks, texts, @places)
}

// Each place has its text, and is at or after the end of the one before.
spec fn is_in_order(seen: [u8], breaks: [Int], texts: [Wanted], places: [Int]) -> Bool {
  places.size <= texts.size and every number, start in places {
    end_of(texts, places, number) <= start and is_at(seen, breaks, texts[number].bytes, start)
  }
}

// Where the first `count` texts end.
spec fn end_of(texts: [Wanted], places: [Int], count: Int) -> Int {
  if 0 < count <= min(places.size, texts.size) {
    places[count - 1] + texts[count - 1].size
  } else {
    0
  }
}

// No text could have had an earlier place, and the next text has none.
spec fn is_earliest(seen: [u8], breaks: [Int], texts: [Wanted], places: [Int]) -> Bool {
  every number in 0..min(places.size + 1, texts.size) {
    every start in end_of(texts, places, number)..seen.size {
      if is_at(seen, breaks, texts[number].bytes, start) {
        number < places.size and places[number] <= start
      }
    }
  }
}

// The whole text is at `start`, and may begin there.
pub spec fn is_at(seen: [u8], breaks: [Int], wanted: [u8], start: Int) -> Bool {
  start + wanted.size <= seen.size and begins_at(seen, breaks, wanted, start)
}

spec fn is_letter_or_digit(byte: u8) -> Bool { byte is 'a'..='z' | 'A'..='Z' | '0'..='9' }

spec fn follows_word(seen: [u8], breaks: [Int], at: Int) -> Bool {
  0 < at <= seen.size and is_letter_or_digit(seen[at - 1]) and not breaks.any(each => each == at)
}

// The text may begin at `start`, and is there as far as `seen` goes.
spec fn begins_at(seen: [u8], breaks: [Int], wanted: [u8], start: Int) -> Bool {
  0 <= start < seen.size
    and not (follows_word(seen, breaks, start) and is_letter_or_digit(seen[start]))
    and every at in start..min(start + wanted.size, seen.size) { seen[at] == wanted[at - start] }
}

// Taking the earliest place for each text finds as many as any other choice would.
pub proof fn finds_all_there_are(search: WordSearch) {
  claim every count in 0..=search.wanted.size {
    (count <= search.found) == has_texts(search.seen, search.breaks, search.wanted, count)
  }

  prove every count in 0..=search.found {
    Placing { places: search.places[..count] }.has_texts(
      search.seen, search.breaks, search.wanted, count,
    )
  }

  prove every other: Placing {
    if is_in_order(search.seen, search.breaks, search.wanted, other.places) {
      other.places.size <= search.found
    }
  } by {
    stays_ahead(search, other.places, other.places.size)
  }
}

proof fn stays_ahead(search: WordSearch, other: [Int], count: Int) {
  require is_in_order(search.seen, search.breaks, search.wanted, other) and 0 <= count <= other.size
  claim count <= search.found
    and end_of(search.wanted, search.places, count) <= end_of(search.wanted, other, count)

  if count > 0 { stays_ahead(search, other, count - 1) }
}

pub fn WordSearch.new(take wanted: List<Wanted>) -> WordSearch {
  claim result.wanted == wanted and result.seen.is_empty() and result.breaks.is_empty()
  claim result.found == 0

  WordSearch { wanted: Frozen.of(wanted) }
}

pub fn WordSearch.add(edit self, piece: [u8]) {
  claim @seen == old @seen + piece and @wanted == old @wanted and @breaks == old @breaks
  claim @found >= old @found

  var at = 0
  while at < piece.size and @found < @wanted.size {
    // Most output can't begin a match, and is much quicker to pass over in one go.
    idle = if @starts.is_empty() { piece[at..].find_or_end(@wanted[@found][0]) } else { 0 }
    if idle > 0 {
      @pass_over(piece[at..at + idle])
      at += idle
    } else {
      @add_byte(piece[at])
      at += 1
    }
  }

  if at < piece.size { @pass_over(piece[at..]) }
}

// Lets a text begin at the next byte. A match that has already begun carries on.
pub fn WordSearch.break_word(edit self) {
  claim @breaks == old @breaks + [@position]
  claim @wanted == old @wanted and @seen == old @seen and @found == old @found

  @is_in_word = false
  @breaks = proof_only(@breaks + [@position])
}

fn WordSearch.pass_over(edit self, run: [u8]) {
  proved require not run.is_empty()
  proved require @found == @wanted.size or (@starts.is_empty() and not run.has(@wanted[@found][0]))
  claim @seen == old @seen + run and @wanted == old @wanted and @breaks == old @breaks
  claim @found == old @found

  @position += run.size
  @is_in_word = is_word_byte(run[run.size - 1])
  @seen = proof_only(@seen + run)
}

fn WordSearch.add_byte(edit self, byte: u8) {
  proved require @found < @wanted.size
  claim @seen == old @seen + [byte] and @wanted == old @wanted and @breaks == old @breaks
  claim @found >= old @found

  text = @wanted[@found]
  if not (@is_in_word and is_word_byte(byte)) { @starts.push(@position) }
  @starts.retain(start => text[@position - start] == byte)
  @position += 1
  @is_in_word = is_word_byte(byte)
  @seen = proof_only(@seen + [byte])
  if @starts.any(start => @position - start == text.size) {
    prove is_at(@seen, @breaks, text.bytes, @position - text.size)
    @places = proof_only(@places + [@position - text.size])
    @found += 1
    @starts.clear()
  }
}

fn is_word_byte(byte: u8) -> Bool { byte.is_letter() or byte.is_digit() }
