// Looks for a text that doesn't begin inside a word, in bytes that arrive a piece at a time.

pub type Wanted = Text where not it.is_empty()

// `starts` has the positions where a match has begun and may still be completed. `wanted` is frozen
// since a search is copied at each terminal code.
pub type WordSearch {
  wanted: Frozen<Wanted>,
  position: Size = 0,
  starts: List<Size> = [],
  is_in_word: Bool = false,
  pub readonly is_found: Bool = false,
}

pub fn WordSearch.new(take wanted: Wanted) -> WordSearch {
  WordSearch { wanted: Frozen.of(wanted) }
}

pub fn WordSearch.add(edit self, piece: [u8]) {
  var at = 0
  while at < piece.size and not @is_found {
    // Most output can't begin a match, and is much quicker to pass over in one go.
    idle = if @starts.is_empty() { piece[at..].find_or_end(@wanted[0]) } else { 0 }
    if idle > 0 {
      @pass_over(piece[at..at + idle])
      at += idle
    } else {
      @add_byte(piece[at])
      at += 1
    }
  }
}

// Lets the text begin at the next byte. A match that has already begun carries on.
pub fn WordSearch.break_word(edit self) { @is_in_word = false }

fn WordSearch.pass_over(edit self, run: [u8]) {
  @position += run.size
  @is_in_word = is_word_byte(run[run.size - 1])
}

fn WordSearch.add_byte(edit self, byte: u8) {
  if not (@is_in_word and is_word_byte(byte)) { @starts.push(@position) }
  @starts.retain(start => @wanted[@position - start] == byte)
  @position += 1
  @is_in_word = is_word_byte(byte)
  @is_found = @starts.any(start => @position - start == @wanted.size)
}

fn is_word_byte(byte: u8) -> Bool { byte.is_letter() or byte.is_digit() }
