// Looks for a log check's text in a service's output, skipping terminal codes. A code is ESC, `[`,
// any run of digits, `;` and `?`, and one letter. Output arrives in chunks that can end anywhere.
import ./word_search { WordSearch }

const escape: u8 = 0x1b
const parameters = ascii_set("0123456789;?")

type Place = in_text | after_escape | in_parameters

// What begins like a code may turn out not to be one, and may be of any length. So it's searched as
// text, and if it does end as a code, the search goes back to `before_escape`.
pub type LogCheck { search: WordSearch, before_escape: WordSearch, place: Place = :in_text }

pub fn LogCheck.new(text: word_search.Wanted) -> LogCheck {
  LogCheck { search: WordSearch.new(text), before_escape: WordSearch.new(text) }
}

// What may still turn out to be a code doesn't count yet.
pub fn LogCheck.is_found(self) -> Bool {
  if @place is :in_text { @search.is_found } else { @before_escape.is_found }
}

pub fn LogCheck.add(edit self, chunk: [u8]) {
  var rest = chunk
  while not rest.is_empty() and not @is_found() {
    piece = rest[..@next_piece_size(rest)]
    @add_piece(piece)
    rest = rest[piece.size..]
  }
}

// A piece is a run of bytes that leave the place as it is, or else a single byte.
fn LogCheck.next_piece_size(self, rest: [u8]) -> Size {
  run = match @place {
    :in_text => rest.find_or_end(escape)
    :after_escape => 0
    :in_parameters => rest.skip(0, parameters)
  }

  max(run, 1)
}

fn LogCheck.add_piece(edit self, piece: [u8]) {
  first = piece[0]
  if @place is :in_parameters and first.is_letter() {
    swap(edit @search, edit @before_escape)
    @search.break_word()
    @place = :in_text
    return
  }

  if first == escape { @before_escape = @search }
  @search.add(piece)
  @place = match @place {
    _ if first == escape => :after_escape
    :after_escape if first == '[' => :in_parameters
    :in_parameters if parameters.has(first) => :in_parameters
    else => :in_text
  }
}
