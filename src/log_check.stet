// Looks for the texts of a service's log checks in its output, in order, skipping terminal codes. A
// code is ESC(B, or else ESC, `[`, any run of digits, `:`, `;` and `?`, and one letter. Output
// arrives in chunks that can end anywhere.
import ./log_rules {
  code_places, is_after_parenthesis, is_in_parameters, passes, printed, settled, unfinished,
}
import ./word_search { Wanted, WordSearch }

const escape: u8 = 0x1b
const parameters = ascii_set("0123456789:;?")

type Place = in_text | after_escape | after_parenthesis | in_parameters

// What begins like a code may turn out not to be one, and may be of any length. So it's searched as
// text, and if it does end as a code, the search goes back to `before_escape`. `output` has all
// that has been added.
pub type LogCheck {
  search: WordSearch,
  before_escape: WordSearch,
  place: Place = :in_text,
  pub readonly output: ProofOnly<List<u8>> = proof_only([]),
}
  claim @before_escape.wanted == @search.wanted
  claim @before_escape.found <= @search.found or @place is :in_text
  claim @found() <= @texts().size
  claim every count in 0..=@texts().size { (count <= @found()) == passes(@output, @texts(), count) }
  claim @is_done() or @is_up_to_date()

pub spec fn LogCheck.texts(self) -> [Wanted] { @search.wanted }

spec fn LogCheck.is_up_to_date(self) -> Bool {
  has_read(@search, @output) and match @place {
    :in_text => unfinished(@output) == 0
    :after_escape => unfinished(@output) == 1 and has_read(@before_escape, settled(@output))
    :after_parenthesis =>
      is_after_parenthesis(@output) and has_read(@before_escape, settled(@output))
    :in_parameters => is_in_parameters(@output) and has_read(@before_escape, settled(@output))
  }
}

spec fn has_read(search: WordSearch, output: [u8]) -> Bool {
  search.seen == printed(output) and search.breaks == code_places(output)
}

pub fn LogCheck.new(texts: [Wanted]) -> LogCheck {
  claim result.texts() == texts and result.output.is_empty() and result.found() == 0

  search = WordSearch.new(texts)
  LogCheck { search, before_escape: search }
}

// How many of the texts have been found. What may still turn out to be a code doesn't count yet.
pub fn LogCheck.found(self) -> Size {
  if @place is :in_text { @search.found } else { @before_escape.found }
}

fn LogCheck.is_done(self) -> Bool { @found() == @search.wanted.size }

pub fn LogCheck.add(edit self, chunk: [u8]) {
  claim @output == old @output + chunk and @texts() == (old self).texts()
  claim @found() >= (old self).found()

  var rest = chunk
  while not rest.is_empty() and not @is_done() {
    piece = rest[..@next_piece_size(rest)]
    @add_piece(piece)
    rest = rest[piece.size..]
  }

  prove every count in 0..=@found() { passes(@output + rest, @texts(), count) } by {
    log_rules.pass_stands(@output, rest, @texts(), count)
  }

  @output = proof_only(@output + rest)
}

// A piece is a run of bytes that leave the place as it is, or else a single byte.
spec fn is_piece(place: Place, piece: [u8]) -> Bool {
  piece.size == 1
    or (piece.size > 1 and match place {
      :in_text => not piece.has(escape)
      :after_escape | :after_parenthesis => false
      :in_parameters => every byte in piece { log_rules.is_parameter(byte) }
    })
}

fn LogCheck.next_piece_size(self, rest: [u8]) -> Size {
  proved require not rest.is_empty()
  claim result <= rest.size and is_piece(@place, rest[..result])

  run = match @place {
    :in_text => rest.find_or_end(escape)
    :after_escape | :after_parenthesis => 0
    :in_parameters => rest.skip(0, parameters)
  }

  max(run, 1)
}

fn LogCheck.add_piece(edit self, piece: [u8]) {
  proved require not @is_done() and is_piece(@place, piece)
  claim @output == old @output + piece and @texts() == (old self).texts()
  claim @found() >= (old self).found()

  prove if piece.size > 1 {
    unfinished(@output + piece)
        == if unfinished(@output) == 0 { 0 } else { unfinished(@output) + piece.size }
      and printed(@output + piece) == printed(@output) + piece
      and code_places(@output + piece) == code_places(@output)
  } by {
    log_rules.run_is_printed(@output, piece)
  }

  prove if piece.size == 1 { (@output + piece)[..@output.size] == @output }
  @output = proof_only(@output + piece)
  first = piece[0]
  if (@place is :in_parameters and first.is_letter())
      or (@place is :after_parenthesis and first == 'B') {
    swap(edit @search, edit @before_escape)
    @search.break_word()
    @place = :in_text
    proof word_search.finds_all_there_are(@search)
    return
  }

  if first == escape { @before_escape = @search }
  @search.add(piece)
  proof word_search.finds_all_there_are(@search)
  proof word_search.finds_all_there_are(@before_escape)
  @place = match @place {
    _ if first == escape => :after_escape
    :after_escape if first == '(' => :after_parenthesis
    :after_escape if first == '[' => :in_parameters
    :in_parameters if parameters.has(first) => :in_parameters
    else => :in_text
  }
}
