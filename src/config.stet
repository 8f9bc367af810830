// The stack file, as its author writes it.
import json { Json }

// The file is wrong, and nothing has been started.
pub data Mistake { message: Text }

pub type Name = Text where is_name(it), "must be made of letters, digits, - and _"

// A program and its arguments.
pub type CommandLine = List<Text> where not it.is_empty(), "must name a program"

pub data Stack is Json { services: Map<Name, Service>, tests: Map<Name, Test> }

pub data Service is Json { run: CommandLine, needs: List<Name> = [] }

pub data Test is Json { run: CommandLine, needs: List<Name> = [] }

fn is_name(text: Str) -> Bool {
  not text.is_empty() and text.bytes.all(b => b.is_letter() or b.is_digit() or b is '-' | '_')
}

pub fn parse(source: [u8]) -> Stack {
  json.decode_strict<Stack>(source) catch e {
    // The error's own text hides the names of services, which the author needs to see.
    place = if e.path.is_empty() { "" } else { "{e.path}: " }
    line = if e.offset is some(at) { "line {source[..at].count(b => b == '\n') + 1}: " } else { "" }
    fail Mistake { message: "{line}{place}{e.reason}" }
  }
}
