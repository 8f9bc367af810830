// Finds free TCP ports on the loopback address, and notices when one has been taken.
import net
import tasks
import ./logs { Search }

// A port is free again as soon as it has been found, so the system could offer it twice.
pub type Pool { given: Set<Int> = Set() }

pub fn Pool.new() -> Pool { Pool {} }

// Returns a port that's free now, and that this pool has never returned before.
pub fn Pool.next(edit self) -> Int {
  claim if succeeds { not (old @given).has(result) and @given.has(result) }
  claim every number in old @given { @given.has(number) }

  // Keeping the repeats open makes the system offer others.
  var repeats = List<net.Conn>()
  loop {
    listener = net.listen("127.0.0.1", 0)
    number = net.LocalPort.of_conn(listener) else panic("an open listener has a port")
    if @given.add(number) { return number }
    repeats.push(listener)
  }
}

pub fn as_port(number: Int) -> net.Port {
  net.Port.of(number) else panic("the system gave this port")
}

// Any other failure to listen says nothing about the port, and is left for the service to meet.
pub fn is_taken(number: Int) -> Bool {
  Net.listen("127.0.0.1", as_port(number)) is :failed(:in_use)
}

// A port can be taken without this, by the lingering connections of a service that has crashed.
pub fn has_listener(number: Int) -> Bool {
  tasks.limit_waits(250ms, () => Net.connect("127.0.0.1", as_port(number))) is :ok(_)
}

// How glibc, musl, Node and Docker word it, in lower case.
const complaints: [Str] = [
  "address already in use",
  "address in use",
  "eaddrinuse",
  "port is already allocated",
]

// Watches a service's output for a complaint that a port is taken.
pub type ComplaintSearch { searches: List<Search> }

pub fn ComplaintSearch.new() -> ComplaintSearch {
  ComplaintSearch { searches: complaints.map(text => Search.new(text)) }
}

pub fn ComplaintSearch.add(edit self, chunk: [u8]) {
  lower_case = chunk.lower_ascii()
  for edit search in @searches { search.add(lower_case) }
}

pub fn ComplaintSearch.is_found(self) -> Bool { @searches.any(search => search.is_found) }
