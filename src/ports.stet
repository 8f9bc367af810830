// Finds free TCP ports on the loopback address, and notices when one has been taken.
import error
import io
import net
import sockets { Family }
import tasks
import ./logs { Search }

// A port is free again as soon as it has been found, so the system could offer it twice, to this
// run or to another. `reservations` keep other runs from `given`, for as long as the pool lasts.
pub type Pool { given: Set<Int> = Set(), reservations: List<net.Conn> = [] }

pub fn Pool.new() -> Pool { Pool {} }

// Returns a port that's free now, and that no pool which still exists has returned before.
pub fn Pool.next(edit self) -> Int {
  claim if succeeds { not (old @given).has(result) and @given.has(result) }
  claim every number in old @given { @given.has(number) }

  // Keeping the repeats bound makes the system offer others.
  var repeats = List<net.Conn>()
  loop {
    socket = bind_any_port()
    number = net.LocalPort.of_conn(socket) else panic("a bound socket has a port")
    if not @given.has(number) and reserve(number) is some(reservation) {
      @reservations.push(reservation)
      _ = @given.add(number)
      return number
    }

    repeats.push(socket)
  }
}

// The port may be another run's. A socket that allows reuse, and doesn't listen, won't make that
// run think that it's taken.
fn bind_any_port() -> net.Conn {
  socket = open_socket(:ipv4)
  if Sockets.set_option(socket, :reuse_address, :on) is :failed(cause) { fail socket_error(cause) }
  if Sockets.bind(socket, "127.0.0.1", 0) is :failed(cause) { fail socket_error(cause) }
  socket
}

// Returns none if another run has the port. An abstract socket's name is seen by just those that
// share this loopback address, and the system frees it however its owner ends.
fn reserve(number: Int) -> net.Conn? {
  socket = open_socket(:local)
  match Sockets.bind(socket, net.any_named_socket("@teststack-port-{number}"), 0) {
    :done => socket
    :failed(:in_use) => none
    :failed(cause) => fail socket_error(cause)
  }
}

fn open_socket(family: Family) -> net.Conn {
  match Sockets.open(family) {
    :ok(socket) => socket
    :failed(cause) => fail socket_error(cause)
  }
}

fn socket_error(cause: sockets.SocketError) -> error.Error {
  error.other("no port can be reserved: {cause}")
}

pub fn as_port(number: Int) -> net.Port {
  net.Port.of(number) else panic("the system gave this port")
}

// Any other failure to listen says nothing about the port, and is left for the service to meet.
pub fn is_taken(number: Int) -> Bool {
  Net.listen("127.0.0.1", as_port(number)) is :failed(:in_use)
}

// A port can be taken without this, by the lingering connections of a service that has crashed.
pub fn has_listener(number: Int) -> Bool {
  tasks.limit_waits(250ms, () => Net.connect("127.0.0.1", as_port(number))) is :ok(_)
}

// Returns the local port of every TCP socket, on any address. A closed connection may linger there
// for a minute, and whether that keeps a server out depends on how the server binds.
pub fn with_sockets() -> Set<Int> {
  // A table may be hidden, or missing for lack of IPv6. Then there's no sign of anything in it.
  ipv4 = io.read_text("/proc/net/tcp") catch _ { "" }
  ipv6 = io.read_text("/proc/net/tcp6") catch _ { "" }
  Set.of((ipv4 + ipv6).lines().filter_map(line => local_port_in(line)))
}

fn local_port_in(line: Str) -> Int? {
  (_, digits) = (try line.words().get(1)).cut(':')
  (try digits).parse_digits(16)
}

expect local_port_in("  12: 0100007F:9C41 0100007F:D2F0 06 00000000:00000000") == 40_001
expect local_port_in("  sl  local_address rem_address   st tx_queue rx_queue") is none

// How glibc, musl, Node and Docker word it, in lower case.
const complaints: [Str] = [
  "address already in use",
  "address in use",
  "eaddrinuse",
  "port is already allocated",
]

// Watches a service's output for a complaint that a port is taken.
pub type ComplaintSearch { searches: List<Search> }

pub fn ComplaintSearch.new() -> ComplaintSearch {
  ComplaintSearch { searches: complaints.map(text => Search.new(text)) }
}

pub fn ComplaintSearch.add(edit self, chunk: [u8]) {
  lower_case = chunk.lower_ascii()
  for edit search in @searches { search.add(lower_case) }
}

pub fn ComplaintSearch.is_found(self) -> Bool { @searches.any(search => search.is_found) }
