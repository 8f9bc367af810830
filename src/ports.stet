// Finds free TCP ports on the loopback address.
import net

// A port is free again as soon as it has been found, so the system could offer it twice.
pub type Pool { given: Set<Int> = Set() }

pub fn Pool.new() -> Pool { Pool {} }

// Returns a port that's free now, and that this pool has never returned before.
pub fn Pool.next(edit self) -> Int {
  claim if succeeds { not (old @given).has(result) and @given.has(result) }
  claim every number in old @given { @given.has(number) }

  // Keeping the repeats open makes the system offer others.
  var repeats = List<net.Conn>()
  loop {
    listener = net.listen("127.0.0.1", 0)
    number = net.LocalPort.of_conn(listener) else panic("an open listener has a port")
    if @given.add(number) { return number }
    repeats.push(listener)
  }
}
