// What the simulated programs do, and how they were called.
import exec { Script }
import net
import server/scenarios

with scenarios

pub fn ready_after(time: Duration) -> Script {
  Script { steps: [:stdout("loading\n"), :sleep(time), :stdout("up\n"), :sleep(24h)] }
}

pub fn working_for(time: Duration, code: Int = 0) -> Script {
  Script { steps: [:stdout("working\n"), :sleep(time)], code }
}

// Is ready at once, and then prints a line half way through each of these seconds.
pub fn chatty(seconds: Int = 9) -> Script {
  var steps: List<exec.ScriptStep> = [:stdout("up\n"), :sleep(500ms)]
  for second in 0..seconds { steps.extend([:stdout("tick {second}\n"), :sleep(1s)]) }
  Script { steps: steps + [:sleep(24h)] }
}

pub const complaining = Script { steps: [:stderr("bind: Address already in use\n")], code: 1 }

pub fn started() -> Text { Exec.calls.map(words => words[0]).join(" ") }

pub fn calls_of(program: Str) -> List<List<Text>> {
  Exec.calls.filter(words => words[0] == program)
}

// Listens on the port that this program's first launch was given as its first argument.
pub fn take_port_given_to(program: Str) -> net.Conn {
  number = calls_of(program)[0][1].to_int() else panic("it's a port")
  net.listen("127.0.0.1", net.Port.of(number) else panic("it's a port"))
}
