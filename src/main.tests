// The tests in scenes/ run the real main on a simulated machine, where each program plays a script.
// Only this file can name main, so they start it from here.
import sim
import server/scenarios

with scenarios

// Nothing is late, so a scene can expect exact times.
pub fn with_stack(source: Str, scene: fn()) {
  sim.set_max_delay(0ms)
  with_stack_and_delays(source, scene)
}

pub fn with_stack_and_delays(source: Str, scene: fn()) {
  scenarios.run(main, autostart: false, files: [("stack.json", source)], scene)
}
