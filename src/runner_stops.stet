// Stops and kills processes, and tells those that had to be killed from those that died anyway.
part of runner

// A process's exit isn't reported while its children run or its output is held open, which may be
// until they're killed. So one that's being stopped is looked at this often.
const stop_review_time = 20ms

fn Runner.stop_member(edit self, at: Size) {
  match @plan.members[at].definition {
    :service(service) => @stop(:service(at), service.stop_timeout.length)
    :job(job) => @stop_job(at, job)
  }
}

// `grace` is the one that the process was adopted with.
fn Runner.stop(edit self, process: Process, grace: Duration) {
  // Once a job's or a try's command has ended, its leftovers have their second and no other time.
  if process is :job(_) | :test and not @is_command_running(process) { return }
  if not @kill_times.has(process) { @kill_times[process] = @now() + grace }
  @children.stop(process)
}

fn Runner.kill_everything(edit self) {
  newest_first = (@launches.keys() + @runs.keys()).sorted_by(at => -@schedule.members[at].launch)
  for process in [Process.test] + newest_first.map(at => @process_of(at)) {
    child = @children.child(process) else continue
    if @is_command_running(process) { @kill_times[process] = @now() }

    // This only fails for a process that has just ended, whose exit is on its way.
    _ = Exec.signal(child, :kill, group: true)
  }
}

// Forgets the kill time of each process that has ended before it.
fn Runner.review_stops(edit self) {
  for process, time in copy @kill_times {
    child = @children.child(process) else continue
    if processes.has_command_ended(child) and @now() < time { _ = @kill_times.swap_remove(process) }
  }
}

// This is only said of a command that ended by itself. To stop one is to stop all that it started.
fn Runner.note_killed_leftovers(edit self, process: Process, exit: exec.RunResult) {
  if exit.status is :exited(_) | :killed(_) and not @kill_times.has(process) {
    @note(process, "killed what it left running")
  }
}

// Returns the words that the timeline gets.
fn Runner.note_end(edit self, process: Process, result: exec.RunResult) -> Text {
  has_outstayed = @kill_times.swap_remove(process) is some(time) and time <= @now()
  ending = processes.describe_end(result, has_outstayed)
  @note(process, ending)
  ending
}
