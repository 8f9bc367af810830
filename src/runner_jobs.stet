// Runs jobs. To the schedule a job is a member that's ready once it's done, so it has the same
// rules for needs, addresses and folders as a service.
part of runner

// One run of a job, until its exit. `marks` are of the services that it needs, from when it began.
// `were_leftovers_killed` is only known if the job was seen to end before its exit was reported.
type Run { began: Duration, deadline: Deadline, marks: Marks, were_leftovers_killed: Bool? = none }

fn Runner.run_job(edit self, at: Size, job: config.Job) {
  values = @values(@schedule.members[at].given)
  @prepare_folder(at, job.files, values) catch e { return @abandon_launch(at, "{e.unquoted()}") }
  marks = @mark_logs(@plan.services_needed_by(at))
  began = @now()
  @runs[at] = Run { began, deadline: Deadline { time: began + job.timeout.length }, marks }
  @tails[at] = logs.Tail.new(@options.log_lines)
  invocation = Invocation.new(job.run, job.env, values, @options.folder)
  @adopt(:job(at), processes.start_job(invocation), job.stop_timeout.length)
}

// A job that's done has no process to wait for.
fn Runner.stop_job(edit self, at: Size, job: config.Job) {
  if @runs.has(at) { @stop(:job(at), job.stop_timeout.length) } else { @retire(at) }
}

// A job fails as soon as its time is up, so nothing is launched while it's being stopped.
fn Runner.review_running_jobs(edit self) {
  for at in @runs.keys() {
    has_expired = @runs[at].deadline.expire(@now())
    if has_expired and @is_starting(at) and @is_command_running(:job(at)) {
      @give_up_on(at, :out_of_time, "ran out of time")
    }
  }
}

// An exit isn't `complete` if leftovers were killed, but nor is it if an outsider holds the output.
// Then it's reported late, which leaves time to ask.
fn Runner.review_ended_jobs(edit self) {
  for at, edit run in @runs {
    child = @children.child(:job(at)) else continue
    if Exec.has_ended(child) { run.were_leftovers_killed = Exec.killed_leftovers(child) }
  }
}

// By now, whatever the job left running has ended or been killed.
fn Runner.job_exited(edit self, at: Size, exit: exec.RunResult) {
  // Only a job that exits with 0 is done, and not if it's outdated, told to stop or out of time.
  claim before Schedule.member_ready(_, done) {
    done == at
      and exit.status is :exited(0)
      and (old @schedule).members.get(at)?.phase == :starting
      and not (old @cause is some(:culprit(culprit)) and culprit.at == at)
  }

  // Any other end fails the setup, unless the job was to run again or the run was over anyway.
  claim if (old @schedule).outcome is none {
    if (old @schedule).members.get(at)?.phase == :starting and exit.status is not :exited(0) {
      @schedule.outcome == :setup_failed
    }
  }

  claim if (old @schedule).members.get(at)?.phase is some(:outdated | :stopping) {
    @schedule.outcome == (old @schedule).outcome
  }

  run = @runs.swap_remove(at) else panic("only a running job exits")
  if run.were_leftovers_killed else (not exit.complete) { @note_killed_leftovers(:job(at), exit) }
  if exit.status is :exited(0) and @schedule.members[at].phase is :starting and not @is_blamed(at) {
    @note(:job(at), "done after {report.seconds(@now() - run.began)}")
    @schedule.member_ready(at)
  } else {
    ending = @note_end(:job(at), exit)
    if @is_starting(at) { @blame(at, fault_of(exit), ending) }
    @retire(at)
  }

  @attach_logs(:job_exited(at, run.marks))
}
