// Runs jobs. To the schedule a job is a service that's ready once it's done, so the rules for
// needs, addresses and folders are the same for both.
part of runner

// One run of a job, until its exit.
type Run { began: Duration }

fn Runner.run_job(edit self, at: Size, job: config.Job) {
  values = @values(@schedule.services[at].given)
  @prepare_folder(at, job.files, values) catch e { return @abandon_launch(at, "{e.unquoted()}") }
  @runs[at] = Run { began: @now() }
  @tails[at] = logs.Tail.new(@options.log_lines)
  invocation = Invocation.new(job.run, job.env, values, @options.folder)
  @adopt(:job(at), processes.start_service(invocation), forever, job.stop_timeout.length)
}

// A job that's done has no process to wait for.
fn Runner.stop_job(edit self, at: Size, job: config.Job) {
  if @runs.has(at) {
    @stop(:job(at), job.stop_timeout.length)
  } else {
    @schedule.service_exited(at)
  }
}

// By now, whatever the job left running has been killed.
fn Runner.job_exited(edit self, at: Size, result: exec.RunResult) {
  run = @runs.swap_remove(at) else panic("only a running job exits")
  if result.status is :exited(0) and @schedule.services[at].phase is :starting {
    @note(:job(at), "done after {report.seconds(@now() - run.began)}")
    return @schedule.service_ready(at)
  }

  ending = @note_end(:job(at), result)
  if @is_starting(at) { @blame(at, ending) }
  @schedule.service_exited(at)
}
