// Runs the helper processes: keeps them supplied with jobs, and replaces any that falls silent.
import children { Children, Event }
import exec
import streams { LineReader }
import system
import tasks
import ./errand { Errand, disposal, helper_command }
import ./journal { Note }
import ./protocol { Job, Message }
import ./rehearsal { Rehearsal }
import ./survey { Assignment, Duty, OutOfTurn, Step, Survey, nothing_left_is_exhausted }
import ./tries { Cause }

// A helper that's slow to start says nothing about the tree, so it isn't held to a short timeout.
const least_time_to_start = 30s

// What has been found has to be saved soon, even if every helper is stalled under a long timeout.
const longest_wait = 1s

type State = starting | idle | busy(Assignment)

type Helper {
  state: State,
  silent_for: Duration = 0s,
  lines: LineReader,
  // It was started while the process that it replaces was still there, so it needed extra room.
  is_early: Bool,
}

pub type Pool {
  size: Int,
  timeout: Duration,
  pub readonly rehearsal: Rehearsal,
  processes: Children<Int> = Children<Int>.new(system.no_limit),
  // An abandoned helper leaves this at once, and whatever its process then says is ignored.
  helpers: Map<Int, Helper> = Map(),
  next_key: Int = 0,
  // The abandoned helpers whose processes and pipes haven't been let go yet.
  dying: List<Int> = [],
  // False once an early helper has failed to start. A replacement then starts only when a dying
  // one has gone, which `disposal` bounds.
  has_spare_room: Bool = true,
  notices: Deque<Notice> = Deque(),
}
  // A replacement never gets an abandoned helper's key.
  claim every key, _ in @helpers { key < @next_key }
  claim every method {
    @next_key >= old @next_key
      and every key, _ in @helpers { (old @helpers).has(key) or key >= old @next_key }
  }

spec fn State.covers(self, duty: Duty) -> Bool {
  self is :busy(assignment) and assignment.covers(duty)
}

// Whatever the survey owes, and isn't keeping itself, is in the job of a helper that's still heard.
spec fn Pool.has_lost_nothing(self, survey: Survey) -> Bool {
  every duty: Duty {
    if survey.is_loose(duty) {
      any _, helper in @helpers { helper.state.covers(duty) }
    }
  }
}

// What the operator is told while the survey runs.
pub type Notice =
  | abandoned(Step, Cause)
  | did_not_start(exec.ExitStatus, helpers_left: Int)
  | helper_error(Text)

pub fn Pool.new(size: Int, timeout: Duration, take rehearsal: Rehearsal) -> Pool {
  Pool { size, timeout, rehearsal }
}

pub type Ending = finished | canceled | no_helper_starts

// Works until the survey is over, the task is canceled or no helper will start. It passes the
// survey's latest notes to `keep` after each wait, even if there are none.
pub fn Pool.run(
  edit self,
  top: system.Setting,
  edit survey: Survey,
  keep: fn(take List<Note>),
  notify: fn(Notice),
) -> Ending {
  proved require @has_lost_nothing(survey)

  // A survey that runs to its end has given nothing up before its retries.
  claim if succeeds and result == :finished { survey.is_exhausted() }

  var counted_until = Clock.monotonic()
  while @size > 0 and not tasks.is_canceled() {
    invariant @has_lost_nothing(survey)

    // This comes before anything new is started, so that it isn't charged for the last round.
    @count_silence(edit counted_until)
    @dying.retain(key => @processes.has(key))
    while @helpers.size < @size and (@has_spare_room or not @is_full()) { @start_helper(top) }
    @hand_out_jobs(edit survey)
    if @is_out_of_work() {
      proof nothing_left_is_exhausted(survey)
      return :finished
    }

    @listen()
    @count_silence(edit counted_until)
    while @processes.next() is some(event) { @handle(event, edit survey) }
    for key in @silent_helpers() { @abandon(key, :timed_out, edit survey) }
    keep(survey.take_notes())
    while @notices.pop_front() is some(notice) { notify(notice) }
  }

  if @size > 0 { :canceled } else { :no_helper_starts }
}

fn Pool.is_full(self) -> Bool { @helpers.size + @dying.size >= @size }

fn Pool.start_helper(edit self, top: system.Setting) {
  claim every key, helper in old @helpers {
    @helpers.get(key) is some(kept) and identical(kept, helper)
  }

  // It shares none of our streams, since a helper that can't be killed would hold a pipeline open.
  options = exec.Start {
    input: :pipe,
    output: :pipe,
    error: :pipe,
    group: :new_group,
    argv0: "survey",
    settings: Errand.jobs.variables(top),
    input_permit: exec.any_input(),
  }

  started = exec.start(helper_command(top), options)
  _ = @processes.add(@next_key, started, stop: disposal)
  @helpers[@next_key] = Helper {
    state: :starting,
    lines: LineReader.new(system.no_limit),
    is_early: @is_full(),
  }

  @next_key += 1
}

fn Pool.hand_out_jobs(edit self, edit survey: Survey) {
  claim if (old self).has_lost_nothing(old survey) { @has_lost_nothing(survey) }
  claim survey.has_nothing_queued() or every _, helper in @helpers { helper.state is not :idle }

  for key, edit helper in @helpers {
    invariant every other, served in @helpers { _rest.has(other) or served.state is not :idle }

    if helper.state is not :idle { continue }
    assignment = survey.assign() else return
    job = Job { ..assignment.job, stall_at: @rehearsal.next_stall(assignment.job) }

    // This only fails if the helper has died, and its exit then gives the job back.
    _ = @processes.send(key, job.line())
    helper.state = :busy(assignment)
    helper.silent_for = 0s
  }
}

// After `hand_out_jobs`, an idle helper means that no job was left for it.
fn Pool.is_out_of_work(self) -> Bool {
  @helpers.any((_, helper) => helper.state is :idle)
    and not @helpers.any((_, helper) => helper.state is :busy(_))
}

fn Pool.time_slice(self) -> Duration { max(@timeout / 10, 1ms) }

fn Pool.listen(edit self) {
  tasks.limit_waits(min(@time_slice(), longest_wait), () => @processes.wait())
}

// Adds the time since the last count, whether it went on waiting or working. No more than a slice
// counts, so the helpers aren't blamed if it's this process that was held up, as by Ctrl-Z.
fn Pool.count_silence(edit self, edit counted_until: MonotonicTime) {
  claim every key, helper in old @helpers {
    @helpers.get(key) is some(kept) and kept.state == helper.state
  }

  now = Clock.monotonic()
  elapsed = min(now - counted_until, @time_slice())
  counted_until = now
  for _, edit helper in @helpers { helper.silent_for += elapsed }
}

fn Pool.silent_helpers(self) -> List<Int> {
  @helpers.filter_map((key, helper) => if helper.is_overdue(@timeout) { some(key) } else { none })
}

fn Helper.is_overdue(self, timeout: Duration) -> Bool {
  match @state {
    :starting => @silent_for >= max(timeout, least_time_to_start)
    :idle => false
    :busy(_) => @silent_for >= timeout
  }
}

fn Pool.handle(edit self, take event: Event<Int>, edit survey: Survey) {
  claim if succeeds and (old self).has_lost_nothing(old survey) { @has_lost_nothing(survey) }

  // Nothing that an abandoned helper says or does reaches the survey.
  claim if old event is :output(key, _) | :exited(key, _) and not (old @helpers).has(key) {
    identical(survey, old survey) and identical(@helpers, old @helpers)
  }

  // Whatever a helper says starts its timeout again.
  claim if old event is :output(key, _) and @helpers.get(key) is some(helper) {
    helper.silent_for == 0s
  }

  match take event {
    :output(key, bytes) => if edit @helpers.get(key) is some(helper) {
      helper.silent_for = 0s
      helper.hear(bytes, edit survey)
    }
    :error(_, bytes) => @notices.push_back(:helper_error(bytes.utf8_lossy()))
    :exited(key, run) => @abandon(key, run.status, edit survey)
    :writable(_) => {}
  }
}

fn Helper.hear(edit self, take bytes: List<u8>, edit survey: Survey) {
  claim if succeeds {
    every duty: Duty {
      if survey.is_loose(duty) {
        @state.covers(duty) or ((old survey).is_loose(duty) and not (old @state).covers(duty))
      }
    }
  }

  while @lines.next_from_buffer(edit bytes, false) {
    match Message.parse(@lines.line()) {
      :ready => if @state is :starting { @state = :idle } else { fail OutOfTurn {} }
      :progress(progress) => {
        is_over = match edit @state {
          :busy(assignment) => survey.take_report(edit assignment, progress)
          :starting | :idle => fail OutOfTurn {}
        }

        if is_over { @state = :idle }
      }
    }
  }
}

fn Pool.abandon(edit self, key: Int, ending: exec.ExitStatus, edit survey: Survey) {
  claim not @helpers.has(key)
  claim if (old self).has_lost_nothing(old survey) { @has_lost_nothing(survey) }

  helper = @helpers.swap_remove(key) else return
  @processes.stop(key)
  @dying.push(key)
  match helper.state {
    :busy(assignment) => {
      cause: Cause = if ending is :timed_out { :stalled } else { :helper_died }
      @notices.push_back(:abandoned(survey.abandon(assignment, cause), cause))
    }
    :idle => {}
    :starting if helper.is_early => @has_spare_room = false
    // The machine is probably short of processes or descriptors, so carry on with fewer.
    :starting => {
      @size -= 1
      @notices.push_back(:did_not_start(ending, @size))
    }
  }
}
