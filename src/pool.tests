// These play the helpers' side of the pipes, so they can say what a real process seldom would.
import exec { FakeExec, FakeStreams, Script, Scripts }
import sim
import ./findings { Findings }
import ./folder { Policy }
import ./model { Few, Seed, Tree, totals_of }
import ./protocol { Progress }
import ./totals { Facts, Totals }

with Exec, Scripts = FakeExec.new(), Net = FakeStreams.new()

// A pool whose processes say nothing by themselves.
data Bench { pool: Pool, survey: Survey }

fn Bench.new(retries: Size) -> Bench {
  Exec.register("/proc/self/exe", Script { steps: [:read_to_end] })
  Bench {
    pool: Pool.new(1, 10s, Rehearsal.new([])),
    survey: Survey.new(Policy { retries, branch_after: 2 }),
  }
}

// Returns the new helper's key.
fn Bench.start(edit self) -> Int {
  key = @pool.next_key
  @pool.start_helper("top")
  @say(key, Message.ready.line())
  key
}

fn Bench.say(edit self, key: Int, bytes: [u8]) {
  @pool.handle(:output(key, copy bytes), edit @survey)
}

fn Bench.time_out(edit self, key: Int) { @pool.abandon(key, :timed_out, edit @survey) }

fn Bench.exit(edit self, key: Int) {
  @pool.handle(:exited(key, exec.RunResult { status: :killed(9) }), edit @survey)
}

fn lines_of(reports: [Progress]) -> Text {
  reports.map(progress => Message.progress(progress).line()).join("")
}

fn file_of(bytes: u8) -> Progress { :examined(:facts(Facts { kind: :file, bytes })) }

// Hands out the next job, and has this helper report on it.
fn Bench.play(edit self, key: Int, reports: [Progress]) {
  @pool.hand_out_jobs(edit @survey)
  @say(key, lines_of(reports))
}

test "an answer that's cut off is blamed on its entry, and counts only from the replacement" {
  var bench = Bench.new(retries: 1)
  first = bench.start()
  bench.play(first, [:opened, :found(["a", "b"]), :listed, :closed])
  bench.play(first, [:opened, file_of(1)])

  line = lines_of([file_of(20)])
  cut = each(0..line.size)
  cause = each(Cause.stalled, :helper_died)
  bench.say(first, line[..cut])
  if cause == :stalled { bench.time_out(first) } else { bench.exit(first) }
  expect bench.pool.notices.pop_front() == :abandoned(Step { action: :examine, path: ["b"] }, cause)

  second = bench.start()
  bench.play(second, [:opened])
  bench.say(first, line[cut..])
  expect Findings.of(bench.survey).totals == Totals { files: 1, file_bytes: 1 }

  bench.say(second, line + lines_of([:closed]))
  bench.exit(first)
  findings = Findings.of(bench.survey)
  expect findings.is_complete() and findings.totals == Totals { files: 2, file_bytes: 21 }
  expect bench.pool.notices.is_empty() and bench.pool.is_out_of_work()
}

test "an abandoned helper's chatter doesn't keep its silent replacement alive" {
  var bench = Bench.new(retries: 1)
  first = bench.start()
  bench.play(first, [])
  bench.time_out(first)
  second = bench.start()
  bench.play(second, [])
  var counted_until = Clock.monotonic()
  for _ in 0..12 {
    bench.pool.listen()
    bench.pool.count_silence(edit counted_until)
    while bench.pool.processes.next() is some(event) { bench.pool.handle(event, edit bench.survey) }
    bench.say(first, lines_of([:opened]))
  }

  expect bench.pool.silent_helpers() == [second]
}

// How long a 10s timeout really takes, if there's other news at this interval, and the surveyor is
// busy for this long with each piece of it.
fn time_to_notice(interval: Duration, busy_for: Duration) -> Duration {
  // Otherwise the time that the helper takes to start would be in the result.
  sim.set_max_delay(0ms)
  var steps: List<exec.ScriptStep> = [:stdout(Message.ready.line()), :read_until("\n")]
  for _ in 0..200 { steps.extend([:sleep(interval), :stderr("news")]) }
  Exec.register("/proc/self/exe", Script { steps: steps + [:read_to_end] })

  var pool = Pool.new(1, 10s, Rehearsal.new([])), noticed: MonotonicTime? = none
  var survey = Survey.new(Policy { retries: 0, branch_after: 2 })
  began = Clock.monotonic()
  _ = pool.run(
    "top",
    edit survey,
    _ => {},
    notice => {
      if notice is :abandoned(_, :stalled) {
        noticed = Clock.monotonic()
      } else {
        _ = tasks.sleep(busy_for)
      }
    },
  )

  (noticed else panic("the stall wasn't noticed")) - began
}

test "a busy surveyor notices a stall on time" {
  expect 10s <= time_to_notice(interval: 100ms, busy_for: 100ms) <= 11s
}

test "at any pace of other news, a stall is noticed neither early nor over a tenth late" (
  gap: u8,
  work: u8,
) {
  busy_for = 3ms * Int(work)
  taken = time_to_notice(interval: 10ms * (1 + Int(gap)), busy_for: busy_for)

  // The surveyor may be busy once as the time runs out, and once more before it gives notice.
  expect 10s <= taken <= 11s + busy_for * 2
}

// What a helper has yet to write about its job.
data Pipe { key: Int, unwritten: List<u8> }

test "helpers that are abandoned at any byte, and then carry on, change no total" (
  seeds: List<Seed>,
  more_helpers: Few,
) {
  losses = 8
  var tree = Tree.grow(seeds.map(seed => Seed { ..seed, fault: none }))
  tree.shuffles_listings = true
  var bench = Bench.new(retries: losses), pipes = List<Pipe>(), lost = 0
  loop {
    while bench.pool.helpers.size <= more_helpers { _ = bench.start() }
    bench.pool.hand_out_jobs(edit bench.survey)
    for key, helper in bench.pool.helpers {
      if helper.state is :busy(assignment) and not pipes.any(pipe => pipe.key == key) {
        reports = tree.reports_of(assignment.job)
        pipes.push(Pipe { key, unwritten: lines_of(reports).into_bytes() })
      }
    }

    expect bench.pool.is_out_of_work() == not pipes.any(pipe => bench.pool.helpers.has(pipe.key))
    if pipes.is_empty() { break }
    var pipe = pipes.swap_remove(Sim.below(pipes.size))
    rest = pipe.unwritten.split_off(max(pipe.unwritten.size - Sim.below(200), 1))
    bench.say(pipe.key, pipe.unwritten)
    if rest.is_empty() { continue }

    pipes.push(Pipe { ..pipe, unwritten: rest })
    if lost < losses and Sim.below(4) == 3 {
      lost += 1
      bench.time_out(pipe.key)
    }
  }

  findings = Findings.of(bench.survey)
  expect findings.totals == totals_of(tree.entries[1..])
  expect findings.gaps.size == tree.entries.count(entry => entry.answer is :error(_))
}
