// Simulated surveys that are kept, killed and resumed.
import ./expectations { expect_findings_of_resumed_run }
import ./findings { Findings, Gap, Spot }
import ./history { History }
import ./model { Few, Seed, Tree, totals_of }
import ./simulator { flat_tree, rough_tree, watch_run }

// One run of a kept survey. If it's killed, only its first moves have been saved.
data Run { flakiness: Few, retries: Few, slack: Few, more_helpers: Few, saved_moves: u8? }

fn Run.policy(self) -> Policy { Policy { retries: @retries, branch_after: 2 + @slack } }

// The notes that have been saved, and the moves that they were made from.
data Kept { notes: List<Note> = [], history: History = History {}, runs: Int = 0 }

fn Kept.resume(self, policy: Policy) -> Survey {
  var survey = Survey.new(policy)
  for note in @notes { expect survey.recall(note) }
  survey.resume(has_earlier_runs: @runs > 0)
  survey
}

// Returns the findings at the run's last save, and its own moves up to then.
fn Kept.add_run(edit self, edit tree: Tree, run: Run) -> (Findings, History) {
  tree.flakiness = run.flakiness
  var survey = @resume(run.policy()), last_save: (Findings, History)? = none
  ending = watch_run(edit tree, edit survey, 1 + run.more_helpers, (edit live, history) => {
    if run.saved_moves is some(count) and history.events.size == count {
      @notes.append(live.take_notes())
      last_save = (Findings.of(live), history)
    }
  })

  if last_save is none { @notes.append(survey.take_notes()) }
  (findings, history) = last_save else ending
  @history.events.extend(history.events)
  @runs += 1
  (findings, history)
}

type FewRuns = List<Run> where it.size <= 4

const calm_run = Run { flakiness: 0, retries: 3, slack: 0, more_helpers: 0, saved_moves: none }

test "however often it's killed and resumed, a survey asks for nothing twice and adds up" (
  seeds: List<Seed>,
  runs: FewRuns,
) {
  var tree = rough_tree(seeds, 0), kept = Kept {}
  reports = (runs + [calm_run]).map(run => kept.add_run(edit tree, run).0)
  findings = reports[runs.size]
  expect findings.totals == totals_of(tree.entries[1..])

  // Only a first run can find that the top is empty.
  if seeds.is_empty() and not reports[0].is_complete() {
    expect findings.gaps == [Gap { path: [], missing: :listing }]
  } else {
    expect findings.gaps.size == tree.entries.count(entry => entry.answer is :error(_))
  }

  var settled = List<Step>()
  for event in kept.history.events {
    expect not settled.has(event.move.step)
    if event.move.outcome is :report(:listed) | :report(:examined(:facts(_))) {
      settled.push(event.move.step)
    }
  }

  if findings.is_complete() { expect kept.add_run(edit tree, calm_run).1.events.is_empty() }
}

test "a resumed run reports all runs together, and gives up by its own tries alone" (
  seeds: List<Seed>,
  runs: FewRuns,
) {
  var tree = rough_tree(seeds, 0), kept = Kept {}
  for run in runs {
    (findings, own) = kept.add_run(edit tree, run)
    expect_findings_of_resumed_run(kept.history, own, tree, findings, run.retries)

    // This is what the next run would say if it were stopped at once.
    idle = Findings.of(kept.resume(run.policy()))
    expect_findings_of_resumed_run(kept.history, History {}, tree, idle, run.retries)
  }
}

test "each run gets further into a dead folder, and retries all that stalled before" {
  var tree = flat_tree(List<Few>.filled(6, 3)), kept = Kept {}
  for (tried, stalls) in [(2, 2), (4, 6), (6, 12)] {
    (findings, _) = kept.add_run(edit tree, Run { ..calm_run, retries: 0 })
    expect findings.spots[0]
      == Spot { path: [], trouble: :slow_branch(tried, tried), fate: :given_up }
    expect tree.failures.size == stalls
  }
}

// Uses the run's options, at a bare mount point. Nothing is there but an empty top.
fn Kept.add_bare_run(edit self, run: Run) -> Findings {
  var survey = @resume(run.policy())
  while survey.assign() is some(assigned) {
    var assignment = assigned, bare = Tree.grow([])
    gone = "no such file or directory"
    reports: List<Progress> = match assignment.job.work {
      _ if not assignment.job.folder.is_empty() => [:opened, :failed(gone), :closed]
      :list => bare.reports_of(assignment.job)
      :examine(names) =>
        [Progress.opened] + names.map(_ => Progress.examined(:error(gone))) + [:closed]
    }

    for progress in reports { _ = survey.take_report(edit assignment, progress) }
  }

  @notes.append(survey.take_notes())
  @runs += 1
  Findings.of(survey)
}

type LaterRuns = List<(Run, Bool)> where it.size <= 3

test "whenever the disk drops off between runs, nothing on it is passed over" (
  seed: Seed,
  more_seeds: List<Seed>,
  first: Run,
  later: LaterRuns,
) {
  var tree = rough_tree([seed] + more_seeds, 0), kept = Kept {}
  _ = kept.add_run(edit tree, first)
  for (run, is_bare) in later {
    findings = if is_bare { kept.add_bare_run(run) } else { kept.add_run(edit tree, run).0 }
    expect not findings.is_complete() or findings.totals == totals_of(tree.entries[1..])
  }

  expect kept.add_run(edit tree, calm_run).0.totals == totals_of(tree.entries[1..])
}
