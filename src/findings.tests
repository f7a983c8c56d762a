// Runs whole surveys on made-up trees with made-up faults, with several helpers whose reports
// interleave in any order. The findings are compared with what the tree itself says they should be.
import sim
import ./history { Event, History }
import ./journal { Note }
import ./model { Entry, Fault, Few, Move, Seed, Tree, first_batch_size, totals_of }
import ./protocol { Progress }
import ./survey { Assignment, Step }
import ./totals { Facts }
import ./unsurveyed

data Helper { assignment: Assignment, began: Int, moves_left: List<Move> }

// Calls `look` before each move, with what a survey that was stopped there would have.
fn Tree.watch_survey(
  edit self,
  policy: Policy,
  helper_count: Int,
  look: fn(Survey, History),
) -> (Findings, History) {
  var survey = Survey.new(policy)
  @watch_run(edit survey, helper_count, (edit live, history) => look(live, history))
}

fn Tree.watch_run(
  edit self,
  edit survey: Survey,
  helper_count: Int,
  look: fn(edit Survey, History),
) -> (Findings, History) {
  var history = History {}, helpers = List<Helper>()
  loop {
    while helpers.size < helper_count and survey.assign() is some(assignment) {
      moves_left = @perform(assignment.job)
      helpers.push(Helper { assignment, began: history.events.size, moves_left })
    }

    if helpers.is_empty() { return (Findings.of(survey), history) }
    look(edit survey, history)
    var helper = helpers.swap_remove(Sim.below(helpers.size))
    move = helper.moves_left.remove(0)
    history.events.push(Event { move, job_began: helper.began })
    match move.outcome {
      :lost(cause) => expect survey.abandon(helper.assignment, cause) == move.step
      :report(progress) =>
        expect survey.take_report(edit helper.assignment, progress) == helper.moves_left.is_empty()
    }

    if not helper.moves_left.is_empty() { helpers.push(helper) }
  }
}

fn Tree.run_survey(edit self, policy: Policy, helper_count: Int) -> Findings {
  @watch_survey(policy, helper_count, (_, _) => {}).0
}

// Whether a survey can learn this entry's name, if every step gets one try and its retries.
fn Tree.can_list(self, path: [Text], retries: Int) -> Bool {
  for depth, name in path {
    above = @at(path[..depth])
    if above.failures(:examine) > retries or above.failures(:open) > retries { return false }
    if above.failures(:list) > retries
        and not @names_in(above.path).first_items(first_batch_size).has(name) {
      return false
    }
  }

  true
}

// What the map should show for an entry that was listed.
fn Entry.spot(self, retries: Int) -> Spot? {
  fault = @fault else Fault { action: :examine, times: 0 }
  var causes = List.filled(min(fault.times, 1 + retries), fault.mishap.cause)
  var is_lost = fault.times > retries
  if not is_lost and @answer is :error(reason) {
    causes.push(:error(reason))
    is_lost = true
  }

  if causes.is_empty() { return none }
  Spot {
    path: @path,
    trouble: :step(fault.action, causes),
    fate: if is_lost { :given_up } else { :recovered },
  }
}

test "the findings are exactly what the faults allow" (
  seeds: List<Seed>,
  retries: Few,
  more_helpers: Few,
) {
  // What a failed close costs depends on which job meets it, so the tests below judge those.
  var tree = Tree.grow(seeds.map(seed => if seed.fault?.action == :close {
    Seed { ..seed, fault: none }
  } else {
    seed
  }))

  findings = tree.run_survey(Policy { retries, branch_after: seeds.size + 2 }, 1 + more_helpers)

  listed = tree.entries[1..].filter(entry => tree.can_list(entry.path, retries))
  expect findings.totals == totals_of(listed.filter(entry => entry.failures(:examine) <= retries))

  spots = listed.sorted_by(entry => entry.path[..]).filter_map(entry => entry.spot(retries))
  expect findings.spots.filter(spot => spot.trouble is :step(_, _)) == spots
  expect findings.gaps == spots.filter(spot => spot.fate == :given_up).map(spot => Gap {
    path: spot.path,
    missing: if spot.trouble is :step(:examine, _) { :entry } else { :listing },
  })
}

fn Gap.with_sorted_names(self) -> Gap {
  if @missing is :untried(names) { Gap { ..self, missing: :untried(names.sorted()) } } else { self }
}

// Goes through the whole tree, and not through any gaps, for the paths that the list should have.
fn paths_left(history: History, tree: Tree) -> List<Text> {
  var paths = List<Text>()
  for entry in tree.entries {
    spelled = "top" + entry.path.map(name => "/{name}").join("")
    is_counted = history.answered_at(entry.path) is not none and entry.answer is :facts(_)
    if is_counted or entry.path.is_empty() {
      if entry.is_folder() and not history.is_listed(entry.path) { paths.push("{spelled}/") }
    } else if history.listed_in(entry.path[..entry.path.size - 1]).has(entry.path) {
      paths.push(spelled)
    }
  }

  paths.sorted()
}

// The totals, gaps and list say just what has been heard, and each step that failed is on the map.
// A slow branch has recovered just when all that it listed is counted.
fn expect_accounts_for(history: History, tree: Tree, findings: Findings) {
  answered = tree.entries.filter(entry => history.answered_at(entry.path) is not none)
  expect findings.totals == totals_of(answered)
  expect not findings.is_complete() or findings.totals == totals_of(tree.entries[1..])

  var gaps = List<Gap>()
  for folder in [tree.entries[0]] + answered.filter(entry => entry.is_folder()) {
    var untried = List<Text>()
    for path in history.listed_in(folder.path) {
      is_answered = history.answered_at(path) is not none
      if is_answered and tree.at(path).answer is :facts(_) { continue }
      if is_answered or not history.causes(Step { action: :examine, path }).is_empty() {
        gaps.push(Gap { path, missing: :entry })
      } else {
        untried.push(path[path.size - 1])
      }
    }

    if not history.is_listed(folder.path) {
      gaps.push(Gap { path: folder.path, missing: :listing })
    }

    if not untried.is_empty() {
      gaps.push(Gap { path: folder.path, missing: :untried(untried.sorted()) })
    }
  }

  expect findings.gaps.map(gap => gap.with_sorted_names()) == gaps.sorted_by(gap => gap.path[..])
  expect unsurveyed.paths_of("top", findings.gaps)
    == paths_left(history, tree).map(path => copy path.bytes)

  for spot in findings.spots.filter(spot => spot.trouble is :slow_branch(_, _)) {
    is_all_counted = history.listed_in(spot.path).all(path => {
      history.answered_at(path) is not none and tree.at(path).answer is :facts(_)
    })

    expect (spot.fate == :recovered) == is_all_counted
  }

  for step in tree.failures {
    expect history.causes(step).is_empty() or findings.spots.any(spot => {
      spot.path == step.path and spot.trouble is :step(action, _) and action == step.action
    })
  }
}

// The totals, gaps and map say just what has been heard, whether or not the survey is over.
fn expect_true_to(history: History, tree: Tree, findings: Findings, policy: Policy) {
  expect_accounts_for(history, tree, findings)
  for spot in findings.spots {
    :step(action, causes) = spot.trouble else continue
    step = Step { action, path: spot.path }
    if action == :examine
        and history.answered_at(spot.path) is not none
        and tree.at(spot.path).answer is :error(reason) {
      expect causes == history.causes(step) + [:error(reason)] and spot.fate == :given_up
    } else {
      expect causes == history.causes(step)
      expect spot.fate != :given_up or history.tries_in_vain(step) >= 1 + policy.retries
      expect action is :open | :close or history.tries_in_vain(step) <= 1 + policy.retries
    }
  }
}

fn rough_tree(seeds: [Seed], flakiness: Few) -> Tree {
  Tree { ..Tree.grow(seeds), flakiness, shuffles_listings: true }
}

test "wherever a survey is stopped, it counts what was heard and names all the rest" (
  seeds: List<Seed>,
  flakiness: Few,
  retries: Few,
  slack: Few,
  more_helpers: Few,
) {
  var tree = rough_tree(seeds, flakiness), stops = List<(Findings, History)>()
  policy = Policy { retries, branch_after: 2 + slack }
  ending = tree.watch_survey(policy, 1 + more_helpers, (survey, history) => {
    if Sim.below(8) == 0 { stops.push((Findings.of(survey), history)) }
  })

  for (findings, history) in stops + [ending] { expect_true_to(history, tree, findings, policy) }
}

// Whether the rules allow a survey to end with this gap.
fn Gap.is_allowed(self, history: History, policy: Policy) -> Bool {
  openings = if @missing == :entry { @path.size } else { @path.size + 1 }
  for depth in 0..openings {
    if history.is_spent(:open, @path[..depth], policy.retries) { return true }
    if depth + 1 < openings and history.is_spent(:close, @path[..depth], policy.retries) {
      return true
    }
  }

  match @missing {
    :entry =>
      history.answered_at(@path) is not none or history.is_spent(:examine, @path, policy.retries)
    :listing => history.is_spent(:list, @path, policy.retries)
    :untried(_) => history.stalled_since_last_answer(@path)
        .count(path => history.is_spent(:examine, path, policy.retries))
      >= policy.branch_after
  }
}

test "at any depth, nothing is left out until its retries are spent" (
  seeds: List<Seed>,
  flakiness: Few,
  retries: Few,
  slack: Few,
  more_helpers: Few,
) {
  var tree = rough_tree(seeds, flakiness)
  policy = Policy { retries, branch_after: 2 + slack }
  (findings, history) = tree.watch_survey(policy, 1 + more_helpers, (_, _) => {})
  for gap in findings.gaps { expect gap.is_allowed(history, policy) }
}

// One folder of files, each of which stalls this many times.
fn flat_tree(stalls: [Few]) -> Tree {
  Tree.grow(stalls.map(times => Seed {
    parent: 0,
    is_folder: false,
    bytes: 1,
    fault: Fault { action: :examine, times },
  }))
}

test "a branch is given up only once enough entries have used all their retries" (
  stalls: List<Few>,
  retries: Few,
  slack: Few,
  more_helpers: Few,
) {
  var tree = flat_tree(stalls)
  findings = tree.run_survey(Policy { retries, branch_after: 2 + slack }, 1 + more_helpers)
  lost = findings.gaps.filter(gap => gap.missing == :entry)
  untried = findings.gaps.sum(gap => if gap.missing is :untried(names) { names.size } else { 0 })

  expect findings.totals.files + lost.size + untried == stalls.size
  expect lost.all(gap => tree.failures.count(step => step.path == gap.path) == 1 + retries)
  expect untried == 0 or lost.size >= 2 + slack
}

test "a dead folder costs a few stalls, however large it is" {
  var tree = flat_tree(List<Few>.filled(600, 3))
  findings = tree.run_survey(Policy { retries: 2, branch_after: 5 }, 1)
  expect tree.failures.size == 15
  expect findings.spots[0] == Spot { path: [], trouble: :slow_branch(5, 5), fate: :given_up }
  expect findings.gaps[0].path.is_empty()
  expect findings.gaps[0].missing is :untried(names) and names.size == 595
}

test "a folder whose entries all answer at a retry is slow, and counted in full" {
  var tree = flat_tree(List<Few>.filled(40, 2))
  findings = tree.run_survey(Policy { retries: 2, branch_after: 5 }, 1)
  expect findings.is_complete() and findings.totals.files == 40
  expect findings.spots[0] == Spot { path: [], trouble: :slow_branch(40, 40), fate: :recovered }
}

test "a few bad entries among good ones aren't a slow branch" {
  var tree = flat_tree([0, 3, 0, 3, 0])
  findings = tree.run_survey(Policy { retries: 2, branch_after: 5 }, 1)
  expect findings.spots.map(spot => spot.path.join("/")) == ["1", "3"]
}

test "a dead folder deep in the tree is given up, and costs the other folders nothing" (
  more_helpers: Few,
) {
  folder = Seed { parent: 0, is_folder: true, bytes: 0, fault: none }
  good = Seed { ..folder, is_folder: false, bytes: 1 }
  bad = Seed { ..good, fault: Fault { action: :examine, times: 3 } }
  var seeds = List.filled_by(3, parent => Seed { ..folder, parent: u8(parent) })
  for _ in 0..20 {
    seeds.extend([good, Seed { ..good, parent: 1 }, Seed { ..good, parent: 2 }])
    seeds.push(Seed { ..bad, parent: 3 })
  }

  var tree = Tree.grow(seeds)
  policy = Policy { retries: 2, branch_after: 2 }
  (findings, history) = tree.watch_survey(policy, 1 + more_helpers, (_, _) => {})
  expect findings.totals == Totals { files: 60, folders: 3, file_bytes: 60 }
  expect findings.spots[0] is Spot { trouble: :slow_branch(_, _), fate: :given_up, .. }
  expect findings.gaps[0].path == ["0", "1", "2"] and findings.gaps[0].missing is :untried(_)
  expect findings.gaps.all(gap => gap.is_allowed(history, policy))
}

const no_retries = Policy { retries: 0, branch_after: 2 }

test "earlier trouble is unresolved until it answers, and then recovered" {
  var folder = Folder.new()
  _ = folder.found(["a", "b"])
  expect folder.recall(:failed_to_open(:stalled))
  expect folder.recall(:failed_to_list(:stalled))
  expect folder.recall(:failed_to_pass(:stalled))
  expect folder.recall(:failed_to_examine("a", :stalled))
  expect folder.recall(:failed_to_examine("b", :error("bad inode")))
  expect spots_in(folder, no_retries).map(spot => spot.fate) == List.filled(5, Fate.unresolved)
  expect gaps_in(folder).map(gap => gap.missing) == [:listing, :entry, :entry]

  folder.opened()
  folder.listed()
  folder.passed()
  for name in ["a", "b"] {
    expect folder.examined(name, :facts(Facts { kind: :file }), next_job: 1)
  }

  expect spots_in(folder, no_retries).map(spot => spot.fate) == List.filled(5, Fate.recovered)
}

test "a close has only recovered if the run that it failed in didn't get past it" {
  var folder = Folder.new()
  has_recovered = each(false, true)
  expect folder.recall(:failed_to_pass(:stalled)) and folder.recall(:passed(has_recovered))
  folder.failed_to_finish(:stalled)
  folder.passed()
  expect spots_in(folder, no_retries)[0].fate == if has_recovered { :recovered } else { :harmless }
}

// One run of a kept survey. If it's killed, only its first moves have been saved.
data Run { flakiness: Few, retries: Few, slack: Few, more_helpers: Few, saved_moves: u8? }

fn Run.policy(self) -> Policy { Policy { retries: @retries, branch_after: 2 + @slack } }

// The notes that have been saved, and the moves that they were made from.
data Kept { notes: List<Note> = [], history: History = History {}, runs: Int = 0 }

fn Kept.resume(self, policy: Policy) -> Survey {
  var survey = Survey.new(policy)
  for note in @notes { expect survey.recall(note) }
  survey.resume(has_earlier_runs: @runs > 0)
  survey
}

// Returns the findings at the run's last save, and its own moves up to then.
fn Kept.add_run(edit self, edit tree: Tree, run: Run) -> (Findings, History) {
  tree.flakiness = run.flakiness
  var survey = @resume(run.policy()), last_save: (Findings, History)? = none
  ending = tree.watch_run(edit survey, 1 + run.more_helpers, (edit live, history) => {
    if run.saved_moves is some(count) and history.events.size == count {
      @notes.append(live.take_notes())
      last_save = (Findings.of(live), history)
    }
  })

  if last_save is none { @notes.append(survey.take_notes()) }
  (findings, history) = last_save else ending
  @history.events.extend(history.events)
  @runs += 1
  (findings, history)
}

type FewRuns = List<Run> where it.size <= 4

const calm_run = Run { flakiness: 0, retries: 3, slack: 0, more_helpers: 0, saved_moves: none }

test "however often it's killed and resumed, a survey asks for nothing twice and adds up" (
  seeds: List<Seed>,
  runs: FewRuns,
) {
  var tree = rough_tree(seeds, 0), kept = Kept {}
  reports = (runs + [calm_run]).map(run => kept.add_run(edit tree, run).0)
  findings = reports[runs.size]
  expect findings.totals == totals_of(tree.entries[1..])

  // Only a first run can find that the top is empty.
  if seeds.is_empty() and not reports[0].is_complete() {
    expect findings.gaps == [Gap { path: [], missing: :listing }]
  } else {
    expect findings.gaps.size == tree.entries.count(entry => entry.answer is :error(_))
  }

  var settled = List<Step>()
  for event in kept.history.events {
    expect not settled.has(event.move.step)
    if event.move.outcome is :report(:listed) | :report(:examined(:facts(_))) {
      settled.push(event.move.step)
    }
  }

  if findings.is_complete() { expect kept.add_run(edit tree, calm_run).1.events.is_empty() }
}

// `own` is the latest run's part of `history`.
fn expect_true_to_all(
  history: History,
  own: History,
  tree: Tree,
  findings: Findings,
  retries: Int,
) {
  expect_accounts_for(history, tree, findings)
  for spot in findings.spots {
    :step(action, causes) = spot.trouble else continue
    step = Step { action, path: spot.path }
    expect causes == history.causes_and_errors(step)

    is_spent = own.is_spent(action, spot.path, retries)
      or (action == :examine and own.answered_at(spot.path) is not none)
    if not history.is_failing(step) {
      expect spot.fate == :recovered or (action == :close and spot.fate == :harmless)
    } else if action is :open | :close and own.causes(step).size >= 2 {
      // Helpers that fail together are one try, even if another got through between them.
      expect spot.fate != :given_up or is_spent
    } else {
      expect spot.fate == if is_spent { :given_up } else { :unresolved }
    }
  }
}

test "a resumed run reports all runs together, and gives up by its own tries alone" (
  seeds: List<Seed>,
  runs: FewRuns,
) {
  var tree = rough_tree(seeds, 0), kept = Kept {}
  for run in runs {
    (findings, own) = kept.add_run(edit tree, run)
    expect_true_to_all(kept.history, own, tree, findings, run.retries)

    // This is what the next run would say if it were stopped at once.
    idle = Findings.of(kept.resume(run.policy()))
    expect_true_to_all(kept.history, History {}, tree, idle, run.retries)
  }
}

test "each run gets further into a dead folder, and retries all that stalled before" {
  var tree = flat_tree(List<Few>.filled(6, 3)), kept = Kept {}
  for (tried, stalls) in [(2, 2), (4, 6), (6, 12)] {
    (findings, _) = kept.add_run(edit tree, Run { ..calm_run, retries: 0 })
    expect findings.spots[0]
      == Spot { path: [], trouble: :slow_branch(tried, tried), fate: :given_up }
    expect tree.failures.size == stalls
  }
}

// Uses the run's options, at a bare mount point. Nothing is there but an empty top.
fn Kept.add_bare_run(edit self, run: Run) -> Findings {
  var survey = @resume(run.policy())
  while survey.assign() is some(assigned) {
    var assignment = assigned, bare = Tree.grow([])
    gone = "no such file or directory"
    reports: List<Progress> = match assignment.job.work {
      _ if not assignment.job.folder.is_empty() => [:opened, :failed(gone), :closed]
      :list => bare.reports_of(assignment.job)
      :examine(names) =>
        [Progress.opened] + names.map(_ => Progress.examined(:error(gone))) + [:closed]
    }

    for progress in reports { _ = survey.take_report(edit assignment, progress) }
  }

  @notes.append(survey.take_notes())
  @runs += 1
  Findings.of(survey)
}

type LaterRuns = List<(Run, Bool)> where it.size <= 3

test "whenever the disk drops off between runs, nothing on it is passed over" (
  seed: Seed,
  more_seeds: List<Seed>,
  first: Run,
  later: LaterRuns,
) {
  var tree = rough_tree([seed] + more_seeds, 0), kept = Kept {}
  _ = kept.add_run(edit tree, first)
  for (run, is_bare) in later {
    findings = if is_bare { kept.add_bare_run(run) } else { kept.add_run(edit tree, run).0 }
    expect not findings.is_complete() or findings.totals == totals_of(tree.entries[1..])
  }

  expect kept.add_run(edit tree, calm_run).0.totals == totals_of(tree.entries[1..])
}
