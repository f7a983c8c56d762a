// Runs whole surveys on made-up trees with made-up faults, with several helpers whose reports
// interleave in any order. The findings are compared with what the tree itself says they should be.
import sim
import ./protocol { Job, Progress }
import ./survey { Assignment, Step }
import ./totals { Facts }

type Few = Size where it <= 3

// A step that stalls the first `times` times that it's tried.
data Fault { action: Action, times: Few }

data Seed { parent: u8, is_folder: Bool, bytes: u8, fault: Fault? }
data Entry { path: List<Text>, is_folder: Bool, bytes: u8 = 0, fault: Fault? = none }
data Tree { entries: List<Entry>, stalls: List<Step> = [] }

// What a helper has yet to report, and the step on which it then stalls.
data Helper { assignment: Assignment, reports: List<Progress>, stall: Step? }

fn Tree.grow(seeds: [Seed]) -> Tree {
  var entries: List<Entry> = [Entry { path: [], is_folder: true }]
  for number, seed in seeds {
    folders = entries.filter(entry => entry.is_folder)
    var path = copy folders[Int(seed.parent) % folders.size].path
    path.push("{number}")
    fault = seed.fault.map(f => if seed.is_folder { f } else { Fault { ..f, action: :examine } })
    entries.push(Entry { path, is_folder: seed.is_folder, bytes: seed.bytes, fault })
  }

  Tree { entries }
}

fn Tree.at(self, path: [Text]) -> Entry {
  @entries.first_where(entry => entry.path == path) else panic("there's no such entry")
}

fn Tree.names_in(self, folder: [Text]) -> List<Text> {
  @entries
    .filter(entry => entry.path.size == folder.size + 1 and entry.path[..folder.size] == folder)
    .map(entry => copy entry.path[folder.size])
}

// A listing that stalls gives these first.
fn Tree.first_batch(self, folder: [Text]) -> List<Text> { copy @names_in(folder).first_items(2) }

fn Entry.stalls(self, action: Action) -> Int {
  if @fault is some(fault) and fault.action == action { fault.times } else { 0 }
}

fn Tree.stalls_now(edit self, action: Action, path: [Text]) -> Bool {
  step = Step { action, path }
  stalls = @stalls.count(earlier => earlier == step) < @at(path).stalls(action)
  if stalls { @stalls.push(step) }
  stalls
}

// Returns false if the job stalls.
fn Tree.perform(edit self, job: Job, edit reports: List<Progress>) -> Bool {
  for depth in 0..=job.folder.size {
    if @stalls_now(:open, job.folder[..depth]) { return false }
    reports.push(:opened)
  }

  match job.work {
    :list => {
      first = @first_batch(job.folder)
      reports.push(:found(first))
      if @stalls_now(:list, job.folder) { return false }
      reports.push(:found(@names_in(job.folder)[first.size..]))
      reports.push(:listed)
    }
    :examine(names) => for name in names {
      entry = @at(job.folder + [name])
      if @stalls_now(:examine, entry.path) { return false }
      facts = Facts { kind: if entry.is_folder { :folder } else { :file }, bytes: entry.bytes }
      reports.push(:examined(:facts(facts)))
    }
  }

  true
}

fn Tree.run_survey(edit self, policy: Policy, helper_count: Int) -> Findings {
  var survey = Survey.new(policy), helpers = List<Helper>()
  loop {
    while helpers.size < helper_count and survey.assign() is some(assignment) {
      var reports = List<Progress>()
      stall: Step? = if @perform(assignment.job, edit reports) { none } else { @stalls.last() }
      helpers.push(Helper { assignment, reports, stall })
    }

    if helpers.is_empty() { return Findings.of(survey) }
    var helper = helpers.swap_remove(Sim.below(helpers.size))
    if helper.reports.is_empty() {
      expect survey.abandon(helper.assignment, :stalled) == helper.stall
    } else if not survey.record(edit helper.assignment, helper.reports.remove(0)) {
      helpers.push(helper)
    }
  }
}

// Whether a survey can learn this entry's name, if every step gets one try and its retries.
fn Tree.can_list(self, path: [Text], retries: Int) -> Bool {
  for depth, name in path {
    above = @at(path[..depth])
    if above.stalls(:examine) > retries or above.stalls(:open) > retries { return false }
    if above.stalls(:list) > retries and not @first_batch(above.path).has(name) { return false }
  }

  true
}

test "the findings are exactly what the faults allow" (
  seeds: List<Seed>,
  retries: Few,
  more_helpers: Few,
) {
  var tree = Tree.grow(seeds)
  findings = tree.run_survey(Policy { retries, branch_after: seeds.size + 2 }, 1 + more_helpers)

  listed = tree.entries[1..].filter(entry => tree.can_list(entry.path, retries))
  counted = listed.filter(entry => entry.stalls(:examine) <= retries)
  files = counted.filter(entry => not entry.is_folder)
  expect findings.totals == Totals {
    files: files.size,
    folders: counted.size - files.size,
    file_bytes: files.sum(file => Int(file.bytes)),
  }

  var spots = List<Spot>(), gaps = List<Gap>()
  for entry in listed.sorted_by(entry => entry.path[..]) {
    fault = entry.fault else continue
    if fault.times == 0 { continue }
    trouble = Trouble.step(fault.action, List.filled(min(fault.times, 1 + retries), Cause.stalled))
    is_lost = fault.times > retries
    spots.push(Spot {
      path: entry.path,
      trouble,
      fate: if is_lost { :given_up } else { :recovered },
    })

    if is_lost {
      gaps.push(Gap {
        path: entry.path,
        missing: if fault.action == :examine { :entry } else { :listing },
      })
    }
  }

  expect findings.spots.filter(spot => spot.trouble is :step(_, _)) == spots
  expect findings.gaps == gaps
}

// One folder of files, each of which stalls this many times.
fn flat_tree(stalls: [Few]) -> Tree {
  Tree.grow(stalls.map(times => Seed {
    parent: 0,
    is_folder: false,
    bytes: 1,
    fault: Fault { action: :examine, times },
  }))
}

test "a branch is given up only once enough entries have used all their retries" (
  stalls: List<Few>,
  retries: Few,
  slack: Few,
  more_helpers: Few,
) {
  var tree = flat_tree(stalls)
  findings = tree.run_survey(Policy { retries, branch_after: 2 + slack }, 1 + more_helpers)
  lost = findings.gaps.filter(gap => gap.missing == :entry)
  untried = findings.gaps.sum(gap => if gap.missing is :untried(count) { count } else { 0 })

  expect findings.totals.files + lost.size + untried == stalls.size
  expect lost.all(gap => tree.stalls.count(step => step.path == gap.path) == 1 + retries)
  expect untried == 0 or lost.size >= 2 + slack
}

test "a dead folder costs a few stalls, however large it is" {
  var tree = flat_tree(List<Few>.filled(600, 3))
  findings = tree.run_survey(Policy { retries: 2, branch_after: 5 }, 1)
  expect tree.stalls.size == 15
  expect findings.spots[0] == Spot { path: [], trouble: :slow_branch(5, 5), fate: :given_up }
  expect findings.gaps[0] == Gap { path: [], missing: :untried(595) }
}

test "a folder whose entries all answer at a retry is slow, and counted in full" {
  var tree = flat_tree(List<Few>.filled(40, 2))
  findings = tree.run_survey(Policy { retries: 2, branch_after: 5 }, 1)
  expect findings.is_complete() and findings.totals.files == 40
  expect findings.spots[0] == Spot { path: [], trouble: :slow_branch(40, 40), fate: :recovered }
}

test "a few bad entries among good ones aren't a slow branch" {
  var tree = flat_tree([0, 3, 0, 3, 0])
  findings = tree.run_survey(Policy { retries: 2, branch_after: 5 }, 1)
  expect findings.spots.map(spot => spot.path.join("/")) == ["1", "3"]
}
