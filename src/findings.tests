// Runs whole surveys on made-up trees with made-up faults, with several helpers whose reports
// interleave in any order. The findings are compared with what the tree itself says they should be.
import sim
import ./model { Entry, Fault, Few, Move, Seed, Tree, first_batch_size, totals_of }
import ./survey { Assignment }

data Helper { assignment: Assignment, moves_left: List<Move> }

fn Tree.run_survey(edit self, policy: Policy, helper_count: Int) -> Findings {
  var survey = Survey.new(policy), helpers = List<Helper>()
  loop {
    while helpers.size < helper_count and survey.assign() is some(assignment) {
      helpers.push(Helper { assignment, moves_left: @perform(assignment.job) })
    }

    if helpers.is_empty() { return Findings.of(survey) }
    var helper = helpers.swap_remove(Sim.below(helpers.size))
    move = helper.moves_left.remove(0)
    match move.outcome {
      :lost(cause) => expect survey.abandon(helper.assignment, cause) == move.step
      :report(progress) =>
        expect survey.record(edit helper.assignment, progress) == helper.moves_left.is_empty()
    }

    if not helper.moves_left.is_empty() { helpers.push(helper) }
  }
}

// Whether a survey can learn this entry's name, if every step gets one try and its retries.
fn Tree.can_list(self, path: [Text], retries: Int) -> Bool {
  for depth, name in path {
    above = @at(path[..depth])
    if above.failures(:examine) > retries or above.failures(:open) > retries { return false }
    if above.failures(:list) > retries
        and not @names_in(above.path).first_items(first_batch_size).has(name) {
      return false
    }
  }

  true
}

// What the map should show for an entry that was listed.
fn Entry.spot(self, retries: Int) -> Spot? {
  fault = @fault else Fault { action: :examine, times: 0 }
  var causes = List.filled(min(fault.times, 1 + retries), fault.mishap.cause)
  var is_lost = fault.times > retries
  if not is_lost and @answer is :refused(reason) {
    causes.push(:refused(reason))
    is_lost = true
  }

  if causes.is_empty() { return none }
  Spot {
    path: @path,
    trouble: :step(fault.action, causes),
    fate: if is_lost { :given_up } else { :recovered },
  }
}

test "the findings are exactly what the faults allow" (
  seeds: List<Seed>,
  retries: Few,
  more_helpers: Few,
) {
  var tree = Tree.grow(seeds)
  findings = tree.run_survey(Policy { retries, branch_after: seeds.size + 2 }, 1 + more_helpers)

  listed = tree.entries[1..].filter(entry => tree.can_list(entry.path, retries))
  expect findings.totals == totals_of(listed.filter(entry => entry.failures(:examine) <= retries))

  spots = listed.sorted_by(entry => entry.path[..]).filter_map(entry => entry.spot(retries))
  expect findings.spots.filter(spot => spot.trouble is :step(_, _)) == spots
  expect findings.gaps == spots.filter(spot => spot.fate == :given_up).map(spot => Gap {
    path: spot.path,
    missing: if spot.trouble is :step(:examine, _) { :entry } else { :listing },
  })
}

// One folder of files, each of which stalls this many times.
fn flat_tree(stalls: [Few]) -> Tree {
  Tree.grow(stalls.map(times => Seed {
    parent: 0,
    is_folder: false,
    bytes: 1,
    fault: Fault { action: :examine, times },
  }))
}

test "a branch is given up only once enough entries have used all their retries" (
  stalls: List<Few>,
  retries: Few,
  slack: Few,
  more_helpers: Few,
) {
  var tree = flat_tree(stalls)
  findings = tree.run_survey(Policy { retries, branch_after: 2 + slack }, 1 + more_helpers)
  lost = findings.gaps.filter(gap => gap.missing == :entry)
  untried = findings.gaps.sum(gap => if gap.missing is :untried(count) { count } else { 0 })

  expect findings.totals.files + lost.size + untried == stalls.size
  expect lost.all(gap => tree.failures.count(step => step.path == gap.path) == 1 + retries)
  expect untried == 0 or lost.size >= 2 + slack
}

test "a dead folder costs a few stalls, however large it is" {
  var tree = flat_tree(List<Few>.filled(600, 3))
  findings = tree.run_survey(Policy { retries: 2, branch_after: 5 }, 1)
  expect tree.failures.size == 15
  expect findings.spots[0] == Spot { path: [], trouble: :slow_branch(5, 5), fate: :given_up }
  expect findings.gaps[0] == Gap { path: [], missing: :untried(595) }
}

test "a folder whose entries all answer at a retry is slow, and counted in full" {
  var tree = flat_tree(List<Few>.filled(40, 2))
  findings = tree.run_survey(Policy { retries: 2, branch_after: 5 }, 1)
  expect findings.is_complete() and findings.totals.files == 40
  expect findings.spots[0] == Spot { path: [], trouble: :slow_branch(40, 40), fate: :recovered }
}

test "a few bad entries among good ones aren't a slow branch" {
  var tree = flat_tree([0, 3, 0, 3, 0])
  findings = tree.run_survey(Policy { retries: 2, branch_after: 5 }, 1)
  expect findings.spots.map(spot => spot.path.join("/")) == ["1", "3"]
}
