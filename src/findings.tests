// What a single run finds, mostly on the simulator's made-up trees.
import sim
import ./expectations { expect_findings_of_single_run }
import ./history { History }
import ./model { Entry, Fault, Few, Seed, Tree, first_batch_size, totals_of }
import ./simulator { findings_of, flat_tree, rough_tree, watch_survey }
import ./totals { Facts }

// Whether a survey can learn this entry's name, if every step gets one try and its retries.
fn Tree.can_list(self, path: [Text], retries: Int) -> Bool {
  for depth, name in path {
    above = @at(path[..depth])
    if above.failures(:examine) > retries or above.failures(:open) > retries { return false }
    if above.failures(:list) > retries
        and not @names_in(above.path).first_items(first_batch_size).has(name) {
      return false
    }
  }

  true
}

// What the map should show for an entry that was listed.
fn Entry.spot(self, retries: Int) -> Spot? {
  fault = @fault else Fault { action: :examine, times: 0 }
  var causes = List.filled(min(fault.times, 1 + retries), fault.mishap.cause)
  var is_lost = fault.times > retries
  if not is_lost and @answer is :error(reason) {
    causes.push(:error(reason))
    is_lost = true
  }

  if causes.is_empty() { return none }
  Spot {
    path: @path,
    trouble: :step(fault.action, causes),
    fate: if is_lost { :given_up } else { :recovered },
  }
}

test "the findings are exactly what the faults allow" (
  seeds: List<Seed>,
  retries: Few,
  more_helpers: Few,
) {
  // What a failed close costs depends on which job meets it, so the tests below judge those.
  var tree = Tree.grow(seeds.map(seed => if seed.fault?.action == :close {
    Seed { ..seed, fault: none }
  } else {
    seed
  }))

  findings =
    findings_of(edit tree, Policy { retries, branch_after: seeds.size + 2 }, 1 + more_helpers)

  listed = tree.entries[1..].filter(entry => tree.can_list(entry.path, retries))
  expect findings.totals == totals_of(listed.filter(entry => entry.failures(:examine) <= retries))

  spots = listed.sorted_by(entry => entry.path[..]).filter_map(entry => entry.spot(retries))
  expect findings.spots.filter(spot => spot.trouble is :step(_, _)) == spots
  expect findings.gaps == spots.filter(spot => spot.fate == :given_up).map(spot => Gap {
    path: spot.path,
    missing: if spot.trouble is :step(:examine, _) { :entry } else { :listing },
  })
}

test "wherever a survey is stopped, it counts what was heard and names all the rest" (
  seeds: List<Seed>,
  flakiness: Few,
  retries: Few,
  slack: Few,
  more_helpers: Few,
) {
  var tree = rough_tree(seeds, flakiness), stops = List<(Findings, History)>()
  policy = Policy { retries, branch_after: 2 + slack }
  ending = watch_survey(edit tree, policy, 1 + more_helpers, (survey, history) => {
    if Sim.below(8) == 0 { stops.push((Findings.of(survey), history)) }
  })

  for (findings, history) in stops + [ending] {
    expect_findings_of_single_run(history, tree, findings, policy)
  }
}

// Whether the rules allow a survey to end with this gap.
fn Gap.is_allowed(self, history: History, policy: Policy) -> Bool {
  openings = if @missing == :entry { @path.size } else { @path.size + 1 }
  for depth in 0..openings {
    if history.is_spent(:open, @path[..depth], policy.retries) { return true }
    if depth + 1 < openings and history.is_spent(:close, @path[..depth], policy.retries) {
      return true
    }
  }

  match @missing {
    :entry =>
      history.answered_at(@path) is not none or history.is_spent(:examine, @path, policy.retries)
    :listing => history.is_spent(:list, @path, policy.retries)
    :untried(_) => history.stalled_since_last_answer(@path)
        .count(path => history.is_spent(:examine, path, policy.retries))
      >= policy.branch_after
  }
}

test "at any depth, nothing is left out until its retries are spent" (
  seeds: List<Seed>,
  flakiness: Few,
  retries: Few,
  slack: Few,
  more_helpers: Few,
) {
  var tree = rough_tree(seeds, flakiness)
  policy = Policy { retries, branch_after: 2 + slack }
  (findings, history) = watch_survey(edit tree, policy, 1 + more_helpers, (_, _) => {})
  for gap in findings.gaps { expect gap.is_allowed(history, policy) }
}

test "a branch is given up only once enough entries have used all their retries" (
  stalls: List<Few>,
  retries: Few,
  slack: Few,
  more_helpers: Few,
) {
  var tree = flat_tree(stalls)
  findings = findings_of(edit tree, Policy { retries, branch_after: 2 + slack }, 1 + more_helpers)
  lost = findings.gaps.filter(gap => gap.missing == :entry)
  untried = findings.gaps.sum(gap => if gap.missing is :untried(names) { names.size } else { 0 })

  expect findings.totals.files + lost.size + untried == stalls.size
  expect lost.all(gap => tree.failures.count(step => step.path == gap.path) == 1 + retries)
  expect untried == 0 or lost.size >= 2 + slack
}

test "a dead folder costs a few stalls, however large it is" {
  var tree = flat_tree(List<Few>.filled(600, 3))
  findings = findings_of(edit tree, Policy { retries: 2, branch_after: 5 }, 1)
  expect tree.failures.size == 15
  expect findings.spots[0] == Spot { path: [], trouble: :slow_branch(5, 5), fate: :given_up }
  expect findings.gaps[0].path.is_empty()
  expect findings.gaps[0].missing is :untried(names) and names.size == 595
}

test "a folder whose entries all answer at a retry is slow, and counted in full" {
  var tree = flat_tree(List<Few>.filled(40, 2))
  findings = findings_of(edit tree, Policy { retries: 2, branch_after: 5 }, 1)
  expect findings.is_complete() and findings.totals.files == 40
  expect findings.spots[0] == Spot { path: [], trouble: :slow_branch(40, 40), fate: :recovered }
}

test "a few bad entries among good ones aren't a slow branch" {
  var tree = flat_tree([0, 3, 0, 3, 0])
  findings = findings_of(edit tree, Policy { retries: 2, branch_after: 5 }, 1)
  expect findings.spots.map(spot => spot.path.join("/")) == ["1", "3"]
}

test "a dead folder deep in the tree is given up, and costs the other folders nothing" (
  more_helpers: Few,
) {
  folder = Seed { parent: 0, is_folder: true, bytes: 0, fault: none }
  good = Seed { ..folder, is_folder: false, bytes: 1 }
  bad = Seed { ..good, fault: Fault { action: :examine, times: 3 } }
  var seeds = List.filled_by(3, parent => Seed { ..folder, parent: u8(parent) })
  for _ in 0..20 {
    seeds.extend([good, Seed { ..good, parent: 1 }, Seed { ..good, parent: 2 }])
    seeds.push(Seed { ..bad, parent: 3 })
  }

  var tree = Tree.grow(seeds)
  policy = Policy { retries: 2, branch_after: 2 }
  (findings, history) = watch_survey(edit tree, policy, 1 + more_helpers, (_, _) => {})
  expect findings.totals == Totals { files: 60, folders: 3, file_bytes: 60 }
  expect findings.spots[0] is Spot { trouble: :slow_branch(_, _), fate: :given_up, .. }
  expect findings.gaps[0].path == ["0", "1", "2"] and findings.gaps[0].missing is :untried(_)
  expect findings.gaps.all(gap => gap.is_allowed(history, policy))
}

const no_retries = Policy { retries: 0, branch_after: 2 }

test "earlier trouble is unresolved until it answers, and then recovered" {
  var folder = Folder.new()
  _ = folder.found(["a", "b"])
  expect folder.recall(:failed_to_open(:stalled))
  expect folder.recall(:failed_to_list(:stalled))
  expect folder.recall(:failed_to_pass(:stalled))
  expect folder.recall(:failed_to_examine("a", :stalled))
  expect folder.recall(:failed_to_examine("b", :error("bad inode")))
  expect spots_in(folder, no_retries).map(spot => spot.fate) == List.filled(5, Fate.unresolved)
  expect gaps_in(folder).map(gap => gap.missing) == [:listing, :entry, :entry]

  folder.opened()
  folder.listed()
  folder.passed()
  for name in ["a", "b"] {
    expect folder.examined(name, :facts(Facts { kind: :file }), next_job: 1)
  }

  expect spots_in(folder, no_retries).map(spot => spot.fate) == List.filled(5, Fate.recovered)
}

test "a close has only recovered if the run that it failed in didn't get past it" {
  var folder = Folder.new()
  has_recovered = each(false, true)
  expect folder.recall(:failed_to_pass(:stalled)) and folder.recall(:passed(has_recovered))
  folder.failed_to_finish(:stalled)
  folder.passed()
  expect spots_in(folder, no_retries)[0].fate == if has_recovered { :recovered } else { :harmless }
}
