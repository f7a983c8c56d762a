// Compares a simulated survey's findings with its tree, and with all that it had been told.
import ./findings { Findings, Gap }
import ./folder { Policy }
import ./history { History }
import ./model { Tree, totals_of }
import ./survey { Step }
import ./unsurveyed

fn Gap.with_sorted_names(self) -> Gap {
  if @missing is :untried(names) { Gap { ..self, missing: :untried(names.sorted()) } } else { self }
}

// Goes through the whole tree, and not through any gaps, for the paths that the list should have.
fn paths_left(history: History, tree: Tree) -> List<Text> {
  var paths = List<Text>()
  for entry in tree.entries {
    spelled = "top" + entry.path.map(name => "/{name}").join("")
    is_counted = history.answered_at(entry.path) is not none and entry.answer is :facts(_)
    if is_counted or entry.path.is_empty() {
      if entry.is_folder() and not history.is_listed(entry.path) { paths.push("{spelled}/") }
    } else if history.listed_in(entry.path[..entry.path.size - 1]).has(entry.path) {
      paths.push(spelled)
    }
  }

  paths.sorted()
}

// The totals, gaps and list say just what has been heard, and each step that failed is on the map.
// A slow branch has recovered just when all that it listed is counted.
fn expect_all_counted_or_named(history: History, tree: Tree, findings: Findings) {
  answered = tree.entries.filter(entry => history.answered_at(entry.path) is not none)
  expect findings.totals == totals_of(answered)
  expect not findings.is_complete() or findings.totals == totals_of(tree.entries[1..])

  var gaps = List<Gap>()
  for folder in [tree.entries[0]] + answered.filter(entry => entry.is_folder()) {
    var untried = List<Text>()
    for path in history.listed_in(folder.path) {
      is_answered = history.answered_at(path) is not none
      if is_answered and tree.at(path).answer is :facts(_) { continue }
      if is_answered or not history.causes(Step { action: :examine, path }).is_empty() {
        gaps.push(Gap { path, missing: :entry })
      } else {
        untried.push(path[path.size - 1])
      }
    }

    if not history.is_listed(folder.path) {
      gaps.push(Gap { path: folder.path, missing: :listing })
    }

    if not untried.is_empty() {
      gaps.push(Gap { path: folder.path, missing: :untried(untried.sorted()) })
    }
  }

  expect findings.gaps.map(gap => gap.with_sorted_names()) == gaps.sorted_by(gap => gap.path[..])
  expect unsurveyed.paths_of("top", findings.gaps)
    == paths_left(history, tree).map(path => copy path.bytes)

  for spot in findings.spots.filter(spot => spot.trouble is :slow_branch(_, _)) {
    is_all_counted = history.listed_in(spot.path).all(path => {
      history.answered_at(path) is not none and tree.at(path).answer is :facts(_)
    })

    expect (spot.fate == :recovered) == is_all_counted
  }

  for step in tree.failures {
    expect history.causes(step).is_empty() or findings.spots.any(spot => {
      spot.path == step.path and spot.trouble is :step(action, _) and action == step.action
    })
  }
}

// Besides that, each step's spot has just the failures that were heard, and none is given up early
// or tried too often. This is for a survey with no earlier runs, whether or not it's over.
pub fn expect_findings_of_single_run(
  history: History,
  tree: Tree,
  findings: Findings,
  policy: Policy,
) {
  expect_all_counted_or_named(history, tree, findings)
  for spot in findings.spots {
    :step(action, causes) = spot.trouble else continue
    step = Step { action, path: spot.path }
    if action == :examine
        and history.answered_at(spot.path) is not none
        and tree.at(spot.path).answer is :error(reason) {
      expect causes == history.causes(step) + [:error(reason)] and spot.fate == :given_up
    } else {
      expect causes == history.causes(step)
      expect spot.fate != :given_up or history.tries_in_vain(step) >= 1 + policy.retries
      expect action is :open | :close or history.tries_in_vain(step) <= 1 + policy.retries
    }
  }
}

// Like that, for a run that may follow others. A spot's failures are those of all of `history`, and
// it's given up by `own` alone, which is the latest run's part.
pub fn expect_findings_of_resumed_run(
  history: History,
  own: History,
  tree: Tree,
  findings: Findings,
  retries: Int,
) {
  expect_all_counted_or_named(history, tree, findings)
  for spot in findings.spots {
    :step(action, causes) = spot.trouble else continue
    step = Step { action, path: spot.path }
    expect causes == history.causes_and_errors(step)

    is_spent = own.is_spent(action, spot.path, retries)
      or (action == :examine and own.answered_at(spot.path) is not none)
    if not history.is_failing(step) {
      expect spot.fate == :recovered or (action == :close and spot.fate == :harmless)
    } else if action is :open | :close and own.causes(step).size >= 2 {
      // Helpers that fail together are one try, even if another got through between them.
      expect spot.fate != :given_up or is_spent
    } else {
      expect spot.fate == if is_spent { :given_up } else { :unresolved }
    }
  }
}
