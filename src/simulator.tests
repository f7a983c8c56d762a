// Runs whole surveys on made-up trees with made-up faults, with several helpers whose reports
// interleave in any order.
import sim
import ./findings { Findings }
import ./folder { Policy }
import ./history { Event, History }
import ./model { Fault, Few, Move, Seed, Tree }
import ./survey { Assignment, Survey }

data Helper { assignment: Assignment, began: Int, moves_left: List<Move> }

// Calls `look` before each move, with what a survey that was stopped there would have.
pub fn watch_survey(
  edit tree: Tree,
  policy: Policy,
  helper_count: Int,
  look: fn(Survey, History),
) -> (Findings, History) {
  var survey = Survey.new(policy)
  watch_run(edit tree, edit survey, helper_count, (edit live, history) => look(live, history))
}

pub fn watch_run(
  edit tree: Tree,
  edit survey: Survey,
  helper_count: Int,
  look: fn(edit Survey, History),
) -> (Findings, History) {
  var history = History {}, helpers = List<Helper>()
  loop {
    while helpers.size < helper_count and survey.assign() is some(assignment) {
      moves_left = tree.perform(assignment.job)
      helpers.push(Helper { assignment, began: history.events.size, moves_left })
    }

    if helpers.is_empty() { return (Findings.of(survey), history) }
    look(edit survey, history)
    var helper = helpers.swap_remove(Sim.below(helpers.size))
    move = helper.moves_left.remove(0)
    history.events.push(Event { move, job_began: helper.began })
    match move.outcome {
      :lost(cause) => expect survey.abandon(helper.assignment, cause) == move.step
      :report(progress) =>
        expect survey.take_report(edit helper.assignment, progress) == helper.moves_left.is_empty()
    }

    if not helper.moves_left.is_empty() { helpers.push(helper) }
  }
}

pub fn findings_of(edit tree: Tree, policy: Policy, helper_count: Int) -> Findings {
  watch_survey(edit tree, policy, helper_count, (_, _) => {}).0
}

pub fn rough_tree(seeds: [Seed], flakiness: Few) -> Tree {
  Tree { ..Tree.grow(seeds), flakiness, shuffles_listings: true }
}

// One folder of files, each of which stalls this many times.
pub fn flat_tree(stalls: [Few]) -> Tree {
  Tree.grow(stalls.map(times => Seed {
    parent: 0,
    is_folder: false,
    bytes: 1,
    fault: Fault { action: :examine, times },
  }))
}
