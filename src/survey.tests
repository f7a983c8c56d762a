import ./totals { Facts }

const a_file = Progress.examined(:facts(Facts { kind: :file }))
const a_folder = Progress.examined(:facts(Facts { kind: :folder }))

// Hands out the next job, and has it report this much.
fn Survey.play(edit self, reports: [Progress]) -> Assignment {
  var assignment = @assign() else panic("there's no job")
  for progress in reports { _ = @take_report(edit assignment, progress) }
  assignment
}

test "a stall is blamed on the step after the last report" {
  var survey = Survey.new(Policy { retries: 2, branch_after: 16 })
  expect survey.abandon(survey.play([]), :stalled) == Step { action: :open, path: [] }

  listing = survey.play([:opened, :found(["a", "b", "c"])])
  expect survey.abandon(listing, :stalled) == Step { action: :list, path: [] }

  examining = survey.play([:opened, a_folder])
  expect survey.abandon(examining, :stalled) == Step { action: :examine, path: ["b"] }

  descending = survey.play([:opened])
  expect survey.abandon(descending, :stalled) == Step { action: :open, path: ["a"] }
}

test "a folder that won't close shuts out only what's below it, and only after its retries" {
  closing_top = Step { action: :close, path: [] }
  var survey = Survey.new(Policy { retries: 1, branch_after: 16 })
  expect survey.abandon(survey.play([:opened, :found(["a"]), :listed]), :stalled) == closing_top
  expect survey.abandon(survey.play([:opened, a_folder]), :stalled) == closing_top
  for _ in 0..2 {
    expect survey.abandon(survey.play([:opened, :opened]), :stalled) == closing_top
  }

  expect survey.assign() is none and survey.nodes[0].folder.ledger.totals.folders == 1
}

test "work below a given-up folder resumes if another helper gets in after all" {
  var survey = Survey.new(Policy { retries: 0, branch_after: 16 })
  _ = survey.play([:opened, :found(["a", "b"]), :listed])
  _ = survey.play([:opened, a_folder, a_folder])
  stuck = survey.play([])
  var slow = survey.play([])
  _ = survey.abandon(stuck, :stalled)
  expect survey.assign() is none

  _ = survey.take_report(edit slow, :opened)
  expect survey.play([]).job == stuck.job
}

test "a listing that always stalls is given up, even if its folder keeps gaining files" {
  retries = each(0, 2, 200)
  var survey = Survey.new(Policy { retries, branch_after: 16 }), tries = 0
  while tries < 1000 and survey.assign() is some(assigned) {
    var assignment = assigned
    _ = survey.take_report(edit assignment, :opened)
    if assignment.job.work is :list {
      tries += 1
      _ = survey.take_report(edit assignment, :found(["log {tries}"]))
      _ = survey.abandon(assignment, :stalled)
    } else {
      _ = survey.take_report(edit assignment, a_file)
    }
  }

  expect tries == if retries == 0 { 1 } else { 100 + retries }
  expect survey.nodes[0].folder.ledger.totals.files == tries
}

test "a report that's out of turn is rejected" {
  var survey = Survey.new(Policy { retries: 2, branch_after: 16 })
  expect survey.play([:opened, a_file]) fails OutOfTurn {}
}

test "an opening that two helpers stalled on together is recalled as having recovered" {
  policy = Policy { retries: 2, branch_after: 16 }
  var survey = Survey.new(policy), later = Survey.new(policy)
  survey.resume(has_earlier_runs: false)
  _ = survey.play([:opened, :found(["a", "b"]), :listed])
  _ = survey.play([:opened, a_folder, a_folder])
  for stuck in [survey.play([]), survey.play([])] {
    _ = survey.abandon(stuck, :stalled)
    _ = survey.play([:opened])
  }

  for note in survey.take_notes() { expect later.recall(note) }
  expect not later.nodes[0].folder.opening.is_failing()
}

test "a survey that isn't kept makes no notes" {
  var survey = Survey.new(Policy { retries: 2, branch_after: 16 })
  _ = survey.play([:opened, :found(["a"]), :listed])
  expect survey.take_notes().is_empty()
}

test "a note that no run could have made is rejected" {
  var survey = Survey.new(Policy { retries: 2, branch_after: 16 })
  expect not survey.recall(Note { place: 1, news: :listed })
  expect not survey.recall(Note { place: 0, news: :counted("a", Facts { kind: :file }) })
  expect not survey.recall(Note { place: 0, news: :trouble(:failed_to_examine("a", :stalled)) })
}
