fn stall_of(job: Int) -> Setback { Setback { cause: :stalled, job, next_job: job + 1 } }

test "a stalled entry is retried alone, and its siblings in halves" {
  var folder = Folder.new()
  _ = folder.found(["a", "b", "c", "d"])
  expect folder.failed_to_examine("a", ["b", "c", "d"], stall_of(0), retries: 1)
    == [["b"], ["c", "d"], ["a"]]
  expect folder.failed_to_examine("a", [], stall_of(1), retries: 1).is_empty()
}

test "a listing that gets further has its retries afresh, and hands on only what's new" {
  var folder = Folder.new()
  expect folder.found(["a"]) == [["a"]]
  expect folder.failed_to_list(stall_of(0), retries: 1)
  expect folder.found(["a", "b"]) == [["b"]]
  expect folder.failed_to_list(stall_of(1), retries: 1)
  expect folder.found(["a", "b"]).is_empty()
  expect not folder.failed_to_list(stall_of(2), retries: 1)
}

test "a large folder is shared out" {
  var folder = Folder.new()
  expect folder.found(List.filled_by(600, i => "{i}")).map(piece => piece.size) == [256, 256, 88]
}

test "a run of stalled entries holds back the untried ones, until any entry answers" {
  var folder = Folder.new()
  _ = folder.found(["a", "b", "c"])
  for job in 0..3 {
    _ = folder.failed_to_examine("a", [], stall_of(job), retries: 2)
  }

  expect not folder.holds_back("c", branch_after: 2)

  _ = folder.failed_to_examine("b", ["c"], stall_of(3), retries: 2)
  expect folder.holds_back("c", branch_after: 2) and not folder.holds_back("b", branch_after: 2)

  _ = folder.examined("b", :error("I/O error"), next_job: 5)
  expect not folder.holds_back("c", branch_after: 2)
}

test "scattered stalls that are noticed together aren't a run" {
  var folder = Folder.new()
  _ = folder.found(["good", "a", "b", "c"])
  _ = folder.examined("good", :error("I/O error"), next_job: 2)
  for job, name in ["a", "b"] {
    _ = folder.failed_to_examine(
      name,
      [],
      Setback { cause: :stalled, job, next_job: 2 },
      retries: 0,
    )
  }

  expect not folder.holds_back("c", branch_after: 2)
}

test "an entry that stalled in an earlier run has all its retries, and is no part of a run" {
  var folder = Folder.new()
  _ = folder.found(["a", "b", "c", "d"])
  for _ in 0..5 {
    expect folder.recall(:failed_to_examine("a", each(Cause.stalled, :helper_died)))
  }

  expect folder.failed_to_examine("a", [], stall_of(0), retries: 1) == [["a"]]
  _ = folder.failed_to_examine("b", [], stall_of(1), retries: 1)
  expect not folder.holds_back("d", branch_after: 2)

  _ = folder.failed_to_examine("c", [], stall_of(2), retries: 1)
  expect folder.holds_back("d", branch_after: 2) and not folder.holds_back("a", branch_after: 2)
}

test "entries that only gave errors in an earlier run can make a dead folder" {
  var folder = Folder.new()
  _ = folder.found(["a", "b", "c"])
  for name in ["a", "b", "c"] {
    expect folder.recall(:failed_to_examine(name, :error("I/O error")))
  }

  for job, name in ["a", "b"] {
    _ = folder.failed_to_examine(name, [], stall_of(job), retries: 0)
  }

  expect folder.holds_back("c", branch_after: 2)
}

test "however often a listing failed in earlier runs, new names renew its retries" {
  var folder = Folder.new()
  for _ in 0..200 { expect folder.recall(:failed_to_list(:stalled)) }
  expect folder.failed_to_list(stall_of(0), retries: 1)
  _ = folder.found(["a"])
  expect folder.failed_to_list(stall_of(1), retries: 1)
}

test "suspects are resumed in the order that they first stalled, whatever errors came before" {
  var folder = Folder.new()
  _ = folder.found(["a", "b"])
  expect folder.recall(:failed_to_examine("a", :error("I/O error")))
  for name in ["b", "a"] { expect folder.recall(:failed_to_examine(name, :stalled)) }
  expect folder.waiting_suspects() == [["b"], ["a"]]
}
