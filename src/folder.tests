fn stall_of(job: Int) -> Setback { Setback { cause: :stalled, job, next_job: job + 1 } }

test "a stalled entry is retried alone, and its siblings in halves" {
  var folder = Folder.new()
  expect folder.failed_to_examine("a", ["b", "c", "d"], stall_of(0), retries: 1)
    == [["b"], ["c", "d"], ["a"]]
  expect folder.failed_to_examine("a", [], stall_of(1), retries: 1).is_empty()
}

test "a listing that gets further has its retries afresh, and hands on only what's new" {
  var folder = Folder.new()
  expect folder.found(["a"]) == [["a"]]
  expect folder.failed_to_list(stall_of(0), retries: 1)
  expect folder.found(["a", "b"]) == [["b"]]
  expect folder.failed_to_list(stall_of(1), retries: 1)
  expect folder.found(["a", "b"]).is_empty()
  expect not folder.failed_to_list(stall_of(2), retries: 1)
}

test "a large folder is shared out" {
  var folder = Folder.new()
  expect folder.found(List.filled_by(600, i => "{i}")).map(piece => piece.size) == [256, 256, 88]
}
