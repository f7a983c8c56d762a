const small_file = Facts { kind: :file, bytes: 5 }

test "a name that a replacement lists and answers again counts once" {
  var ledger = Ledger.new()
  expect ledger.list("a") and ledger.list("b")
  expect ledger.answer("a", small_file)

  expect not ledger.list("a") and not ledger.list("b") and ledger.list("c")
  ledger.end_listing()
  expect not ledger.list("a") and not ledger.answer("a", small_file)
  expect ledger.answer("b", Facts { kind: :folder, bytes: 4096 })
  expect ledger.totals == Totals { files: 1, folders: 1, file_bytes: 5 }
  expect ledger.waiting.keys() == ["c"]
}

test "a name that gave an error, or was never listed, isn't counted" {
  var ledger = Ledger.new()
  expect ledger.list("a") and ledger.answer("a", none)
  expect not ledger.answer("b", small_file)
  expect ledger.totals == Totals {} and ledger.waiting.is_empty()
}
