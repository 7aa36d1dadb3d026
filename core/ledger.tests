test "shapes that have faded away take no memory, and the rest can still be found" {
  var ledger = Ledger.new()
  for _ in 0..2 { ledger.open_account() }
  nothing = Lineup { is_present: [false, false] }
  ledger.record([Offer { helpers: [0], saving: 1 }], nothing)
  for saving in [30, 50] { ledger.record([Offer { helpers: [1], saving }], nothing) }
  expect ledger.tallies.size == 2

  ledger.fade()
  expect ledger.tallies.size == 1
  expect ledger.missed_by([0], nothing.plus([0])) == 0
  expect ledger.missed_by([1], nothing.plus([1])) == 40
}
