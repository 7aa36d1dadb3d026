import ./ledger { Offer }

type FewIds = Int where 0 <= it < 4
data Pair { first: FewIds, second: FewIds }

fn Pair.ids(self) -> List<Id> { Set<Id>.of([@first, @second]).keys().sorted() }

test "a valuation that's kept up to date agrees with the ledger" (
  requests: List<List<(Pair, u8)>>,
  changes: List<(Pair, Bool)>,
) {
  nothing = Lineup { is_present: List.filled(4, false) }
  var evidence = Ledger.new()
  for _ in 0..4 { evidence.open_account() }
  for plans in requests {
    evidence.record(plans.map(((pair, saving)) => Offer { helpers: pair.ids(), saving }), nothing)
  }

  var valuation = Valuation.new(evidence, nothing.plus([0, 1]))
  for (pair, is_present) in changes {
    valuation.set_present(evidence, pair.ids(), is_present)
    var direct = Valuation.new(evidence, nothing.plus([0, 1]))
    direct.set_lineup(evidence, valuation.lineup)
    expect direct.savings == valuation.savings
    for id in 0..4 {
      expect valuation.savings[id] == evidence.worth([id], valuation.lineup)
    }
  }
}
