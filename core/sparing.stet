// Chooses which of the helpers that were to be dropped can stay after all.

import ./catalog { Catalog }
import ./ledger { Ledger }
import ./lemmas
import ./lineup { Lineup }
import ./units { Id }
import ./valuation { Valuation }

// Swaps each eligible helper that a lineup lacks for the weakest one of its size that's there, if
// it would be worth more.
pub fn trade_up(
  catalog: Catalog,
  ledger: Ledger,
  eligible: [Id],
  take valuation: Valuation,
) -> Lineup {
  proved require eligible.all_distinct(id => id)
  claim frees_alike(catalog, eligible, old valuation.lineup, result)
  claim terminates

  loop {
    decreases regret(ledger, eligible, valuation.lineup)
    invariant frees_alike(catalog, eligible, old valuation.lineup, valuation.lineup)

    spec first_regret = regret(ledger, eligible, valuation.lineup)
    var has_traded = false
    victims = valuation.lineup.missing(eligible)
    for at, victim in victims {
      invariant regret(ledger, eligible, valuation.lineup)
        <= first_regret - if has_traded { 1 } else { 0 }
      invariant every later in at..victims.size { not valuation.lineup.holds(victims[later]) }

      size = catalog.size_of([victim])
      rivals = eligible.filter(id => valuation.lineup.has(id) and catalog.size_of([id]) == size)

      spec before = valuation.lineup
      var trial = copy valuation
      trial.set_present(ledger, [victim], true)
      spec both = trial.lineup
      loser = rivals.min_by(id => trial.worth(ledger, id)) else continue
      if not trial.outweighs(ledger, victim, loser) { continue }
      trial.set_present(ledger, [loser], false)
      valuation = trial
      has_traded = true

      // The victim and the loser have the same size, and the loser is worth less.
      proof sparing_one(catalog, eligible, victim, before, both)
      proof sparing_one(catalog, eligible, loser, valuation.lineup, both)
      proof worth_lowers_regret(ledger, eligible, victim, before, both)
      prove frees_alike(catalog, eligible, before, valuation.lineup)
    }

    if not has_traded { return valuation.lineup }
  }
}

// The space of the victims that a lineup doesn't spare.
pub spec fn space_freed(catalog: Catalog, victims: [Id], lineup: Lineup) -> Int {
  claim result == catalog.space_of(lineup.lacking(victims))

  victims.sum(id => if lineup.holds(id) { 0 } else { catalog.size_at(id) })
}

// Both lineups free the same space, and the second drops no helper of a size that the first
// doesn't.
pub spec fn frees_alike(catalog: Catalog, victims: [Id], before: Lineup, after: Lineup) -> Bool {
  space_freed(catalog, victims, after) == space_freed(catalog, victims, before)
    and catalog.space_in(after) == catalog.space_in(before)
    and after.is_present.size == before.is_present.size
    and (every id, was_present in before.is_present {
      victims.has(id) or after.holds(id) == was_present
    })
    and every id in victims {
      after.holds(id) or any other in victims {
        not before.holds(other) and catalog.size_at(other) == catalog.size_at(id)
      }
    }
}

proof fn sparing_one(catalog: Catalog, victims: [Id], spared: Id, before: Lineup, after: Lineup) {
  require victims.all_distinct(id => id), victims.has(spared), not before.holds(spared)
  require before.becomes(after, [], [spared]), after.holds(spared)
  claim catalog.space_in(after) == catalog.space_in(before) + catalog.size_at(spared) by {
    lemmas.one_more_helper(catalog, before, spared, after)
  }

  claim space_freed(catalog, victims, after)
    == space_freed(catalog, victims, before) - catalog.size_at(spared)
}

// The savings that a lineup goes without, and the upkeep of the victims that it spares.
spec fn regret(ledger: Ledger, victims: [Id], lineup: Lineup) -> Int {
  claim result >= 0

  ledger.unsaved_with(lineup)
    + victims.sum(id => if lineup.holds(id) { ledger.upkeep_at(id) } else { 0 })
}

proof fn worth_lowers_regret(
  ledger: Ledger,
  victims: [Id],
  spared: Id,
  before: Lineup,
  after: Lineup,
) {
  require victims.all_distinct(id => id), victims.has(spared), not before.holds(spared)
  require before.becomes(after, [], [spared]), after.holds(spared)
  claim regret(ledger, victims, after)
    == regret(ledger, victims, before) - ledger.worth_of([spared], after)

  prove after.without([spared]) == before
}
