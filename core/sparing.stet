// Chooses which of the helpers that were to be dropped can stay after all.

import ./catalog { Catalog }
import ./ledger { Ledger }
import ./lemmas
import ./lineup { Lineup }
import ./units { Id, Total }

// The helpers to end up with, given the catalog that's left once a list has been followed.
pub fn choose_lineup(catalog: Catalog, ledger: Ledger, victims: [Id]) -> Lineup {
  proved require victims.all_distinct(id => id)
  claim catalog.space_in(result) <= catalog.budget
  claim every id, entry in catalog.entries {
    result.holds(id) or not entry.is_held() or victims.has(id)
  }

  var lineup = catalog.held, room = Total(catalog.free())
  proof lemmas.held_space_is_used(catalog)

  loop {
    decreases lineup.is_present.count(is_present => not is_present)
    invariant room >= 0 and catalog.space_in(lineup) + room == catalog.budget
    invariant lineup.includes(catalog.held)

    fitting = lineup.missing(victims).filter(id => catalog.size_of([id]) <= room)
    best = best_addition(ledger, fitting, lineup) else break
    spec before = lineup
    lineup = lineup.plus([best])
    prove lineup.is_present == before.is_present.with_item_at(best, true)
    proof lemmas.one_more_helper(catalog, before, best, lineup)
    room -= catalog.size_of([best])
  }

  trade_up(catalog, ledger, victims, lineup)
}

// Swaps each victim that a lineup spares for any other of the same size that would be worth more.
pub fn trade_up(catalog: Catalog, ledger: Ledger, victims: [Id], take lineup: Lineup) -> Lineup {
  proved require victims.all_distinct(id => id)
  claim frees_alike(catalog, victims, old lineup, result)
  claim terminates

  loop {
    decreases regret(ledger, victims, lineup)
    invariant frees_alike(catalog, victims, old lineup, lineup)

    spec first_regret = regret(ledger, victims, lineup)
    var has_traded = false
    staying = victims.filter(id => lineup.has(id))
    for at, spared in staying {
      invariant frees_alike(catalog, victims, old lineup, lineup)
      invariant regret(ledger, victims, lineup) <= first_regret - if has_traded { 1 } else { 0 }
      invariant every later in at..staying.size { lineup.holds(staying[later]) }

      rest = lineup.minus([spared])
      size = catalog.size_of([spared])
      rivals = lineup.missing(victims).filter(id => catalog.size_of([id]) == size)
      best = best_addition(ledger, rivals, rest) else continue
      if ledger.worth([best], rest.plus([best])) > ledger.worth([spared], lineup) {
        spec before = lineup
        proof sparing_one(catalog, victims, spared, rest, lineup)
        proof worth_lowers_regret(ledger, victims, spared, rest, lineup)
        lineup = rest.plus([best])
        proof sparing_one(catalog, victims, best, rest, lineup)
        proof worth_lowers_regret(ledger, victims, best, rest, lineup)
        prove frees_alike(catalog, victims, before, lineup)
        has_traded = true
      }
    }

    if not has_traded { return lineup }
  }
}

fn best_addition(ledger: Ledger, ids: [Id], lineup: Lineup) -> Id? {
  ids.max_by(id => ledger.worth([id], lineup.plus([id])))
}

// The space of the victims that a lineup doesn't spare.
pub spec fn space_freed(catalog: Catalog, victims: [Id], lineup: Lineup) -> Int {
  claim result == catalog.space_of(lineup.lacking(victims))

  victims.sum(id => if lineup.holds(id) { 0 } else { catalog.size_at(id) })
}

// Both lineups free the same space, and the second drops no helper of a size that the first
// doesn't.
pub spec fn frees_alike(catalog: Catalog, victims: [Id], before: Lineup, after: Lineup) -> Bool {
  space_freed(catalog, victims, after) == space_freed(catalog, victims, before)
    and catalog.space_in(after) == catalog.space_in(before)
    and after.is_present.size == before.is_present.size
    and (every id, was_present in before.is_present {
      victims.has(id) or after.holds(id) == was_present
    })
    and every id in victims {
      after.holds(id) or any other in victims {
        not before.holds(other) and catalog.size_at(other) == catalog.size_at(id)
      }
    }
}

proof fn sparing_one(catalog: Catalog, victims: [Id], spared: Id, before: Lineup, after: Lineup) {
  require victims.all_distinct(id => id), victims.has(spared), not before.holds(spared)
  require before.becomes(after, [], [spared]), after.holds(spared)
  claim catalog.space_in(after) == catalog.space_in(before) + catalog.size_at(spared) by {
    lemmas.one_more_helper(catalog, before, spared, after)
  }

  claim space_freed(catalog, victims, after)
    == space_freed(catalog, victims, before) - catalog.size_at(spared)
}

// The savings that a lineup goes without, and the upkeep of the victims that it spares.
spec fn regret(ledger: Ledger, victims: [Id], lineup: Lineup) -> Int {
  claim result >= 0

  ledger.unsaved_with(lineup)
    + victims.sum(id => if lineup.holds(id) { ledger.upkeep_at(id) } else { 0 })
}

proof fn worth_lowers_regret(
  ledger: Ledger,
  victims: [Id],
  spared: Id,
  before: Lineup,
  after: Lineup,
) {
  require victims.all_distinct(id => id), victims.has(spared), not before.holds(spared)
  require before.becomes(after, [], [spared]), after.holds(spared)
  claim regret(ledger, victims, after)
    == regret(ledger, victims, before) - ledger.worth_of([spared], after)

  prove after.without([spared]) == before
}
