// Chooses which of the helpers that were to be dropped can stay after all.

import ./catalog { Catalog }
import ./ledger { Ledger }
import ./lineup { Lineup }
import ./units { Id, Total }

// The helpers to end up with, given the catalog that's left once a list has been followed.
pub fn choose_lineup(catalog: Catalog, ledger: Ledger, victims: [Id], burdens: [Id]) -> Lineup {
  proved require victims.all_distinct(id => id)

  var lineup = catalog.held, room = Total(catalog.free())

  // A burden may only have been one for lack of a victim, so it comes back to be judged again.
  for dropped in [victims, burdens] {
    loop {
      fitting = lineup.missing(dropped).filter(id => catalog.size_of([id]) <= room)
      best = best_addition(ledger, fitting, lineup) else break
      lineup = lineup.plus([best])
      room -= catalog.size_of([best])
    }
  }

  trade_up(catalog, ledger, victims, lineup)
}

// Swaps each victim that a lineup spares for any other of the same size that would be worth more.
pub fn trade_up(catalog: Catalog, ledger: Ledger, victims: [Id], take lineup: Lineup) -> Lineup {
  proved require victims.all_distinct(id => id)
  claim frees_alike(catalog, victims, old lineup, result)

  // Each swap makes the whole lineup worth more, so this ends.
  loop {
    invariant frees_alike(catalog, victims, old lineup, lineup)

    var has_traded = false
    staying = victims.filter(id => lineup.has(id))
    for at, spared in staying {
      invariant frees_alike(catalog, victims, old lineup, lineup)
      invariant every later in at..staying.size { lineup.holds(staying[later]) }

      rest = lineup.minus([spared])
      size = catalog.size_of([spared])
      rivals = lineup.missing(victims).filter(id => catalog.size_of([id]) == size)
      best = best_addition(ledger, rivals, rest) else continue
      if ledger.worth([best], rest.plus([best])) > ledger.worth([spared], lineup) {
        proof sparing_one(catalog, victims, spared, rest, lineup)
        lineup = rest.plus([best])
        proof sparing_one(catalog, victims, best, rest, lineup)
        has_traded = true
      }
    }

    if not has_traded { return lineup }
  }
}

fn best_addition(ledger: Ledger, ids: [Id], lineup: Lineup) -> Id? {
  ids.max_by(id => ledger.worth([id], lineup.plus([id])))
}

// The space of the victims that a lineup doesn't spare.
pub spec fn space_freed(catalog: Catalog, victims: [Id], lineup: Lineup) -> Int {
  claim result == catalog.space_of(lineup.lacking(victims))

  victims.sum(id => if lineup.holds(id) { 0 } else { catalog.size_at(id) })
}

// Both lineups free the same space, and the second drops no helper of a size that the first
// doesn't.
pub spec fn frees_alike(catalog: Catalog, victims: [Id], before: Lineup, after: Lineup) -> Bool {
  space_freed(catalog, victims, after) == space_freed(catalog, victims, before)
    and every id in victims {
      after.holds(id) or any other in victims {
        not before.holds(other) and catalog.size_at(other) == catalog.size_at(id)
      }
    }
}

proof fn sparing_one(catalog: Catalog, victims: [Id], spared: Id, before: Lineup, after: Lineup) {
  require victims.all_distinct(id => id), victims.has(spared), not before.holds(spared)
  require every id in victims { after.holds(id) == (id == spared or before.holds(id)) }
  claim space_freed(catalog, victims, after)
    == space_freed(catalog, victims, before) - catalog.size_at(spared)
}
