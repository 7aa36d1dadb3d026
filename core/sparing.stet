// Chooses which of the helpers that were to be dropped can stay after all.

import ./catalog { Catalog }
import ./ledger { Ledger }
import ./lineup { Lineup }
import ./units { Id, Total }

// The helpers to end up with, given the catalog that's left once a list has been followed.
pub fn choose_lineup(catalog: Catalog, ledger: Ledger, victims: [Id], burdens: [Id]) -> Lineup {
  var lineup = catalog.held, room = Total(catalog.free())

  // A burden may only have been one for lack of a victim, so it comes back to be judged again.
  for dropped in [victims, burdens] {
    loop {
      fitting = lineup.missing(dropped).filter(id => catalog.size_of([id]) <= room)
      best = best_addition(ledger, fitting, lineup) else break
      lineup = lineup.plus([best])
      room -= catalog.size_of([best])
    }
  }

  trade_up(catalog, ledger, victims, lineup)
}

// Swaps each victim that a lineup spares for any other of the same size that would be worth more.
pub fn trade_up(catalog: Catalog, ledger: Ledger, victims: [Id], take lineup: Lineup) -> Lineup {
  // Each swap makes the whole lineup worth more, so this ends.
  loop {
    var has_traded = false
    for spared in victims.filter(id => lineup.has(id)) {
      rest = lineup.minus([spared])
      size = catalog.size_of([spared])
      rivals = lineup.missing(victims).filter(id => catalog.size_of([id]) == size)
      best = best_addition(ledger, rivals, rest) else continue
      if ledger.worth([best], rest.plus([best])) > ledger.worth([spared], lineup) {
        lineup = rest.plus([best])
        has_traded = true
      }
    }

    if not has_traded { return lineup }
  }
}

fn best_addition(ledger: Ledger, ids: [Id], lineup: Lineup) -> Id? {
  ids.max_by(id => ledger.worth([id], lineup.plus([id])))
}
