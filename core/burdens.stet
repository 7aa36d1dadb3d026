// Finds the burdens: built helpers whose upkeep is more than they save.

import ./catalog { Catalog }
import ./ledger { Ledger }
import ./lineup { Lineup }
import ./units { Id, Total }
import ./valuation { Valuation }

// The helpers to drop for upkeep next, the worst first. Each drop changes what the helpers for the
// same requests are worth, so those are left to be judged again.
pub fn worst_burdens(catalog: Catalog, ledger: Ledger) -> List<Id> {
  claim catalog.can_drop_all(result)

  valuation = Valuation.new(ledger, catalog.held)
  var groups = plain_burdens(catalog, ledger, valuation)
  if groups.is_empty() { groups = tangled_burdens(catalog, ledger, valuation) }

  var worst = List<Id>(), affected = Set<Id>()
  for group in groups.sorted_by(group => ledger.worth(group, catalog.held)) {
    if not group.any(id => affected.has(id)) { worst += group }

    // A burden that's passed over goes before any lesser one that it affects.
    affected.extend(group)
    ledger.each_tally(group, tally => {
      for line in tally.lines { affected.extend(line.helpers) }
    })
  }

  worst
}

// Each of these is one helper, or partners that each seem to earn their keep from the same savings.
pub fn plain_burdens(catalog: Catalog, ledger: Ledger, valuation: Valuation) -> List<List<Id>> {
  claim every group in result { catalog.can_drop_all(group) }

  eligible = may_go_for_upkeep(catalog, ledger)
  groups = eligible.map(id => with_dependents(valuation, ledger, id, eligible))
  burdens_among(catalog, ledger, groups)
}

// A helper, and those of the eligible ones that only repay their upkeep thanks to it. One that
// doesn't repay its own upkeep stands alone.
fn with_dependents(valuation: Valuation, ledger: Ledger, id: Id, eligible: [Id]) -> List<Id> {
  claim every member in result { member == id or eligible.has(member) }

  if valuation.worth(ledger, id) < 0 { return [id] }
  var without = copy valuation
  without.set_present(ledger, [id], false)
  eligible.filter(
    other => other == id or without.worth(ledger, other) < 0 <= valuation.worth(ledger, other)
  )
}

// If partners' plans overlap, no one helper's going may be enough to show up the others.
fn tangled_burdens(catalog: Catalog, ledger: Ledger, valuation: Valuation) -> List<List<Id>> {
  claim every group in result { catalog.can_drop_all(group) }

  groups = losing_groups(valuation, ledger, may_go_for_upkeep(catalog, ledger))
  burdens_among(catalog, ledger, groups)
}

// Helpers that share requests, and what they were worth together when they were taken away.
data Cluster { helpers: List<Id>, worth: Total }

// Takes the eligible helpers away one by one, the weakest first, and returns the groups of them
// that share requests and turn out to be worth less than nothing.
fn losing_groups(take valuation: Valuation, ledger: Ledger, eligible: [Id]) -> List<List<Id>> {
  claim every group in result { group.all(id => eligible.has(id)) }

  start = copy valuation.lineup
  var clusters = List<Cluster>(), losing = List<List<Id>>()
  for _ in eligible {
    invariant every cluster in clusters { cluster.helpers.all(id => eligible.has(id)) }

    weakest = eligible
        .filter(id => valuation.lineup.has(id))
        .min_by(id => valuation.worth(ledger, id))
      else break
    neighbors = ledger.neighbors(weakest, start)
    var joined = Cluster { helpers: [weakest], worth: valuation.worth(ledger, weakest) }
    var apart = List<Cluster>()
    for cluster in take clusters {
      if cluster.helpers.any(id => neighbors.has(id)) {
        joined.helpers += cluster.helpers
        joined.worth += cluster.worth
      } else {
        apart.push(cluster)
      }
    }

    clusters = apart
    if joined.worth < 0 { losing.push(joined.helpers.sorted()) } else { clusters.push(joined) }
    valuation.set_present(ledger, [weakest], false)
  }

  losing
}

fn may_go_for_upkeep(catalog: Catalog, ledger: Ledger) -> List<Id> {
  catalog.droppable().filter(id => has_cost_a_rebuild(catalog, ledger, id))
}

// Until a helper's upkeep has cost as much as a rebuild would, keeping it is the cheaper mistake.
fn has_cost_a_rebuild(catalog: Catalog, ledger: Ledger, id: Id) -> Bool {
  ledger.upkeep_since_built(id) >= catalog.build_cost_of([id])
}

// The groups have to be of helpers that may go for upkeep.
fn burdens_among(catalog: Catalog, ledger: Ledger, groups: [List<Id>]) -> List<List<Id>> {
  built = catalog.built()
  groups.filter(group => loses_now_and_later(ledger, group, built, catalog.held))
}

// Whether helpers that have been dropped would be a burden if they were still built.
pub fn would_be_burden(catalog: Catalog, ledger: Ledger, ids: [Id]) -> Bool {
  claim if result { ledger.worth_of(ids, catalog.held.joined_by(ids)) < 0 }

  ids.all(id => has_cost_a_rebuild(catalog, ledger, id))
    and loses_now_and_later(ledger, ids, catalog.built().plus(ids), catalog.held.plus(ids))
}

// A group may be standing in for a pending duplicate, or waiting for a pending partner.
fn loses_now_and_later(ledger: Ledger, group: [Id], built: Lineup, held: Lineup) -> Bool {
  ledger.worth(group, built) < 0 and ledger.worth(group, held) < 0
}
