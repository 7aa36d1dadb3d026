// Finds the faults in a list of advice. The planner is the one that's left once it's been followed.

import ./planner { Planner }
import ./units { Id, Total }

// The build, or the helper of one, that falls the furthest short of repaying its cost.
pub fn unrepaid(planner: Planner, builds: [List<Id>]) -> List<Id>? {
  claim if result is some(ids) {
    every id in ids { builds.any(helpers => helpers.has(id)) }
  } else {
    every helpers in builds {
      is_repaid(planner, helpers) and every id in helpers { is_repaid(planner, [id]) }
    }
  }

  failures = builds.flat_map(helpers => unrepaid_parts(planner, helpers))
  failures.min_by(ids => gain(planner, ids))
}

// Partners can each seem to repay their cost from the same savings, so they're judged together too.
fn unrepaid_parts(planner: Planner, helpers: [Id]) -> List<List<Id>> {
  claim every ids in result { ids.all(id => helpers.has(id)) }
  claim if result.is_empty() {
    is_repaid(planner, helpers) and every id in helpers { is_repaid(planner, [id]) }
  }

  var parts = List<List<Id>>()
  for id in helpers {
    if not repays(planner, [id]) { parts.push([id]) }
  }

  if not repays(planner, helpers) { parts.push(helpers) }
  parts
}

pub spec fn is_repaid(planner: Planner, ids: [Id]) -> Bool {
  net_saving = planner.ledger.worth_of(ids, planner.catalog.held)
  net_saving + planner.ledger.upkeep_of(ids) > 0 and net_saving >= planner.catalog.cost_of(ids)
}

fn repays(planner: Planner, ids: [Id]) -> Bool {
  claim result == is_repaid(planner, ids)

  gain(planner, ids) >= 0 and planner.ledger.saved_by(ids, planner.catalog.held) > 0
}

// This goes by what the helpers save, since their missed savings have been given as credit.
fn gain(planner: Planner, ids: [Id]) -> Total {
  planner.ledger.worth(ids, planner.catalog.held) - planner.catalog.build_cost_of(ids)
}
