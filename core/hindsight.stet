// Finds the faults in a list of advice. The planner is the one that's left once it's been followed.

import ./burdens { would_be_burden }
import ./lemmas
import ./lineup { Lineup }
import ./planner { Planner }
import ./units { Id, Total }

// The build, or the helper of one, that falls the furthest short of repaying its cost.
pub fn unrepaid(planner: Planner, builds: [List<Id>]) -> List<Id>? {
  claim if result is some(ids) {
    every id in ids { builds.any(helpers => helpers.has(id)) }
  } else {
    every helpers in builds {
      is_repaid(planner, helpers) and every id in helpers { is_repaid(planner, [id]) }
    }
  }

  failures = builds.flat_map(helpers => unrepaid_parts(planner, helpers))
  failures.min_by(ids => gain(planner, ids))
}

// Partners can each seem to repay their cost from the same savings, so they're judged together too.
fn unrepaid_parts(planner: Planner, helpers: [Id]) -> List<List<Id>> {
  claim every ids in result { ids.all(id => helpers.has(id)) }
  claim if result.is_empty() {
    is_repaid(planner, helpers) and every id in helpers { is_repaid(planner, [id]) }
  }

  var parts = List<List<Id>>()
  for id in helpers {
    if not repays(planner, [id]) { parts.push([id]) }
  }

  if not repays(planner, helpers) { parts.push(helpers) }
  parts
}

pub spec fn is_repaid(planner: Planner, ids: [Id]) -> Bool {
  net_saving = planner.ledger.worth_of(ids, planner.catalog.held)
  net_saving + planner.ledger.upkeep_of(ids) > 0 and net_saving >= planner.catalog.cost_of(ids)
}

fn repays(planner: Planner, ids: [Id]) -> Bool {
  claim result == is_repaid(planner, ids)

  gain(planner, ids) >= 0 and planner.ledger.saved_by(ids, planner.catalog.held) > 0
}

// This goes by what the helpers save, since their missed savings have been given as credit.
fn gain(planner: Planner, ids: [Id]) -> Total {
  planner.appraiser().gain_on_record(ids, planner.catalog.held)
}

// The dropped helper, or partners, that it's best to spare, of those that fit and are no burden. In
// a list that's cut short, one isn't spared just to stand in for a pending duplicate.
pub fn worth_sparing(planner: Planner, dropped: [Id], is_cut_short: Bool) -> List<Id>? {
  claim if result is some(ids) {
    planner.catalog.space_of(ids) <= planner.catalog.free()
  } else {
    every id in dropped {
      planner.catalog.size_at(id) > planner.catalog.free()
        or planner.ledger.worth_of([id], planner.catalog.held.joined_by([id])) < 0
    }
  }

  Planner { catalog, ledger, .. } = planner
  var sets = ledger.sets_among(dropped, catalog.held)
  if is_cut_short { sets += dropped.map(id => with_partners(id, sets)) }
  sets.retain(ids => {
    if catalog.size_of(ids) > catalog.free() { return false }
    if is_cut_short { return ledger.worth_beside(ids, catalog.held) >= 0 }
    not would_be_burden(catalog, ledger, ids)
  })

  sets.max_by(ids => ledger.worth_beside(ids, catalog.held))
}

// Helpers that were dropped to make room may only earn their keep from several plans at once.
fn with_partners(id: Id, sets: [List<Id>]) -> List<Id> {
  var ids = sets.filter(set => set.has(id)).join([]).sorted()
  ids.dedup()
  ids
}

// Finds the weakest build that doesn't outweigh the dropped helpers which could have its space, and
// returns the lineup that has them in its place.
pub fn outweighed(planner: Planner, builds: [List<Id>], dropped: [Id]) -> Lineup? {
  proved require every helpers in builds {
    helpers.all_distinct(id => id) and planner.catalog.held.holds_all(helpers)
  }

  claim if result is some(lineup) {
    planner.catalog.space_in(lineup) <= planner.catalog.budget
      and builds.any(helpers => lineup.includes(planner.catalog.held.without(helpers)))
  }

  Planner { catalog, ledger, .. } = planner
  sets = ledger.sets_among(dropped, catalog.held)
  for helpers in builds.sorted_by(helpers => gain(planner, helpers)) {
    rest = catalog.held.minus(helpers)
    victims = best_victims(planner, sets, rest, room: catalog.free() + catalog.size_of(helpers))
    lead = gain(planner, helpers) - ledger.worth_beside(victims, rest)

    // A tie goes to the victims, unless the build saves all that they do.
    if lead < 0 or (lead == 0 and ledger.loss(victims, rest.plus(victims), catalog.held) > 0) {
      proof lemmas.exchanged(catalog, helpers, victims)
      return rest.plus(victims)
    }
  }

  none
}

// The same for several builds together, which may share the space of a victim that only a build
// which was held back could outweigh. The groups are as many of the weakest builds as it takes to
// make room for each dropped helper, and then all the builds.
pub fn outweighed_together(planner: Planner, builds: [List<Id>], dropped: [Id]) -> Lineup? {
  proved require every helpers in builds { planner.catalog.held.holds_all(helpers) }

  catalog = planner.catalog
  var groups = List<List<Id>>(), weakest = List<Id>()
  for at, helpers in builds.sorted_by(helpers => gain(planner, helpers)) {
    room = catalog.free() + catalog.size_of(weakest)
    more_room = room + catalog.size_of(helpers)
    for id in helpers { weakest.push_unique(id) }
    makes_room = dropped.any(id => room < catalog.size_of([id]) <= more_room)
    if at > 0 and (makes_room or at == builds.size - 1) { groups.push(weakest) }
  }

  outweighed(planner, groups, dropped)
}

// Fills the room beside a lineup with those of the sets that add something, the best first.
fn best_victims(planner: Planner, sets: [List<Id>], lineup: Lineup, room: Total) -> List<Id> {
  claim result.is_empty() or planner.catalog.space_of(result) <= room

  Planner { catalog, ledger, .. } = planner
  fitting = sets.filter(set => catalog.size_of(set) <= room)
  var victims = List<Id>(), worth = Total(0)
  for (_, set) in fitting.map(set => (-ledger.worth_beside(set, lineup), set)).sorted() {
    more = victims + set.filter(id => not victims.has(id))
    if catalog.size_of(more) > room { continue }
    more_worth = ledger.worth_beside(more, lineup)
    if more_worth > worth { (victims, worth) = (more, more_worth) }
  }

  victims
}
