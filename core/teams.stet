// Finds sets of helpers that are worth building together, though no single plan names them all.

import ./appraiser { Appraiser, Candidate }
import ./lineup { Lineup }
import ./units { Id, Total }

// `sets` has what each plan lacks, and `paying` has those of them that repay their cost.
pub fn form(
  appraiser: Appraiser,
  partners: Lineup,
  sets: Set<List<Id>>,
  paying: [Candidate],
) -> List<Candidate> {
  claim every team in result {
    every id in team.helpers {
      sets.any(helpers => helpers.has(id)) or paying.any(each => each.helpers.has(id))
    }
  }

  // Whether each member adds its cost is left until the victims are known.
  teams =
    Set.of(around_hubs(appraiser, partners, sets, paying) + for_gaps(appraiser, partners, paying))
  candidates = teams.map(team => appraiser.appraise(team, partners.plus(team)))
  candidates.filter(team => team.credit_covers_cost())
}

// A costly helper may have several partners, of which none would repay it alone.
fn around_hubs(
  appraiser: Appraiser,
  partners: Lineup,
  sets: Set<List<Id>>,
  paying: [Candidate],
) -> List<List<Id>> {
  claim every team in result {
    every id in team { sets.any(helpers => helpers.has(id)) }
  }

  already_paying = Set.of(paying.flat_map(candidate => candidate.helpers))
  var sets_by_hub = Map<Id, List<List<Id>>>()
  for helpers in sets {
    invariant are_from(sets, sets_by_hub)

    for id in helpers {
      invariant are_from(sets, sets_by_hub)

      if not already_paying.has(id) { sets_by_hub.get_or_insert(id, []).push(helpers) }
    }
  }

  room = appraiser.catalog.most_room()
  sets_by_hub.map((hub, recruits) => grow(appraiser, partners, [hub], recruits, room))
}

spec fn are_from(sets: Set<List<Id>>, sets_by_hub: Map<Id, List<List<Id>>>) -> Bool {
  every hub, recruits in sets_by_hub {
    sets.any(helpers => helpers.has(hub)) and every helpers in recruits { sets.has(helpers) }
  }
}

// Several small helpers may outweigh a large one that's built, though none of them does alone.
fn for_gaps(appraiser: Appraiser, partners: Lineup, paying: [Candidate]) -> List<List<Id>> {
  claim every team in result {
    every id in team { paying.any(each => each.helpers.has(id)) }
  }

  catalog = appraiser.catalog
  densest_first =
    paying.sorted_by(each => F64(catalog.size_of(each.helpers)) / F64(each.surplus() + 1))
  recruits = densest_first.map(candidate => candidate.helpers)
  gaps = Set.of(catalog.droppable().map(id => catalog.free() + catalog.entries[id].helper.size))
  gaps.keys().flat_map(room => for_gap(appraiser, partners, recruits, room))
}

// A team may be chosen for its plans with a helper whose space it's to have. So another is formed
// without each such helper.
fn for_gap(
  appraiser: Appraiser,
  partners: Lineup,
  recruits: [List<Id>],
  room: Total,
) -> List<List<Id>> {
  claim every team in result {
    every id in team { recruits.any(helpers => helpers.has(id)) }
  }

  Appraiser { catalog, ledger } = appraiser
  team = grow(appraiser, partners, [], recruits, room)
  paired = Set.of(ledger.plans_for(team, partners.plus(team)).keys().join([]))
  victims = paired.keys().filter(id => {
    catalog.entries[id].can_be_dropped() and catalog.free() + catalog.size_of([id]) == room
  })

  [team] + victims.map(id => grow(appraiser, partners.minus([id]), [], recruits, room))
}

// Adds each set of recruits in turn, if it fits and adds at least its cost to the team.
fn grow(
  appraiser: Appraiser,
  partners: Lineup,
  take team: List<Id>,
  recruits: [List<Id>],
  room: Total,
) -> List<Id> {
  claim every id in result {
    (old team).has(id) or recruits.any(helpers => helpers.has(id))
  }

  var lineup = partners.plus(team), spare = room - appraiser.catalog.size_of(team)
  for helpers in recruits {
    newcomers = lineup.missing(helpers)
    size = appraiser.catalog.size_of(newcomers)
    if size > spare { continue }
    larger = lineup.plus(newcomers)
    if not appraiser.pays_as_a_whole(appraiser.appraise(newcomers, larger), larger) { continue }
    lineup = larger
    spare -= size
    team += newcomers
  }

  // An early member may have been made redundant by a later one.
  for id in team {
    share = appraiser.appraise([id], lineup)
    if not appraiser.pays_as_a_whole(share, lineup) { lineup = lineup.minus([id]) }
  }

  team.filter(id => lineup.has(id)).sorted()
}
