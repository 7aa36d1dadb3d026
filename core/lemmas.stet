// Facts about space and about sums, for the proofs in other modules.

import ./catalog { Catalog }
import ./lineup { Lineup }
import ./units { Id }

pub proof fn held_space_is_used(catalog: Catalog) {
  claim catalog.space_in(catalog.held) == catalog.used
}

pub proof fn one_more_helper(catalog: Catalog, before: Lineup, id: Id, after: Lineup) {
  require before.becomes(after, [], [id]), after.holds(id), not before.holds(id)
  claim catalog.space_in(after) == catalog.space_in(before) + catalog.size_at(id)
}

pub proof fn fewer_helpers(catalog: Catalog, lineup: Lineup, ids: [Id]) {
  claim catalog.space_in(lineup.without(ids)) <= catalog.space_in(lineup)
}

pub proof fn more_helpers(catalog: Catalog, lineup: Lineup, ids: [Id]) {
  claim catalog.space_in(lineup.joined_by(ids)) <= catalog.space_in(lineup) + catalog.space_of(ids)

  if ids.last() is some(last) {
    earlier = ids[..ids.size - 1]
    more_helpers(catalog, lineup, earlier)
    (before, after) = (lineup.joined_by(earlier), lineup.joined_by(ids))
    if after.holds(last) and not before.holds(last) {
      one_more_helper(catalog, before, last, after)
    }
  }
}

pub proof fn space_left(catalog: Catalog, lineup: Lineup, removed: [Id]) {
  require removed.all_distinct(id => id), lineup.holds_all(removed)
  claim catalog.space_in(lineup.without(removed))
    == catalog.space_in(lineup) - catalog.space_of(removed)

  sum_by_position(removed, catalog.entries.size, id => catalog.size_at(id))
}

pub proof fn exchanged(catalog: Catalog, removed: [Id], added: [Id]) {
  require removed.all_distinct(id => id), catalog.held.holds_all(removed)
  claim catalog.space_in(catalog.held.without(removed).joined_by(added))
    <= catalog.used - catalog.space_of(removed) + catalog.space_of(added)

  held_space_is_used(catalog)
  space_left(catalog, catalog.held, removed)
  more_helpers(catalog, catalog.held.without(removed), added)
}

// If a lineup that has all the held helpers fits, then there's room for any of its others.
pub proof fn room_for_the_rest(catalog: Catalog, lineup: Lineup, ids: [Id]) {
  require catalog.space_in(lineup) <= catalog.budget, lineup.includes(catalog.held)
  require ids.all_distinct(id => id)
  require every id in ids { lineup.holds(id) and not catalog.held.holds(id) }
  claim catalog.space_of(ids) <= catalog.free()

  sum_by_position(ids, catalog.entries.size, id => catalog.size_at(id))
}

// A sum over some positions, with no repeats, is a sum over all of them that skips the others.
pub proof fn sum_by_position(chosen: [Int], size: Int, amount: fn(Int) -> Int) {
  require chosen.all_distinct(at => at), every at in chosen { 0 <= at < size or amount(at) == 0 }
  claim chosen.sum(amount)
    == range_list(0, size).sum(at => if chosen.has(at) { amount(at) } else { 0 })

  if chosen.last() is some(last) {
    rest = chosen[..chosen.size - 1]
    sum_by_position(rest, size, amount)
    if 0 <= last < size {
      sum_differs_at(
        range_list(0, size),
        last,
        at => if chosen.has(at) { amount(at) } else { 0 },
        at => if rest.has(at) { amount(at) } else { 0 },
      )
    }
  }
}
