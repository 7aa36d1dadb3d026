// Judges a list of advice once it has been followed.
//
// Each public method looks for one kind of fault. If it finds one, it returns a remedy: the helpers
// that the list should end up with instead. parts/repair.stet says which are tried, in what order.

import ./appraiser { Appraiser }
import ./burdens { would_be_burden }
import ./catalog { Catalog }
import ./ledger { Ledger }
import ./lemmas
import ./lineup { Lineup }
import ./units { Id, Total }
import ./valuation { Valuation }
import ./victims { Shortage }

// The catalog and the ledger as a list leaves them, and what it did.
pub data Hindsight {
  catalog: read Catalog,
  ledger: read Ledger,
  builds: List<List<Id>>,

  // Its drops for space, and for upkeep.
  victims: List<Id>,
  burdens: List<Id>,
}

fn Hindsight.dropped(self) -> List<Id> { @victims + @burdens }

// This goes by the whole record, since the helpers' missed savings have been given as credit.
fn Hindsight.gain_on_record(self, ids: [Id]) -> Total {
  Appraiser { catalog: @catalog, ledger: @ledger }.gain_on_record(ids, @catalog.held)
}

// Leaves out the build, or the helper of one, that falls the furthest short of repaying its cost.
pub fn Hindsight.leave_out_unrepaid(self) -> Lineup? {
  claim if result is some(lineup) {
    @fits(lineup) and @loses_only_builds(lineup)
  } else {
    @is_all_repaid()
  }

  failures = @builds.flat_map(helpers => @unrepaid_parts(helpers))
  worst = try failures.min_by(ids => @gain_on_record(ids))
  proof lemmas.held_space_is_used(@catalog)
  proof lemmas.fewer_helpers(@catalog, @catalog.held, worst)
  @catalog.held.minus(worst)
}

// Partners can each seem to repay their cost from the same savings, so they're judged together too.
fn Hindsight.unrepaid_parts(self, helpers: [Id]) -> List<List<Id>> {
  claim every ids in result { ids.all(id => helpers.has(id)) }
  claim if result.is_empty() {
    @is_repaid(helpers) and every id in helpers { @is_repaid([id]) }
  }

  var parts = List<List<Id>>()
  for id in helpers {
    if not @repays([id]) { parts.push([id]) }
  }

  if not @repays(helpers) { parts.push(helpers) }
  parts
}

pub spec fn Hindsight.is_repaid(self, ids: [Id]) -> Bool {
  net_saving = @ledger.worth_of(ids, @catalog.held)
  net_saving + @ledger.upkeep_of(ids) > 0 and net_saving >= @catalog.cost_of(ids)
}

fn Hindsight.repays(self, ids: [Id]) -> Bool {
  claim result == @is_repaid(ids)

  @gain_on_record(ids) >= 0 and @ledger.saved_by(ids, @catalog.held) > 0
}

// Spares the best dropped helper, or partners, of those that fit and would be no burden.
pub fn Hindsight.spare_non_burden(self) -> Lineup? {
  claim if result is some(lineup) {
    @fits(lineup) and lineup.includes(@catalog.held)
  } else {
    @has_room_only_for_losers()
  }

  var sets = @ledger.sets_among(@dropped(), @catalog.held)
  sets.retain(ids => @has_room_for(ids) and not would_be_burden(@catalog, @ledger, ids))
  @spare_best(sets)
}

// Spares the best of those that fit and would earn their keep. So unlike `spare_non_burden`, it
// doesn't spare a helper just to stand in for a pending duplicate.
pub fn Hindsight.spare_earner(self) -> Lineup? {
  claim if result is some(lineup) { @fits(lineup) } else { @has_room_only_for_losers() }

  dropped = @dropped()
  var sets = @ledger.sets_among(dropped, @catalog.held)
  sets += dropped.map(id => with_partners(id, sets))
  sets.retain(ids => @has_room_for(ids) and @ledger.worth_beside(ids, @catalog.held) >= 0)
  @spare_best(sets)
}

// Helpers that were dropped to make room may only earn their keep from several plans at once.
fn with_partners(id: Id, sets: [List<Id>]) -> List<Id> {
  var ids = sets.filter(set => set.has(id)).join([]).sorted()
  ids.dedup()
  ids
}

fn Hindsight.has_room_for(self, ids: [Id]) -> Bool { @catalog.size_of(ids) <= @catalog.free() }

fn Hindsight.spare_best(self, sets: [List<Id>]) -> Lineup? {
  proved require every ids in sets { @catalog.space_of(ids) <= @catalog.free() }
  claim if result is some(lineup) {
    @fits(lineup) and lineup.includes(@catalog.held)
  } else {
    sets.is_empty()
  }

  best = try sets.max_by(ids => @ledger.worth_beside(ids, @catalog.held))
  proof lemmas.held_space_is_used(@catalog)
  proof lemmas.more_helpers(@catalog, @catalog.held, best)
  @catalog.held.plus(best)
}

// Chooses again among the victims, and spares all that the builds can do without.
pub fn Hindsight.spare_needless_victims(self) -> Lineup {
  proved require @victims.all_distinct(id => id)

  shortage = Shortage.from_adding(@catalog, @ledger, @victims, eligible: @victims)
  needed = shortage.choose_victims() catch _ { panic("they made room before") }
  shortage.crowded.minus(needed)
}

// Gets victims back for weaker helpers that stayed, among those that the list was free to drop.
pub fn Hindsight.trade_victims(self, droppable: [Id]) -> Lineup? {
  proved require droppable.all_distinct(id => id)
  claim if result is some(lineup) {
    @fits(lineup) and every id: Id {
      droppable.has(id) or lineup.holds(id) == @catalog.held.holds(id)
    }
  }

  claim terminates

  eligible = droppable.filter(id => not @burdens.has(id))
  gone = @catalog.held.missing(eligible)
  if gone.is_empty() { return none }
  shortage = Shortage.from_adding(@catalog, @ledger, gone, eligible)
  traded = shortage.trade_up(gone, Valuation.new(@ledger, @catalog.held))
  proof lemmas.held_space_is_used(@catalog)
  proof lemmas.more_helpers(@catalog, @catalog.held, gone)
  proof lemmas.space_left(@catalog, shortage.crowded, traded)
  lineup = shortage.crowded.minus(traded)
  if lineup == @catalog.held { none } else { lineup }
}

// Undoes the weakest build that doesn't outweigh the dropped helpers which could have its space,
// whichever build they were dropped for, and keeps them in its place.
pub fn Hindsight.undo_outweighed_build(self) -> Lineup? {
  proved require every helpers in @builds {
    helpers.all_distinct(id => id) and @catalog.held.holds_all(helpers)
  }

  claim if result is some(lineup) { @fits(lineup) and @loses_only_builds(lineup) }

  @undo_weakest_outweighed(@builds)
}

// The same for several builds together, which may share the space of a victim that only a build
// which was held back could outweigh. The groups are as many of the weakest builds as it takes to
// make room for each dropped helper, and then all the builds.
pub fn Hindsight.undo_outweighed_group(self) -> Lineup? {
  proved require every helpers in @builds { @catalog.held.holds_all(helpers) }

  if @victims.is_empty() { return none }
  dropped = @dropped()
  var groups = List<List<Id>>(), weakest = List<Id>()
  for at, helpers in @builds.sorted_by(helpers => @gain_on_record(helpers)) {
    room = @catalog.free() + @catalog.size_of(weakest)
    more_room = room + @catalog.size_of(helpers)
    for id in helpers { weakest.push_unique(id) }
    makes_room = dropped.any(id => room < @catalog.size_of([id]) <= more_room)
    if at > 0 and (makes_room or at == @builds.size - 1) { groups.push(weakest) }
  }

  @undo_weakest_outweighed(groups)
}

fn Hindsight.undo_weakest_outweighed(self, groups: [List<Id>]) -> Lineup? {
  proved require every helpers in groups {
    helpers.all_distinct(id => id) and @catalog.held.holds_all(helpers)
  }

  claim if result is some(lineup) {
    @catalog.space_in(lineup) <= @catalog.budget
      and groups.any(helpers => lineup.includes(@catalog.held.without(helpers)))
  }

  sets = @ledger.sets_among(@dropped(), @catalog.held)
  if sets.is_empty() { return none }
  for helpers in groups.sorted_by(helpers => @gain_on_record(helpers)) {
    rest = @catalog.held.minus(helpers)
    victims = @best_victims(sets, rest, room: @catalog.free() + @catalog.size_of(helpers))
    lead = @gain_on_record(helpers) - @ledger.worth_beside(victims, rest)

    // A tie goes to the victims, unless the build saves all that they do.
    if lead < 0 or (lead == 0 and @ledger.loss(victims, rest.plus(victims), @catalog.held) > 0) {
      proof lemmas.exchanged(@catalog, helpers, victims)
      return rest.plus(victims)
    }
  }

  none
}

// Fills the room beside a lineup with those of the sets that add something, the best first.
fn Hindsight.best_victims(self, sets: [List<Id>], lineup: Lineup, room: Total) -> List<Id> {
  claim result.is_empty() or @catalog.space_of(result) <= room

  fitting = sets.filter(set => @catalog.size_of(set) <= room)
  var victims = List<Id>(), worth = Total(0)
  for (_, set) in fitting.map(set => (-@ledger.worth_beside(set, lineup), set)).sorted() {
    more = victims + set.filter(id => not victims.has(id))
    if @catalog.size_of(more) > room { continue }
    more_worth = @ledger.worth_beside(more, lineup)
    if more_worth > worth { (victims, worth) = (more, more_worth) }
  }

  victims
}

pub spec fn Hindsight.fits(self, lineup: Lineup) -> Bool {
  @catalog.space_in(lineup) <= @catalog.budget
}

pub spec fn Hindsight.loses_only_builds(self, lineup: Lineup) -> Bool {
  every id: Id {
    lineup.holds(id) or not @catalog.held.holds(id) or @builds.any(helpers => helpers.has(id))
  }
}

pub spec fn Hindsight.is_all_repaid(self) -> Bool {
  every helpers in @builds {
    @is_repaid(helpers) and every id in helpers { @is_repaid([id]) }
  }
}

// Any dropped helper that would fit would cost more in upkeep than it saved.
pub spec fn Hindsight.has_room_only_for_losers(self) -> Bool {
  every id in @victims + @burdens {
    @catalog.size_at(id) > @catalog.free()
      or @ledger.worth_of([id], @catalog.held.joined_by([id])) < 0
  }
}
