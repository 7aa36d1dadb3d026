// What each helper in a lineup is worth, and so which of them to drop when space is short.

import ./catalog { Catalog }
import ./ledger { Ledger }
import ./lineup { Lineup }
import ./sparing
import ./tally { Tally }
import ./units { Id, Total }

// For each helper, `savings` has what nothing else in the lineup could bring. If there's a
// rival, it leaves out what that would bring too.
pub type Valuation { pub readonly lineup: Lineup, rival: Lineup? = none, savings: List<Total> }

pub fn Valuation.new(ledger: Ledger, take lineup: Lineup) -> Valuation {
  claim result.lineup == old lineup

  var savings = List.filled(lineup.is_present.size, Total(0))
  for _, tally in ledger.tallies { add_shares(edit savings, tally, lineup, floor: 0, sign: 1) }
  Valuation { lineup, savings }
}

// Only the helpers of a tally's best plan make any difference to it, and only above the floor.
fn add_shares(edit savings: List<Total>, tally: Tally, lineup: Lineup, floor: Total, sign: Int) {
  at = tally.best_plan(lineup) else return
  best = tally.lines[at]
  if best.saving <= floor { return }
  for id in best.helpers {
    next = tally.lines[at + 1..].first_where(
      line => lineup.has_all(line.helpers) and not line.helpers.has(id)
    )
    savings[id] += sign * (best.saving - max(next?.saving else 0, floor))
  }
}

fn Valuation.floor(self, tally: Tally) -> Total {
  if @rival is some(rival) { tally.saving(rival) } else { 0 }
}

// Values the helpers that may go against a rival lineup, of the kept ones and these absent ones.
// Those lower the worth of their duplicates, but don't raise that of their partners.
pub fn Valuation.set_rival(edit self, ledger: Ledger, kept: Lineup, ids: [Id]) {
  rival = kept.plus(ids)
  ledger.each_tally(ids, tally => {
    (before, after) = (@floor(tally), tally.saving(rival))
    if before == after { return }
    add_shares(edit @savings, tally, @lineup, before, sign: -1)
    add_shares(edit @savings, tally, @lineup, after, sign: 1)
  })

  @rival = rival
}

// Adds or removes helpers, and revisits only the tallies that name them.
pub fn Valuation.set_present(edit self, ledger: Ledger, ids: [Id], is_present: Bool) {
  claim if is_present { (old @lineup).becomes(@lineup, [], ids) }
  claim if not is_present { (old @lineup).becomes(@lineup, ids, []) }

  next = if is_present { @lineup.plus(ids) } else { @lineup.minus(ids) }
  ledger.each_tally(ids, tally => {
    floor = @floor(tally)
    add_shares(edit @savings, tally, @lineup, floor, sign: -1)
    add_shares(edit @savings, tally, next, floor, sign: 1)
  })

  @lineup = next
}

// Makes the victims absent, and the rest of the eligible helpers present.
pub fn Valuation.set_victims(edit self, ledger: Ledger, eligible: [Id], victims: [Id]) {
  claim @lineup.lacks_just(victims, eligible)

  @set_present(ledger, @lineup.missing(eligible).filter(id => not victims.has(id)), true)
  @set_present(ledger, victims.filter(id => @lineup.has(id)), false)
}

pub fn Valuation.worth(self, ledger: Ledger, id: Id) -> Total { @savings[id] - ledger.upkeep([id]) }

// Whether some helpers of the lineup are together worth more than another. For one, `savings` rules
// out most pairs far faster than the ledger does.
pub fn Valuation.outweighs(self, ledger: Ledger, ids: [Id], other: Id) -> Bool {
  if ids is [id] and @worth(ledger, id) <= @worth(ledger, other) { return false }
  ledger.worth(ids, @lineup) > ledger.worth([other], @lineup)
}

// Picks weak helpers whose space makes up a shortfall, or returns none if all of them wouldn't.
pub fn Valuation.choose_victims(
  take self,
  catalog: Catalog,
  ledger: Ledger,
  eligible: [Id],
  shortfall: Total,
) -> List<Id>? {
  proved require eligible.all_distinct(id => id) and @lineup.holds_all(eligible)
  claim if result is some(victims) {
    every id in victims { eligible.has(id) }
  }

  claim if result is some(victims) { catalog.just_covers(victims, shortfall) }
  claim terminates
  claim (result is none) == (catalog.space_of(eligible) < shortfall)

  if catalog.size_of(eligible) < shortfall { return none }

  var victims = List<Id>(), needed = shortfall
  while needed > 0 {
    decreases needed
    invariant needed == shortfall - catalog.space_of(victims) and victims.all_distinct(id => id)
    invariant every at in 0..victims.size - 1 { not @lineup.holds(victims[at]) }
    invariant every id in eligible { victims.has(id) or @lineup.holds(id) }
    invariant catalog.space_of(victims)
      == eligible.sum(id => if victims.has(id) { catalog.size_at(id) } else { 0 })

    // Each pick changes what the others are worth: of two duplicates, only one is cheap to drop.
    if victims.last() is some(previous) { @set_present(ledger, [previous], false) }
    victim = @weakest(catalog, ledger, eligible, needed)
    victims.push(victim)
    needed -= catalog.size_of([victim])
  }

  // A later pick may have been large enough that an earlier one can stay.
  sparing.still_needed(catalog, victims, shortfall)
}

// The helper that's worth the least for each unit of needed space that it would free.
fn Valuation.weakest(self, catalog: Catalog, ledger: Ledger, eligible: [Id], needed: Total) -> Id {
  proved require any id in eligible { @lineup.holds(id) and catalog.size_at(id) > 0 }
  claim eligible.has(result) and @lineup.holds(result) and catalog.size_at(result) > 0

  var weakest: Id? = none, least = 0.0
  for at, id in eligible {
    invariant if weakest is some(found) {
      eligible.has(found) and @lineup.holds(found) and catalog.size_at(found) > 0
    } else {
      every earlier in eligible[..at] {
        not @lineup.holds(earlier) or catalog.size_at(earlier) == 0
      }
    }

    size = catalog.entries[id].helper.size
    if size == 0 or not @lineup.has(id) { continue }
    density = F64(@worth(ledger, id)) / if size < needed { F64(size) } else { F64(needed) }
    if weakest is none or density < least { (weakest, least) = (id, density) }
  }

  // The callers' proofs rule out the panic.
  prove weakest is not none
  weakest else panic("the eligible helpers hold enough space")
}
