// The evidence from the workload: what helpers would save, and what they'd cost to keep up.

import ./lineup { Lineup }
import ./tally { Shape, Tally }
import ./units { Cost, Id, Total }

// What one of a request's plans would save it.
pub data Offer { helpers: List<Id>, saving: Cost }

// The evidence about one helper.
data Account {
  upkeep: Total = 0,

  // This doesn't fade, so that even a slow drain on a built helper is noticed in the end.
  upkeep_since_built: Total = 0,

  // The positions of the tallies that name the helper, in rising order.
  mentions: List<Int> = [],
}

pub type Ledger { pub readonly tallies: Map<Shape, Tally> = Map(), accounts: List<Account> = [] }

pub fn Ledger.new() -> Ledger { Ledger {} }

// Opens the account of the helper with the next id.
pub fn Ledger.open_account(edit self) { @accounts.push(Account {}) }

// Records one request. Each offer's helpers have to be sorted, so that equal shapes look alike.
pub fn Ledger.record(edit self, take offers: List<Offer>, held: Lineup) {
  if offers.is_empty() { return }
  offers.sort_by(offer => (-offer.saving, offer.helpers[..]))
  shape: Shape = offers.map(offer => offer.helpers)
  position = @tallies.position(shape) else @open_tally(shape)
  @tallies.value_at(position).record(offers.map(offer => offer.saving), held)
}

fn Ledger.open_tally(edit self, shape: Shape) -> Int {
  position = @tallies.position_or_insert(shape, Tally.new(shape))
  @index_tally(position)
  position
}

fn Ledger.index_tally(edit self, position: Int) {
  for helpers in @tallies.key_at(position) {
    for id in helpers {
      edit mentions = @accounts[id].mentions
      if mentions.last() != position { mentions.push(position) }
    }
  }
}

pub fn Ledger.charge(edit self, id: Id, upkeep: Cost) {
  @accounts[id].upkeep += upkeep
  @accounts[id].upkeep_since_built += upkeep
}

pub fn Ledger.note_built(edit self, id: Id) { @accounts[id].upkeep_since_built = 0 }

pub fn Ledger.upkeep_since_built(self, id: Id) -> Total { @accounts[id].upkeep_since_built }

// Halves all the evidence, and forgets the shapes that have none left.
pub fn Ledger.fade(edit self) {
  for position in 0..@tallies.size { @tallies.value_at(position).fade() }
  @tallies.retain((_, tally) => not tally.has_faded_away())

  for edit account in @accounts {
    account.upkeep /= 2
    account.mentions.clear()
  }

  for position in 0..@tallies.size { @index_tally(position) }
}

pub fn Ledger.upkeep(self, ids: [Id]) -> Total { ids.sum(id => @accounts[id].upkeep) }

// The missed savings that a lineup would bring, and wouldn't without these of its helpers.
pub fn Ledger.missed_by(self, ids: [Id], lineup: Lineup) -> Total {
  rest = lineup.minus(ids)
  @sum_tallies(ids, tally => tally.missed(lineup) - tally.missed(rest))
}

// What a lineup would lose without these of its helpers: the savings that nothing else in it could
// bring, less their upkeep.
pub fn Ledger.worth(self, ids: [Id], lineup: Lineup) -> Total {
  rest = lineup.minus(ids)
  @sum_tallies(ids, tally => tally.saving(lineup) - tally.saving(rest)) - @upkeep(ids)
}

// Each set of helpers that a plan lacks, and has missed savings for lack of.
pub fn Ledger.missing_sets(self, held: Lineup) -> Set<List<Id>> {
  var sets = Set<List<Id>>()
  for _, tally in @tallies {
    for line in tally.lines {
      if line.missed > 0 { sets.put(held.missing(line.helpers)) }
    }
  }

  sets
}

// Uses up the missed savings of helpers that have just joined the lineup.
pub fn Ledger.give_credit(edit self, ids: [Id], lineup: Lineup) {
  for position in @mentions(ids) { _ = @tallies.value_at(position).give_credit(lineup) }
}

fn Ledger.sum_tallies(self, ids: [Id], amount: fn(Tally) -> Total) -> Total {
  var total: Total = 0
  @each_tally(ids, tally => { total += amount(tally) })
  total
}

// Visits each tally that names any of these helpers, once.
pub fn Ledger.each_tally(self, ids: [Id], visit: fn(Tally)) {
  for position in @mentions(ids) { visit(@tallies.value_at(position)) }
}

fn Ledger.mentions(self, ids: [Id]) -> List<Int> {
  var positions = ids.flat_map(id => @accounts[id].mentions)
  positions.sort()
  positions.dedup()
  positions
}
