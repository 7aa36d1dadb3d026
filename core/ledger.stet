// The evidence from the workload: what helpers would save, and what they'd cost to keep up.

part proofs/ledger

import ./lemmas
import ./lineup { Lineup }
import ./tally { Line, Shape, Tally }
import ./units { Cost, Id, Total }

// What one of a request's plans would save it.
pub data Offer { helpers: List<Id>, saving: Cost }

// The evidence about one helper.
data Account {
  upkeep: Total = 0,

  // The part of that which a build is charged: all since the helper last became absent.
  upkeep_due: Total = 0,

  // This doesn't fade, so that even a slow drain on a built helper is noticed in the end.
  upkeep_since_built: Total = 0,

  // The positions of the tallies that name the helper, in rising order.
  mentions: List<Int> = [],
}

// An account's figures, as they're saved.
pub data Balance { upkeep: Total, upkeep_due: Total, upkeep_since_built: Total }

pub type Ledger { pub readonly tallies: Map<Shape, Tally> = Map(), accounts: List<Account> = [] }
  claim every entry in @tallies.entry_list() { entry.value.has_shape(entry.key) }
  claim is_index(@accounts, @tallies.entry_list().map(entry => entry.key))
  claim every account in @accounts { 0 <= account.upkeep_due <= account.upkeep }

spec fn names(shape: Shape, id: Id) -> Bool { shape.any(helpers => helpers.has(id)) }

// Each helper in these shapes has an account, which mentions just the shapes that name it.
spec fn is_index(accounts: [Account], shapes: [Shape]) -> Bool {
  (every shape in shapes { shape.all(helpers => helpers.all(id => id < accounts.size)) })
    and every id, account in accounts {
      (every position in account.mentions { 0 <= position < shapes.size })
        and every position, shape in shapes { account.mentions.has(position) == names(shape, id) }
    }
}

// What a lineup would have saved, over every tally.
pub spec fn Ledger.saving_with(self, lineup: Lineup) -> Int {
  @tallies.entry_list().sum(entry => entry.value.saving_with(lineup))
}

// All the plans' savings, less those of the plans that a lineup uses.
pub spec fn Ledger.unsaved_with(self, lineup: Lineup) -> Int {
  claim result >= 0

  @tallies.entry_list().sum(entry => entry.value.lines.sum(line => line.saving))
    - @saving_with(lineup)
}

pub spec fn Ledger.missed_with(self, lineup: Lineup) -> Int {
  claim result >= 0

  @tallies.entry_list().sum(entry => entry.value.missed_with(lineup))
}

pub spec fn Ledger.uncredited(self) -> Int { uncredited_in(@tallies) }

spec fn uncredited_in(tallies: Map<Shape, Tally>) -> Int {
  claim result >= 0

  tallies.entry_list().sum(entry => entry.value.uncredited())
}

pub spec fn Ledger.is_settled(self, held: Lineup) -> Bool {
  every entry in @tallies.entry_list() { entry.value.is_settled(held) }
}

pub spec fn Ledger.upkeep_at(self, id: Int) -> Int { @accounts.get(id)?.upkeep else 0 }

pub spec fn Ledger.upkeep_of(self, ids: [Id]) -> Int { ids.sum(id => @upkeep_at(id)) }

pub spec fn Ledger.due_at(self, id: Int) -> Int { @accounts.get(id)?.upkeep_due else 0 }

pub spec fn Ledger.due_from(self, ids: [Id]) -> Int { ids.sum(id => @due_at(id)) }

pub spec fn Ledger.worth_of(self, ids: [Id], lineup: Lineup) -> Int {
  @saving_with(lineup) - @saving_with(lineup.without(ids)) - @upkeep_of(ids)
}

pub fn Ledger.new() -> Ledger { Ledger {} }

pub fn Ledger.balances(self) -> List<Balance> {
  @accounts.map(account => {
    Account { upkeep, upkeep_due, upkeep_since_built, .. } = account
    Balance { upkeep, upkeep_due, upkeep_since_built }
  })
}

pub fn Ledger.tally_lines(self) -> List<List<Line>> { @tallies.map((_, tally) => tally.lines) }

// The ledger that has this evidence, unless none could have it beside these held helpers.
pub fn Ledger.restore(balances: [Balance], tallies: [List<Line>], held: Lineup) -> Ledger? {
  claim never panics
  claim if result is some(restored) {
    restored.is_settled(held)
      and restored.balances() == balances
      and restored.tally_lines() == tallies
  }

  if balances.size != held.is_present.size { return none }
  var ledger = Ledger.new()
  for balance in balances {
    Balance { upkeep, upkeep_due, upkeep_since_built } = balance
    if not (0 <= upkeep_due <= upkeep and upkeep_since_built >= 0) { return none }
    ledger.accounts.push(Account { upkeep, upkeep_due, upkeep_since_built })
  }

  for lines in tallies {
    invariant ledger.accounts.size == balances.size and ledger.is_settled(held)

    for line in lines {
      if line.helpers.any(id => id >= balances.size) { return none }
      if line.missed > 0 and line.helpers.all(id => held.has(id)) { return none }
    }

    tally = try Tally.restore(lines)
    shape = tally.shape()
    if ledger.tallies.has(shape) { return none }
    prove shape.all(helpers => helpers.all(id => id < balances.size))
    _ = ledger.open_tally(shape, tally)
  }

  ledger
}

// Opens the account of the helper with the next id.
pub fn Ledger.open_account(edit self) { @accounts.push(Account {}) }

// Forgets a helper's upkeep and every plan that needs it. Each later helper's id goes down by one.
pub fn Ledger.close_account(edit self, id: Id) {
  claim @uncredited() <= (old self).uncredited()
  claim every held: Lineup, later: Lineup {
    if (old self).is_settled(held) and held.closes_up(id, later) { @is_settled(later) }
  }

  claim every other: Id {
    old_id = if other < id { other } else { other + 1 }
    @due_at(other) == (old self).due_at(old_id)
      and @upkeep_at(other) == (old self).upkeep_at(old_id)
  }

  tallies = replace(edit @tallies, Map()).values()
  _ = @accounts.remove(id)
  for edit account in @accounts { account.mentions = [] }
  for at, tally in tallies {
    invariant @uncredited() <= tallies[..at].sum(each => each.uncredited())

    rest = tally.without(id)
    if not rest.has_faded_away() { @add_tally(rest) }
  }
}

fn Ledger.add_tally(edit self, take tally: Tally) {
  claim @uncredited() == (old self).uncredited() + (old tally).uncredited()
  claim every held: Lineup {
    if (old self).is_settled(held) and (old tally).is_settled(held) { @is_settled(held) }
  }

  claim every id: Id {
    @due_at(id) == (old self).due_at(id) and @upkeep_at(id) == (old self).upkeep_at(id)
  }

  shape = tally.shape()
  if @tallies.position(shape) is some(position) {
    @tallies.value_at(position).absorb(tally)
  } else {
    _ = @open_tally(shape, tally)
  }
}

// Records one request. Each offer's helpers have to be sorted, so that equal shapes look alike.
pub fn Ledger.record(edit self, take offers: List<Offer>, held: Lineup) {
  claim if (old self).is_settled(held) { @is_settled(held) }
  spec before = (old self).uncredited()
  claim @uncredited() == before
    or any offer in old offers { @uncredited() <= before + offer.saving }

  if offers.is_empty() { return }
  offers.sort_by(offer => (-offer.saving, offer.helpers[..]))
  shape: Shape = offers.map(offer => offer.helpers)
  position = @tallies.position(shape) else @open_tally(shape, Tally.new(shape))
  @tallies.value_at(position).record(offers.map(offer => offer.saving), held)
}

fn Ledger.open_tally(edit self, shape: Shape, take tally: Tally) -> Int {
  proved require not @tallies.has(shape) and tally.has_shape(shape)

  position = @tallies.position_or_insert(shape, tally)
  index_shape(edit @accounts, shape, position)
  position
}

fn index_shape(edit accounts: List<Account>, shape: Shape, position: Int) {
  claim shape.all(helpers => helpers.all(id => id < accounts.size))
  claim adds_mentions(old accounts, accounts, position, id => names(shape, id))

  for plan, helpers in shape {
    for at, id in helpers {
      invariant adds_mentions(
        old accounts,
        accounts,
        position,
        each => names(shape[..plan], each) or helpers[..at].has(each),
      )

      edit mentions = accounts[id].mentions
      if mentions.last() != position { mentions.push(position) }
    }
  }
}

pub fn Ledger.charge(edit self, id: Id, upkeep: Cost) {
  @accounts[id].upkeep += upkeep
  @accounts[id].upkeep_due += upkeep
  @accounts[id].upkeep_since_built += upkeep
}

pub fn Ledger.note_built(edit self, id: Id) { @accounts[id].upkeep_since_built = 0 }

pub fn Ledger.note_absent(edit self, ids: [Id]) {
  claim every id: Id {
    @due_at(id) == if ids.has(id) { 0 } else { (old self).due_at(id) }
  }

  claim every id: Id { @upkeep_at(id) == (old self).upkeep_at(id) }

  for id in ids { @accounts[id].upkeep_due = 0 }
}

pub fn Ledger.upkeep_since_built(self, id: Id) -> Total { @accounts[id].upkeep_since_built }

// Halves all the evidence, and forgets the shapes that have none left.
pub fn Ledger.fade(edit self) {
  claim @uncredited() <= (old self).uncredited()
  claim every held: Lineup {
    if (old self).is_settled(held) { @is_settled(held) }
  }

  claim every id: Id { @upkeep_at(id) == (old self).upkeep_at(id) / 2 }
  claim every id: Id { @due_at(id) == (old self).due_at(id) / 2 }
  claim are_halved(old @tallies, @tallies)

  fade_tallies(edit @tallies)

  for edit account in @accounts {
    account.upkeep /= 2
    account.upkeep_due /= 2
    account.mentions.clear()
  }

  for position in 0..@tallies.size {
    invariant is_index(@accounts, @tallies.entry_list().map(entry => entry.key)[..position])

    index_shape(edit @accounts, @tallies.key_at(position), position)
  }
}

fn fade_tallies(edit tallies: Map<Shape, Tally>) {
  claim are_halved(old tallies, tallies)
  claim uncredited_in(tallies) <= uncredited_in(old tallies)

  for position in 0..tallies.size {
    invariant uncredited_in(tallies) <= uncredited_in(old tallies)

    tallies.value_at(position).fade()
  }

  tallies.retain((_, tally) => not tally.has_faded_away())
}

// Each tally is half of what it was, and none is forgotten that halving would have left anything
// of.
spec fn are_halved(before: Map<Shape, Tally>, after: Map<Shape, Tally>) -> Bool {
  (every shape, tally in after { before.get(shape) is some(whole) and tally.is_half_of(whole) })
    and every shape, tally in before {
      after.has(shape) or every line in tally.lines { line.saving <= 1 and line.missed <= 1 }
    }
}

pub fn Ledger.upkeep(self, ids: [Id]) -> Total {
  claim result == @upkeep_of(ids) and result >= 0

  ids.sum(id => @accounts[id].upkeep)
}

// The upkeep that a build of these helpers is charged.
pub fn Ledger.upkeep_due(self, ids: [Id]) -> Total {
  claim result == @due_from(ids) and result >= 0

  ids.sum(id => @accounts[id].upkeep_due)
}

// The missed savings that a lineup would bring, and wouldn't without these of its helpers.
pub fn Ledger.missed_by(self, ids: [Id], lineup: Lineup) -> Total {
  claim result == @missed_with(lineup) - @missed_with(lineup.without(ids))

  rest = lineup.minus(ids)
  positions = @mentions(ids)
  proof only_mentions_count(self, positions, ids, lineup)
  @sum_tallies(positions, tally => tally.missed(lineup) - tally.missed(rest))
}

// What a lineup would lose without these of its helpers: the savings that nothing else in it could
// bring, less their upkeep.
pub fn Ledger.worth(self, ids: [Id], lineup: Lineup) -> Total {
  claim result == @worth_of(ids, lineup)

  @saved_by(ids, lineup) - @upkeep(ids)
}

// What these helpers would be worth as additions to a lineup.
pub fn Ledger.worth_beside(self, ids: [Id], lineup: Lineup) -> Total {
  @worth(ids, lineup.plus(ids))
}

// What it would cost to give up these helpers of a lineup for another lineup: the savings that the
// other can't match, less their upkeep. A plan that neither lineup allows counts for nothing.
pub fn Ledger.loss(self, ids: [Id], before: Lineup, after: Lineup) -> Total {
  @sum_tallies(@mentions(ids), tally => max(tally.saving(before) - tally.saving(after), 0))
    - @upkeep(ids)
}

pub fn Ledger.saved_by(self, ids: [Id], lineup: Lineup) -> Total {
  claim result == @saving_with(lineup) - @saving_with(lineup.without(ids))

  rest = lineup.minus(ids)
  positions = @mentions(ids)
  proof only_mentions_count(self, positions, ids, lineup)
  @sum_tallies(positions, tally => tally.saving(lineup) - tally.saving(rest))
}

// Each set of helpers that a plan lacks, and has missed savings for lack of.
pub fn Ledger.missing_sets(self, held: Lineup) -> Set<List<Id>> {
  var sets = Set<List<Id>>()
  for _, tally in @tallies {
    for line in tally.lines {
      if line.missed > 0 { sets.put(held.missing(line.helpers)) }
    }
  }

  sets
}

// Each plan of a lineup that needs any of these helpers, and has missed savings.
pub fn Ledger.plans_for(self, ids: [Id], lineup: Lineup) -> Set<List<Id>> {
  var plans = Set<List<Id>>()
  @each_tally(ids, tally => {
    for line in tally.lines {
      is_due = line.missed > 0 and lineup.has_all(line.helpers)
      if is_due and line.helpers.any(id => ids.has(id)) { plans.add(line.helpers) }
    }
  })

  plans
}

// The helpers that a lineup could use for the same requests as this one.
pub fn Ledger.neighbors(self, id: Id, lineup: Lineup) -> Lineup {
  var ids = List<Id>()
  @each_tally([id], tally => {
    if not tally.lines.any(line => line.helpers.has(id) and lineup.has_all(line.helpers)) { return }
    for line in tally.lines {
      if lineup.has_all(line.helpers) { ids.extend(line.helpers) }
    }
  })

  Lineup { is_present: List.filled(lineup.is_present.size, false) }.plus(ids)
}

// Each of these absent helpers, and each set of them that's all that some plan lacks.
pub fn Ledger.sets_among(self, absent: [Id], held: Lineup) -> List<List<Id>> {
  claim every id in absent { result.has([id]) }

  singles: List<List<Id>> = absent.map(id => [id])
  var partners = Set<List<Id>>()
  @each_tally(absent, tally => {
    for line in tally.lines {
      lacking = held.missing(line.helpers)
      if lacking.size > 1 and lacking.all(id => absent.has(id)) { partners.put(lacking) }
    }
  })

  singles + partners.keys()
}

// Uses up the missed savings of helpers that have just joined the lineup.
pub fn Ledger.give_credit(edit self, ids: [Id], lineup: Lineup) {
  proved require @is_settled(lineup.without(ids))
  claim @is_settled(lineup)
  claim @uncredited() == (old self).uncredited() - (old self).missed_with(lineup)

  positions = @mentions(ids)
  spec rest = lineup.without(ids)
  proof only_mentions_count(self, positions, ids, lineup)
  proof settled_misses_nothing(self, rest, rest)
  for done, position in positions {
    invariant @tallies.size == old @tallies.size
    invariant every at, entry in @tallies.entry_list() {
      if positions[done..].has(at) {
        identical(entry, (old @tallies).entry_list()[at])
      } else {
        entry.value.is_settled(lineup)
      }
    }

    invariant @uncredited()
      == (old self).uncredited()
        - positions[..done].sum(at => (old self).missed_gap(at, lineup, rest))

    _ = @tallies.value_at(position).give_credit(lineup)
  }
}

fn Ledger.sum_tallies(self, positions: [Int], amount: fn(Tally) -> Total) -> Total {
  positions.sum(position => amount(@tallies.value_at(position)))
}

// Visits each tally that names any of these helpers, once.
pub fn Ledger.each_tally(self, ids: [Id], visit: fn(Tally)) {
  for position in @mentions(ids) { visit(@tallies.value_at(position)) }
}

fn Ledger.mentions(self, ids: [Id]) -> List<Int> {
  claim @lists_mentions(result, ids)

  var positions = ids.flat_map(id => @accounts[id].mentions)
  positions.sort()
  positions.dedup()
  positions
}
