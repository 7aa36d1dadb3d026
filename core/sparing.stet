// Chooses which of the helpers that were to be dropped can stay after all.

import ./catalog { Catalog }
import ./ledger { Ledger }
import ./lineup { Lineup }
import ./units { Id, Total }
import ./valuation { Valuation }

// Spares each victim that a shortfall can do without, from the last to the first.
pub fn still_needed(catalog: Catalog, victims: [Id], shortfall: Total) -> List<Id> {
  proved require victims.all_distinct(id => id) and catalog.space_of(victims) >= shortfall
  claim result.all(id => victims.has(id)) and catalog.just_covers(result, shortfall)
  claim result.size < victims.size or result == victims

  var spared = List<Id>(), room = catalog.size_of(victims) - shortfall
  for at, victim in reverse victims {
    invariant room >= 0
    invariant every id in spared { victims[at..].has(id) }
    invariant room
      == victims.sum(id => if spared.has(id) { 0 } else { catalog.size_at(id) }) - shortfall
    invariant every id in victims[at..] { spared.has(id) or catalog.size_at(id) > room }

    size = catalog.size_of([victim])
    if size <= room {
      spared.push(victim)
      room -= size
    }
  }

  victims.filter(id => not spared.has(id))
}

// The victims are eligible and make up the shortfall.
pub spec fn will_do(catalog: Catalog, eligible: [Id], victims: [Id], shortfall: Int) -> Bool {
  victims.all(id => eligible.has(id))
    and victims.all_distinct(id => id)
    and catalog.space_of(victims) >= shortfall
}

// Trades helpers that were to stay, each for one victim or for all of them, until no trade gains
// anything. Returns the victims that are left.
pub fn trade_up(
  catalog: Catalog,
  ledger: Ledger,
  eligible: [Id],
  picked: [Id],
  shortfall: Total,
  take valuation: Valuation,
) -> List<Id> {
  proved require eligible.all_distinct(id => id) and will_do(catalog, eligible, picked, shortfall)
  claim result.all(id => eligible.has(id)) and catalog.just_covers(result, shortfall)
  claim terminates

  var victims = still_needed(catalog, picked, shortfall)
  valuation.set_victims(ledger, eligible, victims)
  loop {
    decreases (victims.size, regret(ledger, eligible, valuation.lineup))
    invariant victims.all(id => eligible.has(id)) and catalog.just_covers(victims, shortfall)
    invariant valuation.lineup.lacks_just(victims, eligible)

    spec first = victims
    spec first_regret = regret(ledger, eligible, valuation.lineup)
    var has_traded = false
    for victim in copy victims {
      invariant has_traded or victims == first
      invariant victims.size <= first.size
      invariant victims.size < first.size
        or regret(ledger, eligible, valuation.lineup)
          <= first_regret - if has_traded { 1 } else { 0 }

      if trade(catalog, ledger, eligible, [victim], shortfall, edit victims, edit valuation) {
        has_traded = true
      }
    }

    all = copy victims
    if all.size > 1
        and trade(catalog, ledger, eligible, all, shortfall, edit victims, edit valuation) {
      has_traded = true
    }

    if not has_traded { return victims }

    // A helper that's given up may leave room for more than it was traded for.
    needed = still_needed(catalog, victims, shortfall)
    if needed.size < victims.size {
      victims = needed
      valuation.set_victims(ledger, eligible, victims)
    }
  }
}

// Gets back some victims that there's no room for, if they'd be worth more than the weakest helper
// that could make it.
fn trade(
  catalog: Catalog,
  ledger: Ledger,
  eligible: [Id],
  regained: [Id],
  shortfall: Total,
  edit victims: List<Id>,
  edit valuation: Valuation,
) -> Bool {
  proved require eligible.all_distinct(id => id) and will_do(catalog, eligible, victims, shortfall)
  proved require valuation.lineup.lacks_just(victims, eligible)
  proved require regained.size == 1 or (regained.size > 1 and regained == victims)
  claim will_do(catalog, eligible, victims, shortfall)
  claim valuation.lineup.lacks_just(victims, eligible)
  claim if not result {
    victims == old victims and valuation.lineup == old valuation.lineup
  }

  claim victims.size <= (old victims).size
  claim if result and victims.size == (old victims).size {
    regret(ledger, eligible, valuation.lineup) < regret(ledger, eligible, old valuation.lineup)
  }

  if not regained.all(id => victims.has(id)) { return false }
  rest = victims.filter(id => not regained.has(id))
  gap = shortfall - catalog.size_of(rest)
  if gap <= 0 { return false }
  rivals = eligible.filter(id => valuation.lineup.has(id) and catalog.size_of([id]) >= gap)
  if rivals.is_empty() { return false }

  var trial = copy valuation
  trial.set_present(ledger, regained, true)
  spec both = trial.lineup
  loser = rivals.min_by(id => trial.worth(ledger, id)) else return false
  if not trial.outweighs(ledger, regained, loser) { return false }
  trial.set_present(ledger, [loser], false)

  // Either there are fewer victims, or one has been traded for a helper that's worth less.
  prove if regained.size > 1 { rest.is_empty() }
  prove if regained.size == 1 {
    regret(ledger, eligible, trial.lineup) < regret(ledger, eligible, valuation.lineup)
  } by {
    worth_lowers_regret(ledger, eligible, regained[0], valuation.lineup, both)
    worth_lowers_regret(ledger, eligible, loser, trial.lineup, both)
  }

  valuation = trial
  victims = rest + [loser]
  true
}

// The savings that a lineup goes without, and the upkeep of the victims that it spares.
spec fn regret(ledger: Ledger, victims: [Id], lineup: Lineup) -> Int {
  claim result >= 0

  ledger.unsaved_with(lineup)
    + victims.sum(id => if lineup.holds(id) { ledger.upkeep_at(id) } else { 0 })
}

proof fn worth_lowers_regret(
  ledger: Ledger,
  victims: [Id],
  spared: Id,
  before: Lineup,
  after: Lineup,
) {
  require victims.all_distinct(id => id), victims.has(spared), not before.holds(spared)
  require before.becomes(after, [], [spared]), after.holds(spared)
  claim regret(ledger, victims, after)
    == regret(ledger, victims, before) - ledger.worth_of([spared], after)

  prove after.without([spared]) == before
}
