// Chooses which of the helpers that were to be dropped can stay after all.

import ./catalog { Catalog }
import ./ledger { Ledger }
import ./lineup { Lineup }
import ./units { Id, Total }
import ./valuation { Valuation }

// Spares each victim that a shortfall can do without, from the last to the first.
pub fn still_needed(catalog: Catalog, victims: [Id], shortfall: Total) -> List<Id> {
  proved require victims.all_distinct(id => id) and catalog.space_of(victims) >= shortfall
  claim result.all(id => victims.has(id)) and catalog.just_covers(result, shortfall)

  var spared = List<Id>(), room = catalog.size_of(victims) - shortfall
  for victim in reverse victims {
    size = catalog.size_of([victim])
    if size <= room {
      spared.push(victim)
      room -= size
    }
  }

  victims.filter(id => not spared.has(id))
}

// Trades helpers that were to stay, each for one victim or for all of them, until no trade gains
// anything. Returns the victims that are left.
pub fn trade_up(
  catalog: Catalog,
  ledger: Ledger,
  eligible: [Id],
  take victims: List<Id>,
  shortfall: Total,
  take valuation: Valuation,
) -> List<Id> {
  claim result.all(id => eligible.has(id)) and catalog.just_covers(result, shortfall)
  claim terminates

  loop {
    // A helper that's given up may leave room for more than it was traded for.
    victims = still_needed(catalog, victims, shortfall)
    valuation.set_victims(ledger, eligible, victims)

    var has_traded = false
    var choices: List<List<Id>> = victims.map(id => [id])
    if victims.size > 1 { choices.push(copy victims) }
    for regained in choices {
      if regained.any(id => valuation.lineup.has(id)) { continue }
      rest = victims.filter(id => not regained.has(id))
      gap = shortfall - catalog.size_of(rest)
      if gap <= 0 { continue }
      rivals = eligible.filter(id => valuation.lineup.has(id) and catalog.size_of([id]) >= gap)
      loser = try_trade(ledger, regained, rivals, edit valuation) else continue
      victims = rest + [loser]
      has_traded = true
    }

    if not has_traded { return victims }
  }
}

// Gives up the weakest of some rivals to get back victims, if those would be worth more.
fn try_trade(ledger: Ledger, regained: [Id], rivals: [Id], edit valuation: Valuation) -> Id? {
  if rivals.is_empty() { return none }
  var trial = copy valuation
  trial.set_present(ledger, regained, true)
  loser = try rivals.min_by(id => trial.worth(ledger, id))
  if not trial.outweighs(ledger, regained, loser) { return none }
  trial.set_present(ledger, [loser], false)
  valuation = trial
  loser
}

// The savings that a lineup goes without, and the upkeep of the victims that it spares.
spec fn regret(ledger: Ledger, victims: [Id], lineup: Lineup) -> Int {
  claim result >= 0

  ledger.unsaved_with(lineup)
    + victims.sum(id => if lineup.holds(id) { ledger.upkeep_at(id) } else { 0 })
}

proof fn worth_lowers_regret(
  ledger: Ledger,
  victims: [Id],
  spared: Id,
  before: Lineup,
  after: Lineup,
) {
  require victims.all_distinct(id => id), victims.has(spared), not before.holds(spared)
  require before.becomes(after, [], [spared]), after.holds(spared)
  claim regret(ledger, victims, after)
    == regret(ledger, victims, before) - ledger.worth_of([spared], after)

  prove after.without([spared]) == before
}
