// Chooses victims: the helpers to drop when space is short. The weakest are picked one by one, and
// then traded for any helpers that turn out to be weaker.

import ./appraiser { Appraiser }
import ./catalog { Catalog, Refusal }
import ./ledger { Ledger }
import ./lineup { Lineup }
import ./units { Id, Total }
import ./valuation { Valuation }

// A lineup that takes too much space.
pub data Shortage {
  catalog: read Catalog,
  ledger: read Ledger,
  crowded: Lineup,

  // Those of its helpers that may be dropped.
  eligible: [Id],

  // The space that has to be freed.
  shortfall: Total,
}

// The shortage that there would be if these absent helpers joined the held ones.
pub fn Shortage.from_adding(
  catalog: Catalog,
  ledger: Ledger,
  added: [Id],
  eligible: [Id],
) -> Shortage {
  shortfall = catalog.size_of(added) - catalog.free()
  Shortage { catalog, ledger, crowded: catalog.held.plus(added), eligible, shortfall }
}

// The eligible helpers are in the crowded lineup, and none is listed twice.
pub spec fn Shortage.is_valid(self) -> Bool {
  @eligible.all_distinct(id => id) and @crowded.holds_all(@eligible)
}

// The victims are eligible and make up the shortfall.
pub spec fn Shortage.is_met_by(self, victims: [Id]) -> Bool {
  victims.all(id => @eligible.has(id))
    and victims.all_distinct(id => id)
    and @catalog.space_of(victims) >= @shortfall
}

// The victims, in the order that they were added. It's refused if all that are eligible wouldn't
// do.
pub fn Shortage.choose_victims(self) -> List<Id> fails Refusal {
  proved require @is_valid()
  claim fails == (@catalog.space_of(@eligible) < @shortfall)
  claim if succeeds {
    result.all(id => @eligible.has(id)) and @catalog.just_covers(result, @shortfall)
  }

  claim terminates

  valuation = Valuation.new(@ledger, @crowded)
  picked = @pick_weakest(valuation) else {
    // Helpers that were absent never had to fit, so their excess may be more than a refusal holds.
    excess = min(@shortfall - @catalog.size_of(@eligible), Int.max_value())
    fail :over_budget(Int(excess))
  }

  @trade_up(picked, valuation).sorted()
}

// What a build would have to drop if it were the only one: nothing, or the weakest eligible helper
// that makes enough room. It's none if no such helper would do.
pub fn lone_victim(appraiser: Appraiser, helpers: [Id], eligible: [Id]) -> List<Id>? {
  Appraiser { catalog, ledger } = appraiser
  Shortage { crowded, shortfall, .. } = Shortage.from_adding(catalog, ledger, helpers, eligible)
  if shortfall <= 0 { return [] }
  valuation = Valuation.new(ledger, crowded)
  large = eligible.filter(id => catalog.size_of([id]) >= shortfall)
  least = try large.map(id => valuation.worth(ledger, id)).min()
  if least > appraiser.gain_on_record(helpers, crowded) { return none }
  for id in large.filter(id => valuation.worth(ledger, id) == least) {
    after = crowded.minus([id])
    if appraiser.paying_case_after_drops(helpers, after, catalog.held) is not none { return [id] }
  }

  none
}

// Picks weak helpers whose space makes up the shortfall, or returns none if all of them wouldn't.
pub fn Shortage.pick_weakest(self, take valuation: Valuation) -> List<Id>? {
  proved require @eligible.all_distinct(id => id) and valuation.lineup.holds_all(@eligible)
  claim if result is some(victims) {
    every id in victims { @eligible.has(id) }
  }

  claim if result is some(victims) { @catalog.just_covers(victims, @shortfall) }
  claim terminates
  claim (result is none) == (@catalog.space_of(@eligible) < @shortfall)

  if @catalog.size_of(@eligible) < @shortfall { return none }

  var victims = List<Id>(), needed = @shortfall
  while needed > 0 {
    decreases needed
    invariant needed == @shortfall - @catalog.space_of(victims) and victims.all_distinct(id => id)
    invariant every at in 0..victims.size - 1 { not valuation.lineup.holds(victims[at]) }
    invariant every id in @eligible { victims.has(id) or valuation.lineup.holds(id) }
    invariant @catalog.space_of(victims)
      == @eligible.sum(id => if victims.has(id) { @catalog.size_at(id) } else { 0 })

    // Each pick changes what the others are worth: of two duplicates, only one is cheap to drop.
    if victims.last() is some(previous) { valuation.set_present(@ledger, [previous], false) }
    victim = @weakest(valuation, needed)
    victims.push(victim)
    needed -= @catalog.size_of([victim])
  }

  // A later pick may have been large enough that an earlier one can stay.
  @still_needed(victims)
}

// The helper that's worth the least for each unit of needed space that it would free.
fn Shortage.weakest(self, valuation: Valuation, needed: Total) -> Id {
  proved require any id in @eligible { valuation.lineup.holds(id) and @catalog.size_at(id) > 0 }
  claim @eligible.has(result) and valuation.lineup.holds(result) and @catalog.size_at(result) > 0

  var weakest: Id? = none, least = 0.0
  for at, id in @eligible {
    invariant if weakest is some(found) {
      @eligible.has(found) and valuation.lineup.holds(found) and @catalog.size_at(found) > 0
    } else {
      every earlier in @eligible[..at] {
        not valuation.lineup.holds(earlier) or @catalog.size_at(earlier) == 0
      }
    }

    size = @catalog.entries[id].helper.size
    if size == 0 or not valuation.lineup.has(id) { continue }
    density = F64(valuation.worth(@ledger, id))
      / if size < needed { F64(size) } else { F64(needed) }
    if weakest is none or density < least { (weakest, least) = (id, density) }
  }

  // The callers' proofs rule out the panic.
  prove weakest is not none
  weakest else panic("the eligible helpers hold enough space")
}

// Spares each victim that the shortfall can do without, from the last to the first.
fn Shortage.still_needed(self, victims: [Id]) -> List<Id> {
  proved require victims.all_distinct(id => id) and @catalog.space_of(victims) >= @shortfall
  claim result.all(id => victims.has(id)) and @catalog.just_covers(result, @shortfall)
  claim result.size < victims.size or result == victims

  var spared = List<Id>(), room = @catalog.size_of(victims) - @shortfall
  for at, victim in reverse victims {
    invariant room >= 0
    invariant every id in spared { victims[at..].has(id) }
    invariant room
      == victims.sum(id => if spared.has(id) { 0 } else { @catalog.size_at(id) }) - @shortfall
    invariant every id in victims[at..] { spared.has(id) or @catalog.size_at(id) > room }

    size = @catalog.size_of([victim])
    if size <= room {
      spared.push(victim)
      room -= size
    }
  }

  victims.filter(id => not spared.has(id))
}

// Trades helpers that were to stay, each for one victim or for all of them, until no trade gains
// anything. Returns the victims that are left. The valuation can be of any lineup, and the closer
// that is to the crowded one without the victims, the less has to be valued again.
pub fn Shortage.trade_up(self, picked: [Id], take valuation: Valuation) -> List<Id> {
  proved require @is_valid() and @is_met_by(picked)
  claim result.all(id => @eligible.has(id)) and @catalog.just_covers(result, @shortfall)
  claim terminates

  var victims = @still_needed(picked)
  loop {
    decreases (victims.size, @regret_of(victims))

    traded = @trade_each(victims, edit valuation) else return victims

    // A helper that's given up may leave room for more than it was traded for.
    victims = @still_needed(traded)
  }
}

// Tries to get back each victim in turn, and then all of them. Returns none if no trade gains.
fn Shortage.trade_each(self, start: [Id], edit valuation: Valuation) -> List<Id>? {
  proved require @is_valid() and @is_met_by(start)
  claim if result is some(traded) { @is_met_by(traded) and @is_progress(start, traded) }

  valuation.set_lineup(@ledger, @crowded.minus(start))
  var victims = copy start, has_traded = false
  for victim in start {
    invariant if has_traded { @is_progress(start, victims) } else { victims == start }

    victims = @trade(victims, regained: [victim], edit valuation) else continue
    has_traded = true
  }

  if victims.size > 1 and @trade(victims, regained: victims, edit valuation) is some(lone) {
    return lone
  }

  if has_traded { victims } else { none }
}

// Gets back some victims that there's no room for, if they'd be worth more than the weakest helper
// that could make it. Returns the other victims, followed by that helper.
fn Shortage.trade(self, victims: [Id], regained: [Id], edit valuation: Valuation) -> List<Id>? {
  proved require @is_valid() and @is_met_by(victims)
  proved require regained.size == 1 or (regained.size > 1 and regained == victims)
  claim if result is some(traded) { @is_met_by(traded) and @is_progress(victims, traded) }

  if not regained.all(id => victims.has(id)) { return none }
  gap = @shortfall - @catalog.size_of(victims) + @catalog.size_of(regained)
  if gap <= 0 { return none }
  staying = @crowded.minus(victims)
  rivals = @eligible.filter(id => staying.has(id) and @catalog.size_of([id]) >= gap)
  if rivals.is_empty() { return none }

  var trial = copy valuation
  trial.set_lineup(@ledger, staying.plus(regained))
  loser = try rivals.min_by(id => trial.worth(@ledger, id))
  if not trial.outweighs(@ledger, regained, loser) { return none }
  traded = victims.filter(id => not regained.has(id)) + [loser]
  proof space_regained(@catalog, victims, regained)

  // Either there are fewer victims, or one has been traded for a helper that's worth less.
  prove if regained.size > 1 { traded.size == 1 }
  prove if regained.size == 1 { @regret_of(traded) < @regret_of(victims) } by {
    worth_lowers_regret(@ledger, @eligible, regained[0], @crowded.without(victims), trial.lineup)
    worth_lowers_regret(@ledger, @eligible, loser, @crowded.without(traded), trial.lineup)
  }

  // The next trade starts from here, so it has less to value again.
  valuation = trial
  valuation.set_present(@ledger, [loser], false)
  traded
}

// Trading has to end, since it always leaves fewer victims, or as many and less to regret.
spec fn Shortage.is_progress(self, before: [Id], after: [Id]) -> Bool {
  after.size < before.size or (after.size == before.size and @regret_of(after) < @regret_of(before))
}

spec fn Shortage.regret_of(self, victims: [Id]) -> Int {
  regret(@ledger, @eligible, @crowded.without(victims))
}

// The savings that a lineup goes without, and the upkeep of the eligible helpers that it has.
spec fn regret(ledger: Ledger, eligible: [Id], lineup: Lineup) -> Int {
  claim result >= 0

  ledger.unsaved_with(lineup)
    + eligible.sum(id => if lineup.holds(id) { ledger.upkeep_at(id) } else { 0 })
}

proof fn worth_lowers_regret(
  ledger: Ledger,
  eligible: [Id],
  spared: Id,
  before: Lineup,
  after: Lineup,
) {
  require eligible.all_distinct(id => id), eligible.has(spared), not before.holds(spared)
  require before.becomes(after, [], [spared]), after.holds(spared)
  claim regret(ledger, eligible, after)
    == regret(ledger, eligible, before) - ledger.worth_of([spared], after)

  prove after.without([spared]) == before
}

proof fn space_regained(catalog: Catalog, victims: [Id], regained: [Id]) {
  require victims.all_distinct(id => id), regained.all(id => victims.has(id))
  require regained.size == 1 or regained == victims
  claim catalog.space_of(victims.filter(id => not regained.has(id)))
    == catalog.space_of(victims) - catalog.space_of(regained)
}
