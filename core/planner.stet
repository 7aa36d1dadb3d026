// Chooses what to do next. It only reads the catalog and the ledger.

import ./catalog { Catalog }
import ./ledger { Ledger }
import ./lineup { Lineup }
import ./units { Id, Total }

pub data Planner { catalog: read Catalog, ledger: read Ledger }

// The case for building a set of absent helpers.
pub data Candidate { helpers: List<Id>, savings: Total, upkeep: Total, build_cost: Total }

fn Candidate.surplus(self) -> Total { @savings - @upkeep - @build_cost }

fn Candidate.pays(self) -> Bool { @savings > @upkeep and @surplus() >= 0 }

// A build, and the helpers to drop to make room for it.
pub data Proposal { candidate: Candidate, victims: List<Id>, loss: Total }

fn Proposal.gain(self) -> Total { @candidate.surplus() - @loss }

// The build that gains the most, if any repays its cost and is worth the space.
pub fn Planner.best_proposal(self) -> Proposal? {
  burdens = @burdens()
  var best: Proposal? = none
  for candidate in @paying_candidates() {
    // A build gains no more than its surplus, so none of the rest can do better.
    if best is some(leader) and leader.gain() >= candidate.surplus() { break }
    proposal = @propose(candidate.helpers, burdens) else continue
    if best is some(leader) and leader.gain() >= proposal.gain() { continue }
    best = proposal
  }

  best
}

fn Planner.propose(self, helpers: [Id], burdens: [Id]) -> Proposal? {
  // Victims are valued as if the build were done, so one that it replaces is cheap to drop.
  lineup = @catalog.held.plus(helpers)
  shortfall = @catalog.size_of(helpers) - @catalog.free()
  victims = try @choose_victims(@catalog.droppable(), shortfall, lineup)
  loss = max(@ledger.worth(victims, lineup), 0)

  // The build can't count on a victim, or on a burden that it wouldn't rescue.
  after = lineup.minus(victims)
  candidate = try @justify(helpers, after)
  doomed = burdens.filter(id => after.has(id) and @ledger.worth([id], after) < 0)
  if doomed.size > 0 and @justify(helpers, after.minus(doomed)) is none { return none }

  // A tie goes to what's already built.
  if loss > 0 and loss >= candidate.surplus() { return none }
  Proposal { candidate, victims, loss }
}

// Picks weak helpers whose space makes up a shortfall, or returns none if all of them wouldn't.
pub fn Planner.choose_victims(self, eligible: [Id], shortfall: Total, lineup: Lineup) -> List<Id>? {
  if @catalog.size_of(eligible) < shortfall { return none }

  // Each pick changes what the others are worth: of two duplicates, only the first is cheap to
  // drop.
  var victims = List<Id>(), needed = shortfall
  while needed > 0 {
    victim = @weakest(eligible, needed, lineup.minus(victims))
    victims.push(victim)
    needed -= @catalog.size_of([victim])
  }

  // A later pick may have been large enough that an earlier one can stay.
  for at in reverse 0..victims.size {
    size = @catalog.size_of([victims[at]])
    if needed + size <= 0 {
      _ = victims.remove(at)
      needed += size
    }
  }

  victims
}

// The helper that's worth the least for each unit of needed space that it would free.
fn Planner.weakest(self, eligible: [Id], needed: Total, lineup: Lineup) -> Id {
  remaining = eligible.filter(id => lineup.has(id) and @catalog.size_of([id]) > 0)
  weakest = remaining.min_by(id => {
    F64(@ledger.worth([id], lineup)) / F64(min(@catalog.size_of([id]), needed))
  })

  weakest else panic("the eligible helpers hold enough space")
}

// The sets of helpers that would repay their cost if space were free, largest surplus first.
fn Planner.paying_candidates(self) -> List<Candidate> {
  sets = @ledger.missing_sets(@catalog.held)
  var paying = sets.filter_map(helpers => @justify(helpers, @catalog.held.plus(helpers)))
  paying.sort_by(candidate => (-candidate.surplus(), @catalog.size_of(candidate.helpers)))
  paying
}

// The case for building helpers as part of a lineup, if it repays their cost. Each of them has to
// add at least its own cost too, or a poor helper could be built on the savings of a good one.
fn Planner.justify(self, helpers: [Id], lineup: Lineup) -> Candidate? {
  candidate = @appraise(helpers, lineup)
  if not candidate.pays() { return none }
  if helpers.size > 1 and not helpers.all(id => @appraise([id], lineup).pays()) { return none }
  candidate
}

fn Planner.appraise(self, helpers: [Id], lineup: Lineup) -> Candidate {
  Candidate {
    helpers,
    savings: @ledger.missed_by(helpers, lineup),
    upkeep: @ledger.upkeep(helpers),
    build_cost: @catalog.build_cost_of(helpers),
  }
}

// The helper whose upkeep exceeds its savings by the most, if any is worth dropping for that.
pub fn Planner.worst_burden(self) -> Id? {
  @burdens().min_by(id => @ledger.worth([id], @catalog.held))
}

fn Planner.burdens(self) -> List<Id> {
  built = @catalog.built()
  @catalog.droppable().filter(id => @is_burden(id, built))
}

fn Planner.is_burden(self, id: Id, built: Lineup) -> Bool {
  // Until its upkeep has cost as much as a rebuild would, keeping it is the cheaper mistake.
  if @ledger.upkeep_since_built(id) < @catalog.build_cost_of([id]) { return false }

  // It may be standing in for a pending duplicate, or waiting for a pending partner.
  @ledger.worth([id], built) < 0 and @ledger.worth([id], @catalog.held) < 0
}
