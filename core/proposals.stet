// Weighs a build against the helpers that would have to go for it.

import ./appraiser { Appraiser, Candidate }
import ./catalog { Catalog }
import ./ledger { Ledger }
import ./lineup { Lineup }
import ./units { Id, Total }
import ./valuation { Valuation }
import ./victims { Shortage }

// Trying to keep a build's partners can lead to the wrong victims, or to the wrong team. So if a
// first look advises nothing, the builds that it turned down get a second.
// - `counts_pairings`: builds and victims are chosen with an eye to the plans that pair a build
//   with a helper that could be dropped. A proposal's figures always count each plan that its drops
//   leave.
// - `tries_other_victims`: if the weakest victims won't do, others are tried, which is slow.
pub table Look | counts_pairings: Bool | tries_other_victims: Bool {
  first        | true                  | false
  second       | false                 | true
}

// The held helpers that a build is taken to be able to work with.
pub fn Look.partners(self, catalog: Catalog) -> Lineup {
  if @counts_pairings { catalog.held } else { catalog.fixed() }
}

// A build, and the helpers to drop to make room for it.
pub data Proposal {
  candidate: Candidate,
  victims: List<Id>,

  // What builds are ranked by: the surplus of its credit, less what its victims are worth.
  priority: Total,
}

// The build is earned, and its victims may be dropped and free just enough space for it.
pub spec fn Proposal.is_sound(self, catalog: Catalog, ledger: Ledger) -> Bool {
  @candidate.is_earned(catalog, ledger, @victims)
    and catalog.can_drop_all(@victims)
    and catalog.just_covers(@victims, catalog.space_of(@candidate.helpers) - catalog.free())
}

pub data Proposer {
  catalog: read Catalog,
  ledger: read Ledger,
  look: Look,

  // These are of the held helpers, and are kept since they're slow to work out for each build.
  droppable: [Id],
  valuation: read Valuation,
  burdens: [List<Id>],
}

fn Proposer.appraiser(self) -> Appraiser { Appraiser { catalog: @catalog, ledger: @ledger } }

// The helpers are absent, and the proposer is up to date.
pub spec fn Proposer.may_propose(self, helpers: [Id]) -> Bool {
  @catalog.can_drop_all(@droppable)
    and @droppable.all_distinct(id => id)
    and @valuation.lineup == @catalog.held
    and every id in helpers { not @catalog.held.holds(id) }
}

// The proposal to build these helpers, if they repay their cost and are worth their space.
pub fn Proposer.propose(self, helpers: [Id]) -> Proposal? {
  proved require @may_propose(helpers)
  claim if result is some(proposal) { proposal.is_sound(@catalog, @ledger) }
  claim if result is some(proposal) { proposal.candidate.helpers == helpers }

  // This is much cheaper than choosing victims, and rules out the duplicates of earlier builds.
  at_best = @appraiser().appraise(helpers, @catalog.held.plus(helpers))
  if not at_best.credit_covers_cost() { return none }

  victims = try @shortage(helpers, @droppable).pick_weakest(@valuation_beside(helpers))
  if @weigh(at_best, victims) is some(proposal) { return proposal }
  if not @look.tries_other_victims { return none }
  @propose_trade(at_best, victims) else @propose_whole_plan(at_best, victims)
}

// The end of a list trades the victims of the builds that it has, but one that's turned down for
// the wrong victims never gets there.
fn Proposer.propose_trade(self, at_best: Candidate, victims: [Id]) -> Proposal? {
  proved require @may_propose(at_best.helpers)
  proved require victims.all(id => @droppable.has(id))
  proved require @catalog.just_covers(victims, @catalog.space_of(at_best.helpers) - @catalog.free())
  claim if result is some(proposal) {
    proposal.is_sound(@catalog, @ledger) and proposal.candidate.helpers == at_best.helpers
  }

  var valuation = copy @valuation
  valuation.set_present(@ledger, at_best.helpers, true)
  traded = @shortage(at_best.helpers, @droppable).trade_up(victims, valuation)
  if traded == victims { none } else { @weigh(at_best, traded) }
}

// A build may need the partners of one plan, though there's no room for those of all. So each plan
// that its cheapest victims would break is kept whole in turn, unless even those cost too much.
fn Proposer.propose_whole_plan(self, at_best: Candidate, victims: [Id]) -> Proposal? {
  proved require @may_propose(at_best.helpers)
  claim if result is some(proposal) {
    proposal.is_sound(@catalog, @ledger) and proposal.candidate.helpers == at_best.helpers
  }

  crowded = @catalog.held.plus(at_best.helpers)
  var plans = @ledger.plans_for(at_best.helpers, crowded)
  plans.retain(plan => plan.any(id => victims.has(id)))
  if plans.is_empty()
      or @ledger.loss(victims, @catalog.held, crowded.minus(victims)) > at_best.surplus() {
    return none
  }

  for plan in plans {
    eligible = @droppable.filter(id => not plan.has(id))
    valuation = @valuation_beside(at_best.helpers, kept: plan)
    others = @shortage(at_best.helpers, eligible).pick_weakest(valuation) else continue
    if @weigh(at_best, others) is some(proposal) { return proposal }
  }

  none
}

fn Proposer.shortage(self, helpers: [Id], eligible: [Id]) -> Shortage {
  Shortage.from_adding(@catalog, @ledger, helpers, eligible)
}

// Victims are valued as if the build were done, so one that it replaces is cheap to drop. Its plans
// with the kept helpers count, even if other pairings are ignored.
fn Proposer.valuation_beside(self, helpers: [Id], kept: [Id] = []) -> Valuation {
  var valuation = copy @valuation
  if @look.counts_pairings {
    valuation.set_present(@ledger, helpers, true)
  } else {
    valuation.set_rival(@ledger, @look.partners(@catalog).plus(kept), helpers)
  }

  valuation
}

// The proposal to make a build in the place of these victims, if it's worth making. `at_best` is
// its case with no victims.
fn Proposer.weigh(self, at_best: Candidate, victims: [Id]) -> Proposal? {
  proved require every id in at_best.helpers { not @catalog.held.holds(id) }
  proved require @catalog.can_drop_all(victims)
  proved require @catalog.just_covers(victims, @catalog.space_of(at_best.helpers) - @catalog.free())
  claim if result is some(proposal) {
    proposal.is_sound(@catalog, @ledger) and proposal.candidate.helpers == at_best.helpers
  }

  // The build can't count on a victim, and a tie goes to what's already built.
  helpers = at_best.helpers
  after = @catalog.held.plus(helpers).minus(victims)
  prove after == @catalog.held.without(victims).joined_by(helpers)
  loss = @ledger.loss(victims, @catalog.held, after)
  if loss > at_best.surplus() { return none }
  candidate = @appraiser().appraise(helpers, after)
  if loss > 0 and loss >= candidate.surplus() { return none }
  if not @appraiser().pays_in_every_part(candidate, after) { return none }

  // Nor can it count on a burden that it wouldn't rescue.
  doomed = @burdens.flat_map(group => if @ledger.worth(group, after) < 0 { group } else { [] })
  if doomed.size > 0 and @appraiser().paying_case(helpers, after.minus(doomed)) is none {
    return none
  }

  // The end of the list would undo a rebuild that only wins by the upkeep that it isn't charged.
  if @appraiser().is_forgiven(helpers)
      and @appraiser().gain_on_record(helpers, after) < @ledger.worth(victims, @catalog.held) {
    return none
  }

  // The upkeep of its victims counts for it, but not that of burdens which would go without it too.
  // It also loses what would have been gained by dropping a burden that it rescues.
  relief = @relief(doomed, after) - @relief(@burdens.join([]), @catalog.held)
  Proposal { candidate, victims, priority: candidate.surplus() - loss + relief }
}

// What it would gain to drop any of these helpers that a lineup has.
fn Proposer.relief(self, ids: [Id], lineup: Lineup) -> Total {
  present = Set.of(ids.filter(id => lineup.has(id))).keys()
  max(-@ledger.worth(present, lineup), 0)
}
