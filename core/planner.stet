// Chooses what to do next. It only reads the catalog and the ledger.

import ./appraiser { Appraiser, Candidate }
import ./burdens { plain_burdens }
import ./catalog { Catalog }
import ./ledger { Ledger }
import ./lineup { Lineup }
import ./units { Id, Total }
import ./valuation { Valuation }
import ./victims { Shortage }

// Trying to keep a build's partners can lead to the wrong victims, or to the wrong team. So if a
// first look advises nothing, the builds that it turned down get a second.
// - `counts_pairings`: builds and victims are chosen with an eye to the plans that pair a build
//   with a helper that could be dropped. A proposal's figures always count each plan that its drops
//   leave.
// - `tries_other_victims`: if the weakest victims won't do, others are tried, which is slow.
pub table Look | counts_pairings: Bool | tries_other_victims: Bool {
  first        | true                  | false
  second       | false                 | true
}

pub data Planner { catalog: read Catalog, ledger: read Ledger, look: Look }

pub fn Planner.appraiser(self) -> Appraiser { Appraiser { catalog: @catalog, ledger: @ledger } }

// The held helpers that a build is taken to be able to work with.
pub fn Look.partners(self, catalog: Catalog) -> Lineup {
  if @counts_pairings { catalog.held } else { catalog.fixed() }
}

// A build, and the helpers to drop to make room for it.
pub data Proposal {
  candidate: Candidate,
  victims: List<Id>,

  // What builds are ranked by: the surplus of its credit, less what its victims are worth.
  priority: Total,
}

// The build is earned, and its victims may be dropped and free just enough space for it.
pub spec fn Proposal.is_sound(self, catalog: Catalog, ledger: Ledger) -> Bool {
  @candidate.is_earned(catalog, ledger, @victims)
    and catalog.can_drop_all(@victims)
    and catalog.just_covers(@victims, catalog.space_of(@candidate.helpers) - catalog.free())
}

// A set of helpers that's waiting to be considered, and the last estimate of its priority.
data Prospect {
  helpers: List<Id>,
  priority: Total,
  size: Total,

  // The turn of its round in which it was appraised, or 0 if it hasn't been.
  turn: Int,
}

fn comes_before(a: Prospect, b: Prospect) -> Bool {
  (-a.priority, a.size, a.helpers[..]) < (-b.priority, b.size, b.helpers[..])
}

// What's kept from one build to the next while a list of candidates is worked through.
pub type Round {
  prospects: Heap<Prospect>,
  valuation: Valuation,
  burdens: List<List<Id>>,
  turn: Int = 0,
}

// The helpers that the round takes to be held when it values victims.
pub spec fn Round.lineup(self) -> Lineup { @valuation.lineup }

pub fn Planner.start_round(self, candidates: [Candidate]) -> Round {
  claim result.lineup() == @catalog.held

  // Victims may have more upkeep than savings, so a priority has no bound until it's weighed.
  var prospects = Heap<Prospect>()
  for candidate in candidates {
    unweighed = Prospect {
      helpers: candidate.helpers,
      priority: Total.max_value(),
      size: 0,
      turn: 0,
    }

    prospects.push(unweighed, comes_before)
  }

  valuation = @valuation()
  burdens = plain_burdens(@catalog, @ledger, valuation)
  Round { prospects, valuation, burdens }
}

fn Planner.prospect(self, helpers: [Id], priority: Total, turn: Int) -> Prospect {
  Prospect { helpers, priority, size: @catalog.size_of(helpers), turn }
}

// Takes out the prospect that ranks first, if any still repays its cost and is worth the space.
// Estimates go stale as builds start, so the leader is appraised afresh, and has to stay ahead.
// The caller has to carry out each proposal before it asks for the next.
pub fn Planner.best_proposal(self, edit round: Round) -> Proposal? {
  proved require round.lineup() == @catalog.held
  claim terminates
  claim if result is some(proposal) {
    proposal.is_sound(@catalog, @ledger)
      and @catalog.held.becomes(round.lineup(), proposal.victims, proposal.candidate.helpers)
  }

  droppable = @catalog.droppable()
  round.turn += 1
  while round.prospects.pop(comes_before) is some(leader) {
    // A prospect is put back at most once in each turn.
    decreases round.prospects.items().sum(each => if each.turn == round.turn { 1 } else { 2 })

    helpers = @catalog.held.missing(leader.helpers)
    proposal = @propose(helpers, droppable, round) else continue
    fresh = @prospect(helpers, proposal.priority, round.turn)
    was_stale = leader.turn != round.turn
    if was_stale and round.prospects.peek() is some(rival) and comes_before(rival, fresh) {
      round.prospects.push(fresh, comes_before)
      continue
    }

    round.valuation.set_present(@ledger, proposal.victims, false)
    round.valuation.set_present(@ledger, helpers, true)
    return proposal
  }

  none
}

fn Planner.valuation(self) -> Valuation { Valuation.new(@ledger, @catalog.held) }

// The helpers are absent, the eligible ones can be dropped, and the round is up to date.
spec fn Planner.may_propose(self, helpers: [Id], eligible: [Id], round: Round) -> Bool {
  @catalog.can_drop_all(eligible)
    and eligible.all_distinct(id => id)
    and round.lineup() == @catalog.held
    and every id in helpers { not @catalog.held.holds(id) }
}

fn Planner.propose(self, helpers: [Id], droppable: [Id], round: Round) -> Proposal? {
  proved require @may_propose(helpers, droppable, round)
  claim if result is some(proposal) { proposal.is_sound(@catalog, @ledger) }
  claim if result is some(proposal) { proposal.candidate.helpers == helpers }

  // This is much cheaper than choosing victims, and rules out the duplicates of earlier builds.
  at_best = @appraiser().appraise(helpers, @catalog.held.plus(helpers))
  if not at_best.credit_covers_cost() { return none }

  victims = try @shortage(helpers, droppable).pick_weakest(@valuation_beside(helpers, round))
  if @weigh(at_best, victims, round) is some(proposal) { return proposal }

  if not @look.tries_other_victims { return none }
  @propose_trade(at_best, victims, droppable, round)
    else @propose_whole_plan(at_best, victims, droppable, round)
}

// The end of a list trades the victims of the builds that it has, but one that's turned down for
// the wrong victims never gets there.
fn Planner.propose_trade(
  self,
  at_best: Candidate,
  victims: [Id],
  droppable: [Id],
  round: Round,
) -> Proposal? {
  proved require @may_propose(at_best.helpers, droppable, round)
  proved require victims.all(id => droppable.has(id))
  proved require @catalog.just_covers(victims, @catalog.space_of(at_best.helpers) - @catalog.free())
  claim if result is some(proposal) {
    proposal.is_sound(@catalog, @ledger) and proposal.candidate.helpers == at_best.helpers
  }

  var valuation = copy round.valuation
  valuation.set_present(@ledger, at_best.helpers, true)
  traded = @shortage(at_best.helpers, droppable).trade_up(victims, valuation)
  if traded == victims { none } else { @weigh(at_best, traded, round) }
}

// A build may need the partners of one plan, though there's no room for those of all. So each plan
// that its cheapest victims would break is kept whole in turn, unless even those cost too much.
fn Planner.propose_whole_plan(
  self,
  at_best: Candidate,
  victims: [Id],
  droppable: [Id],
  round: Round,
) -> Proposal? {
  proved require @may_propose(at_best.helpers, droppable, round)
  claim if result is some(proposal) {
    proposal.is_sound(@catalog, @ledger) and proposal.candidate.helpers == at_best.helpers
  }

  crowded = @catalog.held.plus(at_best.helpers)
  var plans = @ledger.plans_for(at_best.helpers, crowded)
  plans.retain(plan => plan.any(id => victims.has(id)))
  if plans.is_empty()
      or @ledger.loss(victims, @catalog.held, crowded.minus(victims)) > at_best.surplus() {
    return none
  }

  for plan in plans {
    eligible = droppable.filter(id => not plan.has(id))
    valuation = @valuation_beside(at_best.helpers, round, kept: plan)
    others = @shortage(at_best.helpers, eligible).pick_weakest(valuation) else continue
    if @weigh(at_best, others, round) is some(proposal) { return proposal }
  }

  none
}

fn Planner.shortage(self, helpers: [Id], eligible: [Id]) -> Shortage {
  Shortage.from_adding(@catalog, @ledger, helpers, eligible)
}

// Victims are valued as if the build were done, so one that it replaces is cheap to drop. Its plans
// with the kept helpers count, even if other pairings are ignored.
fn Planner.valuation_beside(self, helpers: [Id], round: Round, kept: [Id] = []) -> Valuation {
  var valuation = copy round.valuation
  if @look.counts_pairings {
    valuation.set_present(@ledger, helpers, true)
  } else {
    valuation.set_rival(@ledger, @look.partners(@catalog).plus(kept), helpers)
  }

  valuation
}

// The proposal to make a build in the place of these victims, if it's worth making. `at_best` is
// its case with no victims.
fn Planner.weigh(self, at_best: Candidate, victims: [Id], round: Round) -> Proposal? {
  proved require every id in at_best.helpers { not @catalog.held.holds(id) }
  proved require @catalog.can_drop_all(victims)
  proved require @catalog.just_covers(victims, @catalog.space_of(at_best.helpers) - @catalog.free())
  claim if result is some(proposal) {
    proposal.is_sound(@catalog, @ledger) and proposal.candidate.helpers == at_best.helpers
  }

  // The build can't count on a victim, and a tie goes to what's already built.
  helpers = at_best.helpers
  after = @catalog.held.plus(helpers).minus(victims)
  prove after == @catalog.held.without(victims).joined_by(helpers)
  loss = @ledger.loss(victims, @catalog.held, after)
  if loss > at_best.surplus() { return none }
  candidate = @appraiser().appraise(helpers, after)
  if loss > 0 and loss >= candidate.surplus() { return none }
  if not @appraiser().pays_in_every_part(candidate, after) { return none }

  // Nor can it count on a burden that it wouldn't rescue.
  doomed = round.burdens.flat_map(group => if @ledger.worth(group, after) < 0 { group } else { [] })
  if doomed.size > 0 and @appraiser().paying_case(helpers, after.minus(doomed)) is none {
    return none
  }

  // The end of the list would undo a rebuild that only wins by the upkeep that it isn't charged.
  if @appraiser().is_forgiven(helpers)
      and @appraiser().gain_on_record(helpers, after) < @ledger.worth(victims, @catalog.held) {
    return none
  }

  // The upkeep of its victims counts for it, but not that of burdens which would go without it too.
  relief = @relief(doomed, after) - @relief(round.burdens.join([]), @catalog.held)
  Proposal { candidate, victims, priority: candidate.surplus() - loss + relief }
}

// What it would gain to drop any of these helpers that a lineup has.
fn Planner.relief(self, ids: [Id], lineup: Lineup) -> Total {
  present = Set.of(ids.filter(id => lineup.has(id))).keys()
  max(-@ledger.worth(present, lineup), 0)
}
