// Works out whether a build would repay its cost. It takes no account of space.
//
// There are three tests, and each includes the one before it:
// - `credit_covers_cost` looks only at the build's credit, and the upkeep that it's charged.
// - `pays_as_a_whole` also looks at the whole record, which may have upkeep that isn't charged.
// - `pays_in_every_part` also asks that of each helper by itself. A build has to pass this one.

import ./catalog { Catalog }
import ./ledger { Ledger }
import ./lineup { Lineup }
import ./units { Id, Total }

pub data Appraiser { catalog: read Catalog, ledger: read Ledger }

// The case for building a set of absent helpers. `upkeep` is what the build is charged.
pub data Candidate { helpers: List<Id>, savings: Total, upkeep: Total, build_cost: Total }

pub fn Candidate.surplus(self) -> Total { @savings - @upkeep - @build_cost }

pub fn Candidate.credit_covers_cost(self) -> Bool { @savings > @upkeep and @surplus() >= 0 }

// The figures are those of the ledger and the catalog, with the victims gone, and cover the cost.
pub spec fn Candidate.is_earned(self, catalog: Catalog, ledger: Ledger, victims: [Id]) -> Bool {
  lineup = catalog.held.without(victims).joined_by(@helpers)
  @savings == ledger.missed_with(lineup) - ledger.missed_with(lineup.without(@helpers))
    and @upkeep == ledger.due_from(@helpers)
    and @build_cost == catalog.cost_of(@helpers)
    and @savings - @upkeep >= @build_cost
    and @savings > 0
    and @helpers.size > 0
}

pub fn Appraiser.appraise(self, helpers: [Id], lineup: Lineup) -> Candidate {
  Candidate {
    helpers,
    savings: @ledger.missed_by(helpers, lineup),
    upkeep: @ledger.upkeep_due(helpers),
    build_cost: @catalog.build_cost_of(helpers),
  }
}

// What these helpers of a lineup gain on the whole record, once they've been paid for.
pub fn Appraiser.gain_on_record(self, helpers: [Id], lineup: Lineup) -> Total {
  @ledger.worth(helpers, lineup) - @catalog.build_cost_of(helpers)
}

// Whether these helpers have recorded upkeep that a build of them isn't charged.
pub fn Appraiser.is_forgiven(self, helpers: [Id]) -> Bool {
  @ledger.upkeep_due(helpers) < @ledger.upkeep(helpers)
}

// Credit is enough to show this, unless some upkeep is forgiven. The end of the list checks it too,
// but repairing a draft for hundreds of rebuilds would take minutes.
pub fn Appraiser.pays_as_a_whole(self, candidate: Candidate, lineup: Lineup) -> Bool {
  candidate.credit_covers_cost()
    and (not @is_forgiven(candidate.helpers) or @gain_on_record(candidate.helpers, lineup) >= 0)
}

// Each helper has to repay its own cost, or a poor one could be built on the savings of a good one.
pub fn Appraiser.pays_in_every_part(self, candidate: Candidate, lineup: Lineup) -> Bool {
  @pays_by_shares(candidate, lineup, id => @appraise([id], lineup))
}

fn Appraiser.pays_by_shares(
  self,
  whole: Candidate,
  lineup: Lineup,
  share_of: fn(Id) -> Candidate,
) -> Bool {
  if not @pays_as_a_whole(whole, lineup) { return false }
  whole.helpers.size == 1 or whole.helpers.all(id => @pays_as_a_whole(share_of(id), lineup))
}

// The case for building helpers as part of a lineup, if it pays in every part.
pub fn Appraiser.paying_case(self, helpers: [Id], lineup: Lineup) -> Candidate? {
  candidate = @appraise(helpers, lineup)
  if @pays_in_every_part(candidate, lineup) { candidate } else { none }
}

// The same, once helpers have been dropped from a former lineup. A trade may leave one of a build's
// helpers to take over from a victim. That brings no credit, but counts toward its own cost.
pub fn Appraiser.paying_case_after_drops(
  self,
  helpers: [Id],
  lineup: Lineup,
  former: Lineup,
) -> Candidate? {
  candidate = @appraise(helpers, lineup)
  pays = @pays_by_shares(candidate, lineup, id => {
    var share = @appraise([id], lineup)
    share.savings += @ledger.loss([id], former, lineup.minus([id]))
      - @ledger.loss([id], former, lineup)
    share
  })

  if pays { candidate } else { none }
}

// The sets of helpers that would repay their cost beside these partners, if space were free.
pub fn Appraiser.paying(self, sets: Set<List<Id>>, partners: Lineup) -> List<Candidate> {
  claim every candidate in result { sets.has(candidate.helpers) }

  fixed = @catalog.fixed()
  sets.filter_map(helpers => {
    lineup = partners.plus(helpers)
    candidate = @appraise(helpers, lineup)
    if not candidate.credit_covers_cost() { return none }
    if @pays_in_every_part(candidate, lineup) { return candidate }

    // A member that a built helper's plan outdoes may be needed once that helper has been dropped.
    if @paying_case(helpers, fixed.plus(helpers)) is some(alone) { return alone }
    for plan in @ledger.plans_for(helpers, lineup) {
      if not helpers.all(id => plan.has(id)) { continue }
      if @paying_case(helpers, fixed.plus(plan)) is some(with_partners) { return with_partners }
    }

    none
  })
}
