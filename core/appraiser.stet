// Works out whether a build would repay its cost. It takes no account of space.

import ./catalog { Catalog }
import ./ledger { Ledger }
import ./lineup { Lineup }
import ./units { Id, Total }

pub data Appraiser { catalog: read Catalog, ledger: read Ledger }

// The case for building a set of absent helpers. `upkeep` is what the build is charged.
pub data Candidate { helpers: List<Id>, savings: Total, upkeep: Total, build_cost: Total }

pub fn Candidate.surplus(self) -> Total { @savings - @upkeep - @build_cost }

pub fn Candidate.pays(self) -> Bool { @savings > @upkeep and @surplus() >= 0 }

// The figures are those of the ledger and the catalog, with the victims gone, and cover the cost.
pub spec fn Candidate.is_earned(self, catalog: Catalog, ledger: Ledger, victims: [Id]) -> Bool {
  lineup = catalog.held.without(victims).joined_by(@helpers)
  @savings == ledger.missed_with(lineup) - ledger.missed_with(lineup.without(@helpers))
    and @upkeep == ledger.due_from(@helpers)
    and @build_cost == catalog.cost_of(@helpers)
    and @savings - @upkeep >= @build_cost
    and @savings > 0
    and @helpers.size > 0
}

pub fn Appraiser.appraise(self, helpers: [Id], lineup: Lineup) -> Candidate {
  Candidate {
    helpers,
    savings: @ledger.missed_by(helpers, lineup),
    upkeep: @ledger.upkeep_due(helpers),
    build_cost: @catalog.build_cost_of(helpers),
  }
}

// What these helpers of a lineup gain on the whole record, once they've been paid for.
pub fn Appraiser.gain(self, helpers: [Id], lineup: Lineup) -> Total {
  @ledger.worth(helpers, lineup) - @catalog.build_cost_of(helpers)
}

pub fn Appraiser.is_forgiven(self, helpers: [Id]) -> Bool {
  @ledger.upkeep_due(helpers) < @ledger.upkeep(helpers)
}

// A build's credit shows this already, unless there's upkeep that it isn't charged. The end of the
// list checks it too, but correcting a draft for hundreds of rebuilds would take minutes.
fn Appraiser.repays_on_record(self, helpers: [Id], lineup: Lineup) -> Bool {
  not @is_forgiven(helpers) or @gain(helpers, lineup) >= 0
}

pub fn Appraiser.pays(self, helpers: [Id], lineup: Lineup) -> Bool {
  @appraise(helpers, lineup).pays() and @repays_on_record(helpers, lineup)
}

// The case for building helpers as part of a lineup, if it repays their cost. When a list is
// rewritten, `former` has the helpers that were held before its drops.
pub fn Appraiser.justify(
  self,
  helpers: [Id],
  lineup: Lineup,
  former: Lineup? = none,
) -> Candidate? {
  candidate = @appraise(helpers, lineup)
  if candidate.pays() and @stands_up(helpers, lineup, former) { candidate } else { none }
}

// What a build needs besides credit. It has to repay its cost on the whole record, and each of its
// helpers has to repay its own, or a poor one could be built on the savings of a good one.
pub fn Appraiser.stands_up(self, helpers: [Id], lineup: Lineup, former: Lineup? = none) -> Bool {
  @repays_on_record(helpers, lineup)
    and (helpers.size == 1 or helpers.all(id => @pays_its_share(id, lineup, former)))
}

// A trade may leave one of a build's helpers to take over from a victim, which brings it no credit.
fn Appraiser.pays_its_share(self, id: Id, lineup: Lineup, former: Lineup?) -> Bool {
  var share = @appraise([id], lineup)
  if former is some(before) {
    share.savings += @ledger.loss([id], before, lineup.minus([id]))
      - @ledger.loss([id], before, lineup)
  }

  share.pays() and @repays_on_record([id], lineup)
}

// The sets of helpers that would repay their cost beside these partners, if space were free.
pub fn Appraiser.paying(self, sets: Set<List<Id>>, partners: Lineup) -> List<Candidate> {
  claim every candidate in result { sets.has(candidate.helpers) }

  fixed = @catalog.fixed()
  sets.filter_map(helpers => {
    lineup = partners.plus(helpers)
    candidate = @appraise(helpers, lineup)
    if not candidate.pays() { return none }
    if @stands_up(helpers, lineup) { return candidate }

    // A member that a built helper's plan outdoes may be needed once that helper has been dropped.
    if @justify(helpers, fixed.plus(helpers)) is some(alone) { return alone }
    for plan in @ledger.plans_for(helpers, lineup) {
      if not helpers.all(id => plan.has(id)) { continue }
      if @justify(helpers, fixed.plus(plan)) is some(with_partners) { return with_partners }
    }

    none
  })
}
