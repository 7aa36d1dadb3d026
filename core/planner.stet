// Chooses what to do next. It only reads the catalog and the ledger.

import ./catalog { Catalog }
import ./ledger { Ledger }
import ./lineup { Lineup }
import ./units { Id, Total }

pub data Planner { catalog: read Catalog, ledger: read Ledger }

// The case for building a set of absent helpers.
pub data Candidate { helpers: List<Id>, savings: Total, upkeep: Total, build_cost: Total }

fn Candidate.surplus(self) -> Total { @savings - @upkeep - @build_cost }

fn Candidate.pays(self) -> Bool { @savings > @upkeep and @surplus() >= 0 }

// The build that gains the most, if any repays its cost and fits.
pub fn Planner.best_build(self) -> Candidate? {
  for candidate in @paying_candidates() {
    if @catalog.size_of(candidate.helpers) <= @catalog.free() { return candidate }
  }

  none
}

// The sets of helpers that would repay their cost if space were free, largest surplus first.
fn Planner.paying_candidates(self) -> List<Candidate> {
  sets = @ledger.missing_sets(@catalog.held)
  var paying = sets.filter_map(helpers => @justify(helpers, @catalog.held.plus(helpers)))
  paying.sort_by(candidate => (-candidate.surplus(), @catalog.size_of(candidate.helpers)))
  paying
}

// The case for building helpers as part of a lineup, if it repays their cost. Each of them has to
// add at least its own cost too, or a poor helper could be built on the savings of a good one.
fn Planner.justify(self, helpers: [Id], lineup: Lineup) -> Candidate? {
  candidate = @appraise(helpers, lineup)
  if not candidate.pays() { return none }
  if helpers.size > 1 and not helpers.all(id => @appraise([id], lineup).pays()) { return none }
  candidate
}

fn Planner.appraise(self, helpers: [Id], lineup: Lineup) -> Candidate {
  Candidate {
    helpers,
    savings: @ledger.missed_by(helpers, lineup),
    upkeep: @ledger.upkeep(helpers),
    build_cost: @catalog.build_cost_of(helpers),
  }
}
