// Ranks the builds that pay, so that the one which gains the most goes first. A tie goes to the
// smaller one.

import ./appraiser { Candidate }
import ./burdens { plain_burdens }
import ./catalog { Catalog }
import ./ledger { Ledger }
import ./lineup { Lineup }
import ./proposals { Look, Proposal, Proposer }
import ./units { Id, Total }
import ./valuation { Valuation }

// A set of helpers that's waiting to be considered, and the last estimate of its priority.
data Prospect {
  helpers: List<Id>,
  priority: Total,
  size: Total,

  // The turn of its round in which it was appraised, or 0 if it hasn't been.
  turn: Int,
}

fn comes_before(a: Prospect, b: Prospect) -> Bool {
  (-a.priority, a.size, a.helpers[..]) < (-b.priority, b.size, b.helpers[..])
}

// What's kept from one build to the next while a list of candidates is worked through.
pub type Round {
  look: Look,
  prospects: Heap<Prospect>,
  valuation: Valuation,
  burdens: List<List<Id>>,
  turn: Int = 0,
}

// The helpers that the round takes to be held when it values victims.
pub spec fn Round.lineup(self) -> Lineup { @valuation.lineup }

pub fn Round.new(catalog: Catalog, ledger: Ledger, candidates: [Candidate], look: Look) -> Round {
  claim result.lineup() == catalog.held

  // Victims may have more upkeep than savings, so a priority has no bound until it's weighed.
  var prospects = Heap<Prospect>()
  for candidate in candidates {
    unweighed = Prospect {
      helpers: candidate.helpers,
      priority: Total.max_value(),
      size: 0,
      turn: 0,
    }

    prospects.push(unweighed, comes_before)
  }

  valuation = Valuation.new(ledger, catalog.held)
  burdens = plain_burdens(catalog, ledger, valuation)
  Round { look, prospects, valuation, burdens }
}

// Takes out the prospect that ranks first, if any still repays its cost and is worth the space.
// Estimates go stale as builds start, so the leader is appraised afresh, and has to stay ahead.
// The caller has to carry out each proposal before it asks for the next.
pub fn Round.best_proposal(edit self, catalog: Catalog, ledger: Ledger) -> Proposal? {
  proved require @lineup() == catalog.held
  claim terminates
  claim if result is some(proposal) {
    proposal.is_sound(catalog, ledger)
      and catalog.held.becomes(@lineup(), proposal.victims, proposal.candidate.helpers)
  }

  droppable = catalog.droppable()
  @turn += 1
  while @prospects.pop(comes_before) is some(leader) {
    // A prospect is put back at most once in each turn.
    decreases @prospects.items().sum(each => if each.turn == @turn { 1 } else { 2 })

    helpers = catalog.held.missing(leader.helpers)
    proposer = Proposer {
      catalog,
      ledger,
      look: @look,
      droppable,
      valuation: @valuation,
      burdens: @burdens,
    }

    proposal = proposer.propose(helpers) else continue
    size = catalog.size_of(helpers)
    fresh = Prospect { helpers, priority: proposal.priority, size, turn: @turn }
    was_stale = leader.turn != @turn
    if was_stale and @prospects.peek() is some(rival) and comes_before(rival, fresh) {
      @prospects.push(fresh, comes_before)
      continue
    }

    @valuation.set_present(ledger, proposal.victims, false)
    @valuation.set_present(ledger, helpers, true)
    return proposal
  }

  none
}
