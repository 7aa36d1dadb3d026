// What each helper in a lineup is worth, kept up to date as the lineup changes.

import ./ledger { Ledger }
import ./lineup { Lineup }
import ./tally { Tally }
import ./units { Id, Total }

// For each helper, `savings` has what nothing else in the lineup could bring. If there's a
// rival, it leaves out what that would bring too.
pub type Valuation { pub readonly lineup: Lineup, rival: Lineup? = none, savings: List<Total> }

pub fn Valuation.new(ledger: Ledger, take lineup: Lineup) -> Valuation {
  claim result.lineup == old lineup

  var savings = List.filled(lineup.is_present.size, Total(0))
  for _, tally in ledger.tallies { add_shares(edit savings, tally, lineup, floor: 0, sign: 1) }
  Valuation { lineup, savings }
}

// Only the helpers of a tally's best plan make any difference to it, and only above the floor.
fn add_shares(edit savings: List<Total>, tally: Tally, lineup: Lineup, floor: Total, sign: Int) {
  at = tally.best_plan(lineup) else return
  best = tally.lines[at]
  if best.saving <= floor { return }
  for id in best.helpers {
    next = tally.lines[at + 1..].first_where(
      line => lineup.has_all(line.helpers) and not line.helpers.has(id)
    )
    savings[id] += sign * (best.saving - max(next?.saving else 0, floor))
  }
}

fn Valuation.floor(self, tally: Tally) -> Total {
  if @rival is some(rival) { tally.saving(rival) } else { 0 }
}

// Values the helpers that may go against a rival lineup, of the kept ones and these absent ones.
// Those lower the worth of their duplicates, but don't raise that of their partners.
pub fn Valuation.set_rival(edit self, ledger: Ledger, kept: Lineup, ids: [Id]) {
  rival = kept.plus(ids)
  ledger.each_tally(ids, tally => {
    (before, after) = (@floor(tally), tally.saving(rival))
    if before == after { return }
    add_shares(edit @savings, tally, @lineup, before, sign: -1)
    add_shares(edit @savings, tally, @lineup, after, sign: 1)
  })

  @rival = rival
}

// Adds or removes helpers.
pub fn Valuation.set_present(edit self, ledger: Ledger, ids: [Id], is_present: Bool) {
  claim if is_present { (old @lineup).becomes(@lineup, [], ids) }
  claim if not is_present { (old @lineup).becomes(@lineup, ids, []) }

  @revalue(ledger, ids, if is_present { @lineup.plus(ids) } else { @lineup.minus(ids) })
}

pub fn Valuation.set_lineup(edit self, ledger: Ledger, take next: Lineup) {
  claim @lineup == old next

  @revalue(ledger, @lineup.differences(next), next)
}

// Revisits only the tallies that name a helper which has come or gone.
fn Valuation.revalue(edit self, ledger: Ledger, changed: [Id], take next: Lineup) {
  ledger.each_tally(changed, tally => {
    floor = @floor(tally)
    add_shares(edit @savings, tally, @lineup, floor, sign: -1)
    add_shares(edit @savings, tally, next, floor, sign: 1)
  })

  @lineup = next
}

pub fn Valuation.worth(self, ledger: Ledger, id: Id) -> Total { @savings[id] - ledger.upkeep([id]) }

// Whether some helpers of the lineup are together worth more than another. For one, `savings` rules
// out most pairs far faster than the ledger does.
pub fn Valuation.outweighs(self, ledger: Ledger, ids: [Id], other: Id) -> Bool {
  if ids is [id] and @worth(ledger, id) <= @worth(ledger, other) { return false }
  ledger.worth(ids, @lineup) > ledger.worth([other], @lineup)
}
