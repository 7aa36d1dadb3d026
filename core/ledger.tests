import random

test "shapes that have faded away take no memory, and the rest can still be found" {
  var ledger = Ledger.new()
  for _ in 0..2 { ledger.open_account() }
  nothing = Lineup { is_present: [false, false] }
  ledger.record([Offer { helpers: [0], saving: 1 }], nothing)
  for saving in [30, 50] { ledger.record([Offer { helpers: [1], saving }], nothing) }
  expect ledger.tallies.size == 2

  ledger.fade()
  expect ledger.tallies.size == 1
  expect ledger.missed_by([0], nothing.plus([0])) == 0
  expect ledger.missed_by([1], nothing.plus([1])) == 40
}

// The audit's costs are so large that halving never rounds or forgets. Here they're small, and the
// model is a ledger that has no index and forgets nothing.

const helper_sets: List<List<Id>> = [[], [0], [1], [2], [0, 1], [0, 2], [1, 2], [0, 1, 2]]

data PlainPlan { helpers: List<Id>, saving: Int = 0, missed: Int = 0 }

data PlainLedger {
  shapes: Map<Shape, List<PlainPlan>> = Map(),
  upkeep: List<Int> = [0, 0, 0],
  upkeep_due: List<Int> = [0, 0, 0],
}

fn most(plans: [PlainPlan], lineup: Lineup, amount: fn(PlainPlan) -> Int) -> Int {
  plans.filter(plan => lineup.has_all(plan.helpers)).map(amount).max() else 0
}

fn PlainLedger.record(edit self, offers: [Offer], held: Lineup) {
  ranked = offers.sorted_by(offer => (-offer.saving, offer.helpers[..]))
  saved = ranked.first_where(offer => held.has_all(offer.helpers))?.saving else 0
  blank = ranked.map(offer => PlainPlan { helpers: offer.helpers })
  for at, edit plan in @shapes.get_or_insert(ranked.map(offer => offer.helpers), blank) {
    plan.saving += ranked[at].saving
    plan.missed += max(ranked[at].saving - saved, 0)
  }
}

fn PlainLedger.give_credit(edit self, held: Lineup) {
  for _, edit plans in @shapes {
    credit = most(plans, held, plan => plan.missed)
    for edit plan in plans { plan.missed = max(plan.missed - credit, 0) }
  }
}

fn PlainLedger.fade(edit self) {
  for edit upkeep in @upkeep { upkeep >>= 1 }
  for edit upkeep in @upkeep_due { upkeep >>= 1 }
  for _, edit plans in @shapes {
    for edit plan in plans {
      (plan.saving, plan.missed) = (plan.saving >> 1, plan.missed >> 1)
    }
  }
}

fn PlainLedger.total(self, lineup: Lineup, amount: fn(PlainPlan) -> Int) -> Int {
  @shapes.values().sum(plans => most(plans, lineup, amount))
}

fn PlainLedger.expect_same(self, ledger: Ledger, held: Lineup) {
  expect ledger.tallies.size == @shapes.count((_, plans) => plans.any(plan => plan.saving > 0))
  for ids in helper_sets {
    (lineup, rest) = (held.plus(ids), held.minus(ids))
    missed = @total(lineup, plan => plan.missed) - @total(rest, plan => plan.missed)
    saving = @total(lineup, plan => plan.saving) - @total(rest, plan => plan.saving)
    upkeep = ids.sum(id => @upkeep[id])
    expect ledger.missed_by(ids, lineup) == missed
    expect ledger.upkeep(ids) == upkeep
    expect ledger.upkeep_due(ids) == ids.sum(id => @upkeep_due[id])
    expect ledger.worth(ids, lineup) == saving - upkeep
  }
}

test "a ledger agrees with a plain one as its evidence fades" (seed: u32) {
  var rng = random.new(seed), ledger = Ledger.new(), model = PlainLedger {}
  var held = Lineup { is_present: [false, false, false] }
  for _ in 0..3 { ledger.open_account() }
  for _ in 0..60 {
    ids = helper_sets[rng.below(helper_sets.size)]
    match rng.below(10) {
      0 | 1 => {
        ledger.fade()
        model.fade()
      }
      2 => for id in ids {
        upkeep = rng.below(20)
        ledger.charge(id, upkeep)
        model.upkeep[id] += upkeep
        model.upkeep_due[id] += upkeep
      }
      3 => {
        newcomers = held.missing(ids)
        held = held.plus(newcomers)
        ledger.give_credit(newcomers, held)
        model.give_credit(held)
      }
      4 | 5 => {
        held = held.minus(ids)
        ledger.note_absent(ids)
        for id in ids { model.upkeep_due[id] = 0 }
      }
      else => {
        offers = List.filled_by(rng.below(4), _ => {
          Offer { helpers: helper_sets[rng.below(helper_sets.size)], saving: 1 + rng.below(12) }
        })

        ledger.record(offers, held)
        model.record(offers, held)
      }
    }

    model.expect_same(ledger, held)
  }
}
