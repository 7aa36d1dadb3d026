// What the proofs know of a list of advice while it's being drafted.

part of adviser

// Following the advice takes this adviser to the later one, by steps that it may take.
spec fn Adviser.leads_to(self, advice: [Advice], later: Adviser) -> Bool {
  @catalog.may_become(later.catalog)
    and (every id: Id { later.ledger.upkeep_at(id) == @ledger.upkeep_at(id) })
    and savings_reported(advice) == @uncredited() - later.uncredited()
    and every step in advice { @may_advise(step) }
}

spec fn Adviser.may_advise(self, step: Advice) -> Bool {
  match step {
    :build(build) => build.savings > 0
      and @has_true_costs(build)
      and build.savings - build.upkeep >= build.build_cost
      and build.helpers.all_distinct(name => name)
    :drop(name, _) => every entry in @catalog.entries {
      entry.helper.name != name or entry.can_be_dropped()
    }
  }
}

proof fn joined(start: Adviser, first: [Advice], middle: Adviser, second: [Advice], end: Adviser) {
  require start.leads_to(first, middle), middle.leads_to(second, end)
  claim start.leads_to(first + second, end)

  prove every step in second { start.may_advise(step) } by {
    advisable_earlier(start, first, middle, step)
  }
}

proof fn advisable_earlier(start: Adviser, advice: [Advice], later: Adviser, step: Advice) {
  require start.leads_to(advice, later), later.may_advise(step)
  claim start.may_advise(step)

  if step is :build(build) {
    catalog.same_ids(start.catalog, later.catalog, build.helpers)
  }
}
