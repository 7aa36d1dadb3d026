// What the proofs know of a list of advice while it's being drafted.

part of adviser

// Following the advice takes this adviser to the later one, by steps that it may take.
spec fn Adviser.leads_to(self, advice: [Advice], later: Adviser) -> Bool {
  @catalog.may_become(later.catalog)
    and savings_reported(advice) == @uncredited() - later.uncredited()
    and every step in advice { @may_advise(step) }
}

spec fn Adviser.may_advise(self, step: Advice) -> Bool {
  match step {
    :build(build) => build.savings > 0
      and build.savings - build.upkeep >= build.build_cost
      and build.helpers.all_distinct(name => name)
    :drop(name, _) => every entry in @catalog.entries {
      entry.helper.name != name or entry.can_be_dropped()
    }
  }
}

proof fn joined(start: Adviser, first: [Advice], middle: Adviser, second: [Advice], end: Adviser) {
  require start.leads_to(first, middle), middle.leads_to(second, end)
  claim start.leads_to(first + second, end)
}
