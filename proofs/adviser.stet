// What the proofs know of a list of advice while it's being drafted.

part of adviser

// Following the advice takes this adviser to the later one, by steps that it may take.
spec fn Adviser.leads_to(self, advice: [Advice], later: Adviser) -> Bool {
  @catalog.may_become(later.catalog)
    and reports_changes(advice, @helpers(), later.helpers())
    and identical(later.left_out, @left_out)
    and (every id: Id { later.ledger.upkeep_at(id) == @ledger.upkeep_at(id) })
    and savings_reported(advice) == @uncredited() - later.uncredited()
    and every step in advice { @may_advise(step) }
}

spec fn Adviser.may_advise(self, step: Advice) -> Bool {
  match step {
    :build(build) => build.savings > 0
      and @has_true_costs(build)
      and @may_build(@catalog.ids_named(build.helpers))
      and build.savings - build.upkeep >= build.build_cost
      and build.helpers.all_distinct(name => name)
    :drop(name, _) => any entry in @catalog.entries {
      entry.helper.name == name and entry.can_be_dropped()
    }
  }
}

spec fn Adviser.may_build(self, ids: [Id]) -> Bool {
  ids.size > 0 and every id in ids { id < @catalog.entries.size and not @left_out.has(id) }
}

spec fn Adviser.count_outside(self, ids: Set<Id>) -> Int {
  claim result >= 0

  range_list(0, @catalog.entries.size).sum(id => if ids.has(id) { 0 } else { 1 })
}

proof fn joined(start: Adviser, first: [Advice], middle: Adviser, second: [Advice], end: Adviser) {
  require start.leads_to(first, middle), middle.leads_to(second, end)
  claim start.leads_to(first + second, end)
  claim if is_draft(first) and is_draft(second) { is_draft(first + second) }

  drafts_joined(first, second)
  prove every step in second { start.may_advise(step) } by {
    advisable_earlier(start, first, middle, step)
  }
}

proof fn advisable_earlier(start: Adviser, advice: [Advice], later: Adviser, step: Advice) {
  require start.leads_to(advice, later), later.may_advise(step)
  claim start.may_advise(step)

  if step is :build(build) {
    catalog.same_ids(start.catalog, later.catalog, build.helpers)
  }
}

spec fn has_drop_before_build(advice: [Advice]) -> Bool {
  any at, step in advice {
    step is :build(_) and any earlier in 0..at { advice[earlier] is :drop(_, _) }
  }
}

spec fn has_victims(advice: [Advice]) -> Bool { advice.any(step => step is :drop(_, :for_space)) }

// Unless some build comes after a drop, the advice has no drop that could be needless.
spec fn is_draft(advice: [Advice]) -> Bool {
  has_drop_before_build(advice) or (not has_victims(advice) and builds_nothing_it_drops(advice))
}

proof fn drafts_joined(first: [Advice], second: [Advice]) {
  claim if has_drop_before_build(first) or has_drop_before_build(second) {
    has_drop_before_build(first + second)
  }

  claim if first.any(step => step is :drop(_, _)) and second.any(step => step is :build(_)) {
    has_drop_before_build(first + second)
  }
}

// A limit on the length of a list, since each build uses up some credit.
spec fn Adviser.steps_left(self) -> Int {
  @uncredited() + @catalog.entries.count(entry => entry.status == :built)
}

proof fn steps_run_out(start: Adviser, advice: [Advice], end: Adviser) {
  require start.leads_to(advice, end), advice.size > 0
  claim end.steps_left() < start.steps_left()

  prove savings_reported(advice) >= if advice[0] is :build(_) { 1 } else { 0 }
}

proof fn fewer_outside(adviser: Adviser, before: Set<Id>, added: Id, after: Set<Id>) {
  require every id in before { after.has(id) }
  claim adviser.count_outside(after) <= adviser.count_outside(before)
  claim if added < adviser.catalog.entries.size and after.has(added) and not before.has(added) {
    adviser.count_outside(after) < adviser.count_outside(before)
  }
}
