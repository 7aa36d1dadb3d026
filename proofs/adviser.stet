// What the proofs know of a list of advice while it's being drafted.

part of adviser

// Following the advice takes this adviser to the later one, by steps that it may take.
spec fn Adviser.leads_to(self, advice: [Advice], later: Adviser) -> Bool {
  @catalog.may_become(later.catalog)
    and reports_changes(advice, @helpers(), later.helpers())
    and @fits_at_each_step(advice)
    and later.catalog.used == @catalog.used + @space_taken(advice)
    and (every id: Id { later.ledger.upkeep_at(id) == @ledger.upkeep_at(id) })
    and (every id: Id { later.ledger.due_at(id) == @ledger.due_at(id) })
    and savings_reported(advice) == @uncredited() - later.uncredited()
    and every step in advice { @may_advise(step) }
}

// The draft leads on from this adviser, and has no fault left.
spec fn Adviser.may_return(self, draft: Draft) -> Bool {
  @leads_to(draft.advice, draft.outcome)
    and draft.outcome.every_helper_repays(draft.advice)
    and draft.outcome.every_build_repays(draft.advice)
    and draft.outcome.has_no_room_for_victims(draft.advice)
    and draft.outcome.has_room_only_for_burdens(draft.advice)
    and builds_nothing_it_drops(draft.advice)
}

spec fn Adviser.may_advise(self, step: Advice) -> Bool {
  match step {
    :build(build) => build.savings > 0
      and @has_true_costs(build)
      and @may_build(@catalog.ids_named(build.helpers))
      and build.savings - build.upkeep >= build.build_cost
      and build.helpers.all_distinct(name => name)
    :drop(name, _) => any entry in @catalog.entries {
      entry.helper.name == name and entry.can_be_dropped()
    }
  }
}

spec fn Adviser.may_build(self, ids: [Id]) -> Bool {
  every id in ids {
    @catalog.entries.get(id) is some(entry) and (entry.status == :absent or entry.can_be_dropped())
  }
}

spec fn build_moves(moves: [Move]) -> Int { moves.count(move => move is :build(_)) }

proof fn joined(start: Adviser, first: [Advice], middle: Adviser, second: [Advice], end: Adviser) {
  require start.leads_to(first, middle), middle.leads_to(second, end)
  claim start.leads_to(first + second, end)

  fits_joined(start, first, middle, second)
  prove every step in second { start.may_advise(step) }
}

proof fn fits_joined(start: Adviser, first: [Advice], middle: Adviser, second: [Advice]) {
  require start.catalog.may_become(middle.catalog)
  require middle.catalog.used == start.catalog.used + start.space_taken(first)
  require start.fits_at_each_step(first), middle.fits_at_each_step(second)
  claim start.fits_at_each_step(first + second)
  claim start.space_taken(first + second) == start.space_taken(first) + middle.space_taken(second)

  prove every step in second { start.growth(step) == middle.growth(step) } by {
    same_growth(start, middle, step)
  }
}

proof fn same_growth(start: Adviser, later: Adviser, step: Advice) {
  require start.catalog.may_become(later.catalog)
  claim start.growth(step) == later.growth(step)

  match step {
    :build(build) => catalog.same_ids(start.catalog, later.catalog, build.helpers)
    :drop(name, _) => catalog.same_ids(start.catalog, later.catalog, [name])
  }
}

proof fn same_space_taken(adviser: Adviser, advice: [Advice], reworded: [Advice]) {
  require reworded.size == advice.size, adviser.fits_at_each_step(advice)
  require every at, step in advice { adviser.growth(reworded[at]) == adviser.growth(step) }
  claim adviser.fits_at_each_step(reworded)
  claim adviser.space_taken(reworded) == adviser.space_taken(advice)
}

// A limit on the length of a list, since each build uses up some credit.
spec fn Adviser.steps_left(self) -> Int {
  @uncredited() + @catalog.entries.count(entry => entry.status == :built)
}

proof fn steps_run_out(start: Adviser, advice: [Advice], end: Adviser) {
  require start.leads_to(advice, end), advice.size > 0
  claim end.steps_left() < start.steps_left()

  prove savings_reported(advice) >= if advice[0] is :build(_) { 1 } else { 0 }
}

proof fn all_repaid(adviser: Adviser, advice: [Advice], review: Hindsight) {
  require identical(review.catalog, adviser.catalog), identical(review.ledger, adviser.ledger)
  require every step in advice {
    if step is :build(build) {
      ids = adviser.catalog.ids_named(build.helpers)
      review.is_repaid(ids) and every id in ids { review.is_repaid([id]) }
    }
  }

  claim adviser.every_helper_repays(advice) and adviser.every_build_repays(advice)
}
