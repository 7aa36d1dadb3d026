// The terms that the claims in adviser.stet are written in.

part of adviser

spec fn Adviser.knows(self, name: Str) -> Bool {
  @helpers().any(entry => entry.helper.name == name)
}

// Every pinned helper is still pinned, and is still built if it was.
spec fn keeps_pinned(before: [Entry], after: [Entry]) -> Bool {
  after.size >= before.size and every id, entry in before {
    if entry.is_pinned {
      after[id].helper.name == entry.helper.name
        and after[id].is_pinned
        and (entry.status != :built or after[id].status == :built)
    }
  }
}

// The missed savings that are left to give as credit, whatever is built.
spec fn Adviser.uncredited(self) -> Int { @ledger.uncredited() }

spec fn cost_for(id: Int, charges: [(Id, Cost)]) -> Int {
  charges.sum(charge => if charge.0 == id { charge.1 } else { 0 })
}

spec fn upkeep_for(name: Str, upkeep: [Upkeep]) -> Int {
  upkeep.sum(each => if each.helper == name { each.cost } else { 0 })
}

// A helper that has become absent owes no upkeep, and any other owes what it did.
spec fn Adviser.forgives_only_absences(self, before: Adviser) -> Bool {
  every id: Id {
    became_absent = before.catalog.held.holds(id) and not @catalog.held.holds(id)
    @ledger.due_at(id) == (if became_absent { 0 } else { before.ledger.due_at(id) })
      and @ledger.upkeep_at(id) == before.ledger.upkeep_at(id)
  }
}

// One helper is gone. The rest keep their order, statuses and pins, and both figures for upkeep.
spec fn Adviser.has_lost_only(self, removed: Int, before: Adviser) -> Bool {
  @helpers().size == before.helpers().size - 1 and every id, entry in @helpers() {
    old_id = if id < removed { id } else { id + 1 }
    entry == before.helpers()[old_id]
      and @ledger.due_at(id) == before.ledger.due_at(old_id)
      and @ledger.upkeep_at(id) == before.ledger.upkeep_at(old_id)
  }
}

spec fn builds_among(advice: [Advice]) -> Int { advice.count(step => step is :build(_)) }

spec fn savings_reported(advice: [Advice]) -> Int {
  advice.sum(step => if step is :build(build) { build.savings } else { 0 })
}

spec fn Adviser.has_true_costs(self, build: Build) -> Bool {
  ids = @catalog.ids_named(build.helpers)
  build.upkeep == @ledger.due_from(ids) and build.build_cost == @catalog.cost_of(ids)
}

spec fn builds_are_repaid(advice: [Advice]) -> Bool {
  every step in advice {
    if step is :build(build) { build.savings - build.upkeep >= build.build_cost }
  }
}

// Each helper that the advice builds saves something that the other built and pending helpers
// wouldn't, and that saving, less its upkeep, covers its build cost.
spec fn Adviser.every_helper_repays(self, advice: [Advice]) -> Bool {
  every step in advice {
    every id, entry in @helpers() {
      if step is :build(build) and build.helpers.has(entry.helper.name) {
        net_saving = @ledger.worth_of([id], @catalog.held)
        net_saving + @ledger.upkeep_at(id) > 0 and net_saving >= entry.helper.build_cost
      }
    }
  }
}

// What each build saves that the other built and pending helpers wouldn't, less the upkeep of its
// helpers, covers their build costs together.
spec fn Adviser.every_build_repays(self, advice: [Advice]) -> Bool {
  every step in advice {
    if step is :build(build) {
      ids = @catalog.ids_named(build.helpers)
      @ledger.worth_of(ids, @catalog.held) >= @catalog.cost_of(ids)
    }
  }
}

// Someone who follows the advice in order is never over the budget.
spec fn Adviser.fits_at_each_step(self, advice: [Advice]) -> Bool {
  every done in 0..=advice.size { @catalog.used + @space_taken(advice[..done]) <= @budget() }
}

spec fn Adviser.space_taken(self, advice: [Advice]) -> Int { advice.sum(step => @growth(step)) }

spec fn Adviser.growth(self, step: Advice) -> Int {
  match step {
    :build(build) => @catalog.space_of(@catalog.ids_named(build.helpers))
    :drop(name, _) => -@catalog.space_of(@catalog.ids_named([name]))
  }
}

// No helper that the advice drops for space would fit in the space that's left.
spec fn Adviser.has_no_room_for_victims(self, advice: [Advice]) -> Bool {
  every step in advice {
    every entry in @helpers() {
      if step is :drop(name, :for_space) and entry.helper.name == name {
        @space_used() + entry.helper.size > @budget()
      }
    }
  }
}

// Any helper that the advice drops, and that would fit in the space that's left, would cost more in
// upkeep than it saved beside the built and pending helpers.
spec fn Adviser.has_room_only_for_burdens(self, advice: [Advice]) -> Bool {
  every step in advice {
    every id, entry in @helpers() {
      if step is :drop(name, _) and entry.helper.name == name {
        @space_used() + entry.helper.size > @budget()
          or @ledger.worth_of([id], @catalog.held.joined_by([id])) < 0
      }
    }
  }
}

// The space that pinned and pending helpers take.
spec fn Adviser.space_fixed(self) -> Int { @helpers().sum(entry => entry.space_fixed()) }

spec fn Adviser.can_reconcile(self, existing: [Text], building: [Text]) -> Bool {
  survey.is_credible(@catalog, existing, building)
    and @space_fixed_by(existing, building) <= @budget()
}

// The space of the pinned helpers that exist, and of those that are still being built.
spec fn Adviser.space_fixed_by(self, existing: [Text], building: [Text]) -> Int {
  @helpers().sum(entry => {
    Entry { ..entry, status: survey.reported(entry.helper.name, existing, building) }.space_fixed()
  })
}

// What the advice builds is now pending, what it drops is absent, and the rest are as they were.
spec fn reports_changes(advice: [Advice], before: [Entry], after: [Entry]) -> Bool {
  after.size == before.size
    and every id, entry in before { after[id].status == status_after(advice, entry) }
}

spec fn status_after(advice: [Advice], entry: Entry) -> Status {
  if advice.any(step => step is :build(build) and build.helpers.has(entry.helper.name)) {
    return :pending
  }

  if advice.any(step => step is :drop(name, _) and name == entry.helper.name) { return :absent }
  entry.status
}

spec fn sets_status(name: Str, status: Status, before: [Entry], after: [Entry]) -> Bool {
  after.size == before.size and every id, entry in before {
    after[id] == if entry.helper.name == name { Entry { ..entry, status } } else { entry }
  }
}

spec fn reports_drops(advice: [Advice], before: [Entry], after: [Entry]) -> Bool {
  reports_changes(advice, before, after) and every step in advice { step is :drop(_, :for_space) }
}

spec fn builds_nothing_it_drops(advice: [Advice]) -> Bool {
  every step in advice {
    every other in advice {
      if step is :drop(name, _) and other is :build(build) { not build.helpers.has(name) }
    }
  }
}

spec fn drops_only_built_and_unpinned(advice: [Advice], entries: [Entry]) -> Bool {
  every step in advice {
    if step is :drop(name, _) {
      entries.any(entry => entry.helper.name == name) and every entry in entries {
        if entry.helper.name == name { entry.status == :built and not entry.is_pinned }
      }
    }
  }
}
