// Repairs a draft in which one step undoes the case for another.

part of adviser

// Mends a draft's faults one at a time, and notes the helpers that it leaves out for them.
fn Adviser.corrected(self, take draft: Draft, edit left_out: Set<Id>) -> Draft? {
  proved require @leads_to(draft.advice, draft.outcome)
  claim if result is some(sound) { @may_return(sound) }
  claim terminates

  for _ in 0..=@max_corrections() {
    lineup = @ordinary_remedy(draft) else return draft
    left_out.extend(lineup.missing(@builds_in(draft.advice).join([])))
    draft = @rewritten(draft.advice, lineup)
  }

  none
}

// Nearly every correction takes a helper out of the list, so this many is ample.
fn Adviser.max_corrections(self) -> Int { 2 * @catalog.entries.size }

// If an ordinary list has a fault, returns the helpers that it should end up with instead.
fn Adviser.ordinary_remedy(self, draft: Draft) -> Lineup? {
  proved require @leads_to(draft.advice, draft.outcome)
  claim if result is some(lineup) { @catalog.can_reach(lineup) } else { @may_return(draft) }
  claim terminates

  // In a rewritten list, such a helper just stays.
  Draft { advice, outcome } = draft
  if rebuilds_a_drop(advice) { return outcome.catalog.held }

  review = @hindsight(draft)
  if review.leave_out_unrepaid() is some(lineup) { return lineup }
  if review.spare_non_burden() is some(lineup) { return lineup }

  // Any victim that still fits is a burden, and a rewritten list gives that as its reason.
  if outcome.has_room_for_a_victim(advice) { return outcome.catalog.held }

  // A build is only weighed against its victims once they're the right ones.
  review.trade_victims(@catalog.droppable()) else review.undo_outweighed_build()
}

// The same for a limited list, which may only drop the eligible helpers. It gives up drops before
// builds, since a build may need the helper that's spared.
fn Adviser.limited_remedy(self, draft: Draft, eligible: [Id]) -> Lineup? {
  proved require @leads_to(draft.advice, draft.outcome)
  claim if result is none { @may_return(draft) }
  claim terminates

  Draft { advice, outcome } = draft
  if rebuilds_a_drop(advice) { return outcome.catalog.held }

  // The ordinary list may start with the victims of all its builds, too many to spare one by one.
  review = @hindsight(draft)
  if outcome.has_room_for_a_victim(advice) { return review.spare_needless_victims() }

  review.spare_earner()
    else review.trade_victims(@catalog.droppable().filter(id => eligible.has(id)))
    else review.leave_out_unrepaid()
    else review.undo_outweighed_build()
    else review.undo_outweighed_group()
}

fn Adviser.hindsight(self, draft: Draft) -> Hindsight {
  proved require @leads_to(draft.advice, draft.outcome) and builds_nothing_it_drops(draft.advice)
  claim every helpers in result.builds {
    helpers.all_distinct(id => id)
      and result.catalog.held.holds_all(helpers)
      and @may_build(helpers)
  }

  claim every lineup: Lineup {
    result.fits(lineup) == (@catalog.space_in(lineup) <= @budget())
  }

  claim if result.is_all_repaid() and result.has_room_only_for_losers() {
    @may_return(draft) or not draft.outcome.has_no_room_for_victims(draft.advice)
  }

  Draft { advice, outcome } = draft
  prove every names: List<Text> {
    outcome.catalog.ids_named(names) == @catalog.ids_named(names)
  } by {
    catalog.same_ids(@catalog, outcome.catalog, names)
  }

  review = Hindsight {
    catalog: outcome.catalog,
    ledger: outcome.ledger,
    builds: @builds_in(advice),
    victims: @drops_in(advice, :for_space),
    burdens: @drops_in(advice, :for_upkeep),
  }

  prove if review.is_all_repaid() {
    outcome.every_helper_repays(advice) and outcome.every_build_repays(advice)
  } by {
    all_repaid(outcome, advice, review)
  }

  review
}

fn rebuilds_a_drop(advice: [Advice]) -> Bool {
  claim result or builds_nothing_it_drops(advice)

  advice.any(step => {
    :drop(name, _) = step else return false
    advice.any(other => other is :build(build) and build.helpers.has(name))
  })
}

fn Adviser.has_room_for_a_victim(self, advice: [Advice]) -> Bool {
  claim result or @has_no_room_for_victims(advice)

  advice.any(step => step is :drop(name, :for_space) and @has_room_for(name))
}

fn Adviser.has_room_for(self, name: Str) -> Bool {
  @catalog.entries[@advised_id(name)].helper.size <= @catalog.free()
}

fn Adviser.rewritten(self, advice: [Advice], lineup: Lineup) -> Draft {
  proved require @catalog.can_reach(lineup) and every step in advice { @may_advise(step) }
  claim @leads_to(result.advice, result.outcome)

  var outcome = copy self
  kept = outcome.move_to(lineup, advice)
  @with_true_reasons(kept, outcome)
}

fn Adviser.with_true_reasons(self, kept: [Advice], take outcome: Adviser) -> Draft {
  proved require @leads_to(kept, outcome)
  claim @leads_to(result.advice, result.outcome)
  claim builds_among(result.advice) == builds_among(kept)

  reworded = kept.map(step => outcome.with_true_reason(step))
  prove every entry in @helpers() { status_after(reworded, entry) == status_after(kept, entry) }
  prove savings_reported(reworded) == savings_reported(kept)
  proof same_space_taken(self, kept, reworded)
  Draft { advice: reworded, outcome }
}

// A helper that would earn its keep beside those that are left is only dropped for its space, and a
// burden that there's room for is only dropped for its upkeep.
fn Adviser.with_true_reason(self, step: Advice) -> Advice {
  claim result == step
    or (step is :drop(dropped, _) and result is :drop(name, _) and name == dropped)

  :drop(name, _) = step else return step
  if not would_be_burden(@catalog, @ledger, [@advised_id(name)]) { return :drop(name, :for_space) }
  if @has_room_for(name) { :drop(name, :for_upkeep) } else { step }
}

// Takes those of a draft's steps that lead to a lineup. The drops all come first, since an early
// build may now need the space of a late one. Each build is appraised afresh. Those that no longer
// pay at their place may need each other, so they're tried once more as one build at the end.
fn Adviser.move_to(edit self, lineup: Lineup, draft: [Advice]) -> List<Advice> {
  proved require @catalog.can_reach(lineup) and every step in draft { @may_advise(step) }
  claim (old self).leads_to(result, self)

  former = copy @catalog.held
  burdens = @drops_in(draft, :for_upkeep)
  var advice = @drop_helpers(lineup.plus(burdens).missing(@catalog.droppable()), :for_space)
  advice += @drop_helpers(lineup.missing(@catalog.droppable()), :for_upkeep)

  for drafted in @builds_in(draft) + [lineup.members()] {
    invariant lineup.includes(@catalog.held)
    invariant (old self).leads_to(advice, self)

    helpers = @catalog.held.missing(drafted).filter(id => lineup.has(id))
    prove drafted.all_distinct(id => id)  // This steadies the next step.
    prove @catalog.held.lacking(drafted).all_distinct(id => id)
    candidate = @appraiser().paying_case_after_drops(helpers, @catalog.held.plus(helpers), former)
      else continue
    prove @catalog.space_in(lineup) == (old @catalog).space_in(lineup)
    proof lemmas.room_for_the_rest(@catalog, lineup, helpers)

    // The drops have all been made, so the build is appraised with no victims.
    prove @catalog.held.without([]) == @catalog.held
    spec before = self
    build = @start_build(candidate)
    proof joined(old self, advice, before, [build], self)
    advice.push(build)
  }

  advice
}
