// Repairs a draft in which one step undoes the case for another. It finds the first fault, rewrites
// the list to end up with the helpers that would remedy it, and looks again.

part of adviser

// A limited list comes with the helpers that it may drop: those that the ordinary one does.
type ListKind = ordinary | limited(List<Id>)

data Repair {
  // The draft once it has no faults, or none if they never came to an end.
  sound: Draft?,

  // The helpers whose builds were left out along the way.
  left_out: List<Id>,
}

fn Adviser.repair(self, take draft: Draft, kind: ListKind) -> Repair {
  proved require @leads_to(draft.advice, draft.outcome)

  spec most_builds = builds_among(old draft.advice)
  claim if result.sound is some(sound) {
    @may_return(sound) and (kind is :ordinary or builds_among(sound.advice) <= most_builds)
  }

  claim terminates

  // Nearly every remedy takes a helper out of the list, so this many are ample.
  var left_out = List<Id>()
  for _ in 0..=2 * @catalog.entries.size {
    // Only an ordinary rewrite can add a build, so a limited list stays within its limit.
    invariant kind is :ordinary or builds_among(draft.advice) <= most_builds

    remedy = match kind {
      :ordinary => @ordinary_remedy(draft)
      :limited(eligible) => @limited_remedy(draft, eligible)
    }

    lineup = remedy else return Repair { sound: draft, left_out }
    left_out += lineup.missing(@builds_in(draft.advice).join([]))
    Draft { advice, outcome } = match kind {
      :ordinary => @rewrite_ordinary(draft, lineup)
      :limited(_) => @rewrite_limited(draft, lineup)
    }

    draft = @with_true_reasons(advice, outcome)
  }

  Repair { sound: none, left_out }
}

// If an ordinary list has a fault, returns the helpers that it should end up with instead.
fn Adviser.ordinary_remedy(self, draft: Draft) -> Lineup? {
  proved require @leads_to(draft.advice, draft.outcome)
  claim if result is some(lineup) { @catalog.can_reach(lineup) } else { @may_return(draft) }
  claim terminates

  // In a rewritten list, such a helper just stays.
  Draft { advice, outcome } = draft
  if rebuilds_a_drop(advice) { return outcome.catalog.held }

  review = @hindsight(draft)
  if review.leave_out_unrepaid() is some(lineup) { return lineup }
  if review.spare_non_burden() is some(lineup) { return lineup }

  // Any victim that still fits is a burden, and a rewritten list gives that as its reason.
  if outcome.has_room_for_a_victim(advice) { return outcome.catalog.held }

  // A build is only weighed against its victims once they're the right ones.
  if review.trade_victims(@catalog.droppable()) is some(lineup) { return lineup }
  review.undo_outweighed_build()
}

// The same for a limited list, which may only drop the eligible helpers. It gives up drops before
// builds, since a build may need the helper that's spared.
fn Adviser.limited_remedy(self, draft: Draft, eligible: [Id]) -> Lineup? {
  proved require @leads_to(draft.advice, draft.outcome)
  claim if result is none { @may_return(draft) }
  claim terminates

  Draft { advice, outcome } = draft
  if rebuilds_a_drop(advice) { return outcome.catalog.held }

  // The ordinary list may start with the victims of all its builds, too many to spare one by one.
  review = @hindsight(draft)
  if outcome.has_room_for_a_victim(advice) { return review.spare_needless_victims() }

  review.spare_earner()
    else review.trade_victims(@catalog.droppable().filter(id => eligible.has(id)))
    else review.leave_out_unrepaid()
    else review.undo_outweighed_build()
    else review.undo_outweighed_group()
}

fn Adviser.hindsight(self, draft: Draft) -> Hindsight {
  proved require @leads_to(draft.advice, draft.outcome) and builds_nothing_it_drops(draft.advice)
  claim every helpers in result.builds {
    helpers.all_distinct(id => id)
      and result.catalog.held.holds_all(helpers)
      and @may_build(helpers)
  }

  claim every lineup: Lineup {
    result.fits(lineup) == (@catalog.space_in(lineup) <= @budget())
  }

  claim every lineup: Lineup {
    if result.fits(lineup) and result.loses_only_builds(lineup) { @catalog.can_reach(lineup) }
  }

  claim if result.is_all_repaid() and result.has_room_only_for_losers() {
    @may_return(draft) or not draft.outcome.has_no_room_for_victims(draft.advice)
  }

  Draft { advice, outcome } = draft
  prove every names: List<Text> {
    outcome.catalog.ids_named(names) == @catalog.ids_named(names)
  } by {
    catalog.same_ids(@catalog, outcome.catalog, names)
  }

  review = Hindsight {
    catalog: outcome.catalog,
    ledger: outcome.ledger,
    builds: @builds_in(advice),
    victims: @drops_in(advice, :for_space),
    burdens: @drops_in(advice, :for_upkeep),
  }

  prove if review.is_all_repaid() {
    outcome.every_helper_repays(advice) and outcome.every_build_repays(advice)
  } by {
    all_repaid(outcome, advice, review)
  }

  review
}

fn rebuilds_a_drop(advice: [Advice]) -> Bool {
  claim result or builds_nothing_it_drops(advice)

  advice.any(step => {
    :drop(name, _) = step else return false
    advice.any(other => other is :build(build) and build.helpers.has(name))
  })
}

fn Adviser.has_room_for_a_victim(self, advice: [Advice]) -> Bool {
  claim result or @has_no_room_for_victims(advice)

  advice.any(step => step is :drop(name, :for_space) and @has_room_for(name))
}

fn Adviser.has_room_for(self, name: Str) -> Bool {
  @catalog.entries[@advised_id(name)].helper.size <= @catalog.free()
}

// The drops all come first, since an early build may now need the space of a late one. So builds
// are credited with what they save after those. Any that no longer pay at their place may need each
// other, so they're tried once more as one build at the end.
fn Adviser.rewrite_ordinary(self, faulty: Draft, lineup: Lineup) -> Draft {
  proved require @catalog.can_reach(lineup)  // So no build is passed over for lack of room.
  claim @leads_to(result.advice, result.outcome)

  burdens = @drops_in(faulty.advice, :for_upkeep)
  dropped = lineup.missing(@catalog.droppable())
  var moves = drop_moves(dropped.filter(id => not burdens.has(id)), :for_space)
  moves += drop_moves(dropped.filter(id => burdens.has(id)), :for_upkeep)
  for helpers in @builds_in(faulty.advice) + [lineup.members()] {
    moves.push(:build(helpers.filter(id => lineup.has(id))))
  }

  @replay(moves)
}

// This stays close to the ordinary list. A build is kept or held back whole, and the steps keep
// their order after any new drops, unless a build then needs the space of a later drop.
fn Adviser.rewrite_limited(self, faulty: Draft, lineup: Lineup) -> Draft {
  claim @leads_to(result.advice, result.outcome)
  claim builds_among(result.advice) <= builds_among(faulty.advice)

  var moves = drop_moves(lineup.missing(faulty.outcome.catalog.droppable()), :for_space)
  moves += @moves_in(faulty.advice).filter(move => match move {
    :build(helpers) => lineup.has_all(helpers)
    :drop(id, _) => not lineup.has(id)
  })

  in_order = @replay(moves)
  if in_order.advice.size == moves.size { return in_order }
  @replay(moves.sorted_by(move => move is :build(_)))
}

fn Adviser.with_true_reasons(self, kept: [Advice], take outcome: Adviser) -> Draft {
  proved require @leads_to(kept, outcome)
  claim @leads_to(result.advice, result.outcome)
  claim builds_among(result.advice) == builds_among(kept)

  reworded = kept.map(step => outcome.with_true_reason(step))
  prove every entry in @helpers() { status_after(reworded, entry) == status_after(kept, entry) }
  prove savings_reported(reworded) == savings_reported(kept)
  proof same_space_taken(self, kept, reworded)
  Draft { advice: reworded, outcome }
}

// A helper that would earn its keep beside those that are left is only dropped for its space, and a
// burden that there's room for is only dropped for its upkeep.
fn Adviser.with_true_reason(self, step: Advice) -> Advice {
  claim result == step
    or (step is :drop(dropped, _) and result is :drop(name, _) and name == dropped)

  :drop(name, _) = step else return step
  if not would_be_burden(@catalog, @ledger, [@advised_id(name)]) { return :drop(name, :for_space) }
  if @has_room_for(name) { :drop(name, :for_upkeep) } else { step }
}
