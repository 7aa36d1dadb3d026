// Repairs a draft in which one step undoes the case for another.

part of adviser

// Mends a draft's faults one at a time, and notes the helpers that it leaves out for them.
fn Adviser.corrected(self, take draft: Draft, edit left_out: Set<Id>) -> Draft? {
  proved require @leads_to(draft.advice, draft.outcome)
  claim if result is some(sound) { @may_return(sound) }
  claim terminates

  for _ in 0..=@max_corrections() {
    lineup = @correction(draft) else return draft
    left_out.extend(lineup.missing(@builds_in(draft.advice).join([])))
    draft = @rewritten(draft.advice, lineup)
  }

  none
}

// Nearly every correction takes a helper out of the list, so this many is ample.
fn Adviser.max_corrections(self) -> Int { 2 * @catalog.entries.size }

// If a draft has a fault, returns the helpers that it should end up with instead. One that's cut
// short is only held to the rules that must always hold, so that it stays close to the whole list.
fn Adviser.correction(self, draft: Draft, is_cut_short: Bool = false) -> Lineup? {
  proved require @leads_to(draft.advice, draft.outcome)
  claim if result is some(lineup) { @catalog.can_reach(lineup) } else { @may_return(draft) }
  claim terminates

  Draft { advice, outcome } = draft
  planner = outcome.planner()
  held = outcome.catalog.held
  proof lemmas.held_space_is_used(outcome.catalog)
  prove every lineup: Lineup {
    @catalog.space_in(lineup) == outcome.catalog.space_in(lineup)
  }

  // In a rewritten list, such a helper just stays.
  if rebuilds_a_drop(advice) { return held }

  prove every names: List<Text> {
    outcome.catalog.ids_named(names) == @catalog.ids_named(names)
  } by {
    catalog.same_ids(@catalog, outcome.catalog, names)
  }

  builds = @builds_in(advice)
  prove every helpers in builds { held.holds_all(helpers) and @may_build(helpers) }
  if hindsight.unrepaid(planner, builds) is some(ids) {
    proof lemmas.fewer_helpers(outcome.catalog, held, ids)
    return held.minus(ids)
  }

  proof all_repaid(outcome, advice)
  burdens = @drops_in(advice, :for_upkeep)
  dropped = @drops_in(advice, :for_space) + burdens
  if dropped.is_empty() { return none }
  if hindsight.worth_sparing(planner, dropped, is_cut_short) is some(ids) {
    proof lemmas.more_helpers(outcome.catalog, held, ids)
    return held.plus(ids)
  }

  // Any victim that still fits is a burden, and a rewritten list gives that as its reason.
  if outcome.has_room_for_a_victim(advice) { return held }

  prove @may_return(draft)

  // A build is only weighed against its victims once they're the right ones.
  if not is_cut_short {
    traded = planner.traded_up(@catalog.droppable().filter(id => not burdens.has(id)))
    if traded != held { return traded }
  }

  hindsight.outweighed(planner, builds, dropped)
}

fn rebuilds_a_drop(advice: [Advice]) -> Bool {
  claim result or builds_nothing_it_drops(advice)

  advice.any(step => {
    :drop(name, _) = step else return false
    advice.any(other => other is :build(build) and build.helpers.has(name))
  })
}

fn Adviser.has_room_for_a_victim(self, advice: [Advice]) -> Bool {
  claim result or @has_no_room_for_victims(advice)

  advice.any(step => step is :drop(name, :for_space) and @has_room_for(name))
}

fn Adviser.has_room_for(self, name: Str) -> Bool {
  @catalog.entries[@advised_id(name)].helper.size <= @catalog.free()
}

fn Adviser.rewritten(self, advice: [Advice], lineup: Lineup) -> Draft {
  proved require @catalog.can_reach(lineup) and every step in advice { @may_advise(step) }
  claim @leads_to(result.advice, result.outcome)

  var outcome = copy self
  kept = outcome.move_to(lineup, advice)
  @with_true_reasons(kept, outcome)
}

fn Adviser.with_true_reasons(self, kept: [Advice], take outcome: Adviser) -> Draft {
  proved require @leads_to(kept, outcome)
  claim @leads_to(result.advice, result.outcome)
  claim builds_among(result.advice) == builds_among(kept)

  reworded = kept.map(step => outcome.with_true_reason(step))
  prove every entry in @helpers() { status_after(reworded, entry) == status_after(kept, entry) }
  prove savings_reported(reworded) == savings_reported(kept)
  proof same_space_taken(self, kept, reworded)
  Draft { advice: reworded, outcome }
}

// A helper that would earn its keep beside those that are left is only dropped for its space, and a
// burden that there's room for is only dropped for its upkeep.
fn Adviser.with_true_reason(self, step: Advice) -> Advice {
  claim result == step
    or (step is :drop(dropped, _) and result is :drop(name, _) and name == dropped)

  :drop(name, _) = step else return step
  if not would_be_burden(@catalog, @ledger, [@advised_id(name)]) { return :drop(name, :for_space) }
  if @has_room_for(name) { :drop(name, :for_upkeep) } else { step }
}

// Takes those of a draft's steps that lead to a lineup. The drops all come first, since an early
// build may now need the space of a late one. Each build is appraised afresh. Those that no longer
// pay at their place may need each other, so they're tried once more as one build at the end.
fn Adviser.move_to(edit self, lineup: Lineup, draft: [Advice]) -> List<Advice> {
  proved require @catalog.can_reach(lineup) and every step in draft { @may_advise(step) }
  claim (old self).leads_to(result, self)

  former = copy @catalog.held
  burdens = @drops_in(draft, :for_upkeep)
  var advice = @drop_helpers(lineup.plus(burdens).missing(@catalog.droppable()), :for_space)
  advice += @drop_helpers(lineup.missing(@catalog.droppable()), :for_upkeep)

  for drafted in @builds_in(draft) + [lineup.members()] {
    invariant lineup.includes(@catalog.held)
    invariant (old self).leads_to(advice, self)

    helpers = @catalog.held.missing(drafted).filter(id => lineup.has(id))
    prove drafted.all_distinct(id => id)  // This steadies the next step.
    prove @catalog.held.lacking(drafted).all_distinct(id => id)
    candidate = @appraiser().paying_case_after_drops(helpers, @catalog.held.plus(helpers), former)
      else continue
    prove @catalog.space_in(lineup) == (old @catalog).space_in(lineup)
    proof lemmas.room_for_the_rest(@catalog, lineup, helpers)

    // The drops have all been made, so the build is appraised with no victims.
    prove @catalog.held.without([]) == @catalog.held
    spec before = self
    build = @start_build(candidate)
    proof joined(old self, advice, before, [build], self)
    advice.push(build)
  }

  advice
}
