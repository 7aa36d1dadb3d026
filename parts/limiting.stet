// Cuts the ordinary list short, for a call that has a limit on builds.

part of adviser

// If none of a list's first builds can be given, the next ones are tried. Otherwise each call might
// find the same list again, and never get past its start.
fn Adviser.shortened(self, advice: [Advice], limit: BuildLimit) -> Draft {
  claim @may_return(result) and builds_among(result.advice) <= limit
  claim terminates

  eligible = @drops_in(advice, :for_space) + @drops_in(advice, :for_upkeep)
  start = @mended(portion(advice, skipped: 0, limit), eligible)
  if limit == 0 or count_builds(start.advice) > 0 { return start }
  for skipped in limit..count_builds(advice) by limit {
    later = @mended(portion(advice, skipped, limit), eligible)
    if count_builds(later.advice) > 0 { return later }
  }

  // The drops that come with a build in the list, or the builds beside it, may be what ruins it.
  for step in advice {
    :build(build) = step else continue
    if @by_itself(build, start.advice, eligible) is some(lone) { return lone }
  }

  start
}

// One build with at most one victim, and with these other drops unless they'd rule it out.
fn Adviser.by_itself(self, build: Build, drops: [Advice], eligible: [Id]) -> Draft? {
  claim if result is some(draft) { @may_return(draft) and builds_among(draft.advice) <= 1 }
  claim terminates

  victims = try lone_victim(@appraiser(), @advised_ids(build), eligible)
  steps = @drops_for_space(victims) + [Advice.build(build)]
  others = drops.filter(step => step is :drop(name, _) and not victims.has(@advised_id(name)))
  for attempt in [steps + others, steps] {
    draft = @mended(attempt, eligible)
    if count_builds(draft.advice) > 0 { return draft }
  }

  none
}

// The builds that follow the skipped ones, up to the limit, with the drops that come before the
// last of them and the remaining drops for upkeep.
fn portion(advice: [Advice], skipped: Int, limit: BuildLimit) -> List<Advice> {
  claim builds_among(result) <= limit

  var steps = List<Advice>(), place = -skipped
  for step in advice {
    invariant builds_among(steps) <= max(min(place, limit), 0)

    is_kept = match step {
      :build(_) => 0 <= place < limit
      :drop(_, reason) => place < limit or reason == :for_upkeep
    }

    if is_kept { steps.push(step) }
    if step is :build(_) { place += 1 }
  }

  steps
}

// A step may only have been right beside one that's held back, and then it's held back too. Its
// victims may be traded for the eligible helpers, which are those that the whole list drops.
fn Adviser.mended(self, steps: [Advice], eligible: [Id]) -> Draft {
  claim @may_return(result) and builds_among(result.advice) <= builds_among(steps)
  claim terminates

  var draft = @followed(steps)
  for _ in 0..=@max_corrections() {
    lineup = @limited_remedy(draft, eligible) else return draft
    draft = @cut_down(draft, lineup)
  }

  Draft { advice: [], outcome: self }
}

// Keeps the steps that lead to a lineup, after any new drops that it takes. They stay in order,
// unless a build then needs a later drop.
fn Adviser.cut_down(self, faulty: Draft, lineup: Lineup) -> Draft {
  claim @leads_to(result.advice, result.outcome)
  claim builds_among(result.advice) <= builds_among(faulty.advice)

  var steps = @drops_for_space(lineup.missing(faulty.outcome.catalog.droppable()))
  steps += faulty.advice.filter(step => match step {
    :build(build) => lineup.has_all(@advised_ids(build))
    :drop(name, _) => not lineup.has(@advised_id(name))
  })

  var draft = @followed(steps)
  if draft.advice.size < steps.size {
    draft = @followed(steps.sorted_by(step => step is :build(_)))
  }

  Draft { advice: kept, outcome } = take draft
  @with_true_reasons(kept, outcome)
}

// Takes some of a list's steps, in the order given.
fn Adviser.followed(self, steps: [Advice]) -> Draft {
  claim @leads_to(result.advice, result.outcome)
  claim builds_among(result.advice) <= builds_among(steps)

  var advice = List<Advice>(), outcome = copy self
  for at, step in steps {
    invariant builds_among(advice) <= builds_among(steps[..at])

    spec before = outcome
    taken = outcome.take_step(step, former: @catalog.held)
    proof joined(self, advice, before, taken, outcome)
    advice += taken
  }

  Draft { advice, outcome }
}

// A build is appraised afresh, and passed over unless it fits and pays now.
fn Adviser.take_step(edit self, step: Advice, former: Lineup) -> List<Advice> {
  claim (old self).leads_to(result, self)
  claim builds_among(result) <= if step is :build(_) { 1 } else { 0 }

  match step {
    :drop(name, reason) => {
      id = @advised_id(name)
      if not @catalog.entries[id].can_be_dropped() { panic("a list drops a built helper once") }
      @drop_helpers([id], reason)
    }
    :build(build) => {
      helpers = @advised_ids(build)
      if @catalog.size_of(helpers) > @catalog.free() { return [] }
      candidate = @appraiser().paying_case_after_drops(helpers, @catalog.held.plus(helpers), former)
        else return []
      prove @catalog.held.without([]) == @catalog.held
      [@start_build(candidate)]
    }
  }
}
