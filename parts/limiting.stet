// Cuts the ordinary list short, for a call that has a limit on builds. It tries the list's first
// builds, then each later batch of them, and then each build by itself.

part of adviser

// If none of a list's first builds can be given, the next ones are tried. Otherwise each call might
// find the same list again, and never get past its start.
fn Adviser.limited_list(self, ordinary: [Advice], limit: BuildLimit) -> Draft {
  claim @may_return(result) and builds_among(result.advice) <= limit
  claim terminates

  moves = @moves_in(ordinary)
  eligible = @drops_in(ordinary, :for_space) + @drops_in(ordinary, :for_upkeep)
  start = @limited_draft(portion(moves, skipped: 0, limit), eligible)
  if limit == 0 or count_builds(start.advice) > 0 { return start }
  for skipped in limit..count_builds(ordinary) by limit {
    later = @limited_draft(portion(moves, skipped, limit), eligible)
    if count_builds(later.advice) > 0 { return later }
  }

  // The drops that come with a build in the list, or the builds beside it, may be what ruins it.
  drops = @moves_in(start.advice)
  for move in moves {
    :build(helpers) = move else continue
    if @lone_build(helpers, drops, eligible) is some(lone) { return lone }
  }

  start
}

// The builds that follow the skipped ones, up to the limit, with the drops that come before the
// last of them and the remaining drops for upkeep.
fn portion(moves: [Move], skipped: Int, limit: BuildLimit) -> List<Move> {
  claim build_moves(result) <= limit

  var kept = List<Move>(), place = -skipped
  for move in moves {
    invariant build_moves(kept) <= max(min(place, limit), 0)

    is_kept = match move {
      :build(_) => 0 <= place < limit
      :drop(_, reason) => place < limit or reason == :for_upkeep
    }

    if is_kept { kept.push(move) }
    if move is :build(_) { place += 1 }
  }

  kept
}

// One build with at most one victim, and with these other drops unless they'd rule it out.
fn Adviser.lone_build(self, helpers: [Id], drops: [Move], eligible: [Id]) -> Draft? {
  claim if result is some(draft) { @may_return(draft) and builds_among(draft.advice) <= 1 }
  claim terminates

  victims = try lone_victim(@appraiser(), helpers, eligible)
  moves = drop_moves(victims, :for_space) + [Move.build(helpers)]
  others = drops.filter(move => move is :drop(id, _) and not victims.has(id))
  for attempt in [moves + others, moves] {
    draft = @limited_draft(attempt, eligible)
    if count_builds(draft.advice) > 0 { return draft }
  }

  none
}

// What can be given of some of the ordinary list's moves. One may only have been right beside a
// move that's held back, and then it's held back too.
fn Adviser.limited_draft(self, moves: [Move], eligible: [Id]) -> Draft {
  claim @may_return(result) and builds_among(result.advice) <= build_moves(moves)
  claim terminates

  Repair { sound, .. } = @repair(@replay(moves), :limited(eligible))
  sound else Draft { advice: [], outcome: self }
}
