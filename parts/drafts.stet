// Reads a list of advice while it's being drafted, and takes its steps.

part of adviser

// A list of advice, and the adviser that's left once it has been followed.
data Draft { advice: List<Advice>, outcome: Adviser }

// A step that's still to be taken. Unlike advice, a build has no figures yet.
type Move = build(List<Id>) | drop(Id, DropReason)

fn drop_moves(ids: [Id], reason: DropReason) -> List<Move> {
  claim build_moves(result) == 0

  ids.map(id => Move.drop(id, reason))
}

// What the helpers that a draft ends up with would have saved, less their upkeep and its builds.
fn Draft.net_savings(self) -> Total {
  held = @outcome.catalog.held
  build_costs = @advice.sum(step => if step is :build(build) { build.build_cost } else { Total(0) })
  @outcome.ledger.worth(held.members(), held) - build_costs
}

fn Adviser.appraiser(self) -> Appraiser { Appraiser { catalog: @catalog, ledger: @ledger } }

fn count_builds(advice: [Advice]) -> Int { advice.count(step => step is :build(_)) }

fn Adviser.moves_in(self, advice: [Advice]) -> List<Move> {
  claim build_moves(result) == builds_among(advice)

  advice.map(step => match step {
    :build(build) => Move.build(@advised_ids(build))
    :drop(name, reason) => Move.drop(@advised_id(name), reason)
  })
}

fn Adviser.drops_in(self, advice: [Advice], reason: DropReason) -> List<Id> {
  claim result.all_distinct(id => id)
  claim every id, entry in @helpers() {
    result.has(id) == advice.has(:drop(entry.helper.name, reason))
  }

  claim if every step in advice { @may_advise(step) } { @catalog.can_drop_all(result) }

  var ids = List<Id>()
  for step in advice {
    if step is :drop(name, given) and given == reason { ids.push_unique(@advised_id(name)) }
  }

  ids
}

fn Adviser.builds_in(self, advice: [Advice]) -> List<List<Id>> {
  claim every ids in result {
    advice.any(step => step is :build(build) and ids == @catalog.ids_named(build.helpers))
  }

  claim every step in advice {
    if step is :build(build) { result.has(@catalog.ids_named(build.helpers)) }
  }

  claim if every step in advice { step is :drop(_, _) or @may_advise(step) } {
    every ids in result { ids.all_distinct(id => id) }
  }

  advice.filter_map(step => if step is :build(build) { @advised_ids(build) } else { none })
}

fn Adviser.advised_id(self, name: Str) -> Id {
  @catalog.id_of(name) catch _ { panic("advice only names known helpers") }
}

fn Adviser.advised_ids(self, build: Build) -> List<Id> {
  claim result == @catalog.ids_named(build.helpers)

  build.helpers.map(name => @advised_id(name))
}

// Makes these moves in order, on a copy. Each build is appraised afresh at its place, and is passed
// over unless it fits and pays there.
fn Adviser.replay(self, moves: [Move]) -> Draft {
  claim @leads_to(result.advice, result.outcome)
  claim builds_among(result.advice) <= build_moves(moves)

  var advice = List<Advice>(), outcome = copy self
  for at, move in moves {
    invariant builds_among(advice) <= build_moves(moves[..at])

    spec before = outcome
    taken = outcome.make_move(move, former: @catalog.held)
    proof joined(self, advice, before, taken, outcome)
    advice += taken
  }

  Draft { advice, outcome }
}

fn Adviser.make_move(edit self, move: Move, former: Lineup) -> List<Advice> {
  claim (old self).leads_to(result, self)
  claim builds_among(result) <= if move is :build(_) { 1 } else { 0 }

  match move {
    :drop(id, reason) => {
      if not @catalog.entries[id].can_be_dropped() { panic("a list drops a built helper once") }
      @drop_helpers([id], reason)
    }
    :build(wanted) => {
      helpers = @catalog.held.missing(wanted)
      if @catalog.size_of(helpers) > @catalog.free() { return [] }
      lineup = @catalog.held.plus(helpers)
      candidate = @appraiser().paying_case_after_drops(helpers, lineup, former) else return []
      prove @catalog.held.without([]) == @catalog.held
      [@start_build(candidate)]
    }
  }
}

fn Adviser.drop_helpers(edit self, ids: [Id], reason: DropReason) -> List<Advice> {
  proved require @catalog.can_drop_all(ids)
  claim result.size == ids.size
  claim every at, step in result { step == :drop(@catalog.name_of(ids[at]), reason) }
  claim @catalog.used == old @catalog.used - (old @catalog).space_of(ids)
  claim @catalog.entries.size == old @catalog.entries.size
  claim every id, entry in old @catalog.entries {
    @catalog.entries[id] == if ids.has(id) { Entry { ..entry, status: :absent } } else { entry }
  }

  claim (old self).leads_to(result, self)
  claim (old @catalog.held).becomes(@catalog.held, ids, [])

  var drops = List<Advice>()
  for id in ids {
    @catalog.release(id)
    drops.push(:drop(@catalog.name_of(id), reason))
  }

  drops
}

fn Adviser.start_build(edit self, candidate: Candidate) -> Advice {
  proved require @catalog.space_of(candidate.helpers) <= @catalog.free()
  proved require candidate.is_earned(@catalog, @ledger, [])
  claim result is :build(_) and (old self).leads_to([result], self)
  claim (old @catalog.held).becomes(@catalog.held, [], candidate.helpers)

  Candidate { helpers, savings, upkeep, build_cost } = candidate
  for at, id in helpers {
    invariant (old @catalog).space_of(helpers[at..]) <= @catalog.free()
    invariant @catalog.used == old @catalog.used + (old @catalog).space_of(helpers[..at])
    invariant helpers[..at].all_distinct(each => each) and (old self).may_build(helpers[..at])
    invariant every each, entry in old @catalog.entries {
      @catalog.entries[each].status == if helpers[..at].has(each) { :pending } else { entry.status }
    }

    @catalog.reserve(id)
  }

  prove @catalog.held == (old @catalog.held).without([]).joined_by(helpers)
  proof ledger.settled_misses_nothing(@ledger, old @catalog.held, @catalog.held.without(helpers))
  @ledger.give_credit(helpers, @catalog.held)
  names = helpers.map(id => @catalog.name_of(id))
  prove (old @catalog).ids_named(names) == helpers
  prove every id, entry in old @catalog.entries { names.has(entry.helper.name) == helpers.has(id) }
  :build(Build { helpers: names, savings, upkeep, build_cost })
}
