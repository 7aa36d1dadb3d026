// The changes of state behind the public calls, other than `advise`.

part of adviser

fn Adviser.snapshot(self) -> Snapshot {
  Snapshot {
    budget: @catalog.budget,
    half_life: @half_life,
    requests_since_fade: @requests_since_fade,
    is_advised: @is_advised,
    entries: @catalog.entries,
    balances: @ledger.balances(),
    tallies: @ledger.tally_lines(),
  }
}

// Anyone can make a checksum, so nothing in a snapshot is taken on trust.
fn Adviser.from_snapshot(snapshot: Snapshot) -> Adviser? {
  claim never panics
  claim if result is some(restored) { restored.snapshot() == snapshot }

  Snapshot { requests_since_fade, is_advised, .. } = snapshot
  half_life = try HalfLife.of(snapshot.half_life)
  if not (0 <= requests_since_fade <= half_life and snapshot.has_headroom()) { return none }
  known = try Catalog.restore(snapshot.budget, snapshot.entries)
  evidence = try Ledger.restore(snapshot.balances, snapshot.tallies, known.held)
  Adviser { catalog: known, ledger: evidence, half_life, requests_since_fade, is_advised }
}

fn Adviser.charge(edit self, charges: [(Id, Cost)]) {
  claim every id: Id {
    @ledger.due_at(id) == (old @ledger).due_at(id) + cost_for(id, charges)
      and @ledger.upkeep_at(id) == (old @ledger).upkeep_at(id) + cost_for(id, charges)
  }

  for (id, cost) in charges { @ledger.charge(id, cost) }
}

// This comes before a request is recorded, so that the next advice sees all of its savings.
fn Adviser.count_request(edit self) {
  claim @uncredited() <= (old self).uncredited()

  if @requests_since_fade == @half_life {
    @ledger.fade()
    @requests_since_fade = 0
  }

  @requests_since_fade += 1
}

fn Adviser.id_with_status(self, name: Str, expected: Status) -> Id {
  id = @catalog.id_of(name)
  status = @catalog.entries[id].status
  if status != expected { fail Refusal.wrong_status(name, status) }
  id
}

fn Adviser.mark_built(edit self, id: Id) {
  @ledger.note_built(id)
  @catalog.finish(id)
  @is_advised = false
}

fn Adviser.mark_absent(edit self, id: Id) {
  @ledger.note_absent([id])
  @catalog.release(id)
  @is_advised = false
}

fn Adviser.mark_adopted(edit self, id: Id) {
  proved require @catalog.size_at(id) <= @catalog.free()

  @catalog.reserve(id)
  proof ledger.settled_misses_nothing(@ledger, old @catalog.held, @catalog.held.without([id]))
  @ledger.give_credit([id], @catalog.held)
  @mark_built(id)
}

fn Adviser.shortage(self, take crowded: Lineup, eligible: [Id], shortfall: Total) -> Shortage {
  Shortage { catalog: @catalog, ledger: @ledger, crowded, eligible, shortfall }
}

fn Adviser.make_room(edit self, shortfall: Int, eligible: [Id]) -> List<Advice> {
  proved require @catalog.can_drop_all(eligible) and eligible.all_distinct(id => id)

  victims = @shortage(@catalog.held, eligible, shortfall).choose_victims()
  @ledger.note_absent(victims)
  @drop_helpers(victims, :for_space)
}

fn Adviser.release_all_but(edit self, kept: Lineup) {
  claim @forgives_only_absences(old self) and @uncredited() == (old self).uncredited()
  claim @helpers().size == (old self).helpers().size
  claim every id, entry in (old self).helpers() {
    @helpers()[id] == if kept.holds(id) { entry } else { Entry { ..entry, status: :absent } }
  }

  for id in 0..@catalog.entries.size {
    if @catalog.held.has(id) and not kept.has(id) { @mark_absent(id) }
  }
}

fn Adviser.mark_existing(edit self, existing: Lineup, kept: Lineup) {
  proved require @catalog.space_in(kept) <= @budget() and kept.includes(@catalog.held)
  claim @forgives_only_absences(old self) and @uncredited() <= (old self).uncredited()
  claim @helpers().size == (old self).helpers().size
  claim every id, entry in (old self).helpers() {
    is_built = existing.holds(id) and kept.holds(id)
    @helpers()[id] == if is_built { Entry { ..entry, status: :built } } else { entry }
  }

  for id in 0..@catalog.entries.size {
    invariant @catalog.space_in(kept) <= @budget() and kept.includes(@catalog.held)

    if not (existing.has(id) and kept.has(id)) { continue }
    match @catalog.entries[id].status {
      :absent => {
        proof lemmas.room_for_the_rest(@catalog, kept, [id])
        @mark_adopted(id)
      }
      :pending => @mark_built(id)
      :built => {}
    }
  }
}

fn Adviser.drops_for_space(self, ids: [Id]) -> List<Advice> {
  claim builds_among(result) == 0 and result.size == ids.size
  claim every at, step in result { step == :drop(@catalog.name_of(ids[at]), :for_space) }

  ids.map(id => Advice.drop(@catalog.name_of(id), :for_space))
}
