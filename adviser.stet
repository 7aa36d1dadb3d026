// Decides which indexes or precomputed results to build and drop as a workload shifts, by tracking
// the savings that each would have brought.

pub module

part parts/bookkeeping, parts/drafts, parts/limiting, parts/repair, parts/search, parts/terms
part proofs/adviser

import ./core/appraiser { Appraiser, Candidate }
import ./core/burdens { worst_burdens, would_be_burden }
import ./core/catalog { Catalog }
import ./core/hindsight { Hindsight }
import ./core/ledger { Ledger, Offer }
import ./core/lemmas
import ./core/lineup { Lineup }
import ./core/proposals { Look, Proposal }
import ./core/ranking { Round }
import ./core/saving { Snapshot }
import ./core/survey { Survey }
import ./core/teams
import ./core/units { Id }
import ./core/victims { Shortage, lone_victim }

pub type Cost = units.Cost
pub type Space = units.Space
pub type Total = units.Total
pub type Helper = catalog.Helper
pub type Status = catalog.Status
pub type Entry = catalog.Entry
pub type Refusal = catalog.Refusal
pub type BadSave = saving.BadSave

// One way to serve a request, and what it would cost if all of these helpers were built.
pub data Plan { helpers: List<Text>, cost: Cost }

// The extra work that a helper takes, or would take, to stay up to date.
pub data Upkeep { helper: Text, cost: Cost }

// Give the plans and the upkeep for helpers that are built as well as for those that aren't.
pub data Request {
  // What the request costs with no helpers at all.
  cost: Cost,

  plans: List<Plan> = [],
  upkeep: List<Upkeep> = [],
}

// Helpers to build, and the evidence that repays their cost. `upkeep` leaves out any from before a
// helper last became absent.
pub data Build { helpers: List<Text>, savings: Total, upkeep: Total, build_cost: Total }

pub type DropReason = for_space | for_upkeep

pub type Advice = build(Build) | drop(Text, DropReason)

pub Advice is Shown {
  fn text(self) -> Text {
    match self {
      :build(build) => "build {build.helpers.join(" + ")}"
      :drop(name, :for_space) => "drop {name} for space"
      :drop(name, :for_upkeep) => "drop {name} for upkeep"
    }
  }
}

// How many requests it takes for evidence to count half as much.
pub type HalfLife = Int where it >= 1

// The most builds that a list may have. A build of several helpers counts as one.
pub type BuildLimit = Int where it >= 0

pub type Adviser {
  catalog: Catalog,
  ledger: Ledger,
  half_life: HalfLife,
  requests_since_fade: Int = 0,

  // Nothing has changed since the last advice. Searching again might advise what it withheld.
  is_advised: Bool = false,
}
  // Any change calls for a fresh search.
  claim every pub method except [advise] { identical(self, old self) or not @is_advised }
  // This and the last claim go by position. `remove` shifts those, so it makes its own claims.
  claim every method except [unpin, remove] { keeps_pinned((old self).helpers(), @helpers()) }
  claim every pub method except [set_budget] { @budget() == (old self).budget() }
  // Only a request adds to the credit that there is to give, so none is ever given back.
  claim every pub method except [record] { @uncredited() <= (old self).uncredited() }
  // Nothing that the built and pending helpers save is left for a build to be credited with.
  claim @ledger.is_settled(@catalog.held)
  // Only becoming absent clears what a build would be charged, and nothing clears the whole record.
  claim every pub method except [record, remove] { @forgives_only_absences(old self) }

// A helper is only built if it would repay its cost within about two half-lives. So choose one that
// spans a whole cycle of the workload, or several if its writes and reads come in turns.
pub fn Adviser.new(budget: Space, half_life: HalfLife) -> Adviser {
  claim result.budget() == budget and result.uncredited() == 0
  claim every id: Id {
    result.ledger.upkeep_at(id) == 0 and result.ledger.due_at(id) == 0
  }

  Adviser { catalog: Catalog.new(budget), ledger: Ledger.new(), half_life }
}

// All that the adviser knows, as bytes for the caller to store.
pub fn Adviser.save(self) -> List<u8> {
  claim saving.holds(result, @snapshot())

  saving.encode(@snapshot())
}

// Makes an adviser that answers every later call just as the saved one would have.
pub fn Adviser.restore(save: [u8]) -> Adviser fails BadSave {
  claim never panics
  claim every saved: Snapshot {
    if succeeds and saving.holds(save, saved) { result.snapshot() == saved }
  }

  Adviser.from_snapshot(saving.decode(save)) else fail :damaged
}

pub fn Adviser.budget(self) -> Space { @catalog.budget }

// The space that built and pending helpers take.
pub fn Adviser.space_used(self) -> Space {
  claim result == @helpers().sum(entry => entry.space_held())
  claim result <= @budget()

  @catalog.used
}

// Every helper, in the order that they were added.
pub fn Adviser.helpers(self) -> [Entry] { @catalog.entries }

pub fn Adviser.status(self, name: Str) -> Status fails Refusal {
  claim succeeds == @knows(name)
  claim if succeeds {
    @helpers().any(entry => entry.helper.name == name and entry.status == result)
  }

  @catalog.entries[@catalog.id_of(name)].status
}

// Makes a helper known, so that requests can name it. It starts out absent.
pub fn Adviser.add(edit self, take helper: Helper) fails Refusal {
  claim if fails { identical(self, old self) }
  claim fails == (old self).helpers().any(entry => entry.helper.name == old helper.name)
  claim if succeeds {
    @helpers() == (old self).helpers() + [Entry { helper: old helper }]
  }

  @catalog.add(helper)
  @ledger.open_account()
  @is_advised = false
}

// Forgets an absent, unpinned helper for good, with its upkeep and every plan that needs it.
pub fn Adviser.remove(edit self, name: Str) fails Refusal {
  claim if fails { identical(self, old self) }
  claim succeeds == (old self).helpers()
    .any(entry => entry.helper.name == name and entry.status == :absent and not entry.is_pinned)
  claim every id, entry in (old self).helpers() {
    if succeeds and entry.helper.name == name { @has_lost_only(id, old self) }
  }

  claim @requests_since_fade == old @requests_since_fade

  id = @id_with_status(name, :absent)
  if @catalog.entries[id].is_pinned { fail :pinned(name) }
  @catalog.remove(id)
  @ledger.close_account(id)
  @is_advised = false
}

// Adds a request to the evidence.
pub fn Adviser.record(edit self, request: Request) fails Refusal {
  claim if fails { identical(self, old self) }
  claim succeeds
    == (request.plans.all(plan => plan.helpers.all(name => @knows(name)))
      and request.upkeep.all(upkeep => @knows(upkeep.helper)))
  claim @helpers() == (old self).helpers()

  // A request adds no more credit to give than one of its plans would have saved it.
  spec before = (old self).uncredited()
  claim @uncredited() <= before
    or any plan in request.plans { @uncredited() <= before + request.cost - plan.cost }

  // Its upkeep is added in full to both figures, after any fading.
  spec fading = if old @requests_since_fade == old @half_life { 2 } else { 1 }
  claim if succeeds {
    every id, entry in @helpers() {
      added = upkeep_for(entry.helper.name, request.upkeep)
      @ledger.due_at(id) == (old @ledger).due_at(id) / fading + added
        and @ledger.upkeep_at(id) == (old @ledger).upkeep_at(id) / fading + added
    }
  }

  offers = request.plans.filter_map(plan => {
    helpers = @catalog.ids_of(plan.helpers)
    if plan.cost >= request.cost { return none }
    Offer { helpers, saving: request.cost - plan.cost }
  })

  prove every offer in offers {
    request.plans.any(plan => offer.saving == request.cost - plan.cost)
  }

  charges = request.upkeep.map(upkeep => (@catalog.id_of(upkeep.helper), upkeep.cost))

  // Every name is known, so nothing below can fail.
  @count_request()
  @is_advised = false
  @ledger.record(offers, @catalog.held)
  @charge(charges)
  prove every id, entry in @helpers() {
    cost_for(id, charges) == upkeep_for(entry.helper.name, request.upkeep)
  }
}

// The savings that a build of these helpers would be credited with now, before upkeep.
pub fn Adviser.missed_savings(self, names: [Text]) -> Total fails Refusal {
  ids = @catalog.held.missing(@catalog.ids_of(names))
  @ledger.missed_by(ids, @catalog.held.plus(ids))
}

// Returns what to do now, in order. The adviser takes it that its advice is followed: the helpers
// to drop become absent, and those to build become pending until `finish_build` or `cancel_build`.
//
// A list with more than `max_builds` builds is cut short, but for its drops for upkeep. The steps
// that are held back don't count as followed, and the next call searches afresh.
pub fn Adviser.advise(edit self, max_builds: BuildLimit? = none) -> List<Advice> {
  claim if max_builds is some(limit) { builds_among(result) <= limit }
  claim builds_are_repaid(result)
  claim savings_reported(result) == (old self).uncredited() - @uncredited()
  claim every step in result {
    if step is :build(build) { (old self).has_true_costs(build) }
  }

  claim (old self).fits_at_each_step(result)
  claim @every_helper_repays(result)
  claim @every_build_repays(result)
  claim @has_no_room_for_victims(result)
  claim @has_room_only_for_burdens(result)
  claim builds_nothing_it_drops(result)
  claim reports_changes(result, (old self).helpers(), @helpers())
  claim drops_only_built_and_unpinned(result, (old self).helpers())
  claim every id, entry in (old self).helpers() {
    @helpers()[id] == Entry { ..entry, status: @helpers()[id].status }
  }

  claim @is_advised or max_builds is not none
  claim result.is_empty() or not old @is_advised
  claim terminates

  if @is_advised { return [] }
  var draft = @ordinary_list(), is_whole = true
  if max_builds is some(limit) and count_builds(draft.advice) > limit {
    draft = @limited_list(draft.advice, limit)
    is_whole = false
  }

  Draft { advice, outcome } = take draft
  dropped = outcome.catalog.held.missing(@catalog.droppable())
  self = outcome

  // This waits until the list is final, since a draft may drop a helper and then spare it.
  @ledger.note_absent(dropped)
  @is_advised = is_whole
  advice
}

// Reports that a pending helper is ready.
pub fn Adviser.finish_build(edit self, name: Str) fails Refusal {
  claim if fails { identical(self, old self) }
  claim succeeds
    == (old self).helpers().any(entry => entry.helper.name == name and entry.status == :pending)
  claim if succeeds { sets_status(name, :built, (old self).helpers(), @helpers()) }

  @mark_built(@id_with_status(name, :pending))
}

// Reports that a pending helper won't be built, which frees its space. Its credit stays spent, so a
// build that keeps failing is only recommended again on new evidence.
pub fn Adviser.cancel_build(edit self, name: Str) fails Refusal {
  claim if fails { identical(self, old self) }
  claim succeeds
    == (old self).helpers().any(entry => entry.helper.name == name and entry.status == :pending)
  claim if succeeds { sets_status(name, :absent, (old self).helpers(), @helpers()) }

  @mark_absent(@id_with_status(name, :pending))
}

// Reports that an absent helper exists, though the adviser didn't ask for it.
pub fn Adviser.adopt(edit self, name: Str) fails Refusal {
  claim if fails { identical(self, old self) }
  claim succeeds == (old self).helpers().any(
    entry => entry.helper.name == name
      and entry.status == :absent
      and (old self).space_used() + entry.helper.size <= @budget()
  )
  claim if succeeds { sets_status(name, :built, (old self).helpers(), @helpers()) }

  id = @id_with_status(name, :absent)
  excess = @catalog.entries[id].helper.size - @catalog.free()
  if excess > 0 { fail :over_budget(excess) }
  @mark_adopted(id)
}

// Drops a built helper by the caller's own choice.
pub fn Adviser.discard(edit self, name: Str) fails Refusal {
  claim if fails { identical(self, old self) }
  claim succeeds == (old self).helpers()
    .any(entry => entry.helper.name == name and entry.status == :built and not entry.is_pinned)
  claim if succeeds { sets_status(name, :absent, (old self).helpers(), @helpers()) }

  id = @id_with_status(name, :built)
  if @catalog.entries[id].is_pinned { fail :pinned(name) }
  @mark_absent(id)
}

// Keeps a helper from being dropped. One that's absent still has to earn its build.
pub fn Adviser.pin(edit self, name: Str) fails Refusal {
  claim if fails { identical(self, old self) }
  claim succeeds == (old self).knows(name)
  claim @helpers().size == (old self).helpers().size
  claim every id, entry in (old self).helpers() {
    @helpers()[id] == Entry { ..entry, is_pinned: entry.is_pinned or entry.helper.name == name }
  }

  @catalog.set_pinned(@catalog.id_of(name), true)
  @is_advised = false
}

pub fn Adviser.unpin(edit self, name: Str) fails Refusal {
  claim if fails { identical(self, old self) }
  claim succeeds == (old self).knows(name)
  claim @helpers().size == (old self).helpers().size
  claim every id, entry in (old self).helpers() {
    @helpers()[id] == Entry { ..entry, is_pinned: entry.is_pinned and entry.helper.name != name }
  }

  @catalog.set_pinned(@catalog.id_of(name), false)
  @is_advised = false
}

// Changes the budget, and returns the drops that it takes to fit. It's refused if the pinned and
// pending helpers alone wouldn't.
pub fn Adviser.set_budget(edit self, budget: Space) -> List<Advice> fails Refusal {
  claim if fails { identical(self, old self) } else { @budget() == budget }
  claim terminates
  claim fails == ((old self).space_fixed() > budget)
  claim if succeeds { drops_only_built_and_unpinned(result, (old self).helpers()) }
  claim if succeeds { @has_no_room_for_victims(result) }
  claim if succeeds { reports_drops(result, (old self).helpers(), @helpers()) }

  drops = @make_room(@catalog.used - budget, @catalog.droppable())
  @catalog.set_budget(budget)
  @is_advised = false
  drops
}

// Corrects the size and the build cost of the helper with this name, and returns the drops of other
// helpers that it takes to fit. It's refused if there aren't enough that can be dropped.
pub fn Adviser.revise(edit self, helper: Helper) -> List<Advice> fails Refusal {
  claim if fails { identical(self, old self) }
  claim terminates
  claim every entry in (old self).helpers() {
    if entry.helper.name == helper.name {
      others = (old self).space_fixed() - entry.space_fixed()
      fails == (entry.is_held() and others + helper.size > @budget())
    }
  }

  claim if succeeds { drops_only_built_and_unpinned(result, (old self).helpers()) }
  claim if succeeds { @has_no_room_for_victims(result) }
  claim if succeeds { reports_drops(result, (old self).helpers(), @helpers()) }
  claim if succeeds { @helpers().any(entry => entry.helper == helper) }
  claim if succeeds { not result.has(:drop(helper.name, :for_space)) }

  id = @catalog.id_of(helper.name)
  growth = @catalog.entries[id].growth_to(helper.size)
  others = @catalog.droppable().filter(other => other != id)

  // This steadies the proof of when the call is refused.
  prove @catalog.space_of(others)
    == @catalog.used
      - @space_fixed()
      - if @catalog.entries[id].can_be_dropped() { @catalog.size_at(id) } else { 0 }

  drops = if growth > @catalog.free() { @make_room(growth - @catalog.free(), others) } else { [] }
  @catalog.revise(id, helper.size, helper.build_cost)
  @is_advised = false
  drops
}

// Reports which helpers really exist and which are still being built, as after a restart. The rest
// become absent. Returns the drops that it takes to fit the budget.
pub fn Adviser.reconcile(edit self, existing: [Text], building: [Text]) -> List<Advice>
    fails Refusal {
  claim if fails { identical(self, old self) } else { not @is_advised }
  claim terminates
  claim succeeds == (old self).can_reconcile(existing, building)
  claim if succeeds { @has_no_room_for_victims(result) }
  claim if succeeds {
    every step in result {
      step is :drop(name, :for_space)
        and existing.has(name)
        and @helpers().any(entry => entry.helper.name == name and not entry.is_pinned)
    }
  }

  claim @helpers().size == (old self).helpers().size
  claim if succeeds {
    every id, entry in (old self).helpers() {
      name = entry.helper.name
      is_dropped = result.has(:drop(name, :for_space))
      status = if is_dropped { Status.absent } else { survey.reported(name, existing, building) }
      @helpers()[id] == Entry { ..entry, status }
    }
  }

  found = Survey.new(@catalog, existing, building)
  prove found.space_fixed(@catalog) == @space_fixed_by(existing, building)
  eligible = found.droppable(@catalog)
  shortfall = @catalog.size_in(found.present) - @budget()
  victims = @shortage(found.present, eligible, shortfall).choose_victims()
  kept = found.present.minus(victims)
  proof lemmas.space_left(@catalog, found.present, victims)

  // An adoption mustn't be credited for a plan that needs a helper which is going.
  @release_all_but(kept)
  @mark_existing(found.existing, kept)
  prove @catalog.held == kept
  prove @catalog.space_in(kept) == (old @catalog).space_in(kept)
  proof lemmas.held_space_is_used(@catalog)
  @is_advised = false
  @drops_for_space(victims)
}
