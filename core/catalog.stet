// The helpers that the adviser knows, and which of them hold space. Only this module can change
// that, so it's where the budget and the pins are enforced. Callers have to prove that they keep to
// the budget, and it's checked at run time too, since an importer may build without proofs.

import ./lineup { Lineup }
import ./units { Cost, Id, Space, Total }

// An index, a summary or anything else that can be built to make requests cheaper.
pub data Helper { name: Text, size: Space, build_cost: Cost }

// A helper is pending from when its build is recommended until it's finished or canceled.
pub type Status = absent | pending | built

pub data Entry { helper: Helper, status: Status = :absent, is_pinned: Bool = false }

// A helper is held if it counts against the budget.
pub fn Entry.is_held(self) -> Bool { @status != :absent }

pub fn Entry.can_be_dropped(self) -> Bool { @status == :built and not @is_pinned }

// How much more of the budget the helper would take at a new size.
pub fn Entry.growth_to(self, size: Space) -> Int {
  if @is_held() { size - @helper.size } else { 0 }
}

pub spec fn Entry.space_held(self) -> Int {
  if @status == :absent { 0 } else { @helper.size }
}

// The space that no drop could free.
pub spec fn Entry.space_fixed(self) -> Int {
  if @status == :pending or @is_pinned { @space_held() } else { 0 }
}

pub type Refusal =
  | unknown_helper(Text)
  | name_taken(Text)
  | wrong_status(Text, Status)
  | pinned(Text)
  | over_budget(Space)

pub Refusal is Shown {
  fn text(self) -> Text {
    match self {
      :unknown_helper(name) => "there's no helper called {name}"
      :name_taken(name) => "there's already a helper called {name}"
      :wrong_status(name, status) => "that can't be done while {name} is {status.name}"
      :pinned(name) => "{name} is pinned"
      :over_budget(excess) => "that would exceed the space budget by {excess}"
    }
  }
}

pub type Catalog {
  pub readonly budget: Space,
  pub readonly used: Space = 0,
  pub readonly entries: List<Entry> = [],
  pub readonly held: Lineup = Lineup { is_present: [] },
  ids: Map<Text, Id> = Map(),
}
  claim @used == @entries.sum(entry => entry.space_held())
  claim @used <= @budget
  claim @held.is_present.size == @entries.size
  claim every id, entry in @entries { @held.is_present[id] == entry.is_held() }
  claim every id, entry in @entries { @ids.get(entry.helper.name) == id }
  claim every name, id in @ids { id < @entries.size and @entries[id].helper.name == name }

pub fn Catalog.new(budget: Space) -> Catalog { Catalog { budget } }

// The catalog that has these entries, unless they repeat a name or exceed the budget.
pub fn Catalog.restore(budget: Space, entries: [Entry]) -> Catalog? {
  claim never panics
  claim if result is some(restored) { restored.budget == budget and restored.entries == entries }

  var catalog = Catalog.new(budget)
  for id, entry in entries {
    invariant catalog.entries == entries[..id]

    catalog.add(entry.helper) catch _ { return none }
    catalog.set_pinned(id, entry.is_pinned)
    if not entry.is_held() { continue }
    if entry.helper.size > catalog.free() { return none }
    catalog.reserve(id)
    if entry.status == :built { catalog.finish(id) }
  }

  catalog
}

pub fn Catalog.free(self) -> Space { @budget - @used }

pub fn Catalog.id_of(self, name: Str) -> Id {
  @ids.get(name) else fail Refusal.unknown_helper(name)
}

// `id_of` for claims. An unknown name gets an id that no helper has.
pub spec fn Catalog.ids_named(self, names: [Text]) -> [Id] {
  names.map(name => @ids.get(name) else @entries.size)
}

// The ids of these helpers, sorted and without repeats.
pub fn Catalog.ids_of(self, names: [Text]) -> List<Id> {
  var ids = names.map(name => @id_of(name))
  ids.sort()
  ids.dedup()
  ids
}

pub fn Catalog.lineup_of(self, names: [Text]) -> Lineup {
  claim succeeds == names.all(name => @entries.any(entry => entry.helper.name == name))
  claim if succeeds {
    result.is_present == @entries.map(entry => names.has(entry.helper.name))
  }

  var is_present = List.filled(@entries.size, false)
  for name in names { is_present[@id_of(name)] = true }
  Lineup { is_present }
}

pub fn Catalog.name_of(self, id: Id) -> Text { @entries[id].helper.name }

pub fn Catalog.size_of(self, ids: [Id]) -> Total {
  claim result == @space_of(ids)

  ids.sum(id => Total(@entries[id].helper.size))
}

pub fn Catalog.size_in(self, lineup: Lineup) -> Total {
  claim result == @space_in(lineup)

  var size = Total(0)
  for id, entry in @entries {
    if lineup.has(id) { size += entry.helper.size }
  }

  size
}

pub spec fn Catalog.size_at(self, id: Int) -> Int { @entries.get(id)?.helper.size else 0 }

pub spec fn Catalog.space_of(self, ids: [Id]) -> Int { ids.sum(id => @size_at(id)) }

pub spec fn Catalog.space_in(self, lineup: Lineup) -> Int {
  range_list(0, @entries.size).sum(id => if lineup.holds(id) { @size_at(id) } else { 0 })
}

// What advice may change: absent helpers become pending, and droppable ones are dropped.
pub spec fn Catalog.may_become(self, later: Catalog) -> Bool {
  later.budget == @budget and later.entries.size == @entries.size and every id, entry in @entries {
    later.entries[id].helper == entry.helper
      and later.entries[id].is_pinned == entry.is_pinned
      and (later.entries[id].status == entry.status
        or (later.entries[id].status != :built
          and (entry.status == :absent or entry.can_be_dropped())))
  }
}

// The lineup fits the budget, and has every helper that can't be dropped.
pub spec fn Catalog.can_reach(self, lineup: Lineup) -> Bool {
  @space_in(lineup) <= @budget and every id, entry in @entries {
    lineup.holds(id) or entry.status == :absent or entry.can_be_dropped()
  }
}

// Dropping these helpers would make up the shortfall, and wouldn't if any one of them stayed.
pub spec fn Catalog.just_covers(self, victims: [Id], shortfall: Int) -> Bool {
  victims.all_distinct(id => id)
    and @space_of(victims) >= shortfall
    and every id in victims { @space_of(victims) - @size_at(id) < shortfall }
}

pub fn Catalog.build_cost_of(self, ids: [Id]) -> Total {
  claim result == @cost_of(ids)

  ids.sum(id => Total(@entries[id].helper.build_cost))
}

pub spec fn Catalog.cost_of(self, ids: [Id]) -> Int {
  ids.sum(id => @entries.get(id)?.helper.build_cost else 0)
}

pub fn Catalog.built(self) -> Lineup {
  Lineup { is_present: @entries.map(entry => entry.status == :built) }
}

pub spec fn Catalog.can_drop_all(self, ids: [Id]) -> Bool {
  every id in ids { id < @entries.size and @entries[id].can_be_dropped() }
}

pub fn Catalog.droppable(self) -> List<Id> {
  claim @can_drop_all(result) and result.all_distinct(id => id)
  claim every id, entry in @entries { not entry.can_be_dropped() or result.has(id) }
  claim @space_of(result) == @used - @entries.sum(entry => entry.space_fixed())

  var ids = List<Id>()
  for id, entry in @entries {
    invariant every earlier in ids { earlier < id }
    invariant @space_of(ids)
      == @entries[..id].sum(each => each.space_held())
        - @entries[..id].sum(each => each.space_fixed())

    if entry.can_be_dropped() { ids.push(id) }
  }

  ids
}

// The helpers that stay, whatever is built.
pub fn Catalog.fixed(self) -> Lineup { @held.minus(@droppable()) }

// The most space that a build could have, if every helper that can be dropped were.
pub fn Catalog.most_room(self) -> Total { @free() + @size_of(@droppable()) }

pub fn Catalog.add(edit self, take helper: Helper) {
  if @ids.has(helper.name) { fail Refusal.name_taken(helper.name) }
  @ids[helper.name] = @entries.size
  @entries.push(Entry { helper })
  @held.is_present.push(false)
}

// Forgets a helper. Each later one moves down to fill the gap.
pub fn Catalog.remove(edit self, id: Id) {
  require @entries[id].status == :absent, not @entries[id].is_pinned

  _ = @entries.remove(id)
  _ = @held.is_present.remove(id)
  @ids = Map()
  for at, entry in @entries {
    invariant every earlier in 0..at { @ids.get(@entries[earlier].helper.name) == earlier }
    invariant every name, earlier in @ids { earlier < at and @entries[earlier].helper.name == name }

    @ids[entry.helper.name] = at
  }
}

pub fn Catalog.set_pinned(edit self, id: Id, is_pinned: Bool) { @entries[id].is_pinned = is_pinned }

pub fn Catalog.set_budget(edit self, budget: Space) {
  require @used <= budget
  proved require @used <= budget

  @budget = budget
}

pub fn Catalog.revise(edit self, id: Id, size: Space, build_cost: Cost) {
  require @entries[id].growth_to(size) <= @free()
  proved require id < @entries.size and @entries[id].growth_to(size) <= @free()

  @used += @entries[id].growth_to(size)
  @entries[id].helper.size = size
  @entries[id].helper.build_cost = build_cost
}

// Sets space aside for a helper, which becomes pending.
pub fn Catalog.reserve(edit self, id: Id) {
  require @entries[id].status == :absent, @entries[id].helper.size <= @free()
  proved require @size_at(id) <= @free()

  @used += @entries[id].helper.size
  @entries[id].status = :pending
  @held.is_present[id] = true
}

pub fn Catalog.finish(edit self, id: Id) {
  require @entries[id].status == :pending

  @entries[id].status = :built
}

// Frees the space of a helper that's dropped, or whose build is canceled.
pub fn Catalog.release(edit self, id: Id) {
  require @entries[id].status == :pending or @entries[id].can_be_dropped()

  @used -= @entries[id].helper.size
  @entries[id].status = :absent
  @held.is_present[id] = false
}

pub proof fn same_ids(catalog: Catalog, later: Catalog, names: [Text]) {
  require catalog.may_become(later)
  claim later.ids_named(names) == catalog.ids_named(names)
}
