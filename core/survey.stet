// What the caller says is really there, when reconciling.

import ./catalog { Catalog, Refusal, Status }
import ./lineup { Lineup }
import ./units { Id }

pub data Survey {
  existing: Lineup,

  // Those that exist or are still being built. They may exceed the budget.
  present: Lineup,
}

// The status that the caller's lists give a helper.
pub spec fn reported(name: Str, existing: [Text], building: [Text]) -> Status {
  if existing.has(name) { :built } else if building.has(name) { :pending } else { :absent }
}

// Every name is known, only pending helpers are being built, and no built, pinned one is missing.
pub spec fn is_credible(catalog: Catalog, existing: [Text], building: [Text]) -> Bool {
  (existing + building).all(name => catalog.entries.any(entry => entry.helper.name == name))
    and every entry in catalog.entries {
      match reported(entry.helper.name, existing, building) {
        :built => true
        :pending => entry.status == :pending
        :absent => entry.status != :built or not entry.is_pinned
      }
    }
}

pub spec fn Survey.is_of(self, catalog: Catalog) -> Bool {
  @present.includes(@existing)
    and @present.is_present.size == catalog.entries.size
    and @existing.is_present.size == catalog.entries.size
}

pub spec fn Survey.may_drop(self, catalog: Catalog, id: Int) -> Bool {
  @existing.holds(id) and catalog.entries.get(id) is some(entry) and not entry.is_pinned
}

// The space that no drop could free.
pub spec fn Survey.space_fixed(self, catalog: Catalog) -> Int {
  range_list(0, catalog.entries.size)
    .sum(id => if @present.holds(id) and not @may_drop(catalog, id) {
      catalog.size_at(id)
    } else {
      0
    })
}

// Which refusal is given doesn't depend on the order of the names.
pub fn Survey.new(catalog: Catalog, existing: [Text], building: [Text]) -> Survey fails Refusal {
  claim succeeds == is_credible(catalog, existing, building)
  claim if succeeds {
    result.is_of(catalog) and every id, entry in catalog.entries {
      result.status(id) == reported(entry.helper.name, existing, building)
    }
  }

  present = catalog.lineup_of((existing + building).sorted())
  survey = Survey { existing: catalog.lineup_of(existing), present }
  for id, entry in catalog.entries {
    if survey.status(id) == :pending and entry.status != :pending {
      fail :wrong_status(entry.helper.name, entry.status)
    }
  }

  for id, entry in catalog.entries {
    if survey.status(id) == :absent and entry.status == :built and entry.is_pinned {
      fail :pinned(entry.helper.name)
    }
  }

  survey
}

pub fn Survey.status(self, id: Id) -> Status {
  if @existing.has(id) { :built } else if @present.has(id) { :pending } else { :absent }
}

// The unpinned helpers that exist.
pub fn Survey.droppable(self, catalog: Catalog) -> List<Id> {
  proved require @is_of(catalog)
  claim result.all_distinct(id => id) and every id in result { @may_drop(catalog, id) }
  claim catalog.space_of(result) == catalog.space_in(@present) - @space_fixed(catalog)

  @existing.members().filter(id => not catalog.entries[id].is_pinned)
}
