// What the caller says is really there, when reconciling.

import ./catalog { Catalog, Refusal, Status }
import ./lineup { Lineup }
import ./units { Id }

pub data Survey {
  existing: Lineup,

  // Those that exist or are still being built. They may exceed the budget.
  present: Lineup,
}

// Which refusal is given doesn't depend on the order of the names.
pub fn Survey.new(catalog: Catalog, existing: [Text], building: [Text]) -> Survey fails Refusal {
  present = catalog.lineup_of((existing + building).sorted())
  survey = Survey { existing: catalog.lineup_of(existing), present }
  for id, entry in catalog.entries {
    if survey.status(id) == :pending and entry.status != :pending {
      fail :wrong_status(entry.helper.name, entry.status)
    }
  }

  for id, entry in catalog.entries {
    if survey.status(id) == :absent and entry.status == :built and entry.is_pinned {
      fail :pinned(entry.helper.name)
    }
  }

  survey
}

pub fn Survey.status(self, id: Id) -> Status {
  if @existing.has(id) { :built } else if @present.has(id) { :pending } else { :absent }
}

// The unpinned helpers that exist.
pub fn Survey.droppable(self, catalog: Catalog) -> List<Id> {
  @existing.members().filter(id => not catalog.entries[id].is_pinned)
}
