// A set of helpers: those that are there now, or those that would be after some change.

import ./units { Id }

pub data Lineup { is_present: List<Bool> }

pub fn Lineup.has(self, id: Id) -> Bool { @is_present[id] }

pub fn Lineup.has_all(self, ids: [Id]) -> Bool { ids.all(id => @has(id)) }

pub fn Lineup.missing(self, ids: [Id]) -> List<Id> { ids.filter(id => not @has(id)) }

pub fn Lineup.plus(take self, ids: [Id]) -> Lineup {
  for id in ids { @is_present[id] = true }
  self
}

pub fn Lineup.minus(take self, ids: [Id]) -> Lineup {
  for id in ids { @is_present[id] = false }
  self
}
