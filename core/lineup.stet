// A set of helpers: those that are there now, or those that would be after some change.

import ./units { Id }

pub data Lineup { is_present: List<Bool> }

pub fn Lineup.has(self, id: Id) -> Bool { @is_present[id] }

pub fn Lineup.has_all(self, ids: [Id]) -> Bool { ids.all(id => @has(id)) }

pub fn Lineup.missing(self, ids: [Id]) -> List<Id> { ids.filter(id => not @has(id)) }

pub fn Lineup.plus(self, ids: [Id]) -> Lineup { @changed(ids, true) }

pub fn Lineup.minus(self, ids: [Id]) -> Lineup { @changed(ids, false) }

fn Lineup.changed(self, ids: [Id], is_present: Bool) -> Lineup {
  var lineup = copy self
  for id in ids { lineup.is_present[id] = is_present }
  lineup
}
