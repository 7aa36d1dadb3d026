// A set of helpers: those that are there now, or those that would be after some change.

import ./units { Id }

pub data Lineup { is_present: List<Bool> }

pub fn Lineup.has(self, id: Id) -> Bool { @is_present[id] }

// `has` for claims, which may ask about any number.
pub spec fn Lineup.holds(self, id: Int) -> Bool { 0 <= id < @is_present.size and @is_present[id] }

pub spec fn Lineup.includes(self, other: Lineup) -> Bool {
  every id, is_present in other.is_present { not is_present or @holds(id) }
}

// The later lineup is this one, without some helpers and then with others.
pub spec fn Lineup.becomes(self, later: Lineup, removed: [Id], added: [Id]) -> Bool {
  later.is_present.size == @is_present.size and every id, was_present in @is_present {
    later.is_present[id] == (added.has(id) or (was_present and not removed.has(id)))
  }
}

// The later lineup is this one, renumbered for the removal of a helper.
pub spec fn Lineup.closes_up(self, removed: Id, later: Lineup) -> Bool {
  every id, is_present in later.is_present {
    is_present == @holds(if id < removed { id } else { id + 1 })
  }
}

pub fn Lineup.has_all(self, ids: [Id]) -> Bool {
  claim result == @holds_all(ids)

  ids.all(id => @has(id))
}

pub spec fn Lineup.holds_all(self, ids: [Id]) -> Bool {
  every id in ids { @holds(id) }
}

pub fn Lineup.members(self) -> List<Id> {
  claim result.all_distinct(id => id)

  List<Id>.filled_by(@is_present.size, id => id).filter(id => @has(id))
}

// The helpers that are in just one of two lineups. There are usually few, so it's much faster to
// compare a block at a time.
pub fn Lineup.differences(self, other: Lineup) -> List<Id> {
  block_size = 64
  var ids = List<Id>()
  for start in 0..@is_present.size by block_size {
    end = min(start + block_size, @is_present.size)
    if @is_present[start..end] == other.is_present[start..end] { continue }
    for id in start..end {
      if @has(id) != other.has(id) { ids.push(id) }
    }
  }

  ids
}

pub fn Lineup.missing(self, ids: [Id]) -> List<Id> {
  claim result == @lacking(ids)

  ids.filter(id => not @has(id))
}

pub spec fn Lineup.lacking(self, ids: [Id]) -> [Id] { ids.filter(id => not @holds(id)) }

pub fn Lineup.plus(self, ids: [Id]) -> Lineup {
  claim result == @joined_by(ids)

  @changed(ids, true)
}

pub spec fn Lineup.joined_by(self, ids: [Id]) -> Lineup {
  claim @becomes(result, [], ids)

  Lineup {
    is_present: range_list(0, @is_present.size).map(at => @holds(at) or ids.any(id => id == at)),
  }
}

pub fn Lineup.minus(self, ids: [Id]) -> Lineup {
  claim result == @without(ids)

  @changed(ids, false)
}

pub spec fn Lineup.without(self, ids: [Id]) -> Lineup {
  claim @becomes(result, ids, [])

  Lineup {
    is_present: range_list(0, @is_present.size)
      .map(at => @holds(at) and not ids.any(id => id == at)),
  }
}

fn Lineup.changed(self, ids: [Id], is_present: Bool) -> Lineup {
  claim result.is_present.size == @is_present.size
  claim every id in ids { id < @is_present.size }
  claim every id, was_present in @is_present {
    result.is_present[id] == if ids.has(id) { is_present } else { was_present }
  }

  var lineup = copy self
  for id in ids { lineup.is_present[id] = is_present }
  lineup
}
