// The numbers that the adviser works with. The caller chooses their units.

// Work, such as microseconds. Requests, builds and upkeep are all measured in the same unit.
pub type Cost = Int where it >= 0

// Storage, such as bytes.
pub type Space = Int where it >= 0

// A sum or a difference of costs or of spaces. It's wide enough for 2^64 of the largest.
pub type Total = i128

// A helper's position in the catalog. It stays valid until a helper is removed.
pub type Id = Size

// The ids that these helpers have once another has been removed. Their order is the same.
pub fn renumbered(ids: [Id], removed: Id) -> List<Id> {
  ids.map(id => if id > removed { id - 1 } else { id })
}
