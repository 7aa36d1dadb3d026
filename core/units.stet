// The numbers that the adviser works with. The caller chooses their units.

// Work, such as microseconds. Requests, builds and upkeep are all measured in the same unit.
pub type Cost = Int where it >= 0

// Storage, such as bytes.
pub type Space = Int where it >= 0

// A sum or a difference of costs or of spaces. It's wide enough for 2^64 of the largest.
pub type Total = i128

// A helper's position in the catalog. Helpers are never removed from it, so an id stays valid.
pub type Id = Size
