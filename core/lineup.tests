test "two lineups differ in just the helpers that were changed, wherever those are" (
  changed: List<u8>,
) {
  size = each(1, 63, 64, 65, 200)
  before = Lineup { is_present: List.filled_by(size, id => id % 3 == 0) }
  ids = Set<Id>.of(changed.map(number => Int(number) % size)).keys().sorted()
  var after = copy before
  for id in ids { after.is_present[id] = not before.has(id) }
  expect before.differences(after) == ids
}
