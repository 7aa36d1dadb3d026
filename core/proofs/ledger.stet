// Why it's enough to visit the tallies that name a helper.

part of ledger

// These are the positions of the tallies that name any of the helpers, once each.
spec fn Ledger.lists_mentions(self, positions: [Int], ids: [Id]) -> Bool {
  positions.all_distinct(position => position)
    and (every position in positions { 0 <= position < @tallies.size })
    and every position, entry in @tallies.entry_list() {
      positions.has(position) == ids.any(id => names(entry.key, id))
    }
}

proof fn unnamed_is_unaffected(tally: Tally, shape: Shape, ids: [Id], lineup: Lineup) {
  require tally.has_shape(shape), not ids.any(id => names(shape, id))
  claim tally.best_line(lineup) == tally.best_line(lineup.without(ids))

  prove every line in tally.lines {
    lineup.holds_all(line.helpers) == lineup.without(ids).holds_all(line.helpers)
  }
}

proof fn only_mentions_count(ledger: Ledger, positions: [Int], ids: [Id], lineup: Lineup) {
  require ledger.lists_mentions(positions, ids)

  spec entries = ledger.tallies.entry_list()
  spec rest = lineup.without(ids)
  claim ledger.missed_with(lineup) - ledger.missed_with(rest)
    == positions.sum(at => ledger.missed_gap(at, lineup, rest))
  claim ledger.saving_with(lineup) - ledger.saving_with(rest)
    == positions.sum(at => ledger.saving_gap(at, lineup, rest))

  prove every at, entry in entries {
    if not positions.has(at) { entry.value.best_line(lineup) == entry.value.best_line(rest) }
  } by {
    unnamed_is_unaffected(entry.value, entry.key, ids, lineup)
  }

  lemmas.sum_by_position(positions, entries.size, at => ledger.missed_gap(at, lineup, rest))
  lemmas.sum_by_position(positions, entries.size, at => ledger.saving_gap(at, lineup, rest))
}

spec fn Ledger.missed_gap(self, position: Int, lineup: Lineup, rest: Lineup) -> Int {
  entry = @tallies.entry_list().get(position) else return 0
  entry.value.missed_with(lineup) - entry.value.missed_with(rest)
}

spec fn Ledger.saving_gap(self, position: Int, lineup: Lineup, rest: Lineup) -> Int {
  entry = @tallies.entry_list().get(position) else return 0
  entry.value.saving_with(lineup) - entry.value.saving_with(rest)
}

// The named helpers' accounts now mention this position too, and nothing else has changed.
spec fn adds_mentions(
  before: [Account],
  after: [Account],
  position: Int,
  is_named: fn(Id) -> Bool,
) -> Bool {
  after.size == before.size and every id, account in before {
    after[id].upkeep == account.upkeep
      and after[id].upkeep_due == account.upkeep_due
      and after[id].upkeep_since_built == account.upkeep_since_built
      and every at: Int {
        after[id].mentions.has(at)
          == (account.mentions.has(at) or (at == position and is_named(id)))
      }
  }
}

pub proof fn settled_misses_nothing(ledger: Ledger, held: Lineup, fewer: Lineup) {
  require ledger.is_settled(held), held.includes(fewer)
  claim ledger.is_settled(fewer) and ledger.missed_with(fewer) == 0
}
