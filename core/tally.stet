// The running totals for requests of one shape: the same plans, ranked in the same order.
//
// Whichever helpers are present, all such requests pick the same plan. So their savings can be
// added up with no loss, and the requests themselves needn't be kept.

import ./lineup { Lineup }
import ./units { Cost, Id, Total }

// The helpers that each of a request's plans needs, best plan first.
pub type Shape = List<List<Id>>

// One plan's totals.
pub data Line {
  helpers: List<Id>,

  // What the plan saves over using no helpers.
  saving: Total = 0,

  // The part of that which the helpers of the time didn't save, and no build has been credited
  // with.
  missed: Total = 0,
}

// All that the requests could have saved, and all the credit that was ever given for them.
spec data History { possible: Int, credited: Int }

pub type Tally {
  pub readonly lines: List<Line>,
  history: ProofOnly<History> = proof_only(History { possible: 0, credited: 0 }),
}
  // The credit given so far is within what could have been saved, and so is any that's still to
  // give.
  claim @history.credited <= @history.possible
  claim every line in @lines { 0 <= line.missed <= @history.possible - @history.credited }
  claim every line in @lines { line.missed <= line.saving }
  claim every at, line in @lines {
    every better in 0..at { line.missed <= @lines[better].missed }
  }

pub spec fn Tally.has_shape(self, shape: Shape) -> Bool {
  @lines.size == shape.size and every at, line in @lines { line.helpers == shape[at] }
}

// The most credit that's left to give, whatever is built.
pub spec fn Tally.uncredited(self) -> Int {
  claim result >= 0

  @lines.first()?.missed else 0
}

// No plan that these helpers allow has any credit left to give.
pub spec fn Tally.is_settled(self, held: Lineup) -> Bool {
  every line in @lines { line.missed == 0 or not held.holds_all(line.helpers) }
}

pub spec fn Tally.best_line(self, lineup: Lineup) -> Int? {
  @lines.find_where(line => lineup.holds_all(line.helpers))
}

pub spec fn Tally.saving_with(self, lineup: Lineup) -> Int {
  claim result <= @lines.sum(line => line.saving)

  if @best_line(lineup) is some(at) { @lines[at].saving } else { 0 }
}

pub spec fn Tally.missed_with(self, lineup: Lineup) -> Int {
  if @best_line(lineup) is some(at) { @lines[at].missed } else { 0 }
}

pub fn Tally.new(shape: Shape) -> Tally {
  claim result.has_shape(shape)
  claim every line in result.lines { line.missed == 0 and line.saving == 0 }

  Tally { lines: shape.map(helpers => Line { helpers }) }
}

// The tally that has these lines, unless no requests could have left them. Its history starts again
// from the credit that's left to give.
pub fn Tally.restore(lines: [Line]) -> Tally? {
  claim never panics
  claim if result is some(tally) { tally.lines == lines }

  best = try lines.first()
  if not lines.all(line => 0 <= line.missed <= line.saving and is_rising(line.helpers)) {
    return none
  }

  for at in 1..lines.size {
    (better, line) = (lines[at - 1], lines[at])
    if line.saving > better.saving or line.missed > better.missed { return none }
  }

  Tally { lines, history: proof_only(History { possible: best.missed, credited: 0 }) }
}

fn is_rising(ids: [Id]) -> Bool {
  every at in 1..ids.size { ids[at - 1] < ids[at] }
}

pub fn Tally.shape(self) -> Shape { @lines.map(line => line.helpers) }

// The position of the best plan that these helpers allow.
pub fn Tally.best_plan(self, lineup: Lineup) -> Int? {
  claim result == @best_line(lineup)

  @lines.find_where(line => lineup.has_all(line.helpers))
}

pub fn Tally.saving(self, lineup: Lineup) -> Total {
  claim result == @saving_with(lineup)

  if @best_plan(lineup) is some(at) { @lines[at].saving } else { 0 }
}

pub fn Tally.missed(self, lineup: Lineup) -> Total {
  claim result == @missed_with(lineup)

  if @best_plan(lineup) is some(at) { @lines[at].missed } else { 0 }
}

// Adds a request, given what each plan would save it, best plan first.
pub fn Tally.record(edit self, savings: [Cost], held: Lineup) {
  require savings.size == @lines.size
  proved require every at, saving in savings {
    every better in 0..at { saving <= savings[better] }
  }

  claim if (old self).is_settled(held) { @is_settled(held) }
  claim @history.possible == old @history.possible + (savings.first() else 0)

  // A request adds no more to a plan's credit than that plan would have saved it.
  claim @lines.size == savings.size
  claim every at, line in @lines { line.missed <= (old @lines)[at].missed + savings[at] }
  claim every at, line in @lines { line.saving == (old @lines)[at].saving + savings[at] }
  claim every at, line in @lines { line.helpers == (old @lines)[at].helpers }

  saved = if @best_plan(held) is some(best) { savings[best] } else { 0 }
  for at, edit line in @lines {
    line.saving += savings[at]
    line.missed += max(savings[at] - saved, 0)
  }

  @history =
    proof_only(History { ..@history, possible: @history.possible + (savings.max() else 0) })
}

// Gives the missed savings of the best plan in a new lineup as credit, and returns the amount.
// Every other plan keeps only what it would save on top of that, which is how duplicates are
// discounted.
pub fn Tally.give_credit(edit self, lineup: Lineup) -> Total {
  claim result == (old self).missed_with(lineup)
  claim @history.credited == old @history.credited + result
  claim @uncredited() == (old self).uncredited() - result and @is_settled(lineup)
  claim @lines.size == old @lines.size
  claim every at, line in @lines { line.missed == max((old @lines)[at].missed - result, 0) }
  claim every at, line in @lines { line == Line { ..(old @lines)[at], missed: line.missed } }

  credit = @missed(lineup)
  for edit line in @lines { line.missed = max(line.missed - credit, 0) }
  @history = proof_only(History { ..@history, credited: @history.credited + credit })
  credit
}

// What's left once a helper is removed: the plans that don't need it, with the figures they have.
pub fn Tally.without(self, removed: Id) -> Tally {
  claim result.uncredited() <= @uncredited()
  claim every held: Lineup, later: Lineup {
    if @is_settled(held) and held.closes_up(removed, later) { result.is_settled(later) }
  }

  kept = @lines.filter(line => not line.helpers.has(removed))
  lines = kept.map(line => Line { ..line, helpers: units.renumbered(line.helpers, removed) })
  Tally { lines, history: @history }
}

// Takes in the requests of another tally of the same shape.
pub fn Tally.absorb(edit self, other: Tally) {
  require other.lines.size == @lines.size
  claim @lines.size == old @lines.size
  claim every at, line in old @lines {
    @lines[at].helpers == line.helpers
      and @lines[at].saving == line.saving + other.lines[at].saving
      and @lines[at].missed == line.missed + other.lines[at].missed
  }

  for at, edit line in @lines {
    line.saving += other.lines[at].saving
    line.missed += other.lines[at].missed
  }

  @history = proof_only(
    History {
      possible: @history.possible + other.history.possible,
      credited: @history.credited + other.history.credited,
    }
  )
}

// Halves the evidence.
pub fn Tally.fade(edit self) {
  claim @is_half_of(old self)

  for edit line in @lines {
    line.saving /= 2
    line.missed /= 2
  }
}

pub spec fn Tally.is_half_of(self, whole: Tally) -> Bool {
  @lines.size == whole.lines.size and every at, line in whole.lines {
    @lines[at].helpers == line.helpers
      and @lines[at].saving == line.saving / 2
      and @lines[at].missed == line.missed / 2
  }
}

pub fn Tally.has_faded_away(self) -> Bool { @lines.all(line => line.saving == 0) }
