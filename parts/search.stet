// Searches for the ordinary list: all the advice that's due.
//
// A search greedily takes builds, and then drops for upkeep, until none is left. Its draft is then
// repaired, and the next search goes on from there. What that adds is kept unless the list would
// then save less.

part of adviser

// A search can take seconds. Any draft that has been repaired will do, so whatever is left after
// this many searches waits for the next call.
const max_searches = 6

// A later step can undo the case for an earlier one, so what a search finds has to be repaired.
// That may free space, or spare a partner, and so make another search worthwhile.
fn Adviser.ordinary_list(self) -> Draft {
  claim @may_return(result)
  claim terminates

  var draft = Draft { advice: [], outcome: self }, left_out = Set<Id>()
  for _ in 0..max_searches {
    var outcome = copy draft.outcome
    steps = outcome.search(left_out)
    found = copy draft.advice + steps
    @extend(edit draft, steps, outcome, edit left_out)
    @reconsider(edit draft, edit left_out)
    if draft.advice == found { break }
  }

  draft
}

// Tries each build that was left out again, by itself, since what ruined it may have gone too. One
// that needs a drop can wait for the next call, unless that would start from the same helpers.
fn Adviser.reconsider(self, edit draft: Draft, edit left_out: Set<Id>) {
  proved require @may_return(draft)
  claim @may_return(draft)
  claim terminates

  if left_out.is_empty() { return }
  var sets = draft.outcome.ledger.missing_sets(draft.outcome.catalog.held)
  sets.retain(helpers => helpers.any(id => left_out.has(id)))
  paying = draft.outcome.appraiser().paying(sets, partners: draft.outcome.catalog.held)
  for candidate in paying.sorted_by(each => -each.surplus()) {
    needs_drop = @catalog.size_of(candidate.helpers) > draft.outcome.catalog.free()
    if needs_drop and draft.advice.any(step => step is :build(_)) { continue }
    for look in Look.all {
      var outcome = copy draft.outcome
      steps = outcome.start_builds([candidate], look)
      @extend(edit draft, steps, outcome, edit left_out)
    }
  }
}

// Adds steps that lead on from a draft and repairs it, unless that would leave it worse.
fn Adviser.extend(
  self,
  edit draft: Draft,
  steps: [Advice],
  take outcome: Adviser,
  edit left_out: Set<Id>,
) {
  proved require @may_return(draft) and draft.outcome.leads_to(steps, outcome)
  claim @may_return(draft)
  claim terminates

  if steps.is_empty() { return }
  proof joined(self, draft.advice, draft.outcome, steps, outcome)
  already_left_out = left_out.size
  Repair { sound, left_out: at_fault } =
    @repair(Draft { advice: draft.advice + steps, outcome }, :ordinary)
  left_out.extend(at_fault)
  if sound is some(longer) and longer.net_savings() >= draft.net_savings() { draft = longer }

  // If no helper was at fault, the next search would only find and lose the same builds.
  if left_out.size == already_left_out {
    left_out.extend(draft.outcome.catalog.held.missing(@builds_in(steps).join([])))
  }
}

fn Adviser.search(edit self, left_out: Set<Id>) -> List<Advice> {
  claim terminates
  claim (old self).leads_to(result, self)

  var advice = List<Advice>()

  // A build or a drop changes what the other helpers are worth, so go on until nothing is left.
  loop {
    decreases @steps_left()

    spec before = self
    steps = @take_next_steps(left_out)
    proof joined(old self, advice, before, steps, self)
    if steps.is_empty() { return advice }
    proof steps_run_out(before, steps, self)
    advice += steps
  }
}

// Builds come before drops for upkeep, since a new partner may make a helper worth keeping.
fn Adviser.take_next_steps(edit self, left_out: Set<Id>) -> List<Advice> {
  claim (old self).leads_to(result, self)
  claim terminates

  steps = @start_due_builds(left_out)
  if not steps.is_empty() { return steps }
  @drop_helpers(worst_burdens(@catalog, @ledger), :for_upkeep)
}

fn Adviser.start_due_builds(edit self, left_out: Set<Id>) -> List<Advice> {
  claim (old self).leads_to(result, self)
  claim if result.is_empty() { identical(self, old self) }

  var sets = @ledger.missing_sets(@catalog.held)
  sets.retain(helpers => not helpers.any(id => left_out.has(id)))

  // A set that can't fit mustn't count as paying, or no team would be formed around its helpers.
  room = @catalog.most_room()
  sets.retain(helpers => @catalog.size_of(helpers) <= room)
  first = @take_look(sets, :first)
  if not first.steps.is_empty() { return first.steps }

  // Only the helpers that pay and were turned down are worth a second look.
  contenders = Set.of(first.turned_down.flat_map(candidate => candidate.helpers))
  sets.retain(helpers => helpers.any(id => contenders.has(id)))
  second = @take_look(sets, :second)
  if not second.steps.is_empty() { return second.steps }

  // That passed over the builds which only pay beside a partner that could be dropped.
  tried_twice = Set.of(second.turned_down.map(candidate => candidate.helpers))
  @start_builds(first.turned_down.filter(each => not tried_twice.has(each.helpers)), :second)
}

// The steps that a look took, or if there were none, the builds that paid but were turned down.
data Findings { steps: List<Advice> = [], turned_down: List<Candidate> = [] }

// Starts those of the sets that are worth building, or else teams of them.
fn Adviser.take_look(edit self, sets: Set<List<Id>>, look: Look) -> Findings {
  claim (old self).leads_to(result.steps, self)
  claim if result.steps.is_empty() { identical(self, old self) }

  partners = look.partners(@catalog)
  paying = @appraiser().paying(sets, partners)
  steps = @start_builds(paying, look)
  if not steps.is_empty() { return Findings { steps } }
  paying_teams = teams.form(@appraiser(), partners, sets, paying)
  team_steps = @start_builds(paying_teams, look)
  if not team_steps.is_empty() { return Findings { steps: team_steps } }
  Findings { turned_down: paying + paying_teams }
}

fn Adviser.start_builds(edit self, candidates: [Candidate], look: Look) -> List<Advice> {
  claim (old self).leads_to(result, self)
  claim if result.is_empty() { identical(self, old self) }

  if candidates.is_empty() { return [] }
  var steps = List<Advice>(), round = Round.new(@catalog, @ledger, candidates, look)
  while round.best_proposal(@catalog, @ledger) is some(proposal) {
    decreases @uncredited()

    spec before = self
    next = @carry_out(proposal)
    proof joined(old self, steps, before, next, self)
    steps += next
  }

  steps
}

fn Adviser.carry_out(edit self, proposal: Proposal) -> List<Advice> {
  proved require proposal.is_sound(@catalog, @ledger)
  claim (old self).leads_to(result, self) and not result.is_empty()
  claim @uncredited() < (old self).uncredited()
  claim (old @catalog.held).becomes(@catalog.held, proposal.victims, proposal.candidate.helpers)

  drops = @drop_helpers(proposal.victims, :for_space)
  spec emptied = self
  prove @catalog.held.without([]) == (old @catalog.held).without(proposal.victims)
  build = @start_build(proposal.candidate)
  proof joined(old self, drops, emptied, [build], self)
  drops + [build]
}
