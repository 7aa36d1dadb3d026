// Audits random sessions against a slow model, which keeps every request and its credit separately.

import adviser { Advice, Adviser, Build, Helper, Plan, Refusal, Request, Upkeep }
import random { Rng }
import ./setup { dropped_by, pick, still_due }
import ./sketch { subsets }

const names: List<Text> = ["a", "b", "c", "d", "e", "f"]
const steps_per_session = 200

// Costs are multiples of this, and a session fades at most 40 times, so halving never rounds.
const unit = 1 << 40
type HalfLife = Int where 5 <= it <= steps_per_session

data PastRequest {
  request: Request,

  // Its cost with the helpers of the time, less the credit that it has been given since.
  unpaid: Int,

  fades: Int = 0,
}

data Model {
  budget: Int,
  half_life: Int,
  helpers: Map<Text, Helper> = Map(),
  held: Set<Text> = Set(),
  pending: Set<Text> = Set(),
  pinned: Set<Text> = Set(),
  past: List<PastRequest> = [],
  upkeep_since_built: Map<Text, Int> = Map(),

  // How many requests there had been when each helper last became absent.
  absent_since: Map<Text, Int> = Map(),

  // `revise` only drops other helpers.
  being_revised: Text? = none,

  // A list that's cut short keeps to the ordinary list's victims.
  ordinary_drops: List<Text>? = none,
}

fn cost_with(request: Request, present: Set<Text>) -> Int {
  var cheapest = request.cost
  for plan in request.plans {
    if plan.helpers.all(name => present.has(name)) { cheapest = min(cheapest, plan.cost) }
  }

  cheapest
}

fn Model.size_of(self, present: Set<Text>) -> Int {
  present.keys().sum(name => @helpers[name].size)
}

fn Model.used(self) -> Int { @size_of(@held) }

fn Model.record(edit self, request: Request) {
  if @past.size % @half_life == 0 {
    for edit past in @past { past.fades += 1 }
  }

  @past.push(PastRequest { request, unpaid: cost_with(request, @held) })
  for due in request.upkeep {
    is_built = @held.has(due.helper) and not @pending.has(due.helper)
    if is_built { @upkeep_since_built[due.helper] += due.cost }
  }
}

fn upkeep_in(requests: [PastRequest], helpers: [Text]) -> Int {
  requests.sum(past => {
    past.request.upkeep.sum(due => if helpers.has(due.helper) { due.cost } else { 0 }) >> past.fades
  })
}

fn Model.upkeep(self, helpers: [Text]) -> Int { upkeep_in(@past, helpers) }

fn Model.charge(self, helpers: [Text]) -> Int {
  helpers.sum(name => upkeep_in(@past[(@absent_since.get(name) else 0)..], [name]))
}

fn Model.missed(self, helpers: [Text]) -> Int {
  present = @held.union(Set.of(helpers))
  @past.sum(past => max(past.unpaid - cost_with(past.request, present), 0) >> past.fades)
}

fn Model.workload_cost(self, present: Set<Text>) -> Int {
  @past.sum(past => cost_with(past.request, present) >> past.fades) + @upkeep(present.keys())
}

// A request's credit only ever brings `unpaid` down to the cost of one of its plans.
fn Model.hold(edit self, helpers: [Text]) {
  @held.extend(helpers)
  for name in helpers { @upkeep_since_built[name] = 0 }
  for edit past in @past {
    past.unpaid = min(past.unpaid, cost_with(past.request, @held))
  }
}

fn Model.release(edit self, name: Str) {
  expect not @pinned.has(name) and not @pending.has(name)
  expect @held.swap_remove(name)
  @absent_since[name] = @past.size
}

fn Model.audit_build(edit self, build: Build, victims: [Text]) {
  expect build.helpers.all(name => not @held.has(name))
  expect build.savings == @missed(build.helpers)
  expect build.upkeep == @charge(build.helpers)
  expect build.build_cost == build.helpers.sum(name => @helpers[name].build_cost)
  expect build.savings - build.upkeep >= build.build_cost

  cost_before = @workload_cost(@held.union(Set.of(victims)))
  @hold(build.helpers)
  @pending.extend(build.helpers)
  expect @workload_cost(@held) + build.build_cost <= cost_before
  expect @used() <= @budget
  @expect_needed(victims)
}

fn Model.expect_needed(self, victims: [Text]) {
  expect victims.all(name => @used() + @helpers[name].size > @budget)
}

fn builds_of(advice: [Advice]) -> List<Build> {
  advice.filter_map(step => if step is :build(build) { build } else { none })
}

fn victims_of(advice: [Advice]) -> List<Text> {
  advice.filter_map(step => if step is :drop(name, :for_space) { copy name } else { none })
}

fn Model.audit(edit self, advice: [Advice]) {
  cost_before = @workload_cost(@held)

  // The drops that open a list may make room for any of its builds, so they're judged at its end.
  first_build = advice.find_where(step => step is :build(_)) else 0
  var unexplained = Set<Text>()
  for drops in advice[..first_build].chunks_by(step => step is :drop(_, :for_upkeep)) {
    unexplained.add_all(@follow(drops))
  }

  expect @follow(advice[first_build..]).is_empty()
  for name in unexplained { expect @is_better_without(Set.of([copy name])) }
  for step in advice { @audit_in_hindsight(step, dropped_by(advice)) }
  expect not @has_better_trade(@held, victims_of(advice))

  build_costs =
    advice.filter_map(step => if step is :build(build) { build.build_cost } else { none })
  expect build_costs.is_empty() or @workload_cost(@held) + build_costs.sum() <= cost_before
}

// Takes steps in turn, and returns any drops for upkeep at their end that haven't lowered the cost.
fn Model.follow(edit self, steps: [Advice]) -> Set<Text> {
  var victims = List<Text>(), burden = Set<Text>()
  for step in steps {
    expect burden.is_empty() or step is :drop(_, :for_upkeep)
    match step {
      :build(build) => @audit_build(build, replace(edit victims, []))
      :drop(name, :for_space) => {
        @release(name)
        victims.push(name)
      }
      :drop(name, :for_upkeep) => {
        expect @upkeep_since_built[name] >= @helpers[name].build_cost

        // Partners go one after another, and the cost has to have fallen by the last of them.
        @release(name)
        burden.add(name)
        if @is_better_without(burden) { burden.clear() }
      }
    }
  }

  burden
}

fn Model.is_better_without(self, dropped: Set<Text>) -> Bool {
  @workload_cost(@held) < @workload_cost(@held.union(dropped))
}

// Judges a step again, now that its whole list has been followed.
fn Model.audit_in_hindsight(self, step: Advice, dropped: [Text]) {
  match step {
    :build(build) => {
      @expect_worth_building(build.helpers)
      for name in build.helpers { @expect_worth_building([name]) }
      for name in dropped { @expect_outweighed(name, build) }
    }
    :drop(name, reason) => {
      expect not @held.has(name)
      if reason == :for_space { @expect_needed([name]) }
    }
  }
}

// Once the whole list has been followed, I'd be no better off if these helpers hadn't been in it.
fn Model.expect_worth_building(self, helpers: [Text]) {
  net_saving = @workload_cost(@held.difference(Set.of(helpers))) - @workload_cost(@held)
  expect net_saving + @upkeep(helpers) > 0
  expect net_saving >= helpers.sum(name => @helpers[name].build_cost)
}

fn Model.may_drop(self, name: Str) -> Bool {
  if @ordinary_drops is some(allowed) { return allowed.has(name) }
  not @pending.has(name) and not @pinned.has(name) and @being_revised != name
}

// Whether I'd be better off giving up a helper that stayed for one of the victims, or all of them.
fn Model.has_better_trade(self, present: Set<Text>, victims: [Text]) -> Bool {
  if victims.is_empty() { return false }
  choices = victims.map(name => Set.of([name])) + [Set.of(victims)]
  present.any(
    name => @may_drop(name) and choices.any(regained => {
      instead = present.difference(Set.of([name])).union(regained)
      @size_of(instead) <= @budget and @workload_cost(instead) < @workload_cost(present)
    })
  )
}

// If skipping the build would have left room for a dropped helper, that would have been no better.
fn Model.expect_outweighed(self, dropped: Str, build: Build) {
  instead = @held.difference(Set.of(build.helpers)).union(Set.of([copy dropped]))
  if @size_of(instead) > @budget { return }
  expect @workload_cost(@held) + build.build_cost <= @workload_cost(instead)
}

// An adviser that never advised anything would pass the rest of the audit.
fn Model.expect_nothing_overdue(self) {
  for name, helper in @helpers {
    if @held.has(name) or @used() + helper.size > @budget { continue }
    is_earned = @missed([name]) - @charge([name]) >= max(helper.build_cost, 1)
    net_saving = @workload_cost(@held) - @workload_cost(@held.union(Set.of([copy name])))
    expect not is_earned or net_saving < helper.build_cost
  }
}

fn Model.expect_same_state(self, shop: Adviser) {
  expect shop.space_used() == @used() and @used() <= @budget
  for name in names {
    expect (shop.status(name) != :absent) == @held.has(name)
    expect (shop.status(name) == :pending) == @pending.has(name)
  }
}

fn random_helper(edit rng: Rng, name: Str) -> Helper {
  Helper { name, size: rng.below(6), build_cost: rng.below(20) * unit }
}

fn random_request(edit rng: Rng) -> Request {
  plans = List.filled_by(rng.below(4), _ => {
    helpers = List.filled_by(rng.below(4), _ => pick(edit rng, names))
    Plan { helpers, cost: rng.below(20) * unit }
  })

  upkeep = List.filled_by(rng.below(3), _ => {
    Upkeep { helper: pick(edit rng, names), cost: rng.below(6) * unit }
  })

  Request { cost: rng.below(40) * unit, plans, upkeep }
}

fn audit_advice(edit shop: Adviser, edit model: Model) {
  model.audit(shop.advise())
  model.expect_nothing_overdue()
  expect shop.advise() == []
  for name in names { expect shop.missed_savings([name]) == model.missed([name]) }
}

// A call that's refused fails before it reaches the model.
fn take_random_step(edit rng: Rng, edit shop: Adviser, edit model: Model) {
  name = pick(edit rng, names)
  match rng.below(30) {
    0 => {
      shop.pin(name)
      model.pinned.add(name)
    }
    1 | 2 => {
      shop.unpin(name)
      model.pinned.swap_remove(name)
    }
    3 => {
      shop.adopt(name)
      model.hold([name])
    }
    4 => {
      shop.discard(name)
      model.release(name)
    }
    5 => {
      shop.cancel_build(name)
      model.pending.swap_remove(name)
      model.held.swap_remove(name)
      model.absent_since[name] = model.past.size
    }
    6 => {
      budget = rng.below(16)
      drops = shop.set_budget(budget)
      model.budget = budget
      model.audit(drops)
    }
    7 => {
      helper = random_helper(edit rng, name)
      drops = shop.revise(helper)
      model.helpers[name] = helper
      model.being_revised = name
      model.audit(drops)
      model.being_revised = none
    }
    8..=14 => {
      shop.finish_build(name)
      model.pending.swap_remove(name)
    }
    15..=17 => audit_advice(edit shop, edit model)
    else => {
      request = random_request(edit rng)
      shop.record(request)
      model.record(request)
    }
  }
}

fn random_start(edit rng: Rng, budget: Int, half_life: Int) -> (Adviser, Model) {
  var shop = Adviser.new(budget, half_life)
  var model = Model { budget, half_life }
  for name in names {
    model.helpers[name] = random_helper(edit rng, name)
    shop.add(model.helpers[name])
  }

  (shop, model)
}

test "all advice stands up to an audit" (seed: u32, half_life: HalfLife) {
  var rng = random.new(seed)
  var (shop, model) = random_start(edit rng, 8, half_life)
  for _ in 0..steps_per_session {
    take_random_step(edit rng, edit shop, edit model) catch adviser.Refusal(_) {}
    model.expect_same_state(shop)
  }
}

fn record_requests(edit rng: Rng, edit shop: Adviser, edit model: Model, requests: Int) {
  for _ in 0..requests {
    request = random_request(edit rng)
    shop.record(request)
    model.record(request)
  }
}

fn audit_one_list(edit rng: Rng, edit shop: Adviser, edit model: Model, requests: Int) {
  record_requests(edit rng, edit shop, edit model, requests)
  audit_advice(edit shop, edit model)
  model.expect_same_state(shop)
}

// A session asks so often that its lists are short. Here the evidence piles up first, so that the
// builds of one list compete for the same requests and the same space.
test "long lists stand up to an audit" {
  var rng = random.new(each(0..2000))
  var (shop, model) = random_start(edit rng, budget: 10 + rng.below(10), half_life: 10)
  for name in names[..rng.below(3)] {
    shop.adopt(name)
    model.hold([name])
  }

  audit_one_list(edit rng, edit shop, edit model, requests: 4 + rng.below(20))
}

// The budget starts out full, so nearly every build needs a drop.
fn crowded_start(edit rng: Rng) -> (Adviser, Model) {
  var (shop, model) = random_start(edit rng, budget: 20, half_life: 10)
  for name in names[..2 + rng.below(3)] {
    shop.adopt(name)
    model.hold([name])
  }

  model.budget = model.used()
  expect shop.set_budget(model.budget) == []
  (shop, model)
}

test "crowded lists stand up to an audit" {
  var rng = random.new(each(0..3000))
  var (shop, model) = crowded_start(edit rng)
  audit_one_list(edit rng, edit shop, edit model, requests: 10 + rng.below(30))
}

fn Model.forget(edit self, name: Str) {
  for edit past in @past {
    past.request.plans.retain(plan => not plan.helpers.has(name))
    past.request.upkeep.retain(due => due.helper != name)
  }
}

// The helper is added again at once, so that later steps can still name it.
fn audit_removal(name: Str, edit shop: Adviser, edit model: Model) {
  if model.held.has(name) or model.pinned.has(name) {
    expect shop.remove(name) fails _
    return
  }

  others = shop.helpers().filter(entry => entry.helper.name != name)
  shop.remove(name)
  expect shop.helpers() == others
  model.forget(name)
  shop.add(model.helpers[name])
}

fn Model.refusal(self, shop: Adviser, existing: Set<Text>, building: Set<Text>) -> Refusal? {
  listed = shop.helpers().map(entry => entry.helper.name)
  for name in listed {
    if building.has(name) and not @pending.has(name) {
      return :wrong_status(name, if @held.has(name) { :built } else { :absent })
    }
  }

  lost = @held.difference(@pending).difference(existing)
  for name in listed {
    if lost.has(name) and @pinned.has(name) { return :pinned(name) }
  }

  excess = @size_of(existing.intersection(@pinned).union(building)) - @budget
  if excess > 0 { :over_budget(excess) } else { none }
}

// Reconciles by the older calls, under a budget that has room for all, and then shrinks that.
fn drops_by_hand(take shop: Adviser, existing: Set<Text>, building: Set<Text>) -> List<Advice> {
  budget = shop.budget()
  _ = shop.set_budget(Int.max_value())
  for name in names {
    match (shop.status(name), existing.has(name)) {
      (:absent, true) => shop.adopt(name)
      (:pending, true) => shop.finish_build(name)
      (:pending, false) if not building.has(name) => shop.cancel_build(name)
      (:built, false) => shop.discard(name)
      else => {}
    }
  }

  shop.set_budget(budget)
}

fn audit_reconciling(edit rng: Rng, edit shop: Adviser, edit model: Model) {
  var found = List.filled_by(rng.below(6), _ => pick(edit rng, names))
  found += model.held.keys().filter(_ => rng.below(3) > 0)
  var unfinished = model.pending.keys().filter(_ => rng.below(3) > 0)
  if rng.below(10) == 0 { unfinished.push(pick(edit rng, names)) }
  existing = Set.of(found)
  building = Set.of(unfinished).difference(existing)
  if model.refusal(shop, existing, building) is some(expected) {
    expect shop.reconcile(found, unfinished) fails refusal and refusal == expected
    return
  }

  drops = drops_by_hand(shop, existing, building)
  expect shop.reconcile(found, unfinished) == drops
  victims = names.filter(name => drops.has(:drop(name, :for_space)))
  kept = existing.union(building).difference(Set.of(victims))
  for name in model.held.difference(kept) { model.absent_since[name] = model.past.size }
  model.held = model.held.intersection(kept)
  model.pending = building
  model.hold(kept.difference(model.held).keys())
  model.expect_needed(victims)
}

// The adviser restarts after every step, and the model never does.
test "sessions that reconcile, remove and restart stand up to an audit" {
  var rng = random.new(each(0..500))
  var (shop, model) = random_start(edit rng, budget: 8, half_life: 5 + rng.below(50))
  for _ in 0..steps_per_session {
    match rng.below(15) {
      0 => audit_reconciling(edit rng, edit shop, edit model)
      1 => audit_removal(pick(edit rng, names), edit shop, edit model)
      else => take_random_step(edit rng, edit shop, edit model) catch Refusal(_) {}
    }

    save = shop.save()
    shop = Adviser.restore(save)
    expect shop.save() == save
    model.expect_same_state(shop)
    for name in names { expect shop.missed_savings([name]) == model.missed([name]) }
  }
}

// What a limit gives unless that would break a rule: the ordinary list up to its last allowed
// build, and then its remaining drops for upkeep.
fn cut_short(ordinary: [Advice], limit: Int) -> List<Advice> {
  places = List.filled_by(ordinary.size, at => at).filter(at => ordinary[at] is :build(_))
  end = if limit == 0 { 0 } else { places[limit - 1] + 1 }
  ordinary[..end] + ordinary[end..].filter(step => step is :drop(_, :for_upkeep))
}

// Whether following these steps would drop a helper for space though there's room for it, pass up a
// trade that gains, build something that doesn't repay its cost, or drop helpers that I'd do better
// to keep. A build that ties with its victims may be advised or not, since that depends on whether
// it saves all that they do.
fn Model.would_break_a_rule(self, steps: [Advice], counts_ties: Bool) -> Bool {
  builds = builds_of(steps)
  built = builds.flat_map(build => build.helpers)
  after = @held.difference(Set.of(dropped_by(steps))).union(Set.of(built))
  for step in steps {
    if step is :drop(name, :for_space) and @size_of(after) + @helpers[name].size <= @budget {
      return true
    }
  }

  if @has_better_trade(after, victims_of(steps)) { return true }
  for helpers in builds.map(build => build.helpers) + built.map(name => [name]) {
    net_saving = @workload_cost(after.difference(Set.of(helpers))) - @workload_cost(after)
    if net_saving + @upkeep(helpers) <= 0 or net_saving < @cost_of(Set.of(helpers)) { return true }
  }

  // I'd do as well to keep some of the dropped helpers, in place of whichever builds that takes.
  for spared in subsets(dropped_by(steps)).filter(subset => not subset.is_empty()) {
    for leaders in subsets(builds.map(build => build.helpers[0])) {
      left_out = builds.filter(build => leaders.has(build.helpers[0]))
      skipped = Set.of(left_out.flat_map(build => build.helpers))
      instead = after.difference(skipped).union(spared)
      if @size_of(instead) > @budget { continue }
      lead = @workload_cost(instead) - @workload_cost(after) - @cost_of(skipped)
      if lead < 0 or (lead == 0 and (counts_ties or skipped.is_empty())) { return true }
    }
  }

  false
}

fn Model.cost_of(self, helpers: Set<Text>) -> Int {
  helpers.keys().sum(name => @helpers[name].build_cost)
}

// Returns whether the list had to differ from the ordinary one cut short.
fn audit_limited_advice(edit shop: Adviser, edit model: Model, limit: Int) -> Bool {
  var unlimited = copy shop
  ordinary = unlimited.advise()
  given = shop.advise(max_builds: limit)
  if builds_of(ordinary).size <= limit {
    expect given == ordinary and shop.save() == unlimited.save()
    model.audit(given)
    return false
  }

  model.ordinary_drops = dropped_by(ordinary)
  start = cut_short(ordinary, limit)
  expect given == start or model.would_break_a_rule(start, counts_ties: true)
  expect not model.would_break_a_rule(given, counts_ties: false)
  expect builds_of(given).size <= limit
  expect builds_of(given).all(build => builds_of(ordinary).any(due => due.helpers == build.helpers))
  expect dropped_by(given).all(name => dropped_by(ordinary).has(name))

  model.audit(given)
  model.ordinary_drops = none
  model.expect_same_state(shop)
  for name in names { expect shop.missed_savings([name]) == model.missed([name]) }

  var asked_again = copy shop
  expect asked_again.advise() == still_due(shop)
  given != start
}

test "a crowded list stands up to an audit at every limit" {
  set_time_limit(120s)
  var repaired_lists = 0
  for seed in 0..10_000 {
    var rng = random.new(seed)
    var (shop, model) = crowded_start(edit rng)
    record_requests(edit rng, edit shop, edit model, requests: 10 + rng.below(30))
    for limit in 0..=builds_of(still_due(shop)).size {
      var limited = copy shop, follower = copy model
      if audit_limited_advice(edit limited, edit follower, limit) { repaired_lists += 1 }
    }
  }

  expect repaired_lists >= 50
}

test "sessions that mix limited and ordinary calls stand up to an audit" {
  var rng = random.new(each(0..500))
  var (shop, model) = random_start(edit rng, budget: 8, half_life: 5 + rng.below(50))
  for _ in 0..steps_per_session {
    if rng.below(10) == 0 {
      _ = audit_limited_advice(edit shop, edit model, limit: rng.below(3))
      shop = Adviser.restore(shop.save())
    } else {
      take_random_step(edit rng, edit shop, edit model) catch Refusal(_) {}
    }

    model.expect_same_state(shop)
  }
}
