// Short ways to write advisers and requests in tests. A shop is an adviser with its helpers, and
// where one text names several helpers, it has spaces between them.

import adviser { Advice, Adviser, Build, BuildLimit, Helper, Plan, Request, Status, Total, Upkeep }
import random { Rng }

// The helpers are added in order, and then those named in `built` are adopted.
pub fn shop_of(budget: Int, helpers: [Helper], built: Str = "", half_life: Int = 1000) -> Adviser {
  var shop = Adviser.new(budget, half_life)
  for known in helpers { shop.add(known) }
  for name in names(built) { shop.adopt(name) }
  shop
}

pub fn helper(name: Str, size: Int = 10, cost: Int = 100) -> Helper {
  Helper { name, size, build_cost: cost }
}

// Helpers of the usual size and cost.
pub fn plain_helpers(helpers: Str) -> List<Helper> { names(helpers).map(name => helper(name)) }

// Each plan is given as its helpers' names, with spaces between them, and what it saves.
pub fn query(plans: [(Str, Int)]) -> Request {
  cost = Int.max_value()
  Request {
    cost,
    plans: plans.map(((helpers, saving)) => Plan { helpers: names(helpers), cost: cost - saving }),
  }
}

fn names(text: Str) -> List<Text> { text.words().map(word => copy word) }

pub fn write(helper: Str, upkeep: Int) -> Request {
  Request { cost: 0, upkeep: [Upkeep { helper, cost: upkeep }] }
}

// Each plan is on a request of its own.
pub fn record_each(edit shop: Adviser, plans: [(Str, Int)]) {
  for plan in plans { shop.record(query([plan])) }
}

pub fn build_of(name: Str, savings: Int, build_cost: Int = 100) -> Advice {
  :build(Build { helpers: [name], savings, upkeep: 0, build_cost })
}

// Asks for advice, and returns it as one line. The builds are left pending.
pub fn advice(edit shop: Adviser, max_builds: BuildLimit? = none) -> Text {
  shop.advise(max_builds).map(step => "{step}").join(", ")
}

// Adds and adopts helpers. Each is given as its name, its size and what it has saved.
pub fn install(edit shop: Adviser, helpers: [(Str, Int, Int)]) {
  for (name, size, saving) in helpers {
    shop.add(Helper { name, size, build_cost: 100 })
    shop.adopt(name)
    shop.record(query([(name, saving)]))
  }
}

// Leaves a helper absent, with savings that would repay it but have already been given as credit.
pub fn spend_credit(edit shop: Adviser, name: Str) {
  shop.record(query([(name, 500)]))
  expect advice(edit shop) == "build {name}"
  shop.cancel_build(name)
}

// What a fresh search would advise. Without some change, asking again doesn't search.
pub fn still_due(shop: Adviser) -> List<Advice> {
  var prompted = copy shop
  expect prompted.set_budget(shop.budget()) == []
  prompted.advise()
}

pub fn missed(shop: Adviser, helpers: Str) -> Total { shop.missed_savings(names(helpers)) }

pub fn statuses(shop: Adviser) -> List<Status> { shop.helpers().map(entry => entry.status) }

pub fn restart(edit shop: Adviser) { shop = Adviser.restore(shop.save()) }

// Reconciles, and returns the drops as one line.
pub fn reconcile(edit shop: Adviser, existing: Str, building: Str = "") -> Text {
  shop.reconcile(names(existing), names(building)).map(step => "{step}").join(", ")
}

pub fn built_by(advice: [Advice]) -> List<Text> {
  advice.flat_map(step => if step is :build(build) { build.helpers } else { [] })
}

pub fn dropped_by(advice: [Advice]) -> List<Text> {
  advice.filter_map(step => if step is :drop(name, _) { copy name } else { none })
}

pub fn pick(edit rng: Rng, choices: [Text]) -> Text { choices[rng.below(choices.size)] }
