// Times a long list of advice, with a full budget and much evidence that's new. The argument is the
// most upkeep that a request charges: 100 is light, and 2000 makes many helpers a burden. A second
// list follows light upkeep, so that many dropped helpers have the credit for a rebuild. Any
// further arguments are limits on builds, each of which is timed on a copy before each list.

import adviser { Adviser, BuildLimit }
import random
import ./workload

fn main() {
  args = Env.args()
  most_upkeep = args.first()?.to_int() else 100
  limits = args[min(1, args.size)..].filter_map(arg => BuildLimit.of(try arg.to_int()))
  var rng = random.new(0), shop = Adviser.new(budget: 20_000, half_life: 1_000_000)
  workload.add_helpers(edit rng, edit shop, most_cost: 500)
  for _ in 0..2 * workload.helpers {
    // One that's built already, or doesn't fit, is passed over.
    shop.adopt("{rng.below(workload.helpers)}") catch _ {}
  }

  for upkeep in [most_upkeep, 100] {
    for _ in 0..10_000 { shop.record(workload.random_request(edit rng, upkeep)) }
    for limit in limits { time_limited_call(copy shop, limit) }

    asked = Clock.monotonic()
    advice = shop.advise()
    Console.print("{advice.size} steps advised in {Clock.monotonic() - asked}")
    for step in advice {
      :build(build) = step else continue
      for name in build.helpers { shop.finish_build(name) }
    }
  }
}

fn time_limited_call(take shop: Adviser, limit: BuildLimit) {
  asked = Clock.monotonic()
  advice = shop.advise(max_builds: limit)
  took = Clock.monotonic() - asked
  builds = advice.count(step => step is :build(_))
  Console.print("limit {limit}: {builds} builds and {advice.size - builds} drops in {took}")
}
