// Times the adviser on a large workload that keeps shifting, with far too little space for it.

import adviser { Adviser, Helper, Plan, Request, Upkeep }
import random { Rng }

const tables = 100
const helpers_per_table = 10
const kinds_of_request = 10_000
const requests = 1_000_000
const requests_per_advice = 10_000

fn random_request(edit rng: Rng) -> Request {
  first = rng.below(tables) * helpers_per_table
  plans = List.filled_by(4, _ => {
    helpers = List.filled_by(1 + rng.below(3), _ => "{first + rng.below(helpers_per_table)}")
    Plan { helpers, cost: rng.below(1000) }
  })

  upkeep = Upkeep { helper: "{first + rng.below(helpers_per_table)}", cost: rng.below(100) }
  Request { cost: 1000, plans, upkeep: [upkeep] }
}

fn main() {
  var rng = random.new(1), shop = Adviser.new(budget: 10_000, half_life: 100_000)
  for number in 0..tables * helpers_per_table {
    shop.add(Helper { name: "{number}", size: 1 + rng.below(100), build_cost: rng.below(50_000) })
  }

  kinds = List.filled_by(kinds_of_request, _ => random_request(edit rng))
  started = Clock.monotonic()
  var advising = 0s, builds = 0
  for count in 1..=requests {
    shop.record(kinds[(count / 100 + rng.below(kinds.size / 5)) % kinds.size])
    if count % requests_per_advice != 0 { continue }

    asked = Clock.monotonic()
    for step in shop.advise() {
      :build(build) = step else continue
      for name in build.helpers { shop.finish_build(name) }
      builds += 1
    }

    advising += Clock.monotonic() - asked
  }

  Console.print("{requests} requests recorded in {Clock.monotonic() - started - advising}")
  Console.print("{requests / requests_per_advice} calls advised {builds} builds in {advising}")
}
