// Times the adviser on a large workload that keeps shifting, with far too little space for it.

import adviser { Adviser }
import random
import ./workload

const kinds_of_request = 10_000
const requests = 1_000_000
const requests_per_advice = 10_000

fn main() {
  var rng = random.new(1), shop = Adviser.new(budget: 10_000, half_life: 100_000)
  workload.add_helpers(edit rng, edit shop, most_cost: 50_000)

  kinds = List.filled_by(kinds_of_request, _ => workload.random_request(edit rng, most_upkeep: 100))
  started = Clock.monotonic()
  var advising = 0s, builds = 0
  for count in 1..=requests {
    shop.record(kinds[(count / 100 + rng.below(kinds.size / 5)) % kinds.size])
    if count % requests_per_advice != 0 { continue }

    asked = Clock.monotonic()
    for step in shop.advise() {
      :build(build) = step else continue
      for name in build.helpers { shop.finish_build(name) }
      builds += 1
    }

    advising += Clock.monotonic() - asked
  }

  Console.print("{requests} requests recorded in {Clock.monotonic() - started - advising}")
  Console.print("{requests / requests_per_advice} calls advised {builds} builds in {advising}")
}
