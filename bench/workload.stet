// A large database, each of whose requests could use some of the helpers of one table.

import adviser { Adviser, Helper, Plan, Request, Upkeep }
import random { Rng }

const tables = 100
const helpers_per_table = 10
pub const helpers = tables * helpers_per_table

pub fn add_helpers(edit rng: Rng, edit shop: Adviser, most_cost: Int) {
  for number in 0..helpers {
    shop.add(Helper {
      name: "{number}",
      size: 1 + rng.below(100),
      build_cost: rng.below(most_cost),
    })
  }
}

pub fn random_request(edit rng: Rng, most_upkeep: Int) -> Request {
  first = rng.below(tables) * helpers_per_table
  plans = List.filled_by(4, _ => {
    names = List.filled_by(1 + rng.below(3), _ => "{first + rng.below(helpers_per_table)}")
    Plan { helpers: names, cost: rng.below(1000) }
  })

  upkeep = Upkeep { helper: "{first + rng.below(helpers_per_table)}", cost: rng.below(most_upkeep) }
  Request { cost: 1000, plans, upkeep: [upkeep] }
}
