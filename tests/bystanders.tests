// What's advised for some helpers shouldn't depend on others that have nothing to do with them.

import adviser { Adviser, Helper }
import random { Rng }
import ./setup { build_of, helper, install, pick, query, shop_of, write }

const names: List<Text> = ["a", "b", "c", "d", "e"]

// Partners with much upkeep and a full budget, which often makes for a faulty draft.
fn tangled_shop(edit rng: Rng) -> Adviser {
  var shop = shop_of(100, [])
  for name in names {
    shop.add(Helper { name, size: rng.below(4), build_cost: rng.below(500) })
  }

  for name in names[..3] { shop.adopt(name) }
  _ = shop.set_budget(shop.space_used())
  for name in names { shop.record(write(name, rng.below(500))) }
  for _ in 0..5 {
    shop.record(query([("{pick(edit rng, names)} {pick(edit rng, names)}", rng.below(1000))]))
  }

  shop
}

test "a build that outweighs its own victim is advised, whatever else is in the list" {
  var rng = random.new(each(0..2000))
  var shop = tangled_shop(edit rng)
  _ = shop.set_budget(shop.budget() + 100)
  install(edit shop, [("stale", 100, 1_000_000)])
  shop.add(Helper { name: "fresh", size: 100, build_cost: 100 })
  shop.record(query([("fresh", 1_000_101)]))
  expect shop.advise().has(build_of("fresh", 1_000_101))
}

test "a plan that could never fit makes no difference to the advice" {
  var rng = random.new(each(0..500))
  var shop = shop_of(10, [helper("huge", 11), helper("hub", 1, cost: rng.below(1000))])
  for name in names {
    shop.add(Helper { name, size: rng.below(4), build_cost: rng.below(100) })
    shop.record(query([("hub {name}", rng.below(300)), (name, rng.below(100))]))
  }

  var tempted = copy shop
  tempted.record(query([(each("huge", "huge hub", "huge a", "huge hub a"), 9000)]))
  expect tempted.advise() == shop.advise()
}
