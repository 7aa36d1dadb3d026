// How advice follows a workload that changes.

import adviser { Adviser, Request }
import ./setup { advice, helper, query, shop_of, write }

// Repeats some requests, follows the advice after each one, and returns all of that advice.
fn run(edit shop: Adviser, rounds: Int, requests: [Request]) -> Text {
  var steps = List<Text>()
  for _ in 0..rounds {
    for request in requests {
      shop.record(request)
      for step in shop.advise() {
        steps.push("{step}")
        :build(build) = step else continue
        for name in build.helpers { shop.finish_build(name) }
      }
    }
  }

  steps.join(", ")
}

test "evidence halves after each half-life" {
  var shop = shop_of(1, [helper("a", 1, cost: 1000)], half_life: 2)
  var seen = List<i128>()
  for saving in [80, 0, 0, 0, 7] {
    shop.record(query([("a", saving)]))
    seen.push(shop.missed_savings(["a"]))
  }

  expect seen == [80, 80, 40, 40, 27]
}

test "halving rounds down, for savings and for upkeep" {
  var shop = shop_of(1, [helper("a", 1)], half_life: 2)
  for request in [query([("a", 221)]), write("a", 21), query([])] { shop.record(request) }
  expect shop.advise() is [:build(build)] and build.savings == 110 and build.upkeep == 10
}

test "a strong plan keeps its evidence when a weak one for the same request has faded away" {
  var shop = shop_of(2, [helper("strong", 1), helper("weak", 1)], half_life: 1)
  for request in [query([("strong", 800), ("weak", 1)]), query([])] { shop.record(request) }
  expect shop.missed_savings(["weak"]) == 0 and shop.missed_savings(["strong"]) == 400
  expect advice(edit shop) == "build strong"
}

test "a helper keeps its evidence when another kind of request is forgotten" {
  upkeep = each(0, 40)
  var shop = shop_of(2, [helper("faint", 1), helper("a", 1)], half_life: 3)
  for request in [query([("faint", 1)]), query([("a", 800)]), write("a", upkeep), query([])] {
    shop.record(request)
  }

  expect shop.missed_savings(["faint"]) == 0
  expect shop.advise() is [:build(build)] and build.savings == 400 and build.upkeep == upkeep / 2
}

test "however long a helper has served, it soon gives way when the workload moves on" {
  var shop = shop_of(1, [helper("a", 1), helper("b", 1)], half_life: 20)
  expect run(edit shop, 2000, [query([("a", 50)])]) == "build a"
  expect run(edit shop, 20, [query([("b", 60)])]) == "drop a for space, build b"
}

test "two close rivals don't keep replacing each other" {
  var shop = shop_of(1, [helper("a", 1), helper("b", 1)], half_life: each(7, 20))
  expect run(edit shop, 1000, [query([("a", 50)]), query([("b", 51)])]) == "build a"
}

test "a trickle of savings never adds up to a build" {
  var shop = shop_of(1, [helper("a", 1)], half_life: 20)
  for _ in 0..1000 { shop.record(query([("a", 2)])) }
  expect advice(edit shop) == ""
}
