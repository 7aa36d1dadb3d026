// How requests turn into missed savings.

import adviser { Plan, Request, Upkeep }
import ./setup { helper, query, shop_of }

test "missed savings add up over different requests" {
  var shop = shop_of(10, [helper("a", 1), helper("b", 1)])
  shop.record(query([("a", 30)]))
  shop.record(query([("a", 5), ("b", 20)]))
  shop.record(query([("b", 1), ("a", 7)]))
  expect shop.missed_savings(["a"]) == 42
  expect shop.missed_savings(["b"]) == 21
  expect shop.missed_savings(["a", "b"]) == 57
}

test "adopting a helper discounts its duplicate, and completes its partner" {
  var shop = shop_of(10, [helper("a", 1), helper("twin", 1), helper("partner", 1)])
  shop.record(query([("a", 50), ("twin", 55), ("a partner", 80)]))
  expect shop.missed_savings(["twin"]) == 55 and shop.missed_savings(["partner"]) == 0
  shop.adopt("a")
  expect shop.missed_savings(["twin"]) == 5 and shop.missed_savings(["partner"]) == 30
  expect shop.missed_savings(["a"]) == 0
}

test "repeats count once, and a plan that's no cheaper counts for nothing" {
  var shop = shop_of(10, [helper("a", 1)])
  shop.record(query([("a a", 10), ("a", 10), ("a", 4)]))
  shop.record(Request { cost: 5, plans: [Plan { helpers: ["a"], cost: 900 }] })
  shop.record(Request { cost: 5 })
  expect shop.missed_savings(["a", "a"]) == 10
}

test "what a plan with no helpers saves is never missed" {
  var shop = shop_of(10, [helper("a", 1)])
  shop.record(query([("", 40), ("a", 50)]))
  expect shop.missed_savings(["a"]) == 10 and shop.missed_savings([]) == 0
}

test "a request that names an unknown helper is refused whole" {
  var shop = shop_of(10, [helper("a", 1)])
  expect shop.record(query([("a", 10), ("x", 0)])) fails :unknown_helper("x")
  request = Request { ..query([("a", 10)]), upkeep: [Upkeep { helper: "x", cost: 1 }] }
  expect shop.record(request) fails :unknown_helper("x")
  expect shop.missed_savings(["a"]) == 0
}

test "the largest costs add up exactly" {
  var shop = shop_of(10, [helper("a", 1)])
  for _ in 0..5 { shop.record(query([("a", Int.max_value())])) }
  expect shop.missed_savings(["a"]) == i128(Int.max_value()) * 5
}
