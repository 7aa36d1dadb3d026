// A build is only charged the upkeep since its helpers last became absent, but still has to repay
// its cost on the whole record.

import adviser { Advice, Adviser, Build, Helper, Request, Upkeep }
import ./setup { advice, helper, install, query, record_each, shop_of, write }

fn use_of_a(saving: Int, upkeep: Int) -> Request {
  Request { ..query([("a", saving)]), upkeep: [Upkeep { helper: "a", cost: upkeep }] }
}

fn build_a(savings: Int, upkeep: Int) -> Advice {
  :build(Build { helpers: ["a"], savings, upkeep, build_cost: 100 })
}

fn with_a_built(half_life: Int = 1000) -> Adviser {
  var shop = shop_of(10, [helper("a")], half_life: half_life)
  shop.adopt("a")
  shop
}

test "a helper comes back as soon as it would first be built, however it was lost" {
  var shop = with_a_built()
  for _ in 0..100 { shop.record(use_of_a(100, upkeep: 50)) }
  match each(0..4) {
    0 => shop.discard("a")
    1 => for budget in [0, 10] { _ = shop.set_budget(budget) }
    2 => {
      install(edit shop, [("log", 0, 0)])
      for size in [10, 0] {
        _ = shop.revise(Helper { name: "log", size, build_cost: 100 })
      }
    }
    else => {
      shop.add(Helper { name: "rival", size: 10, build_cost: 100 })
      shop.record(query([("rival", 9000)]))
      expect advice(edit shop) == "drop a for space, build rival"
      shop.cancel_build("rival")
    }
  }

  shop.record(use_of_a(100, upkeep: 50))
  expect shop.advise() == []
  shop.record(use_of_a(100, upkeep: 50))
  expect shop.advise() == [build_a(200, upkeep: 100)]
}

test "a canceled build isn't charged again for the upkeep before it was canceled" {
  var shop = shop_of(10, [helper("a")])
  shop.record(use_of_a(200, upkeep: 50))
  expect shop.advise() == [build_a(200, upkeep: 50)]
  shop.record(write("a", 20))
  shop.cancel_build("a")
  shop.record(use_of_a(149, upkeep: 50))
  expect shop.advise() == []
  shop.record(query([("a", 1)]))
  expect shop.advise() == [build_a(150, upkeep: 50)]
}

test "a burden isn't rebuilt until it repays its cost on the whole record" {
  var shop = with_a_built()
  shop.record(write("a", 500))
  expect shop.advise() == [:drop("a", :for_upkeep)]
  shop.record(query([("a", 599)]))
  expect shop.advise() == []
  shop.record(query([("a", 1)]))
  expect shop.advise() == [build_a(600, upkeep: 0)]
}

test "the upkeep that a rebuild is charged fades, rounding down" {
  var shop = with_a_built(half_life: 2)
  shop.record(use_of_a(900, upkeep: 301))
  shop.discard("a")
  for request in [use_of_a(221, upkeep: 21), query([])] { shop.record(request) }
  expect shop.advise() == [build_a(110, upkeep: 10)]
}

test "each helper of a build is charged from when it last became absent" {
  var shop = with_a_built()
  shop.add(Helper { name: "b", size: 0, build_cost: 100 })
  for request in [use_of_a(900, upkeep: 300), write("b", 20)] { shop.record(request) }
  shop.discard("a")
  for request in [write("a", 3), query([("a b", 222)])] { shop.record(request) }
  expect shop.advise() == []
  shop.record(query([("a b", 1)]))
  expect shop.advise() is [:build(build)] and build.helpers == ["a", "b"] and build.upkeep == 23
}

// `a` has no upkeep left to be charged, but has lost 500 on the whole record.
fn with_a_dropped() -> Adviser {
  var shop = with_a_built()
  shop.record(write("a", 500))
  shop.discard("a")
  shop
}

test "a rebuild has to outweigh its victim on the whole record" {
  var shop = with_a_dropped()
  install(edit shop, [("old", 10, 300)])
  shop.record(query([("a", 900)]))
  expect advice(edit shop) == ""
  shop.record(query([("a", 1)]))
  expect shop.advise() == [:drop("old", :for_space), build_a(901, upkeep: 0)]
}

test "a rebuild may repay its cost only once the duplicate that it displaces is gone" {
  var shop = with_a_dropped()
  install(edit shop, [("twin", 10, 0)])
  for request in [query([("twin", 1000), ("a", 1300)]), write("twin", 400)] { shop.record(request) }
  expect shop.advise() == [:drop("twin", :for_space), build_a(300, upkeep: 0)]
}

test "a helper that can't be rebuilt yet doesn't hold up its duplicate" {
  var shop = with_a_dropped()
  shop.add(Helper { name: "twin", size: 10, build_cost: 100 })
  shop.record(query([("a", 599), ("twin", 200)]))
  expect advice(edit shop) == "build twin"
}

test "a helper that can't be rebuilt yet doesn't spoil a team" {
  var shop = with_a_dropped()
  _ = shop.set_budget(20)
  for (name, build_cost) in [("hub", 200), ("p", 10), ("q", 10)] {
    shop.add(Helper { name, size: 1, build_cost })
  }

  record_each(edit shop, [("hub a", 150), ("hub p", 110), ("hub q", 110)])
  expect advice(edit shop) == "build hub + p + q"
}
