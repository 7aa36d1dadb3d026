// When builds are recommended, with room to spare or nothing to drop.

import adviser { Build }
import ./setup { advice, helper, query, record_each, shop_of, spend_credit, write }

test "a build is recommended once, as soon as savings less upkeep cover its cost" {
  var shop = shop_of(10, [helper("a", 4)])
  shop.record(write("a", 20))
  shop.record(query([("a", 119)]))
  expect advice(edit shop) == ""
  shop.record(query([("a", 1)]))
  expect shop.advise()
    == [:build(Build { helpers: ["a"], savings: 120, upkeep: 20, build_cost: 100 })]
  expect shop.status("a") == :pending and shop.space_used() == 4

  shop.record(query([("a", 500)]))
  expect advice(edit shop) == ""
  shop.finish_build("a")
  expect shop.status("a") == :built and shop.space_used() == 4
  expect shop.cancel_build("a") fails :wrong_status("a", :built)
}

test "a canceled build has to be earned again" {
  var shop = shop_of(10, [helper("a", 4)])
  shop.record(query([("a", 500)]))
  expect advice(edit shop) == "build a"
  shop.cancel_build("a")
  expect shop.space_used() == 0 and advice(edit shop) == ""
  expect shop.finish_build("a") fails :wrong_status("a", :absent)
  shop.record(query([("a", 100)]))
  expect advice(edit shop) == "build a"
}

test "neither a pin nor a free build stands in for evidence" {
  var shop = shop_of(10, [helper("pinned", 1), helper("free", 0, cost: 0)])
  shop.pin("pinned")
  shop.record(query([("free", 5)]))
  shop.record(write("free", 5))
  expect advice(edit shop) == ""
}

test "partners are built together, once they repay both costs" {
  var shop = shop_of(10, [helper("a", 5, cost: 10), helper("b", 5)])
  shop.record(query([("a b", 109)]))
  expect advice(edit shop) == ""
  shop.record(query([("b a", 1)]))
  expect advice(edit shop) == "build a + b"
}

test "neither partner is built if they don't both fit" {
  var shop = shop_of(9, [helper("a", 5, cost: 10), helper("b", 5, cost: 10)])
  shop.record(query([("a b", 1000)]))
  expect advice(edit shop) == ""
}

test "of equal duplicates only the smaller is built, and without delay" {
  var shop = shop_of(10, [helper("large", 3), helper("small", 2)])
  shop.record(query([("large", 100), ("small", 100)]))
  expect advice(edit shop) == "build small"
  shop.record(query([("large", 9099), ("small", 9000)]))
  expect advice(edit shop) == ""
}

test "a general helper that's always second best still gathers savings" {
  var shop = shop_of(10, [helper("a", 1), helper("b", 1), helper("general", 1)])
  shop.record(query([("a", 60), ("general", 50)]))
  shop.record(query([("b", 60), ("general", 50)]))
  expect advice(edit shop) == "build general"
}

test "a poor helper isn't built on the savings of good ones" {
  var shop = shop_of(10, [helper("a", 1), helper("b", 1), helper("poor", 1)])
  record_each(edit shop, [("a", 900), ("b", 800), ("a b poor", 99)])
  expect advice(edit shop) == "build a, build b"
}

test "the largest sizes and build costs add up exactly" {
  most = Int.max_value()
  var shop = shop_of(most, [
    helper("a", most, cost: most),
    helper("b", most, cost: most),
    helper("c", 0, cost: most),
  ])
  for _ in 0..2 { shop.record(query([("a b", most), ("a c", most)])) }
  expect advice(edit shop) == "build a + c"
}

test "a helper whose credit is spent isn't built again on the savings of good ones" {
  var shop = shop_of(10, [helper("a", 1), helper("b", 1), helper("spent", 1)])
  spend_credit(edit shop, "spent")
  record_each(edit shop, [("a", 900), ("b", 800), ("a b spent", 99)])
  expect advice(edit shop) == "build a, build b"
}
