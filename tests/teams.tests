// Helpers that are only worth building as a larger team than any plan names.

import ./setup { advice, helper, install, query, record_each, shop_of }

test "partners pool their savings to repay a helper that they all need" {
  var shop = shop_of(10, [
    helper("hub", 1),
    helper("a", 1, cost: 10),
    helper("b", 1, cost: 10),
    helper("poor", 1, cost: 10),
  ])
  record_each(edit shop, [("hub a", 60), ("hub b", 59), ("hub poor", 9)])
  expect advice(edit shop) == ""
  shop.record(query([("hub b", 1)]))
  expect advice(edit shop) == "build hub + a + b"
}

test "a team leaves out a partner that another one duplicates" {
  var shop = shop_of(10, [
    helper("hub", 1),
    helper("a", 1, cost: 10),
    helper("twin", 1, cost: 10),
    helper("b", 1, cost: 10),
  ])
  shop.record(query([("hub a", 31), ("hub twin", 30)]))
  record_each(edit shop, [("hub twin", 30), ("hub b", 60)])
  expect advice(edit shop) == "build hub + twin + b"
}

test "small helpers together replace a large one that outweighs each of them" {
  var shop = shop_of(10, [helper("a", 5), helper("b", 5), helper("c", 5)])
  install(edit shop, [("large", 10, 1000)])
  record_each(edit shop, [("a", 600), ("b", 200), ("c", 600)])
  expect advice(edit shop) == ""
  shop.record(query([("c", 1)]))
  expect advice(edit shop) == "drop large for space, build a + c"
}

test "a team takes only as many partners as fit beside the helper that they need" {
  var shop = shop_of(3, [
    helper("hub", 1),
    helper("a", 1, cost: 10),
    helper("b", 1, cost: 10),
    helper("c", 1, cost: 10),
  ])
  record_each(edit shop, [("hub a", 60), ("hub b", 60), ("hub c", 60)])
  expect advice(edit shop) == "build hub + a + b"
}

test "a partner that could never fit doesn't keep the others from teaming up" {
  var shop = shop_of(10, [
    helper("hub", 1),
    helper("a", 1, cost: 10),
    helper("b", 1, cost: 10),
    helper("huge", cost: 10),
  ])
  record_each(edit shop, [("hub a", 100), ("hub b", 100), ("hub huge", 200)])
  expect advice(edit shop) == "build hub + a + b"
}
