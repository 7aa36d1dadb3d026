// Helpers that are only worth building as a larger team than any plan names.

import ./setup { advice, adviser_with, install, query }

test "partners pool their savings to repay a helper that they all need" {
  var shop = adviser_with(10, [("hub", 1, 100), ("a", 1, 10), ("b", 1, 10), ("poor", 1, 10)])
  for plan in [("hub a", 60), ("hub b", 59), ("hub poor", 9)] { shop.record(query([plan])) }
  expect advice(edit shop) == ""
  shop.record(query([("hub b", 1)]))
  expect advice(edit shop) == "build hub + a + b"
}

test "a team leaves out a partner that another one duplicates" {
  var shop = adviser_with(10, [("hub", 1, 100), ("a", 1, 10), ("twin", 1, 10), ("b", 1, 10)])
  shop.record(query([("hub a", 31), ("hub twin", 30)]))
  for plan in [("hub twin", 30), ("hub b", 60)] { shop.record(query([plan])) }
  expect advice(edit shop) == "build hub + twin + b"
}

test "small helpers together replace a large one that outweighs each of them" {
  var shop = adviser_with(10, [("a", 5, 100), ("b", 5, 100), ("c", 5, 100)])
  install(edit shop, [("large", 10, 1000)])
  for plan in [("a", 600), ("b", 200), ("c", 600)] { shop.record(query([plan])) }
  expect advice(edit shop) == ""
  shop.record(query([("c", 1)]))
  expect advice(edit shop) == "drop large for space, build a + c"
}

test "a team takes only as many partners as fit beside the helper that they need" {
  var shop = adviser_with(3, [("hub", 1, 100), ("a", 1, 10), ("b", 1, 10), ("c", 1, 10)])
  for plan in [("hub a", 60), ("hub b", 60), ("hub c", 60)] { shop.record(query([plan])) }
  expect advice(edit shop) == "build hub + a + b"
}

test "a partner that could never fit doesn't keep the others from teaming up" {
  var shop = adviser_with(10, [("hub", 1, 100), ("a", 1, 10), ("b", 1, 10), ("huge", 10, 10)])
  for plan in [("hub a", 100), ("hub b", 100), ("hub huge", 200)] { shop.record(query([plan])) }
  expect advice(edit shop) == "build hub + a + b"
}
