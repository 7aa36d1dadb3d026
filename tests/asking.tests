// Asking again returns nothing, until something has changed.

import adviser { Adviser, Helper }
import ./setup {
  advice, helper, install, plain_helpers, query, reconcile, record_each, restart, shop_of, write,
}

// `rival` is left out, since it needs the space of `partner`, without which `a` doesn't pay.
fn with_rival_left_out() -> Adviser {
  var shop = shop_of(10, [helper("a", 0), helper("rival"), helper("absent", 0)])
  install(edit shop, [("partner", 10, 0), ("idle", 0, 0)])
  record_each(edit shop, [("a partner", 100), ("rival", 60), ("a rival", 60)])
  shop.record(write("partner", 90))
  shop.pin("absent")
  expect advice(edit shop) == "build a"
  shop
}

test "a build that was left out is advised as soon as the budget has room for it" {
  var shop = with_rival_left_out()
  expect shop.set_budget(20) == []
  expect advice(edit shop) == "build rival"
}

test "after any change, it takes no further request to get the advice that's due" {
  var shop = with_rival_left_out()
  match each(0..10) {
    0 => shop.finish_build("a")
    1 => shop.cancel_build("a")
    2 => shop.adopt("absent")
    3 => shop.discard(each("idle", "partner"))
    4 => shop.pin("idle")
    5 => shop.unpin("absent")
    6 => _ = shop.set_budget(each(11, 20))
    7 => _ = reconcile(edit shop, each("idle", "idle partner"), building: "a")
    8 => shop.remove("rival")
    else => _ = shop.revise(Helper { name: "rival", size: each(0, 10), build_cost: 50 })
  }

  var prompted = copy shop
  prompted.record(query([]))
  expect shop.advise() == prompted.advise()
}

// A list doesn't look ahead to the rebuilds that its own drops make due.
test "reconciling or removing prompts a fresh search, and a restart doesn't" {
  var shop = shop_of(30, plain_helpers("a b c partner unused"), built: "a b c")
  record_each(edit shop, [("a partner", 700), ("a c", 300), ("a b", 800)])
  for request in [write("a", 600), write("b", 800)] { shop.record(request) }
  expect advice(edit shop) == "drop a for upkeep, drop b for upkeep"
  restart(edit shop)
  expect advice(edit shop) == ""
  if each(false, true) { shop.remove("unused") } else { expect reconcile(edit shop, "c") == "" }
  restart(edit shop)
  expect advice(edit shop) == "build a + partner"
}

test "a long list of builds still ends with its drop for upkeep" {
  var shop = shop_of(100, [])
  install(edit shop, [("idle", 1, 0)])
  shop.record(write("idle", 200))
  for (name, saving) in [("a", 900), ("b", 800), ("c", 700), ("d", 600), ("e", 500)] {
    shop.add(Helper { name, size: 1, build_cost: 100 })
    shop.record(query([(name, saving)]))
  }

  expect advice(edit shop) == "build a, build b, build c, build d, build e, drop idle for upkeep"
}
