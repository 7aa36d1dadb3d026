// Telling the adviser which helpers are really there.

import adviser { Adviser, Build }
import ./setup {
  advice, helper, missed, plain_helpers, query, reconcile, record_each, shop_of, statuses, write,
}

test "builds that finished, died or go on, and helpers that were lost or found" {
  var shop = shop_of(40, plain_helpers("lost done slow failed found twin"), built: "lost")
  for name in ["done", "slow", "failed"] { shop.record(query([(name, 300)])) }
  expect advice(edit shop) == "build done, build slow, build failed"
  shop.record(query([("lost found", 900), ("twin", 500), ("found", 100)]))
  (existing, building) = each(("done found", "slow"), ("found done found", "found slow done slow"))
  for _ in 0..2 {
    expect reconcile(edit shop, existing, building) == ""
    expect statuses(shop) == [:absent, :built, :pending, :absent, :built, :absent]
    expect shop.space_used() == 30
    expect missed(shop, "lost") == 800 and missed(shop, "twin") == 400
    expect missed(shop, "failed") == 0
  }
}

fn full_shop() -> Adviser {
  var shop = shop_of(20, plain_helpers("weak mid strong stray twin"), built: "weak mid")
  record_each(edit shop, [("weak", 200), ("mid", 400), ("strong", 900)])
  shop.record(query([("stray", 150), ("twin", 120)]))
  shop
}

test "the weakest of all that exist are dropped, and one that was just found uses no credit" {
  var shop = full_shop()
  expect reconcile(edit shop, each("weak mid strong stray", "stray strong mid weak"))
    == "drop weak for space, drop stray for space"
  expect statuses(shop) == [:absent, :built, :built, :absent, :absent]
  expect missed(shop, "stray") == 150 and missed(shop, "twin") == 120
}

test "a pinned helper that's found is adopted, however weak" {
  var shop = full_shop()
  shop.pin("stray")
  expect reconcile(edit shop, "weak mid strong stray") == "drop weak for space, drop mid for space"
  expect missed(shop, "twin") == 0
}

test "the first refusal that applies is given, and changes nothing" {
  var shop = shop_of(15, plain_helpers("p q r"), built: "p")
  for name in ["p", "q"] { shop.pin(name) }
  expect advice(edit shop) == ""
  save = shop.save()
  expect reconcile(edit shop, "zz") fails :unknown_helper("zz")
  expect reconcile(edit shop, "", building: "r") fails :wrong_status("r", :absent)
  expect reconcile(edit shop, "") fails :pinned("p")
  expect reconcile(edit shop, "p q r") fails :over_budget(5)

  expect reconcile(edit shop, "", each("r zz yy", "yy zz r")) fails :unknown_helper("yy")
  expect reconcile(edit shop, "q", each("p r", "r p")) fails :wrong_status("p", :built)
  expect shop.save() == save
}

test "a pending helper can only be dropped once it exists, and a pinned one can still die" {
  var shop = shop_of(10, plain_helpers("slow pinned"))
  shop.record(query([("slow", 300)]))
  expect advice(edit shop) == "build slow"
  shop.pin("pinned")
  expect reconcile(edit shop, "pinned", building: "slow") fails :over_budget(10)

  var finished = copy shop
  expect reconcile(edit finished, "pinned slow") == "drop slow for space"

  shop.pin("slow")
  expect reconcile(edit shop, "pinned") == ""
  expect statuses(shop) == [:absent, :built] and shop.helpers().all(entry => entry.is_pinned)
}

test "a helper that's found and dropped still owes its upkeep, and one that's lost doesn't" {
  var shop = shop_of(10, plain_helpers("lost stray strong"), built: "lost")
  shop.record(query([("strong", 900)]))
  for name in ["lost", "stray"] { shop.record(write(name, 30)) }
  expect reconcile(edit shop, "stray strong") == "drop stray for space"
  expect shop.set_budget(30) == []
  for name in ["lost", "stray"] { shop.record(query([(name, 200)])) }
  expect shop.advise() == [
    :build(Build { helpers: ["lost"], savings: 200, upkeep: 0, build_cost: 100 }),
    :build(Build { helpers: ["stray"], savings: 200, upkeep: 30, build_cost: 100 }),
  ]
}

test "upkeep counts toward a drop from when a helper became built, and reconciling keeps that" {
  var shop = shop_of(30, plain_helpers("drain done found"), built: "drain")
  shop.record(query([("done", 100)]))
  expect advice(edit shop) == "build done"
  for name in ["drain", "done", "found"] { shop.record(write(name, 500)) }
  expect reconcile(edit shop, "drain done found") == ""
  expect advice(edit shop) == "drop drain for upkeep"
}

test "helpers are valued beside what's really there" {
  var shop = shop_of(20, plain_helpers("lost slow spare copy other"), built: "lost")
  shop.record(query([("lost", 300), ("spare", 300)]))
  shop.record(query([("slow", 900), ("copy", 890)]))
  shop.record(query([("other", 50)]))
  expect advice(edit shop) == "build slow"
  expect reconcile(edit shop, "spare copy other", building: "slow")
    == "drop copy for space, drop other for space"
}

test "an adoption isn't credited for a plan that needs a helper which is dropped" {
  var shop = shop_of(10, plain_helpers("partner found"), built: "partner")
  shop.record(query([("partner found", 900), ("found", 100)]))
  expect reconcile(edit shop, "partner found") == "drop partner for space"
  expect missed(shop, "partner") == 800
}

test "the sizes of what's found may add up to more than an Int" {
  most = Int.max_value()
  var shop = shop_of(most, [
    helper("a", most, cost: 0),
    helper("b", most, cost: 0),
    helper("c", most - 1, cost: 0),
  ])
  for name in ["a", "b", "c"] { shop.pin(name) }
  expect reconcile(edit shop, "a c") fails :over_budget(most - 1)
  expect reconcile(edit shop, "a b c") fails :over_budget(most)
  for name in ["a", "c"] { shop.unpin(name) }
  expect reconcile(edit shop, "a b c") == "drop a for space, drop c for space"
}
