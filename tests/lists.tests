// Each build, and each of its helpers, has to repay its cost beside the rest of its list.

import adviser { Adviser, Build, Helper, Request, Upkeep }
import ./setup { advice, build_of, helper, install, query, record_each, shop_of, still_due, write }

// `wide` helps two kinds of request, and each kind has a narrow helper that does better.
fn wide_and_narrow(budget: Int = 100, narrow_cost: Int = 100) -> Adviser {
  helpers = [helper("wide"), helper("a", cost: narrow_cost), helper("b", cost: narrow_cost)]
  shop_of(budget, helpers)
}

fn record_both_kinds(edit shop: Adviser) {
  for narrow in ["a", "b"] { shop.record(query([("wide", 600), (narrow, 900)])) }
}

test "a helper that the rest of the list makes useless is left out" {
  var shop = wide_and_narrow()
  record_both_kinds(edit shop)
  expect shop.advise() == [build_of("a", 900), build_of("b", 900)]
  expect shop.status("wide") == :absent and shop.missed_savings(["wide"]) == 0
  expect shop.space_used() == 20 and still_due(shop) == []
}

test "a helper that adds less than its cost is left out, and keeps its missed savings" {
  var shop = wide_and_narrow()
  record_both_kinds(edit shop)
  shop.record(query([("wide", 99)]))
  expect advice(edit shop) == "build a, build b"
  expect shop.missed_savings(["wide"]) == 99

  shop.record(query([("wide", 1)]))
  expect shop.advise() == [build_of("wide", 100)]
}

test "a helper that adds exactly its cost is built" {
  var shop = wide_and_narrow()
  record_both_kinds(edit shop)
  shop.record(query([("wide", 100)]))
  expect shop.advise() == [build_of("wide", 1300), build_of("a", 300), build_of("b", 300)]
}

test "what a helper adds has to cover its upkeep too" {
  var shop = wide_and_narrow()
  record_both_kinds(edit shop)
  shop.record(Request { ..query([("wide", 100)]), upkeep: [Upkeep { helper: "wide", cost: 1 }] })
  expect advice(edit shop) == "build a, build b"
}

test "even a free helper has to add something" {
  var shop = wide_and_narrow()
  _ = shop.revise(Helper { name: "wide", size: 10, build_cost: 0 })
  record_both_kinds(edit shop)
  expect advice(edit shop) == "build a, build b"
}

test "nothing is dropped to make room for a helper that's left out" {
  var shop = wide_and_narrow(budget: 30)
  shop.add(Helper { name: "old", size: 10, build_cost: 100 })
  shop.adopt("old")
  record_both_kinds(edit shop)
  shop.record(query([("old", 50)]))
  expect advice(edit shop) == "build a, build b"
  expect shop.status("old") == :built
}

// `wide` needs the space of `old`, and the narrow helpers then take most of its savings.
fn wide_against_old(wide_saving: Int) -> Adviser {
  var shop = shop_of(12, [helper("wide"), helper("a", 1), helper("b", 1)])
  install(edit shop, [("old", 10, 350)])
  record_both_kinds(edit shop)
  shop.record(query([("wide", wide_saving)]))
  shop
}

test "a helper isn't dropped for a build that the rest of the list leaves worth no more" {
  saving = each(100, 450)
  var shop = wide_against_old(saving)
  expect shop.advise() == [build_of("a", 900), build_of("b", 900)]
  expect shop.status("old") == :built and shop.missed_savings(["wide"]) == saving
}

test "a helper is dropped for a build that's still worth more at the end of the list" {
  var shop = wide_against_old(451)
  expect advice(edit shop) == "drop old for space, build wide, build a, build b"
}

test "a build has to outweigh all its victims at the end, even if they only work together" {
  var shop = wide_against_old(450)
  shop.discard("old")
  install(edit shop, [("p", 3, 0), ("q", 3, 0), ("other", 4, 150)])
  shop.record(query([("p q", 200)]))
  expect advice(edit shop) == "build a, build b"
}

test "advice from an earlier call isn't taken back" {
  var shop = wide_and_narrow(narrow_cost: 400)
  record_both_kinds(edit shop)
  expect advice(edit shop) == "build wide"
  record_both_kinds(edit shop)
  expect shop.advise() == [build_of("a", 600, build_cost: 400), build_of("b", 600, build_cost: 400)]
  expect shop.status("wide") == :pending
}

test "a drop stays in the list if a build that remains needs the space" {
  helpers = [
    helper("a", 1, cost: 90),
    helper("b", 2, cost: 50),
    helper("c", 5, cost: 60),
    helper("d", 5, cost: 60),
  ]
  var shop = shop_of(9, helpers, built: "d")
  shop.record(query([("a", 1000), ("b c", 500)]))
  shop.record(query([("a c", 200), ("d", 800)]))
  upkeep = Upkeep { helper: "a", cost: 200 }
  shop.record(Request { ..query([("c", 900), ("b", 100)]), upkeep: [upkeep] })
  expect advice(edit shop) == "drop d for space, build a, build c"
  expect shop.status("b") == :absent and shop.space_used() == 6
  expect still_due(shop) == []
}

test "a helper isn't built if the list goes on to drop the partner that it needs" {
  var shop = shop_of(10, [helper("a", 0), helper("b", 5), helper("c", 5)])
  install(edit shop, [("partner", 10, 1000)])
  record_each(edit shop, [("a partner", 150), ("b", 800), ("c", 800)])
  expect advice(edit shop) == "drop partner for space, build b + c"
}

test "of two helpers that only make each other useless, one is still built" {
  var shop = wide_and_narrow()
  for name in ["twin", "c", "d"] { shop.add(Helper { name, size: 10, build_cost: 100 }) }
  record_both_kinds(edit shop)
  for narrow in ["c", "d"] { shop.record(query([("twin", 600), (narrow, 900)])) }
  shop.record(query([("wide", 150), ("twin", 150)]))
  expect advice(edit shop) == "build twin, build a, build b, build c, build d"
  expect still_due(shop) == []
}

test "a free helper that adds just its upkeep is built" {
  var shop = wide_and_narrow()
  _ = shop.revise(Helper { name: "wide", size: 10, build_cost: 0 })
  record_both_kinds(edit shop)
  shop.record(query([("wide", 5)]))
  shop.record(write("wide", 5))
  expect advice(edit shop) == "build wide, build a, build b"
}

test "a helper isn't built for a lead that has faded away" {
  var shop = shop_of(10, [helper("a", 1, cost: 0), helper("b", 1)], half_life: 2)
  install(edit shop, [("old", 1, 0)])
  shop.record(query([("a", 11), ("b", 10), ("old", 9)]))
  shop.record(query([]))
  shop.adopt("b")
  expect shop.missed_savings(["a"]) == 1 and advice(edit shop) == ""
}

// `rival` only pays with `a`, and it needs the space of `partner`, without which `a` doesn't pay.
test "a build that would ruin the helper it depends on stays out until the next request" {
  var shop = shop_of(10, [helper("a", 0), helper("rival")])
  install(edit shop, [("partner", 10, 0)])
  record_each(edit shop, [("a partner", 100), ("rival", 60), ("a rival", 60)])
  shop.record(write("partner", 90))
  expect advice(edit shop) == "build a"
  expect advice(edit shop) == ""
  shop.record(query([]))
  expect advice(edit shop) == "drop partner for space, build rival"
}

// With `a`, `partner` earns its keep, though `partner` and `other` still lose money together.
test "building a helper doesn't get its partner dropped early for upkeep" {
  var shop = shop_of(
    10,
    [helper("a", 1, cost: 50), helper("partner", 1, cost: 200), helper("other", 1, cost: 10)],
    built: "partner other",
  )
  record_each(edit shop, [("partner other", 100), ("a partner", 60)])
  shop.record(write("partner", 150))
  shop.record(write("other", 95))
  expect shop.advise() == [build_of("a", 60, build_cost: 50)]
}

test "a useless helper's duplicates don't take its place" {
  var shop = wide_and_narrow()
  shop.add(Helper { name: "twin", size: 10, build_cost: 700 })

  // `twin` gains more than either narrow helper, and would leave neither of them worth building.
  for narrow in ["a", "b"] {
    shop.record(query([("wide", 600), ("twin", 890), (narrow, 900)]))
  }

  expect advice(edit shop) == "build a, build b"
}

// `p` and `q` only work together. Narrow helpers outdo them on all but one kind of request.
fn partners_left_with(saving: Int) -> Adviser {
  helpers = [helper("p"), helper("q"), helper("a"), helper("b")]
  var shop = shop_of(100, helpers)
  for narrow in ["a", "b"] { shop.record(query([("p q", 600), (narrow, 900)])) }
  shop.record(query([("p q", saving)]))
  shop
}

test "partners that the rest of the list leaves short of their joint cost are left out" {
  var shop = partners_left_with(199)
  expect shop.advise() == [build_of("a", 900), build_of("b", 900)]
  expect shop.status("p") == :absent and shop.status("q") == :absent
  expect shop.missed_savings(["p", "q"]) == 199 and still_due(shop) == []
}

test "partners that add exactly their joint cost are built" {
  var shop = partners_left_with(200)
  partners = Build { helpers: ["p", "q"], savings: 1400, upkeep: 0, build_cost: 200 }
  expect shop.advise() == [:build(partners), build_of("a", 300), build_of("b", 300)]
  expect still_due(shop) == []
}

test "what partners add has to cover their joint upkeep too" {
  var shop = partners_left_with(201)
  for name in ["p", "q"] { shop.record(write(name, 1)) }
  expect advice(edit shop) == "build a, build b"
}

test "nothing is dropped to make room for partners that are left out" {
  var shop = partners_left_with(199)
  install(edit shop, [("old", 70, 50)])
  expect advice(edit shop) == "build a, build b"
}
