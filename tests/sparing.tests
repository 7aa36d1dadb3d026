// A drop for space is judged by the whole list, and a helper that there's room for in the end
// stays.

import adviser { Advice, Adviser, Helper }
import ./setup { advice, build_of, helper, install, query, record_each, shop_of, still_due, write }

// `x` goes first and can make do with the space of `small`, but `y` then needs that of `big`.
fn small_and_big(
  budget: Int = 10,
  x_size: Int = 2,
  y_size: Int = 5,
  small_saving: Int = 100,
) -> Adviser {
  var shop = shop_of(budget, [helper("x", x_size), helper("y", y_size)])
  install(edit shop, [("small", 2, small_saving), ("big", 8, 500)])
  record_each(edit shop, [("x", 900), ("y", 800)])
  shop
}

fn only_big_dropped() -> List<Advice> {
  [:drop("big", :for_space), build_of("x", 900), build_of("y", 800)]
}

test "a helper stays if a later drop leaves room for it, even just enough" {
  y_size = each(5, 6)
  var shop = small_and_big(y_size: y_size)
  expect shop.advise() == only_big_dropped()
  expect shop.status("small") == :built and shop.space_used() == 4 + y_size
  expect still_due(shop) == []
}

test "a helper is dropped if there's no room for it in the end" {
  var shop = small_and_big(y_size: 7)
  expect advice(edit shop) == "drop small for space, build x, drop big for space, build y"
  expect shop.space_used() == 9 and still_due(shop) == []
}

test "even an idle helper is spared" {
  var shop = small_and_big(small_saving: 0)
  expect shop.advise() == only_big_dropped()
  expect shop.status("small") == :built and still_due(shop) == []
}

test "a helper that's spared keeps its evidence" {
  var shop = small_and_big()
  expect shop.advise() == only_big_dropped()
  shop.add(Helper { name: "rival", size: 2, build_cost: 100 })
  shop.record(query([("rival", 200)]))
  expect advice(edit shop) == ""
  shop.record(query([("rival", 1)]))
  expect advice(edit shop) == "drop small for space, build rival"
}

test "of two helpers of the same size, the one that's worth more is spared" {
  var shop = small_and_big(budget: 12, x_size: 4)
  install(edit shop, [("other", 2, 150)])
  expect advice(edit shop) == "drop small for space, drop big for space, build x, build y"
  expect shop.status("other") == :built and shop.space_used() == 11
  expect still_due(shop) == []
}

test "a helper that a later build needs is spared, and not built again" {
  var shop = small_and_big()
  shop.add(Helper { name: "z", size: 1, build_cost: 100 })
  shop.record(query([("small z", 400)]))
  expect shop.advise() == only_big_dropped() + [build_of("z", 400)]
  expect shop.status("small") == :built and shop.space_used() == 10
  expect still_due(shop) == []
}

test "a helper that's spared lets its partner be built, though that wouldn't repay a rebuild" {
  var shop = small_and_big()
  shop.add(Helper { name: "z", size: 1, build_cost: 100 })
  shop.record(query([("small z", 150)]))
  expect shop.advise() == only_big_dropped() + [build_of("z", 150)]
  expect still_due(shop) == []
}

test "a build is credited with what it saves beside a helper that's spared" {
  var shop = small_and_big()
  shop.record(query([("small y", 50)]))
  expect shop.advise() == [:drop("big", :for_space), build_of("x", 900), build_of("y", 850)]
  expect still_due(shop) == []
}

test "a helper isn't dropped and built again, even if another has to go in its place" {
  var shop = shop_of(4, [helper("x", 2), helper("z", 0)])
  install(edit shop, [("small", 2, 100), ("other", 2, 150)])
  record_each(edit shop, [("x", 900), ("small z", 400)])
  expect advice(edit shop) == "drop other for space, build x, build z"
  expect shop.status("small") == :built and still_due(shop) == []
}

// `a` and `b` only work together. `a` is the cheaper to drop, and `b` is a burden without it.
fn partners_and_rival(a_cost: Int, rival_saving: Int) -> Adviser {
  var shop =
    shop_of(9, [helper("a", 4, cost: a_cost), helper("b", 5), helper("rival", 4)], built: "a b")
  record_each(edit shop, [("a b", 500), ("rival", rival_saving)])
  shop.record(write("a", 150))
  shop.record(write("b", 100))
  shop
}

test "a burden stays for now if dropping it would bring back a victim that loses more" {
  var shop = partners_and_rival(a_cost: 1000, rival_saving: each(500, 501))
  expect advice(edit shop) == "drop a for space, build rival"
  expect still_due(shop) == [:drop("b", :for_upkeep)]
}

test "a build can't outweigh its victim with the gains of an unrelated one" {
  var shop = partners_and_rival(a_cost: 1000, rival_saving: 110)
  shop.add(Helper { name: "unrelated", size: 0, build_cost: 100 })
  for request in [write("a", 340), query([("unrelated", 9000)])] { shop.record(request) }

  var tied = copy shop
  expect advice(edit tied) == "build unrelated"
  shop.record(query([("rival", 10)]))
  expect advice(edit shop) == "drop a for space, build unrelated, build rival"
}

// Neither rival needs the space of `b` by itself, so only the list's total shows the loss.
test "sparing a helper doesn't make a list that leaves me worse off" {
  var shop = partners_and_rival(a_cost: 1000, rival_saving: 130)
  _ = shop.revise(Helper { name: "rival", size: 2, build_cost: 100 })
  shop.add(Helper { name: "second", size: 2, build_cost: 100 })
  for request in [write("a", 340), query([("second", 120)])] { shop.record(request) }
  expect advice(edit shop) == "drop a for space, build rival, build second"

  shop.record(query([]))
  expect advice(edit shop) == "drop b for upkeep"
}

test "a build that can't outweigh its victim doesn't take an unrelated one down with it" {
  var shop = partners_and_rival(a_cost: 1000, rival_saving: 250)
  shop.record(write("a", 340))
  expect shop.set_budget(29) == []
  install(edit shop, [("stale", 20, 5000)])
  shop.add(Helper { name: "fresh", size: 20, build_cost: 100 })
  shop.record(query([("fresh", 5200)]))
  expect shop.advise().has(build_of("fresh", 5200))
}

test "a helper that there's room for is still dropped if it's a burden" {
  var shop = partners_and_rival(a_cost: 100, rival_saving: 900)
  expect advice(edit shop) == "drop a for upkeep, drop b for upkeep, build rival"
  expect still_due(shop) == []
}

test "a helper stays if a drop for upkeep leaves room for it" {
  var shop = shop_of(4, [helper("costly", 2, cost: 1000), helper("x", 2)], built: "costly")
  install(edit shop, [("burden", 2, 0)])
  for request in [write("costly", 200), write("burden", 100), query([("x", 900)])] {
    shop.record(request)
  }

  expect advice(edit shop) == "drop burden for upkeep, build x"
  expect still_due(shop) == []
}

// Dropping `p` for upkeep makes room for `idle`, but then it pays to drop `idle` and rebuild `p`.
fn unsettled_victims(budget: Int) -> Adviser {
  var shop = shop_of(budget, [helper("x", 2)])
  install(edit shop, [("idle", 2, 0), ("p", 2, 0), ("q", 0, 0)])
  record_each(edit shop, [("x", 900), ("p q", 100), ("p q x", 500)])
  shop.record(write("p", 300))
  shop.record(write("q", 500))
  shop
}

test "a build that pays and fits is advised, though its victims are hard to settle" {
  var shop = unsettled_victims(budget: 4)
  expect advice(edit shop) == "drop p for upkeep, drop q for upkeep, build x"
  expect still_due(shop) == []
  shop.record(query([]))
  expect still_due(shop) == []
}

test "a build whose victims are hard to settle doesn't hold up an earlier one" {
  var shop = unsettled_victims(budget: 14)
  install(edit shop, [("stale", 10, 5000)])
  shop.add(Helper { name: "fresh", size: 10, build_cost: 100 })
  shop.record(query([("fresh", 90_000)]))
  expect advice(edit shop)
    == "drop stale for space, drop p for upkeep, drop q for upkeep, build fresh, build x"
}

// `spare` and `other` have the same size. `spare` is worth nothing until `big` is gone.
fn spare_and_other(spare_saving: Int, other_saving: Int) -> Adviser {
  var shop = shop_of(12, [helper("x", 9)])
  install(edit shop, [("spare", 2, 0), ("other", 2, other_saving), ("big", 8, 500)])
  shop.record(query([("spare", spare_saving), ("big", spare_saving)]))
  shop
}

test "what a helper is worth once the others are gone decides whether it's the one to stay" {
  spare_saving = each(5, 25, 500)
  other_saving = each(10, 50)
  loser = if spare_saving < other_saving { "spare" } else { "other" }
  drops: List<Advice> = [:drop(loser, :for_space), :drop("big", :for_space)]

  var shrinking = spare_and_other(spare_saving, other_saving)
  expect shrinking.set_budget(3) == drops

  var shop = spare_and_other(spare_saving, other_saving)
  shop.record(query([("x", 9000)]))
  expect shop.advise() == drops + [build_of("x", 9000)]
  expect still_due(shop) == []
}

test "a helper that was never picked gives way to a victim of its size that's worth more" {
  drops: List<Advice> = [:drop("other", :for_space), :drop("big", :for_space)]
  var shop = spare_and_other(spare_saving: 9000, other_saving: 2500)

  var shrinking = copy shop
  expect shrinking.set_budget(2) == drops

  var growing = copy shop
  install(edit growing, [("log", 0, 0)])
  expect growing.revise(Helper { name: "log", size: 10, build_cost: 100 }) == drops

  _ = shop.revise(Helper { name: "x", size: 10, build_cost: 100 })
  shop.record(query([("x", 90_000)]))
  expect shop.advise() == drops + [build_of("x", 90_000)]
}

test "the weaker of two helpers is dropped, even if a float can't tell them apart" {
  var shop = shop_of(2, [])
  install(edit shop, [("strong", 1, (1 << 60) + 1), ("weak", 1, 1 << 60)])
  expect shop.set_budget(1) == [:drop("weak", :for_space)]
}

test "a helper that a later build needs isn't spared at the cost of one that's worth more" {
  var shop = shop_of(12, [helper("x", 4), helper("y", 5), helper("z", 1)])
  install(edit shop, [("small", 2, 100), ("other", 2, 600), ("big", 8, 5000)])
  record_each(edit shop, [("x", 9000), ("y", 8000), ("small z", 400)])
  expect advice(edit shop) == "drop small for space, drop big for space, build x, build y"
  expect still_due(shop) == []
}

test "what a helper is worth beside a spared partner counts toward its staying" {
  var shop = shop_of(14, [helper("x", 5), helper("y", 6)])
  install(edit shop, [("a", 2, 0), ("partner", 1, 0), ("other", 2, 10), ("big", 9, 5000)])
  record_each(edit shop, [("a partner", 300), ("x", 9000), ("y", 8000)])
  expect advice(edit shop) == "drop other for space, drop big for space, build x, build y"
  expect still_due(shop) == []
}

test "of two helpers of different sizes that each fit, the one that's worth more is spared" {
  var shop = shop_of(13, [helper("x", 5), helper("y", 5)])
  install(edit shop, [("small", 2, 100), ("other", 3, 400), ("big", 8, 5000)])
  drops: List<Advice> = [:drop("small", :for_space), :drop("big", :for_space)]

  var shrinking = copy shop
  expect shrinking.set_budget(3) == drops

  record_each(edit shop, [("x", 9000), ("y", 8000)])
  expect shop.advise() == drops + [build_of("x", 9000), build_of("y", 8000)]
}

test "two helpers that tie aren't swapped back and forth" {
  var shop = spare_and_other(spare_saving: 10, other_saving: 10)
  expect shop.set_budget(3) == [:drop("spare", :for_space), :drop("big", :for_space)]
}
