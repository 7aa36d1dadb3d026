// No helper stays if I'd be better off with one of the call's victims in its place, or all of them.

import adviser { Advice, Adviser, Helper }
import random
import ./setup { build_of, built_by, helper, query, reconcile, record_each, shop_of, write }
import ./sketch { full_sketch, without }

fn record_duplicates(edit shop: Adviser, wide_saving: Int = 900) {
  shop.record(query([("narrow", 900), ("wide", wide_saving)]))
  shop.record(query([("other", 800)]))
}

const duplicates: List<Helper> = [helper("narrow"), helper("wide", 30), helper("other", 20)]

test "a smaller budget drops just the wide one of two duplicates" {
  var shop = shop_of(60, duplicates, built: "narrow wide other")
  record_duplicates(edit shop, wide_saving: each(900, 901))
  expect shop.set_budget(30) == [:drop("wide", :for_space)]
}

test "reconciling drops just the wide one of two duplicates" {
  var shop = shop_of(30, duplicates)
  record_duplicates(edit shop)
  expect reconcile(edit shop, "narrow wide other") == "drop wide for space"
}

test "a build takes the place of just the wide one of two duplicates" {
  saving = each(1000, 700)
  var shop = shop_of(60, duplicates + [helper("fresh", 30)], built: "narrow wide other")
  record_duplicates(edit shop)
  shop.record(query([("fresh", saving)]))
  expect shop.advise() == [:drop("wide", :for_space), build_of("fresh", saving)]
}

const pair_and_solo: List<Helper> = [helper("p", 30), helper("q", 30), helper("solo", 20)]
const pair_dropped: List<Advice> = [:drop("p", :for_space), :drop("q", :for_space)]

fn record_pair_and_solo(edit shop: Adviser) {
  record_each(edit shop, [("p q", 900), ("solo", 500)])
}

test "a smaller budget drops both of a pair that can't stay whole" {
  var shop = shop_of(80, pair_and_solo, built: "p q solo")
  record_pair_and_solo(edit shop)
  expect shop.set_budget(40) == pair_dropped and shop.status("solo") == :built
}

test "a build takes the place of both of a pair that can't stay whole" {
  var shop = shop_of(80, pair_and_solo + [helper("fresh", 40)], built: "p q solo")
  record_pair_and_solo(edit shop)
  shop.record(query([("fresh", 2000)]))
  expect shop.advise() == pair_dropped + [build_of("fresh", 2000)]
}

test "a helper that grows pushes out both of a pair that can't stay whole" {
  var shop = shop_of(90, pair_and_solo + [helper("grown")], built: "p q solo grown")
  record_pair_and_solo(edit shop)
  expect shop.revise(Helper { name: "grown", size: 50, build_cost: 100 }) == pair_dropped
}

test "a trade may leave room for a burden, which stays until I next ask for advice" {
  var shop = shop_of(
    80,
    [helper("drain"), helper("narrow"), helper("wide", 40), helper("other", 20)],
    built: "drain narrow wide other",
  )
  shop.record(write("drain", 1000))
  shop.record(query([("narrow", 900), ("wide", 900)]))
  shop.record(query([("other", 950)]))
  expect shop.set_budget(40) == [:drop("wide", :for_space)]
  expect shop.advise() == [:drop("drain", :for_upkeep)]
}

test "a build is advised whenever it would gain in the place of one helper, of any size" {
  var rng = random.new(each(0..5000))
  var sketch = full_sketch(edit rng, built: 5, absent: 1, most_size: 5)
  sketch.draw_requests(edit rng, count: 5, most_helpers: 2)
  (built, fresh) = (sketch.built(), sketch.absent())
  is_due = built.any(victim => {
    after = without(built, [victim]) + fresh
    sketch.fits(after) and sketch.net(after) - sketch.net(built) > sketch.cost_of(fresh)
  })

  if is_due { expect built_by(sketch.advice()) == fresh }
}
