// Which helpers are dropped when space runs out.

import adviser { Request, Upkeep }
import random { Rng }
import ./setup {
  advice, build_of, built_by, helper, install, missed, plain_helpers, query, record_each, shop_of,
  write,
}
import ./sketch { Sketch, full_sketch }

test "a build has to repay its own cost and outweigh its victim" {
  var shop = shop_of(10, [helper("new", 5)])
  install(edit shop, [("strong", 5, 900), ("weak", 5, 300)])
  shop.record(query([("new", 400)]))
  expect advice(edit shop) == ""
  shop.record(query([("new", 1)]))
  expect advice(edit shop) == "drop weak for space, build new"
  expect shop.status("weak") == :absent and shop.space_used() == 10
}

test "a pinned helper stays, however weak" {
  var shop = shop_of(10, [helper("new", 5), helper("huge", 6)])
  install(edit shop, [("strong", 5, 900), ("weak", 5, 0)])
  shop.pin("weak")
  shop.record(query([("huge", 1_000_000)]))
  expect advice(edit shop) == ""
  shop.record(query([("new", 2000)]))
  expect advice(edit shop) == "drop strong for space, build new"
}

test "a pending helper keeps its space until it's finished" {
  var shop = shop_of(5, [helper("a", 5), helper("b", 5)])
  shop.record(query([("a", 100)]))
  expect advice(edit shop) == "build a"
  shop.record(query([("b", 9000)]))
  expect advice(edit shop) == ""
  shop.finish_build("a")
  expect advice(edit shop) == "drop a for space, build b"
}

test "a better helper replaces the one that it duplicates" {
  var shop = shop_of(10, [helper("wide", 5)])
  install(edit shop, [("narrow", 5, 0), ("other", 5, 10)])
  shop.record(query([("narrow", 9000), ("wide", 9100)]))
  expect advice(edit shop) == "drop narrow for space, build wide"
}

test "a helper goes before its replacement is ready, though an idle one would have made room" {
  var shop = shop_of(20, plain_helpers("old idle new"), built: "old idle")
  shop.record(query([("old", 800), ("new", 950)]))
  expect shop.advise() == [:drop("old", :for_space), build_of("new", 150)]
  shop.cancel_build("new")
  expect shop.advise() == []
  expect missed(shop, "old") == 0 and missed(shop, "new") == 0
}

test "two duplicates aren't both taken to be spare" {
  var shop = shop_of(15, [helper("new")])
  install(edit shop, [("a", 5, 0), ("twin", 5, 0), ("other", 5, 50)])
  shop.record(query([("a", 9000), ("twin", 9000)]))
  shop.record(query([("new", 500)]))
  expect advice(edit shop) == "drop a for space, drop other for space, build new"
}

test "once one partner goes, the other is the cheapest to drop" {
  var shop = shop_of(15, [helper("new")])
  install(edit shop, [("a", 5, 0), ("other", 5, 301), ("partner", 5, 10)])
  shop.record(query([("a partner", 300)]))
  shop.record(query([("new", 500)]))
  expect advice(edit shop) == "drop a for space, drop partner for space, build new"
}

test "a helper isn't built in place of the partner that it needs" {
  var shop = shop_of(5, [helper("new", 5)])
  install(edit shop, [("partner", 5, 0)])
  shop.record(query([("new partner", 150)]))
  shop.record(write("partner", each(0, 99)))
  expect advice(edit shop) == ""
}

test "nothing is dropped whose space isn't needed" {
  var shop = shop_of(11, [helper("new")])
  install(edit shop, [("weightless", 0, 0), ("tiny", 1, 0), ("large", 10, 50)])
  shop.record(query([("new", 500)]))
  expect advice(edit shop) == "drop large for space, build new"
}

test "a small need doesn't cost a large helper" {
  var shop = shop_of(101, [helper("new", 1)])
  install(edit shop, [("large", 100, 100), ("small", 1, 5)])
  shop.record(query([("new", 500)]))
  expect advice(edit shop) == "drop small for space, build new"
}

test "an alternative that fits beats a slightly better one that needs a drop" {
  var shop = shop_of(10, [helper("large"), helper("small", 5)])
  install(edit shop, [("other", 5, 300)])
  shop.record(query([("large", 1100), ("small", 1000)]))
  expect advice(edit shop) == "build small"
}

test "once one build has displaced a duplicate, the next doesn't take its twin to be spare" {
  var shop = shop_of(15, [helper("x", 5), helper("y", 5)])
  install(edit shop, [("a", 5, 0), ("twin", 5, 0), ("other", 5, 50)])
  shop.record(query([("a", 300), ("twin", 300)]))
  record_each(edit shop, [("x", 900), ("y", 800)])
  expect advice(edit shop) == "drop a for space, build x, drop other for space, build y"
}

test "once one build has displaced a partner, the next drops the other" {
  var shop = shop_of(15, [helper("x", 5), helper("y", 5)])
  install(edit shop, [("a", 5, 0), ("partner", 5, 100), ("other", 5, 350)])
  record_each(edit shop, [("a partner", 300), ("x", 900), ("y", 800)])
  expect advice(edit shop) == "drop a for space, build x, drop partner for space, build y"
}

test "once one build has made a helper useless, the next drops that one" {
  var shop = shop_of(15, [helper("wide", 5), helper("y", 5)])
  install(edit shop, [("narrow", 5, 0), ("other", 5, 50)])
  shop.record(query([("narrow", 300), ("wide", 1200)]))
  shop.record(query([("y", 800)]))
  expect advice(edit shop) == "build wide, drop narrow for space, build y"
}

test "a build that ends its victim's upkeep goes before one that would keep that victim" {
  var shop = shop_of(
    5,
    [helper("a", 2, cost: 10), helper("b", 3), helper("c", 3, cost: 10), helper("d", 2, cost: 300)],
    built: "a b",
  )
  shop.record(query([("b d", 900)]))
  shop.record(Request { ..query([("a c", 600)]), upkeep: [Upkeep { helper: "b", cost: 350 }] })
  expect shop.advise() is [:drop("b", _), step] and step == build_of("c", 600, build_cost: 10)
  shop.finish_build("c")
  expect shop.advise() == []
}

// There's only room for one of two new helpers. Each may duplicate a built one, or need it.
fn two_rivals(edit rng: Rng) -> Sketch {
  var sketch = full_sketch(edit rng, built: 2, absent: 2, most_size: 1)
  (built, absent) = (sketch.built(), sketch.absent())
  for at in 0..2 {
    for place in [at, 2 + at] { sketch.parts[place].helper.size = 2 + at }
    sketch.parts[at].upkeep = rng.below(600)
    sketch.parts[at].helper.build_cost = rng.below(600)
    (victim, other, rival) = (built[at], built[1 - at], absent[at])
    sketch.requests.push([([victim], rng.below(600)), ([rival, other], rng.below(1500))])
  }

  sketch.budget = 5
  sketch
}

test "of two builds that rule each other out, I get the one that leaves me better off" {
  var rng = random.new(each(0..3000))
  sketch = two_rivals(edit rng)
  (built, absent) = (sketch.built(), sketch.absent())
  gains = [0, 1].map(at => sketch.net([absent[at], built[1 - at]]))
  advised = sketch.advice()
  at = absent.find_where(name => built_by(advised).has(name)) else return

  // The other build may not have earned its credit yet.
  if sketch.missed([absent[1 - at], built[at]]) >= 100 { expect gains[at] >= gains[1 - at] }
}
