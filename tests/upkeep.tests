// When a helper is dropped because it costs more than it saves.

import adviser { Build, Request, Upkeep }
import random { Rng }
import ./setup {
  advice, dropped_by, helper, install, pick, plain_helpers, query, shop_of, spend_credit, write,
}
import ./sketch { Sketch, full_sketch, subsets, without }

test "a helper is dropped once its upkeep exceeds its savings, unless it's pinned" {
  var shop = shop_of(10, [])
  install(edit shop, [("a", 1, 500)])
  shop.record(write("a", 500))
  expect advice(edit shop) == ""
  shop.record(write("a", 1))
  shop.pin("a")
  expect advice(edit shop) == ""
  shop.unpin("a")
  expect advice(edit shop) == "drop a for upkeep"
}

test "an idle helper stays until its upkeep since it was built has cost as much as a rebuild" {
  var shop = shop_of(10, [helper("a", 1)], half_life: 5)
  shop.record(write("a", 1000))
  shop.adopt("a")
  for _ in 0..99 { shop.record(write("a", 1)) }
  expect advice(edit shop) == ""
  shop.record(write("a", 1))
  expect advice(edit shop) == "drop a for upkeep"
}

test "of two built duplicates, only the one with more upkeep is dropped" {
  var shop = shop_of(10, [])
  install(edit shop, [("a", 1, 0), ("twin", 1, 0)])
  shop.record(query([("a", 9000), ("twin", 9000)]))
  shop.record(write("a", 200))
  shop.record(write("twin", 300))
  expect advice(edit shop) == "drop twin for upkeep"
}

test "a helper stays until its replacement is ready" {
  var shop = shop_of(10, [helper("wide", 1)])
  install(edit shop, [("narrow", 1, 0)])
  shop.record(query([("narrow", 9000), ("wide", 9500)]))
  shop.record(write("narrow", 200))
  expect advice(edit shop) == "build wide"
  shop.finish_build("wide")
  expect advice(edit shop) == "drop narrow for upkeep"
}

test "a replacement's lead has to cover all its upkeep, though the old helper has as much" {
  var shop = shop_of(20, plain_helpers("old new"), built: "old")
  upkeep = ["old", "new"].map(name => Upkeep { helper: name, cost: 300 })
  shop.record(Request { ..query([("old", 500), ("new", 899)]), upkeep })
  expect shop.advise() == []
  shop.record(query([("new", 1)]))
  expect shop.advise()
    == [:build(Build { helpers: ["new"], savings: 400, upkeep: 300, build_cost: 100 })]
  shop.finish_build("new")
  expect shop.advise() == [:drop("old", :for_upkeep)]
}

test "a helper stays while its partner is being built" {
  var shop = shop_of(10, [helper("partner", 1)])
  install(edit shop, [("a", 1, 0)])
  shop.record(query([("a partner", 9000)]))
  shop.record(write("a", 200))
  expect advice(edit shop) == "build partner"
  shop.cancel_build("partner")
  expect advice(edit shop) == "drop a for upkeep"
}

test "nothing is built that needs a helper which is about to be dropped" {
  var shop = shop_of(10, [helper("partner", 1)])
  install(edit shop, [("a", 1, 0)])
  shop.record(query([("a partner", 150)]))
  shop.record(write("a", 9000))
  expect advice(edit shop) == "drop a for upkeep"
}

test "a build that pays without a doomed partner reports all the credit that it uses up" {
  var shop = shop_of(10, [helper("partner", 1)])
  install(edit shop, [("a", 1, 0)])
  shop.record(query([("a partner", 150), ("partner", 120)]))
  shop.record(write("a", 9000))
  expect shop.advise() is [:build(build), :drop("a", :for_upkeep)] and build.savings == 150
}

test "partners are dropped together once their joint upkeep exceeds their joint savings" {
  var shop = shop_of(10, [])
  install(edit shop, [("a", 1, 0), ("partner", 1, 0), ("other", 1, 1)])
  shop.record(query([("a partner", 1000)]))
  for name in ["a", "partner"] { shop.record(write(name, 500)) }
  expect advice(edit shop) == ""
  shop.record(write("a", 1))
  expect advice(edit shop) == "drop a for upkeep, drop partner for upkeep"
}

test "partners that each just break even are dropped, and an idle helper isn't" {
  var shop = shop_of(10, [helper("idle", 1, cost: 0)], built: "idle")
  install(edit shop, [("a", 1, 0), ("partner", 1, 0)])
  shop.record(query([("a partner", 1000)]))
  for name in ["a", "partner"] { shop.record(write(name, 1000)) }
  expect advice(edit shop) == "drop a for upkeep, drop partner for upkeep"
}

test "a partner with no upkeep isn't dropped for the upkeep of the others" {
  var shop = shop_of(10, [])
  install(edit shop, [("hub", 1, 0), ("a", 1, 0), ("b", 1, 0)])
  shop.record(query([("hub a b", 1000)]))
  for name in ["a", "b"] { shop.record(write(name, 600)) }
  expect advice(edit shop) == "drop a for upkeep, drop b for upkeep"
}

test "partners stay until the upkeep of each has cost as much as its own rebuild" {
  var shop = shop_of(10, [])
  install(edit shop, [("a", 1, 0), ("partner", 1, 0)])
  for request in [query([("a partner", 1000)]), write("a", 99), write("partner", 950)] {
    shop.record(request)
  }

  expect advice(edit shop) == ""
  shop.record(write("a", 1))
  expect advice(edit shop) == "drop a for upkeep, drop partner for upkeep"
}

test "a helper that would pay alone isn't dropped along with its partners" {
  var shop = shop_of(10, [])
  install(edit shop, [("a", 1, 0), ("b", 1, 0), ("c", 1, 0)])
  shop.record(query([("a b c", 1000)]))
  shop.record(query([("b", 150), ("c", 160)]))
  for (name, upkeep) in [("a", 1000), ("b", 100), ("c", 100)] { shop.record(write(name, upkeep)) }
  expect advice(edit shop) == "drop a for upkeep, drop b for upkeep"
}

test "helpers aren't dropped as the duplicates of others that go too" {
  keepers = each("p", "p q")
  var shop = shop_of(10, [])
  install(edit shop, [("p", 1, 0), ("q", 1, 0), ("a", 1, 0), ("b", 1, 0)])
  shop.record(query([(keepers, 1000), ("a b", 1000)]))
  for (name, upkeep) in [("p", 700), ("a", 600), ("b", 600)] { shop.record(write(name, upkeep)) }
  if keepers == "p q" { shop.record(write("q", 100)) }
  expect advice(edit shop) == "drop a for upkeep, drop b for upkeep"
}

test "a helper that just breaks even stays until its replacement is ready" {
  var shop = shop_of(10, [helper("wide", 1)])
  install(edit shop, [("narrow", 1, 0)])
  shop.record(query([("narrow", 200), ("wide", 900)]))
  shop.record(write("narrow", 200))
  expect advice(edit shop) == "build wide"
}

test "a helper can't earn its build again from a partner that's about to be dropped" {
  var shop = shop_of(10, [helper("spent", 1)])
  spend_credit(edit shop, "spent")
  install(edit shop, [("a", 1, 0)])
  shop.record(query([("a spent", 150)]))
  shop.record(write("a", 9000))
  expect advice(edit shop) == "drop a for upkeep"
}

test "partners whose plans overlap are dropped once they cost more than they save" {
  upkeep_of_a = each(900, 500)
  var shop = shop_of(30, plain_helpers("a b c"), built: "a b c")
  for pair in ["a b", "a c", "b c"] { shop.record(query([(pair, 500)])) }
  shop.record(Request {
    cost: 10_000,
    upkeep: [("a", upkeep_of_a), ("b", 480), ("c", 480)].map(((helper, cost)) => Upkeep {
      helper,
      cost,
    }),
  })

  all_dropped = "drop a for upkeep, drop b for upkeep, drop c for upkeep"
  expect advice(edit shop) == if upkeep_of_a == 900 { all_dropped } else { "" }
}

// All are built, and have had enough upkeep to be dropped. Most plans need two or three of them.
fn overlapping_partners(edit rng: Rng) -> Sketch {
  var sketch = full_sketch(edit rng, built: 3 + rng.below(5), absent: 0, most_size: 1)
  names = sketch.built()
  for edit part in sketch.parts { part.upkeep = 100 + rng.below(800) }
  for _ in 0..3 + rng.below(10) {
    sketch.requests.push(List.filled_by(1 + rng.below(4) / 3, _ => {
      (List.filled_by(2 + rng.below(4) / 3, _ => pick(edit rng, names)), 200 + rng.below(600))
    }))
  }

  sketch
}

test "what stays never costs more than it saves, and rarely does any part of it" {
  var missed_parts = 0
  for seed in 0..5000 {
    var rng = random.new(seed)
    sketch = overlapping_partners(edit rng)
    kept = without(sketch.built(), dropped_by(sketch.advice()))
    net = sketch.net(kept)
    expect net >= 0 and net >= sketch.net(sketch.built())
    if subsets(kept).any(subset => sketch.net(subset.keys()) > net) { missed_parts += 1 }
  }

  expect missed_parts <= 5
}
