// A plan that needs both a build and a helper that's dropped for it counts for neither of them.

import adviser { Build, Request, Upkeep }
import random
import ./setup {
  advice, build_of, built_by, dropped_by, helper, install, pick, plain_helpers, query, record_each,
  shop_of, statuses, write,
}
import ./sketch { draw_plan, full_sketch, without }

test "a better index replaces a weaker one, though they'd be best together" {
  var shop = shop_of(100, [helper("cust", 60), helper("date", 60)], built: "cust")
  shop.record(query([("cust", 300), ("date", 600), ("cust date", 950)]))
  expect shop.advise() == [:drop("cust", :for_space), build_of("date", 300)]
}

test "a plan that needs both doesn't break a tie" {
  var shop = shop_of(10, [helper("fresh")])
  install(edit shop, [("old", 10, 300)])
  record_each(edit shop, [("fresh", 400), ("old fresh", 800)])
  expect shop.advise() == []
  shop.record(query([("fresh", 1)]))
  expect shop.advise() == [:drop("old", :for_space), build_of("fresh", 401)]
}

test "a tie goes to a build that saves all that its victim does without it" {
  var shop = shop_of(10, [helper("fresh")])
  install(edit shop, [("old", 10, 0)])
  shop.record(query([("old", 300), ("fresh", 400), ("old fresh", 900)]))
  expect shop.advise() == [:drop("old", :for_space), build_of("fresh", 100)]
}

test "the best replacement isn't passed over for being its victim's partner" {
  var shop = shop_of(10, [helper("fair"), helper("best")])
  install(edit shop, [("old", 10, 0)])
  shop.record(query([("fair", 350), ("best", 750)]))
  shop.record(query([("old best", 550)]))
  expect shop.advise() == [:drop("old", :for_space), build_of("best", 750)]
  shop.finish_build("best")
  expect shop.advise() == []
}

test "a plan that pairs a build with a helper that stays still counts" {
  var shop = shop_of(20, [helper("fresh")])
  install(edit shop, [("mate", 10, 0), ("other", 10, 200)])
  record_each(edit shop, [("fresh", 600), ("mate fresh", 800)])
  expect shop.advise() == [:drop("other", :for_space), build_of("fresh", 1400)]
}

test "partners replace a helper, though one of them would do better beside it" {
  var shop = shop_of(20, [helper("p"), helper("q"), helper("fair", 20)])
  install(edit shop, [("old", 20, 100)])
  shop.record(query([("p q", 600), ("old p", 900), ("fair", each(0, 250))]))
  expect advice(edit shop) == "drop old for space, build p + q"
}

test "small helpers together replace a large one that has plans with them" {
  var shop = shop_of(10, [helper("a", 5), helper("b", 5), helper("c", 5)])
  install(edit shop, [("large", 10, 900)])
  shop.record(query([("a", 600)]))
  shop.record(query([("b", 600), (each("large a", "large c"), 2000)]))
  expect advice(edit shop) == "drop large for space, build a + b"
}

test "a team forms around a helper that would only pay alone beside its victim" {
  var shop = shop_of(3, [helper("hub", 1), helper("a", 1, cost: 10), helper("b", 1, cost: 10)])
  install(edit shop, [("old", 3, 0)])
  record_each(edit shop, [("hub a", 100), ("hub b", 100), ("hub old", 500)])
  expect advice(edit shop) == "drop old for space, build hub + a + b"
}

test "a build's idle partners are dropped for it, if there's no room to keep them all" {
  var shop = shop_of(15, [helper("fresh")])
  install(edit shop, [("p", 5, 0), ("q", 5, 0), ("other", 5, 500)])
  record_each(edit shop, [("fresh", 350), ("fresh p q", 1000)])
  expect advice(edit shop) == "drop p for space, drop q for space, build fresh"
}

test "a build's partner is dropped for it, if the other helpers are worth too much" {
  var shop = shop_of(20, [helper("fresh")])
  install(edit shop, [("partner", 10, 0), ("a", 5, 400), ("b", 5, 900)])
  shop.record(query([("partner", 5000), ("fresh", 5350), ("fresh partner", 6350)]))
  expect advice(edit shop) == "drop partner for space, build fresh"
}

// The first draft keeps `c` for its plan with `z`, and repairing it leaves the builds out. The
// next drops `c`, and then trades `b` for it, though `y` gets no credit for taking over from `b`.
test "a build that was left out is tried again without regard for its partners" {
  var shop = shop_of(11, [helper("y", 1), helper("z", 1)])
  install(edit shop, [("a", 1, 0), ("b", 4, 0), ("c", 3, 0), ("d", 3, 275)])
  shop.record(query([("d c", 269), ("z y", 473), ("z c", 913)]))
  shop.record(query([("b a", 625), ("z y", 676)]))
  record_each(edit shop, [("b c", 32), ("d b", 306)])
  expect advice(edit shop) == "drop b for space, build y + z"
}

test "a plan that can never fit doesn't block a build that needs another built helper" {
  var shop =
    shop_of(30, [helper("mate"), helper("a"), helper("b"), helper("fresh", 20)], built: "mate a b")
  shop.record(query([("fresh mate", 600), ("fresh a b", 900)]))
  expect shop.advise() == [:drop("a", :for_space), :drop("b", :for_space), build_of("fresh", 600)]
}

test "a plan with the victim doesn't block partners that need another built helper" {
  var shop =
    shop_of(30, [helper("mate"), helper("old", 20), helper("p"), helper("q")], built: "mate old")
  shop.record(query([("mate p q", 600), ("mate old p", 900)]))
  partners = Build { helpers: ["p", "q"], savings: 600, upkeep: 0, build_cost: 200 }
  expect shop.advise() == [:drop("old", :for_space), :build(partners)]
}

test "a plan with the victim doesn't block a build whose other victims are worth too much" {
  var shop =
    shop_of(7, [helper("a", 2), helper("b", 2), helper("c", 3), helper("d", 3)], built: "a b c")
  shop.record(query([("b", 500), ("c d", 900)]))
  shop.record(query([("d", 400)]))
  shop.record(query([("a c", 850), ("a d", 700)]))
  expect shop.advise() == [:drop("c", :for_space), build_of("d", 400)]
}

test "a build keeps the partners of a plan that fits, though they're the cheapest to drop" {
  small = ["a", "p", "q", "idle"].map(name => helper(name, 1))
  large = [helper("b", 3), helper("fresh", 5)]
  var shop = shop_of(7, small + large, built: "a p q idle b")
  shop.record(query([("fresh p q", 400), ("fresh a b", 1800)]))
  expect built_by(shop.advise()) == ["fresh"]
  expect statuses(shop) == [:absent, :built, :built, :absent, :absent, :pending]
}

test "small helpers together replace a large one, though one of them needs a built partner" {
  var shop = shop_of(
    7,
    [helper("large", 5), helper("mate", 2), helper("a", 4), helper("b", 1)],
    built: "large mate",
  )
  shop.record(query([("a", 750)]))
  shop.record(query([("large", 1000)]))
  shop.record(query([("b mate", 650), ("a large", 1400)]))
  shop.record(query([("mate", 5000)]))
  expect advice(edit shop) == "drop large for space, build a + b"
}

test "a build isn't left out for victims that a trade would spare" {
  var shop = shop_of(
    10,
    [helper("a", 5), helper("b", 1), helper("c", 4), helper("fresh", 5)],
    built: "a b c",
  )
  for request in [write("b", 544), write("fresh", 305)] { shop.record(request) }
  shop.record(query([("b", 404), ("fresh", 492)]))
  shop.record(query([("fresh c", 758), ("a c", 788)]))
  shop.record(query([("fresh a", 605), ("fresh b c", 808), ("fresh a b", 1873)]))
  expect advice(edit shop) == "drop a for space, build fresh"
}

test "a build waits if a trade would take away the partner that earned its credit" {
  var shop = shop_of(20, plain_helpers("mate idle fresh"), built: "mate idle")
  shop.record(query([("fresh mate", 300)]))
  upkeep = Upkeep { helper: "mate", cost: 500 }
  shop.record(Request { ..query([("mate", 900), ("fresh", 950)]), upkeep: [upkeep] })
  expect shop.advise() == []
  shop.record(query([("fresh", 50)]))
  expect shop.advise() == [:drop("mate", :for_space), build_of("fresh", 100)]
}

test "a helper replaces another of its size whenever the workload would gain more than it costs" {
  var rng = random.new(each(0..1000))
  var sketch = full_sketch(edit rng, built: 4, absent: 3, most_size: 1)
  built = sketch.built()
  names = built + sketch.absent()[..1]
  for _ in 0..4 {
    sketch.requests.push(List.filled_by(3, _ => draw_plan(edit rng, names, most_helpers: 2)))
  }

  swaps = built.map(victim => sketch.net(without(names, [victim])))
  gain = (swaps.max() else 0) - sketch.net(built)
  if gain == 100 { return }  // The examples cover ties.
  expect (built_by(sketch.advice()) != []) == (gain > 100)
}

test "plans that pair a build with its victims never leave me with no build" {
  var rng = random.new(each(0..3000))
  var sketch = full_sketch(edit rng, built: 4, absent: 3, most_size: 4)
  sides = [sketch.built(), sketch.absent()]
  for _ in 0..5 {
    sketch.requests.push(sides.map(names => draw_plan(edit rng, names, most_helpers: 2)))
  }

  steps = sketch.advice()
  at = steps.find_where(step => step is :build(_)) else return
  (helpers, victims) = (built_by(steps[..at + 1]), dropped_by(steps[..at]))
  for edit plans in sketch.requests {
    pair: List<Text> = [pick(edit rng, helpers), pick(edit rng, victims)]
    if rng.below(2) == 0 { plans.push((pair, rng.below(3000))) }
  }

  expect built_by(sketch.advice()) != []
}

test "plans with a build's victims never leave me with no build, even if it needs built partners" {
  var rng = random.new(each(0..10_000))
  var sketch =
    full_sketch(edit rng, built: 2 + rng.below(4), absent: 1 + rng.below(3), most_size: 4)
  sketch.draw_requests(edit rng, count: 1 + rng.below(5), most_helpers: 3)
  steps = sketch.advice()
  at = steps.find_where(step => step is :build(_)) else return
  (built, helpers, victims) = (sketch.built(), built_by(steps[..at + 1]), dropped_by(steps[..at]))
  for edit plans in sketch.requests {
    others = List.filled_by(rng.below(3), _ => pick(edit rng, built))
    pair: List<Text> = [pick(edit rng, helpers), pick(edit rng, victims)]
    if rng.below(2) == 0 { plans.push((pair + others, rng.below(2000))) }
  }

  expect built_by(sketch.advice()) != []
}
