// The start of a list may break a rule that the whole list keeps. Then more is held back.

import adviser { Adviser, Helper }
import random
import ./setup {
  advice, build_of, built_by, dropped_by, helper, install, missed, query, record_each, shop_of,
  still_due, write,
}
import ./sketch { Sketch, full_sketch, without }

fn whole_list(shop: Adviser) -> Text { still_due(shop).map(step => "{step}").join(", ") }

test "of the drops that open a list, I only get those that my builds need" {
  var shop = shop_of(12, [helper("x", 4), helper("y", 5)])
  install(edit shop, [("small", 2, 100), ("big", 8, 500), ("other", 2, 150)])
  record_each(edit shop, [("x", 900), ("y", 800)])
  expect whole_list(shop) == "drop small for space, drop big for space, build x, build y"
  expect advice(edit shop, max_builds: 0) == ""
  expect advice(edit shop, max_builds: 1) == "drop big for space, build x"
  expect advice(edit shop, max_builds: 1) == "drop small for space, build y"
}

test "a victim stays if a later drop for upkeep leaves room for it" {
  var shop =
    shop_of(20, [helper("costly", cost: 1000), helper("x"), helper("y", 5)], built: "costly")
  install(edit shop, [("drain", 5, 0)])
  for request in [write("costly", 300), write("drain", 100)] { shop.record(request) }
  record_each(edit shop, [("x", 900), ("y", 800)])
  expect whole_list(shop) == "drop costly for space, build x, build y, drop drain for upkeep"
  expect advice(edit shop, max_builds: 1) == "drop drain for upkeep, build x"
}

test "a helper isn't dropped for upkeep while the partner that it needs stays" {
  var shop = shop_of(11, [helper("x", 0), helper("y")])
  install(edit shop, [("partner", 10, 0), ("needy", 1, 0), ("drain", 0, 0)])
  for request in [write("needy", 200), write("drain", 100)] { shop.record(request) }
  record_each(edit shop, [("needy partner", 400), ("x", 900), ("y", 800)])
  expect whole_list(shop)
    == "build x, drop partner for space, build y, drop needy for upkeep, drop drain for upkeep"

  var idle = copy shop
  expect advice(edit idle, max_builds: 0) == "drop drain for upkeep"
  expect advice(edit shop, max_builds: 1) == "build x, drop drain for upkeep"
}

test "helpers aren't dropped for upkeep if they earn their keep from several plans together" {
  var shop = shop_of(3, [helper("x", 3)])
  install(edit shop, [("a", 1, 0), ("b", 1, 0), ("hub", 1, 0)])
  for request in [write("a", 100), write("b", 100), write("hub", 300)] { shop.record(request) }
  record_each(edit shop, [("a hub", 300), ("b hub", 300), ("x", 900)])
  expect advice(edit shop, max_builds: 0) == ""
}

// Once `a` and `b` are built, `wide` only saves anything together with `partner`.
test "a build is held back if it wouldn't repay its cost without one that's held back" {
  var shop = shop_of(10, [helper("wide", 0), helper("a", 0), helper("b", 0), helper("partner")])
  install(edit shop, [("old", 10, 0)])
  shop.record(query([("old", 400), ("a", 400)]))
  for narrow in ["a", "b"] { shop.record(query([("wide", 600), (narrow, 900)])) }
  record_each(edit shop, [("wide partner", 250)])
  expect whole_list(shop) == "build wide, build a, build b, drop old for space, build partner"
  expect shop.advise(max_builds: 3) == [build_of("a", 900), build_of("b", 900)]
  expect missed(shop, "wide partner") == 250
}

// The first builds could each have had the space of an idle helper, but `last` needs that of `big`.
fn sharing_a_victim(first_saving: Int) -> Adviser {
  var shop = shop_of(12, [helper("x", 1), helper("y", 1), helper("last", 8), helper("free", 0)])
  install(edit shop, [("idle", 2, 0), ("big", 10, 1000)])
  record_each(edit shop, [("free", 9000), ("x", first_saving), ("y", 600), ("last", 1200)])
  expect whole_list(shop) == "drop big for space, build free, build x, build y, build last"
  shop
}

test "a helper isn't dropped for builds that are worth no more, alone or together" {
  var shop = sharing_a_victim(first_saving: 600)
  expect shop.advise(max_builds: each(2, 3)) == [build_of("free", 9000)]
  expect shop.status("big") == :built and missed(shop, "x") == 600
}

test "a helper is dropped for builds that are worth more together" {
  var shop = sharing_a_victim(first_saving: 601)
  expect advice(edit shop, max_builds: 3) == "drop big for space, build free, build x, build y"
}

test "first builds that can't be given don't hold up the rest for good" {
  var shop = sharing_a_victim(first_saving: 600)
  expect advice(edit shop, max_builds: 1) == "build free"
  expect whole_list(shop) == "drop big for space, build x, build y, build last"

  var patient = copy shop
  expect advice(edit patient, max_builds: 2) == "drop big for space, build last"
  expect advice(edit shop, max_builds: 1) == "drop big for space, build last"
  expect advice(edit shop, max_builds: 1) == "build x"
  expect advice(edit shop, max_builds: 1) == "build y"
  expect advice(edit shop, max_builds: 1) == "" and shop.status("idle") == :built
}

// Each build comes after both drops, and `y` only pays without `x` if `a` stays.
test "a build that's ruined by the drops that come before it is given with a victim of its own" {
  var shop =
    shop_of(5, [helper("a", 3), helper("b", 2), helper("x", 1), helper("y", 2)], built: "a b")
  for request in [write("a", 500), write("b", 300), write("y", 580)] { shop.record(request) }
  shop.record(query([("x", 450), ("a y", 775)]))
  shop.record(query([("a x", 230), ("y", 600)]))
  record_each(edit shop, [("x y", 650), ("a b", 950), ("a", 690)])
  expect whole_list(shop) == "drop a for space, drop b for upkeep, build x, build y"
  expect advice(edit shop, max_builds: 1) == "drop b for space, build y"
}

// Each pair is worth 200, and any one `x` fits in the place of any one pair.
fn pairs_and_rivals(count: Int, rival_saving: Int) -> Adviser {
  var shop = Adviser.new(budget: 11 * count, half_life: 1000)
  for i in 0..count {
    for (name, size) in [("p{i}", 10), ("n{i}", 1), ("x{i}", 10)] {
      shop.add(Helper { name, size, build_cost: 100 })
    }

    for name in ["p{i}", "n{i}"] { shop.adopt(name) }
  }

  for i in 0..count {
    shop.record(query([("p{i} n{i}", 400)]))
    shop.record(write("n{i}", 200))
    shop.record(query([("x{i}", rival_saving)]))
  }

  shop
}

test "each build that I'm given costs me one pair, however many are held back" {
  (count, saving, limit) = (each(34, 12), each(900, 5000), each(1, 2, 3))
  var shop = pairs_and_rivals(count, saving)
  given = shop.advise(max_builds: limit)
  rivals = built_by(given)
  expect rivals.size == limit and rivals.all(name => given.has(build_of(name, saving)))
  expect Set.of(dropped_by(given).map(name => copy name[1..])).size == limit
}

// Whether a build would keep every rule by itself, with this victim or with none.
fn could_be_given(sketch: Sketch, helpers: [Text], victims: [Text]) -> Bool {
  after = without(sketch.built(), victims) + helpers
  cost = sketch.cost_of(helpers)
  sketch.fits(after)
    and (victims.is_empty() or not sketch.fits(after + victims))
    and sketch.missed(after) - sketch.upkeep_of(helpers) >= cost
    and sketch.net(after) - sketch.net(without(after, helpers)) >= cost
    and sketch.net(after) - sketch.net(sketch.built()) > cost
    and helpers.all(name => sketch.net(after) - sketch.net(without(after, [name])) >= 100)
}

// Built pairs of a large helper and a small one with upkeep, and as many rivals for their space.
fn paired_sketch(edit rng: random.Rng, count: Int) -> Sketch {
  var sketch = full_sketch(edit rng, built: 2 * count, absent: count, most_size: 2)
  (built, absent) = (sketch.built(), sketch.absent())
  for i in 0..count {
    for large in [i, 2 * count + i] { sketch.parts[large].helper.size += 6 }
    sketch.budget += 6
    sketch.parts[count + i].upkeep = 100 + rng.below(200)
    sketch.requests.push([([built[i], built[count + i]], 300 + rng.below(300))])
    sketch.requests.push([([absent[i]], 500 + rng.below(500))])
  }

  sketch
}

test "a limit gives me a build whenever one of the ordinary list's could be given by itself" {
  var rng = random.new(each(0..300))
  var sketch = paired_sketch(edit rng, count: 2 + rng.below(15))
  sketch.draw_requests(edit rng, count: rng.below(6), most_helpers: 2)

  ordinary = sketch.advice()
  builds = ordinary.filter_map(step => if step is :build(build) { build.helpers } else { none })
  is_due = builds.any(helpers => {
    could_be_given(sketch, helpers, [])
      or dropped_by(ordinary).any(victim => could_be_given(sketch, helpers, [victim]))
  })

  for limit in 1..=3 {
    if is_due { expect built_by(sketch.advice(max_builds: limit)) != [] }
  }
}

test "a limited list keeps to the ordinary list's victim, though a far weaker one would do" {
  var shop =
    shop_of(21, [helper("weak"), helper("old"), helper("x"), helper("y", 1)], built: "weak old")
  record_each(edit shop, [("weak", 50), ("x", 6000)])
  shop.record(query([("old", 5000), ("y", 5500)]))
  expect shop.advise(max_builds: 1) == [:drop("old", :for_space), build_of("x", 6000)]
  expect shop.advise(max_builds: 1) == [build_of("y", 500)]
}

test "builds that are only worth their victim together wait until my limit allows them all" {
  var shop = shop_of(
    4,
    [helper("big", 3), helper("idle", 1), helper("x", 1), helper("y", 1)],
    built: "big idle",
  )
  shop.record(query([("big", 400)]))
  for name in ["x", "y"] { shop.record(query([("big", 500), (name, 500)])) }
  record_each(edit shop, [("x", 600), ("y", 600)])
  expect shop.advise(max_builds: 1) == []
  expect shop.advise(max_builds: 2)
    == [:drop("big", :for_space), build_of("x", 600), build_of("y", 600)]
}
