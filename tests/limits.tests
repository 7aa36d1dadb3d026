// Asking for only a few builds at a time.

import adviser { Adviser, Build, Plan, Request, Upkeep }
import ./setup {
  advice, build_of, missed, plain_helpers, record_each, restart, shop_of, statuses, write,
}

fn request_saving(helpers: [Text], saving: Int, upkeep: [Upkeep] = []) -> Request {
  Request { cost: 1000, plans: [Plan { helpers, cost: 1000 - saving }], upkeep }
}

fn five_builds_due() -> Adviser {
  var shop = shop_of(50, plain_helpers("a b c d e"))
  record_each(edit shop, [("a", 200), ("b", 300), ("c", 400), ("d", 500), ("e", 600)])
  shop
}

test "the builds beyond my limit keep their credit, and come in later lists" {
  var shop = five_builds_due()
  expect shop.advise(max_builds: 2) == [build_of("e", 600), build_of("d", 500)]
  expect statuses(shop) == [:absent, :absent, :absent, :pending, :pending]
  expect shop.space_used() == 20 and missed(shop, "c") == 400
  expect shop.advise(max_builds: 2) == [build_of("c", 400), build_of("b", 300)]
  expect shop.advise() == [build_of("a", 200)]
  expect shop.advise(max_builds: 2) == [] and shop.advise() == []
}

test "a list that's within my limit is the ordinary one, and leaves the same save" {
  var shop = five_builds_due(), ordinary = five_builds_due()
  given = shop.advise(max_builds: each(5, 1_000_000, Int.max_value()))
  expect given.map(step => "{step}") == ["build e", "build d", "build c", "build b", "build a"]
  expect given == ordinary.advise() and shop.save() == ordinary.save()
}

test "a drop for space is held back with its build" {
  var shop = shop_of(20, plain_helpers("weak mid x y"), built: "weak mid")
  record_each(edit shop, [("weak", 100), ("mid", 200), ("x", 900), ("y", 800)])
  expect shop.advise(max_builds: 1) == [:drop("weak", :for_space), build_of("x", 900)]
  expect shop.status("mid") == :built and missed(shop, "y") == 800
  expect shop.advise(max_builds: 1) == [:drop("mid", :for_space), build_of("y", 800)]
}

test "a build of several helpers counts as one" {
  var shop = shop_of(30, plain_helpers("p q r"))
  shop.record(request_saving(["p", "q"], 900))
  record_each(edit shop, [("r", 300)])
  partners = Build { helpers: ["p", "q"], savings: 900, upkeep: 0, build_cost: 200 }
  expect shop.advise(max_builds: 1) == [:build(partners)]
  expect shop.status("r") == :absent and missed(shop, "r") == 300
}

test "the drops for upkeep aren't held back, even by a limit of 0" {
  var shop = shop_of(30, plain_helpers("drain a b"), built: "drain")
  shop.record(Request { cost: 1000, upkeep: [Upkeep { helper: "drain", cost: 200 }] })
  record_each(edit shop, [("a", 500), ("b", 400)])

  var hurried = copy shop
  expect advice(edit hurried, max_builds: 1) == "build a, drop drain for upkeep"
  expect advice(edit shop, max_builds: 0) == "drop drain for upkeep"
  expect shop.advise() == [build_of("a", 500), build_of("b", 400)]
}

test "what was held back is still due after a restart, with the upkeep that it owed" {
  var shop = shop_of(30, plain_helpers("a b c"))
  record_each(edit shop, [("a", 900)])
  shop.record(request_saving(["b"], 400, [Upkeep { helper: "b", cost: 50 }]))
  record_each(edit shop, [("c", 300)])
  expect advice(edit shop, max_builds: 1) == "build a"
  restart(edit shop)
  charged = Build { helpers: ["b"], savings: 400, upkeep: 50, build_cost: 100 }
  expect shop.advise(max_builds: 1) == [:build(charged)]
  record_each(edit shop, [("c", 200)])
  expect shop.advise() == [build_of("c", 500)]
}

test "a list that's held back whole changes nothing" {
  var shop = shop_of(10, plain_helpers("old x"), built: "old")
  shop.record(request_saving(["old"], 100, [Upkeep { helper: "old", cost: 50 }]))
  record_each(edit shop, [("x", 900)])
  before = shop.save()
  expect shop.advise(max_builds: 0) == [] and shop.save() == before
  expect advice(edit shop) == "drop old for space, build x"
}

test "a limit of 0 keeps a burden that the ordinary list drops for space" {
  var shop = shop_of(10, plain_helpers("drain x"), built: "drain")
  shop.record(write("drain", 5000))
  record_each(edit shop, [("x", 600)])
  expect shop.advise(max_builds: 0) == []
  expect shop.advise(max_builds: 1) == [:drop("drain", :for_space), build_of("x", 600)]
}
