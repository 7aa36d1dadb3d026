// A drop for space is judged by the whole list, and a helper that there's room for in the end
// stays.

import adviser { Advice, Adviser, Helper }
import ./setup { advice, adviser_with, build_of, install, query }

// `x` goes first and can make do with the space of `small`, but `y` then needs that of `big`.
fn small_and_big(
  budget: Int = 10,
  x_size: Int = 2,
  y_size: Int = 5,
  small_saving: Int = 100,
) -> Adviser {
  var shop = adviser_with(budget, [("x", x_size, 100), ("y", y_size, 100)], half_life: 1000)
  install(edit shop, [("small", 2, small_saving), ("big", 8, 500)])
  for plan in [("x", 900), ("y", 800)] { shop.record(query([plan])) }
  shop
}

fn only_big_dropped() -> List<Advice> {
  [:drop("big", :for_space), build_of("x", 900), build_of("y", 800)]
}

test "a helper stays if a later drop leaves room for it, even just enough" {
  y_size = each(5, 6)
  var shop = small_and_big(y_size: y_size)
  expect shop.advise() == only_big_dropped()
  expect shop.status("small") == :built and shop.space_used() == 4 + y_size
  expect shop.advise() == []
}

test "a helper is dropped if there's no room for it in the end" {
  var shop = small_and_big(y_size: 7)
  expect advice(edit shop) == "drop small for space, build x, drop big for space, build y"
  expect shop.space_used() == 9 and shop.advise() == []
}

test "even an idle helper is spared" {
  var shop = small_and_big(small_saving: 0)
  expect shop.advise() == only_big_dropped()
  expect shop.status("small") == :built and shop.advise() == []
}

test "a helper that's spared keeps its evidence" {
  var shop = small_and_big()
  expect shop.advise() == only_big_dropped()
  shop.add(Helper { name: "rival", size: 2, build_cost: 100 })
  shop.record(query([("rival", 200)]))
  expect advice(edit shop) == ""
  shop.record(query([("rival", 1)]))
  expect advice(edit shop) == "drop small for space, build rival"
}

test "of two helpers of the same size, the one that's worth more is spared" {
  var shop = small_and_big(budget: 12, x_size: 4)
  install(edit shop, [("other", 2, 150)])
  expect advice(edit shop) == "drop small for space, drop big for space, build x, build y"
  expect shop.status("other") == :built and shop.space_used() == 11
  expect shop.advise() == []
}

test "a helper that a later build needs is spared, and not built again" {
  var shop = small_and_big()
  shop.add(Helper { name: "z", size: 1, build_cost: 100 })
  shop.record(query([("small z", 400)]))
  expect shop.advise() == only_big_dropped() + [build_of("z", 400)]
  expect shop.status("small") == :built and shop.space_used() == 10
  expect shop.advise() == []
}

test "a helper that's spared lets its partner be built, though that wouldn't repay a rebuild" {
  var shop = small_and_big()
  shop.add(Helper { name: "z", size: 1, build_cost: 100 })
  shop.record(query([("small z", 150)]))
  expect shop.advise() == only_big_dropped() + [build_of("z", 150)]
  expect shop.advise() == []
}

test "a build is credited with what it saves beside a helper that's spared" {
  var shop = small_and_big()
  shop.record(query([("small y", 50)]))
  expect shop.advise() == [:drop("big", :for_space), build_of("x", 900), build_of("y", 850)]
  expect shop.advise() == []
}

test "a helper isn't dropped and built again, even if another has to go in its place" {
  var shop = adviser_with(4, [("x", 2, 100), ("z", 0, 100)])
  install(edit shop, [("small", 2, 100), ("other", 2, 150)])
  for plan in [("x", 900), ("small z", 400)] { shop.record(query([plan])) }
  expect advice(edit shop) == "drop other for space, build x, build z"
  expect shop.status("small") == :built and shop.advise() == []
}
