// Changing the budget, or a helper's size.

import adviser { Adviser, Helper }
import ./setup { advice, helper, install, query, shop_of }

fn full_shop() -> Adviser {
  var shop = shop_of(10, [helper("new", 5)])
  install(edit shop, [("strong", 5, 900), ("weak", 5, 300)])
  shop
}

test "a smaller budget drops the weakest helper" {
  var shop = full_shop()
  expect shop.set_budget(10) == []
  expect shop.set_budget(9) == [:drop("weak", :for_space)]
  expect shop.budget() == 9 and shop.space_used() == 5
}

test "a larger budget lets a build in, and can't then squeeze pinned or pending helpers" {
  var shop = full_shop()
  shop.record(query([("new", 100)]))
  expect advice(edit shop) == ""
  expect shop.set_budget(15) == [] and advice(edit shop) == "build new"
  shop.pin("weak")
  expect shop.set_budget(8) fails :over_budget(2)
  expect shop.set_budget(10) == [:drop("strong", :for_space)]
}

test "a helper that grows pushes out others, and never itself" {
  var shop = full_shop()
  expect shop.revise(Helper { name: "weak", size: 11, build_cost: 100 }) fails :over_budget(1)
  expect shop.revise(Helper { name: "weak", size: 6, build_cost: 100 })
    == [:drop("strong", :for_space)]
  expect shop.space_used() == 6
}

test "an absent helper's new estimates take no space, and decide its build" {
  var shop = full_shop()
  shop.record(query([("new", 10)]))
  expect shop.revise(Helper { name: "new", size: 99, build_cost: 10 }) == []
  expect shop.space_used() == 10 and advice(edit shop) == ""
  expect shop.revise(Helper { name: "new", size: 0, build_cost: 10 }) == []
  expect advice(edit shop) == "build new"
}
