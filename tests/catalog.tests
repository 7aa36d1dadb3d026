// Adding, adopting, pinning and discarding helpers.

import adviser { Adviser, Helper, Refusal }
import ./setup { helper, shop_of }

fn with_two_helpers(budget: Int) -> Adviser { shop_of(budget, [helper("a", 6), helper("b", 4)]) }

test "a helper is known by one name, and starts out absent" {
  var shop = with_two_helpers(10)
  expect shop.status("a") == :absent and shop.space_used() == 0
  expect shop.add(Helper { name: "a", size: 1, build_cost: 1 }) fails :name_taken("a")
  expect shop.status("c") fails :unknown_helper("c")
  expect shop.helpers().map(entry => entry.helper.size) == [6, 4]
}

test "adopted helpers may fill the budget exactly" {
  var shop = with_two_helpers(10)
  shop.adopt("a")
  shop.adopt("b")
  expect shop.status("b") == :built and shop.space_used() == 10
  expect shop.adopt("b") fails :wrong_status("b", :built)
}

test "a helper that doesn't fit can't be adopted" {
  var shop = with_two_helpers(9)
  shop.adopt("a")
  expect shop.adopt("b") fails :over_budget(1)
}

test "a pinned helper can't be discarded until it's unpinned" {
  var shop = with_two_helpers(10)
  shop.adopt("a")
  shop.pin("a")
  expect shop.discard("a") fails :pinned("a")
  shop.unpin("a")
  shop.discard("a")
  expect shop.status("a") == :absent and shop.space_used() == 0
  expect shop.discard("a") fails :wrong_status("a", :absent)
}

test "a refusal explains itself" {
  expect "{Refusal.wrong_status("a", :pending)}" == "that can't be done while a is pending"
  expect "{Refusal.over_budget(3)}" == "that would exceed the space budget by 3"
}
