// No helper stays if I'd be better off with one of the call's victims in its place, or all of them.

import adviser { Adviser }
import ./setup { build_of, query, reconcile, shop_of }

fn record_duplicates(edit shop: Adviser, wide_saving: Int = 900) {
  shop.record(query([("narrow", 900), ("wide", wide_saving)]))
  shop.record(query([("other", 800)]))
}

const duplicates: List<(Text, Int)> = [("narrow", 10), ("wide", 30), ("other", 20)]

test "a smaller budget drops just the wide one of two duplicates" {
  var shop = shop_of(60, built: duplicates)
  record_duplicates(edit shop, wide_saving: each(900, 901))
  expect shop.set_budget(30) == [:drop("wide", :for_space)]
}

test "reconciling drops just the wide one of two duplicates" {
  var shop = shop_of(30, absent: duplicates)
  record_duplicates(edit shop)
  expect reconcile(edit shop, "narrow wide other") == "drop wide for space"
}

test "a build takes the place of just the wide one of two duplicates" {
  saving = each(1000, 700)
  var shop = shop_of(60, built: duplicates, absent: [("fresh", 30)])
  record_duplicates(edit shop)
  shop.record(query([("fresh", saving)]))
  expect shop.advise() == [:drop("wide", :for_space), build_of("fresh", saving)]
}
