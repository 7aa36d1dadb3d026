// Asking again returns nothing, until something has changed.

import adviser { Adviser, Helper }
import ./setup { advice, adviser_with, install, query, write }

// `rival` is left out, since it needs the space of `partner`, without which `a` doesn't pay.
fn with_rival_left_out() -> Adviser {
  var shop = adviser_with(10, [("a", 0, 100), ("rival", 10, 100), ("absent", 0, 100)])
  install(edit shop, [("partner", 10, 0), ("idle", 0, 0)])
  for plan in [("a partner", 100), ("rival", 60), ("a rival", 60)] { shop.record(query([plan])) }
  shop.record(write("partner", 90))
  shop.pin("absent")
  expect advice(edit shop) == "build a"
  shop
}

test "a build that was left out is advised as soon as the budget has room for it" {
  var shop = with_rival_left_out()
  expect shop.set_budget(20) == []
  expect advice(edit shop) == "build rival"
}
