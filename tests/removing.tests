// Removing a helper for good.

import adviser { Adviser, Request, Upkeep }
import random
import ./setup {
  advice, build_of, helper, missed, plain_helpers, query, restart, shop_of, statuses, write,
}

fn listed(shop: Adviser) -> Text { shop.helpers().map(entry => entry.helper.name).join(" ") }

test "only a known, absent and unpinned helper can be removed" {
  var shop = shop_of(15, plain_helpers("p q r"), built: "p")
  for name in ["p", "q"] { shop.pin(name) }
  expect advice(edit shop) == ""
  save = shop.save()
  expect shop.remove("zz") fails :unknown_helper("zz")
  expect shop.remove("p") fails :wrong_status("p", :built)
  expect shop.remove("q") fails :pinned("q")
  expect shop.save() == save
}

test "a removed helper's plans are forgotten, and no credit comes back" {
  is_restless = each(false, true)
  var shop = shop_of(30, plain_helpers("gone mate twin"))
  for step in 0..8 {
    match step {
      0 => shop.record(query([("twin", 700), ("gone", 600)]))
      1 => shop.adopt("gone")
      2 => shop.discard("gone")
      3 => {
        upkeep = Upkeep { helper: "gone", cost: 70 }
        shop.record(Request { ..query([("gone mate", 900), ("mate", 50)]), upkeep: [upkeep] })
      }
      4 => shop.remove("gone")
      5 => {
        expect listed(shop) == "mate twin"
        expect missed(shop, "mate") == 50 and missed(shop, "twin") == 100
        expect shop.record(query([("gone", 1)])) fails :unknown_helper("gone")
        shop.add(helper("gone"))
      }
      6 => {
        expect listed(shop) == "mate twin gone"
        expect missed(shop, "gone") == 0 and missed(shop, "gone mate") == 50
        shop.record(query([("gone", 150)]))
      }
      else => expect shop.advise() == [build_of("gone", 150), build_of("twin", 100)]
    }

    if is_restless { restart(edit shop) }
  }
}

test "the later helpers keep their statuses, pins and upkeep" {
  var shop = shop_of(30, plain_helpers("gone kept drain fresh"), built: "kept drain")
  shop.pin("kept")
  shop.record(query([("fresh", 300)]))
  expect advice(edit shop) == "build fresh"
  expect shop.remove("fresh") fails :wrong_status("fresh", :pending)
  for name in ["kept", "drain"] { shop.record(write(name, 100)) }
  shop.remove("gone")
  expect statuses(shop) == [:built, :built, :pending] and shop.status("fresh") == :pending
  expect advice(edit shop) == "drop drain for upkeep"
}

test "evidence fades when it would have" {
  var shop = shop_of(10, plain_helpers("gone a"), half_life: 2)
  shop.record(query([("a", 40)]))
  shop.record(query([("gone", 40)]))
  shop.remove("gone")
  shop.record(query([]))
  expect missed(shop, "a") == 20
}

test "removed helpers don't make saves grow" {
  var shop = shop_of(10, plain_helpers("base"), half_life: 1_000_000), first_size = 0
  for round in 0..10_000 {
    name = "passing{round}"
    shop.add(helper(name))
    shop.record(query([(name, 500), ("base", 1)]))
    shop.remove(name)
    if round == 0 { first_size = shop.save().size }
  }

  expect listed(shop) == "base" and missed(shop, "base") == 10_000
  expect shop.save().size <= first_size + 100
}

// The savings are small, so that plans often tie.
test "removing a helper that was never built leaves the save of a shop that never knew it" {
  var rng = random.new(each(0..300))
  known: List<Text> = ["a", "b", "c", "d"]
  gone = known[rng.below(known.size)]
  others = known.filter(name => name != gone)
  var shop = shop_of(30, plain_helpers(known.join(" ")))
  var unaware = shop_of(30, plain_helpers(others.join(" ")))
  for adopted in others {
    for _ in 0..20 {
      sets = List.filled_by(3, _ => List.filled_by(2, _ => known[rng.below(known.size)]).join(" "))
      request = query(sets.map(helpers => (helpers[..], 1 + rng.below(4))))
      shop.record(request)
      plans = request.plans.filter(plan => not plan.helpers.has(gone))
      unaware.record(Request { ..request, plans })
    }

    if rng.below(2) == 0 { continue }
    shop.adopt(adopted)
    unaware.adopt(adopted)
  }

  shop.remove(gone)
  expect shop.save() == unaware.save()
}
