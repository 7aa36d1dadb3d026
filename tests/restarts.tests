// Saving, and carrying on with the adviser that's restored.

import adviser { Adviser, BadSave, Request, Upkeep }
import random
import ./setup {
  advice, build_of, helper, missed, plain_helpers, query, restart, shop_of, statuses, write,
}

test "evidence fades on time, whenever I restart" {
  is_restless = each(false, true)
  var shop = shop_of(10, plain_helpers("a"), half_life: 3)
  for count, expected in [30, 60, 90, 75, 105] {
    if is_restless { restart(edit shop) }
    shop.record(query([("a", 30)]))
    if is_restless or count == 1 { restart(edit shop) }
    expect missed(shop, "a") == expected
    expect shop.advise() == if expected == 105 { [build_of("a", 105)] } else { [] }
  }
}

fn busy_shop() -> Adviser {
  var shop = shop_of(30, plain_helpers("kept drain fresh"), built: "kept drain")
  shop.pin("kept")
  shop.record(Request {
    cost: 1000,
    upkeep: [Upkeep { helper: "kept", cost: 500 }, Upkeep { helper: "drain", cost: 60 }],
  })

  shop.record(query([("fresh", 300)]))
  expect advice(edit shop) == "build fresh"
  shop
}

test "statuses, pins, upkeep and spent credit outlast a restart" {
  var shop = busy_shop()
  restart(edit shop)
  expect statuses(shop) == [:built, :built, :pending]
  expect shop.helpers().map(entry => entry.is_pinned) == [true, false, false]
  expect shop.space_used() == 30 and advice(edit shop) == ""
  shop.record(write("drain", 39))
  expect advice(edit shop) == ""
  shop.record(write("drain", 1))
  expect advice(edit shop) == "drop drain for upkeep"
  shop.cancel_build("fresh")
  expect missed(shop, "fresh") == 0
}

test "a save that's empty, cut short, lengthened or changed in any byte is refused" {
  save = busy_shop().save()
  for size in 0..save.size { expect Adviser.restore(save[..size]) fails :damaged }
  for byte in 0..256 {
    expect Adviser.restore(save + [u8(byte)]) fails :damaged
    for at in 0..save.size {
      var changed = copy save
      changed[at] = u8(byte)
      if changed != save { expect Adviser.restore(changed) fails :damaged }
    }
  }

  expect Adviser.restore(save).save() == save
}

// The savings are round numbers, so that there are many ties, and the workload keeps shifting.
test "a shop that keeps restarting is given the same advice as one that never does" {
  var rng = random.new(each(0..50))
  var steady = shop_of(30, plain_helpers("0 1 2 3 4 5 6 7"), half_life: 7)
  var restless = copy steady, steps = 0
  for count in 0..300 {
    some_names = List.filled_by(4, _ => "{(count / 30 + rng.below(4)) % 8}")
    [a, b, c, d] = some_names else panic("there are four")
    for request in [query([(a, 100), (b, 100), ("{c} {d}", 200)]), write(d, 50)] {
      steady.record(request)
      restless.record(request)
      restart(edit restless)
    }

    for _ in 0..rng.below(3) {
      expected = steady.advise()
      expect restless.advise() == expected
      restart(edit restless)
      steps += expected.size
    }

    held = steady.helpers().filter(entry => entry.status != :absent).map(entry => entry.helper.name)
    expect restless.reconcile(held, []) == steady.reconcile(held, [])
  }

  expect steps >= 10
}

test "an adviser with no helpers can be restored" {
  var shop = shop_of(0, [], half_life: 1)
  restart(edit shop)
  expect shop.helpers().is_empty() and shop.budget() == 0
}

test "odd names, odd plans and totals beyond 64 bits outlast a restart" {
  most = Int.max_value()
  var shop = shop_of(most, plain_helpers("größe"), half_life: most)
  shop.add(helper(""))
  for _ in 0..4 {
    shop.record(query([("größe größe", most), ("größe", most), ("", 1)]))
  }

  restart(edit shop)
  expect shop.status("") == :absent and shop.budget() == most
  expect missed(shop, "größe") == 4 * i128(most - 1)
}

test "a bad save explains itself" {
  expect "{BadSave.damaged}" == "the save is damaged"
  expect "{BadSave.unknown_version(2)}" == "this release can't read a save of version 2"
}
