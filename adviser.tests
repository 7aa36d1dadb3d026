// One list gives all the advice that's due. There are three rare exceptions. A helper that it drops
// is charged less from then on, and so may come back. A burden waits if dropping it would bring
// back a victim. And a list that had to be repaired, which only the adviser's own module can tell,
// may leave something for the next.

import random { Rng }
import ./tests/setup { pick, query, shop_of, still_due, write }

const names: List<Text> = List.filled_by(12, number => "{number}")

// Half of the helpers are built, and there's room for a few more.
fn crowded_shop(edit rng: Rng) -> Adviser {
  var shop = shop_of(100, [])
  for number, name in names {
    shop.add(Helper { name, size: 1 + rng.below(5), build_cost: rng.below(300) })
    if number % 2 == 0 { shop.adopt("{number}") }
  }

  _ = shop.set_budget(shop.space_used() + rng.below(12))
  shop
}

// Enough for a long list, with partners, duplicates and burdens in it.
fn record_evidence(edit rng: Rng, edit shop: Adviser) {
  for _ in 0..2 * names.size {
    (first, second) = (pick(edit rng, names), pick(edit rng, names))
    shop.record(match rng.below(3) {
      0 => query([(first, rng.below(1000))])
      1 => query([("{first} {second}", rng.below(1000))])
      else => query([(first, rng.below(1000)), (second, rng.below(1000))])
    })

    shop.record(write(pick(edit rng, names), rng.below(600)))
  }
}

fn finish_builds(edit shop: Adviser) {
  for entry in copy shop.helpers() {
    if entry.status == :pending { shop.finish_build(entry.helper.name) }
  }
}

// What's due is only drops for upkeep, and they'd leave room for one of the list's victims.
fn keeps_a_victim_out(take shop: Adviser, advice: [Advice], due: [Advice]) -> Bool {
  for step in due {
    :drop(name, :for_upkeep) = step else return false
    shop.discard(name)
  }

  shop.has_room_for_a_victim(advice)
}

test "one list gives all the advice that's due, with rare exceptions" {
  set_time_limit(120s)
  var long_lists = 0, unfinished_lists = 0, comebacks = 0, waiting_burdens = 0
  for seed in 0..3000 {
    var rng = random.new(seed), shop = crowded_shop(edit rng)
    for _ in 0..2 {
      record_evidence(edit rng, edit shop)
      var drafting = copy shop
      first_draft = drafting.search(Set())
      advice = shop.advise()
      if advice.size > 6 { long_lists += 1 }
      due = still_due(shop)
      if rebuilds_a_drop(advice + due) {
        comebacks += 1
      } else if due != [] {
        expect advice != first_draft
        if keeps_a_victim_out(shop, advice, due) {
          waiting_burdens += 1
        } else {
          unfinished_lists += 1
        }
      }

      finish_builds(edit shop)
    }
  }

  expect long_lists >= 200 and comebacks <= 40
  expect unfinished_lists <= 6 and waiting_burdens <= 11
}
