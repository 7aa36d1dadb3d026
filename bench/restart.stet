// Times the calls of a restart on a large workload, and prints the slowest of each in milliseconds.

import adviser { Adviser, Helper }
import random
import ./workload

fn milliseconds<E>(call: fn() fails E) -> Int fails E {
  started = Clock.monotonic()
  call()
  (Clock.monotonic() - started).ms()
}

// Every helper is found, so the smaller the budget, the more have to be dropped.
fn slowest_reconcile(shop: Adviser) -> Int {
  names = shop.helpers().map(entry => entry.helper.name)
  space = shop.helpers().sum(entry => entry.helper.size)
  var slowest = 0
  for tenths in 0..=10 {
    var restarted = copy shop
    _ = restarted.set_budget(space * tenths / 10)
    slowest = max(slowest, milliseconds(() => { _ = restarted.reconcile(names, []) }))
  }

  slowest
}

fn main() {
  var rng = random.new(0), shop = Adviser.new(budget: 0, half_life: 1_000_000)
  workload.add_helpers(edit rng, edit shop, most_cost: 500)
  for _ in 0..10_000 {
    shop.record(workload.random_request(edit rng, most_upkeep: 100))
  }

  var save = List<u8>()
  Console.print("{milliseconds(() => { save = shop.save() })} ms to save")
  Console.print(
    "{milliseconds(() => { shop = Adviser.restore(save) })} ms to restore {save.size} bytes"
  )
  Console.print("{slowest_reconcile(shop)} ms to reconcile")

  // A victim is compared with each helper of any size that could make room for it. Now all could.
  for entry in copy shop.helpers() { _ = shop.revise(Helper { ..entry.helper, size: 10 }) }
  Console.print("{slowest_reconcile(shop)} ms to reconcile helpers of one size")
  Console.print("{milliseconds(() => shop.remove("0"))} ms to remove")
}
