// Saves that this release didn't write, though their checksums are right.

import adviser { Adviser }
import codec
import crc
import random
import ../core/saving { Snapshot }
import ./setup { advice, plain_helpers, query, shop_of, still_due, write }

// `a` is built and pinned, `b` is pending, and `c` and `d` are absent.
fn honest_save() -> List<u8> {
  var shop = shop_of(20, plain_helpers("a b c d"), half_life: 5)
  shop.adopt("a")
  shop.pin("a")
  shop.record(query([("c d", 90), ("c", 50), ("a", 10)]))
  shop.record(query([("b", 300)]))
  shop.record(write("c", 7))
  expect advice(edit shop) == "build b"
  shop.save()
}

fn with_new_checksum(take save: List<u8>) -> List<u8> {
  save.truncate(save.size - 4)
  save.put_be32(crc.crc32(0, save))
  save
}

test "a save of an unknown version is refused" {
  version = each(0, 2, 255)
  var save = honest_save()
  expect Adviser.restore(with_new_checksum(save)).save() == save
  save[1] = u8(version)
  expect Adviser.restore(with_new_checksum(save)) fails :unknown_version(version)
}

test "a save that contradicts itself is refused" {
  var forged: Snapshot = saving.decode(honest_save())
  match each(0..23) {
    0 => forged.budget = 19
    1 => forged.entries[2].status = :built
    2 => {
      forged.budget = Int.max_value()
      forged.entries[1].helper.size = Int.max_value()
    }
    3 => forged.entries[3].helper.name = "c"
    4 => forged.half_life = 0
    5 => forged.requests_since_fade = each(-1, 6)
    6 => _ = forged.balances.pop()
    7 => _ = forged.entries.pop()
    8 => forged.balances[2].upkeep_due = each(-1, 8)
    9 => forged.balances[2].upkeep_since_built = -1
    10 => forged.balances[2].upkeep_since_built = i128.max_value()
    11 => forged.balances[2].upkeep = i128.max_value()
    12 => forged.tallies.push([])
    13 => forged.tallies.push(forged.tallies[0])
    14 => forged.tallies[0][0].helpers = [2, 4]
    15 => forged.tallies[0][0].helpers = [3, 2]
    16 => forged.tallies[0][0].helpers = [2, 2]
    17 => forged.tallies[0][0].missed = 91
    18 => forged.tallies[0][0].missed = 39
    19 => forged.tallies[0][0].saving = i128.max_value()
    20 => forged.tallies[0][1].saving = 91
    21 => forged.tallies[0][2].missed = -1
    else => forged.tallies[1][0].missed = 1
  }

  expect Adviser.restore(saving.encode(forged)) fails :damaged
}

test "a forgery is refused, or gives a working adviser that's within its budget" {
  save = honest_save()
  var rng = random.new(0), accepted = 0
  for _ in 0..30_000 {
    var forged = copy save
    for _ in 0..=rng.below(3) {
      most = if rng.below(2) == 0 { 24 } else { 256 }
      forged[rng.below(save.size)] = u8(rng.below(most))
    }

    var shop = Adviser.restore(with_new_checksum(forged)) catch _ { continue }
    accepted += 1
    held = shop.helpers().filter(entry => entry.status != :absent)
    expect held.sum(entry => entry.helper.size) <= shop.budget()
    _ = still_due(shop)
    for entry in copy shop.helpers() { shop.record(write(entry.helper.name, 200)) }
    _ = shop.advise()
  }

  expect accepted >= 1000
}

// Later releases have to go on reading these bytes.
const version_1_hex: List<Text> = [
  "0001871c164d45f877c6843299149eabeda403ed586caee4bf000000000000070707000000030105",
  "1462a303902917b344c14202031850185a4102182818324100000aa103902917b344c1410100192c",
  "01a4034a2ba4cdfeed01c0e86a837d0edf30fcfa186441610a00c083e6837d0edf30fcfa18644162",
  "0a00c02ee7837d0edf30fcfa186441630a00c02ee7837d0edf30fcfa186441640adefcdb63",
]

test "a save of version 1 can be restored" {
  save = codec.from_hex(version_1_hex.join("")) else panic("it's written in hex")
  expect Adviser.restore(save).save() == honest_save()
}
