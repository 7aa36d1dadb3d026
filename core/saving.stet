// The bytes of a save: two for the format's version, then a snapshot, then a CRC-32 of all that.
// Every later format has to keep the version and the checksum where they are.

import bytes { Bytes }
import crc
import ./catalog { Entry }
import ./ledger { Balance }
import ./tally { Line }
import ./units { Space }

const version: u16 = 1

pub type BadSave = damaged | unknown_version(Int)

pub BadSave is Shown {
  fn text(self) -> Text {
    match self {
      :damaged => "the save is damaged"
      :unknown_version(found) => "this release can't read a save of version {found}"
    }
  }
}

// All that an adviser knows, less what can be worked out again. The lists' order settles ties.
pub data Snapshot {
  budget: Space,
  half_life: Int,
  requests_since_fade: Int,
  is_advised: Bool,
  entries: List<Entry>,
  balances: List<Balance>,
  tallies: List<List<Line>>,
}

Snapshot is Bytes

pub spec fn holds(save: [u8], snapshot: Snapshot) -> Bool {
  save.size >= 6 and bytes.spells(save[2..save.size - 4], snapshot)
}

pub fn encode(snapshot: Snapshot) -> List<u8> {
  claim holds(result, snapshot)

  var save = List<u8>()
  save.put_be16(version)
  save += bytes.encode(snapshot)
  save.put_be32(crc.crc32(0, save))
  save
}

// The checksum catches any one changed byte. A snapshot has to end just where its bytes do, which
// catches a save that's cut short or lengthened even if its checksum happens to match.
pub fn decode(save: [u8]) -> Snapshot fails BadSave {
  claim every saved: Snapshot {
    if succeeds and holds(save, saved) { result == saved }
  }

  end = save.size - 4
  if end < 2 or save.be32(end) != crc.crc32(0, save[..end]) { fail :damaged }
  if save.be16(0) is some(found) and found != version { fail :unknown_version(found) }
  bytes.try_decode<Snapshot>(save[2..end]) else fail :damaged
}

// It takes 2^62 of the largest costs to reach this, so only a made-up save does.
const most_evidence = 2.0.powi(125)

// Whether sums of the evidence are far from overflowing a Total.
pub fn Snapshot.has_headroom(self) -> Bool {
  savings = @tallies.sum(lines => lines.sum(line => F64(line.saving)))
  upkeep = @balances.sum(balance => F64(balance.upkeep) + F64(balance.upkeep_since_built))
  savings + upkeep <= most_evidence
}
