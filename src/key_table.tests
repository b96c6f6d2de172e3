fn KeyTable.slot_of(self, first: Code, second: Code) -> Int {
  var slots = [u32(0)]
  @slots.find([first], [second], edit slots)
  slots[0]
}

// Codes come from a small range so that they repeat, and are spread out to make the table hash
// them.
data Batch { picks: List<(Pick, Pick)>, is_spread: Bool }
type Pick = u32 where it < 5

test "a reused table and its compacted copy count as a new Map does" (batches: List<Batch>) {
  var table = KeyTable.new()
  for batch in batches {
    step: u32 = if batch.is_spread { 100_000_000 } else { 1 }
    table.reset(5 * step, 5 * step, batch.picks.size)

    var counts = Map<(Code, Code), Int>()
    for (first, second) in batch.picks {
      table.add(1, _ => (first * step, second * step))
      if first != blank and second != blank { counts.increment((first * step, second * step)) }
    }

    for counted in [table, table.compacted()] {
      for pick in 0..25 {
        pair = (u32(pick / 5) * step, u32(pick % 5) * step)
        slot = counted.slot_of(pair.0, pair.1)
        expect counted.counters.count(slot) == (counts.get(pair) else 0)
        if counts.has(pair) { expect counted.slots.pair_in(slot) == pair }
      }
    }
  }
}

test "keys are hashed only when there are too many to give each a slot" {
  var table = KeyTable.new()
  table.reset(16, 16, 7)
  expect table.slots.keys.is_empty()
  table.reset(257, 1, 7)
  expect table.slots.keys.size == 16
}

test "a search wraps around from the last slot to the first" {
  var table = KeyTable.new()
  table.reset(2, 1000, 7)
  colliding = List.filled_by(999, i => u32(i + 1)).filter(code => hash(1000 + code) & 15 == 15)
  table.add(4, at => (1, colliding[min(at, 2)]))
  expect colliding[..4].map(code => table.slot_of(1, code)) == [15, 0, 1, 2]
  expect colliding[..4].map(code => table.counters.count(table.slot_of(1, code))) == [1, 1, 2, 0]
}

test "a nearly empty table is compacted, and pairs can still be removed from it" {
  var table = KeyTable.new(), fallen = List<Int>()
  table.reset(90, 90, 300)
  table.add(300, _ => (7, 8))
  table = table.compacted()
  expect table.slots.keys.size == 4

  table.remove([7, 7, 0], [8, 0, 8], 300, edit fallen)
  expect fallen.map(slot => (table.slots.pair_in(slot), table.counters.count(slot)))
    == [((7, 8), 299)]
}
