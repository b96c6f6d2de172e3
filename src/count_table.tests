fn CountTable.add(edit self, key: u64) -> Int {
  var found = -1
  @add_each(BitSet.of([0]), _ => key, (_, slot) => { found = slot })
  found
}

fn CountTable.count(self, key: u64) -> Int {
  var n = 0
  while @select(BitSet.of([0]), _ => key, count => count == n).is_empty() { n += 1 }
  n
}

// Keys come from a small range so that they repeat, and are spread out to make the table hash them.
data Batch { picks: List<Pick>, is_spread: Bool }
type Pick = Int where 0 <= it < 20

test "a reused table counts as a new Map does" (batches: List<Batch>) {
  var table = CountTable.new()
  for batch in batches {
    step = if batch.is_spread { 1 << 40 } else { 1 }
    table.reset(20 * step, u32(batch.picks.size))

    var counts = Map<Int, Int>(), pick_in_slot = Map<Int, Int>()
    for pick in batch.picks {
      slot = table.add(u64(pick * step))
      counts.increment(pick)
      expect 0 <= slot < table.slot_limit()
      expect pick_in_slot.get_or_insert(slot, pick) == pick
    }

    expect table.has_count_below(2) == counts.values().has(1)
    expect pick_in_slot.size == counts.size
    for pick in 0..20 {
      expect Int(table.count(u64(pick * step))) == (counts.get(pick) else 0)
    }
  }
}

test "keys are hashed only when there are too many to give each a slot" {
  var table = CountTable.new()
  table.reset(48, 7)
  expect table.is_direct and table.slot_limit() == 48
  table.reset(49, 7)
  expect not table.is_direct and table.slot_limit() == 16
}

test "a search wraps around from the last slot to the first" {
  var table = CountTable.new()
  table.reset(1000, 7)
  colliding = List.filled_by(1000, i => u64(i)).filter(key => hash(key) & 15 == 15)
  expect colliding[..3].map(key => table.add(key)) == [15, 0, 1]
  expect table.add(colliding[2]) == 1
  expect colliding[..4].map(key => table.count(key)) == [1, 1, 2, 0]
}
