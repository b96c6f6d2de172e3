import random

fn Counters.slots_between(self, least: Int, most: Int) -> List<Int> {
  var slots = List<Int>()
  each_slot(@between(least, most), slot => slots.push(slot))
  slots
}

test "a count carries past a byte, and falls below the floor just once" {
  floor: Size = each(1, 5, 255, 256, 257, 512, 600)
  by_lanes = each(false, true)
  var counters = Counters.new(128), fallen = List<Int>()
  for count in 1..=600 {
    if by_lanes { counters.add_lanes([1], 6, _ => 3) } else { counters.add(2, at => (65, u8(at))) }
    expect counters.count(65) == count
  }

  for count in reverse 0..600 {
    if by_lanes {
      counters.remove_lanes([1, 1], 6, floor, edit fallen, at => Lanes(3 * at))
    } else {
      counters.remove([65, 65], [1, 0], floor, edit fallen)
    }

    expect counters.count(65) == count and fallen.size == Int(count < floor)
  }

  expect fallen == [65] and counters.slots_between(1, 1000).is_empty()
}

test "lanes count as a plain list does" (seed: u64, least: u8, span: u8) {
  var rng = random.new(seed), counters = Counters.new(128), plain = List.filled(128, 0)
  rows = List.filled_by(rng.below(1200), _ => u32(rng.below(2)))
  lanes = rows.map(_ => (Lanes(rng.below(1 << 62)) << 1) | 0x8000_0000_0000_0001)
  counters.add_lanes(rows, Lanes.max_value(), at => lanes[at])
  for at, row in rows {
    marks.each_bit(lanes[at], lane => { plain[64 * row + lane] += 1 })
  }

  expect List.filled_by(128, slot => counters.count(slot)) == plain
  (low, high) = (2 * Int(least) + 1, 2 * Int(least) + 2 * Int(span))
  expect counters.slots_between(low, high)
    == List.filled_by(128, slot => slot).filter(slot => low <= plain[slot] <= high)
}

test "a reset forgets the carries too" {
  var counters = Counters.new(1)
  counters.set(0, 1000)
  expect counters.count(0) == 1000
  counters.reset(70)
  expect counters.count(0) == 0 and counters.count(69) == 0
}
