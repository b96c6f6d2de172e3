import random

test "it finds a rare answer in a group, as counting one at a time does" (seed: u64) {
  var rng = random.new(seed)
  size = rng.below(3 * block_size)
  limits: List<u32> = [3, 1, 2, 62]
  fields = limits.map(limit => {
    Codes.of(
      List.filled_by(size, _ => u32(rng.below(2)) * (limit - 1 - u32(rng.below(min(limit, 2))))),
      limit,
    )
  })

  groups = Codes.of(List.filled_by(size, _ => u32(rng.below(3))), 3)
  var counts = Map<(u32, Int, u32), Int>()
  for field, answers in fields {
    for record in 0..size {
      if groups.at(record) != blank and answers.at(record) != blank {
        counts.increment((groups.at(record), field, answers.at(record)))
      }
    }
  }

  least = min(counts.values().min() else max_count, max_count)
  indicators = Indicators.of(fields.map(field => field), [0, 1, 2, 3])
  expect indicators.are_common(groups, 3, u8(least))
  if least < max_count { expect not indicators.are_common(groups, 3, u8(least + 1)) }
}

test "a count doesn't wrap around" {
  size: Size = each(254, 255, 256, 257, 513)
  field = Codes.of(List.filled(size, 1), 2)
  expect Indicators.of([field], [0]).are_common(field, 2, max_count) == (size >= max_count)
}
