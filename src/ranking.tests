import random
import ./model { field_set }

fn only(offsets: [Size]) -> Marks {
  var records = nobody
  for offset in offsets { marks.add(edit records, offset) }
  records
}

test "each record of a block gets its own choice" {
  rare: List<Rare> = [
    Rare { fields: field_set([0, 1]), records: only([0, 511]) },
    Rare { fields: field_set([0, 2]), records: only([0, 64]) },
    Rare { fields: field_set([2]), records: only([511]) },
  ]
  expect choose_blanks(rare, 3) == [only([0]), only([511]), only([64, 511])]
}

// With 12 fields, one can be in 67 combinations, which takes seven digits.
test "it chooses as it does for one record at a time" (seed: u64) {
  set_time_limit(120s)
  var rng = random.new(seed), rare = List<Rare>()
  field_count = 1 + rng.below(12)
  density = [0.03, 0.3, 0.97][rng.below(3)]
  offsets = List.filled_by(4, _ => Size(rng.below(marks.block_size)))
  for fields in model.field_sets(field_count, 3) {
    records = only(offsets.filter(_ => rng.chance(density)))
    rare.push(Rare { fields: field_set(fields), records })
  }

  expect choose_blanks(rare, field_count) == plain_blanks(rare, field_count)
}
