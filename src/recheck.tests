import ./model { Rows, Sample }

// Only the first round counts every record.
fn rechecked(rows: Rows, field_count: Size, settled: Size, policy: Policy) -> Rows {
  var columns = model.columns_of(rows, field_count)
  var last = rarity.blank_rare(edit columns, settled, policy)
  while last.count() > 0 {
    last = blank_rare(edit columns, last, settled, policy, Int.max_value()) else panic("it gave up")
  }

  model.published(rows, columns)
}

test "it blanks the same answers as the model, around any settled fields" (sample: Sample) {
  Sample { field_count, min_count, max_size, .. } = sample
  settled = Size(each(0..field_count))
  levels = List.filled_by(field_count, field => if field < settled { 1 } else { 2 })
  rows = model.settled(sample.rows(), levels, 1, min_count, max_size)
  expect rechecked(rows, field_count, settled, Policy { min_count, max_size })
    == model.settled(rows, levels, 2, min_count, max_size)
}

// These have several blocks, and codes of over a byte.
test "it blanks the same answers as the model in larger surveys" {
  set_time_limit(120s)
  (spreads, min_count): (List<Int>, rarity.MinCount) =
    each(([3, 40, 2, 12, 5], 4), ([600, 2, 600], 2))
  rows = model.skewed_rows(1, 1500, spreads)
  expect rechecked(rows, spreads.size, 0, Policy { min_count, max_size: 3 })
    == model.suppressed(rows, min_count, 3)
}

test "it blanks nothing if it finds too much to hold" {
  policy = Policy { min_count: 2, max_size: 3 }
  var columns = model.columns_of(model.rows_of("az .z ab ab"), 2)
  last = rarity.blank_rare(edit columns, 0, policy)
  before = copy columns
  expect blank_rare(edit columns, last, 0, policy, 0) is none and columns == before
  expect blank_rare(edit columns, last, 0, policy, 1)?.count() == 1
}
