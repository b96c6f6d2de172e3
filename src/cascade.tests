import ./model { Sample }

fn cascaded(rows: model.Rows, field_count: Size, settled: Size, policy: Policy) -> model.Rows {
  var columns = model.columns_of(rows, field_count)
  expect run(edit columns, settled, policy, Int.max_value())
  model.published(rows, columns)
}

test "run from the start, it blanks the same answers as the model" (sample: Sample) {
  rows = sample.rows()
  policy = Policy { min_count: sample.min_count, max_size: sample.max_size }
  expect cascaded(rows, sample.field_count, 0, policy)
    == model.suppressed(rows, sample.min_count, sample.max_size)
}

test "it blanks around the settled fields as the model does" (sample: Sample, split: u8) {
  Sample { field_count, min_count, max_size, .. } = sample
  settled = split % field_count
  levels = List.filled_by(field_count, field => if field < settled { 1 } else { 2 })
  rows = model.settled(sample.rows(), levels, 1, min_count, max_size)
  expect cascaded(rows, field_count, settled, Policy { min_count, max_size })
    == model.settled(rows, levels, 2, min_count, max_size)
}

test "it stops before a round that would cost too much" {
  var columns = model.columns_of(model.rows_of("az .z ab ab"), 2)
  before = copy columns
  expect not run(edit columns, 0, Policy { min_count: 2, max_size: 3 }, 1) and columns == before
}
