import ./model { Sample }

fn followed(rows: model.Rows, field_count: Size, policy: Policy) -> model.Rows {
  var columns = model.columns_of(rows, field_count)
  expect follow(edit columns, policy, Int.max_value())
  model.published(rows, columns)
}

test "run from the start, it blanks the same answers as the model" (sample: Sample) {
  rows = sample.rows()
  policy = Policy { min_count: sample.min_count, max_size: sample.max_size }
  expect followed(rows, sample.field_count, policy)
    == model.suppressed(rows, sample.min_count, sample.max_size)
}

test "it stops before a round that would cost too much" {
  var columns = model.columns_of(model.rows_of("az .z ab ab"), 2)
  before = copy columns
  expect not follow(edit columns, Policy { min_count: 2, max_size: 3 }, 1) and columns == before
}
