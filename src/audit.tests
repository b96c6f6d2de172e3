import ./model { Rows, Sample }

fn is_passed(rows: Rows, field_count: Size, min_count: Int, max_size: Int) -> Bool {
  passes(model.columns_of(rows, field_count), Policy { min_count, max_size })
}

fn has_no_rare_set(rows: Rows, min_count: Int, max_size: Int) -> Bool {
  model.rare_sets(rows, min_count, max_size).all(sets => sets.is_empty())
}

// The proof says that nothing rare passes. These tests add that everything else does.
test "it passes just the surveys in which the model finds nothing rare" (
  sample: Sample,
  cleaned: model.SetSize,
) {
  Sample { field_count, min_count, max_size, .. } = sample
  for rows in [sample.rows(), model.suppressed(sample.rows(), min_count, cleaned)] {
    expect is_passed(rows, field_count, min_count, max_size)
      == has_no_rare_set(rows, min_count, max_size)
  }
}

// Every pair occurs twice as often as each triple, and the last record shows the one rare triple.
test "one rare triple is found, in small and large fields, at any minimum" {
  (other_answers, min_count): (Size, Size) =
    each((0, 2), (62, 2), (63, 2), (300, 2), (0, 255), (0, 256), (0, 257))
  var rows = Rows()
  for answer in 0..other_answers { rows.grow_by(min_count, List.filled(3, "{answer}")) }
  for row in model.rows_of("aaa aab aba abb baa bab bba bbb") { rows.grow_by(min_count, row) }
  expect is_passed(rows, 3, min_count, 3)

  rows.truncate(rows.size - 1)
  expect is_passed(rows, 3, min_count, 2) and not is_passed(rows, 3, min_count, 3)
}

test "no records, no answers and a huge minimum are no trouble" {
  expect is_passed([], 3, Int.max_value(), 3)
  expect is_passed(model.rows_of("... ..."), 3, Int.max_value(), 3)
  expect not is_passed(model.rows_of("a.. a.."), 3, Int.max_value(), 3)
}
