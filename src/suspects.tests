import ./model

// The first record is about to lose its first answer.
fn suspects_in(fields: [Size]) -> List<Size> {
  columns = model.columns_of(model.rows_of("aaa aaa aab aba abb baa"), 3)
  losers = [BitSet.of([0]), BitSet.new(), BitSet.new()]
  Suspects.of_round(columns, losers, with_pairs: true)
    .among(BitSet.of([1, 2, 3, 4, 5]), fields)
    .list()
}

test "the suspects share a combination that's lost" {
  expect suspects_in([0]) == [1, 2, 3, 4]
  expect suspects_in([0, 1]) == [1, 2]
  expect suspects_in([0, 2]) == [1, 3]
  expect suspects_in([0, 1, 2]) == [1]
}

test "a combination that keeps its records isn't counted again" {
  expect suspects_in([1]).is_empty() and suspects_in([1, 2]).is_empty()
}
