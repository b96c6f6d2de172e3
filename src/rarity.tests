import ./model { Sample }

// Returns, for each row, the sets of fields in which the search found a rare combination.
fn found_sets(rows: model.Rows, field_count: Size, policy: Policy) -> List<List<List<Size>>> {
  var columns = model.columns_of(rows, field_count)
  shown = drop_rare_answers(edit columns, policy)
  findings = Findings(columns, shown, policy)
  blocks = findings.rare_in(0, rows.size.ceil_div(block_size))
  List.filled_by(rows.size, record => {
    blocks[record / block_size]
      .filter(found => marks.has(found.records, record % block_size))
      .map(found => Set.of(found.fields.map(field => Size(field))).keys().sorted())
      .sorted()
  })
}

test "it finds the same rare combinations as the model" (sample: Sample) {
  rows = sample.rows()
  policy = Policy { min_count: sample.min_count, max_size: sample.max_size }
  expected = model.rare_sets(rows, sample.min_count, sample.max_size)
  expect found_sets(rows, sample.field_count, policy) == expected.map(sets => sets.sorted())
}

test "a triple can be rare though all of its pairs are common" {
  rows = model.rows_of("aaa aab aab aba aba baa baa")
  expect found_sets(rows, 3, Policy { min_count: 2, max_size: 2 }).all(sets => sets.is_empty())

  found = found_sets(rows, 3, Policy { min_count: 2, max_size: 3 })
  expect found[0] == [[0, 1, 2]] and found[1..].all(sets => sets.is_empty())
}

test "the extensions of a rare answer are rare, unless they have a blank" {
  found = found_sets(model.rows_of("za. aaa aaa"), 3, Policy { min_count: 2, max_size: 3 })
  expect found[0] == [[0], [0, 1]]
}

test "the largest survey's slots and keys fit their types" {
  slot_limit = 2 << Int(u32(column.max_records).bit_width())
  expect slot_limit <= u32.max_value()
  expect (column.max_records + 1).checked_mul(column.max_records + 1) is not none
}

// Cleaning the smaller combinations first makes rare pairs and triples the smallest.
test "it names the same smallest rare set as the model" (sample: Sample) {
  Sample { field_count, min_count, max_size, .. } = sample
  for cleaned in 0..=max_size {
    rows = model.suppressed(sample.rows(), min_count, cleaned)
    found = smallest_rare_set(model.columns_of(rows, field_count), Policy { min_count, max_size })
    expect found.map(set => (set.fields, set.records))
      == model.smallest_rare_set(rows, min_count, max_size)
  }
}

// The first range has only a later field's rare answer, and the last has one of those too.
test "the smallest set's records are counted across blocks and ranges" {
  var rows = model.rows_of("aa ".repeat(3 * range_size + 1))
  for at in [0, 3 * range_size] { rows[at][1] = "{at}" }
  for at in [range_size, range_size + block_size, 3 * range_size - 1] { rows[at][0] = "{at}" }
  expect smallest_rare_set(model.columns_of(rows, 2), Policy { min_count: 2, max_size: 3 })
    == RareSet { fields: [0], records: 3 }
}
