import ./model { Sample }

// By the cost, the rounds are all counts, all rechecks or some of each, and may stop early.
test "wherever it stops, it's on the way to the model's result" (sample: Sample) {
  Sample { field_count, min_count, max_size, .. } = sample
  (rows, policy) = (sample.rows(), Policy { min_count, max_size })
  var columns = model.columns_of(rows, field_count)
  first = rarity.blank_rare(edit columns, 0, policy)
  blanked = follow(edit columns, first, 0, policy, each(0, 1000, Int.max_value()))
  after = model.published(rows, columns)
  expect (if blanked == 0 { after } else { model.suppressed(after, min_count, max_size) })
    == model.suppressed(rows, min_count, max_size)
}

test "a chain is left to the cascade once it has cost too much" {
  policy = Policy { min_count: 2, max_size: 2 }
  (recount_cost, left) = each((0, 2), (Int.max_value(), 0))
  links = ["aa", "ab", "bb", "bc", "cc", "cd", "dd", "de", "ee", "ef"]
  var columns = model.columns_of(model.rows_of(links.map(link => "{link}y {link}.").join(" ")), 3)
  first = rarity.blank_rare(edit columns, 0, policy)
  expect follow(edit columns, first, 0, policy, recount_cost) == left
}

expect table_bytes([2, 3, 4, 5], 3, 1, 50) == 24 + 30 + 40 + 50
expect table_bytes([2, 3, 4], 2, 1, 50) == 6 + 8 + 12
