import ./model { Sample }

// By the cost, the rounds are all full, all rechecks or some of each, and may go on to the cascade.
test "whichever rounds it chooses, it gets the model's result" (sample: Sample) {
  Sample { field_count, min_count, max_size, .. } = sample
  (rows, policy) = (sample.rows(), Policy { min_count, max_size })
  var columns = model.columns_of(rows, field_count)
  first = rarity.blank_rare(edit columns, 0, policy)
  var schedule = Schedule { full_cost: each(0, 1000, Int.max_value()), avoids_tables: true }
  run_after(first, edit schedule, edit columns, 0, policy)
  expect model.published(rows, columns) == model.suppressed(rows, min_count, max_size)
}

test "a chain is left to the cascade once it has cost too much" {
  policy = Policy { min_count: 2, max_size: 2 }
  (full_cost, expected): (Int, Str) = each(
    (0, "full cascade cascade cascade cascade"),
    (Int.max_value(), "recheck recheck recheck recheck recheck"),
  )
  links = ["aa", "ab", "bb", "bc", "cc", "cd", "dd", "de", "ee", "ef"]
  var columns = model.columns_of(model.rows_of(links.map(link => "{link}y {link}.").join(" ")), 3)
  var schedule = Schedule { full_cost, avoids_tables: true }, chosen = List<Text>()
  var last = rarity.blank_rare(edit columns, 0, policy)
  while last.count() > 0 {
    expect last.count() == 2
    chosen.push(match schedule.next_round(last, columns, policy) {
      :full => "full"
      :recheck(_) => "recheck"
      :cascade => "cascade"
    })

    last = rarity.blank_rare(edit columns, 0, policy)
  }

  expect chosen.join(" ") == expected
}

expect table_bytes([2, 3, 4, 5], 3, 1, 50) == 24 + 30 + 40 + 50
expect table_bytes([2, 3, 4], 2, 1, 50) == 6 + 8 + 12
